// The sign under each house, which shows what it has, and the bubble that shows what it lacked.
import ../art { CoinShape, GoodShape }
import ../clock
import ../game
import ../rules/calendar { day_of }
import ../rules/goods { Good }
import ../rules/town { Home }
import ./layout { Rect, house_board, house_purse, market_board }

pub view HouseSign(home: Home) {
  live trader = game.month.trader(:home(home), clock.hour)
  live yesterday = day_of(clock.hour) - 1
  live lacked = game.month.shortages.filter(it => it.home == home and it.day == @yesterday)

  <Board at={house_board}/>
  <text class="name" y="21">{home.label}</text>
  for good in Good.all {
    <g transform="translate({-52 + 43 * Int(good)} 35)">
      <g transform="scale(0.82)"><GoodShape good={good}/></g>
      <text class="stock" class.bare={@trader.count(good) == 0} x="12" y="5">
        {@trader.count(good)}
      </text>
    </g>
  }
  <g transform="translate({house_purse.left} {house_purse.top})">
    <rect class="purse" width={house_purse.width()} height={house_purse.height()} rx="9"/>
    <g transform="translate(9 9)"><CoinShape/></g>
    <text class="coins" x="35" y="13.5">{@trader.coins}</text>
  </g>
  if not @lacked.is_empty() { <Bubble goods={@lacked.map(shortage => shortage.good)}/> }
}

view Bubble(goods: List<Good>) {
  live span = 12 + goods.size * 20

  <g class="bubble" transform="translate({-6 - @span / 2} -76)">
    <path d="M10 0 H{@span - 10} q10 0 10 10 v4 q0 10 -10 10 H{@span / 2 + 6} l0 8 l-8 -8 H10 q-10 0 -10 -10 v-4 q0 -10 10 -10 Z"/>
    for i, good in goods key good {
      <g transform="translate({16 + 20 * i} 12) scale(0.85)"><GoodShape good={good}/></g>
    }
  </g>
}

pub view MarketSign() {
  <Board at={market_board}/>
  <text class="name" y="19">"Floating Market"</text>
}

view Board(at: Rect) {
  <rect class="board" x={at.left} y={at.top} width={at.width()} height={at.height()} rx="8"/>
}
