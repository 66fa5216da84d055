// What the chosen canoe sets out with, and what she has aboard at the moment on show.
import ../art { GoodIcon }
import ../clock
import ../game
import ../rules/calendar { Day, day_of }
import ../rules/goods { Good, Item }
import ../rules/plan { hold_size, stake }
import ../words

pub view StartingCargo() {
  <section>
    <header class="heading">
      <h2>"Starting cargo"</h2>
      <span class="note purse">"leaves {game.canoe.purse()} of her {stake} coins"</span>
    </header>
    <div class="loads">
      for good in Good.all {
        <label>
          <GoodIcon good={good}/>
          <input
            type="number"
            aria-label="Starting {good.name}"
            min="0"
            max={hold_size}
            value={game.canoe.order(good).cargo}
            on.change={game.change_order(good, it => it.cargo = value)}
          />
        </label>
      }
      <span class="note load">"{game.canoe.cargo()} of {hold_size}"</span>
    </div>
  </section>
}

pub view Aboard() {
  live trader = game.month.trader(:canoe(game.paddler), clock.hour)
  live items = @trader.items.sorted_by(item => (Int(item.good), item.made_on))

  <section>
    <header class="heading">
      <h2>"Aboard now"</h2>
      <span class="note coins">{@trader.coins.with_noun("coin", "coins")}</span>
    </header>
    <ul class="hold" aria-label="Hold" tabindex="0" data-tip={contents(@items, day_of(clock.hour))}>
      for i, item in @items key i { <Stowed item={item}/> }
      for _space in @items.size..hold_size { <li aria-hidden="true"></li> }
    </ul>
  </section>
}

// One tooltip covers the whole hold, so that it's a single stop for the Tab key.
fn contents(items: [Item], today: Day) -> Text {
  if items.is_empty() { return "Nothing aboard" }
  var counts = Map<Item, Int>()
  for item in items { counts.get_or_insert(item, 0) += 1 }

  counts.map((item, count) => "{count} {item.good.name}, {words.age(item.age(today))}").join(" · ")
}

// A fish carries its age in days, and fades with it.
view Stowed(item: Item) {
  live age = item.age(day_of(clock.hour))
  live label = "{item.good.label}, {words.age(@age)}"

  <li class="stowed" aria-label={@label}>
    if item.good == :fish and @age > 0 {
      <span style.opacity={1.0 - 0.18 * F64(@age)}><GoodIcon good={item.good}/></span>
      <b>{@age}</b>
    } else {
      <GoodIcon good={item.good}/>
    }
  </li>
}

test "the hold's tooltip counts each good and age" {
  (old_fish, fresh_fish) = (Item { good: :fish, made_on: 1 }, Item { good: :fish, made_on: 3 })
  expect contents([old_fish, old_fish, fresh_fish, Item { good: :flour, made_on: 1 }], 3)
    == "2 fish, 2 days old · 1 fish, fresh · 1 flour, 2 days old"
  expect contents([], 3) == "Nothing aboard"
}
