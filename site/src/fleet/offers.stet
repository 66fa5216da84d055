// The chosen canoe's standing offers.
import ../art { GoodIcon }
import ../game
import ../rules/goods { Good, Price, fish_life, worth }
import ../rules/plan { Order, hold_size }
import ../rules/town { usual_ask, usual_bid }

pub view Offers() {
  <section>
    <h2>"Standing offers"</h2>
    for good in Good.all { <Offer good={good}/> }
  </section>
}

view Offer(good: Good) {
  live order = game.canoe.order(good)

  <div class="offer" role="group" aria-label={good.label}>
    <div class="heading">
      <strong><GoodIcon good={good}/>" {good.label}"</strong>
      <small>"makers ask {usual_ask(good)}, most houses pay up to {usual_bid(good)}"</small>
    </div>
    <div class="line" class.off={not @order.buys}>
      <label>
        <input
          type="checkbox"
          aria-label="Buy {good.name}"
          checked={@order.buys}
          on.change={game.change_order(good, it => it.buys = checked)}
        />
        "Buy"
      </label>
      "at"
      <PriceField
        label="Buying price of {good.name}"
        price={@order.buy_price}
        is_on={@order.buys}
        on.set={game.change_order(good, it => it.buy_price = value)}
      />
      "until she has"
      <input
        type="number"
        aria-label="Most {good.name} aboard"
        min="0"
        max={hold_size}
        disabled={not @order.buys}
        value={@order.up_to}
        on.change={game.change_order(good, it => it.up_to = value)}
      />
    </div>
    <div class="line" class.off={not @order.sells}>
      <label>
        <input
          type="checkbox"
          aria-label="Sell {good.name}"
          checked={@order.sells}
          on.change={game.change_order(good, it => it.sells = checked)}
        />
        "Sell"
      </label>
      "at"
      <PriceField
        label="Selling price of {good.name}"
        price={@order.sell_price}
        is_on={@order.sells}
        on.set={game.change_order(good, it => it.sell_price = value)}
      />
      if good == :fish and @order.sells { <Markdown price={@order.sell_price}/> }
    </div>
    <div class="cautions">
      if caution(@order, good) is some(text) { <p class="caution">{text}</p> }
    </div>
  </div>
}

view PriceField(label: Str, price: Price, is_on: Bool, on.set: Price) {
  <input
    type="number"
    aria-label={label}
    min="1"
    max="20"
    disabled={not is_on}
    value={price}
    on.change={on.set(value)}
  />
}

view Markdown(price: Price) {
  live later = List.filled_by(fish_life - 1, day => "{worth(price, :fish, day + 1)}")

  <label class="markdown">
    <input
      type="checkbox"
      checked={game.canoe.marks_down}
      on.change={game.set_marks_down(checked)}
    />
    "then {@later.join(", ")} as it ages"
  </label>
}

// Such an order is allowed, since a canoe may have her reasons, but it's more often a slip.
fn caution(order: Order, good: Good) -> Str? {
  if order.buys and order.buy_price < usual_ask(good) { return "That’s less than its makers ask." }
  if (order.buys or order.cargo > 0) and not order.sells {
    return "She’ll carry it, but never sell it."
  }

  if order.sells and not order.buys and order.cargo == 0 { return "She’ll have none to sell." }
  if order.buys and order.sells and order.sell_price <= order.buy_price {
    return "She asks no more than she’ll pay."
  }

  none
}
