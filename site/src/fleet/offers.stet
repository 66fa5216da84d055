// The chosen canoe's standing offers.
import widgets/menus
import ../art { GoodIcon }
import ../game
import ../rules/goods { Good, Price, fish_life, worth }
import ../rules/plan { Facing, Load, OldestFish, Order, hold_size }
import ../rules/town { usual_ask, usual_bid }

pub view StandingOffers() {
  <section>
    <h2>"Standing offers"</h2>
    for good in Good.all { <OffersFor good={good}/> }
  </section>
}

view OffersFor(good: Good) {
  live order = game.canoe.order(good)

  <div class="offer" role="group" aria-label={good.label}>
    <div class="heading">
      <strong><GoodIcon good={good}/>" {good.label}"</strong>
      <small>"makers ask {usual_ask(good)}, most houses pay up to {usual_bid(good)}"</small>
    </div>
    <BuyAndSell good={good} facing={:houses}/>
    <div class="cautions">
      if caution(@order, good) is some(text) { <p class="caution">{text}</p> }
    </div>
    <label class="other-offers">
      <input
        type="checkbox"
        role="switch"
        aria-label="Other offers to canoes for {good.name}"
        checked={@order.has_other_offers()}
        on.change={game.change_order(good, it => it.switch_other_offers(checked))}
      />
      "Other offers to canoes"
    </label>
    if @order.has_other_offers() {
      <div class="to-canoes">
        <small>"Those above are now for houses only."</small>
        <BuyAndSell good={good} facing={:canoes}/>
      </div>
    }
    if good == :fish and Facing.all.any(it => @order.offers_to(it).buys) { <AgeLimit/> }
  </div>
}

// It covers houses and canoes alike, so it comes after the offers to both. A <select> would change
// the plan at an arrow key.
view AgeLimit() {
  title = "Oldest fish she’ll buy"

  <div class="age-limit">
    {title}
    <menus.Select class="small" aria-label={title}>
      view label() { {game.canoe.oldest_fish.label} }
      for choice in OldestFish.all {
        <menus.Option
          selected={choice == game.canoe.oldest_fish}
          on.click={game.set_oldest_fish(choice)}
        >
          {choice.label}
        </menus.Option>
      }
    </menus.Select>
  </div>
}

view BuyAndSell(good: Good, facing: Facing) {
  live offers = game.canoe.order(good).offers_to(facing)

  // These tell the two sets of controls apart, for a screen reader.
  (from_whom, when_buying, to_whom) = match facing {
    :houses => ("", "", "")
    :canoes => (" from canoes", " when buying from canoes", " to canoes")
  }

  <Line
    verb="Buy"
    label="Buy {good.name}{from_whom}"
    is_on={@offers.buys}
    on.tick={game.change_offers(good, facing, it => it.buys = value)}
  >
    <PriceField
      label="Buying price of {good.name}{from_whom}"
      price={@offers.buy_price}
      is_on={@offers.buys}
      on.set={game.change_offers(good, facing, it => it.buy_price = value)}
    />
    "until she has"
    <LoadField
      label="Most {good.name} aboard{when_buying}"
      count={@offers.up_to}
      is_on={@offers.buys}
      on.set={game.change_offers(good, facing, it => it.up_to = value)}
    />
  </Line>
  <Line
    verb="Sell"
    label="Sell {good.name}{to_whom}"
    is_on={@offers.sells}
    on.tick={game.change_offers(good, facing, it => it.sells = value)}
  >
    <PriceField
      label="Selling price of {good.name}{to_whom}"
      price={@offers.sell_price}
      is_on={@offers.sells}
      on.set={game.change_offers(good, facing, it => it.sell_price = value)}
    />
    if facing == :canoes {
      "keeping"
      <LoadField
        label="Keeping {good.name} from canoes"
        count={game.canoe.order(good).keeps_from(facing)}
        is_on={@offers.sells}
        on.set={game.set_keeps(good, value)}
      />
    }
    if good == :fish and @offers.sells { <Markdown price={@offers.sell_price} facing={facing}/> }
  </Line>
}

view Line(verb: Str, label: Str, is_on: Bool, on.tick: Bool, children: view()) {
  <div class="line" class.off={not is_on}>
    <label>
      <input type="checkbox" aria-label={label} checked={is_on} on.change={on.tick(checked)}/>
      {verb}
    </label>
    "at"
    children()
  </div>
}

view PriceField(label: Str, price: Price, is_on: Bool, on.set: Price) {
  <input
    type="number"
    aria-label={label}
    min="1"
    max="20"
    disabled={not is_on}
    value={price}
    on.change={on.set(value)}
  />
}

view LoadField(label: Str, count: Load, is_on: Bool, on.set: Load) {
  <input
    type="number"
    aria-label={label}
    min="0"
    max={hold_size}
    disabled={not is_on}
    value={count}
    on.change={on.set(value)}
  />
}

// It's one choice, which is shown beside each of her selling prices.
view Markdown(price: Price, facing: Facing) {
  live later = List.filled_by(fish_life - 1, day => "{worth(price, :fish, day + 1)}")

  <label class="markdown">
    <input
      type="checkbox"
      checked={game.canoe.marks_down}
      on.change={game.set_marks_down(checked)}
    />
    "then {@later.join(", ")} as it ages"
    if facing == :canoes { <span class="sr-only">" (to canoes)"</span> }
  </label>
}

// Such an order is allowed, since a canoe may have her reasons, but it's more often a slip.
fn caution(order: Order, good: Good) -> Str? {
  to_houses = order.offers_to(:houses)
  if to_houses.buys and to_houses.buy_price < usual_ask(good) {
    return "That’s less than its makers ask."
  }

  in_force = Facing.all.map(facing => order.offers_to(facing))
  pays = in_force.filter(it => it.buys).map(it => it.buy_price).max()
  asks = in_force.filter(it => it.sells).map(it => it.sell_price).max()
  has_any = pays is not none or order.cargo > 0
  ask = asks else return if has_any { "She’ll carry it, but never sell it." } else { none }
  if not has_any { return "She’ll have none to sell." }
  if pays is some(bid) and ask <= bid { return "She asks no more than she’ll pay." }
  none
}
