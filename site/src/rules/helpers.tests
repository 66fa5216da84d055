import ./goods { Good, Price }
import ./plan { Canoe, Load, Order, Plan, Stop }

pub fn buying(price: Price, up_to: Load = 8, cargo: Load = 0) -> Order {
  Order { cargo, buys: true, buy_price: price, up_to, sell_price: 20 }
}

pub fn selling(price: Price, cargo: Load = 0) -> Order {
  Order { cargo, buy_price: 1, sells: true, sell_price: price }
}

pub fn carrying(buy_price: Price, sell_price: Price, up_to: Load = 8, cargo: Load = 0) -> Order {
  Order { cargo, buys: true, buy_price, up_to, sells: true, sell_price }
}

pub fn canoe_with(stops: List<Stop>, orders: List<(Good, Order)>) -> Canoe {
  var canoe = Canoe { stops }
  for (good, order) in orders { canoe.set_order(good, order) }

  canoe
}

// The first of these canoes is Afi's, the second Sika's, and so on.
pub fn plan_with(canoes: List<Canoe>) -> Plan {
  var made = Plan {}
  for i, canoe in canoes { made.canoes[i] = canoe }

  made
}
