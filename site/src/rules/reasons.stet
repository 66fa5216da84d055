// Why a sale stopped, and how each page of the ledger puts it. A reason keeps its name all the way,
// and a journey's adds whether it was the canoe's or the house's.

// What stops a sale. Where several apply, it's the earliest. The columns say what it comes to for a
// canoe who's buying from a house, for one who's selling to a house, and under Meetings.
pub table Refusal | when_buying: Outcome | when_selling: Outcome | label: Str {
  other_way       | :no_deal             | :no_deal              | "It went the other way"
  no_room         | :canoe_no_room       | :house_has_enough     | "The buyer's hold was full"
  has_enough      | :canoe_has_enough    | :house_has_enough     | "The buyer had all that she was told to buy"
  sold_out        | :house_sold_out      | :canoe_sold_out       | "The seller had none"
  kept_back       | :house_sold_out      | :canoe_sold_out       | "The seller was keeping it back"
  too_old         | :too_old             | :too_old              | "The fish were too old for the buyer"
  held_up         | :held_up             | :held_up              | "An old fish held up the fresher ones"
  prices_apart    | :prices_apart        | :prices_apart         | "The prices didn't meet"
  no_coins        | :canoe_no_coins      | :house_no_coins       | "The buyer had no money"
}

// How an hour or a journey went for a canoe. Where several apply, the earliest says the most.
pub table Outcome  | label: Str {
  traded           | "She traded"
  canoe_no_coins   | "She had no money to buy"
  house_no_coins   | "The household had no money"
  too_old          | "The fish were too old for the buyer"
  held_up          | "An old fish held up the fresher ones"
  prices_apart     | "The prices didn't meet"
  canoe_sold_out   | "She had run out of what they wanted"
  house_sold_out   | "The household had none to spare"
  canoe_no_room    | "She had no room for more"
  canoe_has_enough | "She had all that she was told to buy"
  house_has_enough | "The household had enough"
  no_offer         | "She has no offer that suits them"
  no_deal          | "The canoes she met had no deal for her"
  met_nobody       | "She met no other canoe"
}

pub fn Outcome.or_better(self, other: Outcome) -> Outcome {
  if Int(other) < Int(self) { other } else { self }
}

// Why a household went short.
pub table Cause | label: Str {
  no_seller     | "No canoe has called to sell it"
  sold_out      | "The canoe had run out"
  held_up       | "An old fish held up the fresher ones"
  prices_apart  | "The price was too high"
  no_coins      | "The household had no money"
  spoiled       | "Their fish spoiled before it was eaten"
  long_wait     | "Calls are too far apart"
}

// A shortage goes by what stopped the last canoe that offered the good. If she left the house with
// all that it wanted, then either that spoiled, or it wasn't enough to last until the next call.
pub table cause_of(last: Refusal, has_spoiled: Bool) -> Cause {
  :no_room or :has_enough | true  => :spoiled
  :no_room or :has_enough | false => :long_wait
  :sold_out or :kept_back | _     => :sold_out
  :held_up                | _     => :held_up
  :prices_apart           | _     => :prices_apart
  :no_coins               | _     => :no_coins
  :other_way or :too_old  | _     => panic("that stops only a sale to a canoe")
}
