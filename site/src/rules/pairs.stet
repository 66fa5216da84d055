// What has come of the canoes' meetings, added up for each pair as far as some hour.
import ./calendar { Hour }
import ./goods { Good }
import ./ledger { commonest }
import ./month { Month, offers_matched }
import ./plan { Paddler, Plan }
import ./reasons { Refusal }
import ./records { Deal, Meeting }

part proofs/pairs

// One canoe's sales of a good to another. `missed` counts their meetings that had no such sale, and
// `why` is the usual reason for those.
pub data Exchange {
  seller: Paddler,
  buyer: Paddler,
  good: Good,
  items: Int,
  coins: Int,
  missed: Int,
  why: Refusal?,
}

// Two canoes that are out. `dealt` counts their meetings that had a deal.
pub data Pair { one: Paddler, other: Paddler, met: Int, dealt: Int, exchanges: List<Exchange> = [] }

pub fn pairs(month: Month, hour: Hour) -> List<Pair> {
  // The rows add up to just the deals between canoes so far.
  spec afloat =
    month.deals.filter(it => it.hour < hour and it.seller is :canoe(_) and it.buyer is :canoe(_))
  claim result.sum(pair => pair.exchanges.sum(it => it.items)) == afloat.sum(deal => deal.count)
  claim result.sum(pair => pair.exchanges.sum(it => it.coins))
    == afloat.sum(deal => deal.price * deal.count)

  deals =
    month.deals.filter(it => it.hour < hour and it.seller is :canoe(_) and it.buyer is :canoe(_))
  prove every deal in deals { was_offered(month.plan, deal) } by { offers_matched(month, deal) }
  var found = List<Pair>()
  for i, one in Paddler.all {
    invariant pairs_hold(found, deals, first_row(i, 0))

    for j, other in Paddler.all {
      invariant pairs_hold(found, deals, first_row(i, j))

      proof rows_join(deals, 0, first_row(i, j), first_row(i, j + 1))
      if j <= i or month.plan.canoe(one).is_ashore() or month.plan.canoe(other).is_ashore() {
        proof rows_are_empty(deals, first_row(i, j), first_row(i, j + 1))
        continue
      }

      meetings = month.meetings.filter(it => it.hour < hour and it.one == one and it.other == other)
      var pair = Pair {
        one,
        other,
        met: meetings.size,
        dealt: meetings.count(meeting => meeting.has_deal),
      }

      if pair.met > 0 {
        pair.exchanges = exchanges(month.plan, one, other, meetings, deals)
      } else {
        proof rows_are_empty(deals, first_row(i, j), first_row(i, j + 1))
      }

      found.push(pair)
    }
  }

  found
}

fn exchanges(
  plan: Plan,
  one: Paddler,
  other: Paddler,
  meetings: [Meeting],
  deals: [Deal],
) -> List<Exchange> {
  spec first = first_row(Int(one), Int(other))
  proved require Int(one) < Int(other) and every deal in deals { was_offered(plan, deal) }
  claim exchanges_hold(result, deals, first, first + 6)

  var found = List<Exchange>()
  for done, good in Good.all {
    for way, (seller, buyer) in [(one, other), (other, one)] {
      invariant exchanges_hold(found, deals, first, first + 2 * done + way)

      spec row = first + 2 * done + way
      proof rows_join(deals, first, row, row + 1)
      if plan.offers_match(seller, buyer, good) {
        found.push(exchange(seller, buyer, good, meetings, deals))
      } else {
        proof rows_are_empty(deals, row, row + 1)
      }
    }
  }

  found
}

fn exchange(
  seller: Paddler,
  buyer: Paddler,
  good: Good,
  meetings: [Meeting],
  deals: [Deal],
) -> Exchange {
  spec row = row_for(seller, buyer, good)
  claim result.items == items_in(deals, row, row + 1)
    and result.coins == coins_in(deals, row, row + 1)

  sold = deals.filter(
    it => it.seller == :canoe(seller) and it.buyer == :canoe(buyer) and it.good == good
  )
  misses = meetings.filter_map(
    it => it.misses.first_where(miss => miss.seller == seller and miss.good == good)
  )
  Exchange {
    seller,
    buyer,
    good,
    items: sold.sum(deal => deal.count),
    coins: sold.sum(deal => deal.total()),
    missed: misses.size,
    why: commonest(misses.map(miss => miss.why)),
  }
}
