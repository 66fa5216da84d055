// What has come of the canoes' meetings, added up for each pair as far as some hour.
import ./calendar { Hour }
import ./goods { Good }
import ./ledger { commonest }
import ./month { Month }
import ./plan { Paddler, Plan }
import ./records { Deal, Hitch, Meeting }

// One canoe's sales of a good to another. `missed` counts their meetings that had no such sale, and
// `why` is the usual reason for those.
pub data Exchange {
  seller: Paddler,
  buyer: Paddler,
  good: Good,
  items: Int,
  coins: Int,
  missed: Int,
  why: Hitch?,
}

// Two canoes that are out. `dealt` counts their meetings that had a deal.
pub data Pair { one: Paddler, other: Paddler, met: Int, dealt: Int, exchanges: List<Exchange> }

pub fn pairs(month: Month, hour: Hour) -> List<Pair> {
  crew = month.plan.crew()
  deals =
    month.deals.filter(it => it.hour < hour and it.seller is :canoe(_) and it.buyer is :canoe(_))
  var found = List<Pair>()
  for i, one in crew {
    for other in crew[i + 1..] {
      meetings = month.meetings.filter(it => it.hour < hour and it.one == one and it.other == other)
      found.push(Pair {
        one,
        other,
        met: meetings.size,
        dealt: meetings.count(meeting => meeting.has_deal),
        exchanges: exchanges(month.plan, one, other, meetings, deals),
      })
    }
  }

  found
}

fn exchanges(
  plan: Plan,
  one: Paddler,
  other: Paddler,
  meetings: [Meeting],
  deals: [Deal],
) -> List<Exchange> {
  if meetings.is_empty() { return [] }
  var found = List<Exchange>()
  for good in Good.all {
    for (seller, buyer) in [(one, other), (other, one)] {
      if not plan.offers_match(seller, buyer, good) { continue }
      sold = deals.filter(
        it => it.seller == :canoe(seller) and it.buyer == :canoe(buyer) and it.good == good
      )
      misses = meetings.filter_map(
        it => it.misses.first_where(miss => miss.seller == seller and miss.good == good)
      )
      found.push(Exchange {
        seller,
        buyer,
        good,
        items: sold.sum(deal => deal.count),
        coins: sold.sum(deal => deal.total()),
        missed: misses.size,
        why: commonest(misses.map(miss => miss.why)),
      })
    }
  }

  found
}
