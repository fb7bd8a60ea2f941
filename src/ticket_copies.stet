// Tells equal tickets apart by their journeys.

must only panic explicitly

import ./receipts { Receipt }
import ./rules { share_a_journey }

// For each ticket that's in a batch, gives the index of the first assessed one in that batch that
// it shares a journey with. If there's none it's assessed too, and gets its own index, as any other
// receipt does.
pub fn find_firsts(receipts: [Receipt], batches: [Size?]) -> List<Size> {
  require batches.size == receipts.size
  claim result.size == receipts.size and are_firsts(result, receipts, batches)

  var firsts = List<Size>()

  // The ticket that's assessed for each batch and journey.
  var holders = Map<(Size, Int), Size>()
  for at, receipt in receipts {
    invariant firsts.size == at and are_firsts(firsts, receipts, batches)
    invariant are_holders(holders, firsts, receipts, batches)

    if batches[at] is some(batch) and receipt.expense is :ticket(journeys) {
      firsts.push(hold(edit holders, batch, journeys, at))
    } else {
      firsts.push(at)
    }
  }

  firsts
}

// Returns the first ticket that holds any of these journeys, or else gives them all to this one.
fn hold(edit holders: Map<(Size, Int), Size>, batch: Size, journeys: [Int], ticket: Size) -> Size {
  proved require every _, holder in holders { holder < ticket }
  claim (result != ticket) == any journey in journeys { (old holders).has((batch, journey)) }
  claim every key: (Size, Int) {
    holders.get(key)
      == if result == ticket and key.0 == batch and journeys.has(key.1) {
        ticket
      } else {
        (old holders).get(key)
      }
  }

  if journeys.filter_map(journey => holders.get((batch, journey))).min() is some(first) {
    return first
  }

  for journey in journeys { holders[(batch, journey)] = ticket }
  ticket
}

pub spec fn are_firsts(firsts: [Size], receipts: [Receipt], batches: [Size?]) -> Bool {
  firsts.size <= receipts.size == batches.size and every at, first in firsts {
    (first != at) == any i in 0..at {
      firsts[i] == i
        and batches[at] is not none
        and batches[i] == batches[at]
        and share_a_journey(receipts[i].expense, receipts[at].expense)
    }
  }
}

spec fn are_holders(
  holders: Map<(Size, Int), Size>,
  firsts: [Size],
  receipts: [Receipt],
  batches: [Size?],
) -> Bool {
  firsts.size <= receipts.size == batches.size
    and (every key, at in holders {
      at < firsts.size
        and firsts[at] == at
        and batches[at] == key.0
        and receipts[at].expense is :ticket(journeys)
        and journeys.has(key.1)
    })
    and every at, first in firsts {
      if first == at and batches[at] is some(batch) and receipts[at].expense is :ticket(journeys) {
        every journey in journeys { holders.has((batch, journey)) }
      }
    }
}
