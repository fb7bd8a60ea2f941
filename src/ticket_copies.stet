// Tells equal tickets apart by their journeys.

must only panic explicitly

part proofs/ticket_copies

import ./receipts { Receipt }
import ./terms { share_a_journey }

// Tickets that only their journeys can tell apart have the same number in `batches`. For each, this
// gives the index of the first assessed one in its batch that it shares a journey with. If there's
// none it's assessed too, and gets its own index, as a receipt without a batch does.
pub fn find_firsts(receipts: [Receipt], batches: [Size?]) -> List<Size> {
  require batches.size == receipts.size
  claim result.size == receipts.size and are_firsts(result, receipts, batches)

  var firsts = List<Size>()

  // The ticket that's assessed for each batch and journey.
  var holders = Map<(Size, Int), Size>()
  for at, receipt in receipts {
    invariant firsts.size == at and are_firsts(firsts, receipts, batches)
    invariant are_holders(holders, firsts, receipts, batches)

    if batches[at] is some(batch) and receipt.expense is :ticket(journeys) {
      firsts.push(hold(edit holders, batch, journeys, at))
    } else {
      firsts.push(at)
    }
  }

  firsts
}

// Returns the first ticket that holds any of these journeys, or else gives them all to this one.
fn hold(edit holders: Map<(Size, Int), Size>, batch: Size, journeys: [Int], ticket: Size) -> Size {
  proved require every _, holder in holders { holder < ticket }
  claim (result != ticket) == any journey in journeys { (old holders).has((batch, journey)) }
  claim every key: (Size, Int) {
    holders.get(key)
      == if result == ticket and key.0 == batch and journeys.has(key.1) {
        ticket
      } else {
        (old holders).get(key)
      }
  }

  if journeys.filter_map(journey => holders.get((batch, journey))).min() is some(first) {
    return first
  }

  for journey in journeys { holders[(batch, journey)] = ticket }
  ticket
}
