// The terms that show which tickets of a batch are assessed.

part of ticket_copies

pub spec fn are_firsts(firsts: [Size], receipts: [Receipt], batches: [Size?]) -> Bool {
  firsts.size <= receipts.size == batches.size and every at, first in firsts {
    (first != at) == any i in 0..at {
      firsts[i] == i
        and batches[at] is not none
        and batches[i] == batches[at]
        and share_a_journey(receipts[i].expense, receipts[at].expense)
    }
  }
}

spec fn are_holders(
  holders: Map<(Size, Int), Size>,
  firsts: [Size],
  receipts: [Receipt],
  batches: [Size?],
) -> Bool {
  firsts.size <= receipts.size == batches.size
    and (every key, at in holders {
      at < firsts.size
        and firsts[at] == at
        and batches[at] == key.0
        and receipts[at].expense is :ticket(journeys)
        and journeys.has(key.1)
    })
    and every at, first in firsts {
      if first == at and batches[at] is some(batch) and receipts[at].expense is :ticket(journeys) {
        every journey in journeys { holders.has((batch, journey)) }
      }
    }
}
