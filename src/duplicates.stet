// Finds receipts that were handed in more than once.

must only panic explicitly

part proofs/duplicates

import time { Date }
import ./hotel_slips { Entry }
import ./itinerary { TravelDay, covers_business_night, day_on, ends_at_home, has_business_night }
import ./names { plain_spelling }
import ./receipts { AssessedReceipt, Expense, Receipt, only_cut }
import ./terms { Filing, is_copy }
import ./ticket_copies
import ./verdict { Amount }

// What two copies of a receipt have in common. The kind of expense is left out, so that one bill
// can't be paid as both a lunch and a dinner.
data Purchase { merchant: Text, currency: Text, amount: Amount, mark: Mark }

// What tells a merchant's purchases of one amount apart. The date counts only if there's no number.
type Mark = number(Text) | date(Date)

fn purchase_of(receipt: Receipt) -> Purchase {
  number = plain_spelling(receipt.number)
  Purchase {
    merchant: plain_spelling(receipt.merchant),
    currency: receipt.currency,
    amount: receipt.amount,
    mark: if number == "" { :date(receipt.date) } else { :number(number) },
  }
}

// How much a receipt says about what it's for.
table detail(expense: Expense) -> Int {
  :hotel(_, true)              => 3
  :hotel(_, false) or :meal(_) => 2
  :ticket(_)                   => 1
  :other                       => 0
}

// Says that a receipt is from a business day, or is a hotel bill that covers a business night.
// The day on which a ticket was bought says nothing of what it's for.
fn is_for_business(receipt: Receipt, days: [TravelDay]) -> Bool {
  proved require ends_at_home(days)
  claim result == filing_of(receipt, days).is_for_business

  match receipt.expense {
    :hotel(nights, _) => has_business_night(days, receipt.date, nights)
    :ticket(_) => false
    :meal(_) | :other => day_on(days, receipt.date)?.purpose == :business
  }
}

// The copy with the highest rank is assessed. Detail comes first, since a vaguer copy would get
// past the rules on meals and hotels.
pub data Rank { detail: Int, is_for_business: Bool, earliness: Int, has_number: Bool }
pub Rank is Ordered

// Refuses every copy of a receipt but one.
pub fn refuse_copies(edit items: [AssessedReceipt], days: [TravelDay]) {
  proved require ends_at_home(days)
  claim only_cut(items, old items) and refuses_just_copies(items, old items, days)

  originals = find_originals(items.map(item => item.receipt), days)
  for index, edit item in items {
    original = originals[index]
    if original != index { item.verdict.refuse(:duplicate(original: original)) }
  }
}

spec fn filing_of(receipt: Receipt, days: [TravelDay]) -> Filing {
  Filing {
    receipt,
    is_for_business: match receipt.expense {
      :hotel(nights, _) => covers_business_night(days, receipt.date, nights)
      :ticket(_) => false
      :meal(_) | :other => day_on(days, receipt.date)?.purpose == :business
    },
  }
}

pub spec fn filings_of(receipts: [Receipt], days: [TravelDay]) -> [Filing] {
  receipts.map(receipt => filing_of(receipt, days))
}

pub spec fn refuses_just_copies(
  items: [AssessedReceipt],
  earlier: [AssessedReceipt],
  days: [TravelDay],
) -> Bool {
  filings = filings_of(earlier.map(item => item.receipt), days)
  items.size == earlier.size and every i, item in items {
    item.verdict.approved == if is_copy(i, filings) { 0 } else { earlier[i].verdict.approved }
  }
}

// For each receipt, gives the index of the copy that is assessed, which may be its own.
fn find_originals(receipts: [Receipt], days: [TravelDay]) -> List<Size> {
  spec filings = filings_of(receipts, days)

  proved require ends_at_home(days)
  claim result.size == receipts.size
  claim every i, original in result { (original != i) == is_copy(i, filings) }

  printed = receipts.map(receipt => purchase_of(receipt))
  ranks = List.filled_by(receipts.size, i => Rank {
    detail: detail(receipts[i].expense),
    is_for_business: is_for_business(receipts[i], days),
    earliness: -receipts[i].date.day_number(),
    has_number: printed[i].mark is :number(_),
  })

  // A card slip has no number, and is for the same purchase as the best bill of its date that has
  // one.
  by_date =
    List.filled_by(receipts.size, i => Purchase { ..printed[i], mark: :date(receipts[i].date) })
  slips_last = ranks.map(rank => if rank.has_number { rank } else { Rank { ..rank, detail: -1 } })
  bills = best_of_each(by_date, slips_last)
  purchases =
    List.filled_by(receipts.size, i => printed[if ranks[i].has_number { i } else { bills[i] }])

  leaders = best_of_each(purchases, ranks)

  // But a hotel may charge the card on any day of the stay, so its slip goes with that bill.
  entries = List.filled_by(receipts.size, i => entry_for(receipts[i], printed[i]))
  stays = hotel_slips.find_stays(entries, ranks)

  // Where no copy has a number or says more, tickets for different journeys are separate purchases.
  batches = List.filled_by(receipts.size, i => {
    are_tickets = receipts[i].expense is :ticket(_) and receipts[leaders[i]].expense is :ticket(_)
    if are_tickets and purchases[i].mark is :date(_) { some(leaders[i]) } else { none }
  })

  firsts = ticket_copies.find_firsts(receipts, batches)

  originals = List.filled_by(receipts.size, i => if batches[i] is none {
    leaders[stays[i] else i]
  } else {
    firsts[i]
  })

  proof ranks_agree(ranks, filings)
  proof slips_find_their_bills(bills, by_date, slips_last, ranks, filings)
  proof purchases_agree(purchases, printed, bills, filings)
  proof best_are_not_outranked(leaders, purchases, ranks, filings)
  proof stays_agree(stays, entries, filings)
  proof batches_agree(batches, leaders, purchases, bills, ranks, filings)
  proof firsts_agree(firsts, batches, receipts, filings, receipts.size)
  proof originals_agree(originals, leaders, stays, firsts, purchases, ranks, filings)
  originals
}

fn entry_for(receipt: Receipt, printed: Purchase) -> Entry {
  Entry {
    payment: (printed.amount, printed.currency, printed.merchant),
    date: receipt.date,
    role: match receipt.expense {
      :hotel(nights, _) => :stay(nights)
      :other if printed.mark is :date(_) => :slip
      :other | :meal(_) | :ticket(_) => :neither
    },
  }
}

// For each of `purchases`, gives the index of the equal one that ranks highest. The first wins a
// tie.
fn best_of_each(purchases: [Purchase], ranks: [Rank]) -> List<Size> {
  require ranks.size == purchases.size
  claim result.size == purchases.size
  claim every i, best in result {
    is_best(best, purchases[i], purchases, ranks, purchases.size)
  }

  var leaders = Map<Purchase, Size>()
  for index, purchase in purchases {
    invariant every i in 0..index { leaders.has(purchases[i]) }
    invariant every key, best in leaders { is_best(best, key, purchases, ranks, index) }

    edit best = leaders.get_or_insert(purchase, index)
    if ranks[index] > ranks[best] { best = index }
  }

  purchases.map(purchase => leaders[purchase])
}

spec fn is_best(
  best: Int,
  key: Purchase,
  purchases: [Purchase],
  ranks: [Rank],
  count: Int,
) -> Bool {
  0 <= best < count <= min(purchases.size, ranks.size)
    and purchases[best] == key
    and every i in 0..count {
      if purchases[i] == key {
        ranks[i] < ranks[best] or (ranks[i] == ranks[best] and best <= i)
      }
    }
}
