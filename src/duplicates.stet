// Refuses the receipts that were handed in more than once.

must only panic explicitly

import ./copy_entries { Entry, filing_of, filings_in }
import ./copy_groups
import ./hotel_slips
import ./itinerary { TravelDay, ends_at_home }
import ./receipts { AssessedReceipt, Receipt, only_cut }
import ./terms { Filing, is_copy }
import ./ticket_copies

// Refuses every copy of a receipt but one.
pub fn refuse_copies(edit items: [AssessedReceipt], days: [TravelDay]) {
  proved require ends_at_home(days)
  claim only_cut(items, old items) and refuses_just_copies(items, old items, days)

  entries = items.map(item => Entry(item.receipt, days))
  prove filings_in(entries) == filings_of(items.map(item => item.receipt), days)
  originals = find_originals(entries)
  for index, edit item in items {
    original = originals[index]
    if original != index { item.verdict.refuse(:duplicate(original: original)) }
  }
}

// For each entry, gives the index of the copy that is assessed, which may be its own.
fn find_originals(entries: [Entry]) -> List<Size> {
  claim result.size == entries.size
  claim every i, original in result { (original != i) == is_copy(i, filings_in(entries)) }

  groups = copy_groups.find_groups(entries)
  stays = hotel_slips.find_stays(entries)
  tickets = ticket_copies.find_by_journeys(entries, groups)

  // An equal ticket goes by its journeys, a slip by its hotel bill, and any other by its own group.
  List.filled_by(entries.size, at => match (tickets[at], stays[at]) {
    (some(ticket), _) => ticket
    (none, some(hotel_bill)) => groups[hotel_bill].best
    (none, none) => groups[at].best
  })
}

pub spec fn filings_of(receipts: [Receipt], days: [TravelDay]) -> [Filing] {
  receipts.map(receipt => filing_of(receipt, days))
}

pub spec fn refuses_just_copies(
  items: [AssessedReceipt],
  earlier: [AssessedReceipt],
  days: [TravelDay],
) -> Bool {
  filings = filings_of(earlier.map(item => item.receipt), days)
  items.size == earlier.size and every i, item in items {
    item.verdict.approved == if is_copy(i, filings) { 0 } else { earlier[i].verdict.approved }
  }
}
