// Tells equal tickets apart by their journeys.

must only panic explicitly

part proofs/ticket_copies

import ./copy_entries { Entry, filings_in }
import ./copy_groups { Group, are_groups_for }
import ./terms { goes_by_journeys, repeats_a_ticket, share_a_journey }

// For each ticket that only its journeys can tell apart, gives the index of the first assessed one
// in its group that it shares a journey with. If there's none it's assessed too, and gets its own
// index. Any other receipt gets none.
pub fn find_by_journeys(entries: [Entry], groups: [Group]) -> List<Size?> {
  spec filings = filings_in(entries)

  proved require are_groups_for(groups, filings)

  claim result.size == entries.size and every at, first in result {
    (first is not none) == goes_by_journeys(at, filings)
      and if first is some(ticket) { (ticket != at) == repeats_a_ticket(at, filings) }
  }

  var firsts = List<Size?>(), holders = Holders()
  for at, entry in entries {
    invariant firsts.size == at and are_firsts(firsts, entries, groups)
    invariant are_holders(holders, firsts, entries, groups)

    if entry.receipt.expense is :ticket(journeys) and is_told_by_journeys(groups[at], entries) {
      firsts.push(hold(edit holders, groups[at], journeys, at))
    } else {
      firsts.push(none)
    }
  }

  proof groups_decide_what_goes_by_journeys(groups, entries)
  proof firsts_agree(firsts, groups, entries, entries.size)
  firsts
}

// Says that none of a group's receipts has a number, or says more than a ticket.
fn is_told_by_journeys(group: Group, entries: [Entry]) -> Bool {
  require group.best < entries.size

  not group.has_number and entries[group.best].receipt.expense is :ticket(_)
}

// The ticket that's assessed for each group and journey.
type Holders = Map<(Group, Int), Size>

// Returns the first ticket that holds any of these journeys, or else gives them all to this one.
fn hold(edit holders: Holders, group: Group, journeys: [Int], ticket: Size) -> Size {
  proved require every _, holder in holders { holder < ticket }
  claim (result != ticket) == any journey in journeys { (old holders).has((group, journey)) }
  claim every key: (Group, Int) {
    holders.get(key)
      == if result == ticket and key.0 == group and journeys.has(key.1) {
        ticket
      } else {
        (old holders).get(key)
      }
  }

  if journeys.filter_map(journey => holders.get((group, journey))).min() is some(first) {
    return first
  }

  for journey in journeys { holders[(group, journey)] = ticket }
  ticket
}
