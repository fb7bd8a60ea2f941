// Shows which of a group's tickets are assessed.

part of ticket_copies

spec fn is_told_apart(at: Int, entries: [Entry], groups: [Group]) -> Bool {
  0 <= at < entries.size == groups.size
    and groups[at].best < entries.size
    and entries[at].receipt.expense is :ticket(_)
    and is_told_by_journeys(groups[at], entries)
}

spec fn are_firsts(firsts: [Size?], entries: [Entry], groups: [Group]) -> Bool {
  firsts.size <= entries.size == groups.size and every at, first in firsts {
    (first is not none) == is_told_apart(at, entries, groups)
      and if first is some(ticket) {
        (ticket != at) == any i in 0..at {
          firsts[i] == i
            and groups[i] == groups[at]
            and share_a_journey(entries[i].receipt.expense, entries[at].receipt.expense)
        }
      }
  }
}

spec fn are_holders(holders: Holders, firsts: [Size?], entries: [Entry], groups: [Group]) -> Bool {
  firsts.size <= entries.size == groups.size
    and (every key, at in holders {
      at < firsts.size
        and firsts[at] == at
        and groups[at] == key.0
        and entries[at].receipt.expense is :ticket(journeys)
        and journeys.has(key.1)
    })
    and every at, first in firsts {
      if first == at and entries[at].receipt.expense is :ticket(journeys) {
        every journey in journeys { holders.has((groups[at], journey)) }
      }
    }
}

proof fn groups_decide_what_goes_by_journeys(groups: [Group], entries: [Entry]) {
  require are_groups_for(groups, filings_in(entries))
  claim every at in 0..entries.size {
    is_told_apart(at, entries, groups) == goes_by_journeys(at, filings_in(entries))
  }
}

proof fn firsts_agree(firsts: [Size?], groups: [Group], entries: [Entry], count: Int) {
  spec filings = filings_in(entries)

  require 0 <= count <= entries.size, firsts.size == entries.size
  require are_groups_for(groups, filings), are_firsts(firsts, entries, groups)

  claim every at in 0..count {
    if firsts[at] is some(ticket) { (ticket != at) == repeats_a_ticket(at, filings) }
  }

  if count > 0 { firsts_agree(firsts, groups, entries, count - 1) }
}
