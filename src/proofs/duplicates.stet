// Shows that a slip is never assessed in place of its hotel bill.

part of duplicates

proof fn slips_lose_to_their_bills(groups: [Group], entries: [Entry]) {
  spec filings = filings_in(entries)

  require copy_groups.are_groups_for(groups, filings)

  claim every slip in 0..entries.size, bill in 0..entries.size {
    if terms.is_slip_for_stay(entries[slip].receipt, entries[bill].receipt) {
      groups[bill].best != slip
    }
  }
}
