// Shows that entries compare as the terms on copies say.

part of copy_entries

pub spec fn ranks_before(a: Int, b: Int, entries: [Entry]) -> Bool {
  0 <= a < entries.size
    and 0 <= b < entries.size
    and (entries[a].rank > entries[b].rank or (entries[a].rank == entries[b].rank and a < b))
}

pub proof fn ranks_agree(entries: [Entry]) {
  claim every a in 0..entries.size, b in 0..entries.size {
    terms.outranks(a, b, filings_in(entries)) == ranks_before(a, b, entries)
  }
}
