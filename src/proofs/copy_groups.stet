// Shows that the groups are those that `are_in_one_group` speaks of.

part of copy_groups

// Says that `best` has the best of the first `count` entries for each of their purchases.
spec fn are_best_of(
  best: Map<Purchase, Size>,
  purchases: [Purchase],
  entries: [Entry],
  count: Int,
) -> Bool {
  0 <= count <= purchases.size == entries.size
    and (every key, at in best { at < count and purchases[at] == key })
    and every i in 0..count {
      best.get(purchases[i]) is some(at) and (at == i or ranks_before(at, i, entries))
    }
}

// Says that `best` has the best numbered one of the first `count` entries for each of their dates.
spec fn are_best_numbered(best: Map<Purchase, Size>, entries: [Entry], count: Int) -> Bool {
  0 <= count <= entries.size
    and (every key, at in best {
      at < count and entries[at].has_number() and by_date(entries[at]) == key
    })
    and every i in 0..count {
      if entries[i].has_number() {
        best.get(by_date(entries[i])) is some(at) and (at == i or ranks_before(at, i, entries))
      }
    }
}

// Says that no receipt of this one's payment and date has a number.
pub spec fn has_no_number_to_go_by(at: Int, filings: [Filing]) -> Bool {
  0 <= at < filings.size and every other in filings {
    not terms.lends_its_number(other.receipt, filings[at].receipt)
  }
}

spec fn are_purchases_for(purchases: [Purchase], filings: [Filing]) -> Bool {
  count = filings.size
  purchases.size == count
    and (every i, purchase in purchases {
      (purchase.mark is :date(_)) == has_no_number_to_go_by(i, filings)
    })
    and (every a in 0..count, b in 0..count {
      (purchases[a] == purchases[b]) == terms.are_in_one_group(a, b, filings)
    })
    and every a in 0..count, b in 0..count {
      if purchases[b].mark is :date(_) {
        (purchases[a] == purchases[b])
          == terms.match_by_date(filings[a].receipt, filings[b].receipt)
      }
    }
}

proof fn purchases_agree(purchases: [Purchase], numbered: Map<Purchase, Size>, entries: [Entry]) {
  spec count = entries.size
  spec filings = filings_in(entries)

  require purchases.size == count, are_best_numbered(numbered, entries, count)
  require every i, entry in entries { purchases[i] == purchase_of(entry, numbered, entries) }

  claim are_purchases_for(purchases, filings)

  copy_entries.ranks_agree(entries)
  prove every a, one in entries, b, other in entries {
    (by_date(one) == by_date(other)) == terms.match_by_date(filings[a].receipt, filings[b].receipt)
  }

  prove every a, one in entries, b, other in entries {
    (one.has_number() and by_number(one) == by_number(other))
      == terms.match_by_number(filings[a].receipt, filings[b].receipt)
  }

  prove every i, entry in entries { entry.has_number() == terms.has_number(filings[i].receipt) }
  prove every a, entry in entries, b in 0..count {
    terms.goes_with(a, b, filings)
      == if entry.has_number() { b == a } else { numbered.get(by_date(entry)) == b }
  }

  prove every a in 0..count, b in 0..count {
    (purchases[a] == purchases[b]) == terms.are_in_one_group(a, b, filings)
  }
}

pub spec fn are_groups_for(groups: [Group], filings: [Filing]) -> Bool {
  count = filings.size
  groups.size == count
    and (every i, group in groups {
      group.best < count
        and groups[group.best] == group
        and (group.best == i or terms.outranks(group.best, i, filings))
        and (group.best != i) == terms.is_outranked(i, filings)
        and group.has_number != has_no_number_to_go_by(i, filings)
    })
    and every a in 0..count, b in 0..count {
      if not groups[b].has_number {
        (groups[a] == groups[b]) == terms.match_by_date(filings[a].receipt, filings[b].receipt)
      }
    }
}

proof fn groups_agree(groups: [Group], purchases: [Purchase], entries: [Entry]) {
  spec count = entries.size
  spec filings = filings_in(entries)

  require groups.size == count, are_purchases_for(purchases, filings)
  require every i, group in groups {
    group.best < count
      and purchases[group.best] == purchases[i]
      and group.has_number == (purchases[i].mark is :number(_))
      and (group.best == i or ranks_before(group.best, i, entries))
  }

  require every a in 0..count, b in 0..count {
    if purchases[a] == purchases[b] { groups[a] == groups[b] }
  }

  claim are_groups_for(groups, filings)

  copy_entries.ranks_agree(entries)
}
