// Shows that the receipts which `find_originals` passes over are those that `is_copy` speaks of.

part of duplicates

spec fn give_the_order(ranks: [Rank], filings: [Filing]) -> Bool {
  ranks.size == filings.size and every a in 0..ranks.size, b in 0..ranks.size {
    terms.outranks(a, b, filings) == (ranks[a] > ranks[b] or (ranks[a] == ranks[b] and a < b))
  }
}

proof fn ranks_agree(ranks: [Rank], filings: [Filing]) {
  require ranks.size == filings.size
  require every i, filing in filings {
    ranks[i].detail == detail(filing.receipt.expense)
      and ranks[i].is_for_business == filing.is_for_business
      and ranks[i].earliness == -filing.receipt.date.day_number()
      and ranks[i].has_number == terms.has_number(filing.receipt)
  }

  claim give_the_order(ranks, filings)
}

// The receipt whose merchant, amount and mark say which purchase this one is for.
spec fn stand_in(at: Int, bills: [Size], filings: [Filing]) -> Int {
  require 0 <= at < filings.size, bills.size == filings.size

  if terms.has_number(filings[at].receipt) { at } else { bills[at] }
}

// Says that receipts which look alike have one entry in `bills`, and that a slip goes with it.
spec fn are_bills_for(bills: [Size], filings: [Filing]) -> Bool {
  count = filings.size
  bills.size == count
    and (every i, bill in bills {
      bill < count and terms.match_by_date(filings[bill].receipt, filings[i].receipt)
    })
    and (every a in 0..count, b in 0..count {
      if terms.match_by_date(filings[a].receipt, filings[b].receipt) { bills[a] == bills[b] }
    })
    and every a in 0..count, b in 0..count {
      terms.goes_with(a, b, filings)
        == (terms.has_number(filings[b].receipt) and b == stand_in(a, bills, filings))
    }
}

proof fn slips_find_their_bills(
  bills: [Size],
  by_date: [Purchase],
  slips_last: [Rank],
  ranks: [Rank],
  filings: [Filing],
) {
  spec count = filings.size

  require bills.size == count, by_date.size == count, slips_last.size == count
  require give_the_order(ranks, filings)
  require every i, best in bills { is_best(best, by_date[i], by_date, slips_last, count) }
  require every i, rank in ranks {
    rank.detail >= 0
      and if terms.has_number(filings[i].receipt) {
        slips_last[i] == rank
      } else {
        slips_last[i].detail < 0
      }
  }

  require every a in 0..count, b in 0..count {
    (by_date[a] == by_date[b]) == terms.match_by_date(filings[a].receipt, filings[b].receipt)
  }

  claim are_bills_for(bills, filings)
}

proof fn purchases_agree(
  purchases: [Purchase],
  printed: [Purchase],
  bills: [Size],
  filings: [Filing],
) {
  spec count = filings.size

  require purchases.size == count, printed.size == count, are_bills_for(bills, filings)
  require every i in 0..count { purchases[i] == printed[stand_in(i, bills, filings)] }
  require every a in 0..count, b in 0..count {
    (one, other) = (filings[a].receipt, filings[b].receipt)
    (printed[a] == printed[b])
      == (terms.match_by_number(one, other)
        or (not terms.has_number(one)
          and not terms.has_number(other)
          and terms.match_by_date(one, other)))
  }

  claim every a in 0..count, b in 0..count {
    terms.are_in_one_group(a, b, filings) == (purchases[a] == purchases[b])
  }
}

proof fn best_are_not_outranked(
  leaders: [Size],
  purchases: [Purchase],
  ranks: [Rank],
  filings: [Filing],
) {
  spec count = filings.size

  require leaders.size == count, purchases.size == count, give_the_order(ranks, filings)
  require every i, best in leaders { is_best(best, purchases[i], purchases, ranks, count) }
  require every a in 0..count, b in 0..count {
    terms.are_in_one_group(a, b, filings) == (purchases[a] == purchases[b])
  }

  claim every i, best in leaders { (best != i) == terms.is_outranked(i, filings) }
}

spec fn are_stays_for(stays: [Size?], filings: [Filing]) -> Bool {
  stays.size == filings.size and every i, stay in stays {
    (stay is not none) == terms.is_hotel_slip(i, filings)
      and if stay is some(bill) { terms.outranks(bill, i, filings) }
  }
}

proof fn stays_agree(stays: [Size?], entries: [Entry], filings: [Filing]) {
  spec count = filings.size

  require entries.size == count, stays.size == count
  require every i, stay in stays { hotel_slips.is_stay_for(stay, entries[i], entries) }
  require every a in 0..count, b in 0..count {
    entries[a].covers(entries[b]) == terms.is_slip_for_stay(filings[b].receipt, filings[a].receipt)
  }

  claim are_stays_for(stays, filings)
}

spec fn are_batches_for(batches: [Size?], filings: [Filing]) -> Bool {
  count = filings.size
  batches.size == count
    and (every i, batch in batches { (batch is not none) == terms.goes_by_journeys(i, filings) })
    and every a in 0..count, b in 0..count {
      if batches[b] is not none and filings[a].receipt.expense is :ticket(_) {
        (batches[a] == batches[b]) == terms.match_by_date(filings[a].receipt, filings[b].receipt)
      }
    }
}

proof fn batches_agree(
  batches: [Size?],
  leaders: [Size],
  purchases: [Purchase],
  bills: [Size],
  ranks: [Rank],
  filings: [Filing],
) {
  spec count = filings.size

  require batches.size == count, leaders.size == count, purchases.size == count
  require give_the_order(ranks, filings), are_bills_for(bills, filings)
  require every i, best in leaders { is_best(best, purchases[i], purchases, ranks, count) }
  require every a in 0..count, b in 0..count {
    terms.are_in_one_group(a, b, filings) == (purchases[a] == purchases[b])
  }

  require every i, purchase in purchases {
    (purchase.mark is :date(_)) == every other in filings {
      if terms.match_by_date(other.receipt, filings[i].receipt) {
        not terms.has_number(other.receipt)
      }
    }
  }

  require every i, batch in batches {
    is_batched = purchases[i].mark is :date(_)
      and filings[i].receipt.expense is :ticket(_)
      and filings[leaders[i]].receipt.expense is :ticket(_)
    if is_batched { batch == leaders[i] } else { batch is none }
  }

  claim are_batches_for(batches, filings)

  prove every a in 0..count, b in 0..count {
    if purchases[b].mark is :date(_) {
      (purchases[a] == purchases[b]) == terms.match_by_date(filings[a].receipt, filings[b].receipt)
    }
  }

  prove every a in 0..count, b in 0..count {
    if purchases[a] == purchases[b] { not terms.outranks(a, leaders[b], filings) }
  }
}

proof fn firsts_agree(
  firsts: [Size],
  batches: [Size?],
  receipts: [Receipt],
  filings: [Filing],
  count: Int,
) {
  require 0 <= count <= filings.size, firsts.size == filings.size, receipts.size == filings.size
  require every i, filing in filings { filing.receipt == receipts[i] }
  require are_batches_for(batches, filings), ticket_copies.are_firsts(firsts, receipts, batches)
  claim every i in 0..count {
    if terms.goes_by_journeys(i, filings) { (firsts[i] != i) == terms.repeats_a_ticket(i, filings) }
  }

  if count == 0 { return }
  at = count - 1
  firsts_agree(firsts, batches, receipts, filings, at)
}

proof fn originals_agree(
  originals: [Size],
  leaders: [Size],
  stays: [Size?],
  firsts: [Size],
  purchases: [Purchase],
  ranks: [Rank],
  filings: [Filing],
) {
  spec count = filings.size

  require originals.size == count, leaders.size == count, purchases.size == count
  require give_the_order(ranks, filings), are_stays_for(stays, filings)
  require every i, best in leaders { is_best(best, purchases[i], purchases, ranks, count) }
  require every i, best in leaders { (best != i) == terms.is_outranked(i, filings) }
  require firsts.size == count
  require every i, original in originals {
    if terms.goes_by_journeys(i, filings) {
      original == firsts[i] and (firsts[i] != i) == terms.repeats_a_ticket(i, filings)
    } else {
      original == leaders[stays[i] else i]
    }
  }

  claim every i, original in originals { (original != i) == is_copy(i, filings) }
}
