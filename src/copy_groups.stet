// Groups the receipts that a printed number or a date links, and finds the best of each group.

must only panic explicitly

part proofs/copy_groups

import time { Date }
import ./copy_entries { Entry, Payment, filings_in, ranks_before }
import ./terms { Filing }

pub data Group {
  // The index of its highest ranked receipt. The first wins a tie.
  best: Size,
  // Says that any of its receipts has a printed number.
  has_number: Bool,
}

// What the receipts of one group have in common.
data Purchase { payment: Payment, mark: Mark }

// What tells a merchant's purchases of one amount apart. The date counts only if there's no number.
type Mark = number(Str) | date(Date)

fn by_number(entry: Entry) -> Purchase {
  Purchase { payment: entry.payment(), mark: :number(entry.number) }
}

fn by_date(entry: Entry) -> Purchase {
  Purchase { payment: entry.payment(), mark: :date(entry.receipt.date) }
}

// Gives each entry's group.
pub fn find_groups(entries: [Entry]) -> List<Group> {
  claim are_groups_for(result, filings_in(entries))

  purchases = purchases_of(entries)
  var best = Map<Purchase, Size>()
  for at, purchase in purchases {
    invariant are_best_of(best, purchases, entries, at)

    keep_best(edit best, purchase, at, entries)
  }

  groups = purchases.map(purchase => Group {
    best: best[purchase],
    has_number: purchase.mark is :number(_),
  })

  proof groups_agree(groups, purchases, entries)
  groups
}

// A receipt without a number goes by that of the best numbered one of its own date, if there's any.
fn purchases_of(entries: [Entry]) -> List<Purchase> {
  claim are_purchases_for(result, filings_in(entries))

  var numbered = Map<Purchase, Size>()
  for at, entry in entries {
    invariant are_best_numbered(numbered, entries, at)

    if entry.has_number() { keep_best(edit numbered, by_date(entry), at, entries) }
  }

  purchases = entries.map(entry => purchase_of(entry, numbered, entries))
  proof purchases_agree(purchases, numbered, entries)
  purchases
}

fn purchase_of(entry: Entry, numbered: Map<Purchase, Size>, entries: [Entry]) -> Purchase {
  from entry, entries
  proved require every _, bill in numbered { bill < entries.size }

  if entry.has_number() { return by_number(entry) }
  bill = numbered.get(by_date(entry)) else return by_date(entry)
  by_number(entries[bill])
}

// Makes the entry at `at` the best for its purchase, unless an earlier one ranks as high.
fn keep_best(edit best: Map<Purchase, Size>, purchase: Purchase, at: Size, entries: [Entry]) {
  from purchase
  proved require at < entries.size and every _, earlier in best { earlier < at }

  edit leader = best.get_or_insert(purchase, at)
  if entries[at].rank > entries[leader].rank { leader = at }
}
