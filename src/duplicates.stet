// Finds receipts that were handed in more than once.

must only panic explicitly

import text_search
import time { Date }
import unicode
import ./due { is_copy }
import ./receipts { AssessedReceipt, Expense, Receipt, only_cut }
import ./verdict { Amount }

// What two copies of a receipt have in common. The kind of expense is left out, so that one bill
// can't be paid as both a lunch and a dinner.
data Purchase { merchant: Text, date: Date, currency: Text, amount: Amount, number: Text }

fn purchase_of(receipt: Receipt) -> Purchase {
  Purchase {
    merchant: plain_spelling(receipt.merchant),
    date: receipt.date,
    currency: receipt.currency,
    amount: receipt.amount,
    number: plain_spelling(receipt.number),
  }
}

// Accents have to go along with case, since Greek capitals drop them, and Turkish ones keep the dot
// of an i.
fn plain_spelling(name: Str) -> Text { text_search.fold(unicode.name_key(name)) }

// How much a receipt says about what it's for.
table detail(expense: Expense) -> Int {
  :hotel(_, true)              => 2
  :hotel(_, false) or :meal(_) => 1
  :other                       => 0
}

// Refuses every copy of a receipt but one.
pub fn refuse_copies(edit items: [AssessedReceipt]) {
  claim only_cut(items, old items) and refuses_just_copies(items, old items)

  originals = find_originals(items.map(item => item.receipt))
  for index, edit item in items {
    original = originals[index]
    if original != index { item.verdict.refuse(:duplicate(original: original)) }
  }
}

pub spec fn refuses_just_copies(items: [AssessedReceipt], earlier: [AssessedReceipt]) -> Bool {
  receipts = earlier.map(item => item.receipt)
  items.size == earlier.size and every i, item in items {
    item.verdict.approved == if is_copy(i, receipts) { 0 } else { earlier[i].verdict.approved }
  }
}

// For each receipt, gives the index of the copy that is assessed, which may be its own.
fn find_originals(receipts: [Receipt]) -> List<Size> {
  claim result.size == receipts.size
  claim every i, original in result { (original != i) == is_copy(i, receipts) }

  printed = receipts.map(receipt => purchase_of(receipt))
  details = receipts.map(receipt => detail(receipt.expense))
  has_number = printed.map(purchase => purchase.number != "")

  // A card slip has no number, and is for the same purchase as the best bill that has one.
  unnumbered = printed.map(purchase => Purchase { ..purchase, number: "" })
  bill_ranks = List.filled_by(receipts.size, i => if has_number[i] { 1 + details[i] } else { 0 })
  bills = best_of_each(unnumbered, bill_ranks)
  purchases = List.filled_by(receipts.size, i => printed[if has_number[i] { i } else { bills[i] }])

  // The most detailed copy is assessed, since a vaguer one would get past the rules on meals and
  // hotels. A number only breaks a tie.
  ranks = List.filled_by(receipts.size, i => 2 * details[i] + if has_number[i] { 1 } else { 0 })
  originals = best_of_each(purchases, ranks)

  // The ranks give the order that `is_copy` speaks of, and slips that look alike go with one bill.
  prove every a in 0..receipts.size, b in 0..receipts.size {
    due.outranks(a, b, receipts)
      == (unnumbered[a] == unnumbered[b]
        and (ranks[a] > ranks[b] or (ranks[a] == ranks[b] and a < b)))
  }

  prove every a in 0..receipts.size, b in 0..receipts.size {
    if unnumbered[a] == unnumbered[b] { bills[a] == bills[b] }
  }

  // A copy is outranked by its original. If that's a slip, no bill with another number comes
  // between them.
  prove every i, original in originals {
    if original != i { due.outranks(original, i, receipts) }
  }

  prove every i, original in originals, j in 0..receipts.size {
    if has_number[i]
        and has_number[j]
        and printed[original].number != printed[i].number
        and due.outranks(j, i, receipts) {
      due.outranks(bills[original], i, receipts) and printed[bills[original]] == printed[i]
    }
  }

  originals
}

// For each of `purchases`, gives the index of the equal one that ranks highest. The first wins a
// tie.
fn best_of_each(purchases: [Purchase], ranks: [Int]) -> List<Size> {
  require ranks.size == purchases.size
  claim result.size == purchases.size
  claim every i, best in result {
    is_best(best, purchases[i], purchases, ranks, purchases.size)
  }

  var leaders = Map<Purchase, Size>()
  for index, purchase in purchases {
    invariant every i in 0..index { leaders.has(purchases[i]) }
    invariant every key, best in leaders { is_best(best, key, purchases, ranks, index) }

    edit best = leaders.get_or_insert(purchase, index)
    if ranks[index] > ranks[best] { best = index }
  }

  purchases.map(purchase => leaders[purchase])
}

spec fn is_best(best: Int, key: Purchase, purchases: [Purchase], ranks: [Int], count: Int) -> Bool {
  0 <= best < count <= min(purchases.size, ranks.size)
    and purchases[best] == key
    and every i in 0..count {
      if purchases[i] == key {
        ranks[i] < ranks[best] or (ranks[i] == ranks[best] and best <= i)
      }
    }
}
