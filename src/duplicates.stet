// Finds receipts that were handed in more than once.

must only panic explicitly

import time { Date }
import unicode
import ./due { is_copy }
import ./receipts { AssessedReceipt, Receipt, only_cut }
import ./rules { pays_no_copy }
import ./verdict { Amount }

// What two copies of a receipt have in common. The kind of expense is left out, so that one bill
// can't be paid as both a lunch and a dinner.
data Purchase { merchant: Text, date: Date, currency: Text, amount: Amount, number: Text }

fn purchase_of(receipt: Receipt) -> Purchase {
  Purchase {
    merchant: unicode.name_key(receipt.merchant),
    date: receipt.date,
    currency: receipt.currency,
    amount: receipt.amount,
    number: unicode.name_key(receipt.number),
  }
}

// Refuses every copy of a receipt but one.
pub fn refuse_copies(edit items: [AssessedReceipt]) {
  claim only_cut(items, old items) and pays_no_copy(items)
  claim refuses_just_copies(items, old items)

  spec receipts = items.map(item => item.receipt)
  purchases = items.map(item => purchase_of(item.receipt))

  // A card slip has no number, and is a copy of the numbered bill even if it's handed in first.
  var originals = Map<Purchase, Size>()
  for index, purchase in purchases {
    invariant every key, at in originals { at < index and purchases[at] != key }

    if purchase.number != "" {
      _ = originals.get_or_insert(Purchase { ..purchase, number: "" }, index)
    }
  }

  for index, purchase in purchases {
    invariant every i in 0..index { originals.has(purchases[i]) }
    invariant every key, at in originals { at < index or purchases[at] != key }
    invariant every key, at in originals {
      at < purchases.size
        and ((at < index and purchases[at] == key) or is_slip_for(key, purchases[at]))
    }

    invariant every bill in purchases {
      bill.number == "" or originals.has(Purchase { ..bill, number: "" })
    }

    invariant every i, item in items {
      item.verdict.approved
        == if i < index and is_copy(i, receipts) { 0 } else { (old items)[i].verdict.approved }
    }

    original = originals.get_or_insert(purchase, index)
    prove (original != index) == is_copy(index, receipts)
    if original != index { items[index].verdict.refuse(:duplicate(original: original)) }
  }
}

pub spec fn refuses_just_copies(items: [AssessedReceipt], earlier: [AssessedReceipt]) -> Bool {
  receipts = earlier.map(item => item.receipt)
  items.size == earlier.size and every i, item in items {
    item.verdict.approved == if is_copy(i, receipts) { 0 } else { earlier[i].verdict.approved }
  }
}

spec fn is_slip_for(slip: Purchase, bill: Purchase) -> Bool {
  bill.number != "" and slip == Purchase { ..bill, number: "" }
}
