// What the company owes for a trip, as README.md and NOTES.md define it. `assess` is proved to pay
// exactly this. Nothing here runs.

import unicode { name_key }
import ./itinerary { Stop }
import ./receipts { AssessedReceipt, Receipt }
import ./rules { is_business_day }

spec fn looks_like(a: Receipt, b: Receipt) -> Bool {
  name_key(a.merchant) == name_key(b.merchant)
    and a.date == b.date
    and a.currency == b.currency
    and a.amount == b.amount
}

// A receipt is a copy of an earlier one with its number. If it has no number, it's also a copy of
// any that has one.
pub spec fn is_copy(at: Int, receipts: [Receipt]) -> Bool {
  opaque
  0 <= at < receipts.size and any i, other in receipts {
    looks_like(other, receipts[at])
      and if name_key(other.number) == name_key(receipts[at].number) {
        i < at
      } else {
        name_key(receipts[at].number) == ""
      }
  }
}

pub spec fn pays_fares(items: [AssessedReceipt], receipts: [Receipt], stops: [Stop]) -> Bool {
  every i, item in items {
    if item.receipt.expense == :other {
      is_due = is_business_day(item.receipt.date, stops) and not is_copy(i, receipts)
      item.verdict.approved == if is_due { item.verdict.claimed } else { 0 }
    }
  }
}
