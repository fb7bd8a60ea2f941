// Follows a meal's caps as its receipts use them up.

part of meal_receipts

spec fn room(caps: Caps?) -> Int {
  if caps is some(both) { both.tips + both.rest } else { 0 }
}

// Says what is `left` of a meal's caps after receipts for `spent` with these tips. A meal whose
// allowance wins has no caps.
spec fn are_left(left: Caps?, caps: Caps?, spent: Int, tips: Int) -> Bool {
  full = caps else return true
  covered = min(tips, full.tips)
  left is some(now)
    and 0 <= tips <= spent
    and now.tips == full.tips - covered
    and now.rest == max(full.rest - (spent - covered), 0)
}

proof fn adds_to_its_meal(items: [AssessedReceipt], exchange: Exchange, at: Int) {
  require 0 <= at < items.size

  spec tip = tip_of(items[at].receipt, exchange.home_currency, exchange.given)

  claim every meal: DatedMeal {
    counts = items[at].receipt.meal() == meal and items[at].verdict.approved > 0
    tips_on(meal, items[..at + 1], exchange)
        == tips_on(meal, items[..at], exchange) + (if counts { tip } else { 0 })
      and paid_by_receipts(meal, items[..at + 1])
        == paid_by_receipts(meal, items[..at]) + if counts { items[at].verdict.approved } else { 0 }
  }
}
