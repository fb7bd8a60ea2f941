// What an answer's receipts pay for a meal.

part of terms

pub spec fn paid_by_receipts(meal: DatedMeal, items: [AssessedReceipt]) -> Int {
  items.sum(item => if item.receipt.expense == :meal(meal.meal) and item.receipt.date == meal.date {
    item.verdict.approved
  } else {
    0
  })
}

pub spec fn hotel_pays_for_breakfast(item: AssessedReceipt, morning: Date) -> Bool {
  item.receipt.expense is :hotel(nights, true)
    and item.verdict.approved > 0
    and 1 <= morning.day_number() - item.receipt.date.day_number() <= nights
}
