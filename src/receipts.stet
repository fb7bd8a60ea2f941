// Receipts, and the checks that come before any cap.

must only panic explicitly

import time { Date }
import ./due { Charge }
import ./exchange { Exchange }
import ./itinerary { TravelDay, day_on }
import ./meals { DatedMeal, Meal }
import ./problem { Problem }
import ./rules { converts_each_receipt, lists_each_receipt }
import ./valid { can_convert, has_safe_amounts, safe_amount }
import ./verdict { Amount, Verdict }

pub type Nights = Int where it >= 1

// What a receipt is for.
pub type Expense =
  // A stay that begins on the receipt's date. An included breakfast is on the morning after each
  // night.
  | hotel(nights: Nights, includes_breakfast: Bool)
  | meal(Meal)
  // Travel on these journeys, in any order. Journey 0 goes from home to the first stop, the next
  // goes on to the second, and the last goes home. One between two stops at the same place takes no
  // share of the amount, unless the ticket names only such journeys.
  | ticket(journeys: List<Int>)
  // Local fares, fees and anything else that goes by its day and has no cap.
  | other

pub data Receipt {
  expense: Expense,
  // The day on which the expense was used, even if it was paid for earlier. But a ticket is dated
  // by its purchase.
  date: Date,
  merchant: Text,
  // The number that's printed on it, or empty if it has none.
  number: Text = "",
  currency: Text,
  // All that was paid, in the smallest unit of `currency`.
  amount: Amount,
  // How much of `amount` was a tip. Only a meal's tip counts.
  tip: Amount = 0,
}

// Returns the meal that this is a receipt for, if it's for one.
pub fn Receipt.meal(self) -> DatedMeal? {
  if @expense is :meal(meal) { DatedMeal { date: @date, meal } } else { none }
}

// A receipt as it was handed in, and the decision on it.
pub data AssessedReceipt { receipt: Receipt, verdict: Verdict }

// Says that the receipts and what they claim are the same, and that no more of any is approved.
pub spec fn only_cut(items: [AssessedReceipt], earlier: [AssessedReceipt]) -> Bool {
  items.size == earlier.size and every i, item in items {
    item.receipt == earlier[i].receipt
      and item.verdict.claimed == earlier[i].verdict.claimed
      and item.verdict.approved <= earlier[i].verdict.approved
  }
}

// What is still approved of each receipt.
pub spec fn standing(items: [AssessedReceipt]) -> [Charge] {
  items.map(item => Charge {
    expense: item.receipt.expense,
    date: item.receipt.date,
    amount: item.verdict.approved,
  })
}

pub spec fn keeps_business_days(items: [AssessedReceipt], days: [TravelDay]) -> Bool {
  every item in items {
    is_kept = item.receipt.expense is :hotel(_, _) | :ticket(_)
      or day_on(days, item.receipt.date)?.purpose == :business
    item.verdict.approved == if is_kept { item.verdict.claimed } else { 0 }
  }
}

// Converts each receipt, and refuses those that aren't for a business day of the trip. A hotel
// bill is left to be checked night by night, and a ticket journey by journey.
pub fn screen(receipts: [Receipt], days: [TravelDay], exchange: Exchange) -> List<AssessedReceipt>
    fails Problem {
  claim if succeeds {
    can_convert(receipts, exchange.home_currency, exchange.given)
  }

  claim if can_convert(receipts, exchange.home_currency, exchange.given) {
    succeeds or fails :too_large
  }

  claim if has_safe_amounts(receipts, exchange.home_currency, exchange.given) {
    if succeeds {
      every item in result { item.verdict.claimed <= safe_amount }
    } else {
      never fails :too_large
    }
  }

  claim if succeeds { lists_each_receipt(result, receipts, exchange.home_currency) }
  claim if succeeds {
    converts_each_receipt(result, exchange.home_currency, exchange.given)
  }

  claim if succeeds { keeps_business_days(result, days) }

  var items = List<AssessedReceipt>()
  for receipt in receipts {
    var verdict = Verdict.in_full(exchange.convert(receipt.amount, receipt.currency, receipt.date))
    if receipt.expense is :meal(_) | :other { check_day(edit verdict, receipt.date, days) }
    items.push(AssessedReceipt { receipt, verdict })
  }

  items
}

fn check_day(edit verdict: Verdict, date: Date, days: [TravelDay]) {
  day = day_on(days, date) else return verdict.refuse(:outside_trip)
  if day.purpose == :personal { verdict.refuse(:personal) }
}
