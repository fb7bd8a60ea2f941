// How a claimed amount is divided into what is approved and what is refused.

must only panic explicitly

// An amount of money in its currency's smallest unit, such as cents or yen.
pub type Amount = Int where it >= 0

// Spreads a bill evenly over its nights or its journeys, and returns the share at `index`. The
// first shares take any odd units.
pub fn even_share(bill: Amount, parts: Int, index: Int) -> Amount {
  require 0 <= index < parts

  bill / parts + if index < bill % parts { 1 } else { 0 }
}

// What the first `count` shares of a bill come to.
pub spec fn first_shares(bill: Int, parts: Int, count: Int) -> Int {
  require parts > 0

  bill / parts * count + min(count, bill % parts)
}

// Why an amount was refused.
pub type Reason =
  // It's a copy of the receipt at this index, which counts from 0.
  | duplicate(original: Size)
  // The day or the night wasn't part of the trip.
  | outside_trip
  // The day, the night or the journey was part of a personal side trip.
  | personal
  // The first and last business days earn only part of the allowance.
  | partial_day
  // The host paid for this meal.
  | paid_by_host
  // This breakfast is included in a hotel bill that is paid.
  | included_in_hotel
  // The night cost more than the hotel cap for the place slept.
  | over_hotel_cap
  // The receipts for this meal came to more than the meal cap for the day's place.
  | over_meal_cap
  // This meal's receipts are paid in place of its allowance.
  | paid_by_receipt
  // This meal's allowance is paid in place of its receipts.
  | covered_by_allowance
  // The journey is part of a detour, and the trip doesn't say what going straight would have cost.
  | no_direct_fare
  // The tickets for a detour came to more than its direct fare.
  | over_direct_fare

Reason is Shown {
  fn text(self) -> Text {
    match self {
      :duplicate(original) => "a duplicate of receipt {original + 1}"
      :outside_trip => "outside the dates of the trip"
      :personal => "part of a personal side trip"
      :partial_day => "the first and last business days are partial days"
      :paid_by_host => "the host paid for this meal"
      :included_in_hotel => "the hotel bill includes this breakfast"
      :over_hotel_cap => "over the nightly hotel cap"
      :over_meal_cap => "over the cap for one meal"
      :paid_by_receipt => "this meal is paid by its receipt"
      :covered_by_allowance => "the daily allowance covers this meal"
      :no_direct_fare => "no direct fare was given for this detour"
      :over_direct_fare => "over the direct fare"
    }
  }
}

// An amount that was refused, which is never 0, and the reason for it.
pub data Cut { reason: Reason, amount: Amount } where amount > 0

// The decision on one claimed amount, in the policy's currency. `approved` and `refused` add up to
// `claimed`, and the cuts add up to `refused`.
pub data Verdict { claimed: Amount, approved: Amount, refused: Amount, cuts: List<Cut> }
  where refused == claimed - approved and cuts.sum(cut => i128(cut.amount)) == refused

// allow(slow-guard): there are no cuts to add up yet.
pub fn Verdict.in_full(claimed: Amount) -> Verdict {
  Verdict { claimed, approved: claimed, refused: 0, cuts: [] }
}

// Refuses whatever is still approved above `limit`.
// allow(slow-guard): a verdict has only a few cuts.
pub fn Verdict.limit_to(edit self, limit: Amount, reason: Reason) {
  claim @claimed == old @claimed and @approved == min(old @approved, limit)

  if @approved <= limit { return }
  amount = @approved - limit
  @cuts.push(Cut { reason, amount })
  @refused += amount
  @approved = limit
}

// Refuses all that is still approved.
pub fn Verdict.refuse(edit self, reason: Reason) { @limit_to(0, reason) }
