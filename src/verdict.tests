test "each cut takes from what the earlier ones left" {
  var verdict = Verdict.in_full(1000)
  verdict.limit_to(750, :partial_day)
  verdict.refuse(:paid_by_host)
  expect (verdict.claimed, verdict.approved, verdict.refused) == (1000, 0, 1000)
  expect verdict.cuts
    == [Cut { reason: :partial_day, amount: 250 }, Cut { reason: :paid_by_host, amount: 750 }]
}

test "a limit that takes nothing leaves no cut" (claimed: Amount, reason: Reason) {
  var verdict = Verdict.in_full(claimed)
  verdict.limit_to(claimed, reason)
  expect verdict == Verdict.in_full(claimed)
}

fn wording(reason: Reason) -> Text { "{reason}" }

test wording {
  :duplicate(0)         => "a duplicate of receipt 1"
  :outside_trip         => "outside the dates of the trip"
  :personal             => "part of a personal side trip"
  :partial_day          => "the first and last business days are partial days"
  :paid_by_host         => "the host paid for this meal"
  :included_in_hotel    => "the hotel bill includes this breakfast"
  :over_hotel_cap       => "over the nightly hotel cap"
  :over_meal_cap        => "over the cap for one meal"
  :paid_by_receipt      => "this meal is paid by its receipt"
  :covered_by_allowance => "the daily allowance covers this meal"
  :no_direct_fare       => "no direct fare was given for this detour"
  :over_direct_fare     => "over the direct fare"
}

// This also covers a reason that's added later, and isn't in the table above.
test "no two reasons read the same" (a: Reason, b: Reason) {
  expect (wording(a) == wording(b)) == (a == b)
}
