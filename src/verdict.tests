test "each cut takes from what the earlier ones left" {
  var verdict = Verdict.in_full(1000)
  verdict.limit_to(750, :partial_day)
  verdict.refuse(:paid_by_host)
  expect (verdict.claimed, verdict.approved, verdict.refused) == (1000, 0, 1000)
  expect verdict.cuts
    == [Cut { reason: :partial_day, amount: 250 }, Cut { reason: :paid_by_host, amount: 750 }]
}

test "a limit that takes nothing leaves no cut" (claimed: Amount, reason: Reason) {
  var verdict = Verdict.in_full(claimed)
  verdict.limit_to(claimed, reason)
  expect verdict == Verdict.in_full(claimed)
}
