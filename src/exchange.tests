import ./samples { march, rate }

test "the latest rate on or before the date applies, in whatever order the rates come" {
  exchange = Exchange("EUR", [
    rate("JPY", 8, 10_000, 6300),
    rate("JPY", 2, 10_000, 6100),
    rate("JPY", 5, 10_000, 6200),
  ])
  expect [2, 4, 5, 7, 8, 31].map(day => exchange.convert(10_000, "JPY", march(day)))
    == [6100, 6100, 6200, 6200, 6300, 6300]
}

test "a later rate or another currency's is never used" {
  exchange = Exchange("EUR", [rate("JPY", 2, 10_000, 6100)])
  expect exchange.convert(1, "JPY", march(1)) fails :no_exchange_rate("JPY", march(1))
  expect exchange.convert(1, "GBP", march(2)) fails :no_exchange_rate("GBP", march(2))
}

test "the policy's own currency needs no rate" (amount: Amount) {
  expect Exchange("JPY", [rate("JPY", 1, 10_000, 6100)]).convert(amount, "JPY", march(1)) == amount
}

test "an amount is rounded to the nearest unit, and a half goes up" {
  exchange = Exchange("EUR", [rate("JPY", 1, 10_000, 2500)])
  expect [0, 1, 2, 3, 10].map(amount => exchange.convert(Amount(amount), "JPY", march(1)))
    == [0, 0, 1, 1, 3]
}

test "a rate may be repeated, however it's written" {
  repeated = each(rate("JPY", 1, 10_000, 6100), rate("JPY", 1, 20_000, 12_200))
  expect Exchange("EUR", [rate("JPY", 1, 10_000, 6100), repeated]).convert(100, "JPY", march(1))
    == 61
}

test "a rate that's contradicted fails only the days that it applies to" {
  rates = [
    rate("JPY", 4, 10_000, 6100),
    rate("JPY", 6, 10_000, 6300),
    rate("JPY", 4, 10_000, 6100),
    rate("JPY", 2, 10_000, 6000),
  ]
  at = each(0..=4)
  exchange = Exchange("EUR", rates[..at] + [rate("JPY", 4, 10_000, 6200)] + rates[at..])
  expect [3, 6].map(day => exchange.convert(100, "JPY", march(day))) == [60, 63]
  expect exchange.convert(0, "JPY", march(each(4, 5))) fails :conflicting_exchange_rates(
    "JPY",
    march(4),
  )
}

test "rates are compared exactly, however large their terms" {
  largest = Int.max_value()
  one = rate("JPY", 1, largest, largest)
  expect Exchange("EUR", [one, rate("JPY", 1, 10_000, 10_000)]).convert(7, "JPY", march(1)) == 7
  almost = ExchangeRate { ..one, home: largest - 1 }
  expect Exchange("EUR", [one, almost])
    .convert(7, "JPY", march(1)) fails :conflicting_exchange_rates(_, _)
}

test "only a result that doesn't fit is too large" {
  largest = Int.max_value()
  expect Exchange("EUR", [rate("JPY", 1, 10_000, 10_000)]).convert(largest, "JPY", march(1))
    == largest
  expect Exchange("EUR", [rate("JPY", 1, 10_000, 10_001)])
    .convert(largest, "JPY", march(1)) fails :too_large
}
