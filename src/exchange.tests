import ./samples { march }

fn yen(since: Int, cents: PositiveAmount) -> ExchangeRate {
  ExchangeRate { currency: "JPY", since: march(since), foreign: 10_000, home: cents }
}

test "the latest rate on or before the date applies, in whatever order the rates come" {
  exchange = Exchange("EUR", [yen(8, 6300), yen(2, 6100), yen(5, 6200)])
  expect [2, 4, 5, 7, 8, 31].map(day => exchange.convert(10_000, "JPY", march(day)))
    == [6100, 6100, 6200, 6200, 6300, 6300]
}

test "a later rate or another currency's is never used" {
  exchange = Exchange("EUR", [yen(2, 6100)])
  expect exchange.convert(1, "JPY", march(1)) fails :no_exchange_rate("JPY", march(1))
  expect exchange.convert(1, "GBP", march(2)) fails :no_exchange_rate("GBP", march(2))
}

test "the policy's own currency needs no rate" (amount: Amount) {
  expect Exchange("JPY", [yen(1, 6100)]).convert(amount, "JPY", march(1)) == amount
}

test "an amount is rounded to the nearest unit, and a half goes up" {
  exchange = Exchange("EUR", [yen(1, 2500)])
  expect [0, 1, 2, 3, 10].map(amount => exchange.convert(Amount(amount), "JPY", march(1)))
    == [0, 0, 1, 1, 3]
}

test "a rate may be repeated but not contradicted" {
  expect Exchange("EUR", [yen(1, 6100), yen(1, 6100)]).convert(100, "JPY", march(1)) == 61
  expect Exchange("EUR", [
    yen(1, 6100),
    yen(2, 6100),
    yen(1, 6200),
  ]) fails :conflicting_exchange_rates("JPY", march(1))
}

test "a repeated rate has to be written the same way" {
  doubled = ExchangeRate { ..yen(1, 12_200), foreign: 20_000 }
  expect Exchange("EUR", [yen(1, 6100), doubled]) fails :conflicting_exchange_rates("JPY", march(1))
}

test "only a result that doesn't fit is too large" {
  largest = Int.max_value()
  expect Exchange("EUR", [yen(1, 10_000)]).convert(largest, "JPY", march(1)) == largest
  expect Exchange("EUR", [yen(1, 10_001)]).convert(largest, "JPY", march(1)) fails :too_large
}
