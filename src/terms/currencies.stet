// Which exchange rate applies, and what an amount is worth at it.

part of terms

pub spec fn has_begun(rate: ExchangeRate, currency: Str, date: Date) -> Bool {
  rate.currency == currency and rate.since <= date
}

// Says that `rate` is the currency's latest on or before `date`, or is tied for that.
pub spec fn is_in_force(
  rate: ExchangeRate,
  currency: Str,
  date: Date,
  rates: [ExchangeRate],
) -> Bool {
  has_begun(rate, currency, date) and every other in rates {
    if has_begun(other, currency, date) { other.since <= rate.since }
  }
}

// This is rounded, and a half goes up.
pub spec fn worth(amount: Int, rate: ExchangeRate) -> Int {
  (2 * amount * rate.home + rate.foreign) / (2 * rate.foreign)
}

// Says that `amount` is worth `converted` at the latest rate on or before its date.
pub spec fn converts_to(
  converted: Int,
  amount: Int,
  currency: Str,
  date: Date,
  rates: [ExchangeRate],
) -> Bool {
  opaque
  any rate in rates {
    is_in_force(rate, currency, date, rates) and converted == worth(amount, rate)
  }
}
