// Converts amounts into the policy's currency.

must only panic explicitly

import time { Date }
import ./problem { Problem }
import ./verdict { Amount }

pub type PositiveAmount = Int where it > 0

// Says that `foreign` is worth `home`, each in its currency's smallest unit. If 10,000 yen are
// worth 61.25 euros, those are 10000 and 6125.
pub data ExchangeRate {
  currency: Text,
  // The rate applies from this day until the currency's next rate.
  since: Date,
  foreign: PositiveAmount,
  home: PositiveAmount,
}

// Each currency's rates are kept oldest first.
pub type Exchange { pub readonly home_currency: Text, rates: Map<Text, List<ExchangeRate>> }

pub fn Exchange.new(home_currency: Str, rates: [ExchangeRate]) -> Exchange fails Problem {
  var by_currency = Map<Text, List<ExchangeRate>>()
  for rate in rates.sorted_by(rate => rate.since) {
    edit history = by_currency.get_or_insert(rate.currency, [])
    if history.last() is some(previous) and previous.since == rate.since and previous != rate {
      fail :conflicting_exchange_rates(currency: rate.currency, date: rate.since)
    }

    history.push(rate)
  }

  Exchange { home_currency, rates: by_currency }
}

// Converts at the latest rate on or before `date`, to the nearest unit. A half goes up.
pub fn Exchange.convert(self, amount: Amount, currency: Str, date: Date) -> Amount fails Problem {
  if currency == @home_currency { return amount }
  rate = @rate_on(currency, date) else fail :no_exchange_rate(currency: currency, date: date)
  amount.mul_div(rate.home, rate.foreign, :half_up) else fail :too_large
}

fn Exchange.rate_on(self, currency: Str, date: Date) -> read ExchangeRate? {
  history = try @rates.get(currency)
  history.get(history.partition_point(rate => rate.since <= date) - 1)
}
