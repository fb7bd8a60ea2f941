// Converts amounts into the policy's currency.

must only panic explicitly

import time { Date }
import ./problem { Problem }
import ./terms { converts_to, has_begun, is_in_force, worth }
import ./valid { has_conflict, has_exchange_rate, is_safe, safe_amount }
import ./verdict { Amount }

pub type PositiveAmount = Int where it > 0

// Says that `foreign` is worth `home`, each in its currency's smallest unit. If 10,000 yen are
// worth 61.25 euros, those are 10000 and 6125.
pub data ExchangeRate {
  currency: Text,
  // The rate applies from this day until the currency's next rate.
  since: Date,
  foreign: PositiveAmount,
  home: PositiveAmount,
}

fn ExchangeRate.has_same_value(self, other: ExchangeRate) -> Bool {
  i128(@home) * other.foreign == i128(other.home) * @foreign
}

// Each currency's rates are kept oldest first.
pub type Exchange {
  pub readonly home_currency: Text,
  rates: Map<Text, List<ExchangeRate>>,
  // Each currency and date that has rates of different value.
  conflicts: Set<(Text, Date)>,
  // The rates as they were passed in, which the claims speak of.
  pub readonly given: ProofOnly<List<ExchangeRate>>,
}
  claim are_histories_of(@rates, @given) and are_conflicts_of(@conflicts, @given)

spec fn are_conflicts_of(conflicts: Set<(Text, Date)>, rates: [ExchangeRate]) -> Bool {
  every currency: Text, since: Date {
    conflicts.has((currency, since)) == has_conflict(currency, since, rates)
  }
}

spec fn are_histories_of(
  by_currency: Map<Text, List<ExchangeRate>>,
  rates: [ExchangeRate],
) -> Bool {
  (every rate in rates {
    by_currency.get(rate.currency) is some(history) and history.has(rate)
  })
    and every currency, history in by_currency {
      (every rate in history { rate.currency == currency and rates.has(rate) })
        and every later in 0..history.size, earlier in 0..later {
          history[earlier].since <= history[later].since
        }
    }
}

pub fn Exchange.new(home_currency: Str, rates: [ExchangeRate]) -> Exchange {
  claim result.given == rates and result.home_currency == home_currency

  var by_currency = Map<Text, List<ExchangeRate>>(), conflicts = Set<(Text, Date)>()
  oldest_first = rates.sorted_by(rate => rate.since)
  for at, rate in oldest_first {
    invariant are_histories_of(by_currency, oldest_first[..at])
    invariant are_conflicts_of(conflicts, oldest_first[..at])

    edit history = by_currency.get_or_insert(rate.currency, [])
    if history.last() is some(previous)
        and previous.since == rate.since
        and not previous.has_same_value(rate) {
      conflicts.add((rate.currency, rate.since))
    }

    history.push(rate)
  }

  Exchange { home_currency, rates: by_currency, conflicts, given: proof_only(rates) }
}

// Converts at the latest rate on or before `date`, to the nearest unit. A half goes up.
pub fn Exchange.convert(self, amount: Amount, currency: Str, date: Date) -> Amount fails Problem {
  claim has_exchange_rate(currency, date, @home_currency, @given) == (succeeds or fails :too_large)
  claim if is_safe(amount, currency, @home_currency, @given) {
    if succeeds { result <= safe_amount } else { never fails :too_large }
  }

  claim if fails :too_large {
    currency != @home_currency and any rate in @given {
      is_in_force(rate, currency, date, @given) and worth(amount, rate) > Int.max_value()
    }
  }

  claim if succeeds {
    if currency == @home_currency {
      result == amount
    } else {
      converts_to(result, amount, currency, date, @given)
    }
  }

  if currency == @home_currency { return amount }
  rate = @rate_on(currency, date) else fail :no_exchange_rate(currency: currency, date: date)
  if @conflicts.has((rate.currency, rate.since)) {
    fail :conflicting_exchange_rates(currency: currency, date: rate.since)
  }

  converted = amount.mul_div(rate.home, rate.foreign, :half_up)
  prove if converted is none { worth(amount, rate) > Int.max_value() }
  converted else fail :too_large
}

fn Exchange.rate_on(self, currency: Str, date: Date) -> read ExchangeRate? {
  claim if result is some(latest) { @given.has(latest) and has_begun(latest, currency, date) }
  claim every rate in @given {
    if has_begun(rate, currency, date) { result is some(latest) and rate.since <= latest.since }
  }

  history = try @rates.get(currency)
  history.get(history.partition_point(rate => rate.since <= date) - 1)
}
