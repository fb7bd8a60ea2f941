// Lemmas about the exchange rates that are in force.

part of valid

proof fn keeps_exchange_rate(
  currency: Str,
  date: Date,
  home: Str,
  rates: [ExchangeRate],
  others: [ExchangeRate],
) {
  require agree_on(currency, date, rates, others)
  claim if has_exchange_rate(currency, date, home, rates) {
    has_exchange_rate(currency, date, home, others)
  }

  prove every rate in rates {
    if is_in_force(rate, currency, date, rates) and not has_conflict(currency, rate.since, rates) {
      others.has(rate)
        and is_in_force(rate, currency, date, others)
        and not has_conflict(currency, rate.since, others)
    }
  } by {
    prove every tied in others {
      if is_in_force(rate, currency, date, rates)
          and tied.currency == currency
          and tied.since == rate.since {
        is_in_force(tied, currency, date, others) and rates.has(tied)
      }
    }
  }
}

proof fn equal_rates_agree(amount: Int, a: ExchangeRate, b: ExchangeRate) {
  require amount >= 0, a.home * b.foreign == b.home * a.foreign
  claim worth(amount, a) == worth(amount, b)

  prove (2 * amount * a.home + a.foreign) * b.foreign
    == (2 * amount * b.home + b.foreign) * a.foreign

  spec converted = worth(amount, a)
  prove 2 * a.foreign * converted
    <= 2 * amount * a.home + a.foreign
    < 2 * a.foreign * (converted + 1)
  prove 2 * b.foreign * converted
    <= 2 * amount * b.home + b.foreign
    < 2 * b.foreign * (converted + 1)
}
