// Lemmas about the exchange rates that are in force.

part of valid

proof fn keeps_exchange_rate(
  currency: Str,
  date: Date,
  home: Str,
  rates: [ExchangeRate],
  others: [ExchangeRate],
) {
  require agree_on(currency, date, rates, others)
  claim if has_exchange_rate(currency, date, home, rates) {
    has_exchange_rate(currency, date, home, others)
  }

  prove every rate in rates {
    if is_in_force(rate, currency, date, rates) and not has_conflict(currency, rate.since, rates) {
      others.has(rate)
        and is_in_force(rate, currency, date, others)
        and not has_conflict(currency, rate.since, others)
    }
  }
}

pub proof fn equal_rates_agree(amount: Int, a: ExchangeRate, b: ExchangeRate) {
  require amount >= 0, a.home * b.foreign == b.home * a.foreign
  claim worth(amount, a) == worth(amount, b)

  // The bounds that make this the quotient for `a` scale to those for `b`.
  spec converted = worth(amount, a)
  prove 2 * a.foreign * converted
    <= 2 * amount * a.home + a.foreign
    < 2 * a.foreign * (converted + 1)
}
