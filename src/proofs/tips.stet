// Lemmas about converting a tip at its receipt's rate.

part of tips

proof fn converts_like_its_receipt(receipt: Receipt, home: Str, rates: [ExchangeRate]) {
  spec (currency, date) = (receipt.currency, receipt.date)
  spec tip = tip_of(receipt, home, rates)

  require receipt.tip <= receipt.amount, has_exchange_rate(currency, date, home, rates)

  claim if currency == home or receipt.tip == 0 { tip == receipt.tip }
  claim every rate in rates {
    if currency != home and is_in_force(rate, currency, date, rates) {
      tip == worth(receipt.tip, rate)
    }
  }

  claim currency == home or every converted: Int {
    (if converts_to(converted, receipt.tip, currency, date, rates) { tip == converted })
      and if converts_to(converted, receipt.amount, currency, date, rates) { tip <= converted }
  }

  prove every a in rates, b in rates {
    if a.home * b.foreign == b.home * a.foreign { worth(receipt.tip, a) == worth(receipt.tip, b) }
  } by {
    equal_rates_agree(receipt.tip, a, b)
  }
}
