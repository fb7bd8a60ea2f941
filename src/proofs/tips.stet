// Lemmas about converting a tip at its receipt's rate.

part of tips

proof fn converts_like_its_receipt(receipt: Receipt, home: Str, rates: [ExchangeRate]) {
  spec (currency, date) = (receipt.currency, receipt.date)
  spec tip = tip_of(receipt, home, rates)

  require receipt.tip <= receipt.amount, has_exchange_rate(currency, date, home, rates)

  claim if currency == home or receipt.tip == 0 { tip == receipt.tip }
  claim if is_safe(receipt.amount, currency, home, rates) {
    is_safe(receipt.tip, currency, home, rates)
  }

  claim currency == home or every converted: Int {
    (if converts_to(converted, receipt.tip, currency, date, rates) { tip == converted })
      and if converts_to(converted, receipt.amount, currency, date, rates) { tip <= converted }
  }

  prove every rate in rates {
    receipt.tip * rate.home <= receipt.amount * rate.home
      and worth(receipt.tip, rate) <= worth(receipt.amount, rate)
      and worth(0, rate) == 0
  }

  prove every a in rates, b in rates {
    if a.home * b.foreign == b.home * a.foreign { worth(receipt.tip, a) == worth(receipt.tip, b) }
  } by {
    equal_rates_agree(receipt.tip, a, b)
  }
}

pub proof fn are_within_claims(
  tips: [Amount],
  items: [AssessedReceipt],
  screened: [AssessedReceipt],
  receipts: [Receipt],
  home: Str,
  rates: [ExchangeRate],
) {
  require include_their_tips(receipts), can_convert(receipts, home, rates)
  require lists_each_receipt(screened, receipts, home), converts_each_receipt(screened, home, rates)
  require only_cut(items, screened), tips == tips_of(receipts, home, rates)
  claim tips.size == items.size and every i, tip in tips { tip <= items[i].verdict.claimed }

  prove every i, tip in tips { tip <= screened[i].verdict.claimed } by {
    converts_like_its_receipt(receipts[i], home, rates)
  }
}
