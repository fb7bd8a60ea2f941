// Checks and converts the tips on receipts.

must only panic explicitly

part proofs/tips

import ./due { tip_of, tips_of }
import ./exchange { Exchange, ExchangeRate }
import ./problem { Problem }
import ./receipts { AssessedReceipt, Receipt, only_cut }
import ./rules { converts_each_receipt, lists_each_receipt }
import ./terms { converts_to, worth }
import ./valid {
  can_convert, equal_rates_agree, has_exchange_rate, has_safe_amounts, include_their_tips, is_safe,
}
import ./verdict { Amount }

// Fails unless each tip is within its receipt's amount.
pub fn check_amounts(receipts: [Receipt]) fails Problem {
  claim succeeds == include_their_tips(receipts)

  for index, receipt in receipts {
    if receipt.tip > receipt.amount { fail :tip_over_amount(index) }
  }
}

// Gives each receipt's tip in the policy's currency.
pub fn convert(receipts: [Receipt], exchange: Exchange) -> List<Amount> fails Problem {
  spec home = exchange.home_currency
  spec rates = exchange.given

  proved require include_their_tips(receipts) and can_convert(receipts, home, rates)

  claim succeeds or fails :too_large
  claim if has_safe_amounts(receipts, home, rates) { succeeds }
  claim if succeeds { result == tips_of(receipts, home, rates) }

  var tips = List<Amount>()
  for at, receipt in receipts {
    invariant tips.size == at and every i, tip in tips { tip == tip_of(receipts[i], home, rates) }

    proof converts_like_its_receipt(receipt, home, rates)

    // Most receipts have no tip, and needn't have their rate looked up again.
    tips.push(
      if receipt.tip == 0 {
        0
      } else {
        exchange.convert(receipt.tip, receipt.currency, receipt.date)
      }
    )
  }

  tips
}
