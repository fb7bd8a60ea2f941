// Checks and converts the tips on receipts.

must only panic explicitly

part proofs/tips

import ./due { tip_of }
import ./exchange { Exchange, ExchangeRate }
import ./problem { Problem }
import ./receipts { AssessedReceipt, Receipt }
import ./terms { converts_to, is_in_force, worth }
import ./valid { equal_rates_agree, has_exchange_rate, include_their_tips }
import ./verdict { Amount }

// Fails unless each tip is within its receipt's amount.
pub fn check_amounts(receipts: [Receipt]) fails Problem {
  claim succeeds == include_their_tips(receipts)

  for index, receipt in receipts {
    if receipt.tip > receipt.amount { fail :tip_over_amount(index) }
  }
}

// Gives a receipt's tip in the policy's currency.
pub fn convert(item: AssessedReceipt, exchange: Exchange) -> Amount {
  proved require is_convertible(item, exchange)
  claim result == tip_of(item.receipt, exchange.home_currency, exchange.given)
  claim result <= item.verdict.claimed

  receipt = item.receipt
  proof converts_like_its_receipt(receipt, exchange.home_currency, exchange.given)

  // Most receipts have no tip, and needn't have their rate looked up again.
  if receipt.tip == 0 { return 0 }
  exchange.convert(receipt.tip, receipt.currency, receipt.date) catch _ {
    panic("the receipt's whole amount was converted at this rate")
  }
}

// Says that a receipt's tip is within its amount, and that the amount has been converted.
pub spec fn is_convertible(item: AssessedReceipt, exchange: Exchange) -> Bool {
  (receipt, claimed) = (item.receipt, item.verdict.claimed)
  receipt.tip <= receipt.amount
    and has_exchange_rate(receipt.currency, receipt.date, exchange.home_currency, exchange.given)
    and if receipt.currency == exchange.home_currency {
      claimed == receipt.amount
    } else {
      converts_to(claimed, receipt.amount, receipt.currency, receipt.date, exchange.given)
    }
}
