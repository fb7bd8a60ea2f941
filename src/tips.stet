// Checks and converts the tips on receipts.

must only panic explicitly

import ./exchange { Exchange }
import ./problem { Problem }
import ./receipts { Receipt }
import ./valid { include_their_tips }
import ./verdict { Amount }

// Fails unless each tip is within its receipt's amount.
pub fn check_amounts(receipts: [Receipt]) fails Problem {
  claim succeeds == include_their_tips(receipts)

  for index, receipt in receipts {
    if receipt.tip > receipt.amount { fail :tip_over_amount(index) }
  }
}

// Gives each receipt's tip in the policy's currency.
pub fn convert(receipts: [Receipt], exchange: Exchange) -> List<Amount> fails Problem {
  var tips = List<Amount>()
  for receipt in receipts {
    // Most receipts have no tip, and needn't have their rate looked up again.
    tips.push(
      if receipt.tip == 0 {
        0
      } else {
        exchange.convert(receipt.tip, receipt.currency, receipt.date)
      }
    )
  }

  tips
}
