// Checks the tips on receipts.

must only panic explicitly

import ./problem { Problem }
import ./receipts { Receipt }
import ./valid { include_their_tips }

// Fails unless each tip is within its receipt's amount.
pub fn check_amounts(receipts: [Receipt]) fails Problem {
  claim succeeds == include_their_tips(receipts)

  for index, receipt in receipts {
    if receipt.tip > receipt.amount { fail :tip_over_amount(index) }
  }
}
