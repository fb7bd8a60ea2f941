# Notes

## Open questions about the spec
- **Which days belong to a personal side trip?** A day goes with the night that sets its rate. So the day of leaving for a side trip is personal, and so is the day home straight from one, fares included. A business stop without a night keeps such a day a business day, at the rate for the place slept.
- **Does a side trip at either end move the partial days?** No. They are the first and last days away from home, so a business day that follows an opening side trip is a full day.
- **What is the rate when the traveler slept in no city?** A night on a plane or a train has to be a stop of its own, such as "In transit", with rates in the policy. A trip with no night at all uses its last business stop.
- **When a meal has both an allowance and receipts, which is paid?** Whichever gives the traveler more, within the policy's meal cap. A cap of 0 means the allowance only.
- **In which currency do amounts add up?** In the policy's. A receipt is converted once, and that is its claimed amount.

## Rules that must always hold
1. Approved and refused amounts add up to each claimed amount exactly.
2. Every amount that is cut has a reason.
3. A meal is never paid through both an allowance and a receipt, even a breakfast on a hotel bill.
4. Each day uses the rate for the place where the traveler slept, or last slept on the day home.
5. The company pays nothing for a personal day, a personal night or a meal that the host paid for.
6. A receipt that is handed in twice is paid at most once.
7. No night costs the company more than its hotel cap, however many bills cover it.

## Other rules that a user would notice
- Dates are local calendar days. Times of day play no part, and a trip of one day is reduced once.
- A receipt is dated by the day that it was used, so a flight that's dated by its purchase is refused as outside the trip. A hotel bill is dated, and converted, by its check-in.
- Conversions and each part of a partial day round to the nearest unit, and a half goes up. The first nights of a hotel bill take its odd units.
- Receipts for the same night or the same meal share its cap, in the order that they were handed in.
- A hotel bill isn't reduced for a breakfast that the host paid for. If any of it is paid, it includes the breakfast after each of its business nights, even one whose cap an earlier bill used up.
- When a meal's receipts and its allowance would pay the same, the allowance is paid.
- An amount with several grounds for a cut gets the first reason of these: outside the trip, personal, a duplicate, a partial day, paid by the host, included in a hotel bill, and then a cap or the choice between receipts and allowance. But a copy of a hotel bill is always refused as a duplicate.
- Merchants and receipt numbers are compared without regard to case, accents or spaces at either end. Places and currencies have to match exactly.
- The kind of expense doesn't tell duplicates apart. The copy that says the most is the one assessed: a hotel bill that includes breakfast, then any other hotel bill or a meal, and then the rest. Among equals it's one with a number, and then the first. A slip without a number goes with the numbered bill that comes first in that order. Other trips' receipts aren't looked at.
- An exchange rate never expires, and two different rates for one currency and day are an error. So is one rate that's written in two ways, as 100 to 118 and 200 to 236.
- Every place slept needs rates and every foreign receipt an exchange rate, even on a side trip, since what's refused is reported too.
- A hosted meal outside the trip is an error. One that's listed twice counts once.
- There are no negative amounts, so a refund has to be taken off its receipt first.
