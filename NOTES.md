# Notes

## Open questions about the spec
- **Which days belong to a personal side trip?** A day goes with the night that sets its rate. So the day of leaving for a side trip is personal, and so is the day home straight from one, fares included. A business stop without a night keeps such a day a business day, at the rate for the place slept. Someone who stays on for the weekend loses Friday's allowance and the flight home, while the flight back to work from a side trip is paid. The alternative is to pay what the trip would have cost without the side trip.
- **Does a personal stop without a night remove anything?** Not from a business day. A day's outing between two business nights keeps its allowance, and its fares are paid. The alternative is to make that day personal, which would also catch an evening with friends.
- **Does a side trip at either end move the partial days?** No. They are the first and last days away from home, so a business day that follows an opening side trip is a full day, and the trip pays more than it would without the side trip. The alternative is to reduce the first and last business days.
- **What is the rate when the traveler slept in no city?** A night on a plane or a train has to be a stop of its own, such as "In transit", with rates in the policy. A trip with no night at all uses its last business stop.
- **When a meal has both an allowance and receipts, which is paid?** Whichever gives the traveler more, within the policy's meal cap. A cap of 0 means the allowance only.
- **What makes two receipts one purchase?** The same merchant, date, currency and amount, unless their numbers differ. So a second metro ticket without a number is refused. But one numbered bill is paid twice if it's entered with two dates, or with and without its tip, or in two currencies. The alternative is to go by merchant and number alone, which is wrong where a till's numbers repeat.
- **What if copies name different meals, or different stays?** The library goes by one of them, so a bill that's handed in as a lunch and then as a dinner is paid as the lunch, and the dinner keeps its allowance. The alternative is to fail, and have someone say which it was.
- **Is a breakfast included after a night that its bill got nothing for?** Yes. If any of a bill is paid, it includes the breakfast after each of its business nights, even one whose cap an earlier bill used up. Nobody then pays for that breakfast. The alternative is to decide it night by night.
- **Is a hotel bill reduced for a breakfast that the host paid for?** No, since the bill gives no price for it. The alternative is to take off the breakfast rate.
- **Should a place that's spelled differently be an error?** If the policy has rates for elsewhere, "paris" gets those without warning, and not the rates of "Paris". The alternative is to match places as merchants are matched.
- **How strict should exchange rates be?** A rate never expires. Two different rates for one currency and day fail the call, even if the trip doesn't use that currency. So does one rate that's written in two ways, as 100 to 118 and 200 to 236. The alternatives are a greatest age, and failing only where a receipt's worth is in doubt.
- **In which currency do amounts add up?** In the policy's. A receipt is converted once, and that is its claimed amount.

## Rules that must always hold
1. Approved and refused amounts add up to each claimed amount exactly.
2. Every amount that is cut has a reason.
3. A meal is never paid through both an allowance and a receipt, even a breakfast on a hotel bill.
4. Each day uses the rate for the place where the traveler slept, or last slept on the day home.
5. The company pays nothing for a personal day, a personal night or a meal that the host paid for.
6. A receipt that is handed in twice is paid at most once.
7. No night costs the company more than its hotel cap, however many bills cover it.

## Other rules that a user would notice
- Dates are local calendar days. Times of day play no part, and a trip of one day is reduced once.
- A receipt is dated by the day that it was used, so a flight that's dated by its purchase is refused as outside the trip. A hotel bill is dated, and converted, by its check-in.
- Conversions and each part of a partial day round to the nearest unit, and a half goes up. The first nights of a hotel bill take its odd units.
- Receipts for the same night or the same meal share its cap, in the order that they were handed in.
- When a meal's receipts and its allowance would pay the same, the allowance is paid.
- An amount with several grounds for a cut gets the first reason of these: outside the trip, personal, a duplicate, a partial day, paid by the host, included in a hotel bill, and then a cap or the choice between receipts and allowance. But a copy of a hotel bill is always refused as a duplicate.
- Merchants and receipt numbers are compared without regard to case, accents or spaces at either end. Places and currencies have to match exactly.
- The kind of expense doesn't tell duplicates apart. The copy that says the most is the one assessed: a hotel bill that includes breakfast, then any other hotel bill or a meal, and then the rest. Among equals it's one with a number, and then the first. A slip without a number goes with the numbered bill that comes first in that order. Other trips' receipts aren't looked at.
- Every place slept needs rates and every foreign receipt an exchange rate, even on a side trip, since what's refused is reported too.
- A hosted meal outside the trip is an error. One that's listed twice counts once.
- There are no negative amounts, so a refund has to be taken off its receipt first.
