# Notes

## Open questions about the spec
There are none.

## Rules that must always hold
1. Approved and refused amounts add up to each claimed amount exactly, and every amount that is cut has a reason.
2. A meal is never paid through both an allowance and a receipt, even a breakfast on a hotel bill.
3. Each day uses the rate for the place where the traveler slept, or last slept on the day home.
4. The company pays nothing for a personal day, a personal night or a meal that the host paid for. The one exception is a ticket, which may be paid for travel on a personal day.
5. Personal nights added at either end of a trip never change which days are business days, or which are partial.
6. A receipt that is handed in twice is paid at most once. That holds for a numbered bill, whatever dates its copies carry, and for an unnumbered ticket and any other of the same merchant, date, currency and amount that shares a journey with it. A hotel bill's slip from within the stay is never paid. Two unnumbered tickets that share no journey count as different receipts.
7. However many receipts there are, no night costs the company more than its hotel cap, and no meal's receipts more than its meal cap and its tip cap together.
8. A detour's tickets never cost the company more than its direct fare, if given, however many there are. They cost nothing if it ends where it began.
9. Also naming a journey that goes nowhere never changes a ticket's shares for its other journeys, if any of those goes somewhere.
10. Saying how much of a receipt was a tip never lowers the trip's approved total, and the tip caps play no part in a trip without tips.
11. Exchange rates for a currency or a date that no receipt needs never change the answer.

## Other rules that a user would notice

Days and places:
- Dates are local calendar days. Times of day play no part.
- A day is a business day if any business stop includes it, from its day of arrival to its day of leaving, both counted. Every other day of the trip is personal. So a personal stop without a night removes nothing from a business day.
- The partial days are the trip's first and last business days. If they're the same day, it's reduced once.
- A business day that ends in a personal night has the rates of the place slept, like any other.
- A night on a plane or a train has to be a stop of its own, such as "In transit", with rates in the policy. A trip with no night at all uses its last business stop.
- A place that the policy lists exactly, which means character for character, gets those rates. Any other is matched as merchants are. With one match it gets that place's rates and caps, and with none the rates for elsewhere. With several it's an unknown place, even if there are rates for elsewhere. A day reports its place as the traveler wrote it.
- Every place slept needs rates and every foreign receipt an exchange rate, even on a side trip, since what's refused is reported too.

Meals and hotels:
- A meal is paid by its receipts or its allowance, whichever gives the traveler more within the policy's meal cap and tip cap. If they'd pay the same, the allowance is paid.
- Receipts for the same night or the same meal share its cap, in the order that they were handed in.
- If any of a hotel bill that includes breakfast is paid, it includes the breakfast after each of its business nights, even one whose cap an earlier bill used up.
- A hotel bill isn't reduced for a breakfast that the host paid for.
- A hosted meal outside the trip is an error. One that's listed twice counts once.

Tips:
- A tip is paid only when its meal is paid by receipts.
- A tip on any other expense is ignored, but has to be within its amount.
- A tip is part of its receipt's amount. A foreign one is converted by itself, at its receipt's rate, and the rest is what that leaves of the claimed amount.
- The tip cap goes by the day's place, and isn't reduced on a partial day. Receipts for the same meal share it, in the order that they were handed in.
- What the tip cap covers doesn't count toward the meal cap. The rest of the receipt does, with any tip beyond the tip cap, and what's over is one cut for being over the meal cap.
- Covered tips count when receipts are compared with the allowance. So a dinner of 40.00 with a tip of 6.00 is paid in place of an allowance of 36.00. If the allowance is paid, or the meal is hosted or on a hotel bill, the receipts are refused whole, tips and all.
- Where the meal cap is 0, receipts are paid only if their covered tips alone beat the allowance. The rest is then over the meal cap.
- Tips play no part in finding or ranking copies. Only the tip on the one that's assessed counts, and the others use up no tip cap.
- The call fails for a tip that's larger than its receipt's amount, even on a copy or a receipt that wouldn't be paid. They're compared before they're converted, and the problem names the receipt.

Tickets and detours:
- Journeys count from 0. Journey 0 goes from home to the first stop, and the last goes home, so three stops make four journeys, even if some share a place.
- A ticket's claimed amount is spread evenly over the journeys that it names, apart from any that go nowhere. If they all do, it's spread over them all. The earliest journeys take the odd units, in whatever order they're named.
- A journey goes nowhere if it's between two stops at the same place, compared as a detour's ends are.
- A detour is a whole run of personal stops, with or without nights, and the journeys into, between and out of them. Its ends are the business stop, or home, on either side. Places are compared as merchants are, and home matches only home, so not a stop that's called "Home".
- A share outside any detour is paid in full. Within one, the first of these that applies decides:
  1. If both ends are the same place, every share is refused as personal. A direct fare for it is accepted, and changes nothing.
  2. If it has a direct fare, that caps all its shares together, used up in the order handed in.
  3. If some of its journeys go straight from the first end's place to the second's, shares for the earliest are paid in full, and all others are refused as personal.
  4. Otherwise every share is refused because no direct fare was given.
- A direct fare is in the policy's currency, and names its detour by that detour's first journey. It may be 0, and isn't itself claimed.
- A ticket has at most one cut for each reason, in this order: personal, no direct fare, over the direct fare. One that's a copy is refused whole as a duplicate, and uses up no direct fare.
- The call fails for a ticket, even a copy, that names no journey, one that doesn't exist (such as a negative one) or one twice. It fails for a direct fare that names no detour's first journey, or is the second for its detour. The problem names the receipt or the direct fare.

Receipts and their copies:
- A ticket is dated, and converted, by its purchase, and is never cut for its date. A hotel bill goes by its check-in. Any other receipt is dated by the day that it was used, so a flight that's filed as "other" and dated by an earlier purchase is refused as outside the trip.
- Receipts with the same merchant, printed number, currency and amount are one purchase, whatever their dates and their kinds of expense. Different amounts are different purchases. Other trips' receipts aren't looked at.
- The copy that says the most is the one assessed: a hotel bill that includes breakfast, then any other hotel bill or a meal, then a ticket, and then the rest. Among equals it's one on a business day (for a hotel bill, one that covers a business night, and for tickets this plays no part), then the earliest dated, then one with a number, and then the first handed in.
- An "other" receipt without a number goes with a hotel bill, numbered or not, that has its merchant, currency and amount, if it's dated from check-in to check-out, both counted. With several such bills, it goes with the first in the order above, and so with that bill's other copies.
- Any other slip without a number goes only with receipts of its own date, merchant, currency and amount, so a second metro fare without a number is refused. If some of those have numbers, it goes with the one that comes first in the order above, and so with that bill's other copies.
- Where none of the copies has a number, and the one that's assessed is a ticket, the other tickets among them are taken in the order handed in. Each is a separate purchase, and is assessed too, if it shares no journey with any of them that's already assessed. Otherwise it's a duplicate of the first of those that it shares one with, even a journey that goes nowhere. An "other" expense among them is a duplicate of the first ticket.
- If any other copies name different meals, stays or journeys, only the one that's assessed counts. A bill that's handed in as a lunch and then as a dinner is paid as the lunch, and the dinner keeps its allowance.
- Merchants and receipt numbers are compared without regard to case, accents, invisible characters, or spaces that are at either end once those are gone. Currencies have to match exactly.
- The invisible characters are those that Unicode calls default ignorable, such as direction marks, zero-width spaces and joiners, and byte order marks. A number that has only those and spaces is no number.
- Wherever names are compared, the Armenian "և", "ԵՎ" and "ԵՒ" all match, in capitals or not.

Amounts:
- Amounts add up in the policy's currency. A receipt is converted once, and that is its claimed amount.
- An exchange rate never expires. It applies until its currency's next one.
- Two exchange rates for one currency and date conflict if their values differ, so 100 to 118 and 1000 to 1180 don't. A conflict fails the call only if some receipt, paid or not, has to be converted at that currency's rate of that date.
- Conversions and each part of a partial day round to the nearest unit, and a half goes up. The first nights of a hotel bill take its odd units.
- An amount with several grounds for a cut gets the first reason of these: outside the trip, personal, a duplicate, a partial day, paid by the host, included in a hotel bill, and then a cap or the choice between receipts and allowance. But a copy of a hotel bill is always refused as a duplicate.
- There are no negative amounts, so a refund has to be taken off its receipt first.
