# Notes

## Open questions about the spec
There are none.

## Rules that must always hold
1. Approved and refused amounts add up to each claimed amount exactly, and every amount that is cut has a reason.
2. A meal is never paid through both an allowance and a receipt, even a breakfast on a hotel bill.
3. Each day uses the rate for the place where the traveler slept, or last slept on the day home.
4. The company pays nothing for a personal day, a personal night or a meal that the host paid for. The one exception is a ticket, which may be paid for travel on a personal day.
5. Personal nights added at either end of a trip never change which days are business days, or which are partial.
6. A receipt that is handed in twice is paid at most once. That holds for a numbered bill, whatever dates its copies carry, and for an unnumbered ticket and any other of the same merchant, date, currency and amount that shares a journey with it. A hotel bill's slip from within the stay is never paid. Two unnumbered tickets that share no journey count as different receipts.
7. However many receipts there are, no night costs the company more than its hotel cap, and no meal's receipts more than its meal cap and its tip cap together.
8. A detour's tickets never cost the company more than its direct fare, if given, however many there are. They cost nothing if it ends where it began.
9. Also naming a journey that goes nowhere never changes a ticket's shares for its other journeys, if any of those goes somewhere.
10. Saying how much of a receipt was a tip never lowers the trip's approved total, and the tip caps play no part in a trip without tips.
11. Exchange rates for a currency or a date that no receipt needs never change the answer.

## Other rules that a user would notice
README.md has the main rules, and says what a copy, a slip, a share and a detour are.

Days and places:
- Dates are local calendar days. Times of day play no part.
- If the first business day is also the last, it's reduced once.
- A business day that ends in a personal night has the rates of the place slept, like any other.
- A night on a plane or a train has to be a stop of its own, such as "In transit", with rates in the policy. A trip with no night at all uses its last business stop, or its last stop if all are personal.
- A place that the policy lists exactly, which means character for character, gets those rates. Any other is matched as a name. If it matches several it's an unknown place, even if there are rates for elsewhere. A day reports its place as the traveler wrote it.
- Every place slept needs rates and every foreign receipt an exchange rate, even on a side trip, since what's refused is reported too.

Names:
- The invisible characters are those that Unicode calls default ignorable, such as direction marks, zero-width spaces and byte order marks. They're dropped before the spaces at either end are.
- The Armenian "և", "ԵՎ" and "ԵՒ" all match, in capitals or not.
- A number that has only spaces and invisible characters is no number, but "n/a" and "-" count as numbers.
- Currencies have to match exactly, so "gbp" isn't "GBP".

Meals, tips and hotels:
- Receipts for the same night or the same meal use up its caps in the order that they were handed in. A duplicate uses up none.
- The meal cap and the tip cap go by the day's place, and aren't reduced on a partial day. A tip beyond the tip cap counts toward the meal cap, and what's over is one cut.
- Covered tips count when receipts are compared with the allowance, even where the meal cap is 0. If the receipts aren't what pays for the meal, they're refused whole, tips and all.
- A tip is part of its receipt's amount. A foreign one is converted by itself, at its receipt's rate, and the rest is what that leaves of the claimed amount.
- A tip on anything but a meal is ignored.
- If any of a hotel bill that includes breakfast is paid, it includes the breakfast after each of its business nights, even one whose cap an earlier bill used up.
- A hotel bill isn't reduced for a breakfast that the host paid for. A hosted meal that's listed twice counts once.

Tickets and detours:
- Three stops make four journeys, even if some share a place.
- A ticket's shares are even, whatever each journey really cost. The earliest journeys take the odd units, in whatever order they're named.
- A detour's personal stops count with or without nights. Its ends are the business stop, or home, on either side. Home matches only home, and not a stop that's called "Home".
- A direct fare is in the policy's currency, may be 0, and isn't itself claimed. Tickets use it up in the order that they were handed in, and a duplicate uses up none. One for a detour that ends where it began is accepted, and changes nothing.
- A share is refused as personal if its detour ends where it began, or if another of its journeys is paid as the straight one. With neither a direct fare nor a straight journey, it's refused because no direct fare was given.
- A ticket has at most one cut for each reason, in this order: personal, no direct fare, over the direct fare.

Receipts and their copies:
- A ticket is dated, and converted, by its purchase, and is never cut for its date. A hotel bill goes by its check-in. Any other receipt is dated by the day that it was used. So a flight that's filed as "other" is refused if it's dated before the trip or on a personal day, and is paid on a business day with no regard to any direct fare.
- Receipts with the same merchant, printed number, currency and amount are copies, whatever their dates and their kinds of expense. That holds for a till that repeats its numbers, and for equal tickets under one booking number. Tips play no part, and other trips' receipts aren't looked at.
- A hotel bill that includes breakfast says the most, then any other hotel bill or a meal, then a ticket, and then the rest. Among equals, one on a business day is assessed (for a hotel bill, one that covers a business night, and for tickets this plays no part), then the earliest dated, then one with a number, and then the first handed in.
- Only the copy that's assessed counts, with its own meal, stay, journeys and tip. The others aren't paid even if it gets nothing.
- A slip from within a stay goes with the hotel bill, numbered or not. With several such bills, it goes with the first in the order above, and so with that bill's other copies.
- Any other receipt without a number goes only with receipts of its own date, so a second metro fare without a number is refused. If some of those have numbers, it goes with the one that comes first in the order above, and so with that bill's other copies.
- Where none of the copies has a number, and the one that's assessed is a ticket, the other tickets among them are taken in the order handed in. Each is assessed too, if it shares no journey with any of them that's already assessed. Otherwise it's a duplicate of the first of those that it shares one with, even a journey that goes nowhere. An "other" expense among them is a duplicate of the first ticket.

Amounts:
- Amounts add up in the policy's currency. A receipt is converted once, and that is its claimed amount.
- An exchange rate never expires. It applies until its currency's next one.
- Two exchange rates for one currency and date conflict if their values differ, so 100 to 118 and 1000 to 1180 don't. A conflict fails the call only if some receipt, paid or not, has to be converted at that currency's rate of that date.
- Conversions and each part of a partial day round to the nearest unit, and a half goes up. The first nights of a hotel bill take its odd units.
- An amount with several grounds for a cut gets the first reason of these: outside the trip, personal, a duplicate, a partial day, paid by the host, included in a hotel bill, and then a cap or the choice between receipts and allowance. But a hotel bill or a ticket that's a duplicate is always refused whole for that reason.
- There are no negative amounts, so a refund has to be taken off its receipt first.

Faulty input:
- A receipt's journeys and its tip have to be valid even if it's a duplicate or wouldn't be paid. A tip is compared with its amount before they're converted.
- A problem names the stop, receipt, direct fare or hosted meal that's at fault. With several faults, it's the first of these that has one: the stops, the direct fares, the tickets' journeys, the tips, the exchange rates, the places, and the hosted meals.
