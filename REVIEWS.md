# Reviews

## 2027-01-06, at 4d07dc1 (after tips)

One small bug was found, in matching names. None was found in tips.

### What was tried

All of it went through the released Rust crate, from a caller that isn't committed.

- 300,000 random trips against a new model written from NOTES.md, with tips, copies, hotels, detours, hosted meals and two currencies, over a leap day, a new year and both ends of the calendar. Every amount and cut agreed. Stating a tip never lowered a total. Without tips, tip caps and unneeded exchange rates changed nothing.
- Cases from the ticket, a tie with the allowance, a receipt that's all tip, the largest amounts, nights and journey numbers, and dates that don't exist.
- About 50 pairs of names in many scripts, and 16,000 pairs of letters that differ in case or accents.
- 150,000 equal receipts, differently numbered ones or month-long hotel bills, 620,000 exchange rates, and a name with 2 million accents. Each took under a second.
- Eight threads at once, two of which kept hitting the memory limit. Every other call gave the right answer.

The cases below use the demo's policy, and a business trip to Paris from 1 to 3 March 2027, unless said.

### Bug

1. **An Armenian name with "և" doesn't match its usual capitals, so a bill is paid twice.**
   - Input: two "other" receipts on 2 March, both number 7 for 40.00 EUR, from "Երևան Տաքսի" and "ԵՐԵՎԱՆ ՏԱՔՍԻ" (Yerevan Taxi).
   - Right answer: 40.00, and 0 as a duplicate. Names are compared without regard to case, and in Armenia "և" is written "ԵՎ" in capitals. Unicode's default is the older "ԵՒ", which does match.
   - What happened: both got 40.00.
   - Places too: with "Երևան" listed at Paris's rates, a trip to "ԵՐԵՎԱՆ" should get 200.00. It got 150.00, at the rates for elsewhere.

### For the owner to decide

Each of these follows README.md and NOTES.md, so none is counted as a bug. Each was tried.

The company may pay too much:

1. A hotel bill of 390.00 for two nights is dated by check-in, and its card slip by check-out. If the slip has no number and is filed as "other", they get 360.00 and 390.00, so the stay costs 750.00.
2. A dinner bill of 25.00, handed in again under the same number as 28.00 with a tip of 3.00, gets 53.00 in place of the allowance of 36.00. Now that tips are stated, should those be copies? A bill that's entered as both 100.00 GBP and 118.40 EUR is paid twice too.
3. A dinner of 200.00 that's filed as "other" is paid in full, beside the dinner allowance. So is a private fare that's filed that way on a business day.
4. Two tickets of 500.00 for journey 0 are both paid, though one was bought in 2019.
5. An exchange rate from 2000 converts a receipt from 2027, with no warning.
6. Adding a holiday in London from 3 March gives that business day London's rates: 75.00 in place of 60.00.

The traveler may get too little:

7. Tickets out and back, bought together for 89.00 each, get 89.00 in all if they have no numbers or share a booking number, though they name different journeys. Likewise, two nights at 150.00 that are entered one by one under their bill's number get 150.00.
8. A hotel bill of 300.00 is handed in with its check-in date, and again with its check-out date and breakfast included. Neither is paid: the first is a duplicate of the second, which is outside the trip.
9. A stop in "Paris, France" gets the rates for elsewhere, with no warning: 150.00 in place of 200.00, and 240.00 of a hotel bill of 360.00.
10. A ticket of 1,000.00 from home to Paris and back, with a private hop to Nice and back, loses 500.00, however cheap the hop was.
11. A dinner of 30.00 with a tip of 4.00 gets only the allowance of 36.00. This is the first open question in NOTES.md.

Either may lose:

12. The traveler stays on privately until 5 March, and flies home overnight, on a return ticket of 800.00. If the "In transit" stop is business, the allowances rise from 200.00 to 325.00. If it's personal and no direct fare is given, the flight home counts as two journeys, neither of them straight, and the ticket gets 266.67.

## 2027-01-06, at 328c2ee (a second look at the same code)

One more small bug was found, again in matching names. The one above is still open.

### What was tried

This review looked where the first didn't. It too used the released Rust crate, from a caller that isn't committed.

- 500,000 random trips, a third of them faulty, against a separate list of each one's faults. They gave every `Problem` but `TooLarge`. Each named a real fault, with the right index, place or date, and no faulty trip was assessed.
- Each valid one again, with its receipts handed in twice, with its rates, hosted meals, direct fares and ticket journeys shuffled, and (without tickets) with a stop split in two. Nothing more or less was paid. Shuffling the receipts changed a total only on trips with copies or hotel breakfasts.
- Every Unicode character at the ends of a name, and against its own upper and lower case. Also pasted and printed forms of names and numbers, and empty ones.
- 900,000 good, faulty and rejected calls in one process, 30,000 short-lived threads, and 3,000 different memory limits. Memory didn't grow, and a limit gave the right answer or a clean error. A stack of 32 KB was enough for the demo's trip.
- 100,000 currencies, tied exchange rates, places that match each other, long names that nearly match, or year-long hotel bills. Each took under a second.
- The example in README.md, which prints what it says.

The cases below use the demo's policy, and a business trip to Paris from 1 to 3 March 2027, unless said.

### Bug

1. **A space at the end of a name counts if an invisible direction mark lies outside it, so a bill is paid twice.** Such marks come with text that's pasted from Hebrew or Arabic documents.
   - Input: two "other" receipts on 2 March, both number 7 for 40.00 EUR, from `"Taxi"` and `"Taxi \u{200e}"`.
   - Right answer: 40.00, and 0 as a duplicate. Spaces at either end don't count, and a reader sees no other difference. The library does ignore the space alone, the mark alone, and the two in the other order.
   - What happened: both got 40.00. The same goes for the numbers `"7"` and `"7 \u{200e}"`, and for a Hebrew name with `"\u{200f} "` before it.
   - Places too: a trip to `"Paris \u{200e}"` should get 200.00. It got 150.00, at the rates for elsewhere.

### For the owner to decide

Each of these follows README.md and NOTES.md, and none is in the list above. Each was tried.

The company may pay too much:

1. If the day home is mistyped as 2028, the trip gets 29,480.00 in place of 200.00, with no warning. As 2207 it gets 5,259,640.00, still within the demo's memory limit. Should a trip have a longest length?
2. A direct fare is taken on trust. With a holiday in Bali on the way home, and a fare of 150.00 mistyped as 15,000.00, the detour's ticket of 1,900.00 is paid in full.
3. A bill is paid twice if its number is entered as "1042" and as "001042" or "#1042". So is one whose merchant differs by a doubled inner space, a zero-width space, a byte order mark, or narrow katakana ("ｶﾞｽﾄ" and "ガスト").
4. A hotel bill has no place. With private nights in Nice from 3 to 5 March, a Nice hotel's bill of 360.00 that's dated by its booking on 1 March is paid in full, as the two nights in Paris.

The traveler may get too little:

5. "n/a" or "-" counts as a printed number. Taxis of 40.00 on each of three days get 40.00 in all with it, and 120.00 with an empty number.
6. The traveler stays on privately in Paris until 5 March, on a return ticket of 600.00. It gets 600.00 if it names journeys 0 and 2. If it names all three it gets 400.00, though journey 1, from Paris to Paris, goes nowhere.
7. The trip goes on to London from 3 to 5 March. If the Paris hotel's bill of 360.00 is dated by check-out, it uses up London's cap. London's correct bill of 440.00 then gets 80.00, as "over the nightly hotel cap", and the misdated bill shows no cut.
8. A hotel's unnumbered parking slip of 20.00 is a duplicate of that day's lunch bill of 20.00 from the same hotel. The allowance covers the lunch, so neither receipt is paid.
9. The policy lists "San Jose" and "San José" as two places. A detour from one to the other still counts as ending where it began. Its ticket of 600.00 gets nothing, despite a direct fare of 450.00.

Either may lose:

10. A room bill of 360.00, and a bill of 30.00 that adds breakfast to the same two nights, give the trip 560.00 in that order, and 539.00 in the other.
11. A newer exchange rate that's filed under "gbp" is passed over for an older one under "GBP", with no warning: 100.00 GBP gets 118.00 in place of 130.00.

In the demo:

12. Exchange rates that no receipt needs still count against its 64 MB. With 571,200 of them, about ten years of daily rates for 170 currencies, the sample trip fails. Half as many fit.
13. Under a policy in euros, a tip of 800 yen is printed as "8.00 JPY". The amounts paid are right.
