# Reviews

## 2027-01-06, at 4d07dc1 (after tips)

One small bug was found, in matching names. None was found in tips.

### What was tried

All of it went through the released Rust crate, from a caller that isn't committed.

- 300,000 random trips against a new model written from NOTES.md, with tips, copies, hotels, detours, hosted meals and two currencies, over a leap day, a new year and both ends of the calendar. Every amount and cut agreed. Stating a tip never lowered a total. Without tips, tip caps and unneeded exchange rates changed nothing.
- Cases from the ticket, a tie with the allowance, a receipt that's all tip, the largest amounts, nights and journey numbers, and dates that don't exist.
- About 50 pairs of names in many scripts, and 16,000 pairs of letters that differ in case or accents.
- 150,000 equal receipts, differently numbered ones or month-long hotel bills, 620,000 exchange rates, and a name with 2 million accents. Each took under a second.
- Eight threads at once, two of which kept hitting the memory limit. Every other call gave the right answer.

The cases below use the demo's policy, and a business trip to Paris from 1 to 3 March 2027, unless said.

### Bug

1. **An Armenian name with "և" doesn't match its usual capitals, so a bill is paid twice.**
   - Input: two "other" receipts on 2 March, both number 7 for 40.00 EUR, from "Երևան Տաքսի" and "ԵՐԵՎԱՆ ՏԱՔՍԻ" (Yerevan Taxi).
   - Right answer: 40.00, and 0 as a duplicate. Names are compared without regard to case, and in Armenia "և" is written "ԵՎ" in capitals. Unicode's default is the older "ԵՒ", which does match.
   - What happened: both got 40.00.
   - Places too: with "Երևան" listed at Paris's rates, a trip to "ԵՐԵՎԱՆ" should get 200.00. It got 150.00, at the rates for elsewhere.

### For the owner to decide

Each of these follows README.md and NOTES.md, so none is counted as a bug. Each was tried.

The company may pay too much:

1. A hotel bill of 390.00 for two nights is dated by check-in, and its card slip by check-out. If the slip has no number and is filed as "other", they get 360.00 and 390.00, so the stay costs 750.00.
2. A dinner bill of 25.00, handed in again under the same number as 28.00 with a tip of 3.00, gets 53.00 in place of the allowance of 36.00. Now that tips are stated, should those be copies? A bill that's entered as both 100.00 GBP and 118.40 EUR is paid twice too.
3. A dinner of 200.00 that's filed as "other" is paid in full, beside the dinner allowance. So is a private fare that's filed that way on a business day.
4. Two tickets of 500.00 for journey 0 are both paid, though one was bought in 2019.
5. An exchange rate from 2000 converts a receipt from 2027, with no warning.
6. Adding a holiday in London from 3 March gives that business day London's rates: 75.00 in place of 60.00.

The traveler may get too little:

7. Tickets out and back, bought together for 89.00 each, get 89.00 in all if they have no numbers or share a booking number, though they name different journeys. Likewise, two nights at 150.00 that are entered one by one under their bill's number get 150.00.
8. A hotel bill of 300.00 is handed in with its check-in date, and again with its check-out date and breakfast included. Neither is paid: the first is a duplicate of the second, which is outside the trip.
9. A stop in "Paris, France" gets the rates for elsewhere, with no warning: 150.00 in place of 200.00, and 240.00 of a hotel bill of 360.00.
10. A ticket of 1,000.00 from home to Paris and back, with a private hop to Nice and back, loses 500.00, however cheap the hop was.
11. A dinner of 30.00 with a tip of 4.00 gets only the allowance of 36.00. This is the first open question in NOTES.md.

Either may lose:

12. The traveler stays on privately until 5 March, and flies home overnight, on a return ticket of 800.00. If the "In transit" stop is business, the allowances rise from 200.00 to 325.00. If it's personal and no direct fare is given, the flight home counts as two journeys, neither of them straight, and the ticket gets 266.67.
