# Travel Claim Assessor

A library, written in Stet and called from Rust, that works out the daily allowances and allowable receipts for a trip through several cities. It gives a reason for every amount that it cuts.

## Use it

Build the crate, and run the demo in hosts/rust, which prints the statement for a sample trip:

    stet release travel_claims.stet --lib rust -o dist/rust
    cargo run --manifest-path hosts/rust/Cargo.toml

The demo's statement is for euros: it prints every amount with two decimals, and names just as they were given.

In your own service, add `stet_travel_claims = { path = "dist/rust" }`, with the path to that folder. It has one function, `assess`, and `cargo doc` describes its types. Amounts are whole numbers of a currency's smallest unit, such as cents.

```rust
use stet_travel_claims::*;

fn main() -> Result<(), Box<dyn std::error::Error>> {
    let march = |day| TimeDate { year: 2027, month: 3, day };
    let paris = Rates {
        breakfast: 12_00, lunch: 24_00, dinner: 36_00, incidentals: 8_00,
        hotel_cap: 180_00, meal_cap: 50_00, tip_cap: 8_00,
    };
    let policy = Policy {
        currency: "EUR".into(), places: [("Paris".into(), paris)].into(),
        elsewhere: None, partial_day_percent: 75,
    };
    let trip = Trip {
        stops: vec![Stop {
            place: "Paris".into(), arrives: march(1), leaves: march(3), purpose: Purpose::Business,
        }],
        receipts: vec![Receipt {
            expense: Expense::Hotel { nights: 2, includes_breakfast: false },
            date: march(1), merchant: "Hotel du Nord".into(), number: "1042".into(),
            currency: "EUR".into(), amount: 390_00, tip: 0,
        }],
        hosted_meals: vec![DatedMeal { date: march(2), meal: Meal::Lunch }],
        direct_fares: vec![],
    };

    let assessment = stet::Limits::new().memory(64 << 20).run(|| assess(&trip, &policy, &[]))?;
    let cut = &assessment.receipts[0].verdict.cuts[0];
    println!("{}: {}", cut.amount, cut.reason); // 3000: over the nightly hotel cap
    println!("{}", assessment.totals.approved); // 53600
    Ok(())
}
```

Input that someone has to correct, such as a gap in the itinerary, a missing exchange rate, a ticket for a journey that doesn't exist or a tip that's larger than its receipt's amount, fails the whole call with a `Problem`. A negative amount, tip or cap, or a date that doesn't exist, is rejected as `InvalidArgument`.

Keep the memory limit, since the library sets no limit on a trip's length. A trip of 10,000 years, as from a mistyped date, takes about 10 seconds and 2 GB. A month with 150,000 receipts takes about a second, and needs more than the example's 64 MB.

## How it decides

- **Allowances.** Each day claims the breakfast, lunch, dinner and incidentals rates of the place slept, or last slept on the day home. The first and last business days get the policy's percentage of each.
- **Names.** Merchants, numbers and places are compared without regard to case, accents, invisible formatting characters, or spaces that are at either end once those are gone. The Armenian "և", "ԵՎ" and "ԵՒ" all match.
- **Places.** A place that isn't listed exactly is matched as a name. With no match it gets the rates for elsewhere, and with several the call fails.
- **Side trips.** A day is a business day if any business stop includes it, from its day of arrival to its day of leaving. Any other day earns nothing, and its meals and other expenses are refused. Only a ticket may be paid for such a day. A personal night is never paid.
- **Tickets.** A ticket names the journeys that it covers. Journey 0 goes from home to the first stop, the next goes on to the second, and the last goes home. It's dated and converted by its purchase, and is never cut for its date. Its amount is spread evenly over its journeys, and a share outside any detour is paid in full. A journey between two stops at the same place goes nowhere, and takes no share unless the ticket names only such journeys.
- **Detours.** A detour is a whole run of personal stops, and the journeys into, between and out of them. If it ends where it began, none of it is paid. Otherwise its tickets share its direct fare, which is what going straight between its ends would have cost. The trip gives that in `direct_fares`, by the detour's first journey. Without one, only the earliest journey that goes straight between those ends is paid, if there is any.
- **Meals.** A meal that the host paid for, or a breakfast on a paid hotel bill, isn't paid again. Any other is paid by its receipts, up to the meal cap and with their tips on top, if that gives more than its allowance, and otherwise by the allowance.
- **Tips.** A meal receipt's `tip` says how much of its `amount` was a tip, and is converted at the receipt's rate. A meal's tips are paid up to the `tip_cap` of the day's place, in the order handed in. What that covers doesn't count toward the meal cap, and any tip beyond it does. Both fields are 0 in `with_defaults`.
- **Hotels.** A bill is spread evenly over its nights, and each night is held to the cap of the place slept.
- **Duplicates.** Receipts with the same merchant, printed number, currency and amount are paid once, whatever their dates. An "other" receipt without a number goes with a hotel bill for the same merchant, currency and amount, if it's dated from check-in to check-out. Any other slip without a number goes only with receipts of its own date. If one copy says that it's for a meal or a hotel and another doesn't, it's assessed as that meal or hotel. A ticket says less than those, and more than an "other" expense. Among equals, one on a business day comes first, unless they're tickets, and then the earliest.
- **Equal tickets.** If none of the copies has a number, and the one that's assessed is a ticket, the other tickets are taken in the order handed in. Each is assessed too, unless it shares a journey with one that already is.
- **Currencies.** A receipt is converted at the latest rate on or before its date. If that currency has two rates of different value from that day, the call fails. A conflict that no receipt needs is ignored.

These rules have limits:

- Different amounts are different purchases, since a bill may be split. So a bill that's handed in with and without its tip is paid twice, as is one that's entered in two currencies.
- A tip is paid only when its meal is paid by receipts. So it's never added to an allowance, or paid for a hosted meal or a hotel's breakfast.
- A tip on any other kind of expense plays no part, though it still has to be within the amount.
- If a till repeats its numbers, equal amounts under one number are paid once.
- "n/a" and "-" count as numbers, so leave the number empty if none is printed.
- A card slip that has its own number, or is dated outside the stay, isn't a copy of the hotel bill.
- Equal tickets bought together are paid once if they share a booking number, or only one has a number. One unnumbered ticket that's entered twice, for different journeys, is paid twice.
- A ticket's journeys are priced evenly, whatever each one really cost. So a long flight and a short hop on one ticket get the same share.
- A fare that's only filed as "other" still goes by its day, as a meal does. So a private one on a business day is paid, with no regard to any direct fare, and a flight home on a personal day isn't.

NOTES.md has the finer rules.

## What's proved

The rules below are proved of `assess` for every input, within these limits:

- A receipt is taken to be what it's filed as. A dinner, a hotel bill or a fare that's only filed as "other" escapes the rules on meals, hotels and tickets. Such a dinner is paid in full, beside the dinner allowance.
- Receipts are copies only if their merchant, currency and amount all match, and a number, a date or a hotel stay links them.
- Which spellings count as the same merchant, number or place is only tested. The proofs also assume that comparing two names always gives an answer, and that Stet's own library works as it says.

**The books balance.**

- Approved and refused amounts add up to each claimed amount exactly, and each refused amount is the sum of cuts that have a reason. The totals cover every day and every receipt.
- Every day of the trip appears once, and claims the rates of the place slept. The day home claims those of the night before, and a trip without a night those of its last business stop. A personal stop without a night never sets a business day's rates.
- A place's rates and caps are those listed under its exact name, or else under the one name that matches it. Only a place that matches none gets those for elsewhere.
- Every receipt appears once, and claims its own amount. A foreign one claims that at the latest rate on or before its date, to the nearest unit.

**Some things are never paid.**

- No meal is paid through both an allowance and a meal receipt. Neither one pays for a hosted meal, or for a breakfast after a business night on a paid hotel bill that includes it.
- A day that's spent only at personal stops earns no allowance, and its meals and "other" expenses aren't paid.
- Meals and "other" expenses from outside the trip aren't paid. Nor is a hotel bill's share for a personal night, or for a night outside the trip.
- No night costs more than its hotel cap, however many bills cover it.
- A meal's receipts never cost more than its meal cap and its tip cap together.
- A detour's tickets never cost more than its direct fare, if it's given, however many there are. Whatever a ticket gets beyond the shares for its other journeys counts against that fare.
- No ticket is paid for a detour that ends where it began. It gets at most the shares for its other journeys.
- A numbered bill is paid at most once, whatever dates its copies carry. A slip without a number and its copy of the same date are never both paid, unless they're tickets that share no journey.
- A hotel bill's unnumbered slip, filed as "other" and dated from check-in to check-out, is never paid.
- An unnumbered ticket is never paid along with another of the same merchant, date, currency and amount that shares a journey with it.
- Of a receipt's copies, just one is assessed, and the rest are duplicates, apart from the equal tickets below. A meal or a hotel bill is chosen before a ticket, and a ticket before an "other" expense. A duplicate is never paid, even if the chosen copy gets nothing.

**All that's due is paid, and no more.**

- A business day earns its rates in full, or the policy's percentage of them if it's the first or last business day. Personal stops at either end of a trip never change which days are business days, or which are partial.
- Unless it's hosted or on a hotel bill, each meal of a business day gets its allowance or what its receipts allow, whichever is more. Receipts allow their tips up to the tip cap, and all the rest up to the meal cap. A foreign tip counts at its receipt's rate, to the nearest unit, and a duplicate's doesn't count.
- Such a meal gets at least what it would if its receipts stated no tips, and gains no more than those tips. So the tip cap adds nothing to a meal without any.
- An "other" expense on a business day is paid in full, unless it's a duplicate.
- If a day's receipts for one merchant, currency and amount have no number, meal or hotel bill among them, a ticket among them is a duplicate just when it shares a journey with an earlier one that isn't.
- A journey that goes nowhere takes no share of a ticket that also goes somewhere, so naming it never changes the shares for the others.
- A ticket that isn't a duplicate gets each share outside a detour, whatever its date. On a detour between two different places, it gets its shares up to what earlier tickets left of the direct fare, and duplicates use up none of that. With no direct fare, the only part of the detour that's paid is the earliest journey that goes straight between its ends, if there is one.
- A hotel bill that isn't a duplicate gets its share for each business night, up to what earlier bills left of that night's cap.

**A valid trip is assessed.**

- Valid input has stops that join up, rates for each place that governs a day, hosted meals within the trip, and an exchange rate, with no conflict, for each foreign receipt. Each ticket names one or more of the trip's journeys, once each, and each direct fare names the first journey of a different detour. No tip is larger than its receipt's amount. Anything else fails.
- Valid input fails only if an amount or a total is too large. That can't happen if there are at most 10 million receipts, and no allowance rate or receipt is over 100 billion units, at any of its currency's exchange rates.
- Exchange rates that a receipt doesn't need never change whether it can be converted, or what it's worth.
- `assess` never panics. It can still run out of memory.

## What's only tested

- Which reason each cut gets, how a refused amount is divided among reasons, the order of the cuts, and which receipt a duplicate points to.
- Which of one meal's receipts is cut when together they exceed its caps. Their total is proved.
- That stating a tip never lowers the whole trip's approved total, and that tip caps change no cut of a trip without tips. What each meal gets is proved.
- That exchange rates which no receipt needs leave the rest of the answer the same too.
- That the rules on journeys change no cut of a trip without tickets or direct fares. Its amounts are proved, by claims in which journeys play no part.
- Which `Problem` faulty input gets, and the wording of reasons and problems.
- That merchants, numbers and places match without regard to case, accents, invisible characters, outer spaces or how "և" is written. The claims and the code spell a name by the same steps, through Stet's `unicode` and `text_search`.
- Passing values to and from Rust, the demo and its statement, and time and memory.

The tests are worked examples, the Rust caller's own, and a plain model that's compared on every amount and reason. The model runs on generated trips, at any partial-day percentage, on generated bills for one amount with any dates, on every pair from a set of bills on a two-night trip, on every three from a set of bills that look alike, on slips beside every three from a set of hotel stays, on every four equal tickets for three journeys, on every three from a set of tipped bills for one meal, and on a set of tickets for every trip of four stops among its cities, with and without direct fares.

The ranges of the arguments, such as amounts, dates and the percentage, are checked on every call.
