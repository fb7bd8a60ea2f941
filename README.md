# Travel Claim Assessor

An employee comes home from a business trip with an itinerary, a pile of receipts and a few meals that the host paid for. This library works out how much of that the company pays. It returns an allowance for each day and a decision on each receipt, and gives a reason for every amount that it cuts. It's written in Stet, and called from Rust.

## Assess a trip

Build the crate, and run the demo in hosts/rust. The demo prints the statement for a sample trip, and is meant for amounts in euros.

    stet release travel_claims.stet --lib rust -o dist/rust
    cargo run --manifest-path hosts/rust/Cargo.toml

To use the library in your own service, add `stet_travel_claims = { path = "dist/rust" }` to its dependencies, with the path to that folder. The crate has one function, `assess`, which takes a trip, the company's policy and a list of exchange rates. `cargo doc` describes their types. Every amount is a whole number of a currency's smallest unit, such as cents.

This program assesses three days in Paris, with a hotel bill that's over the cap and a lunch that the host paid for:

```rust
use stet_travel_claims::*;

fn main() -> Result<(), Box<dyn std::error::Error>> {
    let march = |day| TimeDate { year: 2027, month: 3, day };
    let paris = Rates {
        breakfast: 12_00, lunch: 24_00, dinner: 36_00, incidentals: 8_00,
        hotel_cap: 180_00, meal_cap: 50_00, tip_cap: 8_00,
    };
    let policy = Policy {
        currency: "EUR".into(), places: [("Paris".into(), paris)].into(),
        elsewhere: None, partial_day_percent: 75,
    };
    let trip = Trip {
        stops: vec![Stop {
            place: "Paris".into(), arrives: march(1), leaves: march(3), purpose: Purpose::Business,
        }],
        receipts: vec![Receipt {
            expense: Expense::Hotel { nights: 2, includes_breakfast: false },
            date: march(1), merchant: "Hotel du Nord".into(), number: "1042".into(),
            currency: "EUR".into(), amount: 390_00, tip: 0,
        }],
        hosted_meals: vec![DatedMeal { date: march(2), meal: Meal::Lunch }],
        direct_fares: vec![],
    };

    let assessment = stet::Limits::new().memory(64 << 20).run(|| assess(&trip, &policy, &[]))?;
    let cut = &assessment.receipts[0].verdict.cuts[0];
    println!("{}: {}", cut.amount, cut.reason); // 3000: over the nightly hotel cap
    println!("{}", assessment.totals.approved); // 53600
    Ok(())
}
```

If someone has to correct the input, the whole call fails with a `Problem` that says why. A gap in the itinerary and a missing exchange rate are two examples. A value that's out of range, such as a negative amount or a date that doesn't exist, is rejected as `InvalidArgument`.

Keep a memory limit as the example does, since the library sets no limit on a trip's length. A trip of 10,000 years, as from a mistyped date, takes seconds and about 2 GB. A month with 150,000 receipts takes under a second, but needs more than the example's 64 MB.

## How it decides

These are the main rules. NOTES.md has the finer ones.

**Days.** Each day claims the breakfast, lunch, dinner and incidentals rates of the place where the traveler slept, or last slept on the day home. A day is a business day if any business stop includes it, from its day of arrival to its day of leaving. The first and last business days earn the policy's percentage of each rate. Any other day of the trip is personal and earns nothing.

**Meals.** A meal that the host paid for, or a breakfast on a paid hotel bill, isn't paid again. Any other meal is paid by its receipts if they allow more than its allowance, and otherwise by the allowance. Receipts allow their tips up to the tip cap, and all the rest up to the meal cap.

**Hotels.** A hotel bill is spread evenly over its nights, and the part that falls on one night is its *share* for that night. Only business nights are paid, each up to the cap of the place slept.

**Tickets.** A ticket names the *journeys* that it covers. Journey 0 goes from home to the first stop, the next goes on to the second, and the last goes home. A ticket is spread evenly over its journeys, so it has a share for each. A journey between two stops at the same place goes nowhere, and takes no share unless the ticket names only such journeys.

**Detours.** A *detour* is a whole run of personal stops, with the journeys into, between and out of them. A share outside any detour is paid in full, and nothing is paid for a detour that ends where it began. The tickets for any other detour are paid up to its *direct fare*, which is what going straight between its ends would have cost. If the trip gives no direct fare, only the earliest journey that goes straight between those ends is paid, if there is one.

**Other expenses.** A receipt that isn't for a meal, a hotel or a ticket is filed as "other". It's paid in full if it's from a business day.

**Copies.** A *copy* is one of several receipts for the same purchase. Copies always have the same merchant, currency and amount, and a printed number or a date links them. The copy that says the most about the purchase is assessed, and the rest are refused as *duplicates*. A *slip* is an "other" receipt without a number, such as a card terminal prints. A slip for a hotel bill's amount is a copy of that bill if it's dated from check-in to check-out. Equal tickets without numbers are told apart by their journeys.

**Currencies.** A foreign receipt is converted at the latest rate on or before its date.

**Names.** Merchants, receipt numbers and places are compared without regard to case, accents, invisible characters or spaces at either end. A place that matches none in the policy gets its rates for elsewhere.

## What's proved

Stet proves the following of `assess`, for every input.

### The main promises

1. **The books balance.** Approved and refused amounts add up to each claimed amount exactly, and every refused amount is made up of cuts that have a reason. Every day and every receipt appears once, and the totals cover them all.
2. **No meal is paid twice.** No meal is paid through both an allowance and a meal receipt. Neither of those pays for a hosted meal, or for the breakfast after a business night on a paid hotel bill that includes it.
3. **Each day has the right rates.** A day claims the rates of the place slept, and the day home claims those of the night before.
4. **Side trips aren't paid.** A personal day earns no allowance. Meals, "other" expenses and hotel nights are never paid if they're personal or outside the trip, and nor is a ticket's share for a detour that ends where it began.
5. **The caps hold, however many receipts there are.** No night costs more than its hotel cap, and no meal's receipts cost more than its meal cap and its tip cap together. No detour costs more than its direct fare, if that's given.
6. **No receipt is paid twice.** A numbered bill is paid at most once, whatever dates its copies carry. Two equal receipts of one date that have no numbers are never both paid, unless they're tickets that share no journey. A slip from within a hotel bill's stay is never paid.
7. **All that's due is paid, and no more.** Each day, hotel bill, ticket and "other" expense gets exactly what the rules above give it. So does each meal, with its receipts taken together.
8. **A valid trip is assessed.** Faulty input always fails, and valid input fails only if an amount or a total is too large. `assess` never panics, though it can run out of memory.

### The finer points

It's proved which listed place a day gets its rates from, which copy is assessed, and what a foreign receipt or tip is worth, by the rules in NOTES.md. A personal stop without a night never sets a business day's rates. Personal stops at either end of a trip never change which days are business days, or which are partial.

A duplicate is never paid, even if the copy that's assessed gets nothing. An unnumbered ticket is never paid along with another of the same merchant, date, currency and amount that shares a journey with it, even if that one has a number.

A meal never loses by a tip that's stated, and gains no more than its tips. A ticket that goes somewhere has the same shares if it also names a journey that goes nowhere. Exchange rates that a receipt doesn't need never change whether it can be converted, or what it's worth.

Input is valid if its stops join up, each place that governs a day has rates, and each hosted meal is within the trip. Each foreign receipt needs an exchange rate with no conflict, and no tip may be larger than its receipt's amount. Each ticket has to name one or more of the trip's journeys, once each, and each direct fare the first journey of a different detour. Nothing is too large if there are at most 10 million receipts, and no allowance rate or receipt is over 100 billion units at any of its currency's exchange rates.

### Where the proofs stop

A receipt is taken to be what it's filed as. So a dinner that's only filed as "other" is paid in full, beside the dinner allowance, and the same mistake gets a hotel bill or a fare past its rules.

The promise on copies covers only the receipts that these rules link. A bill that's entered with two different amounts, or in two currencies, is paid twice. So is an unnumbered ticket that's entered twice for different journeys.

The proofs assume that comparing two names always gives an answer, and that Stet's own library works as it says. The ranges of the arguments, such as amounts, dates and the percentage, are checked on every call.

## What's only tested

- The amounts are proved, but their explanation is only tested. That covers which reason each cut gets, the size and order of the cuts, and which receipt a duplicate points to.
- Which of one meal's receipts is cut, when together they exceed its caps, is only tested.
- Which `Problem` faulty input gets is only tested, as is the wording of reasons and problems.
- Which spellings count as the same name is only tested, since the claims and the code spell a name by the same steps.
- Some rules are proved of each meal or receipt, but only tested of the whole answer. Stating a tip never lowers the approved total, tip caps change nothing on a trip without tips, and nor do exchange rates that no receipt needs.
- Passing values to and from Rust, the demo, and the use of time and memory are only tested.

The tests are worked examples, the Rust caller's own tests, and a plain model of the rules. The model is compared with the library on every amount and reason. It runs on generated trips, and on every combination from small sets of bills, stays, tickets and tips. To check everything, run these:

    stet prove --thorough
    stet test --thorough --scripts
