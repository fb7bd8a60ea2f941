# Travel Claim Assessor

A library, written in Stet and called from Rust, that works out the daily allowances and allowable receipts for a trip through several cities. It gives a reason for every amount that it cuts.

## Use it

Build the crate, and run the demo in hosts/rust, which prints the statement for a sample trip:

    stet release travel_claims.stet --lib rust -o dist/rust
    cargo run --manifest-path hosts/rust/Cargo.toml

In your own service, add `stet_travel_claims = { path = "dist/rust" }`, with the path to that folder. It has one function, `assess`, and `cargo doc` describes its types. Amounts are whole numbers of a currency's smallest unit, such as cents.

```rust
use stet_travel_claims::*;

fn main() -> Result<(), Box<dyn std::error::Error>> {
    let march = |day| TimeDate { year: 2027, month: 3, day };
    let paris = Rates {
        breakfast: 12_00, lunch: 24_00, dinner: 36_00, incidentals: 8_00,
        hotel_cap: 180_00, meal_cap: 50_00,
    };
    let policy = Policy {
        currency: "EUR".into(), places: [("Paris".into(), paris)].into(),
        elsewhere: None, partial_day_percent: 75,
    };
    let trip = Trip {
        stops: vec![Stop {
            place: "Paris".into(), arrives: march(1), leaves: march(3), purpose: Purpose::Business,
        }],
        receipts: vec![Receipt {
            expense: Expense::Hotel { nights: 2, includes_breakfast: false },
            date: march(1), merchant: "Hotel du Nord".into(), number: "1042".into(),
            currency: "EUR".into(), amount: 390_00,
        }],
        hosted_meals: vec![DatedMeal { date: march(2), meal: Meal::Lunch }],
    };

    let assessment = stet::Limits::new().memory(64 << 20).run(|| assess(&trip, &policy, &[]))?;
    let cut = &assessment.receipts[0].verdict.cuts[0];
    println!("{}: {}", cut.amount, cut.reason); // 3000: over the nightly hotel cap
    println!("{}", assessment.totals.approved); // 53600
    Ok(())
}
```

Input that someone has to correct, such as a gap in the itinerary or a missing exchange rate, fails the whole call with a `Problem`. A negative amount or a date that doesn't exist is rejected as `InvalidArgument`.

Keep the memory limit, since the library sets no limit on a trip's length. A trip of 10,000 years, as from a mistyped date, takes about 10 seconds and 2 GB. A month with 150,000 receipts takes about a second.

## How it decides

- **Allowances.** Each day claims the breakfast, lunch, dinner and incidentals rates of the place slept, or last slept on the day home. The first and last days get the policy's percentage of each.
- **Side trips.** A day whose place is a personal stop earns nothing, and its meals and fares are refused, unless it also has a business stop without a night. A personal night is never paid.
- **Meals.** A meal that the host paid for, or a breakfast on a paid hotel bill, isn't paid again. Any other is paid by its receipts, up to the meal cap, if that gives more than its allowance, and otherwise by the allowance.
- **Hotels.** A bill is spread evenly over its nights, and each night is held to the cap of the place slept.
- **Duplicates.** Receipts with the same merchant, date, currency and amount are paid once, unless they have different printed numbers.
- **Currencies.** A receipt is converted at the latest rate on or before its date.

NOTES.md has the finer rules, and the questions that the spec leaves open.

## What's proved

For every assessment that `assess` returns:

- Approved and refused amounts add up to each claimed amount exactly, and each refused amount is the sum of cuts that have a reason. The totals cover every day and every receipt. A receipt in the policy's currency claims just its own amount.
- Every day of the trip appears once, and claims the rates of the place slept. The day home claims those of the night before.
- No meal is paid through both an allowance and a meal receipt. Neither one pays for a hosted meal, or for a breakfast after a business night on a paid hotel bill that includes it.
- A day that ends in a personal night, and has no business stop without a night, earns no allowance, and its meals and fares aren't paid.
- A receipt with exactly the merchant, number, date, currency and amount of an earlier one isn't paid.

Apart from the sums and the rates, those say what's never paid. That all that's due is paid, and that a cut has the right reason, is only tested. So are partial days, the hotel and meal caps, personal hotel nights, the day home from a side trip, trips without a night, looser duplicates and currency conversion. The tests are worked examples, generated trips whose amounts are compared with a plain model, and the Rust caller's own. The ranges of the arguments are checked on every call.
