use expenses::sample::{self, march, receipt, ticket};
use stet_travel_claims::{
    assess, DirectFare, ExchangeRate, Expense, Meal, Purpose, Receipt, Stop, TimeDate, Trip,
};

fn in_paris(arrives: TimeDate, leaves: TimeDate) -> Trip {
    let stop = Stop { place: "Paris".into(), arrives, leaves, purpose: Purpose::Business };
    Trip::with_defaults(vec![stop])
}

fn visit(town: i64, purpose: Purpose) -> Stop {
    Stop { place: format!("Town {town}"), arrives: march(1), leaves: march(1), purpose }
}

fn paid_for_receipts(trip: &Trip, rates: &[ExchangeRate]) -> i64 {
    let assessment = assess(trip, &sample::policy(), rates).unwrap();
    assessment.receipts.iter().map(|item| item.verdict.approved).sum()
}

#[test]
fn many_receipts_and_exchange_rates() {
    let mut trip = in_paris(march(1), march(31));
    for n in 0..50_000 {
        let day = 1 + n % 30;
        let stay = Expense::Hotel { nights: 1, includes_breakfast: true };
        let dinner = Expense::Meal(Meal::Dinner);
        trip.receipts.push(receipt(day, &format!("Hotel {n}"), "GBP", 100_00, stay));
        trip.receipts.push(receipt(day, &format!("Cafe {n}"), "GBP", 20_00, dinner));
        trip.receipts.push(receipt(day, "Taxi", "GBP", 10_00, Expense::Other));
    }
    let rates: Vec<_> = (0..12 * 5000)
        .map(|n| TimeDate { year: n / 12, month: 1 + n % 12, day: 1 })
        .map(|since| ExchangeRate { currency: "GBP".into(), since, foreign: 1, home: 2 })
        .collect();

    // Each of 30 days gets its hotel cap, its meal cap and one taxi.
    assert_eq!(paid_for_receipts(&trip, &rates), 30 * (180_00 + 50_00 + 20_00));
}

#[test]
fn the_longest_trip_that_dates_allow() {
    let first = TimeDate { year: 0, month: 1, day: 1 };
    let last = TimeDate { year: 9999, month: 12, day: 31 };
    let assessment = assess(&in_paris(first, last), &sample::policy(), &[]).unwrap();
    assert_eq!(assessment.allowances.len(), 3_652_425);
    assert_eq!(assessment.totals.approved, 3_652_425 * 80_00 - 2 * 20_00);
}

#[test]
fn many_places_spelled_differently_and_many_copies_of_one_bill() {
    let month = |n: i64| TimeDate { year: 2027 + n / 12, month: 1 + n % 12, day: 1 };
    let mut policy = sample::policy();
    let paris = policy.places["Paris"].clone();
    policy.places = (0..20_000).map(|n| (format!("Town {n}"), paris.clone())).collect();

    let mut trip = Trip::with_defaults(vec![]);
    for n in 0..10_000 {
        let (arrives, leaves) = (month(n), month(n + 1));
        let place = format!("TOWN {n}");
        trip.stops.push(Stop { place, arrives, leaves, purpose: Purpose::Business });
        let mut bill = receipt(1, "Air", "EUR", 400_00, Expense::Other);
        (bill.date, bill.number) = (arrives, "T-1".into());
        trip.receipts.push(bill);
    }

    let assessment = assess(&trip, &policy, &[]).unwrap();
    let days = assessment.allowances.len() as i64;
    assert_eq!(assessment.totals.approved, days * 80_00 - 2 * 20_00 + 400_00);
}

#[test]
fn many_tipped_receipts() {
    let mut trip = in_paris(march(1), march(31));
    for n in 0..150_000 {
        let dinner = Expense::Meal(Meal::Dinner);
        let bill = receipt(1 + n % 30, &format!("Cafe {n}"), "GBP", 20_00, dinner);
        trip.receipts.push(Receipt { tip: 1, ..bill });
    }

    // Each of 30 days gets its meal cap, and its tip cap a cent at a time.
    assert_eq!(paid_for_receipts(&trip, &sample::exchange_rates()), 30 * (50_00 + 8_00));
}

#[test]
fn many_detours_and_many_tickets() {
    let mut trip = Trip::with_defaults(vec![]);
    for journey in (0..100_000).step_by(2) {
        trip.stops.push(visit(journey, Purpose::Personal));
        trip.stops.push(visit(journey + 1, Purpose::Business));
        trip.direct_fares.push(DirectFare { journey, amount: 50_00 });
        trip.receipts.push(ticket(&format!("Rail {journey}"), 40_00, vec![journey, journey + 1]));
    }
    trip.receipts.push(ticket("Air", 100_000 * 30_00, (0..100_000).rev().collect()));

    assert_eq!(paid_for_receipts(&trip, &[]), 50_000 * 50_00);
}

#[test]
fn one_long_detour_whose_last_journey_goes_straight() {
    let mut trip = Trip::with_defaults(vec![visit(0, Purpose::Business)]);
    trip.stops.extend((0..100_000).rev().map(|town| visit(town, Purpose::Personal)));
    trip.receipts.push(ticket("Air", 100_002 * 30_00, (0..100_002).collect()));

    assert_eq!(paid_for_receipts(&trip, &[]), 2 * 30_00);
}

#[test]
fn many_stays_at_one_price_and_their_slips() {
    let day = |n: i64| TimeDate { year: 2027 + n / 336, month: 1 + n / 28 % 12, day: 1 + n % 28 };
    let mut trip = in_paris(day(0), day(75_000));
    for n in (0..75_000).rev() {
        let slip = Receipt { date: day(n), ..receipt(1, "Hotel", "EUR", 100_00, Expense::Other) };
        let expense = Expense::Hotel { nights: 1, includes_breakfast: false };
        // Every other slip is from check-out.
        trip.receipts.push(Receipt { date: day(n | 1), ..slip.clone() });
        trip.receipts.push(Receipt { expense, ..slip });
    }

    assert_eq!(paid_for_receipts(&trip, &[]), 75_000 * 100_00);
}

#[test]
fn many_equal_tickets_handed_in_twice() {
    let stops = (0..75_000).map(|n| visit(n / 2, Purpose::Business)).collect();
    let mut trip = Trip::with_defaults(stops);
    trip.receipts.extend((0..150_000).map(|n| ticket("Rail", 89_00, vec![n % 75_000])));

    assert_eq!(paid_for_receipts(&trip, &[]), 75_000 * 89_00);
}
