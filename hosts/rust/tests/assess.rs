use expenses::sample::{self, march};
use expenses::{assess_within_limit, statement};
use stet_travel_claims::{stet, Assessment, Expense, Policy, Problem, Totals, Trip};

fn assessed(trip: &Trip) -> Result<Assessment, stet::Error<Problem>> {
    assess_within_limit(trip, &sample::policy(), &sample::exchange_rates())
}

fn is_rejected(result: Result<Assessment, stet::Error<Problem>>) -> bool {
    matches!(result, Err(stet::Error::Call(error)) if error.kind == stet::ErrorKind::InvalidArgument)
}

#[test]
fn the_sample_trip_adds_up() {
    let totals = assessed(&sample::trip()).unwrap().totals;
    assert_eq!(totals, Totals { claimed: 1646_90, approved: 1268_60, refused: 378_30 });
}

#[test]
fn the_statement_gives_the_reason_for_a_cut() {
    let text = statement(&assessed(&sample::trip()).unwrap());
    assert!(text.contains("less  24.00: the host paid for this meal (lunch)"), "{text}");
    assert!(text.contains("less  29.60: a duplicate of receipt 2"), "{text}");
}

#[test]
fn the_whole_statement_is_as_expected() {
    let text = statement(&assessed(&sample::trip()).unwrap());
    assert_eq!(text, include_str!("statement.txt").trim_end());
}

#[test]
fn a_gap_in_the_itinerary_names_its_stop() {
    let mut trip = sample::trip();
    trip.stops[2].arrives = march(9);
    let Err(stet::Error::Failed(problem)) = assessed(&trip) else { panic!("the gap was accepted") };
    assert_eq!(problem, Problem::StopsDoNotJoin { index: 2 });
    assert_eq!(problem.to_string(), "stop 3 doesn't begin on the day that stop 2 ends");
}

#[test]
fn a_journey_that_does_not_exist_names_its_receipt() {
    for journey in [-1, 4] {
        let mut trip = sample::trip();
        trip.receipts[6].expense = Expense::Ticket { journeys: vec![0, journey] };
        let Err(stet::Error::Failed(problem)) = assessed(&trip) else { panic!("it wasn't named") };
        assert_eq!(problem, Problem::UnknownJourney { index: 6 });
    }
}

#[test]
fn a_tip_over_its_amount_names_its_receipt() {
    let mut trip = sample::trip();
    trip.receipts[4].tip = trip.receipts[4].amount + 1;
    let Err(stet::Error::Failed(problem)) = assessed(&trip) else { panic!("it wasn't named") };
    assert_eq!(problem, Problem::TipOverAmount { index: 4 });
}

#[test]
fn a_date_that_does_not_exist_is_rejected() {
    let mut trip = sample::trip();
    trip.stops[0].arrives.month = 2;
    trip.stops[0].arrives.day = 30;
    assert!(is_rejected(assessed(&trip)));
}

#[test]
fn a_negative_amount_is_rejected() {
    let mut trip = sample::trip();
    trip.receipts[0].amount = -1;
    assert!(is_rejected(assessed(&trip)));
}

#[test]
fn a_negative_tip_is_rejected() {
    let mut trip = sample::trip();
    trip.receipts[4].tip = -1;
    assert!(is_rejected(assessed(&trip)));
}

#[test]
fn a_negative_tip_cap_is_rejected() {
    let (mut listed, mut elsewhere) = (sample::policy(), sample::policy());
    listed.places.get_mut("Paris").unwrap().tip_cap = -1;
    elsewhere.elsewhere.as_mut().unwrap().tip_cap = -1;
    for policy in [listed, elsewhere] {
        let rates = sample::exchange_rates();
        assert!(is_rejected(assess_within_limit(&sample::trip(), &policy, &rates)));
    }
}

#[test]
fn a_percentage_outside_0_to_100_is_rejected() {
    for (partial_day_percent, is_valid) in [(-1, false), (0, true), (100, true), (101, false)] {
        let policy = Policy { partial_day_percent, ..sample::policy() };
        let result = assess_within_limit(&sample::trip(), &policy, &sample::exchange_rates());
        assert!(if is_valid { result.is_ok() } else { is_rejected(result) });
    }
}

#[test]
fn a_hotel_bill_without_a_night_is_rejected() {
    let mut trip = sample::trip();
    trip.receipts[3].expense = Expense::Hotel { nights: 0, includes_breakfast: false };
    assert!(is_rejected(assessed(&trip)));
}

#[test]
fn an_exchange_rate_of_zero_is_rejected() {
    for (foreign, home) in [(0, 1), (1, 0)] {
        let mut rates = sample::exchange_rates();
        (rates[0].foreign, rates[0].home) = (foreign, home);
        assert!(is_rejected(assess_within_limit(&sample::trip(), &sample::policy(), &rates)));
    }
}

#[test]
fn a_mistyped_year_stops_at_the_memory_limit() {
    let mut trip = sample::trip();
    trip.stops[2].leaves.year = 9027;
    let Err(stet::Error::Call(error)) = assessed(&trip) else { panic!("it wasn't stopped") };
    assert_eq!(error.kind, stet::ErrorKind::TooLarge);
}
