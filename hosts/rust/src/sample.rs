//! A policy in euros, and a trip to Paris and London with a personal day in Nice.
use stet_travel_claims::{DatedMeal, Meal, Policy, Purpose, Rates, Stop, TimeDate, Trip};

pub fn march(day: i64) -> TimeDate {
    TimeDate { year: 2027, month: 3, day }
}

pub fn policy() -> Policy {
    let paris = Rates { breakfast: 12_00, lunch: 24_00, dinner: 36_00, incidentals: 8_00 };
    let london = Rates { breakfast: 16_00, lunch: 28_00, dinner: 44_00, incidentals: 12_00 };
    let elsewhere = Rates { breakfast: 10_00, lunch: 18_00, dinner: 28_00, incidentals: 4_00 };
    Policy {
        places: [("Paris".into(), paris), ("London".into(), london)].into(),
        elsewhere: Some(elsewhere),
        partial_day_percent: 75,
    }
}

pub fn trip() -> Trip {
    Trip {
        stops: vec![
            stop("Paris", 4, 6, Purpose::Business),
            stop("Nice", 6, 7, Purpose::Personal),
            stop("London", 7, 9, Purpose::Business),
        ],
        hosted_meals: vec![DatedMeal { date: march(5), meal: Meal::Lunch }],
    }
}

fn stop(place: &str, arrives: i64, leaves: i64, purpose: Purpose) -> Stop {
    Stop { place: place.into(), arrives: march(arrives), leaves: march(leaves), purpose }
}
