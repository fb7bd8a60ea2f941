//! Prints the statement for the sample trip.
use expenses::{assess_within_limit, sample, statement};

fn main() -> Result<(), Box<dyn std::error::Error>> {
    let trip = sample::trip();
    let assessment = assess_within_limit(&trip, &sample::policy(), &sample::exchange_rates())?;
    println!("{}", statement(&assessment));
    Ok(())
}
