//! Prints the statement for the sample trip.
use expenses::{sample, statement};

fn main() -> Result<(), Box<dyn std::error::Error>> {
    let trip = sample::trip();
    let assessment =
        stet_travel_claims::assess(&trip, &sample::policy(), &sample::exchange_rates())?;
    println!("{}", statement(&assessment));
    Ok(())
}
