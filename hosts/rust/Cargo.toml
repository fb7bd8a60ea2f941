[package]
name = "expenses"
version = "0.1.0"
edition = "2021"

[dependencies]
stet_travel_claims = { path = "../../dist/rust" }
