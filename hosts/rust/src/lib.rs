//! A small expense service: it has a trip assessed, and writes the employee's statement.
pub mod sample;

use stet_travel_claims::{
    assess, stet, AssessedReceipt, Assessment, ExchangeRate, Policy, Problem, Trip, Verdict,
};

/// Assesses a trip in at most 64 MB. A mistyped year can make a trip millions of days long.
pub fn assess_within_limit(
    trip: &Trip,
    policy: &Policy,
    exchange_rates: &[ExchangeRate],
) -> Result<Assessment, stet::Error<Problem>> {
    stet::Limits::new().memory(64 << 20).run(|| assess(trip, policy, exchange_rates))
}

/// Lists what is paid for each day and receipt, with each cut and its reason underneath.
pub fn statement(assessment: &Assessment) -> String {
    let mut lines = vec![columns("", "claimed", "approved")];
    for day in &assessment.allowances {
        let parts = [
            ("breakfast", &day.breakfast),
            ("lunch", &day.lunch),
            ("dinner", &day.dinner),
            ("incidentals", &day.incidentals),
        ];
        let claimed = parts.iter().map(|(_, part)| part.claimed).sum();
        let approved = parts.iter().map(|(_, part)| part.approved).sum();
        lines.push(row(&format!("{} {}", day.date, day.place), claimed, approved));
        for (name, part) in parts {
            lines.extend(cuts(part).map(|cut| format!("{cut} ({name})")));
        }
    }

    for (index, AssessedReceipt { receipt, verdict }) in assessment.receipts.iter().enumerate() {
        let mut title = format!("{} Receipt {}, {}", receipt.date, index + 1, receipt.merchant);
        if receipt.tip > 0 {
            title += &format!(", with a tip of {} {}", euros(receipt.tip), receipt.currency);
        }
        lines.push(row(&title, verdict.claimed, verdict.approved));
        lines.extend(cuts(verdict));
    }

    let totals = &assessment.totals;
    lines.push(row("Total", totals.claimed, totals.approved));
    lines.join("\n")
}

fn cuts(verdict: &Verdict) -> impl Iterator<Item = String> + '_ {
    verdict.cuts.iter().map(|cut| format!("  less {:>6}: {}", euros(cut.amount), cut.reason))
}

fn row(title: &str, claimed: i64, approved: i64) -> String {
    columns(title, &euros(claimed), &euros(approved))
}

fn columns(title: &str, claimed: &str, approved: &str) -> String {
    format!("{title:<72}{claimed:>10}{approved:>10}")
}

fn euros(cents: i64) -> String {
    format!("{}.{:02}", cents / 100, cents % 100)
}
