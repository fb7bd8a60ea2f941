# Notes

## Open questions about the spec
- **Which days belong to a personal side trip?** A day goes with the night that sets its rate. So the day of leaving for a side trip is personal, and so is the day home straight from one, fares included. A business stop without a night keeps such a day a business day, at the rate for the place slept.
- **What is the rate when the traveler slept in no city?** A night on a plane or a train has to be a stop of its own, such as "In transit", with rates in the policy. A trip with no night at all uses its last stop.
- **When a meal has both an allowance and receipts, which is paid?** Whichever gives the traveler more, within the policy's meal cap. A cap of 0 means the allowance only.
- **In which currency do amounts add up?** In the policy's. A receipt is converted once, and that is its claimed amount.

## Rules that must always hold
1. Approved and refused amounts add up to each claimed amount exactly.
2. Every amount that is cut has a reason.
3. A meal is never paid through both an allowance and a receipt, even a breakfast on a hotel bill.
4. Each day uses the rate for the place where the traveler slept, or last slept on the day home.
5. The company pays nothing for a personal day, a personal night or a meal that the host paid for.
6. A receipt that is handed in twice is paid at most once.
7. No night costs the company more than its hotel cap, however many bills cover it.
