// Works out the daily allowances and allowable receipts for a business trip, and gives a reason for
// every amount that it cuts.

must only panic explicitly
