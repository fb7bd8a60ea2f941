// The terms and lemmas that show how bills use up the nights' caps.

part of hotels

// Says that `caps` has what the earlier bills left of each business night's cap.
spec fn are_left(caps: [Amount], days: [TravelDay], nights: [Night], earlier: [Charge]) -> Bool {
  caps.size == days.size and nights.size == days.size and every i, day in days {
    if day.night == :business { caps[i] == cap_left(nights[i], earlier) }
  }
}

// Says that a bill has taken its share from the cap of each business night among the first `count`.
spec fn takes_shares(
  caps: [Amount],
  before: [Amount],
  bill: Charge,
  days: [TravelDay],
  count: Int,
) -> Bool {
  caps.size == days.size and before.size == days.size and every i, day in days {
    caps[i]
      == if i < count and day.night == :business {
        max(before[i] - share(bill, day.date.day_number()), 0)
      } else {
        before[i]
      }
  }
}

proof fn only_stays_take_a_cap(
  caps: [Amount],
  days: [TravelDay],
  nights: [Night],
  bills: [Charge],
  at: Int,
) {
  require 0 <= at < bills.size, are_left(caps, days, nights, bills[..at])

  spec asks_nothing = bills[at].amount == 0 or bills[at].expense is not :hotel(_, _)

  claim if asks_nothing { are_left(caps, days, nights, bills[..at + 1]) }
  claim if asks_nothing { for_stay(bills[at], bills[..at], nights) == 0 }
}

proof fn takes_what_is_due(
  caps: [Amount],
  before: [Amount],
  days: [TravelDay],
  policy: Policy,
  bills: [Charge],
  at: Int,
) {
  require 0 <= at < bills.size, are_left(before, days, nights_of(days, policy), bills[..at])
  require takes_shares(caps, before, bills[at], days, days.size)
  claim are_left(caps, days, nights_of(days, policy), bills[..at + 1])
  claim for_stay(bills[at], bills[..at], nights_of(days, policy)) == before.sum() - caps.sum()
}
