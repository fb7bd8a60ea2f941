// Journeys, detours, and a ticket's shares.

part of terms

// Journey n leads from stop n - 1 to stop n. An index that isn't a stop's stands for home.
pub spec fn is_personal_stop(index: Int, stops: [Stop]) -> Bool {
  0 <= index < stops.size and stops[index].purpose == :personal
}

pub spec fn is_same_place(a: Int, b: Int, stops: [Stop]) -> Bool {
  if 0 <= a < stops.size and 0 <= b < stops.size {
    spelling(stops[a].place) == spelling(stops[b].place)
  } else {
    not (0 <= a < stops.size or 0 <= b < stops.size)
  }
}

pub spec fn goes_somewhere(journey: Int, stops: [Stop]) -> Bool {
  not is_same_place(journey - 1, journey, stops)
}

// The journeys from `first` to `last`, both counted.
pub spec data Stretch { first: Int, last: Int }

pub spec fn Stretch.has(self, journey: Int) -> Bool { @first <= journey <= @last }

pub spec fn Stretch.is_detour(self, stops: [Stop]) -> Bool {
  @first < @last
    and not is_personal_stop(@first - 1, stops)
    and not is_personal_stop(@last, stops)
    and every i in @first..@last { is_personal_stop(i, stops) }
}

pub spec fn Stretch.ends_where_it_began(self, stops: [Stop]) -> Bool {
  is_same_place(@first - 1, @last, stops)
}

// The journeys from the business stop, or home, before this journey to the one after it.
pub spec fn stretch_around(journey: Int, stops: [Stop]) -> Stretch {
  Stretch { first: first_of_stretch(journey, stops), last: last_of_stretch(journey, stops) }
}

spec fn first_of_stretch(journey: Int, stops: [Stop]) -> Int {
  decreases journey
  claim result <= journey and not is_personal_stop(result - 1, stops)
  claim every i in result..journey { is_personal_stop(i, stops) }

  if is_personal_stop(journey - 1, stops) { first_of_stretch(journey - 1, stops) } else { journey }
}

spec fn last_of_stretch(journey: Int, stops: [Stop]) -> Int {
  decreases stops.size - journey
  claim result >= journey and not is_personal_stop(result, stops)
  claim every i in journey..result { is_personal_stop(i, stops) }

  if is_personal_stop(journey, stops) { last_of_stretch(journey + 1, stops) } else { journey }
}

pub spec fn goes_straight(journey: Int, detour: Stretch, stops: [Stop]) -> Bool {
  is_same_place(journey - 1, detour.first - 1, stops) and is_same_place(journey, detour.last, stops)
}

// A ticket's price for one of its journeys.
pub spec data Share { journey: Int, amount: Int }

// A journey that goes nowhere has no price, unless the ticket names no other kind.
pub spec fn priced_journeys(named: [Int], stops: [Stop]) -> [Int] {
  moving = named.filter(journey => goes_somewhere(journey, stops))
  if moving.is_empty() { named } else { moving }
}

// Deals a ticket out to those journeys, a unit at a time, beginning with the earliest.
pub spec fn spread(expense: Expense, amount: Int, stops: [Stop]) -> [Share] {
  opaque
  :ticket(named) = expense else return []
  in_order = priced_journeys(named, stops).sorted()
  range_list(0, in_order.size).map(i => Share {
    journey: in_order[i],
    amount: (amount + in_order.size - 1 - i) / in_order.size,
  })
}

// An answer doesn't say which journey each unit is for. But whatever a ticket is paid beyond the
// price of its other journeys has to be for these.
pub spec fn Stretch.paid(self, item: AssessedReceipt, stops: [Stop]) -> Int {
  if item.receipt.expense is not :ticket(_) { return 0 }
  max(
    item.verdict.approved
      - @price_of_others(spread(item.receipt.expense, item.verdict.claimed, stops)),
    0,
  )
}

pub spec fn Stretch.price_of_others(self, shares: [Share]) -> Int {
  shares.sum(each => if @has(each.journey) { 0 } else { each.amount })
}
