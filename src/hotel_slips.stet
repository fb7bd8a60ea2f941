// Finds the hotel bill that each card slip is for.

must only panic explicitly

part proofs/hotel_slips

import time { Date }
import ./duplicates { Rank }
import ./receipts { Nights }
import ./verdict { Amount }

// A receipt, as far as it matters here. Its payment is its amount, currency and merchant.
pub data Entry { payment: (Amount, Str, Str), date: Date, role: Role }
pub type Role = stay(Nights) | slip | neither

// Says that this is a stay, and `slip` has its payment and is dated from check-in to check-out.
pub fn Entry.covers(self, slip: Entry) -> Bool {
  @role is :stay(nights)
    and slip.role == :slip
    and slip.payment == @payment
    and 0 <= time.days_between(@date, slip.date) <= nights
}

// For each entry, gives the index of the highest ranked stay that covers it, if any does. The first
// wins a tie.
pub fn find_stays(entries: [Entry], ranks: [Rank]) -> List<Size?> {
  require ranks.size == entries.size
  claim result.size == entries.size
  claim every i, stay in result { is_stay_for(stay, entries[i], entries) }

  var stays: List<Size?> = List.filled(entries.size, none)

  // Sorting is slow, and a trip without hotel bills doesn't need it.
  if not entries.any(entry => entry.role is :stay(_)) { return stays }

  // In this order a stay comes before its slips, and once it misses a slip it covers no later one.
  order = List
    .filled_by(entries.size, i => Size(i))
    .sorted_by(i => (entries[i].payment, entries[i].date.day_number(), entries[i].role == :slip))
  proof stays_lead_their_slips(order, entries)

  var begun = Heap<Candidate>()
  for step, at in order {
    invariant has_stays_for(begun.items(), order, step, entries)
    invariant every i, stay in stays { stay is none or is_stay_for(stay, entries[i], entries) }
    invariant every i in 0..step { is_stay_for(stays[order[i]], entries[order[i]], entries) }

    match entries[at].role {
      :stay(_) => begun.push(Candidate { at, rank: ranks[at] }, is_better)
      :slip => {
        while begun.peek() is some(best) and not entries[best.at].covers(entries[at]) {
          invariant has_stays_for(begun.items(), order, step, entries)

          begun.pop(is_better)
        }

        stays[at] = begun.peek()?.at
      }
      :neither => {}
    }
  }

  stays
}

data Candidate { at: Size, rank: Rank }

fn is_better(a: Candidate, b: Candidate) -> Bool {
  a.rank > b.rank or (a.rank == b.rank and a.at < b.at)
}

pub spec fn is_stay_for(stay: Size?, slip: Entry, entries: [Entry]) -> Bool {
  if stay is some(at) {
    at < entries.size and entries[at].covers(slip)
  } else {
    every entry in entries { not entry.covers(slip) }
  }
}
