// Finds the hotel bill that each slip is for. A slip is an "other" receipt without a number, such
// as a card terminal prints, and a hotel may charge the card on any day of a stay.

must only panic explicitly

part proofs/hotel_slips

import time
import ./copy_entries { Entry, Payment, Rank }
import ./terms { is_slip_for_stay }

fn is_slip(entry: Entry) -> Bool { entry.receipt.expense == :other and not entry.has_number() }
fn is_stay(entry: Entry) -> Bool { entry.receipt.expense is :hotel(_, _) }

// Says that `slip` is one, has this stay's payment, and is dated from check-in to check-out.
fn covers(stay: Entry, slip: Entry) -> Bool {
  claim result == is_slip_for_stay(slip.receipt, stay.receipt)

  stay.receipt.expense is :hotel(nights, _)
    and is_slip(slip)
    and slip.payment() == stay.payment()
    and 0 <= time.days_between(stay.receipt.date, slip.receipt.date) <= nights
}

// For each entry, gives the index of the highest ranked stay that covers it, if any does. The first
// wins a tie.
pub fn find_stays(entries: [Entry]) -> List<Size?> {
  claim result.size == entries.size
  claim every i, stay in result { is_stay_for(stay, entries[i], entries) }

  var stays: List<Size?> = List.filled(entries.size, none)

  // Sorting is slow, and a trip without hotel bills doesn't need it.
  if not entries.any(entry => is_stay(entry)) { return stays }

  order = List.filled_by(entries.size, i => Size(i)).sorted_by(i => sort_key(entries[i]))
  proof stays_lead_their_slips(order, entries)

  var begun = Heap<Candidate>()
  for step, at in order {
    invariant has_stays_for(begun.items(), order, step, entries)
    invariant every i, stay in stays { stay is none or is_stay_for(stay, entries[i], entries) }
    invariant every i in 0..step { is_stay_for(stays[order[i]], entries[order[i]], entries) }

    entry = entries[at]
    if is_stay(entry) {
      begun.push(Candidate { at, rank: entry.rank }, is_better)
    } else if is_slip(entry) {
      while begun.peek() is some(best) and not covers(entries[best.at], entry) {
        invariant has_stays_for(begun.items(), order, step, entries)

        begun.pop(is_better)
      }

      stays[at] = begun.peek()?.at
    }
  }

  stays
}

// In this order a stay comes before its slips, and once it misses a slip it covers no later one.
fn sort_key(entry: Entry) -> (Payment, Int, Bool) {
  (entry.payment(), entry.receipt.date.day_number(), is_slip(entry))
}

data Candidate { at: Size, rank: Rank }

fn is_better(a: Candidate, b: Candidate) -> Bool {
  a.rank > b.rank or (a.rank == b.rank and a.at < b.at)
}

pub spec fn is_stay_for(stay: Size?, slip: Entry, entries: [Entry]) -> Bool {
  if stay is some(at) {
    at < entries.size and is_slip_for_stay(slip.receipt, entries[at].receipt)
  } else {
    every entry in entries { not is_slip_for_stay(slip.receipt, entry.receipt) }
  }
}
