// Shows that one pass in order of payment and date finds a stay for every slip that has one.

part of hotel_slips

spec fn are_in_order(a: Entry, b: Entry) -> Bool { not (sort_key(b) < sort_key(a)) }

proof fn stays_lead_their_slips(order: [Size], entries: [Entry]) {
  require every at in order { at < entries.size }
  require every later in 0..order.size, earlier in 0..later {
    are_in_order(entries[order[earlier]], entries[order[later]])
  }

  claim every stay in 0..order.size, slip in 0..order.size {
    if covers(entries[order[stay]], entries[order[slip]]) {
      stay < slip and every between in stay + 1..slip {
        not is_slip(entries[order[between]])
          or covers(entries[order[stay]], entries[order[between]])
      }
    }
  }
}

// Says that `begun` has each stay from before `step` that covers a slip from there on.
spec fn has_stays_for(begun: [Candidate], order: [Size], step: Int, entries: [Entry]) -> Bool {
  0 <= step <= order.size
    and (every at in order { at < entries.size })
    and (every each in begun { each.at < entries.size })
    and every stay in 0..step, slip in step..order.size {
      if covers(entries[order[stay]], entries[order[slip]]) {
        any each in begun { each.at == order[stay] }
      }
    }
}
