// Shows that one pass in order of payment and date finds a stay for every slip that has one.

part of hotel_slips

spec fn are_in_order(a: Entry, b: Entry) -> Bool {
  not ((b.payment, b.date.day_number(), b.role == :slip)
    < (a.payment, a.date.day_number(), a.role == :slip))
}

proof fn stays_lead_their_slips(order: [Size], entries: [Entry]) {
  require every at in order { at < entries.size }
  require every later in 0..order.size, earlier in 0..later {
    are_in_order(entries[order[earlier]], entries[order[later]])
  }

  claim every stay in 0..order.size, slip in 0..order.size {
    if entries[order[stay]].covers(entries[order[slip]]) {
      stay < slip and every between in stay + 1..slip {
        entries[order[between]].role != :slip
          or entries[order[stay]].covers(entries[order[between]])
      }
    }
  }
}

// Says that `begun` has each stay from before `step` that covers a slip from there on.
spec fn has_stays_for(begun: [Candidate], order: [Size], step: Int, entries: [Entry]) -> Bool {
  0 <= step <= order.size
    and (every at in order { at < entries.size })
    and (every each in begun { each.at < entries.size })
    and every stay in 0..step, slip in step..order.size {
      if entries[order[stay]].covers(entries[order[slip]]) {
        any each in begun { each.at == order[stay] }
      }
    }
}
