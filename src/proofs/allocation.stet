// Why the check in allocation.stet is enough. Take the slots that were jammed by the end of a
// refused plant's turn. They're full of earlier plants, and neither those nor the refused one fit
// anywhere else. So backing them all would take one more place than those slots have.
part of allocation

spec fn is_jammed(jammed_by: [Size?], slot: Int, turn: Int) -> Bool {
  0 <= slot < jammed_by.size and jammed_by[slot] is some(since) and since <= turn
}

spec fn shut_in(slots: [Slot], jammed_by: [Size?], plant: Candidate, turn: Int) -> Bool {
  every s in 0..slots.size {
    is_jammed(jammed_by, s, turn) or not may_back(slots[s], plant)
  }
}

// What the check finds out about one plant.
spec fn is_explained(slots: [Slot], plants: [Candidate], found: Matching, p: Int) -> Bool {
  0 <= p < plants.size == found.slot_of.size
    and found.jammed_by.size == slots.size
    and match found.slot_of[p] {
      none => shut_in(slots, found.jammed_by, plants[p], p)
      some(s) => s < slots.size
        and may_back(slots[s], plants[p])
        and (if found.jammed_by[s] is some(turn) {
          p < turn and shut_in(slots, found.jammed_by, plants[p], turn)
        } else {
          true
        })
    }
}

spec fn jams_are_real(slots: [Slot], plants: [Candidate], found: Matching) -> Bool {
  found.jammed_by.size == slots.size
    and (every p in 0..plants.size { is_explained(slots, plants, found, p) })
    and every s in 0..slots.size {
      if found.jammed_by[s] is not none { load(found.slot_of, s) == slots[s].capacity }
    }
}

// Whether this is one of the first `end` slots, and was jammed by the end of that turn.
spec fn in_jam(slot: Size?, jammed_by: [Size?], turn: Int, end: Int) -> Bool {
  slot is some(s) and s < end and is_jammed(jammed_by, s, turn)
}

spec fn jam_load(slot_of: [Size?], jammed_by: [Size?], turn: Int, end: Int) -> Int {
  slot_of.count(it => in_jam(it, jammed_by, turn, end))
}

proof fn jam_load_adds_a_slot(slot_of: [Size?], jammed_by: [Size?], turn: Int, s: Int) {
  claim jam_load(slot_of, jammed_by, turn, s + 1)
    == jam_load(slot_of, jammed_by, turn, s)
      + if is_jammed(jammed_by, s, turn) { load(slot_of, s) } else { 0 }
}

// What's true of each jammed slot's load is true of their total.
proof fn jam_holds_no_more(
  other: [Size?],
  slot_of: [Size?],
  jammed_by: [Size?],
  turn: Int,
  end: Int,
) {
  require end >= 0
  require every s in 0..end {
    if is_jammed(jammed_by, s, turn) { load(other, s) <= load(slot_of, s) }
  }

  claim jam_load(other, jammed_by, turn, end) <= jam_load(slot_of, jammed_by, turn, end)
  decreases end

  if end > 0 {
    jam_holds_no_more(other, slot_of, jammed_by, turn, end - 1)

    // Both totals then grow by the last slot's load.
    jam_load_adds_a_slot(other, jammed_by, turn, end - 1)
    jam_load_adds_a_slot(slot_of, jammed_by, turn, end - 1)
  }
}

proof fn jams_leave_no_room(
  slots: [Slot],
  plants: [Candidate],
  found: Matching,
  p: Int,
  other: [Size?],
) {
  require is_lawful(slots, plants, found.slot_of),
    jams_are_real(slots, plants, found),
    0 <= p < plants.size
  claim if found.slot_of[p] is none and is_lawful(slots, plants, other) {
    not makes_room(other, found.slot_of, p)
  }

  Matching { slot_of, jammed_by } = found
  if slot_of[p] is none and is_lawful(slots, plants, other) and makes_room(other, slot_of, p) {
    jam_holds_no_more(other, slot_of, jammed_by, p, slots.size)

    // Yet `other` has in those slots every plant that's there now, and the refused one too.
    prove every q in 0..plants.size {
      if q == p or in_jam(slot_of[q], jammed_by, p, slots.size) {
        in_jam(other[q], jammed_by, p, slots.size)
      }
    }
  }
}
