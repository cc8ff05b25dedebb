// Carries what allocation.stet proves of its lists over to a parcel's stored rows.
part of parcels

spec fn lists(finds: [(Text, Find)], id: Text) -> Bool {
  any row in finds { row.0 == id }
}

spec fn is_in_force(permissions: Permissions, backing: Backing) -> Bool {
  permissions.get(backing.permission) is some(permission)
    and not permission.is_withdrawn
    and backing.line < permission.terms.allowances.size
}

spec fn is_a_line(slot: Slot, permissions: Permissions) -> Bool {
  is_in_force(permissions, backing_in(slot))
    and permissions.get(slot.permission) is some(permission)
    and slot.terms == permission.terms
    and slot.capacity == backings.capacity(permissions, backing_in(slot))
}

spec fn has_slot(slots: [Slot], backing: Backing) -> Bool {
  any slot in slots { backing_in(slot) == backing }
}

// There's one slot for each line that's in force, and no other.
spec fn are_the_lines(slots: [Slot], permissions: Permissions) -> Bool {
  slots.all_distinct(slot => backing_in(slot))
    and (every slot in slots { is_a_line(slot, permissions) })
    and every backing: Backing {
      if is_in_force(permissions, backing) { has_slot(slots, backing) }
    }
}

// `now` is `was`, followed by a slot for each of a permission's first `count` lines.
spec fn adds_lines(was: [Slot], now: [Slot], id: Text, terms: Terms, count: Int) -> Bool {
  count <= terms.allowances.size and now.size == was.size + count and every at, slot in now {
    if at < was.size {
      slot == was[at]
    } else {
      slot.permission == id
        and slot.terms == terms
        and slot.line == at - was.size
        and slot.capacity == terms.allowances[slot.line].count
    }
  }
}

proof fn lines_are_added(
  was: [Slot],
  now: [Slot],
  permissions: Permissions,
  id: Text,
  permission: Permission,
) {
  require permissions.get(id) == permission and not permission.is_withdrawn
  require adds_lines(was, now, id, permission.terms, permission.terms.allowances.size)
  require was.all_distinct(slot => backing_in(slot))
  require every slot in was { is_a_line(slot, permissions) and slot.permission != id }
  claim now.all_distinct(slot => backing_in(slot))
  claim every slot in now { is_a_line(slot, permissions) }
  claim every backing: Backing {
    if has_slot(was, backing) or (backing.permission == id and is_in_force(permissions, backing)) {
      has_slot(now, backing)
    }
  }

  prove every backing: Backing {
    if backing.permission == id and is_in_force(permissions, backing) { has_slot(now, backing) }
  } by {
    prove backing_in(now[was.size + backing.line]) == backing
  }
}

spec fn stand_for(plants: [Candidate], finds: [(Text, Find)]) -> Bool {
  plants.size == finds.size and every at, plant in plants {
    plant.specimen == finds[at].1.specimen and plant.dug_under == finds[at].1.dig?.permission
  }
}

spec fn in_slot(find: Find, slots: [Slot], slot: Size?) -> Find {
  if slot is some(s) and s < slots.size {
    Find { ..find, backing: backing_in(slots[s]) }
  } else {
    Find { ..find, backing: none }
  }
}

// One of the first `end` finds has this id, and had a place but has no slot.
spec fn is_put_out(finds: [(Text, Find)], slot_of: [Size?], id: Text, end: Int) -> Bool {
  end <= finds.size == slot_of.size and any at in 0..end {
    finds[at].0 == id and finds[at].1.backing is not none and slot_of[at] is none
  }
}

// `settled` has just these finds, each in its slot.
spec fn is_saved_in(
  settled: Finds,
  finds: [(Text, Find)],
  slots: [Slot],
  slot_of: [Size?],
) -> Bool {
  slot_of.size == finds.size
    and (every at, row in finds { settled.get(row.0) == in_slot(row.1, slots, slot_of[at]) })
    and every id: Text {
      if settled.has(id) { lists(finds, id) }
    }
}

spec fn may_precede(first: (Text, Find), second: (Text, Find), disturbed: Disturbed) -> Bool {
  (if second.1.dig is some(dig) {
    backings.is_dug_before(first.0, first.1, second.0, dig)
  } else {
    true
  }) and (is_secure(first.0, first.1, disturbed) or not is_secure(second.0, second.1, disturbed))
}

spec fn is_in_order(finds: [(Text, Find)], disturbed: Disturbed) -> Bool {
  every second in 0..finds.size {
    every first in 0..second { may_precede(finds[first], finds[second], disturbed) }
  }
}

// What `settle` has in hand once it has saved the allocation. `settled` is the parcel's rows by
// then.
spec data Run {
  permissions: Permissions,
  settled: Finds,
  finds: List<(Text, Find)>,
  slots: List<Slot>,
  plants: List<Candidate>,
  slot_of: List<Size?>,
  disturbed: Disturbed,
}

spec fn is_allocated(run: Run) -> Bool {
  run.finds.size <= 1 << 48
    and run.slots.size <= 1 << 48
    and run.finds.all_distinct(row => row.0)
    and is_in_order(run.finds, run.disturbed)
    and are_the_lines(run.slots, run.permissions)
    and stand_for(run.plants, run.finds)
    and allocation.is_lawful(run.slots, run.plants, run.slot_of)
    and allocation.is_fullest(run.slots, run.plants, run.slot_of)
    and is_saved_in(run.settled, run.finds, run.slots, run.slot_of)
}

// If each row of `part` is listed as being in this slot, the slot's load counts them all.
proof fn load_is_at_least(part: Finds, finds: [(Text, Find)], slot_of: [Size?], s: Int, end: Int) {
  require 0 <= end <= finds.size == slot_of.size
  require every id: Text {
    if part.has(id) {
      any at in 0..end { finds[at].0 == id and slot_of[at] is some(t) and t == s }
    }
  }

  claim part.size() <= allocation.load(slot_of[..end], s)
  decreases end

  if end > 0 {
    is_counted = slot_of[end - 1] is some(t) and t == s
    load_is_at_least(
      if is_counted { part.without(finds[end - 1].0) } else { part },
      finds,
      slot_of,
      s,
      end - 1,
    )
  }
}

proof fn allocation_is_lawful(run: Run) {
  require is_allocated(run)
  claim backings.is_lawful(run.permissions, run.settled)

  Run { permissions, settled, finds, slots, slot_of, .. } = run
  prove every backing: Backing {
    backings.backed_by(settled, backing).size() <= backings.capacity(permissions, backing)
  } by {
    part = backings.backed_by(settled, backing)
    if slots.find_where(slot => backing_in(slot) == backing) is some(s) {
      load_is_at_least(part, finds, slot_of, s, finds.size)
    } else {
      load_is_at_least(part, finds, slot_of, 0, 0)  // A line that has no slot backs nothing.
    }
  }
}

// ## A reassignment of the stored rows would be one of the lists too

spec fn slot_with(slots: [Slot], backing: Backing?) -> Size? {
  Size.of(try slots.find_where(slot => backing_in(slot) == backing))
}

// The slots that `other` has for the plants before `p` that have one now, and `free` for that
// plant.
spec fn planned_slot(
  other: Finds,
  free: Backing,
  finds: [(Text, Find)],
  slots: [Slot],
  slot_of: [Size?],
  p: Int,
  q: Int,
) -> Size? {
  if q == p { return slot_with(slots, free) }
  if 0 <= q < p and q < finds.size == slot_of.size and slot_of[q] is not none {
    slot_with(slots, other.get(finds[q].0)?.backing)
  } else {
    none
  }
}

// If each plant in this slot but `p` has a row in `part`, the slot's load is no more than those.
proof fn load_is_at_most(
  part: Finds,
  finds: [(Text, Find)],
  slot_of: [Size?],
  s: Int,
  p: Int,
  end: Int,
) {
  require 0 <= end <= finds.size == slot_of.size, finds.all_distinct(row => row.0)
  require every at in 0..end {
    if at != p and slot_of[at] is some(t) and t == s { part.has(finds[at].0) }
  }

  claim allocation.load(slot_of[..end], s)
    <= part.size() + if 0 <= p < end and slot_of[p] is some(t) and t == s { 1 } else { 0 }
  decreases end

  if end > 0 {
    is_counted = end - 1 != p and slot_of[end - 1] is some(t) and t == s
    load_is_at_most(
      if is_counted { part.without(finds[end - 1].0) } else { part },
      finds,
      slot_of,
      s,
      p,
      end - 1,
    )
  }
}

// Each plant before `p` that has a slot has a place in `placed`.
spec fn places_earlier(placed: Finds, finds: [(Text, Find)], slot_of: [Size?], p: Int) -> Bool {
  0 <= p < finds.size == slot_of.size and every q in 0..p {
    if slot_of[q] is not none {
      placed.get(finds[q].0) is some(find)
        and find.backing is not none
        and find.specimen == finds[q].1.specimen
        and find.dig == finds[q].1.dig
    }
  }
}

proof fn left_out_has_no_room(run: Run, placed: Finds, p: Int) {
  require is_allocated(run),
    places_earlier(placed, run.finds, run.slot_of, p),
    run.slot_of[p] is none
  claim backings.has_no_room(run.permissions, placed, run.finds[p].1.specimen, run.finds[p].1.dig)

  Run { permissions, finds, slots, plants, slot_of, .. } = run
  find = finds[p].1
  prove every other: Finds {
    every free: Backing {
      not (backings.keeps_places(other, placed)
        and backings.leaves_room(permissions, other, free, find.specimen, find.dig))
    }
  } by {
    if backings.keeps_places(other, placed)
        and backings.leaves_room(permissions, other, free, find.specimen, find.dig) {
      // Written as a list of slots, that would have made room in the allocation too.
      plan =
        range_list(0, finds.size).map(q => planned_slot(other, free, finds, slots, slot_of, p, q))
      prove every q in 0..finds.size {
        if plan[q] is some(s) { s < slots.size and allocation.may_back(slots[s], plants[q]) }
      }

      prove every s in 0..slots.size { allocation.load(plan, s) <= slots[s].capacity } by {
        load_is_at_most(
          backings.backed_by(other, backing_in(slots[s])),
          finds,
          plan,
          s,
          p,
          finds.size,
        )
      }

      prove allocation.is_lawful(slots, plants, plan)
      prove allocation.makes_room(plan, slot_of, p)
    }
  }
}

proof fn allocation_settles(run: Run) {
  require is_allocated(run)
  claim backings.is_settled(run.permissions, run.settled)

  allocation_is_lawful(run)
  prove every p, row in run.finds {
    if run.slot_of[p] is none {
      ahead = backings.ahead_of(run.settled, row.0, row.1.dig)
      backings.has_no_room(run.permissions, ahead, row.1.specimen, row.1.dig)
    }
  } by {
    if run.slot_of[p] is none {
      left_out_has_no_room(run, backings.ahead_of(run.settled, row.0, row.1.dig), p)
    }
  }
}
