// Carries what allocation.stet proves of its lists over to a parcel's stored rows.
part of parcels

spec fn lists(finds: [(Text, Find)], id: Text) -> Bool {
  any row in finds { row.0 == id }
}

spec fn is_in_force(permissions: Permissions, backing: Backing) -> Bool {
  permissions.get(backing.permission) is some(permission)
    and not permission.is_withdrawn
    and backing.line < permission.terms.allowances.size
}

spec fn is_a_line(slot: Slot, permissions: Permissions) -> Bool {
  is_in_force(permissions, backing_in(slot))
    and permissions.get(slot.permission) is some(permission)
    and slot.terms == permission.terms
    and slot.capacity == backings.capacity(permissions, backing_in(slot))
}

spec fn has_slot(slots: [Slot], backing: Backing) -> Bool {
  any slot in slots { backing_in(slot) == backing }
}

// There's one slot for each line that's in force, and no other.
spec fn are_the_lines(slots: [Slot], permissions: Permissions) -> Bool {
  slots.all_distinct(slot => backing_in(slot))
    and (every slot in slots { is_a_line(slot, permissions) })
    and every backing: Backing {
      if is_in_force(permissions, backing) { has_slot(slots, backing) }
    }
}

// `now` is `was`, followed by a slot for each of a permission's first `count` lines.
spec fn adds_lines(was: [Slot], now: [Slot], id: Text, terms: Terms, count: Int) -> Bool {
  count <= terms.allowances.size and now.size == was.size + count and every at, slot in now {
    if at < was.size {
      slot == was[at]
    } else {
      slot.permission == id
        and slot.terms == terms
        and slot.line == at - was.size
        and slot.capacity == terms.allowances[slot.line].count
    }
  }
}

proof fn lines_are_added(
  was: [Slot],
  now: [Slot],
  permissions: Permissions,
  id: Text,
  permission: Permission,
) {
  require permissions.get(id) == permission and not permission.is_withdrawn
  require adds_lines(was, now, id, permission.terms, permission.terms.allowances.size)
  require was.all_distinct(slot => backing_in(slot))
  require every slot in was { is_a_line(slot, permissions) and slot.permission != id }
  claim now.all_distinct(slot => backing_in(slot))
  claim every slot in now { is_a_line(slot, permissions) }
  claim every backing: Backing {
    if has_slot(was, backing) or (backing.permission == id and is_in_force(permissions, backing)) {
      has_slot(now, backing)
    }
  }

  prove every backing: Backing {
    if backing.permission == id and is_in_force(permissions, backing) { has_slot(now, backing) }
  } by {
    prove backing_in(now[was.size + backing.line]) == backing
  }
}

spec fn stand_for(plants: [Candidate], finds: [(Text, Find)]) -> Bool {
  plants.size == finds.size and every at, plant in plants {
    plant.specimen == finds[at].1.specimen and plant.dug_under == finds[at].1.dig?.permission
  }
}

spec fn in_slot(find: Find, slots: [Slot], slot: Size?) -> Find {
  if slot is some(s) and s < slots.size {
    Find { ..find, backing: backing_in(slots[s]) }
  } else {
    Find { ..find, backing: none }
  }
}

// `settled` has just these finds, each in its slot.
spec fn is_saved_in(
  settled: Finds,
  finds: [(Text, Find)],
  slots: [Slot],
  slot_of: [Size?],
) -> Bool {
  slot_of.size == finds.size
    and (every at, row in finds { settled.get(row.0) == in_slot(row.1, slots, slot_of[at]) })
    and every id: Text {
      if settled.has(id) { lists(finds, id) }
    }
}

// If each row of `part` is listed as being in this slot, the slot's load counts them all.
proof fn load_is_at_least(part: Finds, finds: [(Text, Find)], slot_of: [Size?], s: Int, end: Int) {
  require 0 <= end <= finds.size == slot_of.size
  require every id: Text {
    if part.has(id) {
      any at in 0..end { finds[at].0 == id and slot_of[at] is some(t) and t == s }
    }
  }

  claim part.size() <= allocation.load(slot_of[..end], s)
  decreases end

  if end > 0 {
    is_counted = slot_of[end - 1] is some(t) and t == s
    load_is_at_least(
      if is_counted { part.without(finds[end - 1].0) } else { part },
      finds,
      slot_of,
      s,
      end - 1,
    )
  }
}

proof fn allocation_is_lawful(
  permissions: Permissions,
  settled: Finds,
  finds: [(Text, Find)],
  slots: [Slot],
  plants: [Candidate],
  slot_of: [Size?],
) {
  require are_the_lines(slots, permissions), stand_for(plants, finds)
  require allocation.is_lawful(slots, plants, slot_of), is_saved_in(settled, finds, slots, slot_of)
  claim backings.is_lawful(permissions, settled)

  prove every backing: Backing {
    backings.backed_by(settled, backing).size() <= backings.capacity(permissions, backing)
  } by {
    part = backings.backed_by(settled, backing)
    if slots.find_where(slot => backing_in(slot) == backing) is some(s) {
      load_is_at_least(part, finds, slot_of, s, finds.size)
    } else {
      load_is_at_least(part, finds, slot_of, 0, 0)  // A line that has no slot backs nothing.
    }
  }
}

// ## A reassignment of the stored rows would be one of the lists too

spec fn slot_with(slots: [Slot], backing: Backing?) -> Size? {
  Size.of(try slots.find_where(slot => backing_in(slot) == backing))
}

// The slots that `other` has for the plants before `p` that have one now, and `free` for that
// plant.
spec fn planned_slot(
  other: Finds,
  free: Backing,
  finds: [(Text, Find)],
  slots: [Slot],
  slot_of: [Size?],
  p: Int,
  q: Int,
) -> Size? {
  if q == p { return slot_with(slots, free) }
  if 0 <= q < p and q < finds.size == slot_of.size and slot_of[q] is not none {
    slot_with(slots, other.get(finds[q].0)?.backing)
  } else {
    none
  }
}

// If each plant in this slot but `p` has a row in `part`, the slot's load is no more than those.
proof fn load_is_at_most(
  part: Finds,
  finds: [(Text, Find)],
  slot_of: [Size?],
  s: Int,
  p: Int,
  end: Int,
) {
  require 0 <= end <= finds.size == slot_of.size, finds.all_distinct(row => row.0)
  require every at in 0..end {
    if at != p and slot_of[at] is some(t) and t == s { part.has(finds[at].0) }
  }

  claim allocation.load(slot_of[..end], s)
    <= part.size() + if 0 <= p < end and slot_of[p] is some(t) and t == s { 1 } else { 0 }
  decreases end

  if end > 0 {
    is_counted = end - 1 != p and slot_of[end - 1] is some(t) and t == s
    load_is_at_most(
      if is_counted { part.without(finds[end - 1].0) } else { part },
      finds,
      slot_of,
      s,
      p,
      end - 1,
    )
  }
}

// Each plant before `p` that has a slot has a place in `placed`.
spec fn places_earlier(placed: Finds, finds: [(Text, Find)], slot_of: [Size?], p: Int) -> Bool {
  0 <= p < finds.size == slot_of.size and every q in 0..p {
    if slot_of[q] is not none {
      placed.get(finds[q].0) is some(find)
        and find.backing is not none
        and find.specimen == finds[q].1.specimen
        and find.dig == finds[q].1.dig
    }
  }
}

proof fn left_out_has_no_room(
  permissions: Permissions,
  placed: Finds,
  finds: [(Text, Find)],
  slots: [Slot],
  plants: [Candidate],
  slot_of: [Size?],
  p: Int,
) {
  require finds.size <= 1 << 48, slots.size <= 1 << 48, finds.all_distinct(row => row.0)
  require are_the_lines(slots, permissions), stand_for(plants, finds)
  require allocation.is_fullest(slots, plants, slot_of)
  require places_earlier(placed, finds, slot_of, p), slot_of[p] is none
  claim backings.has_no_room(permissions, placed, finds[p].1.specimen, finds[p].1.dig)

  find = finds[p].1
  prove every other: Finds {
    every free: Backing {
      not (backings.keeps_places(other, placed)
        and backings.leaves_room(permissions, other, free, find.specimen, find.dig))
    }
  } by {
    if backings.keeps_places(other, placed)
        and backings.leaves_room(permissions, other, free, find.specimen, find.dig) {
      // Written as a list of slots, that would have made room in the allocation too.
      plan =
        range_list(0, finds.size).map(q => planned_slot(other, free, finds, slots, slot_of, p, q))
      prove every q in 0..finds.size {
        if plan[q] is some(s) { s < slots.size and allocation.may_back(slots[s], plants[q]) }
      }

      prove every s in 0..slots.size { allocation.load(plan, s) <= slots[s].capacity } by {
        load_is_at_most(
          backings.backed_by(other, backing_in(slots[s])),
          finds,
          plan,
          s,
          p,
          finds.size,
        )
      }

      prove allocation.is_lawful(slots, plants, plan)
      prove allocation.makes_room(plan, slot_of, p)
    }
  }
}

// What `settle` has in hand once it has saved the allocation. `settled` is the parcel's rows by
// then.
spec fn is_allocated(
  permissions: Permissions,
  settled: Finds,
  finds: [(Text, Find)],
  slots: [Slot],
  plants: [Candidate],
  slot_of: [Size?],
) -> Bool {
  finds.size <= 1 << 48
    and slots.size <= 1 << 48
    and finds.all_distinct(row => row.0)
    and are_the_lines(slots, permissions)
    and stand_for(plants, finds)
    and allocation.is_lawful(slots, plants, slot_of)
    and allocation.is_fullest(slots, plants, slot_of)
    and is_saved_in(settled, finds, slots, slot_of)
}

// ## The order of the finds

spec fn may_precede(first: (Text, Find), second: (Text, Find), disturbed: Disturbed) -> Bool {
  (if second.1.dig is some(dig) {
    backings.is_dug_before(first.0, first.1, second.0, dig)
  } else {
    true
  }) and (is_secure(first.0, first.1, disturbed) or not is_secure(second.0, second.1, disturbed))
}

spec fn is_in_order(finds: [(Text, Find)], disturbed: Disturbed) -> Bool {
  every second in 0..finds.size {
    every first in 0..second { may_precede(finds[first], finds[second], disturbed) }
  }
}

proof fn allocation_settles(
  permissions: Permissions,
  settled: Finds,
  finds: [(Text, Find)],
  slots: [Slot],
  plants: [Candidate],
  slot_of: [Size?],
  disturbed: Disturbed,
) {
  require is_allocated(permissions, settled, finds, slots, plants, slot_of),
    is_in_order(finds, disturbed)
  claim backings.is_settled(permissions, settled)

  allocation_is_lawful(permissions, settled, finds, slots, plants, slot_of)
  prove every p, row in finds {
    if slot_of[p] is none {
      backings.has_no_room(
        permissions,
        backings.ahead_of(settled, row.0, row.1.dig),
        row.1.specimen,
        row.1.dig,
      )
    }
  } by {
    if slot_of[p] is none {
      left_out_has_no_room(
        permissions,
        backings.ahead_of(settled, row.0, row.1.dig),
        finds,
        slots,
        plants,
        slot_of,
        p,
      )
    }
  }
}

spec fn keeps_secure_places(
  finds: [(Text, Find)],
  slot_of: [Size?],
  disturbed: Disturbed,
  end: Int,
) -> Bool {
  end <= finds.size == slot_of.size and every p in 0..end {
    if is_secure(finds[p].0, finds[p].1, disturbed) {
      (slot_of[p] is none) == (finds[p].1.backing is none)
    }
  }
}

// The secure plants come first, and each one finds the same plants placed ahead of it as it did
// earlier. So there's room for it just if there was then.
proof fn secure_places_are_kept(
  permissions: Permissions,
  earlier: Finds,
  settled: Finds,
  finds: [(Text, Find)],
  slots: [Slot],
  plants: [Candidate],
  slot_of: [Size?],
  disturbed: Disturbed,
  end: Int,
) {
  require is_allocated(permissions, settled, finds, slots, plants, slot_of),
    is_in_order(finds, disturbed)
  require backings.is_settled(permissions, earlier), backings.is_settled(permissions, settled)
  require 0 <= end <= finds.size
  require every p in 0..end {
    if is_secure(finds[p].0, finds[p].1, disturbed) { earlier.get(finds[p].0) == finds[p].1 }
  }

  require every id: Text {
    if earlier.get(id) is some(find) and find.dig is not none { finds.has((id, find)) }
  }

  claim keeps_secure_places(finds, slot_of, disturbed, end)
  decreases end

  if end > 0 {
    p = end - 1
    secure_places_are_kept(
      permissions, earlier, settled, finds, slots, plants, slot_of, disturbed, p,
    )
    (id, find) = finds[p]
    if is_secure(id, find, disturbed) and find.backing is not none and slot_of[p] is none {
      left_out_has_no_room(permissions, earlier.without(id), finds, slots, plants, slot_of, p)
      backings.own_place_is_room(permissions, earlier, id, find)
    } else if find.dig is not none and find.backing is none and slot_of[p] is not none {
      ahead = backings.ahead_of(earlier, id, find.dig)
      backings.more_leave_no_room(
        permissions,
        ahead,
        permissions,
        settled.without(id),
        find.specimen,
        find.dig,
      )
      backings.own_place_is_room(permissions, settled, id, in_slot(find, slots, slot_of[p]))
    }
  }
}

spec fn takes_no_secure_place(
  finds: [(Text, Find)],
  slot_of: [Size?],
  disturbed: Disturbed,
) -> Bool {
  finds.size == slot_of.size and every p, row in finds {
    if row.1.backing is not none and is_secure(row.0, row.1, disturbed) { slot_of[p] is not none }
  }
}

// The plants that were dug before the last one are placed as they were. The secure ones behind it
// are other permissions', and there's room for each, since they could all stay where they are.
proof fn last_dig_spares_the_secure(
  state: State,
  parcel: Name,
  earlier: Finds,
  last: Text,
  settled: Finds,
  finds: [(Text, Find)],
  slots: [Slot],
  plants: [Candidate],
  slot_of: [Size?],
  disturbed: Disturbed,
) {
  require adds_last_dig(state, parcel, earlier, last, disturbed), is_in_order(finds, disturbed)
  require is_allocated(
    backings.permissions_on(state, parcel),
    settled,
    finds,
    slots,
    plants,
    slot_of,
  )
  require backings.is_settled(backings.permissions_on(state, parcel), settled)
  require every row in finds { backings.finds_on(state, parcel).get(row.0) == row.1 }
  require every id: Text {
    if backings.finds_on(state, parcel).has(id) { lists(finds, id) }
  }

  claim takes_no_secure_place(finds, slot_of, disturbed)

  permissions = backings.permissions_on(state, parcel)
  if finds.find_where(row => row.0 == last) is some(at) and disturbed is :backed_by(named) {
    prove every id: Text {
      if earlier.get(id) is some(find) and find.dig is not none { finds.has((id, find)) }
    }

    secure_places_are_kept(
      permissions, earlier, settled, finds, slots, plants, slot_of, disturbed, at,
    )
    prove every q in at + 1..finds.size { finds[q].1.dig is none }

    mixed = backings.mix(settled, named, earlier.without(last))
    backings.mix_is_settled(permissions, settled, named, earlier, last)
    prove every p, row in finds {
      if row.1.backing is not none and is_secure(row.0, row.1, disturbed) { slot_of[p] is not none }
    } by {
      if p > at and is_secure(row.0, row.1, disturbed) and slot_of[p] is none {
        prove mixed.get(row.0) == row.1
        prove places_earlier(mixed.without(row.0), finds, slot_of, p)
        left_out_has_no_room(permissions, mixed.without(row.0), finds, slots, plants, slot_of, p)
        backings.own_place_is_room(permissions, mixed, row.0, row.1)
      }
    }
  }
}

spec fn keeps_bystanders_places(
  finds: [(Text, Find)],
  slot_of: [Size?],
  disturbed: Disturbed,
  end: Int,
) -> Bool {
  end <= finds.size == slot_of.size and every p in 0..end {
    if is_bystander(finds[p].0, finds[p].1, disturbed) {
      (slot_of[p] is none) == (finds[p].1.backing is none)
    }
  }
}

// The named permission's dug plants use only its own lines, so either way of placing them goes with
// either way of placing the others. Each of those therefore has room just if it had earlier.
proof fn bystanders_are_spared(
  permissions: Permissions,
  earlier: Finds,
  corrected: Text,
  settled: Finds,
  finds: [(Text, Find)],
  slots: [Slot],
  plants: [Candidate],
  slot_of: [Size?],
  named: Text,
  end: Int,
) {
  require is_allocated(permissions, settled, finds, slots, plants, slot_of),
    is_in_order(finds, :backed_by(named))
  require backings.is_settled(permissions, earlier), backings.is_settled(permissions, settled)
  require 0 <= end <= finds.size
  require earlier.get(corrected)?.dig?.permission == named
  require settled.get(corrected)?.dig?.permission == named
  require every row in finds { row.0 == corrected or earlier.get(row.0) == row.1 }
  require every id: Text {
    if id != corrected and earlier.get(id) is some(find) { finds.has((id, find)) }
  }

  claim keeps_bystanders_places(finds, slot_of, :backed_by(named), end)
  decreases end

  if end > 0 {
    p = end - 1
    bystanders_are_spared(
      permissions, earlier, corrected, settled, finds, slots, plants, slot_of, named, p,
    )
    (id, find) = finds[p]
    if is_bystander(id, find, :backed_by(named)) {
      if find.backing is not none and slot_of[p] is none {
        mixed = backings.mix(settled, named, earlier.without(corrected))
        backings.mix_is_settled(permissions, settled, named, earlier, corrected)
        prove mixed.get(id) == find
        prove places_earlier(mixed.without(id), finds, slot_of, p)
        left_out_has_no_room(permissions, mixed.without(id), finds, slots, plants, slot_of, p)
        backings.own_place_is_room(permissions, mixed, id, find)
      } else if find.backing is none and slot_of[p] is not none {
        mixed = backings.mix(earlier, named, settled.without(corrected))
        backings.mix_is_settled(permissions, earlier, named, settled, corrected)
        ahead = backings.ahead_of(earlier, id, find.dig)
        prove mixed.get(id) == in_slot(find, slots, slot_of[p])
        prove backings.places_all(mixed.without(id), ahead)
        backings.more_leave_no_room(
          permissions,
          ahead,
          permissions,
          mixed.without(id),
          find.specimen,
          find.dig,
        )
        backings.own_place_is_room(permissions, mixed, id, in_slot(find, slots, slot_of[p]))
      }
    }
  }
}

// A secure plant that was left out would have no room beside those ahead of it, but it has.
proof fn fewer_plants_spare_the_secure(
  permissions: Permissions,
  earlier: Finds,
  settled: Finds,
  finds: [(Text, Find)],
  slots: [Slot],
  plants: [Candidate],
  slot_of: [Size?],
  disturbed: Disturbed,
) {
  require is_allocated(permissions, settled, finds, slots, plants, slot_of),
    is_in_order(finds, disturbed)
  require backings.is_settled(permissions, earlier), backings.is_settled(permissions, settled)
  require every row in finds { earlier.get(row.0) == row.1 }
  claim takes_no_secure_place(finds, slot_of, disturbed)

  prove every p, row in finds {
    if row.1.backing is not none and is_secure(row.0, row.1, disturbed) { slot_of[p] is not none }
  } by {
    if row.1.backing is not none and is_secure(row.0, row.1, disturbed) and slot_of[p] is none {
      ahead = settled.filter((id, _) => {
        id != row.0 and earlier.get(id) is some(was) and may_precede((id, was), row, disturbed)
      })

      left_out_has_no_room(permissions, ahead, finds, slots, plants, slot_of, p)
      backings.fewer_are_lawful(permissions, settled, permissions, ahead)
      backings.still_has_room(permissions, earlier, ahead, row.0, row.1)
    }
  }
}

// Adding, moving or removing undug plants leaves what `settle` needs to keep the others' places.
pub proof fn starts_from(was: State, now: State, parcel: Name, disturbed: Disturbed) {
  require identical(was.permissions, now.permissions)
  require every id: Text {
    now.finds.row(id) == was.finds.row(id)
      or (was.finds.row(id)?.dig is none
        and not (now.finds.row(id) is some(find) and is_secure(id, find, disturbed)))
  }

  claim if backings.is_settled_on(was, parcel) {
    is_based_on(now, parcel, backings.finds_on(was, parcel), disturbed)
  }
}
