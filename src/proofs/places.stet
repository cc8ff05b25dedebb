// Proves that `settle` leaves the status of each plant that a step spares.
part of parcels

// A route cites this just before it calls `settle`, to say what it has done since `was`.
pub proof fn starts_from(was: State, now: State, parcel: Name, step: Step, disturbed: Disturbed) {
  require identical(was.permissions, now.permissions)
  require is_step(backings.finds_on(was, parcel), backings.finds_on(now, parcel), step, disturbed)
  claim if backings.is_settled_on(was, parcel) {
    follows(now, parcel, backings.finds_on(was, parcel), step, disturbed)
  }
}

// The run began with just these rows, and its answer is settled.
spec fn is_run_on(run: Run, before: Finds) -> Bool {
  is_allocated(run)
    and backings.is_settled(run.permissions, run.settled)
    and (every row in run.finds { before.get(row.0) == row.1 })
    and every id: Text {
      if before.has(id) { lists(run.finds, id) }
    }
}

// The plant at `p` has a slot just if it had a place.
spec fn stays(run: Run, p: Int) -> Bool {
  0 <= p < run.finds.size == run.slot_of.size
    and (run.slot_of[p] is none) == (run.finds[p].1.backing is none)
}

spec fn spares(run: Run, step: Step) -> Bool {
  every p, row in run.finds {
    if is_spared(row.0, row.1, step, run.disturbed) { stays(run, p) }
  }
}

proof fn every_step_spares(run: Run, before: Finds) {
  require is_run_on(run, before)
  claim every earlier: Finds {
    every step: Step {
      if backings.is_settled(run.permissions, earlier)
          and is_step(earlier, before, step, run.disturbed) {
        spares(run, step)
      }
    }
  } by {
    if backings.is_settled(run.permissions, earlier)
        and is_step(earlier, before, step, run.disturbed) {
      step_spares(run, before, earlier, step)
    }
  }
}

proof fn step_spares(run: Run, before: Finds, earlier: Finds, step: Step) {
  require is_run_on(run, before), backings.is_settled(run.permissions, earlier)
  require is_step(earlier, before, step, run.disturbed)
  claim spares(run, step)

  named: Text? = if run.disturbed is :backed_by(permission) { permission } else { none }
  match step {
    :undug_edited => bystanders_stay(run, before, earlier, none, run.finds.size)
    :removed => fewer_plants_spare_the_secure(run, earlier)
    :dig_corrected(_) => bystanders_stay(run, before, earlier, named, run.finds.size)

    // The named permission's other digs all come before the new one, so it can't affect them.
    :dug_last(last) => if run.finds.find_where(row => row.0 == last) is some(at) {
      bystanders_stay(run, before, earlier, none, at)
      bystanders_stay(run, before, earlier, named, run.finds.size)
      prove every q in at + 1..run.finds.size { run.finds[q].1.dig is none }
    }
  }
}

// This plant is secure, and wasn't dug under the permission that's named, if one is.
spec fn is_bystander(id: Text, find: Find, disturbed: Disturbed, named: Text?) -> Bool {
  is_secure(id, find, disturbed) and (named is none or find.dig?.permission != named)
}

// The secure plants come first, and each bystander finds the same bystanders placed ahead of it as
// it did earlier. The named permission's dug plants use only its own lines, so either way of
// placing them goes with either way of placing the others. So a bystander has room just if it had
// then.
proof fn bystanders_stay(run: Run, before: Finds, earlier: Finds, named: Text?, end: Int) {
  require is_run_on(run, before), backings.is_settled(run.permissions, earlier)
  require 0 <= end <= run.finds.size
  require if named is some(permission) { run.disturbed == :backed_by(permission) }
  require every p in 0..end {
    if is_bystander(run.finds[p].0, run.finds[p].1, run.disturbed, named) {
      earlier.get(run.finds[p].0) == run.finds[p].1
    }
  }

  require every id: Text {
    if earlier.get(id)?.dig is some(dig) and dig.permission != named {
      before.get(id) == earlier.get(id)
    }
  }

  claim every p in 0..end {
    if is_bystander(run.finds[p].0, run.finds[p].1, run.disturbed, named) { stays(run, p) }
  }

  decreases end

  Run { permissions, settled, finds, slots, slot_of, disturbed, .. } = run
  if end > 0 {
    p = end - 1
    bystanders_stay(run, before, earlier, named, p)
    (id, find) = finds[p]
    if is_bystander(id, find, disturbed, named) {
      if find.backing is not none and slot_of[p] is none {
        mixed = backings.mix(settled, named, earlier)
        backings.mix_is_settled(permissions, settled, named, earlier)  // So it has room there.
        prove mixed.get(id) == find
        prove places_earlier(mixed.without(id), finds, slot_of, p)
        left_out_has_no_room(run, mixed.without(id), p)
        backings.own_place_is_room(permissions, mixed, id, find)
      } else if find.backing is none and slot_of[p] is not none {
        mixed = backings.mix(earlier, named, settled)
        backings.mix_is_settled(permissions, earlier, named, settled)
        (ahead, others) = (backings.ahead_of(earlier, id, find.dig), mixed.without(id))
        prove mixed.get(id) == in_slot(find, slots, slot_of[p])
        prove backings.places_all(others, ahead)
        backings.more_leave_no_room(
          permissions, ahead, permissions, others, find.specimen, find.dig,
        )
        backings.own_place_is_room(permissions, mixed, id, in_slot(find, slots, slot_of[p]))
      }
    }
  }
}

// A secure plant that was left out would have no room beside those ahead of it, but it has.
proof fn fewer_plants_spare_the_secure(run: Run, earlier: Finds) {
  require is_allocated(run), backings.is_settled(run.permissions, run.settled)
  require backings.is_settled(run.permissions, earlier)
  require every row in run.finds { earlier.get(row.0) == row.1 }
  claim spares(run, :removed)

  Run { permissions, settled, finds, slot_of, disturbed, .. } = run
  prove every p, row in finds {
    if is_spared(row.0, row.1, :removed, disturbed) { slot_of[p] is not none }
  } by {
    if is_spared(row.0, row.1, :removed, disturbed) and slot_of[p] is none {
      ahead = settled.filter((id, _) => {
        id != row.0 and earlier.get(id) is some(was) and may_precede((id, was), row, disturbed)
      })

      left_out_has_no_room(run, ahead, p)
      backings.fewer_are_lawful(permissions, settled, permissions, ahead)
      backings.still_has_room(permissions, earlier, ahead, row.0, row.1)
    }
  }
}
