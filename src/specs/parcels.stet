// The words in which `parcels.settle` states its claims. None of it runs.
part of parcels

// Only backings have changed, and only on this parcel.
pub spec fn only_reassigns(was: State, now: State, parcel: Name) -> Bool {
  every id: Text {
    is_reassigned(was.finds.row(id), now.finds.row(id))
      and (was.finds.row(id)?.specimen.parcel == parcel or now.finds.row(id) == was.finds.row(id))
  }
}

// Nothing but the backing has changed, a dug plant hasn't gone to another permission, and a find
// that was given back is as it was.
pub spec fn is_reassigned(was: Find?, now: Find?) -> Bool {
  before = was else return now is none
  now is some(after)
    and after == Find { ..before, backing: after.backing }
    and (after.backing == before.backing
      or (before.ended != :given_back and may_have(before, after.backing)))
}

spec fn may_have(find: Find, backing: Backing?) -> Bool {
  if find.dig is some(dig) and backing is some(by) { by.permission == dig.permission } else { true }
}

// ## Who keeps a place

// This plant doesn't give way to a new find, a waiting one or one that has been disturbed.
pub spec fn is_secure(id: Text, find: Find, disturbed: Disturbed) -> Bool {
  find.dig is not none
    or (find.backing is some(backing)
      and disturbed != :plant(id)
      and disturbed != :backed_by(backing.permission))
}

// What a route has done to the finds of a settled parcel, before it calls `settle`.
pub type Step = undug_edited | removed | dug_last(Text) | dig_corrected(Text)

pub spec fn is_step(earlier: Finds, finds: Finds, step: Step, disturbed: Disturbed) -> Bool {
  match step {
    // The parcel still has its dug plants, and no other secure ones.
    :undug_edited => every id: Text {
      if earlier.get(id)?.dig is not none
          or (finds.get(id) is some(find) and is_secure(id, find, disturbed)) {
        finds.get(id) == earlier.get(id)
      }
    }

    // Some finds have gone.
    :removed => every id: Text {
      if finds.get(id) is some(find) { earlier.get(id) == find }
    }

    // One plant has been dug after all the others, without a place, and disturbs its permission.
    :dug_last(last) => earlier.get(last)?.dig is none
      and finds.get(last)?.backing is none
      and finds.get(last)?.dig is some(dig)
      and disturbed == :backed_by(dig.permission)
      and every id: Text {
        id == last
          or (finds.get(id) == earlier.get(id)
            and if earlier.get(id)?.dig is some(other) { other.order < dig.order } else { true })
      }

    // One dug plant has a new description, and disturbs its permission.
    :dig_corrected(corrected) => earlier.get(corrected)?.dig is some(dig)
      and finds.get(corrected)?.dig == dig
      and disturbed == :backed_by(dig.permission)
      and every id: Text { id == corrected or finds.get(id) == earlier.get(id) }
  }
}

// The plants whose status that step leaves as it is.
pub spec fn is_spared(id: Text, find: Find, step: Step, disturbed: Disturbed) -> Bool {
  is_secure(id, find, disturbed) and match step {
    :undug_edited => true
    :removed | :dug_last(_) => find.backing is not none  // A held plant may get a place.
    :dig_corrected(_) => not (find.dig is some(dig) and disturbed == :backed_by(dig.permission))
  }
}

// The parcel's finds are one step on from `earlier`, which was settled under the same permissions.
pub spec fn follows(
  state: State,
  parcel: Name,
  earlier: Finds,
  step: Step,
  disturbed: Disturbed,
) -> Bool {
  backings.is_settled(backings.permissions_on(state, parcel), earlier)
    and is_step(earlier, backings.finds_on(state, parcel), step, disturbed)
}

// If a step led to `was`, each plant that it spares has the same status in `now`.
pub spec fn keeps_the_spared(was: State, now: State, parcel: Name, disturbed: Disturbed) -> Bool {
  every earlier: Finds {
    every step: Step {
      if follows(was, parcel, earlier, step, disturbed) {
        every id: Text {
          if was.finds.row(id) is some(find) and is_spared(id, find, step, disturbed) {
            now.finds.row(id)?.status() == find.status()
          }
        }
      }
    }
  }
}
