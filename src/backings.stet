// What the spec asks of the stored backings, in words for proofs. None of it runs, and it calls
// none of the code that assigns or checks them.
// rules.stet has every route prove `are_all_settled`, and `parcels_add_up` shows that the whole
// store is then lawful.
part proofs/backings, proofs/exchange

import ./names { Name }
import ./state { Backing, Dig, Find, Permission, State }
import ./terms { Specimen }

pub type Permissions = SpecMap<Text, Permission>
pub type Finds = SpecMap<Text, Find>

// The permission is in force, and that line of it covers the plant.
pub spec fn allows(permissions: Permissions, backing: Backing, plant: Specimen) -> Bool {
  permissions.get(backing.permission) is some(permission)
    and not permission.is_withdrawn
    and permission.terms.has_line_for(backing.line, plant)
}

pub spec fn capacity(permissions: Permissions, backing: Backing) -> Int {
  permission = permissions.get(backing.permission) else return 0
  permission.terms.allowances.get(backing.line)?.count else 0
}

pub spec fn backed_by(finds: Finds, backing: Backing) -> Finds {
  finds.filter((_, find) => find.backing == backing)
}

// No permission backs a plant that it doesn't cover, or more plants than it allows.
pub spec fn is_lawful(permissions: Permissions, finds: Finds) -> Bool {
  opaque
  (every id: Text {
    if finds.get(id) is some(find) and find.backing is some(backing) {
      allows(permissions, backing, find.specimen)
    }
  })
    and every backing: Backing {
      backed_by(finds, backing).size() <= capacity(permissions, backing)
    }
}

// A dug plant can only be backed by the permission that it was dug under.
pub spec fn may_take(dig: Dig?, backing: Backing) -> Bool {
  dig is none or dig?.permission == backing.permission
}

// `other` backs each plant that has a place in `placed`, though it may have moved the undug ones.
pub spec fn keeps_places(other: Finds, placed: Finds) -> Bool {
  every id: Text {
    if placed.get(id) is some(find) and find.backing is not none {
      other.get(id) is some(moved)
        and moved.specimen == find.specimen
        and moved.backing is some(backing)
        and may_take(find.dig, backing)
    }
  }
}

// `other` is a lawful reassignment, and has a place left for this plant on the line `free`.
pub spec fn leaves_room(
  permissions: Permissions,
  other: Finds,
  free: Backing,
  plant: Specimen,
  dig: Dig?,
) -> Bool {
  is_lawful(permissions, other)
    and allows(permissions, free, plant)
    and may_take(dig, free)
    and backed_by(other, free).size() < capacity(permissions, free)
}

// No reassignment makes room for this plant beside those of `placed` that have a place.
pub spec fn has_no_room(
  permissions: Permissions,
  placed: Finds,
  plant: Specimen,
  dig: Dig?,
) -> Bool {
  opaque
  every other: Finds {
    every free: Backing {
      not (keeps_places(other, placed) and leaves_room(permissions, other, free, plant, dig))
    }
  }
}

pub spec fn permissions_on(state: State, parcel: Name) -> Permissions {
  state.permissions.contents().filter((_, permission) => permission.terms.parcel == parcel)
}

// A find that has been given back waits for no place.
pub spec fn finds_on(state: State, parcel: Name) -> Finds {
  state.finds.contents()
    .filter((_, find) => { find.specimen.parcel == parcel and find.ended != :given_back })
}

pub spec fn is_dug_before(id: Text, find: Find, later_id: Text, later: Dig) -> Bool {
  find.dig is some(dig)
    and (dig.order < later.order or (dig.order == later.order and id < later_id))
}

// The plants that this one can't displace. A dug plant only waits for those that were dug before
// it.
pub spec fn ahead_of(finds: Finds, id: Text, dig: Dig?) -> Finds {
  finds.filter((other_id, other) => if dig is some(own) {
    is_dug_before(other_id, other, id, own)
  } else {
    true
  })
}

// A parcel's backings are lawful, and no plant goes without one while there's room for it.
pub spec fn is_settled(permissions: Permissions, finds: Finds) -> Bool {
  opaque
  is_lawful(permissions, finds) and every id: Text {
    if finds.get(id) is some(find) {
      match find.backing {
        some(backing) => may_take(find.dig, backing)
        none => has_no_room(permissions, ahead_of(finds, id, find.dig), find.specimen, find.dig)
      }
    }
  }
}

pub spec fn is_settled_on(state: State, parcel: Name) -> Bool {
  is_settled(permissions_on(state, parcel), finds_on(state, parcel))
}

pub spec fn are_all_settled(state: State) -> Bool {
  (every parcel: Name { is_settled_on(state, parcel) }) and every id: Text {
    if state.finds.row(id) is some(find) and find.ended == :given_back { find.backing is none }
  }
}

// Each plant that had a place has one still, unless it's gone or has been given back.
pub spec fn takes_no_place(was: State, now: State) -> Bool {
  every id: Text {
    if was.finds.row(id)?.backing is not none and now.finds.row(id) is some(find) {
      find.backing is not none or find.ended == :given_back
    }
  }
}

// These are just the finds that had a place and now have none.
pub spec fn are_put_out(was: State, now: State, ids: [Text]) -> Bool {
  every id: Text {
    ids.has(id) == (was.finds.row(id)?.backing is not none and now.finds.row(id)?.backing is none)
  }
}

// Any other plant that has lost its place is undug, and had it from the permission that this one
// was dug under.
pub spec fn admission_spares_others(was: State, now: State, admitted: Text) -> Bool {
  every id: Text {
    if id != admitted
        and was.finds.row(id) is some(find)
        and find.backing is some(backing)
        and now.finds.row(id)?.backing is none {
      find.dig is none and now.finds.row(admitted)?.dig?.permission == backing.permission
    }
  }
}

// Any other plant that has lost its place had it from the permission that this one was dug under.
// So if this one is undug, none has.
pub spec fn correction_spares_others(was: State, now: State, corrected: Text) -> Bool {
  every id: Text {
    if id != corrected
        and was.finds.row(id)?.backing is some(backing)
        and now.finds.row(id)?.backing is none {
      was.finds.row(corrected)?.dig?.permission == backing.permission
    }
  }
}
