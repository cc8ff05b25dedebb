// Lemmas about the words in backings.stet.
part of backings

pub proof fn a_part_is_no_larger(part: Finds, whole: Finds) {
  require every id: Text {
    if part.has(id) { whole.has(id) }
  }

  claim part.size() <= whole.size()
}

pub proof fn fewer_are_lawful(
  permissions: Permissions,
  finds: Finds,
  same: Permissions,
  fewer: Finds,
) {
  require is_lawful(permissions, finds)
  require every id: Text { same.get(id) == permissions.get(id) }
  require every id: Text {
    if fewer.get(id) is some(find) and find.backing is not none {
      finds.get(id) is some(was) and was.backing == find.backing and was.specimen == find.specimen
    }
  }

  claim is_lawful(same, fewer)

  prove every backing: Backing { backed_by(fewer, backing).size() <= capacity(same, backing) } by {
    a_part_is_no_larger(backed_by(fewer, backing), backed_by(finds, backing))
  }
}

// `more` has a place for each plant that has one in `placed`, and may have dug some of them.
pub spec fn places_all(more: Finds, placed: Finds) -> Bool {
  every id: Text {
    if placed.get(id) is some(find) and find.backing is not none {
      more.get(id) is some(now)
        and now.backing is not none
        and now.specimen == find.specimen
        and (find.dig is none or now.dig == find.dig)
    }
  }
}

pub proof fn more_leave_no_room(
  permissions: Permissions,
  placed: Finds,
  same: Permissions,
  more: Finds,
  plant: Specimen,
  dig: Dig?,
) {
  require has_no_room(permissions, placed, plant, dig), places_all(more, placed)
  require every id: Text { same.get(id) == permissions.get(id) }
  claim has_no_room(same, more, plant, dig)
}

proof fn harmless_changes_keep_it_settled(
  permissions: Permissions,
  was: Finds,
  same: Permissions,
  now: Finds,
) {
  require is_settled(permissions, was)
  require every id: Text { same.get(id) == permissions.get(id) }
  require every id: Text { is_harmless(was.get(id), now.get(id)) }
  claim is_settled(same, now)

  fewer_are_lawful(permissions, was, same, now)
  prove every id: Text {
    if now.get(id) is some(find) and find.backing is none {
      has_no_room(same, ahead_of(now, id, find.dig), find.specimen, find.dig)
    }
  } by {
    if now.get(id) is some(find) and find.backing is none {
      more_leave_no_room(
        permissions,
        ahead_of(was, id, find.dig),
        same,
        ahead_of(now, id, find.dig),
        find.specimen,
        find.dig,
      )
    }
  }
}

// Which changes need no call of `parcels.settle`.
pub proof fn stays_settled(was: State, now: State) {
  claim every parcel: Name {
    if is_left_alone(was, now, parcel) and is_settled_on(was, parcel) { is_settled_on(now, parcel) }
  } by {
    if is_left_alone(was, now, parcel) and is_settled_on(was, parcel) {
      harmless_changes_keep_it_settled(
        permissions_on(was, parcel),
        finds_on(was, parcel),
        permissions_on(now, parcel),
        finds_on(now, parcel),
      )
    }
  }
}

// There's still no room for a refused plant once its row has gone.
pub proof fn dropped_has_no_room(was: State, now: State, parcel: Name, id: Text, plant: Specimen) {
  require is_settled_on(was, parcel), is_left_alone(was, now, parcel), plant.parcel == parcel
  require was.finds.row(id) is some(find)
    and find.specimen == plant
    and find.status() == :do_not_dig
  claim has_no_room(permissions_on(now, parcel), finds_on(now, parcel), plant, none)

  prove finds_on(was, parcel).get(id) == was.finds.row(id)

  more_leave_no_room(
    permissions_on(was, parcel),
    ahead_of(finds_on(was, parcel), id, none),
    permissions_on(now, parcel),
    finds_on(now, parcel),
    plant,
    none,
  )
}

// The parcel's permissions are as they were, and so are its finds, apart from harmless changes.
pub spec fn is_left_alone(was: State, now: State, parcel: Name) -> Bool {
  (every id: Text {
    before = was.permissions.row(id)
    after = now.permissions.row(id)
    before == after or (before?.terms.parcel != parcel and after?.terms.parcel != parcel)
  })
    and every id: Text {
      before = was.finds.row(id)
      after = now.finds.row(id)
      is_harmless(before, after)
        or (before?.specimen.parcel != parcel and after?.specimen.parcel != parcel)
    }
}

// A find with no backing can be dropped, one that has a backing can be dug, and a dug one can die.
spec fn is_harmless(was: Find?, now: Find?) -> Bool {
  before = was else return now is none
  after = now else return before.backing is none
  after == before
    or (before.dig is none
      and before.backing is some(backing)
      and may_take(after.dig, backing)
      and after == Find { ..before, dig: after.dig })
    or (before.dig is not none
      and before.ended is none
      and after == Find { ..before, ended: :died })
}

// A plant that has a place has room, since the others could stay where they are.
pub proof fn own_place_is_room(permissions: Permissions, finds: Finds, id: Text, find: Find) {
  require is_settled(permissions, finds), finds.get(id) == find, find.backing is not none
  claim not has_no_room(permissions, finds.without(id), find.specimen, find.dig)

  others = finds.without(id)
  if find.backing is some(own) {
    fewer_are_lawful(permissions, finds, permissions, others)
    a_part_is_no_larger(backed_by(others, own), backed_by(finds, own).without(id))

    // So leaving the others where they are is a reassignment that makes room.
    prove keeps_places(others, others)
      and leaves_room(permissions, others, own, find.specimen, find.dig)
  }
}

// The dug plants that the named permission backs in `own`, and of the other plants, those that any
// other permission backs in `rest`.
pub spec fn mix(own: Finds, named: Text?, rest: Finds) -> Finds {
  dug = own.filter((_, find) => {
    find.dig is not none and find.backing is some(backing) and backing.permission == named
  })

  dug.union(rest.filter((id, find) => {
    not dug.has(id) and find.backing is some(backing) and backing.permission != named
  }))
}

// Each line has its plants from just one of the two, and no plant of a mix is without a place.
pub proof fn mix_is_settled(permissions: Permissions, own: Finds, named: Text?, rest: Finds) {
  require is_settled(permissions, own), is_settled(permissions, rest)
  claim is_settled(permissions, mix(own, named, rest))

  mixed = mix(own, named, rest)
  prove every backing: Backing {
    backed_by(mixed, backing).size() <= capacity(permissions, backing)
  } by {
    source = if backing.permission == named { own } else { rest }
    a_part_is_no_larger(backed_by(mixed, backing), backed_by(source, backing))
  }
}

// A line only covers plants on its own parcel, so it's enough to count them a parcel at a time.
pub proof fn parcels_add_up(state: State) {
  claim if are_all_settled(state) {
    is_lawful(state.permissions.contents(), state.finds.contents())
  }

  (permissions, finds) = (state.permissions.contents(), state.finds.contents())
  if are_all_settled(state) {
    prove every id: Text {
      if finds.get(id) is some(find) and find.backing is some(backing) {
        allows(permissions, backing, find.specimen)
      }
    }

    prove every backing: Backing {
      backed_by(finds, backing).size() <= capacity(permissions, backing)
    } by {
      if permissions.get(backing.permission) is some(permission) {
        parcel = permission.terms.parcel
        a_part_is_no_larger(backed_by(finds, backing), backed_by(finds_on(state, parcel), backing))
      }
    }
  }
}
