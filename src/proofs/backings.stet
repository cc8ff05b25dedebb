// Lemmas about the words in backings.stet.
part of backings

pub proof fn a_part_is_no_larger(part: Finds, whole: Finds) {
  require every id: Text {
    if part.has(id) { whole.has(id) }
  }

  claim part.size() <= whole.size()

  pigeonhole(part.keys(), id => id, whole.keys())
}

proof fn fewer_are_lawful(permissions: Permissions, finds: Finds, same: Permissions, fewer: Finds) {
  require is_lawful(permissions, finds)
  require every id: Text { same.get(id) == permissions.get(id) }
  require every id: Text {
    if fewer.get(id) is some(find) and find.backing is not none {
      finds.get(id) is some(was) and was.backing == find.backing and was.specimen == find.specimen
    }
  }

  claim is_lawful(same, fewer)

  prove every backing: Backing { backed_by(fewer, backing).size() <= capacity(same, backing) } by {
    a_part_is_no_larger(backed_by(fewer, backing), backed_by(finds, backing))
  }
}

// Which changes need no call of `parcels.settle`.
pub proof fn stays_settled(was: State, now: State) {
  claim every parcel: Name {
    if is_left_alone(was, now, parcel) and is_settled_on(was, parcel) { is_settled_on(now, parcel) }
  } by {
    if is_left_alone(was, now, parcel) and is_settled_on(was, parcel) {
      fewer_are_lawful(
        permissions_on(was, parcel),
        finds_on(was, parcel),
        permissions_on(now, parcel),
        finds_on(now, parcel),
      )
    }
  }
}

// The parcel's permissions are as they were, and so are its finds, apart from harmless changes.
pub spec fn is_left_alone(was: State, now: State, parcel: Name) -> Bool {
  (every id: Text {
    before = was.permissions.row(id)
    after = now.permissions.row(id)
    before == after or (before?.terms.parcel != parcel and after?.terms.parcel != parcel)
  })
    and every id: Text {
      before = was.finds.row(id)
      after = now.finds.row(id)
      is_harmless(before, after)
        or (before?.specimen.parcel != parcel and after?.specimen.parcel != parcel)
    }
}

// A find with no backing can be dropped, and one that has a backing can be dug.
spec fn is_harmless(was: Find?, now: Find?) -> Bool {
  before = was else return now is none
  after = now else return before.backing is none
  after == before
    or (before.dig is none
      and before.backing is not none
      and after == Find { ..before, dig: after.dig })
}

// A line only covers plants on its own parcel, so it's enough to count them a parcel at a time.
pub proof fn parcels_add_up(state: State) {
  claim if are_all_settled(state) {
    is_lawful(state.permissions.contents(), state.finds.contents())
  }

  (permissions, finds) = (state.permissions.contents(), state.finds.contents())
  if are_all_settled(state) {
    prove every id: Text {
      if finds.get(id) is some(find) and find.backing is some(backing) {
        allows(permissions, backing, find.specimen)
      }
    } by {
      if finds.get(id) is some(find) {
        prove is_lawful(
          permissions_on(state, find.specimen.parcel),
          finds_on(state, find.specimen.parcel),
        )
      }
    }

    prove every backing: Backing {
      backed_by(finds, backing).size() <= capacity(permissions, backing)
    } by {
      if permissions.get(backing.permission) is some(permission) {
        parcel = permission.terms.parcel
        prove is_lawful(permissions_on(state, parcel), finds_on(state, parcel))
        a_part_is_no_larger(backed_by(finds, backing), backed_by(finds_on(state, parcel), backing))
      } else {
        a_part_is_no_larger(backed_by(finds, backing), SpecMap<Text, Find>())
      }
    }
  }
}
