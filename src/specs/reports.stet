// The words in which reports.stet states its claims. None of it runs.
part of reports

spec fn is_new_or_reassigned(was: Find?, now: Find?) -> Bool {
  if was is none { now?.dig is none } else { parcels.is_reassigned(was, now) }
}

// A plant's row is new, and is the one that was found, just when there's a new find with its id.
spec fn is_kept_or_found(was: State, now: State, id: Text) -> Bool {
  if was.finds.row(id) is none and now.finds.row(id) is not none {
    is_found(was.plants.row(id), now.plants.row(id), id)
  } else {
    now.plants.row(id) == was.plants.row(id)
  }
}

spec fn is_found(was: Plant?, now: Plant?, id: Text) -> Bool {
  was is none and now is some(plant) and plant == Plant { origin: id, tag: plant.tag }
}

// A plant is refused only if no reassignment makes room for it. Otherwise the tag is on a find of
// that plant, which the permission backs.
spec fn is_right(outcome: Outcome, specimen: Specimen, state: State) -> Bool {
  match outcome {
    :refused => backings.has_no_room(
      backings.permissions_on(state, specimen.parcel),
      backings.finds_on(state, specimen.parcel),
      specimen,
      none,
    )
    :tagged(_) => any id: Text {
      state.finds.row(id)?.specimen == specimen and is_told(outcome, state, id)
    }
  }
}

// The outcome tells what's stored under this id.
spec fn is_told(outcome: Outcome, state: State, id: Text) -> Bool {
  match outcome {
    :refused => state.finds.row(id) is none
    :tagged(tagged) => state.plants.row(id)?.tag == tagged.tag
      and state.finds.row(id)?.backing?.permission == tagged.permission
  }
}

// No tag is handed out twice, even for two plants that are described alike.
spec fn has_new_tags(outcomes: [Outcome], was: State) -> Bool {
  every at, outcome in outcomes {
    if outcome is :tagged(tagged) {
      was.tags.row(tagged.tag) is none and every earlier in 0..at {
        not (outcomes[earlier] is :tagged(other) and other.tag == tagged.tag)
      }
    }
  }
}

spec fn is_fresh(was: Find?, now: Find?, specimen: Specimen) -> Bool {
  was is none and now is some(find) and find.specimen == specimen and find.status() == :do_not_dig
}

// What `tag_or_drop` has done to the rows with this id, given whether it was asked to.
spec fn is_tagged_or_dropped(was: State, now: State, id: Text, is_asked: Bool) -> Bool {
  is_backed = was.finds.row(id)?.backing is not none
  now.finds.row(id) == (if is_asked and not is_backed { none } else { was.finds.row(id) })
    and if is_asked and is_backed {
      is_found(was.plants.row(id), now.plants.row(id), id)
    } else {
      now.plants.row(id) == was.plants.row(id)
    }
}
