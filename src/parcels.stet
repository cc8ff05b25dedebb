// Keeps the finds on a parcel assigned to its permissions.
import error
import ./allocation { Candidate, Slot }
import ./state { Backing, Find, State }
import ./terms { Name }

// Other writes wait while a parcel is settled, so these keep that short.
const max_finds = 10_000
const max_lines = 250

// What has changed on a parcel.
pub type Change = added_or_removed | day_of(Text) | permission(Text)

// Where there isn't room for all, dug plants come first, in the order of their digs. An undug plant
// that has a place keeps it, unless the change was to that plant or its permission. Among equals,
// the older find wins.
fn priority(id: Str, find: Find, change: Change) -> (Int, Text) {
  if find.dig is some(dig) { return (0, dig.order) }

  is_disturbed = match change {
    :added_or_removed => false
    :day_of(changed) => id == changed
    :permission(changed) => find.backing?.permission == changed
  }

  (if find.backing is none { 3 } else if is_disturbed { 2 } else { 1 }, id)
}

// Works out again which permission backs each find on the parcel. Call it after any change to the
// room that there is or the plants that need it.
pub fn settle(edit state: State, parcel: Name, change: Change = :added_or_removed) {
  if state.finds.count_by(it => it.parcel, parcel.key) > max_finds {
    fail error.conflict("a parcel can have up to 10,000 finds", code: "too_many_finds")
  }

  slots = slots_on(state, parcel)
  if slots.size > max_lines {
    fail error.conflict("a parcel's permissions can have up to 250 lines", code: "too_many_lines")
  }

  backings = slots.map(slot => Backing { permission: slot.permission, line: slot.line })
  positions = Map.of_pairs(List.filled_by(slots.size, at => (backings[at], Size(at))))

  var finds = state.finds.all_with_key(it => it.parcel, parcel.key).to_list()
  finds.sort_by(((id, find)) => priority(id, find, change))
  candidates = finds.map(((_, find)) => Candidate {
    specimen: find.specimen,
    dug_under: find.dig?.permission,
    preferred: if find.backing is some(backing) { positions.get(backing) } else { none },
  })

  for at, slot in allocation.allocate(slots, candidates) {
    (id, find) = finds[at]
    backing = slot.map(chosen => backings[chosen])
    if backing != find.backing {
      _ = state.finds.update(id, stored => { stored.backing = backing })
    }
  }
}

// The oldest permission comes first.
fn slots_on(state: State, parcel: Name) -> List<Slot> {
  var slots = List<Slot>()
  for row in state.permissions.all_with_key(it => it.parcel, parcel.key) {
    permission = row.value()
    if permission.is_withdrawn { continue }

    terms = Frozen.of(permission.terms)
    for line, allowance in terms.allowances {
      slots.push(Slot { permission: row.key(), terms, line, capacity: allowance.count })
    }
  }

  slots
}
