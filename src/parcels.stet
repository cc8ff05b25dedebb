// Keeps the finds on a parcel assigned to its permissions.
import error
import ./allocation { Candidate, Slot }
import ./state { Backing, Find, State }
import ./terms { Name }

// Other writes wait while a parcel is settled, so these keep that short.
const max_finds = 10_000
const max_lines = 250

// What has changed on a parcel.
pub type Change = added_or_removed | day_of(Text) | permission(Text)

// Where there isn't room for all, dug plants come first, in the order of their digs. An undug plant
// that has a place keeps it, unless the change was to that plant or its permission. Among equals,
// the older find wins.
fn priority(id: Str, find: Find, change: Change) -> (Int, Text) {
  if find.dig is some(dig) { return (0, dig.order) }

  is_disturbed = match change {
    :added_or_removed => false
    :day_of(changed) => id == changed
    :permission(changed) => find.backing?.permission == changed
  }

  (if find.backing is none { 3 } else if is_disturbed { 2 } else { 1 }, id)
}

// Works out again which permission backs each find on the parcel. Call it after any change to the
// room that there is or the plants that need it.
pub fn settle(edit state: State, parcel: Name, change: Change = :added_or_removed) {
  claim identical(state, State { ..old state, finds: state.finds })
  claim every key: Text {
    is_reassigned((old state).finds.row(key), state.finds.row(key))
  }

  if state.finds.count_by(it => it.parcel, parcel.key) > max_finds {
    fail error.conflict("a parcel can have up to 10,000 finds", code: "too_many_finds")
  }

  slots = slots_on(state, parcel)
  if slots.size > max_lines {
    fail error.conflict("a parcel's permissions can have up to 250 lines", code: "too_many_lines")
  }

  finds = finds_on(state, parcel, change)
  for at, backing in choose_backings(slots, finds) {
    invariant every key: Text {
      is_reassigned((old state).finds.row(key), state.finds.row(key))
    }

    (id, find) = finds[at]
    if backing != find.backing { state.finds.put(id, Find { ..find, backing }) }
  }
}

// Nothing but the backing has changed, and a dug plant hasn't gone to another permission.
pub spec fn is_reassigned(was: Find?, now: Find?) -> Bool {
  before = was else return now is none
  now is some(after)
    and after == Find { ..before, backing: after.backing }
    and (after.backing == before.backing or may_have(before, after.backing))
}

spec fn may_have(find: Find, backing: Backing?) -> Bool {
  if find.dig is some(dig) and backing is some(by) { by.permission == dig.permission } else { true }
}

// Returns a backing or none for each find.
fn choose_backings(slots: [Slot], finds: [(Text, Find)]) -> List<Backing?> {
  claim result.size == finds.size
  claim every at in 0..finds.size { may_have(finds[at].1, result[at]) }

  backings = slots.map(slot => Backing { permission: slot.permission, line: slot.line })
  positions = Map.of_pairs(List.filled_by(slots.size, at => (backings[at], Size(at))))
  candidates = finds.map(((_, find)) => Candidate {
    specimen: find.specimen,
    dug_under: find.dig?.permission,
    preferred: if find.backing is some(backing) { positions.get(backing) } else { none },
  })

  allocation.allocate(slots, candidates).map(slot => slot.map(chosen => backings[chosen]))
}

// They're in order of priority.
fn finds_on(state: State, parcel: Name, change: Change) -> List<(Text, Find)> {
  claim every row in result { state.finds.row(row.0) == row.1 }

  var finds = state.finds.all_with_key(it => it.parcel, parcel.key).to_list()
  finds.sort_by(((id, find)) => priority(id, find, change))
  finds
}

// The oldest permission comes first.
fn slots_on(state: State, parcel: Name) -> List<Slot> {
  var slots = List<Slot>()
  for row in state.permissions.all_with_key(it => it.parcel, parcel.key) {
    permission = row.value()
    if permission.is_withdrawn { continue }

    terms = Frozen.of(permission.terms)
    for line, allowance in terms.allowances {
      slots.push(Slot { permission: row.key(), terms, line, capacity: allowance.count })
    }
  }

  slots
}
