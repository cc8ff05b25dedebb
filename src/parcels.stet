// Keeps the finds on a parcel assigned to its permissions.
part specs/parcels, proofs/parcels, proofs/places

import error
import ./allocation { Candidate, Slot }
import ./backings { Finds, Permissions }
import ./names { Name }
import ./state { Backing, Find, Permission, State }
import ./terms { Terms }

// Other writes wait while a parcel is settled, so these keep that short.
const max_finds = 10_000
const max_lines = 250

pub fn find_count(state: State, parcel: Name) -> Int {
  state.finds.count_by(it => it.parcel, parcel.key)
}

pub fn check_find_quota(state: State, parcel: Name) {
  claim fails == (find_count(state, parcel) > max_finds)

  if find_count(state, parcel) > max_finds {
    fail error.conflict("a parcel can have up to 10,000 finds", code: "too_many_finds")
  }
}

pub fn check_line_quota(state: State, parcel: Name) {
  if slots_on(state, parcel).size > max_lines {
    fail error.conflict("a parcel's permissions can have up to 250 lines", code: "too_many_lines")
  }
}

// The undug plants that give way to the others that have a place: none, one find, or all that one
// permission backs.
pub type Disturbed = nobody | plant(Text) | backed_by(Text)

// Where there isn't room for all, dug plants come first, in the order of their digs. An undug plant
// that has a place keeps it, unless it's disturbed. Among equals, the older find wins.
fn priority(id: Str, find: Find, disturbed: Disturbed) -> (Int, Str, Str) {
  if find.dig is some(dig) { return (0, dig.order, id) }

  is_disturbed = match disturbed {
    :nobody => false
    :plant(named) => id == named
    :backed_by(named) => find.backing?.permission == named
  }

  (if find.backing is none { 3 } else if is_disturbed { 2 } else { 1 }, "", id)
}

// Works out again which permission backs each find on the parcel. Call it after any change to the
// room that there is or the plants that need it. Returns the ids of the finds that it puts out of
// their places.
pub fn settle(edit state: State, parcel: Name, disturbed: Disturbed = :nobody) -> List<Text> {
  claim identical(state, State { ..old state, finds: state.finds })
  claim only_reassigns(old state, state, parcel)
  claim backings.is_settled_on(state, parcel)
  claim every other: Name {
    if backings.is_settled_on(old state, other) { backings.is_settled_on(state, other) }
  }

  // Who keeps a place depends on the step that the caller has taken, and cites by `starts_from`.
  claim keeps_the_spared(old state, state, parcel, disturbed)
  claim backings.are_put_out(old state, state, result)

  slots = slots_on(state, parcel)
  finds = finds_on(state, parcel, disturbed)
  plants = candidates(slots, finds)
  slot_of = allocation.allocate(slots, plants)
  save_backings(edit state, finds, slots, slot_of)

  spec permissions = backings.permissions_on(state, parcel)
  spec settled = backings.finds_on(state, parcel)
  spec run = Run { permissions, settled, finds, slots, plants, slot_of, disturbed }
  proof allocation_settles(run)
  proof every_step_spares(run, backings.finds_on(old state, parcel))
  proof backings.stays_settled(old state, state)

  put_out(finds, slot_of)
}

// The finds that had a place and have no slot. They're in the order of the lines that they were on,
// and then oldest first.
fn put_out(finds: [(Text, Find)], slot_of: [Size?]) -> List<Text> {
  proved require slot_of.size == finds.size
  claim every id: Text { result.has(id) == is_put_out(finds, slot_of, id, finds.size) }

  var lost = List<(Size, Text)>()
  for at, (id, find) in finds {
    invariant every key: Text {
      lost.any(it => it.1 == key) == is_put_out(finds, slot_of, key, at)
    }

    if slot_of[at] is none and find.backing is some(backing) { lost.push((backing.line, id)) }
  }

  lost.sort()
  lost.map(((_, id)) => id)
}

fn backing_in(slot: Slot) -> Backing { Backing { permission: slot.permission, line: slot.line } }

fn candidates(slots: [Slot], finds: [(Text, Find)]) -> List<Candidate> {
  claim stand_for(result, finds)

  positions = Map.of_pairs(List.filled_by(slots.size, at => (backing_in(slots[at]), Size(at))))
  finds.map(((_, find)) => Candidate {
    specimen: find.specimen,
    dug_under: find.dig?.permission,
    preferred: if find.backing is some(backing) { positions.get(backing) } else { none },
  })
}

// Gives each find the backing of its slot, or none.
fn save_backings(edit state: State, finds: [(Text, Find)], slots: [Slot], slot_of: [Size?]) {
  proved require slot_of.size == finds.size and finds.all_distinct(row => row.0)
  proved require every row in finds { state.finds.row(row.0) == row.1 }
  claim identical(state, State { ..old state, finds: state.finds })
  claim every at, row in finds { state.finds.row(row.0) == in_slot(row.1, slots, slot_of[at]) }
  claim every key: Text {
    lists(finds, key) or state.finds.row(key) == (old state).finds.row(key)
  }

  for done, slot in slot_of {
    invariant every at, row in finds {
      state.finds.row(row.0) == if at < done { in_slot(row.1, slots, slot_of[at]) } else { row.1 }
    }

    invariant every key: Text {
      lists(finds, key) or state.finds.row(key) == (old state).finds.row(key)
    }

    (id, find) = finds[done]
    backing = slot.map(chosen => backing_in(slots[chosen]))
    if backing != find.backing { state.finds.put(id, Find { ..find, backing }) }
  }
}

fn finds_on(state: State, parcel: Name, disturbed: Disturbed) -> List<(Text, Find)> {
  // It has each find on the parcel once, apart from those that were given back, and nothing else.
  claim result.all_distinct(row => row.0)
  claim every row in result {
    state.finds.row(row.0) == row.1
      and row.1.specimen.parcel == parcel
      and not row.1.is_given_back()
  }

  claim every id: Text {
    if backings.finds_on(state, parcel).has(id) { lists(result, id) }
  }

  // Dug plants are in the order of their digs, and a new find is behind every plant that's secure.
  claim is_in_order(result, disturbed)

  var finds = state.finds.all_with_key(it => it.parcel, parcel.key).to_list()
  finds.retain(((_, find)) => not find.is_given_back())
  prove every id: Text {
    if backings.finds_on(state, parcel).get(id) is some(find) { finds.has((id, find)) }
  }

  finds.sort_by(((id, find)) => priority(id, find, disturbed))
  finds
}

// The oldest permission comes first.
fn slots_on(state: State, parcel: Name) -> List<Slot> {
  claim are_the_lines(result, backings.permissions_on(state, parcel))

  spec permissions = backings.permissions_on(state, parcel)
  var slots = List<Slot>()
  for row in state.permissions.all_with_key(it => it.parcel, parcel.key) {
    invariant slots.all_distinct(slot => backing_in(slot))
    invariant every slot in slots {
      is_a_line(slot, permissions) and not _rest.rows_left().has(slot.permission)
    }

    invariant every backing: Backing {
      if is_in_force(permissions, backing) {
        has_slot(slots, backing) or _rest.rows_left().has(backing.permission)
      }
    }

    permission = row.value()
    if permission.is_withdrawn { continue }

    spec earlier = slots
    spec added = permission
    add_lines(edit slots, row.key(), Frozen.of(permission.terms))
    proof lines_are_added(earlier, slots, permissions, row.key(), added)
  }

  slots
}

fn add_lines(edit slots: List<Slot>, permission: Text, terms: Frozen<Terms>) {
  claim adds_lines(old slots, slots, permission, terms, terms.allowances.size)

  for line, allowance in terms.allowances {
    slots.push(Slot { permission, terms, line, capacity: allowance.count })
  }
}
