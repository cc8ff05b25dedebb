// Decides which permission backs each plant. The search in matching.stet proposes an answer, and a
// proved check here decides whether it's used.
part proofs/allocation

import ./matching { Matching }
import ./terms { Specimen, Terms }

// One line of a permission.
pub data Slot { permission: Text, terms: Frozen<Terms>, line: Size, capacity: Size }

pub data Candidate {
  specimen: Specimen,
  dug_under: Text? = none,  // a permission's id
  preferred: Size? = none,  // the slot that it should stay in, unless that's needed
}

pub fn may_back(slot: Slot, plant: Candidate) -> Bool {
  // A dug plant is never backed by another permission.
  claim if result and plant.dug_under is some(id) { id == slot.permission }

  slot.terms.covers(slot.line, plant.specimen)
    and (plant.dug_under is none or plant.dug_under == slot.permission)
}

// Each plant that has a slot may be in it, and no slot has more plants than it allows.
pub spec fn is_lawful(slots: [Slot], plants: [Candidate], slot_of: [Size?]) -> Bool {
  slot_of.size == plants.size
    and (every p in 0..plants.size {
      if slot_of[p] is some(s) { s < slots.size and may_back(slots[s], plants[p]) }
    })
    and (every s in 0..slots.size { load(slot_of, s) <= slots[s].capacity })
}

pub spec fn load(slot_of: [Size?], slot: Int) -> Int {
  slot_of.count(it => it is some(s) and s == slot)
}

// Whether `other` has room for this plant, and for all of the plants before it that have a slot.
pub spec fn makes_room(other: [Size?], slot_of: [Size?], plant: Int) -> Bool {
  0 <= plant < other.size == slot_of.size and other[plant] is not none and every p in 0..plant {
    if slot_of[p] is not none { other[p] is not none }
  }
}

// A plant is left out only if no reassignment makes room for it.
pub spec fn is_fullest(slots: [Slot], plants: [Candidate], slot_of: [Size?]) -> Bool {
  slot_of.size == plants.size and every p in 0..plants.size {
    every other: List<Size?> {
      if slot_of[p] is none and is_lawful(slots, plants, other) {
        not makes_room(other, slot_of, p)
      }
    }
  }
}

// Returns each plant's slot, or none if it's left out. Where there isn't room for all, the plants
// that are earlier in the list come first.
pub fn allocate(slots: [Slot], plants: [Candidate]) -> List<Size?> {
  claim is_lawful(slots, plants, result)

  claim is_fullest(slots, plants, result)

  found = matching.place_in_turn(
    slots.map(slot => slot.capacity),
    plants.map(plant => plant.preferred),
    (p, s) => may_back(slots[s], plants[p]),
  )
  if not is_right(slots, plants, found) { panic("the search's answer failed its check") }
  prove every p in 0..plants.size {
    every other: List<Size?> {
      if found.slot_of[p] is none and is_lawful(slots, plants, other) {
        not makes_room(other, found.slot_of, p)
      }
    }
  } by {
    jams_leave_no_room(slots, plants, found, p, other)
  }

  found.slot_of
}

fn is_right(slots: [Slot], plants: [Candidate], found: Matching) -> Bool {
  claim if result {
    is_lawful(slots, plants, found.slot_of) and jams_are_real(slots, plants, found)
  }

  Matching { slot_of, jammed_by } = found
  if slot_of.size != plants.size or jammed_by.size != slots.size { return false }

  var loads = List.filled(slots.size, 0)
  for p, plant in plants {
    invariant every s in 0..slots.size { loads[s] == load(slot_of[..p], s) }
    invariant every q in 0..p { is_explained(slots, plants, found, q) }

    if slot_of[p] is some(s) {
      if s >= slots.size or not may_back(slots[s], plant) { return false }
      if jammed_by[s] is some(turn)
          and not (p < turn and is_shut_in(slots, jammed_by, plant, turn)) {
        return false
      }

      loads[s] += 1
    } else if not is_shut_in(slots, jammed_by, plant, p) {
      return false
    }
  }

  every s in 0..slots.size {
    if jammed_by[s] is none { loads[s] <= slots[s].capacity } else { loads[s] == slots[s].capacity }
  }
}

// Whether every slot that may back this plant was jammed by the end of that turn.
fn is_shut_in(slots: [Slot], jammed_by: [Size?], plant: Candidate, turn: Size) -> Bool {
  require jammed_by.size == slots.size
  claim result == shut_in(slots, jammed_by, plant, turn)

  every s in 0..slots.size {
    (jammed_by[s] is some(since) and since <= turn) or not may_back(slots[s], plant)
  }
}
