// Fits plants into slots, each of which has room for some number of them. Plants and slots are just
// positions here.
//
// Plants take turns. If every slot that a plant fits is full, a breadth-first search looks for a
// chain of earlier plants that can each move over. So a plant that has a slot always keeps one, and
// as many are placed as could be.

pub data Matching {
  slot_of: List<Size?>,  // by plant

  // By slot: the first plant whose search reached it and failed. The slots that such a search
  // reaches are full, and none of their plants can move out, so they show why there's no room.
  jammed_by: List<Size?>,
}

// A plant is given its preferred slot if that fits and has room when its turn comes.
pub fn place_in_turn(
  capacities: [Size],
  preferred: [Size?],
  fits: fn(Size, Size) -> Bool,
) -> Matching {
  var board = Board {
    slots: capacities.map(room => Slot { room }),
    slot_of: List<Size?>.filled(preferred.size, none),
  }

  for plant, preference in preferred {
    if preference is some(slot) and board.slots[slot].room > 0 and fits(plant, slot) {
      board.move(plant, slot)
    } else {
      board.search(plant, fits)
    }
  }

  Matching { slot_of: board.slot_of, jammed_by: board.slots.map(slot => slot.jammed_by) }
}

type Board { slots: List<Slot>, slot_of: List<Size?> }

type Slot {
  room: Size,
  jammed_by: Size? = none,
  arrivals: List<Size> = [],  // every plant that was put here, even if it has since moved on

  // By other slot: how many of the arrivals have left, or don't fit there. No search looks at them
  // again.
  ruled_out: List<Size> = [],
}

fn Board.move(edit self, plant: Size, to: Size) {
  if @slot_of[plant] is some(from) { @slots[from].room += 1 }
  @slots[to].room -= 1
  @slots[to].arrivals.push(plant)
  @slot_of[plant] = to
}

// Returns a plant in `from` that also fits `to`.
fn Board.mover(edit self, from: Size, to: Size, fits: fn(Size, Size) -> Bool) -> Size? {
  slot_count = @slots.size
  edit slot = @slots[from]
  slot.ruled_out.grow_to(slot_count, 0)
  while slot.arrivals.get(slot.ruled_out[to]) is some(plant) {
    if @slot_of[plant] == from and fits(plant, to) { return plant }
    slot.ruled_out[to] += 1
  }

  none
}

// Places the newcomer, or else marks the slots that it reached as jammed.
fn Board.search(edit self, newcomer: Size, fits: fn(Size, Size) -> Bool) {
  var entering = List<Size?>.filled(@slots.size, none)  // by slot: the plant that would move in
  var reached = List<Size>(), unreached = List<Size>()
  for slot in 0..@slots.size {
    if @slots[slot].jammed_by is none { unreached.push(slot) }
  }

  // The first round starts from the newcomer, and each later one from a slot that has been reached.
  var from: Size? = none, rounds: Size = 0
  loop {
    for to in unreached {
      entering[to] = match from {
        none => if fits(newcomer, to) { newcomer } else { continue }
        some(slot) => @mover(slot, to, fits) else continue
      }

      if @slots[to].room > 0 { return @shift_into(to, entering) }
      reached.push(to)
    }

    unreached.retain(slot => entering[slot] is none)
    from = reached.get(rounds) else break
    rounds += 1
  }

  for slot in reached { @slots[slot].jammed_by = newcomer }
}

// Makes a chain's moves, from the slot that has room back to the newcomer.
fn Board.shift_into(edit self, open: Size, entering: [Size?]) {
  var next: Size? = open
  while next is some(to) {
    plant = entering[to] else panic("the search reached every slot of the chain")
    next = @slot_of[plant]
    @move(plant, to)
  }
}
