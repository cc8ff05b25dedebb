fn place(capacities: [Size], options: [List<Size>]) -> List<Size?> {
  place_in_turn(
    capacities,
    options.map(it => it.first()),
    (plant, slot) => options[plant].has(slot),
  ).slot_of
}

test "earlier plants move over, along a chain" {
  expect place([1, 1, 1], [[0, 1], [1, 2], [0]]) == [some(1), some(2), some(0)]
}

test "a plant never loses its place to a later one, and isn't moved without need" {
  expect place([1, 1], [[0], [0], [1]]) == [some(0), none, some(1)]
  expect place([1, 1], [[1, 0], [1, 0]]) == [some(1), some(0)]
  expect place([], [[]]) == [none] and place([0], [[0]]) == [none]
}

// Tries every way of placing these plants.
fn all_can_be_placed(take room: List<Size>, options: [List<Size>]) -> Bool {
  first = options.first() else return true
  first.any(slot => {
    if room[slot] == 0 { return false }
    var left = copy room
    left[slot] -= 1
    all_can_be_placed(left, options[1..])
  })
}

type Room = Size where it <= 2
type SlotNumber = Size where it < 5
type Options = List<SlotNumber> where it.size <= 3

test "a plant is left out just when no arrangement has room" (
  rooms: [Room; 5],
  plants: List<Options>,
) {
  capacities = rooms.map(room => Size(room))
  options = plants.map(slots => slots.map(slot => Size(slot)))
  slot_of = place(capacities, options)

  var accepted = List<List<Size>>()
  for plant, slots in options {
    expect (slot_of[plant] is not none) == all_can_be_placed(capacities, accepted + [slots])
    if slot_of[plant] is some(slot) {
      expect slots.has(slot)
      accepted.push(slots)
    }
  }

  for slot, capacity in capacities { expect slot_of.count(it => it == slot) <= capacity }
}
