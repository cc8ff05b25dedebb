import json
import time
import ./names { Name }
import ./terms { Height }

fn slot(permission: Str, max_cm: Height) -> Slot {
  terms = json.decode<Terms>("""
    \{"landowner": "Ruiz", "parcel": "a", "first_day": "2027-03-01", "last_day": "2027-03-31",
    "allowances": [\{"species": "saguaro", "max_cm": {max_cm}, "count": 1}]}
    """)
  Slot { permission, terms: Frozen.of(terms), line: 0, capacity: 1 }
}

fn plant(height_cm: Height, take dug_under: Text? = none) -> Candidate {
  specimen = Specimen {
    parcel: Name.read("a") else panic("that's a name"),
    species: Name.read("saguaro") else panic("that's a name"),
    height_cm,
    day: time.Date.of(2027, 3, 2) else panic("that's a date"),
  }

  Candidate { specimen, dug_under }
}

test "an undug plant moves to make room, and a dug one doesn't" {
  slots = [slot("any", 500), slot("short", 50)]
  expect allocate(slots, [plant(40), plant(200)]) == [some(1), some(0)]
  expect allocate(slots, [plant(40, dug_under: "any"), plant(200)]) == [some(0), none]
}

fn passes(take slot_of: List<Size?>, take jammed_by: List<Size?>) -> Bool {
  slots = [slot("any", 500), slot("short", 50)]
  is_right(slots, [plant(40), plant(200)], Matching { slot_of, jammed_by })
}

test "the check rejects a crowded slot, a bad fit, a needless refusal and a jumped queue" {
  expect passes([1, 0], [none, none])
  expect not passes([0, 0], [none, none])
  expect not passes([0, 1], [none, none])
  expect not passes([0, none], [each<Size?>(none, 1), each<Size?>(none, 1)])
  expect not passes([none, 0], [0, 0])
}
