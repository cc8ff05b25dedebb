fn covers(parcel: Str, species: Str, height_cm: Height, day: Str) -> Bool {
  terms = json.decode<Terms>("""
    \{"landowner": "Ruiz", "parcel": "a", "first_day": "2027-03-02", "last_day": "2027-03-04",
    "allowances": [\{"species": "saguaro", "min_cm": 30, "max_cm": 60, "count": 1}]}
    """)
  terms.covers(0, Specimen {
    parcel: Name.saved(parcel),
    species: Name.saved(species),
    height_cm,
    day: time.Date.read(day) else panic("that's a date"),
  })
}

test "a permission covers its parcel and species, with both ends of its days and heights" {
  expect covers("a", "saguaro", each(30, 60), each("2027-03-02", "2027-03-04"))
  expect not covers("a", "saguaro", each(29, 61), "2027-03-03")
  expect not covers("a", "saguaro", 40, each("2027-03-01", "2027-03-05", "9999-03-03"))
  expect not covers("b", "saguaro", 40, "2027-03-03")
  expect not covers("a", "cholla", 40, "2027-03-03")
}
