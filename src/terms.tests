import bytes
import server/store
import ./names { key_of }

fn saved_name(key: Str) -> Name { Name.read_saved(key) else panic("any key is read") }

fn covers(parcel: Str, species: Str, height_cm: Height, day: Str) -> Bool {
  terms = json.decode<Terms>("""
    \{"landowner": "Ruiz", "parcel": "a", "first_day": "2027-03-02", "last_day": "2027-03-04",
    "allowances": [\{"species": "saguaro", "min_cm": 30, "max_cm": 60, "count": 1}]}
    """)
  terms.covers(0, Specimen {
    parcel: saved_name(parcel),
    species: saved_name(species),
    height_cm,
    day: time.Date.read(day) else panic("that's a date"),
  })
}

test "a permission covers its parcel and species, with both ends of its days and heights" {
  expect covers("a", "saguaro", each(30, 60), each("2027-03-02", "2027-03-04"))
  expect not covers("a", "saguaro", each(29, 61), "2027-03-03")
  expect not covers("a", "saguaro", 40, each("2027-03-01", "2027-03-05", "9999-03-03"))
  expect not covers("b", "saguaro", 40, "2027-03-03")
  expect not covers("a", "cholla", 40, "2027-03-03")
}

fn saved<T: store.Row>(row: T) -> List<u8> {
  var cell = List<u8>()
  bytes.write_row(row, edit cell)
  cell
}

test "a name that was saved with over 100 characters is still read" {
  name = saved_name(key_of("İ" + "x".repeat(99)))
  day = time.Date.of(2027, 3, 2) else panic("that's a date")
  specimen = Specimen { parcel: name, species: name, height_cm: 40, day }
  terms = Terms {
    landowner: "Ruiz",
    parcel: name,
    first_day: day,
    last_day: day,
    allowances: [Allowance { species: name, count: 1 }],
  }

  expect bytes.read_row<Specimen>(saved(specimen)) == specimen
  expect bytes.read_row<Terms>(saved(terms)) == terms
}

test "a name that was saved with other spaces is read as the one that's typed now" {
  name = saved_name("lot\u{a0} 7")
  day = time.Date.of(2027, 3, 2) else panic("that's a date")
  old_specimen = SpecimenV1 { parcel: name, species: name, height_cm: 40, day }
  old_terms = TermsV1 {
    landowner: "Ruiz",
    parcel: name,
    first_day: day,
    last_day: day,
    allowances: [Allowance { species: name, count: 1 }],
  }

  specimen = bytes.read_row<Specimen>(saved(old_specimen)) else panic("it can't be read")
  expect specimen.parcel == Name.read("Lot 7") and specimen.species == Name.read("Lot 7")
  expect bytes.read_row<Terms>(saved(old_terms))?.covers(0, specimen) == true
}
