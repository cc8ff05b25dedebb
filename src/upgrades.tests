import bytes

fn saved<T: store.Row>(row: T) -> List<u8> {
  var cell = List<u8>()
  bytes.write_row(row, edit cell)
  cell
}

test "a name that was saved with over 100 characters is still read" {
  name = Name.saved(key_of("İ" + "x".repeat(99)))
  day = time.Date.of(2027, 3, 2) else panic("that's a date")
  specimen = Specimen { parcel: name, species: name, height_cm: 40, day }
  terms = Terms {
    landowner: "Ruiz",
    parcel: name,
    first_day: day,
    last_day: day,
    allowances: [Allowance { species: name, count: 1 }],
  }

  expect bytes.read_row<Specimen>(saved(specimen)) == specimen
  expect bytes.read_row<Terms>(saved(terms)) == terms
}

test "a name that was saved with other spaces is read as the one that's typed now" {
  name = Name.saved("lot\u{a0} 7")
  day = time.Date.of(2027, 3, 2) else panic("that's a date")
  old_specimen = SpecimenV1 { parcel: name, species: name, height_cm: 40, day }
  old_terms = TermsV1 {
    landowner: "Ruiz",
    parcel: name,
    first_day: day,
    last_day: day,
    allowances: [Allowance { species: name, count: 1 }],
  }

  specimen = bytes.read_row<Specimen>(saved(old_specimen)) else panic("it can't be read")
  expect specimen.parcel == Name.read("Lot 7") and specimen.species == Name.read("Lot 7")
  expect bytes.read_row<Terms>(saved(old_terms))?.covers(0, specimen) == true
}
