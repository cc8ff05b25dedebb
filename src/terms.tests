import bytes
import server/store

test "names that differ only in case or spacing are the same" {
  expect Name.read(" Carnegiea \t GIGANTEA ")?.key == "carnegiea gigantea"
  expect Name.read("  ") is none and Name.read("a".repeat(101)) is none
}

// Default_Ignorable_Code_Point, from Unicode's DerivedCoreProperties.txt.
fn is_ignorable(code: Int) -> Bool {
  code is 0xad | 0x34f | 0x61c | 0x115f..=0x1160 | 0x17b4..=0x17b5 | 0x180b..=0x180f
    or code is 0x200b..=0x200f | 0x202a..=0x202e | 0x2060..=0x206f | 0x3164 | 0xfe00..=0xfe0f
    or code is 0xfeff | 0xffa0 | 0xfff0..=0xfff8 | 0x1bca0..=0x1bca3 | 0x1d173..=0x1d17a
    or code is 0xe0000..=0xe0fff
}

test "a name ignores just the default ignorable characters, even between spaces or before an accent" {
  set_time_limit(2m)
  for code in 0..=0x10ffff {
    c = Char.of(u32(code)) else continue
    expect (key_of("a{c}b") == "ab") == is_ignorable(code)
    if not is_ignorable(code) { continue }

    expect key_of("{c} Jose{c}\u{301} {c} Ruiz {c}") == "josé ruiz"
    expect Name.read("{c}") is none and Name.read("{c} {c}") is none
  }
}

// A name is accepted unless it's blank, or too long as it's typed or shown. What's shown of it can
// be sent back, and is then the same name.
fn expect_to_come_back(typed: Str) {
  match Name.read(typed) {
    some(name) => expect Name.read(name.text()) == name
    none => expect typed.char_count() > 100 or not (1 <= key_of(typed).char_count() <= 100)
  }
}

test "a name can be sent back as it's shown, with any character at the limit of its length" {
  set_time_limit(2m)
  for code in 0..=0x10ffff {
    character = Char.of(u32(code)) else continue
    shown = key_of("{character}")
    if shown == "{character}" { continue }
    for padding in 96..=100 { expect_to_come_back("{character}" + "x".repeat(padding)) }
  }
}

// Characters that grow, shrink, join or change with their neighbors.
const odd_characters: List<Char> = [
  'İ', 'J', 'Σ', 'ẞ', 'e', ' ', '\u{a0}', '\u{301}', '\u{307}', '\u{30c}', '\u{323}', '\u{344}',
  '\u{958}', '\u{1100}', '\u{1161}', '\u{2000}', '\u{200b}', '\u{34f}', '\u{fb2c}',
]

test "a name can be sent back as it's shown, whatever its characters do to each other" {
  set_time_limit(2m)
  for first in odd_characters {
    for second in odd_characters {
      for third in odd_characters {
        for padding in 90..=97 {
          expect_to_come_back("x".repeat(padding) + "{first}{second}{third}")
        }
      }
    }
  }
}

fn covers(parcel: Str, species: Str, height_cm: Height, day: Str) -> Bool {
  terms = json.decode<Terms>("""
    \{"landowner": "Ruiz", "parcel": "a", "first_day": "2027-03-02", "last_day": "2027-03-04",
    "allowances": [\{"species": "saguaro", "min_cm": 30, "max_cm": 60, "count": 1}]}
    """)
  terms.covers(0, Specimen {
    parcel: Name { key: parcel },
    species: Name { key: species },
    height_cm,
    day: time.Date.read(day) else panic("that's a date"),
  })
}

test "a permission covers its parcel and species, with both ends of its days and heights" {
  expect covers("a", "saguaro", each(30, 60), each("2027-03-02", "2027-03-04"))
  expect not covers("a", "saguaro", each(29, 61), "2027-03-03")
  expect not covers("a", "saguaro", 40, each("2027-03-01", "2027-03-05", "9999-03-03"))
  expect not covers("b", "saguaro", 40, "2027-03-03")
  expect not covers("a", "cholla", 40, "2027-03-03")
}

fn saved<T: store.Row>(row: T) -> List<u8> {
  var cell = List<u8>()
  bytes.write_row(row, edit cell)
  cell
}

test "a name that was saved with over 100 characters is still read" {
  name = Name { key: key_of("İ" + "x".repeat(99)) }
  day = time.Date.of(2027, 3, 2) else panic("that's a date")
  specimen = Specimen { parcel: name, species: name, height_cm: 40, day }
  terms = Terms {
    landowner: "Ruiz",
    parcel: name,
    first_day: day,
    last_day: day,
    allowances: [Allowance { species: name, count: 1 }],
  }

  expect bytes.read_row<Specimen>(saved(specimen)) == specimen
  expect bytes.read_row<Terms>(saved(terms)) == terms
}

test "a name that was saved with other spaces is read as the one that's typed now" {
  name = Name { key: "lot\u{a0} 7" }
  day = time.Date.of(2027, 3, 2) else panic("that's a date")
  old_specimen = SpecimenV1 { parcel: name, species: name, height_cm: 40, day }
  old_terms = TermsV1 {
    landowner: "Ruiz",
    parcel: name,
    first_day: day,
    last_day: day,
    allowances: [Allowance { species: name, count: 1 }],
  }

  specimen = bytes.read_row<Specimen>(saved(old_specimen)) else panic("it can't be read")
  expect specimen.parcel == Name.read("Lot 7") and specimen.species == Name.read("Lot 7")
  expect bytes.read_row<Terms>(saved(old_terms))?.covers(0, specimen) == true
}
