import server/scenarios
import ./scenes {
  allowance, amended, corrected, dug, dug_up, grant, march, refusal, returned, saguaros, sightings,
  sold, status_of, try_find, with_owner, withdrawn,
}

// ## Keys

test "names that differ only in case or spacing are the same" {
  expect Name.read(" Carnegiea \t GIGANTEA ")?.key == "carnegiea gigantea"
  expect Name.read("  ") is none and Name.read("a".repeat(101)) is none
}

// Default_Ignorable_Code_Point, from Unicode's DerivedCoreProperties.txt.
fn is_ignorable(code: Int) -> Bool {
  code is 0xad | 0x34f | 0x61c | 0x115f..=0x1160 | 0x17b4..=0x17b5 | 0x180b..=0x180f
    or code is 0x200b..=0x200f | 0x202a..=0x202e | 0x2060..=0x206f | 0x3164 | 0xfe00..=0xfe0f
    or code is 0xfeff | 0xffa0 | 0xfff0..=0xfff8 | 0x1bca0..=0x1bca3 | 0x1d173..=0x1d17a
    or code is 0xe0000..=0xe0fff
}

test "a name ignores just the default ignorable characters, even between spaces or before an accent" {
  set_time_limit(2m)
  for code in 0..=0x10ffff {
    c = Char.of(u32(code)) else continue
    expect (key_of("a{c}b") == "ab") == is_ignorable(code)
    if not is_ignorable(code) { continue }

    expect key_of("{c} Jose{c}\u{301} {c} Ruiz {c}") == "josé ruiz"
    expect Name.read("{c}") is none and Name.read("{c} {c}") is none
  }
}

// A name is accepted unless it's blank, or too long as it's typed or shown. What's shown of it can
// be sent back, and is then the same name.
fn expect_to_come_back(typed: Str) {
  match Name.read(typed) {
    some(name) => expect Name.read(name.text()) == name
    none => expect typed.char_count() > 100 or not (1 <= key_of(typed).char_count() <= 100)
  }
}

test "a name can be sent back as it's shown, with any character at the limit of its length" {
  set_time_limit(2m)
  for code in 0..=0x10ffff {
    character = Char.of(u32(code)) else continue
    shown = key_of("{character}")
    if shown == "{character}" { continue }
    for padding in 96..=100 { expect_to_come_back("{character}" + "x".repeat(padding)) }
  }
}

// Characters that grow, shrink, join or change with their neighbors.
const odd_characters: List<Char> = [
  'İ', 'J', 'Σ', 'ẞ', 'e', ' ', '\u{a0}', '\u{301}', '\u{307}', '\u{30c}', '\u{323}', '\u{344}',
  '\u{958}', '\u{1100}', '\u{1161}', '\u{2000}', '\u{200b}', '\u{34f}', '\u{fb2c}',
]

test "a name can be sent back as it's shown, whatever its characters do to each other" {
  set_time_limit(2m)
  for first in odd_characters {
    for second in odd_characters {
      for third in odd_characters {
        for padding in 90..=97 {
          expect_to_come_back("x".repeat(padding) + "{first}{second}{third}")
        }
      }
    }
  }
}

// ## Names in requests

test "a parcel that's pasted with a no-break space is the same parcel" with scenarios {
  with_owner(olga => {
    id = grant(olga, march(saguaros(2)))
    tag = dug(olga, 40)
    _ = amended(olga, id, march(saguaros(2), parcel: "Lot\u{a0}7"))
    expect status_of(tag) == "clear"
    expect try_find(olga, 40) is not none
  })
}

test "a stray space in a buyer's name doesn't stop them from reselling" with scenarios {
  with_owner(olga => {
    _ = grant(olga, march(saguaros(1)))
    tag = dug(olga, 40)
    _ = sold(olga, tag, "Ana  Soto")
    expect refusal(sold(olga, tag, "Bo", seller: "AnaSoto")) == (409, "wrong_seller")
    expect sold(olga, tag, "Bo", seller: "Ana Soto").status() == 201
  })
}

test "parcels, species and sellers match, whatever spaces are in them or around them"
    with scenarios {
  spaces = List
    .filled_by(0x3001, at => u32(at))
    .filter_map(code => Char.of(code))
    .filter(c => c.is_space())
  with_owner(olga => {
    _ = grant(olga, march(allowance("Carnegiea gigantea", 100)))
    for space in spaces {
      for gap in ["{space}", "{space} {space}"] {
        (parcel, species) = ("{gap}Lot{gap}7{gap}", "{gap}Carnegiea{gap}gigantea{gap}")
        found = olga.post("/finds", sightings([40], species: species, parcel: parcel))
        expect found.text_at("plants.0.outcome") == "tagged"

        tag = found.text_at("plants.0.tag")
        expect dug_up(olga, tag).text_at("find.parcel") == "lot 7"
        _ = sold(olga, tag, "{gap}Ana{gap}Soto{gap}")
        expect sold(olga, tag, "Bo Li", seller: "Ana Soto").status() == 201
        expect sold(olga, tag, "Cy", seller: "{gap}Bo{gap}Li{gap}").status() == 201
      }
    }
  })
}

test "an invisible character hides no buyer's plant from a recall" with scenarios {
  unseen = each("\u{200b}", "\u{feff}", "\u{2060}", "\u{ad}", "\u{200e}")
  buyer = each("Ana Ruiz{unseen}", "Ana Ru{unseen}iz")
  with_owner(olga => {
    a = grant(olga, march(saguaros(1, 10, 100)))
    p = dug(olga, 54)
    expect sold(olga, p, buyer).text_at("plant.holder") == buyer

    revised = amended(olga, a, march(saguaros(1, 10, 100), parcel: "Lot 7{unseen}"))
    expect status_of(p) == "clear" and revised.text_at("permission.terms.parcel") == "lot 7"

    _ = withdrawn(olga, a)
    expect olga.get("/holds?holder=Ana+Ruiz").text_at("items.0.plants.0.tag") == p
    expect returned(olga, p, "Ana Ruiz").status() == 200
    expect olga.post("/finds", sightings([54], species: unseen)).status() == 400
  })
}

test "every name that's compared matches, whatever invisible characters either side has"
    with scenarios {
  set_time_limit(2m)
  ignorable = List
    .filled_by(0x110000, at => u32(at))
    .filter_map(code => Char.of(code))
    .filter(c => unicode.is_default_ignorable(c))
  with_owner(olga => {
    for chunk in ignorable.chunks(80) {
      // The two sides have different ones, in different places.
      unseen = chunk.map(c => "{c}")
      (one, other) = (unseen[..unseen.size / 2].join(""), unseen[unseen.size / 2..].join(""))
      parcel = "lot {Int(chunk[0])}"
      a = grant(olga, march(allowance("S{one}aguaro", 1), parcel: one + parcel))
      report = sightings([40], species: "sagu{other}aro", parcel: parcel + other)
      found = olga.post("/finds", report)
      expect found.text_at("plants.0.outcome") == "tagged"
      for list in ["finds", "permissions"] {
        query = "{one}{parcel}".percent_encode()
        expect olga.get("/{list}?parcel={query}").int_at("items.size") == 1
      }

      tag = found.text_at("plants.0.tag")
      record = dug_up(olga, tag)
      expect record.text_at("find.parcel") == parcel and record.text_at("find.species") == "saguaro"
      expect corrected(olga, tag, species: "saguaro{one}").json_at("corrections") == "[]"

      _ = sold(olga, tag, "Ana{one}")
      expect sold(olga, tag, "B{one}o", seller: "{other}Ana").text_at("plant.holder") == "B{one}o"
      _ = withdrawn(olga, a)
      holder = "Bo{other}".percent_encode()
      expect olga.get("/holds?holder={holder}").text_at("items.0.plants.0.tag") == tag
      expect returned(olga, tag, "Bo{other}").status() == 200
    }
  })
}

// One has it as its parcel, and the other as its species.
fn terms_that_name(name: Str) -> List<Text> {
  [march(saguaros(1), parcel: name), march(allowance(name, 1))]
}

test "a parcel or species that would be shown with over 100 characters is refused" with scenarios {
  // In lower case, İ is two characters.
  (too_long, longest) = ("İ" + "x".repeat(99), "İ" + "x".repeat(98))
  with_owner(olga => {
    for terms in terms_that_name(too_long) {
      expect olga.post("/permissions", terms).status() == 400
    }

    for terms in terms_that_name(longest) {
      created = olga.post("/permissions", terms)
      expect created.status() == 201

      shown = created.json_at("terms")
      expect amended(olga, created.text_at("id"), shown).json_at("permission.terms") == shown
    }

    for report in [sightings([40], parcel: too_long), sightings([40], species: too_long)] {
      expect olga.post("/finds", report).status() == 400
    }
  })
}
