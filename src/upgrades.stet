// Rows as earlier releases saved them. They differ from today's only in how their names were keyed.
//
// If `names.key_of` changes, all of this has to follow:
// 1. Each saved record that has a `Name` needs a new version. Those are `Terms` and `Specimen` in
//    terms.stet, and `Correction` in state.stet. Copy each here, upgrade the copy by `rekeyed`, and
//    run `stet accept`. A buyer's name is saved as it was typed, so it needs nothing.
// 2. That can make two spellings one, and repairs.stet then gives their plants their turns at the
//    next start. It relies on names that matched still doing so.
// 3. repairs.tests starts on files that earlier releases wrote. Add the last release's to
//    test/older/.
import time
import server/store
import ./names { key_of, Name, single_spaced, Words }
import ./state { Correction, Stamp }
import ./terms { Allowance, Allowances, Height, Specimen, Terms }

// ## Rows whose names can have invisible characters

// A name that has nothing else becomes empty.
fn rekeyed(name: Name) -> Name { Name.saved(key_of(name.key)) }

pub data TermsV2 {
  landowner: Words,
  parcel: Name,
  first_day: time.Date,
  last_day: time.Date,
  allowances: Allowances,
} where first_day <= last_day, "first_day can't be after last_day"

pub TermsV2 is store.Row {
  version = 2
  fn upgrade(take old: TermsV1) -> TermsV2 { old.upgraded() }
}

pub fn TermsV2.upgraded(take self) -> Terms {
  Terms {
    landowner: @landowner,
    parcel: rekeyed(@parcel),
    first_day: @first_day,
    last_day: @last_day,
    allowances: @allowances.map(line => Allowance { ..line, species: rekeyed(line.species) }),
  }
}

pub data SpecimenV2 { parcel: Name, species: Name, height_cm: Height, day: time.Date }

pub SpecimenV2 is store.Row {
  version = 2
  fn upgrade(take old: SpecimenV1) -> SpecimenV2 { old.upgraded() }
}

pub fn SpecimenV2.upgraded(take self) -> Specimen {
  Specimen {
    parcel: rekeyed(@parcel),
    species: rekeyed(@species),
    height_cm: @height_cm,
    day: @day,
  }
}

pub data CorrectionV1 { species: Name, height_cm: Height, reason: Text, stamp: Stamp }
pub CorrectionV1 is store.Row

pub fn CorrectionV1.upgraded(take self) -> Correction {
  Correction { species: rekeyed(@species), height_cm: @height_cm, reason: @reason, stamp: @stamp }
}

// ## Rows whose names can also have spaces other than ASCII's

fn respaced(name: Name) -> Name { Name.saved(single_spaced(name.key)) }

data TermsV1 {
  landowner: Words,
  parcel: Name,
  first_day: time.Date,
  last_day: time.Date,
  allowances: Allowances,
} where first_day <= last_day, "first_day can't be after last_day"

pub TermsV1 is store.Row

fn TermsV1.upgraded(take self) -> TermsV2 {
  TermsV2 {
    landowner: @landowner,
    parcel: respaced(@parcel),
    first_day: @first_day,
    last_day: @last_day,
    allowances: @allowances.map(line => Allowance { ..line, species: respaced(line.species) }),
  }
}

data SpecimenV1 { parcel: Name, species: Name, height_cm: Height, day: time.Date }
pub SpecimenV1 is store.Row

fn SpecimenV1.upgraded(take self) -> SpecimenV2 {
  SpecimenV2 {
    parcel: respaced(@parcel),
    species: respaced(@species),
    height_cm: @height_cm,
    day: @day,
  }
}
