// What a landowner's permission says, and which plants it covers.
import json { Json }
import time
import server/store
import ./names { Name, Words }
import ./upgrades

pub const max_height_cm = 3_000
pub type Height = Int where 1 <= it <= max_height_cm
pub type PlantCount = Int where 0 <= it <= 1_000_000

// One line of a permission, such as "12 saguaros from 30 to 120 cm". Both heights are included.
pub data Allowance is Json {
  species: Name,
  min_cm: Height = 1,
  max_cm: Height = max_height_cm,
  count: PlantCount,
} where min_cm <= max_cm, "min_cm can't be more than max_cm"

pub type Allowances = List<Allowance> where 1 <= it.size <= 100, "must have 1 to 100 lines"

// Both days are included.
pub data Terms is Json {
  landowner: Words,
  parcel: Name,
  first_day: time.Date,
  last_day: time.Date,
  allowances: Allowances,
} where first_day <= last_day, "first_day can't be after last_day"

pub Terms is store.Row {
  version = 3
  fn upgrade(take old: upgrades.TermsV2) -> Terms { old.upgraded() }
}

// What a permission has to cover. `day` is when the plant is to be dug, or when it was.
pub data Specimen { parcel: Name, species: Name, height_cm: Height, day: time.Date }

pub Specimen is store.Row {
  version = 3
  fn upgrade(take old: upgrades.SpecimenV2) -> Specimen { old.upgraded() }
}

// The spec's words: a permission covers a parcel, dates, and plants by species and height. Proofs
// use this and not `covers`, which both the search and the stored rule call, so keep the two apart.
pub spec fn Terms.has_line_for(self, line: Int, plant: Specimen) -> Bool {
  plant.parcel.key == @parcel.key
    and not (plant.day < @first_day or @last_day < plant.day)
    and 0 <= line < @allowances.size
    and plant.species.key == @allowances[line].species.key
    and not (plant.height_cm < @allowances[line].min_cm
      or @allowances[line].max_cm < plant.height_cm)
}

// `line` is a position in the allowances. This doesn't ask whether that line has room.
pub fn Terms.covers(self, line: Size, specimen: Specimen) -> Bool {
  claim result == @has_line_for(line, specimen)

  allowance = @allowances.get(line) else return false
  allowance.min_cm <= specimen.height_cm <= allowance.max_cm
    and @first_day <= specimen.day <= @last_day
    and allowance.species == specimen.species
    and @parcel == specimen.parcel
}
