// Issuing, checking and replacing tags.
part proofs/tags

import error
import json { Json }
import time
import server/http { Anyone, Created, Reply, Request, Response, SignedIn }
import server/saved_state { Tx }
import server/verbs { Verbs }
import ./names { Name }
import ./state { database, Find, Plant, stamp, State, Status, Tag, Voiding, VoidReason }
import ./views { PlantRecord }

pub fn add_routes(edit router: http.Router<Text>) {
  router.read("GET /tags/:code", check)
  router.read("GET /tags/:code/plant", show_plant)
  router.write("POST /tags/:code/replace", replace_tag)
}

// Crockford's base 32, which leaves out the letters that are easily misread.
const alphabet = "0123456789ABCDEFGHJKMNPQRSTVWXYZ"

// A code such as 7K3M-9QXD-2ATB, which can't be guessed.
fn random_code() -> Text {
  var code = ""
  for at in 0..12 {
    if at is 4 | 8 { code.push('-') }
    code.push(alphabet[Random.below(alphabet.size)])
  }

  code
}

// Returns a new tag's code, which the caller has to put on that plant.
pub fn issue(edit state: State, tx: Tx, plant: Str) -> Text {
  var code = random_code()
  while state.tags.has(code) { code = random_code() }
  number = state.tags.count_by(it => it.plant, plant)
  state.tags.insert(code, Tag { plant, number, issued: stamp(tx) })
  code
}

// Returns the code that someone meant, whatever case and dashes they typed.
fn code_from(typed: Str) -> Text {
  symbols =
    typed.upper_ascii().replace("-", "").replace("O", "0").replace("I", "1").replace("L", "1")
  if symbols.size != 12 or not symbols.is_ascii() { fail error.not_found() }
  "{symbols[..4]}-{symbols[4..8]}-{symbols[8..]}"
}

// Returns the id and the row of the plant that bears this tag. Everything that's done to a plant
// starts here, so nothing can be done with a voided tag.
pub fn bearer(state: State, typed: Str) -> (Text, Plant) {
  claim if succeeds {
    (id, plant) = result
    plant.tag == code_from(typed)
      and state.plants.row(id) == plant
      and plant.ended is none
      and state.tags.row(plant.tag) is some(tag)
      and tag.voided is none
      and tag.plant == id
  }

  code = code_from(typed)
  tag = error.found(state.tags.get(code))
  if tag.voided is not none {
    fail error.conflict("this tag has been voided", code: "void_tag")
  }

  plant = state.plants.get(tag.plant) else panic("a live tag is on a plant")
  if plant.tag != code { panic("a plant has one live tag") }
  if plant.ended is not none { panic("an ended plant has no live tag") }
  (tag.plant, plant)
}

// The same with its find, for a plant that has to be in the ground.
pub fn undug_bearer(state: State, typed: Str) -> (Text, Plant, Find) {
  (id, plant) = bearer(state, typed)
  find = state.origin(plant)
  if find.dig is not none {
    fail error.conflict("this plant has been dug", code: "already_dug")
  }

  (id, plant, find)
}

// The same, for a plant that has to be out of the ground.
pub fn dug_bearer(state: State, typed: Str) -> (Text, Plant, Find) {
  (id, plant) = bearer(state, typed)
  find = state.origin(plant)
  if find.dig is none {
    fail error.conflict("this plant hasn't been dug", code: "not_dug")
  }

  (id, plant, find)
}

pub fn void(edit state: State, tx: Tx, code: Str, reason: VoidReason) {
  _ = state.tags.update(code, tag => { tag.voided = Voiding { reason, stamp: stamp(tx) } })
}

// The reasons for voiding a tag after which the plant gets another.
table Mishap | voids_as: VoidReason {
  lost       | :lost
  damaged    | :damaged
  stolen     | :stolen
}

data Replacement is Json { reason: Mishap }

fn replace_tag(caller: SignedIn<Text>, request: Request, code: Str, sent: Replacement) -> Response {
  database.write(request, caller, (state, tx) => {
    (id, plant) = bearer(state, code)
    void(edit state, tx, plant.tag, sent.reason.voids_as)
    tag = issue(edit state, tx, id)
    state.plants.put(id, Plant { ..plant, tag })
    Created(views.plant_record(state, id)).respond()
  })
}

// What anyone who holds a tag may know. It names no landowner or parcel, and a voided tag doesn't
// lead to the one that replaced it.
data TagCheck is Json {
  tag: Text,
  is_live: Bool,
  status: Status? = none,
  species: Name? = none,
  dig_on: time.Date? = none,
}

// Keep the whole reply in `tag_check`, which proofs/tags.stet proves tells no more.
fn check(_: Anyone, request: Request, code: Str) -> TagCheck {
  database.read(request, state => tag_check(state, code))
}

fn tag_check(state: State, typed: Str) -> TagCheck {
  // A voided tag is never shown as live, or a held plant as clear.
  claim if succeeds {
    result.tag == code_from(typed) and match public_facts(state, result.tag) {
      :unknown => false
      :voided => not result.is_live and result.status is none
      :live(status, species, day) => result.is_live
        and result.status == status
        and result.species == species
        and result.dig_on == day
    }
  }

  code = code_from(typed)
  tag = error.found(state.tags.get(code))
  if tag.voided is not none { return TagCheck { tag: code, is_live: false } }

  (_, plant) = bearer(state, typed)
  find = state.origin(plant)
  TagCheck {
    tag: code,
    is_live: true,
    status: find.status(),
    species: find.specimen.species,
    dig_on: find.specimen.day,
  }
}

// This takes a voided tag too, so that the yard can trace one that turns up.
fn show_plant(_: SignedIn<Text>, request: Request, code: Str) -> PlantRecord {
  database.read(request, state => {
    views.plant_record(state, error.found(state.tags.get(code_from(code))).plant)
  })
}
