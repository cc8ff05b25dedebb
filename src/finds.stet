// Plants that are still on the land.
import error
import json { Json }
import time
import server/http { Request, Response, SignedIn }
import server/saved_state { Tx }
import server/verbs { Verbs }
import ./backings
import ./names { Name }
import ./parcels
import ./state { database, Dig, Find, Plant, stamp, State, Status }
import ./tags
import ./terms { Height, Specimen }
import ./views { Family, Listing, PageSize }

pub fn add_routes(edit router: http.Router<Text>) {
  router.write("POST /finds", report)
  router.read("GET /finds", list)
  router.write("POST /tags/:code/reschedule", reschedule)
  router.write("POST /tags/:code/dig", dig)
  router.write("POST /tags/:code/release", release)
}

// Tucson is seven hours behind UTC all year.
fn day_in_tucson(at: Moment) -> time.Date { time.date(at - 7h) }

data Sighting is Json { species: Name, height_cm: Height }
type Sightings = List<Sighting> where 1 <= it.size <= 1_000, "must have 1 to 1,000 plants"
data Report is Json { parcel: Name, dig_on: time.Date? = none, plants: Sightings }

data Tagged { tag: Text, permission: Text }
type Outcome = tagged(Tagged) | refused
data Outcomes { plants: List<Outcome> }
Outcome is Json { tag = :member("outcome") }
Outcomes is Json

fn report(caller: SignedIn<Text>, request: Request, sent: Report) -> Response {
  database.write(request, caller, (state, tx) => {
    day = planned_day(tx, sent.dig_on)
    specimens = sent.plants.map(seen => {
      Specimen { parcel: sent.parcel, species: seen.species, height_cm: seen.height_cm, day }
    })

    http.json_of(200, Outcomes { plants: add_finds(edit state, edit tx, sent.parcel, specimens) })
  })
}

// A day in the past would let a permission that has ended issue tags.
fn planned_day(tx: Tx, wanted: time.Date?) -> time.Date {
  today = day_in_tucson(tx.now)
  day = wanted else today
  error.check(day >= today, "dig_on can't be in the past", code: "bad_day")
  day
}

spec fn is_new_or_reassigned(was: Find?, now: Find?) -> Bool {
  if was is none { now?.dig is none } else { parcels.is_reassigned(was, now) }
}

// A plant's row is new, and is the one that was found, just when there's a new find with its id.
spec fn is_kept_or_found(was: State, now: State, id: Text) -> Bool {
  if was.finds.row(id) is none and now.finds.row(id) is not none {
    is_found(was.plants.row(id), now.plants.row(id), id)
  } else {
    now.plants.row(id) == was.plants.row(id)
  }
}

spec fn is_found(was: Plant?, now: Plant?, id: Text) -> Bool {
  was is none and now is some(plant) and plant == Plant { origin: id, tag: plant.tag }
}

// A plant is refused only if no reassignment makes room for it. Otherwise the tag is on a find of
// that plant, which the permission backs.
spec fn is_right(outcome: Outcome, specimen: Specimen, state: State) -> Bool {
  match outcome {
    :refused => backings.has_no_room(
      backings.permissions_on(state, specimen.parcel),
      backings.finds_on(state, specimen.parcel),
      specimen,
      none,
    )
    :tagged(_) => any id: Text {
      state.finds.row(id)?.specimen == specimen and is_told(outcome, state, id)
    }
  }
}

// The outcome tells what's stored under this id.
spec fn is_told(outcome: Outcome, state: State, id: Text) -> Bool {
  match outcome {
    :refused => state.finds.row(id) is none
    :tagged(tagged) => state.plants.row(id)?.tag == tagged.tag
      and state.finds.row(id)?.backing?.permission == tagged.permission
  }
}

// No tag is handed out twice, even for two plants that are described alike.
spec fn has_new_tags(outcomes: [Outcome], was: State) -> Bool {
  every at, outcome in outcomes {
    if outcome is :tagged(tagged) {
      was.tags.row(tagged.tag) is none and every earlier in 0..at {
        not (outcomes[earlier] is :tagged(other) and other.tag == tagged.tag)
      }
    }
  }
}

// Tags each plant that there's room for, in turn. Nothing is kept of the others.
fn add_finds(edit state: State, edit tx: Tx, parcel: Name, specimens: [Specimen]) -> List<Outcome> {
  proved require every specimen in specimens { specimen.parcel == parcel }
  claim if succeeds and backings.are_all_settled(old state) {
    backings.are_all_settled(state) and backings.takes_no_place(old state, state)
  }

  claim if succeeds {
    result.size == specimens.size
      and every at, outcome in result { is_right(outcome, specimens[at], state) }
  }

  claim if succeeds { has_new_tags(result, old state) }

  // A whole report is turned away only if the finds that it would keep pass the parcel's quota.
  claim if fails {
    parcels.find_count(state, parcel) > 10_000 and every id: Text {
      if (old state).finds.row(id) is none and state.finds.row(id) is some(find) {
        find.backing is not none
      }
    }
  }

  claim every key: Text {
    is_new_or_reassigned((old state).finds.row(key), state.finds.row(key))
  }

  claim every key: Text {
    if succeeds { is_kept_or_found(old state, state, key) }
  }

  ids = insert_finds(edit state, edit tx, specimens)
  proof backings.stays_settled(old state, state)
  proof parcels.starts_from(old state, state, parcel, :added_or_removed)
  parcels.settle(edit state, parcel)

  spec settled = state
  outcomes = tag_or_drop(edit state, tx, ids)
  parcels.check_find_quota(state, parcel)
  proof backings.stays_settled(settled, state)
  prove every at, outcome in outcomes { is_right(outcome, specimens[at], state) } by {
    if outcome is :refused {
      backings.dropped_has_no_room(settled, state, parcel, ids[at], specimens[at])
    }
  }

  outcomes
}

spec fn is_fresh(was: Find?, now: Find?, specimen: Specimen) -> Bool {
  was is none and now is some(find) and find.specimen == specimen and find.status() == :do_not_dig
}

// Adds a find with no backing for each specimen, and returns their ids.
fn insert_finds(edit state: State, edit tx: Tx, specimens: [Specimen]) -> List<Text> {
  claim identical(state, State { ..old state, finds: state.finds })
  claim result.size == specimens.size
  claim every at, id in result {
    is_fresh((old state).finds.row(id), state.finds.row(id), specimens[at])
  }

  claim every key: Text {
    result.has(key) or state.finds.row(key) == (old state).finds.row(key)
  }

  var ids = List<Text>()
  for specimen in specimens {
    invariant every key: Text {
      ids.has(key) or state.finds.row(key) == (old state).finds.row(key)
    }

    id = tx.new_id()
    state.finds.insert(id, Find { specimen, found: stamp(tx) })
    ids.push(id)
  }

  ids
}

// What `tag_or_drop` has done to the rows with this id, given whether it was asked to.
spec fn is_tagged_or_dropped(was: State, now: State, id: Text, is_asked: Bool) -> Bool {
  is_backed = was.finds.row(id)?.backing is not none
  now.finds.row(id) == (if is_asked and not is_backed { none } else { was.finds.row(id) })
    and if is_asked and is_backed {
      is_found(was.plants.row(id), now.plants.row(id), id)
    } else {
      now.plants.row(id) == was.plants.row(id)
    }
}

// Gives a plant and a tag to each of these finds that has a backing, and removes the others.
fn tag_or_drop(edit state: State, tx: Tx, ids: [Text]) -> List<Outcome> {
  claim every key: Text { is_tagged_or_dropped(old state, state, key, ids.has(key)) }
  claim result.size == ids.size and every at, outcome in result { is_told(outcome, state, ids[at]) }
  claim has_new_tags(result, old state)

  var outcomes = List<Outcome>()
  for done, id in ids {
    invariant every key: Text {
      is_tagged_or_dropped(old state, state, key, ids[..done].has(key))
    }

    invariant every code: Text {
      if (old state).tags.row(code) is not none { state.tags.row(code) is not none }
    }

    invariant every outcome in outcomes {
      if outcome is :tagged(tagged) { state.tags.row(tagged.tag) is not none }
    }

    if state.finds.get(id)?.backing is some(backing) {
      tag = tags.issue(edit state, tx, id)
      state.plants.insert(id, Plant { origin: id, tag })
      outcomes.push(:tagged(Tagged { tag, permission: backing.permission }))
    } else {
      state.finds.remove(id)
      outcomes.push(:refused)
    }
  }

  outcomes
}

data Wanted is http.Query {
  parcel: Name,
  status: Status? = none,
  from: Text = "",
  limit: PageSize = 50,
}

fn list(_: SignedIn<Text>, request: Request, wanted: Wanted) -> Listing<Family> {
  database.read(request, state => {
    rows = state.finds.all_with_key(it => it.parcel, wanted.parcel.key)
    views.listing(rows.page(wanted.from, wanted.limit, (id, find) => {
      if wanted.status is some(status) and status != find.status() { return none }
      views.family(state, id, find)
    }))
  })
}

// Gives an undug plant a place for this day, and returns its permission. If there's none, this
// fails, so the change is dropped and the plant keeps what it had.
fn book_day(edit state: State, id: Str, find: Find, day: time.Date) -> Text {
  proved require state.finds.row(id) == find and find.dig is none
  claim if succeeds and backings.are_all_settled(old state) {
    backings.are_all_settled(state) and backings.takes_no_place(old state, state)
  }

  if day != find.specimen.day {
    state.finds.put(id, Find { ..find, specimen: Specimen { ..find.specimen, day } })
    proof backings.stays_settled(old state, state)
    proof parcels.starts_from(old state, state, find.specimen.parcel, :specimen_of(id))
    parcels.settle(edit state, find.specimen.parcel, :specimen_of(id))
  }

  state.finds.get(id)?.backing?.permission
    else fail error.conflict("no permission has room for this plant on that day", code: "no_room")
}

// Whether a dig on this day would be given a place.
pub fn has_room(state: State, id: Str, find: Find, day: time.Date) -> Bool {
  proved require state.finds.row(id) == find and find.dig is none

  var trial = copy state

  // allow(lost-edit): this is a dry run
  _ = book_day(edit trial, id, find, day) catch _ { return false }
  true
}

data NewDay is Json { dig_on: time.Date }

fn reschedule(caller: SignedIn<Text>, request: Request, code: Str, sent: NewDay) -> Response {
  database.write(request, caller, (state, tx) => {
    (id, plant, find) = tags.undug_bearer(state, code)
    _ = book_day(edit state, plant.origin, find, planned_day(tx, sent.dig_on))
    http.json_of(200, views.plant_record(state, id))
  })
}

// A crew that had no signal can give the day later.
pub fn day_of_dig(tx: Tx, find: Find, given: time.Date?) -> time.Date {
  today = day_in_tucson(tx.now)
  day = given else today
  error.check(
    day_in_tucson(find.found.at) <= day <= today,
    "dug_on has to be from the day of the find to today",
    code: "bad_day",
  )

  day
}

data Digging is Json { dug_on: time.Date? = none }

fn dig(caller: SignedIn<Text>, request: Request, code: Str, sent: Digging) -> Response {
  database.write(request, caller, (state, tx) => {
    (id, plant, find) = tags.undug_bearer(state, code)
    permission = book_day(edit state, plant.origin, find, day_of_dig(tx, find, sent.dug_on))
    record = Dig.new(edit tx, permission)
    spec booked = state
    _ = state.finds.update(plant.origin, stored => { stored.dig = record })
    proof backings.stays_settled(booked, state)
    http.json_of(200, views.plant_record(state, id))
  })
}

// Leaves a plant in the ground, and frees its place. Only its voided tags are kept.
fn release(caller: SignedIn<Text>, request: Request, code: Str) -> Response {
  database.write(request, caller, (state, tx) => {
    (id, plant, find) = tags.undug_bearer(state, code)
    tags.void(edit state, tx, plant.tag, :released)
    state.plants.remove(id)
    _ = state.corrections.remove_range(:under(plant.origin))
    spec kept = state
    state.finds.remove(plant.origin)
    proof backings.stays_settled(kept, state)
    proof parcels.starts_from(kept, state, find.specimen.parcel, :added_or_removed)
    parcels.settle(edit state, find.specimen.parcel)
    http.empty(204)
  })
}
