// Plants that are still on the land.
import error
import json { Json }
import time
import server/http { Request, Response, SignedIn }
import server/saved_state { Tx }
import server/verbs { Verbs }
import ./parcels
import ./state { database, Find, Plant, stamp, State }
import ./tags
import ./terms { Height, Name, Specimen }
import ./views { Family, Listing, PageSize }

pub fn add_routes(edit router: http.Router<Text>) {
  router.write("POST /finds", report)
  router.read("GET /finds", list)
}

// Tucson is seven hours behind UTC all year.
fn day_in_tucson(at: Moment) -> time.Date { time.date(at - 7h) }

data Sighting is Json { species: Name, height_cm: Height }
type Sightings = List<Sighting> where 1 <= it.size <= 1_000, "must have 1 to 1,000 plants"
data Report is Json { parcel: Name, dig_on: time.Date? = none, plants: Sightings }

data Tagged { tag: Text, permission: Text }
type Outcome = tagged(Tagged) | refused
data Outcomes { plants: List<Outcome> }
Outcome is Json { tag = :member("outcome") }
Outcomes is Json

fn report(caller: SignedIn<Text>, request: Request, sent: Report) -> Response {
  database.write(request, caller, (state, tx) => {
    day = planned_day(tx, sent.dig_on)
    specimens = sent.plants.map(seen => {
      Specimen { parcel: sent.parcel, species: seen.species, height_cm: seen.height_cm, day }
    })

    http.json_of(200, Outcomes { plants: add_finds(edit state, edit tx, sent.parcel, specimens) })
  })
}

// A day in the past would let a permission that has ended issue tags.
fn planned_day(tx: Tx, wanted: time.Date?) -> time.Date {
  today = day_in_tucson(tx.now)
  day = wanted else today
  error.check(day >= today, "dig_on can't be in the past", code: "bad_day")
  day
}

// Tags each plant that there's room for, in turn. Nothing is kept of the others.
fn add_finds(edit state: State, edit tx: Tx, parcel: Name, specimens: [Specimen]) -> List<Outcome> {
  var ids = List<Text>()
  for specimen in specimens {
    id = tx.new_id()
    state.finds.insert(id, Find { specimen, found: stamp(tx) })
    ids.push(id)
  }

  parcels.settle(edit state, parcel)

  var outcomes = List<Outcome>()
  for id in ids {
    if state.finds.get(id)?.backing is some(backing) {
      tag = tags.issue(edit state, tx, id)
      state.plants.insert(id, Plant { origin: id, tag })
      outcomes.push(:tagged(Tagged { tag, permission: backing.permission }))
    } else {
      state.finds.remove(id)
      outcomes.push(:refused)
    }
  }

  outcomes
}

data Wanted is http.Query { parcel: Name, from: Text = "", limit: PageSize = 50 }

fn list(_: SignedIn<Text>, request: Request, wanted: Wanted) -> Listing<Family> {
  database.read(request, state => {
    rows = state.finds.all_with_key(it => it.parcel, wanted.parcel.key)
    views.listing(rows.page(wanted.from, wanted.limit, (id, find) => views.family(state, id, find)))
  })
}
