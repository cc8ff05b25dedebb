// A crew's report of the plants that it has found, each of which is tagged or refused.
part specs/reports

import json { Json }
import time
import server/http { Request, Response, SignedIn }
import server/saved_state { Tx }
import server/verbs { Verbs }
import ./backings
import ./days
import ./names { Name }
import ./parcels
import ./state { database, Find, Plant, stamp, State }
import ./tags
import ./terms { Height, Specimen }

pub fn add_routes(edit router: http.Router<Text>) { router.write("POST /finds", report) }

data Sighting is Json { species: Name, height_cm: Height }
type Sightings = List<Sighting> where 1 <= it.size <= 1_000, "must have 1 to 1,000 plants"
data Report is Json { parcel: Name, dig_on: time.Date? = none, plants: Sightings }

data Tagged { tag: Text, permission: Text }
type Outcome = tagged(Tagged) | refused
data Outcomes { plants: List<Outcome> }
Outcome is Json { tag = :member("outcome") }
Outcomes is Json

fn report(caller: SignedIn<Text>, request: Request, sent: Report) -> Response {
  database.write(request, caller, (state, tx) => {
    day = days.planned_day(tx, sent.dig_on)
    specimens = sent.plants.map(seen => {
      Specimen { parcel: sent.parcel, species: seen.species, height_cm: seen.height_cm, day }
    })

    http.json_of(200, Outcomes { plants: add_finds(edit state, edit tx, sent.parcel, specimens) })
  })
}

// Tags each plant that there's room for, in turn. Nothing is kept of the others.
fn add_finds(edit state: State, edit tx: Tx, parcel: Name, specimens: [Specimen]) -> List<Outcome> {
  proved require every specimen in specimens { specimen.parcel == parcel }
  claim if succeeds and backings.are_all_settled(old state) {
    backings.are_all_settled(state) and backings.takes_no_place(old state, state)
  }

  claim if succeeds {
    result.size == specimens.size
      and every at, outcome in result { is_right(outcome, specimens[at], state) }
  }

  claim if succeeds { has_new_tags(result, old state) }

  // A whole report is turned away only if the finds that it would keep pass the parcel's quota.
  claim if fails {
    parcels.find_count(state, parcel) > 10_000 and every id: Text {
      if (old state).finds.row(id) is none and state.finds.row(id) is some(find) {
        find.backing is not none
      }
    }
  }

  claim every key: Text {
    is_new_or_reassigned((old state).finds.row(key), state.finds.row(key))
  }

  claim every key: Text {
    if succeeds { is_kept_or_found(old state, state, key) }
  }

  ids = insert_finds(edit state, edit tx, specimens)
  proof backings.stays_settled(old state, state)
  proof parcels.starts_from(old state, state, parcel, :undug_edited, :nobody)
  _ = parcels.settle(edit state, parcel)

  prove if backings.are_all_settled(old state) {
    backings.are_all_settled(state) and backings.takes_no_place(old state, state)
  }

  spec settled = state
  outcomes = tag_or_drop(edit state, tx, ids)
  parcels.check_find_quota(state, parcel)
  prove every other: Name { backings.is_left_alone(settled, state, other) }
  proof backings.stays_settled(settled, state)
  prove every at, outcome in outcomes { is_right(outcome, specimens[at], state) } by {
    if outcome is :refused {
      backings.dropped_has_no_room(settled, state, parcel, ids[at], specimens[at])
    }
  }

  outcomes
}

// Adds a find with no backing for each specimen, and returns their ids.
fn insert_finds(edit state: State, edit tx: Tx, specimens: [Specimen]) -> List<Text> {
  claim identical(state, State { ..old state, finds: state.finds })
  claim result.size == specimens.size
  claim every at, id in result {
    is_fresh((old state).finds.row(id), state.finds.row(id), specimens[at])
  }

  claim every key: Text {
    result.has(key) or state.finds.row(key) == (old state).finds.row(key)
  }

  var ids = List<Text>()
  for specimen in specimens {
    invariant every key: Text {
      ids.has(key) or state.finds.row(key) == (old state).finds.row(key)
    }

    id = tx.new_id()
    state.finds.insert(id, Find { specimen, found: stamp(tx) })
    ids.push(id)
  }

  ids
}

// Gives a plant and a tag to each of these finds that has a backing, and removes the others.
fn tag_or_drop(edit state: State, tx: Tx, ids: [Text]) -> List<Outcome> {
  claim every key: Text { is_tagged_or_dropped(old state, state, key, ids.has(key)) }
  claim result.size == ids.size and every at, outcome in result { is_told(outcome, state, ids[at]) }
  claim has_new_tags(result, old state)

  var outcomes = List<Outcome>()
  for done, id in ids {
    invariant every key: Text {
      is_tagged_or_dropped(old state, state, key, ids[..done].has(key))
    }

    invariant every code: Text {
      if (old state).tags.row(code) is not none { state.tags.row(code) is not none }
    }

    invariant every outcome in outcomes {
      if outcome is :tagged(tagged) { state.tags.row(tagged.tag) is not none }
    }

    if state.finds.get(id)?.backing is some(backing) {
      tag = tags.issue(edit state, tx, id)
      state.plants.insert(id, Plant { origin: id, tag })
      outcomes.push(:tagged(Tagged { tag, permission: backing.permission }))
    } else {
      state.finds.remove(id)
      outcomes.push(:refused)
    }
  }

  outcomes
}
