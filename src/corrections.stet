// Putting right a species or a height that was mistyped.
import error
import json { Json }
import server/http { Request, Response, SignedIn }
import server/saved_state { Tx }
import server/verbs { Verbs }
import ./parcels
import ./state { Correction, database, Find, stamp, State }
import ./tags
import ./terms { Height, Name, Specimen, Words }
import ./views

pub fn add_routes(edit router: http.Router<Text>) {
  router.write("POST /tags/:code/correct", correct)
}

data NewDescription is Json { species: Name? = none, height_cm: Height? = none, reason: Words }
  where species is not none or height_cm is not none, "must have species or height_cm"

fn correct(caller: SignedIn<Text>, request: Request, code: Str, sent: NewDescription) -> Response {
  database.write(request, caller, (state, tx) => {
    (id, plant) = tags.bearer(state, code)
    if plant.parent is not none {
      fail error.conflict("only the plant that was found can be corrected", code: "is_cutting")
    }

    redescribe(edit state, tx, plant.origin, state.origin(plant), sent)
    http.json_of(200, views.plant_record(state, id))
  })
}

// The crew can't take a place away, even this plant's own. If one would be lost, this fails, so the
// change is dropped.
fn redescribe(edit state: State, tx: Tx, id: Text, find: Find, sent: NewDescription) {
  was = find.specimen
  specimen = Specimen {
    ..was,
    species: sent.species else was.species,
    height_cm: sent.height_cm else was.height_cm,
  }

  if specimen == was { return }

  earlier = copy state.finds
  state.finds.put(id, Find { ..find, specimen })
  parcels.settle(edit state, was.parcel, :specimen_of(id))
  keeps_places = state.finds.all_changes(earlier, (_, before, now) => {
    before?.backing is none or now?.backing is not none
  })

  if not keeps_places {
    fail error.conflict("that would leave this plant or another without its place", code: "no_room")
  }

  state.corrections.insert((id, state.corrections.count_under(id) + 1), Correction {
    species: was.species,
    height_cm: was.height_cm,
    reason: sent.reason,
    stamp: stamp(tx),
  })
}
