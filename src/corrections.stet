// Putting right a species or a height that was mistyped.
import error
import json { Json }
import server/http { Request, Response, SignedIn }
import server/saved_state { Tx }
import server/verbs { Verbs }
import ./backings
import ./parcels
import ./state { Correction, database, Find, stamp, State }
import ./tags
import ./terms { Height, Name, Specimen, Words }
import ./views

pub fn add_routes(edit router: http.Router<Text>) {
  router.write("POST /tags/:code/correct", correct)
}

data NewDescription is Json { species: Name? = none, height_cm: Height? = none, reason: Words }
  where species is not none or height_cm is not none, "must have species or height_cm"

fn correct(caller: SignedIn<Text>, request: Request, code: Str, sent: NewDescription) -> Response {
  database.write(request, caller, (state, tx) => {
    (id, plant) = tags.bearer(state, code)
    if plant.parent is not none {
      fail error.conflict("only the plant that was found can be corrected", code: "is_cutting")
    }

    redescribe(edit state, tx, plant.origin, state.origin(plant), sent)
    http.json_of(200, views.plant_record(state, id))
  })
}

// The crew can't take a place away, even this plant's own. If one would be lost, this fails, so the
// change is dropped.
fn redescribe(edit state: State, tx: Tx, id: Text, find: Find, sent: NewDescription) {
  proved require state.finds.row(id) == find
  claim if backings.are_all_settled(old state) { backings.are_all_settled(state) }

  // It's refused just if fitting the plant in again has left some find without its place.
  claim fails == not backings.takes_no_place(old state, state)

  // The find has what was sent, and keeps what wasn't.
  claim state.finds.row(id) is some(now)
    and now.specimen.species == (sent.species else find.specimen.species)
    and now.specimen.height_cm == (sent.height_cm else find.specimen.height_cm)

  // Sending what's already saved changes nothing, and otherwise the entry has the reason.
  claim if state.finds.row(id)?.specimen == find.specimen {
    succeeds and identical(state, old state)
  } else if succeeds {
    number = (old state).corrections.count_in(:under(id)) + 1
    state.corrections.row((id, number))?.reason == sent.reason
  } else {
    true
  }

  if find.ended is not none { panic("a find ends with its last plant") }
  was = find.specimen
  specimen = Specimen {
    ..was,
    species: sent.species else was.species,
    height_cm: sent.height_cm else was.height_cm,
  }

  if specimen == was { return }

  were_placed = placed_on(state, was.parcel)
  state.finds.put(id, Find { ..find, specimen })
  proof backings.stays_settled(old state, state)
  parcels.settle(edit state, was.parcel, :specimen_of(id))
  if were_placed.any(placed => state.finds.get(placed)?.backing is none) {
    fail error.conflict("that would leave this plant or another without its place", code: "no_room")
  }

  state.corrections.insert((id, state.corrections.count_under(id) + 1), Correction {
    species: was.species,
    height_cm: was.height_cm,
    reason: sent.reason,
    stamp: stamp(tx),
  })
}

// The ids of the parcel's finds that have a place.
fn placed_on(state: State, parcel: Name) -> List<Text> {
  claim every id: Text {
    result.has(id)
      == (state.finds.row(id) is some(find)
        and find.specimen.parcel == parcel
        and find.backing is not none)
  }

  ids = state.finds.all_with_key(it => it.parcel, parcel.key).keys()
  ids.filter(id => state.finds.get(id)?.backing is not none)
}
