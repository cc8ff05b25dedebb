// Putting right a species or a height that was mistyped.
import error
import format
import json { Json }
import server/http { Request, Response, SignedIn }
import server/saved_state { Tx }
import server/verbs { Verbs }
import ./backings
import ./names { Name, Words }
import ./parcels
import ./state { Correction, database, Find, manager_role, stamp, State }
import ./tags
import ./terms { Height, Specimen }
import ./views { PlantRecord }

pub fn add_routes(edit router: http.Router<Text>) {
  router.write("POST /tags/:code/correct", correct)
}

data NewDescription is Json { species: Name? = none, height_cm: Height? = none, reason: Words }
  where species is not none or height_cm is not none, "must have species or height_cm"

// `held` and `do_not_dig` have the live tags that have just become so.
data Corrected is Json {
  record: format.Flat<PlantRecord>,
  held: List<Text>,
  do_not_dig: List<Text>,
}

fn correct(caller: SignedIn<Text>, request: Request, code: Str, sent: NewDescription) -> Response {
  database.write(request, caller, (state, tx) => {
    (id, plant) = tags.bearer(state, code)
    if plant.parent is not none and state.plants.get(plant.origin)?.ended is none {
      fail error.conflict("only the plant that was found can be corrected", code: "is_cutting")
    }

    put_out = record_correction(edit state, tx, plant.origin, state.origin(plant), sent)
    http.json_of(200, Corrected {
      record: format.Flat(views.plant_record(state, id)),
      held: views.live_tags(state, put_out, :held),
      do_not_dig: views.live_tags(state, put_out, :do_not_dig),
    })
  })
}

// Returns the ids of the finds that have lost their places. The crew can't take one away, even this
// plant's own, so for them this fails instead, and the change is dropped.
fn record_correction(
  edit state: State,
  tx: Tx,
  id: Text,
  find: Find,
  sent: NewDescription,
) -> List<Text> {
  proved require state.finds.row(id) == find
  claim if backings.are_all_settled(old state) { backings.are_all_settled(state) }
  claim if succeeds and backings.are_all_settled(old state) {
    backings.correction_spares_others(old state, state, id)
  }

  claim if succeeds { backings.are_put_out(old state, state, result) }

  // It's refused just if it's the crew's, and has left some find without its place.
  claim fails == (tx.role < manager_role and not backings.takes_no_place(old state, state))

  // The find has what was sent, and keeps what wasn't.
  claim state.finds.row(id) is some(now)
    and now.specimen.species == (sent.species else find.specimen.species)
    and now.specimen.height_cm == (sent.height_cm else find.specimen.height_cm)

  // Sending what's already saved changes nothing, and otherwise the entry has the reason.
  claim if state.finds.row(id)?.specimen == find.specimen {
    succeeds and identical(state, old state)
  } else if succeeds {
    number = (old state).corrections.count_in(:under(id)) + 1
    state.corrections.row((id, number))?.reason == sent.reason
  } else {
    true
  }

  if find.ended is not none { panic("a find ends with its last plant") }
  was = find.specimen
  specimen = Specimen {
    ..was,
    species: sent.species else was.species,
    height_cm: sent.height_cm else was.height_cm,
  }

  if specimen == was { return [] }

  // For a manager, a dug plant's permission makes way as it would if it had been amended.
  is_manager = tx.role >= manager_role
  disturbed: parcels.Disturbed = if is_manager and find.dig is some(dig) {
    :backed_by(dig.permission)
  } else {
    :plant(id)
  }

  state.finds.put(id, Find { ..find, specimen })
  proof backings.stays_settled(old state, state)
  spec earlier = backings.finds_on(old state, was.parcel)
  prove if backings.are_all_settled(old state) {
    if disturbed is :backed_by(_) {
      parcels.follows(state, was.parcel, earlier, :dig_corrected(id), disturbed)
    } else {
      find.dig is not none or parcels.follows(state, was.parcel, earlier, :undug_edited, disturbed)
    }
  }

  put_out = parcels.settle(edit state, was.parcel, disturbed)
  if not is_manager and not put_out.is_empty() {
    fail error.conflict("that would leave this plant or another without its place", code: "no_room")
  }

  state.corrections.insert((id, state.corrections.count_under(id) + 1), Correction {
    species: was.species,
    height_cm: was.height_cm,
    reason: sent.reason,
    stamp: stamp(tx),
  })

  put_out
}
