// Putting right a species or a height that was mistyped.
import error
import format
import json { Json }
import server/http { Request, Response, SignedIn }
import server/saved_state { Tx }
import server/verbs { Verbs }
import ./backings
import ./names { Name, Words }
import ./parcels
import ./state { Correction, database, Find, manager_role, stamp, State }
import ./tags
import ./terms { Height, Specimen }
import ./views { PlantRecord }

pub fn add_routes(edit router: http.Router<Text>) {
  router.write("POST /tags/:code/correct", correct)
}

data NewDescription is Json { species: Name? = none, height_cm: Height? = none, reason: Words }
  where species is not none or height_cm is not none, "must have species or height_cm"

// `held` and `do_not_dig` have the live tags that have just become so.
data Corrected is Json {
  record: format.Flat<PlantRecord>,
  held: List<Text>,
  do_not_dig: List<Text>,
}

fn correct(caller: SignedIn<Text>, request: Request, code: Str, sent: NewDescription) -> Response {
  database.write(request, caller, (state, tx) => {
    (id, plant) = tags.bearer(state, code)
    if plant.parent is not none and state.plants.get(plant.origin)?.ended is none {
      fail error.conflict("only the plant that was found can be corrected", code: "is_cutting")
    }

    put_out = record_correction(edit state, tx, plant.origin, state.origin(plant), sent)
    http.json_of(200, Corrected {
      record: format.Flat(views.plant_record(state, id)),
      held: views.live_tags(state, put_out, :held),
      do_not_dig: views.live_tags(state, put_out, :do_not_dig),
    })
  })
}

spec fn with_description(find: Find, sent: NewDescription) -> Find? {
  species = sent.species else find.specimen.species
  height_cm = sent.height_cm else find.specimen.height_cm
  Find { ..find, specimen: Specimen { ..find.specimen, species, height_cm } }
}

// Returns the ids of the finds that have lost their places.
fn record_correction(
  edit state: State,
  tx: Tx,
  id: Text,
  find: Find,
  sent: NewDescription,
) -> List<Text> {
  proved require state.finds.row(id) == find
  claim if backings.are_all_settled(old state) { backings.are_all_settled(state) }
  claim if succeeds and backings.are_all_settled(old state) {
    backings.correction_spares_others(old state, state, id)
  }

  claim if succeeds { backings.are_put_out(old state, state, result) }

  // It's refused just if it's the crew's, and has left some find without its place.
  claim fails == (tx.role < manager_role and not backings.takes_no_place(old state, state))

  // The find has what was sent, and keeps what wasn't. Otherwise only the finds' backings change.
  claim every key: Text {
    before = if key == id { with_description(find, sent) } else { (old state).finds.row(key) }
    parcels.is_reassigned(before, state.finds.row(key))
  }

  // Sending what's already saved changes nothing, and otherwise the entry has the reason.
  claim if state.finds.row(id)?.specimen == find.specimen {
    succeeds and identical(state, old state)
  } else if succeeds {
    number = (old state).corrections.count_in(:under(id)) + 1
    state.corrections.row((id, number))?.reason == sent.reason
  } else {
    true
  }

  if find.ended is not none { panic("a find ends with its last plant") }
  was = find.specimen
  specimen = Specimen {
    ..was,
    species: sent.species else was.species,
    height_cm: sent.height_cm else was.height_cm,
  }

  if specimen == was { return [] }

  put_out = if tx.role >= manager_role {
    refit_for_manager(edit state, id, find, specimen)
  } else {
    refit_for_crew(edit state, id, find, specimen)
  }

  state.corrections.insert((id, state.corrections.count_under(id) + 1), Correction {
    species: was.species,
    height_cm: was.height_cm,
    reason: sent.reason,
    stamp: stamp(tx),
  })

  put_out
}

// A dug plant's permission makes way as it would if it had been amended.
fn refit_for_manager(edit state: State, id: Text, find: Find, specimen: Specimen) -> List<Text> {
  proved require state.finds.row(id) == find and find.ended is none
  proved require specimen.parcel == find.specimen.parcel
  claim if backings.are_all_settled(old state) {
    backings.correction_spares_others(old state, state, id)
  }

  disturbed: parcels.Disturbed = match find.dig {
    some(dig) => :backed_by(dig.permission)
    none => :plant(id)
  }

  state.finds.put(id, Find { ..find, specimen })
  proof backings.stays_settled(old state, state)
  spec step: parcels.Step = if find.dig is none { :undug_edited } else { :dig_corrected(id) }
  proof parcels.starts_from(old state, state, specimen.parcel, step, disturbed)
  parcels.settle(edit state, specimen.parcel, disturbed)
}

// The crew can't take a place away, even this plant's own. So this puts nobody out, or else it
// fails, and the change is dropped.
fn refit_for_crew(edit state: State, id: Text, find: Find, specimen: Specimen) -> List<Text> {
  proved require state.finds.row(id) == find and find.ended is none
  claim fails == (not backings.takes_no_place(old state, state))

  state.finds.put(id, Find { ..find, specimen })
  proof backings.stays_settled(old state, state)
  put_out = parcels.settle(edit state, specimen.parcel, :plant(id))
  if not put_out.is_empty() {
    prove put_out.has(put_out[0])
    fail error.conflict("that would leave this plant or another without its place", code: "no_room")
  }

  put_out
}
