// Plants and cuttings that are gone for good.
import error
import format
import json { Json }
import server/http { Request, Response, SignedIn }
import server/saved_state { Tx }
import server/verbs { Verbs }
import ./backings
import ./parcels
import ./state { database, Ending, Find, manager_role, Plant, State, VoidReason }
import ./tags
import ./views { PlantRecord }

pub fn add_routes(edit router: http.Router<Text>) { router.write("POST /tags/:code/end", end) }

data NewEnding is Json { reason: Ending }

// `cleared` has the live tags whose hold has just lifted.
data Ended is Json { record: format.Flat<PlantRecord>, cleared: List<Text> }

fn end(caller: SignedIn<Text>, request: Request, code: Str, sent: NewEnding) -> Response {
  database.write(request, caller, (state, tx) => {
    is_given_back = sent.reason == :given_back
    if is_given_back and tx.role < manager_role {
      fail error.forbidden("only a manager can give a plant back")
    }

    (id, plant, _) = tags.dug_bearer(state, code)
    if is_given_back and plant.holder is not none {
      fail error.conflict("the yard doesn't have this plant", code: "not_in_yard")
    }

    cleared = record_ending(edit state, tx, id, plant, sent.reason)
    http.json_of(200, Ended { record: format.Flat(views.plant_record(state, id)), cleared })
  })
}

table void_reason(ending: Ending) -> VoidReason {
  :died       => :died
  :given_back => :given_back
}

// The find ends with the last of its plants. Returns the tags whose hold that lifts.
fn record_ending(edit state: State, tx: Tx, id: Text, plant: Plant, reason: Ending) -> List<Text> {
  proved require state.plants.row(id) == plant and plant.ended is none
  claim if backings.are_all_settled(old state) {
    backings.are_all_settled(state) and backings.takes_no_place(old state, state)
  }

  claim if (old state).has_whole_families() and (old state).finds_end_with_plants() {
    state.finds_end_with_plants()
  }

  tags.void(edit state, tx, plant.tag, void_reason(reason))
  state.plants.put(id, Plant { ..plant, ended: reason })

  find = state.origin(plant)
  if find.ended is not none { panic("a find ends with its last plant") }
  if find.backing is some(backing) and backing.permission != find.dig?.permission {
    panic("only its own permission backs a dug plant")
  }

  match state.family_ending(plant.origin) {
    none => {}
    some(:died) => state.finds.put(plant.origin, Find { ..find, ended: :died })
    some(:given_back) => return give_up_place(edit state, plant.origin, find)
  }

  proof backings.stays_settled(old state, state)
  []
}

// A dug plant only waits for its own permission's, so no other's holds can lift.
fn give_up_place(edit state: State, id: Text, find: Find) -> List<Text> {
  proved require state.finds.row(id) == find
  claim if backings.are_all_settled(old state) {
    backings.are_all_settled(state) and backings.takes_no_place(old state, state)
  }

  dig = find.dig else panic("only a dug plant ends")
  were_held = state.finds.all_with_key(it => it.held, dig.permission).keys()
  state.finds.put(id, Find { ..find, backing: none, ended: :given_back })
  proof backings.stays_settled(old state, state)
  proof parcels.starts_from(old state, state, find.specimen.parcel, :removed, :nobody)
  _ = parcels.settle(edit state, find.specimen.parcel)
  views.live_tags(state, were_held, :clear)
}
