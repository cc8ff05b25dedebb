// Plants and cuttings that are gone for good.
import format
import json { Json }
import server/http { Request, Response, SignedIn }
import server/saved_state { Tx }
import server/verbs { Verbs }
import ./state { database, Ending, Find, Plant, State, VoidReason }
import ./tags
import ./views { PlantRecord }
import ./yard

pub fn add_routes(edit router: http.Router<Text>) { router.write("POST /tags/:code/end", end) }

data NewEnding is Json { reason: Ending }

// `cleared` has the live tags whose hold has just lifted.
data Ended is Json { record: format.Flat<PlantRecord>, cleared: List<Text> }

fn end(caller: SignedIn<Text>, request: Request, code: Str, sent: NewEnding) -> Response {
  database.write(request, caller, (state, tx) => {
    (id, plant) = yard.dug_bearer(state, code)
    record_ending(edit state, tx, id, plant, sent.reason)
    http.json_of(200, Ended { record: format.Flat(views.plant_record(state, id)), cleared: [] })
  })
}

table void_reason(ending: Ending) -> VoidReason { :died => :died }

// The find ends with the last of its plants.
fn record_ending(edit state: State, tx: Tx, id: Text, plant: Plant, reason: Ending) {
  tags.void(edit state, tx, plant.tag, void_reason(reason))
  state.plants.put(id, Plant { ..plant, ended: reason })

  ended = state.family_ending(plant.origin) else return
  state.finds.put(plant.origin, Find { ..state.origin(plant), ended })
}
