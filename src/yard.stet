// Plants that have been dug: their cuttings, sales and returns.
import error
import json { Json }
import server/http { Created, Reply, Request, Response, SignedIn }
import server/saved_state { Tx }
import server/verbs { Verbs }
import ./names { key_of, Words }
import ./state { database, Plant, Sale, stamp, State }
import ./tags
import ./views { PlantView }

pub fn add_routes(edit router: http.Router<Text>) {
  router.write("POST /tags/:code/cuttings", take_cuttings)
  router.write("POST /tags/:code/sell", sell)
  router.write("POST /tags/:code/return", take_back)
}

// A find is listed with all of its plants, so this limits the size of a reply.
const max_plants_per_find = 10_000

type CuttingCount = Int where 1 <= it <= 1_000
data Wanted is Json { count: CuttingCount = 1 }
data Cuttings is Json { plants: List<PlantView> }

fn take_cuttings(caller: SignedIn<Text>, request: Request, code: Str, wanted: Wanted) -> Response {
  database.write(request, caller, (state, tx) => {
    (parent_id, parent, _) = tags.dug_bearer(state, code)
    if state.plants.count_by(it => it.origin, parent.origin) > max_plants_per_find - wanted.count {
      fail error.conflict("one find can lead to up to 10,000 plants", code: "too_many_cuttings")
    }

    plants = add_cuttings(edit state, edit tx, parent_id, parent, wanted.count)
    Created(Cuttings { plants }).respond()
  })
}

// A plant's row is as it was, or else is a new cutting of this parent.
spec fn is_kept_or_cut(was: Plant?, now: Plant?, parent_id: Text, parent: Plant) -> Bool {
  now == was
    or (was is none
      and now is some(plant)
      and plant.origin == parent.origin
      and plant.parent == parent_id
      and plant.holder == parent.holder)
}

// A cutting shares its parent's find and doesn't copy it, so a hold reaches every generation at
// once.
fn add_cuttings(
  edit state: State,
  edit tx: Tx,
  parent_id: Text,
  parent: Plant,
  count: CuttingCount,
) -> List<PlantView> {
  claim every key: Text {
    is_kept_or_cut((old state).plants.row(key), state.plants.row(key), parent_id, parent)
  }

  var plants = List<PlantView>()
  for _ in 0..count {
    id = tx.new_id()
    cutting = Plant { ..parent, parent: parent_id, tag: tags.issue(edit state, tx, id) }
    state.plants.insert(id, cutting)
    plants.push(views.plant_view(id, cutting))
  }

  plants
}

// A resale names its seller. Otherwise a plant that two clerks both sold would look as if the first
// buyer had sold it on.
data NewSale is Json { seller: Words? = none, buyer: Words }

fn sell(caller: SignedIn<Text>, request: Request, code: Str, sent: NewSale) -> Response {
  database.write(request, caller, (state, tx) => {
    (id, plant, find) = tags.dug_bearer(state, code)
    if find.status() != :clear {
      fail error.conflict("this plant is held back from sale", code: "held")
    }

    if sent.seller.map(key_of) != plant.holder.map(key_of) {
      fail error.conflict("the seller doesn't have this plant", code: "wrong_seller")
    }

    hand_over(edit state, edit tx, id, plant, sent.buyer)
    Created(views.plant_record(state, id)).respond()
  })
}

data Return is Json { from: Words }

// A held plant can come back too. Its cuttings stay where they are.
fn take_back(caller: SignedIn<Text>, request: Request, code: Str, sent: Return) -> Response {
  database.write(request, caller, (state, tx) => {
    (id, plant, _) = tags.dug_bearer(state, code)
    if plant.holder.map(key_of) != key_of(sent.from) {
      fail error.conflict("that person doesn't have this plant", code: "wrong_holder")
    }

    hand_over(edit state, edit tx, id, plant, buyer: none)
    http.json_of(200, views.plant_record(state, id))
  })
}

// With no buyer, the plant goes to the yard.
fn hand_over(edit state: State, edit tx: Tx, id: Text, plant: Plant, buyer: Text?) {
  state.sales.insert((id, tx.new_id()), Sale { seller: plant.holder, buyer, stamp: stamp(tx) })
  state.plants.put(id, Plant { ..plant, holder: buyer })
}
