// Leaving a tagged plant in the ground.
import server/http { Request, Response, SignedIn }
import server/verbs { Verbs }
import ./backings
import ./parcels
import ./state { database }
import ./tags

pub fn add_routes(edit router: http.Router<Text>) {
  router.write("POST /tags/:code/release", release)
}

// This frees the plant's place. Only its voided tags are kept.
fn release(caller: SignedIn<Text>, request: Request, code: Str) -> Response {
  database.write(request, caller, (state, tx) => {
    (id, plant, find) = tags.undug_bearer(state, code)
    tags.void(edit state, tx, plant.tag, :released)
    state.plants.remove(id)
    _ = state.corrections.remove_range(:under(plant.origin))
    spec kept = state
    state.finds.remove(plant.origin)
    proof backings.stays_settled(kept, state)
    proof parcels.starts_from(kept, state, find.specimen.parcel, :undug_edited, :nobody)
    _ = parcels.settle(edit state, find.specimen.parcel)
    http.empty(204)
  })
}
