// Recording landowners' permissions.
import error
import json { Json }
import server/http { Created, Reply, Request, Response, SignedIn, Staff }
import server/verbs { Verbs }
import ./parcels
import ./state { database, Permission, State }
import ./terms { Name, Terms }
import ./views { Listing, PageSize }

pub fn add_routes(edit router: http.Router<Text>) {
  router.write("POST /permissions", create)
  router.read("GET /permissions", list)
  router.read("GET /permissions/:id", show)
}

// `backed` has the number of plants that each line backs.
data PermissionView is Json { id: Text, terms: Terms, backed: List<Int> }

fn view(state: State, id: Str) -> PermissionView {
  Permission { terms } = error.found(state.permissions.get(id))
  backed = List.filled_by(terms.allowances.size, line => state.backed_count(id, line))
  PermissionView { id, terms, backed }
}

fn create(caller: Staff<Text>, request: Request, terms: Terms) -> Response {
  database.write(request, caller, (state, tx) => {
    id = tx.new_id()
    state.permissions.insert(id, Permission { terms })
    parcels.settle(edit state, terms.parcel)
    Created(view(state, id)).respond()
  })
}

data Wanted is http.Query { parcel: Name? = none, from: Text = "", limit: PageSize = 50 }

fn list(_: SignedIn<Text>, request: Request, wanted: Wanted) -> Listing<PermissionView> {
  database.read(request, state => {
    views.listing(match wanted.parcel {
      none => state.permissions.all().page(wanted.from, wanted.limit, (id, _) => view(state, id))
      some(parcel) => state.permissions
        .all_with_key(it => it.parcel, parcel.key)
        .page(wanted.from, wanted.limit, (id, _) => view(state, id))
    })
  })
}

fn show(_: SignedIn<Text>, request: Request, id: Str) -> PermissionView {
  database.read(request, state => view(state, id))
}
