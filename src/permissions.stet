// Recording landowners' permissions.
import json { Json }
import server/http { Created, Reply, Request, Response, Staff }
import server/verbs { Verbs }
import ./parcels
import ./state { database, Permission }
import ./terms { Terms }

pub fn add_routes(edit router: http.Router<Text>) { router.write("POST /permissions", create) }

data PermissionView is Json { id: Text, terms: Terms }

fn create(caller: Staff<Text>, request: Request, terms: Terms) -> Response {
  database.write(request, caller, (state, tx) => {
    id = tx.new_id()
    state.permissions.insert(id, Permission { terms })
    parcels.settle(edit state, terms.parcel)
    Created(PermissionView { id, terms }).respond()
  })
}
