// Recording, amending and withdrawing landowners' permissions.
import error
import json { Json }
import server/http { Created, Reply, Request, Response, SignedIn, Staff }
import server/saved_state { Tx }
import server/verbs { Verbs }
import ./backings
import ./holds { Hold }
import ./names { Name, Words }
import ./parcels
import ./state { database, Permission, Revision, stamp, State }
import ./terms { Terms }
import ./views { Listing, PageSize, Paging, StampView }

pub fn add_routes(edit router: http.Router<Text>) {
  router.write("POST /permissions", create)
  router.read("GET /permissions", list)
  router.read("GET /permissions/:id", show)
  router.read("GET /permissions/:id/revisions", list_revisions)
  router.write("PUT /permissions/:id", amend)
  router.write("POST /permissions/:id/withdraw", withdraw)
  router.write("POST /permissions/:id/reinstate", reinstate)
}

// `backed` has the number of plants that each line backs, and `held` the number of finds on the
// permission's list of holds.
data PermissionView is Json {
  id: Text,
  revision: Int,
  is_withdrawn: Bool,
  terms: Terms,
  backed: List<Int>,
  held: Int,
}

fn view(state: State, id: Str) -> PermissionView {
  Permission { terms, is_withdrawn } = error.found(state.permissions.get(id))
  backed = List.filled_by(terms.allowances.size, line => state.backed_count(id, line))
  held = state.finds.count_by(it => it.held, id)
  PermissionView {
    id,
    revision: state.revisions.count_under(id),
    is_withdrawn,
    terms,
    backed,
    held,
  }
}

// Every version of a permission is saved here, and the plants that it could affect are assigned
// again. Returns the ids of the finds that have lost their places.
fn save(
  edit state: State,
  tx: Tx,
  id: Str,
  permission: Permission,
  take reason: Text?,
) -> List<Text> {
  claim if succeeds and backings.are_all_settled(old state) { backings.are_all_settled(state) }

  parcel = permission.terms.parcel
  earlier = state.permissions.get(id)
  state.permissions.put(id, permission)
  if not permission.is_withdrawn { parcels.check_line_quota(state, parcel) }

  number = state.revisions.count_under(id) + 1
  state.revisions.insert((id, number), Revision { permission, reason, stamp: stamp(tx) })

  proof backings.stays_settled(old state, state)
  var put_out = parcels.settle(edit state, parcel, :backed_by(id))
  if earlier is some(was) and was.terms.parcel != parcel {
    put_out.append(parcels.settle(edit state, was.terms.parcel, :backed_by(id)))
  }

  put_out
}

fn create(caller: Staff<Text>, request: Request, terms: Terms) -> Response {
  database.write(request, caller, (state, tx) => {
    id = tx.new_id()
    _ = save(edit state, tx, id, Permission { terms }, reason: none)
    Created(view(state, id)).respond()
  })
}

data Wanted is http.Query { parcel: Name? = none, from: Text = "", limit: PageSize = 50 }

fn list(_: SignedIn<Text>, request: Request, wanted: Wanted) -> Listing<PermissionView> {
  database.read(request, state => {
    views.listing(match wanted.parcel {
      none => state.permissions.all().page(wanted.from, wanted.limit, (id, _) => view(state, id))
      some(parcel) => state.permissions
        .all_with_key(it => it.parcel, parcel.key)
        .page(wanted.from, wanted.limit, (id, _) => view(state, id))
    })
  })
}

fn show(_: SignedIn<Text>, request: Request, id: Str) -> PermissionView {
  database.read(request, state => view(state, id))
}

data RevisionView is Json {
  revision: Int,
  is_withdrawn: Bool,
  terms: Terms,
  reason: Text?,
  stamp: StampView,
}

fn list_revisions(
  _: SignedIn<Text>,
  request: Request,
  id: Str,
  paging: Paging,
) -> Listing<RevisionView> {
  database.read(request, state => {
    if not state.permissions.has(id) { fail error.not_found() }
    views.listing(
      state.revisions.all().under(id).page(paging.from, paging.limit, ((_, revision), row) => {
        Permission { terms, is_withdrawn } = row.permission
        RevisionView {
          revision,
          is_withdrawn,
          terms,
          reason: row.reason,
          stamp: views.stamp_view(row.stamp),
        }
      })
    )
  })
}

// `holds` is the first page of the permission's holds. `do_not_dig` has the tags of the undug
// plants that have just lost their place.
data Revised is Json { permission: PermissionView, holds: Listing<Hold>, do_not_dig: List<Text> }

fn revise(edit state: State, tx: Tx, id: Str, permission: Permission, reason: Str) -> Response {
  put_out = save(edit state, tx, id, permission, reason)
  http.json_of(200, Revised {
    permission: view(state, id),
    holds: holds.under(state, id),
    do_not_dig: views.live_tags(state, put_out, :do_not_dig),
  })
}

// New terms for a permission. `revision` is the one that they replace, so that nobody undoes a
// change that they haven't seen.
data Amendment is Json { revision: Int, terms: Terms, reason: Words }

fn amend(caller: Staff<Text>, request: Request, id: Str, sent: Amendment) -> Response {
  database.write(request, caller, (state, tx) => {
    permission = error.found(state.permissions.get(id))
    if sent.revision != state.revisions.count_under(id) {
      fail error.conflict("that isn't this permission's latest revision", code: "stale_revision")
    }

    revise(edit state, tx, id, Permission { ..permission, terms: sent.terms }, sent.reason)
  })
}

data Reason is Json { reason: Words }

fn withdraw(caller: Staff<Text>, request: Request, id: Str, sent: Reason) -> Response {
  database.write(request, caller, (state, tx) => {
    permission = error.found(state.permissions.get(id))
    if permission.is_withdrawn {
      fail error.conflict("it's already withdrawn", code: "withdrawn")
    }

    revise(edit state, tx, id, Permission { ..permission, is_withdrawn: true }, sent.reason)
  })
}

fn reinstate(caller: Staff<Text>, request: Request, id: Str, sent: Reason) -> Response {
  database.write(request, caller, (state, tx) => {
    permission = error.found(state.permissions.get(id))
    if not permission.is_withdrawn {
      fail error.conflict("it isn't withdrawn", code: "not_withdrawn")
    }

    revise(edit state, tx, id, Permission { ..permission, is_withdrawn: false }, sent.reason)
  })
}
