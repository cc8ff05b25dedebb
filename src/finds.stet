// The list of a parcel's finds.
import server/http { Request, SignedIn }
import server/verbs { Verbs }
import ./names { Name }
import ./state { database, Status }
import ./views { Family, Listing, PageSize }

pub fn add_routes(edit router: http.Router<Text>) { router.read("GET /finds", list) }

data Wanted is http.Query {
  parcel: Name,
  status: Status? = none,
  from: Text = "",
  limit: PageSize = 50,
}

fn list(_: SignedIn<Text>, request: Request, wanted: Wanted) -> Listing<Family> {
  database.read(request, state => {
    rows = state.finds.all_with_key(it => it.parcel, wanted.parcel.key)
    views.listing(rows.page(wanted.from, wanted.limit, (id, find) => {
      if wanted.status is some(status) and status != find.status() { return none }
      views.family(state, id, find)
    }))
  })
}
