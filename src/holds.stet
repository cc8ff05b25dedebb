// Which plants have to be held back from sale, and why. A hold isn't stored: it's a dug find that
// has no backing.
import error
import json { Json }
import server/http { Request, SignedIn }
import server/verbs { Verbs }
import ./names { key_of, Words }
import ./state { database, Find, State }
import ./views { FindView, Listing, Paging, PlantView }

pub fn add_routes(edit router: http.Router<Text>) {
  router.read("GET /holds", list_all)
  router.read("GET /permissions/:id/holds", list_for_permission)
}

pub type Reason = withdrawn | not_covered | over_count

// `plants` has the plant that was dug and all of its cuttings, including any that have been sold,
// but none that has ended.
pub data Hold is Json { reason: Reason, find: FindView, plants: List<PlantView> }

fn reason_for(state: State, find: Find) -> Reason {
  dig = find.dig else panic("only a dug plant is held")
  permission = state.permissions.get(dig.permission) else panic("a permission is never removed")
  if permission.is_withdrawn { return :withdrawn }

  terms = permission.terms
  is_covered = any line in 0..terms.allowances.size { terms.covers(line, find.specimen) }
  if is_covered { :over_count } else { :not_covered }
}

// A Bool in a query would also take such words as "on" and "1".
pub type Flag = Text where it is "true" | "false", "must be true or false"

// A plant is listed only if it matches all that's given.
pub data Filter is http.Query { holder: Words? = none, in_yard: Flag? = none }

fn Filter.matches(self, holder: Text?) -> Bool {
  claim if @holder is none and @in_yard is none { result }

  (@in_yard is none or (@in_yard == "true") == (holder is none))
    and (@holder is none or @holder.map(key_of) == holder.map(key_of))
}

// Comparing names is slow, and cuttings come in long runs that have the same holder.
fn Filter.pick(self, take plants: List<PlantView>) -> List<PlantView> {
  claim every plant in result { plant.ended is none and @matches(plant.holder) }
  claim every plant in old plants {
    if plant.ended is none and @matches(plant.holder) { result.has(plant) }
  }

  var picked = List<PlantView>(), holder: Text? = none, is_match = @matches(none)
  for plant in take plants {
    invariant is_match == @matches(holder)

    if plant.holder != holder {
      holder = plant.holder
      is_match = @matches(holder)
    }

    if is_match and plant.ended is none { picked.push(plant) }
  }

  picked
}

// Returns none if the find has no plant to list.
fn hold(state: State, id: Str, find: Find, filter: Filter) -> Hold? {
  claim if result is some(listed) {
    not listed.plants.is_empty()
      and every plant in listed.plants { plant.ended is none and filter.matches(plant.holder) }
  }

  claim every key: Text {
    if state.plants.row(key) is some(plant)
        and plant.origin == id
        and plant.ended is none
        and filter.matches(plant.holder) {
      result is some(listed) and views.shows(listed.plants, key, plant)
    }
  }

  family = views.family(state, id, find)
  plants = filter.pick(family.plants)
  if plants.is_empty() { return none }
  Hold { reason: reason_for(state, find), find: family.find, plants }
}

pub fn under(
  state: State,
  permission: Str,
  paging: Paging = Paging {},
  filter: Filter = Filter {},
) -> Listing<Hold> {
  held = state.finds.all_with_key(it => it.held, permission)
  views.listing(held.page(paging.from, paging.limit, (id, find) => hold(state, id, find, filter)))
}

fn list_for_permission(
  _: SignedIn<Text>,
  request: Request,
  id: Str,
  paging: Paging,
  filter: Filter,
) -> Listing<Hold> {
  database.read(request, state => {
    if not state.permissions.has(id) { fail error.not_found() }
    under(state, id, paging, filter)
  })
}

fn list_all(_: SignedIn<Text>, request: Request, paging: Paging, filter: Filter) -> Listing<Hold> {
  database.read(request, state => {
    held = state.finds.all_by(it => it.held)
    views.listing(held.page(paging.from, paging.limit, (id, find) => hold(state, id, find, filter)))
  })
}
