// What the spec asks of the stored backings, in words for proofs. None of it runs, and it calls
// none of the code that assigns or checks them.
part proofs/backings

import ./state { Backing, Find, Permission, State }
import ./terms { Name, Specimen }

pub type Permissions = SpecMap<Text, Permission>
pub type Finds = SpecMap<Text, Find>

// The permission is in force, and that line of it covers the plant.
pub spec fn allows(permissions: Permissions, backing: Backing, plant: Specimen) -> Bool {
  permissions.get(backing.permission) is some(permission)
    and not permission.is_withdrawn
    and permission.terms.has_line_for(backing.line, plant)
}

pub spec fn capacity(permissions: Permissions, backing: Backing) -> Int {
  permission = permissions.get(backing.permission) else return 0
  permission.terms.allowances.get(backing.line)?.count else 0
}

pub spec fn backed_by(finds: Finds, backing: Backing) -> Finds {
  finds.filter((_, find) => find.backing == backing)
}

// No permission backs a plant that it doesn't cover, or more plants than it allows.
pub spec fn is_lawful(permissions: Permissions, finds: Finds) -> Bool {
  opaque
  (every id: Text {
    if finds.get(id) is some(find) and find.backing is some(backing) {
      allows(permissions, backing, find.specimen)
    }
  })
    and every backing: Backing {
      backed_by(finds, backing).size() <= capacity(permissions, backing)
    }
}

pub spec fn permissions_on(state: State, parcel: Name) -> Permissions {
  state.permissions.contents().filter((_, permission) => permission.terms.parcel == parcel)
}

pub spec fn finds_on(state: State, parcel: Name) -> Finds {
  state.finds.contents().filter((_, find) => find.specimen.parcel == parcel)
}

// What's true of a parcel once `parcels.settle` has run.
pub spec fn is_settled(permissions: Permissions, finds: Finds) -> Bool {
  opaque
  is_lawful(permissions, finds)
}

pub spec fn is_settled_on(state: State, parcel: Name) -> Bool {
  is_settled(permissions_on(state, parcel), finds_on(state, parcel))
}

pub spec fn are_all_settled(state: State) -> Bool {
  every parcel: Name { is_settled_on(state, parcel) }
}
