// The stored data. rules.stet has the rules that every change to it has to follow.
part rules

import server/saved_state { Tx }
import server/store
import ./backings
import ./names { Name }
import ./terms { Height, Specimen, Terms }
import ./upgrades

pub const manager_role = 1

// Who recorded something, and when.
pub data Stamp { by: Text, at: Moment }

pub fn stamp(tx: Tx) -> Stamp { Stamp { by: tx.user_id, at: tx.now } }

pub data Permission { terms: Terms, is_withdrawn: Bool = false }

// A permission as it stood after a change. The first has no reason.
pub data Revision { permission: Permission, reason: Text?, stamp: Stamp }

// `line` is a position in that permission's allowances.
pub data Backing { permission: Text, line: Size }

// `order` sorts digs as they were recorded, even if the clock has been set back.
pub type Dig {
  pub readonly permission: Text,
  pub readonly order: Text,
  pub readonly stamp: Stamp,
  pub readonly is_admitted: Bool = false,
}

pub Dig is store.Row

pub fn Dig.new(edit tx: Tx, permission: Str) -> Dig {
  Dig { permission, order: tx.new_id(), stamp: stamp(tx) }
}

// The rules let this kind of dig do what no other may, so package.stet keeps it to one module.
pub fn Dig.admitted(edit tx: Tx, permission: Str) -> Dig {
  Dig { ..Dig.new(edit tx, permission), is_admitted: true }
}

pub type Ending = died | given_back

// A plant as it was found on the land, and its authority. A dug plant can lose its backing and get
// it again, but only from the permission that it was dug under.
pub data Find {
  specimen: Specimen,
  found: Stamp,
  backing: Backing? = none,
  dig: Dig? = none,
  ended: Ending? = none,  // how the dug plant ended, once all of its cuttings have too
} where ended is none or dig is not none

pub type Status = to_dig | do_not_dig | clear | held | given_back

// Nothing of it is left with the yard or its buyers, so it needs no place.
pub fn Find.is_given_back(self) -> Bool { @ended == :given_back }

pub fn Find.status(self) -> Status {
  // Only a plant that has a backing is shown as fit to dig or to sell.
  claim (result is :to_dig | :clear) == (@backing is not none)
  claim (result is :clear | :held | :given_back) == (@dig is not none)
  claim (result is :given_back) == (@is_given_back() and @backing is none)

  match (@dig, @backing) {
    (none, some(_)) => :to_dig
    (none, none) => :do_not_dig
    (some(_), some(_)) => :clear
    (some(_), none) => if @is_given_back() { :given_back } else { :held }
  }
}

// How a find was described until someone corrected it, and why they did.
pub data Correction { species: Name, height_cm: Height, reason: Text, stamp: Stamp }

pub Correction is store.Row {
  version = 2
  fn upgrade(take old: upgrades.CorrectionV1) -> Correction { old.upgraded() }
}

// What a tag is tied to: the plant that was found, or a cutting.
pub data Plant {
  origin: Text,  // the id of the find that it comes from
  tag: Text,
  parent: Text? = none,  // the id of the plant that it was cut from
  holder: Text? = none,  // who has it, if the yard doesn't
  ended: Ending? = none,
}

// The yard's own sales have no seller, and a return to the yard has no buyer.
pub data Sale { seller: Text?, buyer: Text?, stamp: Stamp }

pub type VoidReason = lost | damaged | stolen | released | died | given_back
pub data Voiding { reason: VoidReason, stamp: Stamp }

// A tag is live until it's voided, and its row is kept for good. A plant's first has the number 0.
pub data Tag { plant: Text, number: Int = 0, issued: Stamp, voided: Voiding? = none }

pub data PermissionIndexes { parcel: store.Index<Text> }

pub PermissionIndexes is store.Indexes<Text, Permission> {
  fn add_keys(edit self, _id: Text, permission: Permission) {
    @parcel.add(permission.terms.parcel.key)
  }
}

pub data FindIndexes {
  parcel: store.Index<Text>,
  backing: store.Index<(Text, Int)>,
  held: store.Index<Text>,
}

pub FindIndexes is store.Indexes<Text, Find> {
  fn add_keys(edit self, _id: Text, find: Find) {
    // The lists of holds page through this index.
    claim every id: Text {
      @held.has(id)
        == ((old @held).has(id)
          or (find.status() == :held and find.ended is none and find.dig?.permission == id))
    }

    @parcel.add(find.specimen.parcel.key)
    if find.backing is some(backing) { @backing.add((backing.permission, backing.line)) }
    if find.backing is none and find.ended is none and find.dig is some(dig) {
      @held.add(dig.permission)
    }
  }
}

pub data PlantIndexes { origin: store.Index<Text> }

pub PlantIndexes is store.Indexes<Text, Plant> {
  fn add_keys(edit self, _id: Text, plant: Plant) { @origin.add(plant.origin) }
}

pub data TagIndexes { plant: store.Index<Text> }

pub TagIndexes is store.Indexes<Text, Tag> {
  fn add_keys(edit self, _code: Text, tag: Tag) { @plant.add(tag.plant) }
}

// Ids sort in the order that they were made. A plant that was found on the land has its find's id.
pub type State {
  pub permissions: store.Table<Text, Permission, store.InMemory, PermissionIndexes> = store.Table(),
  pub revisions: store.Table<(Text, Int), Revision> = store.Table(),  // by permission, from 1
  pub finds: store.Table<Text, Find, store.InMemory, FindIndexes> = store.Table(),
  pub plants: store.Table<Text, Plant, store.InMemory, PlantIndexes> = store.Table(),
  pub tags: store.Table<Text, Tag, store.InMemory, TagIndexes> = store.Table(),  // by code
  pub sales: store.Table<(Text, Text), Sale> = store.Table(),                    // by plant and id
  pub corrections: store.Table<(Text, Int), Correction> = store.Table(),         // by find, from 1
}

pub State is store.Tables

pub const database = saved_state.Database<State>.new()

pub fn State.origin(self, plant: Plant) -> Find {
  @finds.get(plant.origin) else panic("every plant has a find")
}

// What a find's `ended` has to be, going by its plants.
pub fn State.family_ending(self, origin: Str) -> Ending? {
  claim result == if @has_living_plant(origin) { none } else { @plants.row(origin)?.ended }

  ending = try @plants.get(origin)?.ended
  for row in @plants.all_with_key(it => it.origin, origin) {
    if row.value().ended is none { return none }
  }

  ending
}

// How many plants one line of a permission backs.
pub fn State.backed_count(self, permission: Str, line: Size) -> Int {
  @finds.count_by(it => it.backing, (permission, line))
}
