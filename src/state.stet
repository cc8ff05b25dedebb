// The stored data, and the rules that every change has to follow.
import server/saved_state { Tx }
import server/store
import ./terms { Specimen, Terms }

pub const manager_role = 1

// Who recorded something, and when.
pub data Stamp { by: Text, at: Moment }

pub fn stamp(tx: Tx) -> Stamp { Stamp { by: tx.user_id, at: tx.now } }

pub data Permission { terms: Terms, is_withdrawn: Bool = false }

// A permission as it stood after a change. The first has no reason.
pub data Revision { permission: Permission, reason: Text?, stamp: Stamp }

// `line` is a position in that permission's allowances.
pub data Backing { permission: Text, line: Size }

// `order` sorts digs as they were recorded, even if the clock has been set back.
pub data Dig { permission: Text, order: Text, stamp: Stamp }

// A plant as it was found on the land, and its authority. A dug plant can lose its backing and get
// it again, but only from the permission that it was dug under.
pub data Find { specimen: Specimen, found: Stamp, backing: Backing? = none, dig: Dig? = none }

pub type Status = to_dig | do_not_dig | clear | held

pub fn Find.status(self) -> Status {
  match (@dig, @backing) {
    (none, some(_)) => :to_dig
    (none, none) => :do_not_dig
    (some(_), some(_)) => :clear
    (some(_), none) => :held
  }
}

// What a tag is tied to: the plant that was found, or a cutting.
pub data Plant {
  origin: Text,  // the id of the find that it comes from
  tag: Text,
  parent: Text? = none,  // the id of the plant that it was cut from
  holder: Text? = none,  // who has it, if the yard doesn't
}

// The yard's own sales have no seller.
pub data Sale { seller: Text?, buyer: Text, stamp: Stamp }

pub type VoidReason = lost | damaged | stolen | released
pub data Voiding { reason: VoidReason, stamp: Stamp }

// A tag is live until it's voided, and its row is kept for good.
pub data Tag { plant: Text, issued: Stamp, voided: Voiding? = none }

pub data PermissionIndexes { parcel: store.Index<Text> }

pub PermissionIndexes is store.Indexes<Text, Permission> {
  fn add_keys(edit self, _id: Text, permission: Permission) {
    @parcel.add(permission.terms.parcel.key)
  }
}

pub data FindIndexes {
  parcel: store.Index<Text>,
  backing: store.Index<(Text, Int)>,
  held: store.Index<Text>,
}

pub FindIndexes is store.Indexes<Text, Find> {
  fn add_keys(edit self, _id: Text, find: Find) {
    @parcel.add(find.specimen.parcel.key)
    if find.backing is some(backing) { @backing.add((backing.permission, backing.line)) }
    if find.backing is none and find.dig is some(dig) { @held.add(dig.permission) }
  }
}

pub data PlantIndexes { origin: store.Index<Text> }

pub PlantIndexes is store.Indexes<Text, Plant> {
  fn add_keys(edit self, _id: Text, plant: Plant) { @origin.add(plant.origin) }
}

pub data TagIndexes { plant: store.Index<(Text, Moment)> }

pub TagIndexes is store.Indexes<Text, Tag> {
  fn add_keys(edit self, _code: Text, tag: Tag) { @plant.add((tag.plant, tag.issued.at)) }
}

// Ids sort in the order that they were made. A plant that was found on the land has its find's id.
pub type State {
  pub permissions: store.Table<Text, Permission, store.InMemory, PermissionIndexes> = store.Table(),
  pub revisions: store.Table<(Text, Int), Revision> = store.Table(),  // by permission, from 1
  pub finds: store.Table<Text, Find, store.InMemory, FindIndexes> = store.Table(),
  pub plants: store.Table<Text, Plant, store.InMemory, PlantIndexes> = store.Table(),
  pub tags: store.Table<Text, Tag, store.InMemory, TagIndexes> = store.Table(),  // by code
  pub sales: store.Table<(Text, Text), Sale> = store.Table(),                    // by plant and id
}

pub State is store.Tables

pub const database = saved_state.Database<State>.new()

pub fn State.origin(self, plant: Plant) -> Find {
  @finds.get(plant.origin) else panic("every plant has a find")
}

// How many plants one line of a permission backs.
pub fn State.backed_count(self, permission: Str, line: Size) -> Int {
  @finds.count_by(it => it.backing, (permission, line))
}

pub State is saved_state.Stored {
  keeps_members = true

  // This runs after every change. If a rule is broken, nothing is saved.
  fn rules(before: State, after: State, edit tx: Tx) {
    // A new table won't compile until it's listed here.
    State { permissions, revisions, finds, plants, tags, sales } = after

    by_manager = permissions.all_changes(before.permissions, (_, _, _) => tx.role >= manager_role)
    tx.guard_rule("only a manager changes a permission", by_manager)

    is_recorded = permissions.all_changes(before.permissions, (id, _, now) => {
      now is not none and revisions.get((id, revisions.count_under(id)))?.permission == now
    }) and revisions.all_old_rows(before.revisions, _ => false)

    tx.guard_rule("every version of a permission is kept", is_recorded)

    // A change to either a find or its permission could break this.
    within_terms = finds.all_changes(before.finds, (_, _, now) => {
      if now is some(find) { after.is_within_terms(find) } else { true }
    })
      and permissions.all_changes(before.permissions, (id, _, _) => {
        finds.all_by(it => it.backing).under(id).values().all(find => after.is_within_terms(find))
      })

    tx.guard_rule("a permission backs only what it allows", within_terms)

    stays_dug = finds.all_changes(before.finds, (_, was, now) => {
      if was is some(find) and find.dig is not none {
        now?.dig == find.dig and now?.specimen == find.specimen
      } else {
        true
      }
    })

    tx.guard_rule("a dug plant's record and permission never change", stays_dug)

    backed_where_dug = finds.all_changes(before.finds, (_, _, now) => {
      if now?.dig is some(dig) and now?.backing is some(backing) {
        backing.permission == dig.permission
      } else {
        true
      }
    })

    tx.guard_rule(
      "a dug plant is backed only by the permission that it was dug under",
      backed_where_dug,
    )

    // Between them, these cover both plants and tags, as they were and as they are.
    one_live_tag = plants.all_changes(before.plants, (id, was, _) => {
      after.has_live_tag(id)
        and if was is some(plant) { after.is_on_its_plant(plant.tag) } else { true }
    })
      and tags.all_changes(before.tags, (code, was, _) => {
        after.is_on_its_plant(code)
          and if was is some(tag) { after.has_live_tag(tag.plant) } else { true }
      })

    tx.guard_rule("each plant has one live tag", one_live_tag)

    single_use = tags.all_changes(before.tags, (_, was, now) => match was {
      none => true
      some(tag) => tag.voided is none and now?.plant == tag.plant
    })

    tx.guard_rule("a tag is for one plant, and a voided one never changes", single_use)

    inherits = plants.all_changes(before.plants, (id, was, now) => match (was, now) {
      (none, some(plant)) => match plant.parent {
        none => plant.origin == id
        some(parent) => before.plants.get(parent)?.origin == plant.origin
      }
      (some(earlier), some(plant)) =>
        plant.origin == earlier.origin and plant.parent == earlier.parent
      (_, none) => true
    })

    tx.guard_rule("a cutting has its parent's record for good", inherits)

    sold_when_clear = sales.all_changes(
      before.sales,
      ((plant, _), was, _) => was is none and after.may_sell(plant),
    )
      and plants.all_changes(before.plants, (id, was, now) => {
        was is none or now is none or now?.holder == was?.holder or after.may_sell(id)
      })

    tx.guard_rule("a plant is sold only if it's dug and backed", sold_when_clear)
  }
}

fn State.may_sell(self, id: Str) -> Bool {
  @plants.get(id) is some(plant)
    and @finds.get(plant.origin) is some(find)
    and find.dig is not none
    and find.backing is not none
}

// If there's such a plant, the tag that it names is live and was issued for it.
fn State.has_live_tag(self, id: Str) -> Bool {
  plant = @plants.get(id) else return true
  @tags.get(plant.tag) is some(tag) and tag.voided is none and tag.plant == id
}

// If there's such a live tag, it's the one that its plant names.
fn State.is_on_its_plant(self, code: Str) -> Bool {
  tag = @tags.get(code) else return true
  tag.voided is not none or (@plants.get(tag.plant) is some(plant) and plant.tag == code)
}

fn State.is_within_terms(self, find: Find) -> Bool {
  Backing { permission: id, line } = find.backing else return true
  @permissions.read(id, permission => {
    not permission.is_withdrawn
      and permission.terms.covers(line, find.specimen)
      and @backed_count(id, line) <= permission.terms.allowances[line].count
  }) == true
}
