// The rules that are checked after every change, whichever route made it. If one is broken, nothing
// is saved.
part of state

pub State is saved_state.Stored {
  keeps_members = true

  fn rules(before: State, after: State, edit tx: Tx) {
    // A new table won't compile until it's listed here, so that its rules aren't forgotten.
    State { permissions, revisions, finds: _, plants: _, tags: _, sales: _, corrections: _ } = after

    is_manager = tx.role >= manager_role
    by_manager = permissions.all_changes(before.permissions, (_, _, _) => is_manager)
      and revisions.all_changes(before.revisions, (_, _, _) => is_manager)
    tx.guard_rule("only a manager changes a permission", by_manager)
    tx.guard_rule("only a manager admits a plant", is_manager or admits_none(before, after))
    tx.guard_rule("only a manager gives a plant back", is_manager or gives_none_back(before, after))
    tx.guard_rule("every version of a permission is kept", keeps_versions(before, after))
    tx.guard_rule("a permission backs only what it allows", keeps_to_terms(before, after))
    tx.guard_rule("each plant has one live tag", keeps_one_live_tag(before, after))

    // No route can break these, which are proved as well as checked.
    digs = tx.keeps_rule("a dig's record never changes", keeps_digs(before, after))
    proved require digs

    backers =
      tx.keeps_rule("only its own permission backs a dug plant", backs_where_dug(before, after))
    proved require backers

    placed =
      tx.keeps_rule("a dug plant has a place or is admitted", digs_only_placed(before, after))
    proved require placed

    single_use = tx.keeps_rule("a tag is used once", uses_tags_once(before, after))
    proved require single_use

    lineage = tx.keeps_rule("a cutting has its parent's record", keeps_lineage(before, after))
    proved require lineage

    kept = tx.keeps_rule("only a plant in the ground is removed", keeps_plants(before, after))
    proved require kept

    endings = tx.keeps_rule("an ending is for good", keeps_endings(before, after))
    proved require endings

    from_yard = tx.keeps_rule("a plant is given back from the yard", gives_from_yard(before, after))
    proved require from_yard

    unplaced = tx.keeps_rule("a given-back find has no place", frees_given_back(before, after))
    proved require unplaced

    sales = tx.keeps_rule("only a dug and backed plant is sold", sells_only_clear(before, after))
    proved require sales

    history = tx.keeps_rule("every earlier description is kept", keeps_history(before, after, tx))
    proved require history

    narrow = tx.keeps_rule("a correction changes nothing else", corrects_only(before, after))
    proved require narrow

    tx.guard_rule("a find and its plant come and go together", keeps_finds_planted(before, after))
    tx.guard_rule("a find ends with its last plant", ends_with_plants(before, after))

    // What holds of all the rows together is proved to hold in a new store, and after each change.
    if not tx.skips_proof {
      proved require if before.tags_pair_with_plants() { after.tags_pair_with_plants() }
      proved require if before.has_whole_families() { after.has_whole_families() }
      proved require if before.has_whole_families() and before.finds_end_with_plants() {
        after.finds_end_with_plants()
      }

      proved require if backings.are_all_settled(before) { backings.are_all_settled(after) }

      // Only a permission's revision, an admission or a manager's correction takes a plant's place
      // away. The first two are refused above from anyone but a manager. A find that's given back
      // gives up its own.
      proved require if backings.are_all_settled(before)
          and identical(before.revisions, after.revisions)
          and not has_admission(before, after)
          and not (is_manager and has_correction(before, after)) {
        backings.takes_no_place(before, after)
      }

      // An admission puts no other plant on hold, and takes no place from another permission's.
      proved require if backings.are_all_settled(before) {
        every id: Text {
          if is_admission(before.finds.row(id), after.finds.row(id)) {
            backings.admission_spares_others(before, after, id)
          }
        }
      }

      // Nor does a correction take one from another permission's, even if it's a manager's.
      proved require if backings.are_all_settled(before) {
        every id: Text {
          if is_correction(before.finds.row(id), after.finds.row(id)) {
            backings.correction_spares_others(before, after, id)
          }
        }
      }
    }
  }
}

spec fn has_admission(before: State, after: State) -> Bool {
  any id: Text { is_admission(before.finds.row(id), after.finds.row(id)) }
}

spec fn has_correction(before: State, after: State) -> Bool {
  any id: Text { is_correction(before.finds.row(id), after.finds.row(id)) }
}

// Each plant that hasn't ended has a live tag, and there's no other live tag.
pub spec fn State.tags_pair_with_plants(self) -> Bool {
  (every id: Text {
    if @plants.row(id) is some(plant) and plant.ended is none {
      @tags.row(plant.tag) is some(tag) and tag.voided is none and tag.plant == id
    }
  })
    and every code: Text {
      if @tags.row(code) is some(tag) and tag.voided is none {
        @plants.row(tag.plant) is some(plant) and plant.tag == code and plant.ended is none
      }
    }
}

// Each find has the plant that was found, and any other plant is a cutting of a dug one whose
// record it shares. So a hold on a find has a tag to show, and reaches all that was cut from it.
pub spec fn State.has_whole_families(self) -> Bool {
  (every id: Text {
    if @finds.row(id) is not none { @plants.row(id) is some(plant) and plant.origin == id }
  })
    and every id: Text {
      if @plants.row(id) is some(plant) {
        @finds.row(plant.origin) is some(find) and match plant.parent {
          none => plant.origin == id
          some(parent) => find.dig is not none and @plants.row(parent)?.origin == plant.origin
        }
      }
    }
}

spec fn State.has_living_plant(self, origin: Str) -> Bool {
  any id: Text {
    @plants.row(id) is some(plant) and plant.origin == origin and plant.ended is none
  }
}

// A find has ended just if all of its plants have, and then for the dug plant's reason. So while a
// plant lives, its find is neither given back nor left out of the index of holds.
pub spec fn State.finds_end_with_plants(self) -> Bool {
  every id: Text {
    if @finds.row(id) is some(find) {
      find.ended == if @has_living_plant(id) { none } else { @plants.row(id)?.ended }
    }
  }
}

pub proof fn a_new_store_is_valid() {
  claim State {}.tags_pair_with_plants()
  claim State {}.has_whole_families()
  claim State {}.finds_end_with_plants()
  claim backings.are_all_settled(State {})
}

fn keeps_versions(before: State, after: State) -> Bool {
  latest_is_saved = after.permissions.all_changes(before.permissions, (id, _, now) => {
    now is not none
      and after.revisions.get((id, after.revisions.count_under(id)))?.permission == now
  })

  latest_is_saved and after.revisions.all_old_rows(before.revisions, _ => false)
}

// A change to either a find or its permission could break this.
fn keeps_to_terms(before: State, after: State) -> Bool {
  // Every route leaves its parcels settled, so this only guards against rows that were already
  // wrong.
  claim if backings.are_all_settled(after) { result }

  proof backings.parcels_add_up(after)
  finds_fit = after.finds.all_changes(before.finds, (_, _, now) => {
    if now is some(find) { after.is_within_terms(find) } else { true }
  })

  finds_fit and after.permissions.all_changes(before.permissions, (id, _, _) => {
    backed = after.finds.all_by(it => it.backing).under(id).values()
    backed.all(find => after.is_within_terms(find))
  })
}

fn State.is_within_terms(self, find: Find) -> Bool {
  claim every id: Text {
    if @finds.row(id) == find and backings.is_lawful(@permissions.contents(), @finds.contents()) {
      result
    }
  }

  Backing { permission: id, line } = find.backing else return true
  proof backings.a_part_is_no_larger(
    @finds.rows_with(it => it.backing, (id, line)),
    backings.backed_by(@finds.contents(), Backing { permission: id, line }),
  )
  @permissions.read(id, permission => {
    not permission.is_withdrawn
      and permission.terms.covers(line, find.specimen)
      and @backed_count(id, line) <= permission.terms.allowances[line].count
  }) == true
}

// A dug find is never removed, and keeps its parcel, its day and the permission that it was dug
// under.
fn keeps_digs(before: State, after: State) -> Bool {
  after.finds.all_changes(before.finds, (_, was, now) => {
    was?.dig is none
      or (now?.dig == was?.dig
        and now?.specimen.parcel == was?.specimen.parcel
        and now?.specimen.day == was?.specimen.day)
  })
}

fn backs_where_dug(before: State, after: State) -> Bool {
  after.finds.all_changes(before.finds, (_, _, now) => {
    now?.dig is none or now?.backing is none or now?.backing?.permission == now?.dig?.permission
  })
}

fn digs_only_placed(before: State, after: State) -> Bool {
  after.finds.all_changes(before.finds, (_, was, now) => {
    was?.dig is not none or now?.dig is none or now?.backing is not none or is_admission(was, now)
  })
}

fn is_admission(was: Find?, now: Find?) -> Bool {
  was?.dig is none and now?.dig?.is_admitted == true
}

fn admits_none(before: State, after: State) -> Bool {
  after.finds.all_changes(before.finds, (_, was, now) => not is_admission(was, now))
}

fn is_correction(was: Find?, now: Find?) -> Bool {
  was is some(earlier)
    and now is some(later)
    and (later.specimen.species != earlier.specimen.species
      or later.specimen.height_cm != earlier.specimen.height_cm)
}

// A new description adds an entry with the one before, and nothing else does. An entry never
// changes, and is removed just when its find is.
fn keeps_history(before: State, after: State, tx: Tx) -> Bool {
  are_recorded = after.finds.all_changes(before.finds, (id, was, now) => {
    if now is none { return after.corrections.count_under(id) == 0 }
    if not is_correction(was, now) { return true }
    after.corrections.get((id, before.corrections.count_under(id) + 1)) is some(entry)
      and entry.species == was?.specimen.species
      and entry.height_cm == was?.specimen.height_cm
      and entry.stamp == stamp(tx)
  })

  are_recorded and after.corrections.all_changes(before.corrections, ((id, number), was, now) => {
    if was is not none { return now is none and not after.finds.has(id) }
    is_correction(before.finds.get(id), after.finds.get(id))
      and number == before.corrections.count_under(id) + 1
  })
}

// A correction changes no tag, holder or sale, and its find keeps its parcel and day.
fn corrects_only(before: State, after: State) -> Bool {
  after.finds.all_changes(before.finds, (_, was, now) => {
    if not is_correction(was, now) { return true }
    now?.specimen.parcel == was?.specimen.parcel
      and now?.specimen.day == was?.specimen.day
      and after.plants.all_changes(before.plants, (_, _, _) => false)
      and after.tags.all_changes(before.tags, (_, _, _) => false)
      and after.sales.all_changes(before.sales, (_, _, _) => false)
  })
}

// This looks at the changed plants and tags, and at what each was paired with before.
fn keeps_one_live_tag(before: State, after: State) -> Bool {
  plants_agree = after.plants.all_changes(before.plants, (id, was, _) => {
    after.has_its_tag(id)
      and if was is some(plant) { after.is_on_its_plant(plant.tag) } else { true }
  })

  plants_agree and after.tags.all_changes(before.tags, (code, was, _) => {
    after.is_on_its_plant(code)
      and if was is some(tag) { after.has_its_tag(tag.plant) } else { true }
  })
}

// If there's such a plant, the tag that it names was issued for it, and is live unless it has
// ended.
fn State.has_its_tag(self, id: Str) -> Bool {
  plant = @plants.get(id) else return true
  @tags.get(plant.tag) is some(tag)
    and (tag.voided is none) == (plant.ended is none)
    and tag.plant == id
}

// If there's such a live tag, it's the one that its plant names, and that plant hasn't ended.
fn State.is_on_its_plant(self, code: Str) -> Bool {
  tag = @tags.get(code) else return true
  tag.voided is not none
    or (@plants.get(tag.plant) is some(plant) and plant.tag == code and plant.ended is none)
}

// A tag is never removed or given to another plant, and a voided one never changes at all.
fn uses_tags_once(before: State, after: State) -> Bool {
  after.tags.all_changes(before.tags, (_, was, now) => {
    was is none or (was?.voided is none and now?.plant == was?.plant)
  })
}

// A new plant is either a find or a cutting that shares its parent's find, and that never changes.
// Only a dug plant that hasn't ended is cut.
fn keeps_lineage(before: State, after: State) -> Bool {
  after.plants.all_changes(before.plants, (id, was, now) => {
    plant = now else return true
    if was is some(earlier) {
      return plant.origin == earlier.origin and plant.parent == earlier.parent
    }

    match plant.parent {
      none => plant.origin == id
      some(parent) => before.plants.get(parent)?.origin == plant.origin
        and before.plants.get(parent)?.ended is none
        and before.finds.get(plant.origin)?.dig is not none
    }
  })
}

// A dug plant or a cutting is never removed, so it can't drop out of a list of holds.
fn keeps_plants(before: State, after: State) -> Bool {
  after.plants.all_changes(before.plants, (_, was, now) => {
    plant = was else return true
    now is not none or before.finds.get(plant.origin)?.dig is none
  })
}

// Only a plant that was already dug ends, and then its row never changes. Nor does a find's ending.
fn keeps_endings(before: State, after: State) -> Bool {
  plants_stay = after.plants.all_changes(before.plants, (_, was, now) => {
    plant = was else return now?.ended is none
    plant.ended is none and (now?.ended is none or before.finds.get(plant.origin)?.dig is not none)
  })

  plants_stay and after.finds.all_changes(before.finds, (_, was, now) => {
    was?.ended is none or now?.ended == was?.ended
  })
}

fn gives_none_back(before: State, after: State) -> Bool {
  after.plants.all_changes(before.plants, (_, _, now) => now?.ended != :given_back)
}

fn gives_from_yard(before: State, after: State) -> Bool {
  after.plants.all_changes(before.plants, (_, was, now) => {
    now?.ended != :given_back or (was?.holder is none and now?.holder is none)
  })
}

fn frees_given_back(before: State, after: State) -> Bool {
  after.finds.all_changes(before.finds, (_, _, now) => {
    now?.ended != :given_back or now?.backing is none
  })
}

// A change to either a find or one of its plants could break this.
fn ends_with_plants(before: State, after: State) -> Bool {
  finds_agree = after.finds.all_changes(before.finds, (id, was, now) => {
    now?.ended == was?.ended or now?.ended == after.family_ending(id)
  })

  finds_agree and after.plants.all_changes(before.plants, (_, _, now) => {
    plant = now else return true
    after.finds.get(plant.origin)?.ended
      == if plant.ended is none { none } else { after.family_ending(plant.origin) }
  })
}

// The plant that was found has its find's id.
fn keeps_finds_planted(before: State, after: State) -> Bool {
  finds_agree = after.finds.all_changes(before.finds, (id, was, now) => {
    (was is none) == (now is none) or after.plants.has(id) == (now is not none)
  })

  finds_agree and after.plants.all_changes(before.plants, (id, _, now) => {
    if now is some(plant) { after.finds.has(plant.origin) } else { not after.finds.has(id) }
  })
}

// A sale is both a row of its own and a change of holder. A cutting starts with whoever has its
// parent, and a find with the yard, so a new plant with any other holder has been sold too.
// A return isn't a sale, so a held plant can come back.
fn sells_only_clear(before: State, after: State) -> Bool {
  sales_are_clear = after.sales.all_changes(before.sales, ((id, _), was, now) => {
    sale = now else return false
    was is none and match sale.buyer {
      some(_) => after.may_sell(id)
      none => is_returned(before, after, id) and sale.seller == before.plants.get(id)?.holder
    }
  })

  sales_are_clear and after.plants.all_changes(before.plants, (id, was, now) => {
    plant = now else return true
    earlier = if was is none and plant.parent is some(parent) {
      before.plants.get(parent)
    } else {
      was
    }

    plant.holder == earlier?.holder or after.may_sell(id) or is_returned(before, after, id)
  })
}

// Someone had this dug plant, and now the yard has it.
fn is_returned(before: State, after: State, id: Str) -> Bool {
  plant = after.plants.get(id) else return false
  before.plants.get(id)?.holder is not none
    and plant.holder is none
    and plant.ended is none
    and after.finds.get(plant.origin)?.dig is not none
}

fn State.may_sell(self, id: Str) -> Bool {
  plant = @plants.get(id) else return false
  find = @finds.get(plant.origin) else return false
  plant.ended is none and find.dig is not none and find.backing is not none
}
