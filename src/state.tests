// These tests break each rule on purpose. The routes never do, so nothing else would notice if a
// rule were weakened or removed.
import json

const long_ago: Stamp = Stamp { by: "olga", at: Moment.epoch() }
const voiding: Voiding = Voiding { reason: :lost, stamp: long_ago }

fn two_saguaros() -> Permission {
  Permission {
    terms: json.decode<Terms>("""
      \{"landowner": "Ruiz", "parcel": "a", "first_day": "2027-03-01", "last_day": "2027-03-31",
      "allowances": [\{"species": "saguaro", "max_cm": 50, "count": 2}]}
      """),
  }
}

fn State.save_permission(edit self, id: Str, permission: Permission) {
  @permissions.put(id, permission)
  @revisions.put((id, @revisions.count_under(id) + 1), Revision {
    permission,
    reason: none,
    stamp: long_ago,
  })
}

// Adds a find that `permission` backs, with its plant, and a tag whose code is its id.
fn State.add(edit self, id: Str, permission: Str) {
  terms = two_saguaros().terms
  specimen = Specimen {
    parcel: terms.parcel,
    species: terms.allowances[0].species,
    height_cm: 40,
    day: terms.first_day,
  }

  @finds.put(id, Find { specimen, found: long_ago, backing: Backing { permission, line: 0 } })
  @plants.put(id, Plant { origin: id, tag: id })
  @tags.put(id, Tag { plant: id, issued: long_ago })
}

fn State.edit_find(edit self, id: Str, change: fn(edit Find)) { _ = @finds.update(id, change) }

// Returns the name of the rule that this edit breaks, or "". At first the permission "full" backs
// the plants "dug" and "undug", the permission "spare" backs none, "cutting" was cut from "dug",
// and the tag "void" is void.
fn broken_by(make_edit: fn(edit State), role: Int = manager_role) -> Text {
  broken_after(_ => {}, make_edit, role)
}

// The same, for a store in which `prepare` has already been done.
fn broken_after(
  prepare: fn(edit State),
  make_edit: fn(edit State),
  role: Int = manager_role,
) -> Text {
  var before = State {}
  for id in ["full", "spare"] { before.save_permission(id, two_saguaros()) }
  for id in ["dug", "undug"] { before.add(id, "full") }
  before.edit_find("dug", find => find.dig = Dig {
    permission: "full",
    order: "1",
    stamp: long_ago,
  })

  before.cut("cutting", parent: "dug", origin: "dug")
  before.tags.put("void", Tag { plant: "dug", issued: long_ago, voided: voiding })
  prepare(edit before)

  var after = copy before, tx = saved_state.fake_tx("olga", Moment.epoch(), role)
  make_edit(edit after)
  saved_state.run_rules(before, after, edit tx)
  if tx.broken_rule is some(rule) { "{rule.text()}" } else { "" }
}

test "only a manager changes a permission, and its versions are kept" {
  expect broken_by(state => state.save_permission("new", two_saguaros())) == ""
  expect broken_by(state => state.save_permission("new", two_saguaros()), role: 0)
    .contains("manager")
  expect broken_by(state => state.save_permission("full", two_saguaros()), role: 0)
    .contains("manager")
  expect broken_by(state => state.permissions.put("new", two_saguaros())).contains("version")
  expect broken_by(state => state.revisions.remove(("spare", 1))).contains("version")
}

test "a permission backs only what it allows" {
  expect broken_by(state => state.add("third", "spare")) == ""
  expect broken_by(state => match each(0..4) {
    0 => state.add("third", "full")
    1 => state.edit_find("undug", find => find.specimen.height_cm = 51)
    2 => state.save_permission("full", Permission { ..two_saguaros(), is_withdrawn: true })
    else => {
      var lowered = two_saguaros()
      lowered.terms.allowances[0].count = 1
      state.save_permission("full", lowered)
    }
  }).contains("only what it allows")
}

test "a dug plant never moves" {
  spare = Backing { permission: "spare", line: 0 }
  expect broken_by(state => state.edit_find("undug", find => find.backing = spare)) == ""
  expect broken_by(state => state.edit_find("dug", find => find.backing = none)) == ""
  expect broken_by(state => state.edit_find("dug", find => find.backing = spare))
    .contains("its own")
  expect broken_by(state => match each(0..4) {
    0 => state.edit_find("dug", find => find.dig = none)
    1 => state.edit_find("dug", find => find.specimen.day = two_saguaros().terms.last_day)
    2 => state.edit_find("dug", find => {
      find.backing = none
      find.specimen.parcel = json.decode<Name>(`"b"`)
    })
    else => state.finds.remove("dug")
  }).contains("never changes")
}

test "only a plant that has a place is dug" {
  dig = Dig { permission: "full", order: "2", stamp: long_ago }
  expect broken_by(state => state.edit_find("undug", find => find.dig = dig)) == ""
  expect broken_by(state => state.edit_find("undug", find => find = Find {
    ..find,
    dig,
    backing: none,
  })).contains("has a place")
}

test "a plant that has no place can be admitted, but only by a manager" {
  dig = Dig { permission: "full", order: "2", stamp: long_ago, is_admitted: true }
  backing = each<Backing?>(none, Backing { permission: "full", line: 0 })
  expect broken_by(state => state.edit_find("undug", find => find = Find { ..find, dig, backing }))
    == ""
  expect broken_by(
    state => state.edit_find("undug", find => find = Find { ..find, dig, backing }),
    role: 0,
  ).contains("manager admits")
}

test "each plant has one live tag" {
  expect broken_by(state => match each(0..4) {
    0 => state.tags.put("second", Tag { plant: "dug", issued: long_ago })
    1 => state.tags.put("dug", Tag { plant: "dug", issued: long_ago, voided: voiding })
    2 => state.plants.put("twin", Plant { origin: "dug", tag: "dug", parent: "dug" })
    else => state.plants.remove("undug")
  }).contains("one live tag")
}

test "a voided tag never returns" {
  expect broken_by(state => state.tags.remove("void")).contains("used once")
  expect broken_by(state => {
    state.tags.put("dug", Tag { plant: "dug", issued: long_ago, voided: voiding })
    state.tags.put("void", Tag { plant: "dug", issued: long_ago })
    state.plants.put("dug", Plant { origin: "dug", tag: "void" })
  }).contains("used once")
}

fn State.cut(edit self, id: Str, parent: Str, origin: Str) {
  @plants.put(id, Plant { origin, tag: id, parent })
  @tags.put(id, Tag { plant: id, issued: long_ago })
}

test "a cutting has its parent's record" {
  expect broken_by(state => state.cut("new", parent: "cutting", origin: "dug")) == ""
  expect broken_by(state => state.cut("new", parent: each("dug", "undug"), origin: "undug"))
    .contains("parent's")
  expect broken_by(state => state.plants.put("dug", Plant { origin: "undug", tag: "dug" }))
    .contains("parent's")
}

// Removes a plant and voids its tag, so that the rules about tags are kept.
fn State.remove_plant(edit self, id: Str) {
  @plants.remove(id)
  @tags.put(id, Tag { plant: id, issued: long_ago, voided: voiding })
}

test "a dug plant or a cutting never vanishes" {
  expect broken_by(state => state.remove_plant(each("dug", "cutting"))).contains("in the ground")
}

test "a find and its plant come and go together" {
  expect broken_by(state => {
    state.remove_plant("undug")
    state.finds.remove("undug")
  }) == ""

  expect broken_by(state => match each(0..4) {
    0 => state.remove_plant("undug")
    1 => state.finds.remove("undug")
    2 => {
      state.add("third", "spare")
      state.finds.remove("third")
    }
    else => {
      state.add("third", "spare")
      state.remove_plant("third")
    }
  }).contains("together")
}

test "only a dug and backed plant is sold" {
  sale = Sale { seller: none, buyer: "Ana", stamp: long_ago }
  expect broken_by(state => state.sales.put(("dug", "1"), sale)) == ""
  expect broken_by(state => match each(0..5) {
    0 => state.sales.put(("undug", "1"), sale)
    1 => state.plants.put("undug", Plant { origin: "undug", tag: "undug", holder: "Ana" })
    2 => {
      state.add("third", "spare")
      state.plants.put("third", Plant { origin: "third", tag: "third", holder: "Ana" })
    }
    3 => {
      state.edit_find("dug", find => find.backing = none)
      state.cut("new", parent: "dug", origin: "dug")
      state.plants.put("new", Plant { origin: "dug", tag: "new", parent: "dug", holder: "Ana" })
    }
    else => {
      state.edit_find("dug", find => find.backing = none)
      state.sales.put(("dug", "1"), sale)
    }
  }).contains("is sold")
}

fn State.edit_plant(edit self, id: Str, change: fn(edit Plant)) { _ = @plants.update(id, change) }

// Ana has the plant "dug", which is held.
fn recall(edit state: State) {
  state.edit_plant("dug", plant => plant.holder = "Ana")
  state.edit_find("dug", find => find.backing = none)
}

fn State.hand_over(edit self, id: Str, take seller: Text?, take buyer: Text?) {
  @edit_plant(id, plant => plant.holder = buyer)
  @sales.put((id, "1"), Sale { seller, buyer, stamp: long_ago })
}

test "a held plant changes hands only by a return from whoever has it" {
  expect broken_after(recall, state => state.hand_over("dug", "Ana", none)) == ""
  expect broken_after(recall, state => match each(0..6) {
    0 => state.hand_over("dug", "Ana", "Bo")
    1 => state.hand_over("dug", "Bo", none)
    2 => state.hand_over("cutting", none, none)
    3 => state.sales.put(("dug", "1"), Sale { seller: "Ana", buyer: none, stamp: long_ago })
    4 => {
      state.hand_over("dug", "Ana", none)
      state.edit_plant("dug", plant => plant.holder = "Bo")
    }
    else => state.cut("new", parent: "dug", origin: "dug")
  }).contains("is sold")
}

// Ends a plant and voids its tag, but leaves its find as it is.
fn State.end(edit self, id: Str, reason: Ending) {
  @edit_plant(id, plant => plant.ended = reason)
  @tags.put(id, Tag { plant: id, issued: long_ago, voided: voiding })
}

fn kill_cutting(edit state: State) { state.end("cutting", :died) }

test "an ended plant has no live tag" {
  expect broken_by(kill_cutting) == ""
  expect broken_by(state => state.edit_plant("cutting", plant => plant.ended = :died))
    .contains("one live tag")
  expect broken_after(kill_cutting, state => {
    state.tags.put("new", Tag { plant: "cutting", issued: long_ago })
    if each(false, true) { state.edit_plant("cutting", plant => plant.tag = "new") }
  }).contains("one live tag")
}

test "only a dug plant ends, and it's never revived, moved, cut or sold" {
  expect broken_by(state => state.end("undug", :died)).contains("for good")
  expect broken_after(kill_cutting, state => if each(false, true) {
    state.tags.put("new", Tag { plant: "cutting", issued: long_ago })
    state.plants.put("cutting", Plant { origin: "dug", tag: "new", parent: "dug" })
  } else {
    state.edit_plant("cutting", plant => plant.holder = "Ana")
  }).contains("for good")

  expect broken_after(kill_cutting, state => state.cut("new", parent: "cutting", origin: "dug"))
    .contains("parent's")
  sale = Sale { seller: none, buyer: "Ana", stamp: long_ago }
  expect broken_after(kill_cutting, state => state.sales.put(("cutting", "1"), sale))
    .contains("is sold")
}

fn kill_family(edit state: State) {
  for id in ["dug", "cutting"] { state.end(id, :died) }
  state.edit_find("dug", find => find.ended = :died)
}

test "a find ends with its last plant, and no sooner" {
  expect broken_by(kill_family) == ""
  expect broken_after(kill_cutting, state => state.end("dug", :died)).contains("last plant")
  expect broken_by(state => {
    for id in each<List<Text>>([], ["dug"], ["cutting"]) { state.end(id, :died) }
    state.edit_find("dug", find => find.ended = :died)
  }).contains("last plant")

  expect broken_after(kill_family, state => state.edit_find("dug", find => find.ended = none))
    .contains("for good")
}

test "only a manager gives a plant back, and only from the yard" {
  expect broken_by(state => state.end("dug", :given_back)) == ""
  expect broken_by(state => state.end("dug", :given_back), role: 0).contains("manager gives")
  expect broken_after(recall, state => state.end("dug", :died), role: 0) == ""
  expect broken_after(recall, state => {
    state.end("dug", :given_back)
    if each(false, true) { state.edit_plant("dug", plant => plant.holder = none) }
  }).contains("from the yard")
}

fn give_back_find(edit state: State) {
  state.edit_find("dug", find => find = Find { ..find, backing: none, ended: :given_back })
}

fn give_back_family(edit state: State) {
  state.end("dug", :given_back)
  kill_cutting(edit state)
  give_back_find(edit state)
}

test "a find is given back only with its dug plant and all of its cuttings, and then has no place" {
  expect broken_by(give_back_family) == ""
  expect broken_by(state => {
    if each(false, true) {
      state.end("dug", :given_back)
    } else {
      state.end("dug", :died)
      state.end("cutting", :given_back)
    }

    give_back_find(edit state)
  }).contains("last plant")

  full = Backing { permission: "full", line: 0 }
  expect broken_after(
    give_back_family,
    state => state.edit_find("dug", find => find.backing = full),
  ).contains("has no place")
}

// Makes a plant 1 cm taller, and records what it was.
fn State.correct(edit self, id: Str) {
  was = @finds.get(id)?.specimen else panic("there's such a find")
  entry = Correction {
    species: was.species,
    height_cm: was.height_cm,
    reason: "x",
    stamp: long_ago,
  }

  @corrections.put((id, @corrections.count_under(id) + 1), entry)
  @edit_find(id, find => find.specimen.height_cm += 1)
}

fn correct_both(edit state: State) {
  for id in ["dug", "undug"] { state.correct(id) }
}

fn State.edit_entry(edit self, id: Str, number: Int, change: fn(edit Correction)) {
  _ = @corrections.update((id, number), change)
}

test "a new description is saved only with a true entry for the one before" {
  id = each("dug", "undug")
  barrel = json.decode<Name>(`"barrel"`)
  expect broken_after(correct_both, state => state.correct(id), role: 0) == ""
  expect broken_after(correct_both, state => {
    state.correct(id)
    match each(0..7) {
      0 => state.corrections.remove((id, 2))
      1 => state.edit_entry(id, 2, entry => entry.height_cm = 42)
      2 => state.edit_entry(id, 2, entry => entry.species = barrel)
      3 => state.edit_entry(id, 2, entry => entry.stamp.by = "cal")
      4 => state.correct(id)
      5 => state.edit_find(id, find => find.specimen.height_cm = 41)
      else => {
        state.corrections.remove((id, 2))
        state.edit_find(id, find => find = Find {
          ..find,
          specimen: Specimen { ..find.specimen, species: barrel, height_cm: 41 },
          backing: none,
        })
      }
    }
  }).contains("earlier description")
}

fn release(edit state: State) {
  state.remove_plant("undug")
  state.finds.remove("undug")
}

test "a correction's entry never changes, and goes just when its find does" {
  expect broken_after(correct_both, state => {
    release(edit state)
    state.corrections.remove(("undug", 1))
  }) == ""

  expect broken_after(correct_both, release).contains("earlier description")

  id = each("dug", "undug")
  expect broken_after(correct_both, state => if each(false, true) {
    state.corrections.remove((id, 1))
  } else {
    state.edit_entry(id, 1, entry => entry.reason = "y")
  }).contains("earlier description")
}

test "a correction changes no tag, holder, sale, parcel or day" {
  expect broken_by(state => {
    state.correct("undug")
    match each(0..5) {
      0 => state.tags.put("new", Tag { plant: "undug", issued: long_ago, voided: voiding })
      1 => state.edit_plant("dug", plant => plant.holder = "Ana")
      2 => state.sales.put(("dug", "1"), Sale { seller: none, buyer: "Ana", stamp: long_ago })
      3 => state.edit_find("undug", find => find.specimen.day = two_saguaros().terms.last_day)
      else => state.edit_find("undug", find => {
        find.backing = none
        find.specimen.parcel = json.decode<Name>(`"b"`)
      })
    }
  }).contains("nothing else")
}
