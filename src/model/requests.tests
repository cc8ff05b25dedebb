// Each of these sends one kind of request, makes the same change to the model, and checks that the
// reply is the one that the model expects.
import json { Json }
import server/scenarios { Reply, TestClient, kill, start }
import ../scenes {
  admitted, amended, corrected, cut, dated, dug_up, ended, grant, new_tag_for, reinstated, released,
  rescheduled, returned, sold, tags_at, withdrawn,
}
import ./judging
import ./plain { Cactus, date_of, Earlier, Granted, Model, Offer, parcels, Piece }

fn terms_of(offer: Offer) -> Text {
  lines = offer.lines.map(line => json.encode(line)).join(",")
  dated(lines, date_of(offer.first_day), date_of(offer.last_day), offer.parcel)
}

// The code of a refusal, or "ok".
fn outcome_of(reply: Reply) -> Text {
  if reply.status() < 300 { "ok" } else { reply.text_at("error") }
}

// The live tags of those of these plants that are dug, and of those that aren't.
fn held_and_do_not_dig(put_out: [Cactus]) -> (List<Text>, List<Text>) {
  (
    put_out.filter(plant => plant.dug_under is not none).flat_map(plant => plant.live_tags()),
    put_out.filter(plant => plant.dug_under is none).flat_map(plant => plant.live_tags()),
  )
}

pub fn add_permission(edit model: Model, olga: TestClient, offer: Offer) {
  id = grant(olga, terms_of(offer))
  model.permissions.push(Granted { id, offer, parcels: [offer.parcel] })
  model.share_out()
}

// Amends a permission, or with no offer, withdraws or reinstates it.
pub fn revise(edit model: Model, olga: TestClient, at: Size, offer: Offer?) {
  Granted { id, is_withdrawn, .. } = copy model.permissions[at]
  reply = match offer {
    some(new) => amended(olga, id, terms_of(new))
    none => if is_withdrawn { reinstated(olga, id) } else { withdrawn(olga, id) }
  }

  match offer {
    some(new) => {
      model.permissions[at].offer = new
      model.permissions[at].parcels.push(new.parcel)
    }
    none => model.permissions[at].is_withdrawn = not is_withdrawn
  }

  // The reply has these by line, and no order is promised.
  (_, do_not_dig) = held_and_do_not_dig(model.make_way(id))
  expect tags_at(reply, "do_not_dig").sorted() == do_not_dig.sorted()
  judging.judge_holds(model, json.decode<judging.Listing>(reply.json_at("holds")).items, [id])
}

pub data Sighting is Json { species: Text, height_cm: Int }

pub fn report(edit model: Model, olga: TestClient, parcel: Str, day: Int, seen: List<Sighting>) {
  body = json.object().put("parcel", parcel).put("plants", seen)
  reply = olga.post(
    "/finds",
    if day == model.today { body.finish() } else { body.put("dig_on", date_of(day)).finish() },
  )
  expect outcome_of(reply) == if day < model.today { "bad_day" } else { "ok" }
  if day < model.today { return }

  for at, Sighting { species, height_cm } in seen {
    plant = Cactus { parcel, species, height: height_cm, found_on: model.today, day }
    oldest_with_room =
      model.options(plant).first_where(((place, count)) => model.load(place) < count)?.0
    model.plants.push(plant)
    model.share_out()

    is_tagged = model.plants.last()?.has_place == true
    expect reply.text_at("plants.{at}.outcome") == if is_tagged { "tagged" } else { "refused" }
    _ = model.plants.pop()
    if not is_tagged { continue }

    found = Piece { tags: [reply.text_at("plants.{at}.tag")] }
    model.plants.push(Cactus { ..plant, family: [found], has_place: true })
    if seen.size == 1 and oldest_with_room is some((id, _)) {
      expect reply.text_at("plants.0.permission") == id
    }
  }
}

pub fn reschedule(edit model: Model, olga: TestClient, at: Size, day: Int) {
  reply = rescheduled(olga, model.plants[at].tag(), date_of(day))
  expect outcome_of(reply) == model.book(at, day, day >= model.today)
}

pub fn dig(edit model: Model, olga: TestClient, at: Size, day: Int) {
  was = copy model.plants[at]
  reply = dug_up(olga, was.tag(), if day == model.today { none } else { date_of(day) })
  outcome = model.book(at, day, was.found_on <= day <= model.today)
  expect outcome_of(reply) == outcome
  if outcome != "ok" { return }

  permission = reply.text_at("find.permission")
  if day == was.day { expect was.place?.0 == permission }
  model.digs += 1
  model.plants[at].dug_under = permission
  model.plants[at].dig_number = model.digs
}

pub fn admit(edit model: Model, olga: TestClient, at: Size, permission: Size, day: Int) {
  (was, Granted { id, parcels: ever_for, .. }) =
    (copy model.plants[at], copy model.permissions[permission])
  reply = admitted(olga, was.tag(), id, if day == model.today { none } else { date_of(day) })

  var trial = copy model
  outcome = match trial.book(at, day, was.found_on <= day <= model.today) {
    "already_dug" => "already_dug"
    "bad_day" => "bad_day"
    _ if not ever_for.has(was.parcel) => "wrong_parcel"
    "ok" => "has_room"
    else => "ok"
  }

  expect outcome_of(reply) == outcome
  if outcome != "ok" { return }

  model.digs += 1
  model.plants[at] = Cactus { ..was, day, dug_under: id, dig_number: model.digs, has_place: false }
  put_out = model.make_way(id)
  expect put_out.size <= 1 and put_out.all(plant => plant.dug_under is none)  // Nobody is held.
  expect tags_at(reply, "do_not_dig") == put_out.map(plant => plant.tag())
  expect reply.text_at("find.status") == model.plants[at].status()
}

pub fn release(edit model: Model, olga: TestClient, at: Size) {
  is_dug = model.plants[at].dug_under is not none
  reply = released(olga, model.plants[at].tag())
  expect outcome_of(reply) == if is_dug { "already_dug" } else { "ok" }
  if is_dug { return }

  gone = model.plants.remove(at)
  model.void_tags.push(gone.tag())
  model.released.push(gone.family[0])
  model.share_out()
}

pub fn replace_tag(edit model: Model, olga: TestClient, at: Size, member: Size) {
  edit piece = model.plants[at].family[member]
  lost = piece.tag()
  piece.tags.push(new_tag_for(olga, lost))
  model.void_tags.push(lost)
}

pub fn take_cuttings(edit plant: Cactus, olga: TestClient, member: Size, count: Int) {
  parent = copy plant.family[member]
  reply = cut(olga, parent.tag(), count)
  expect outcome_of(reply) == if plant.dug_under is none { "not_dug" } else { "ok" }
  if plant.dug_under is none { return }

  for at in 0..count {
    tag = reply.text_at("plants.{at}.tag")
    plant.family.push(Piece { tags: [tag], parent: member, holder: parent.holder })
  }
}

pub fn sell(edit plant: Cactus, olga: TestClient, member: Size, seller: Text?, buyer: Text) {
  outcome = if plant.dug_under is none {
    "not_dug"
  } else if not plant.has_place {
    "held"
  } else if seller != plant.family[member].holder {
    "wrong_seller"
  } else {
    "ok"
  }

  expect outcome_of(sold(olga, plant.family[member].tag(), buyer, seller)) == outcome
  if outcome != "ok" { return }

  plant.family[member].sales.push((seller, buyer))
  plant.family[member].holder = buyer
}

pub fn take_back(edit plant: Cactus, olga: TestClient, member: Size, from: Text) {
  outcome = if plant.dug_under is none {
    "not_dug"
  } else if plant.family[member].holder != from {
    "wrong_holder"
  } else {
    "ok"
  }

  expect outcome_of(returned(olga, plant.family[member].tag(), from.upper_ascii())) == outcome
  if outcome != "ok" { return }

  plant.family[member].sales.push((from, none))
  plant.family[member].holder = none
}

pub fn end(edit model: Model, olga: TestClient, at: Size, member: Size, reason: Text) {
  piece = copy model.plants[at].family[member]
  outcome = if model.plants[at].dug_under is none {
    "not_dug"
  } else if reason == "given_back" and piece.holder is not none {
    "not_in_yard"
  } else {
    "ok"
  }

  reply = ended(olga, piece.tag(), reason)
  expect outcome_of(reply) == outcome
  if outcome != "ok" { return }

  before = copy model.plants
  model.plants[at].family[member].ended = reason
  model.void_tags.push(piece.tag())
  model.share_out()

  var cleared = List<Text>()
  for position, was in before {
    now = model.plants[position]
    expect now.has_place or not was.has_place or now.is_given_back()  // No other loses its place.
    if was.status() == "held" and now.has_place { cleared.append(now.live_tags()) }
  }

  expect reply.json_at("cleared") == json.encode(cleared)
}

pub data Description { species: Text? = none, cm: Int? = none }

// The crew's correction can't be made if it would leave any plant without the place that it has. A
// manager's always can, and a dug plant's permission then makes way as if it had been amended.
pub fn correct(
  edit model: Model,
  client: TestClient,
  is_manager: Bool,
  at: Size,
  member: Size,
  sent: Description,
) {
  was = copy model.plants[at]
  reason = "typo {was.corrections.size}"
  now = Cactus { ..was, species: sent.species else was.species, height: sent.cm else was.height }

  var trial = copy model, put_out = List<Cactus>()
  if now != was {
    trial.plants[at] = Cactus { ..now, is_disturbed: true }
    trial.plants[at].corrections.push(Earlier {
      species: was.species,
      height_cm: was.height,
      reason,
    })

    put_out = trial.make_way(was.dug_under)
  }

  outcome = if member > 0 and was.family[0].ended is none {
    "is_cutting"
  } else if not put_out.is_empty() and not is_manager {
    "no_room"
  } else {
    "ok"
  }

  typed = sent.species.map(name => " {name.upper_ascii()}")
  reply = corrected(client, was.family[member].tag(), typed, sent.cm, reason)
  expect outcome_of(reply) == outcome
  if outcome != "ok" { return }

  expect reply.text_at("plant.tag") == was.family[member].tag()
  expect (tags_at(reply, "held"), tags_at(reply, "do_not_dig")) == held_and_do_not_dig(put_out)
  model = trial
}

pub fn try_void_tag(olga: TestClient, tag: Str, today: Int) {
  for (verb, body) in [
    ("reschedule", json.object().put("dig_on", date_of(today)).finish()),
    ("dig", `{}`),
    ("admit", `{"permission":"any"}`),
    ("release", ""),
    ("cuttings", `{}`),
    ("sell", `{"buyer":"Ana"}`),
    ("return", `{"from":"Ana"}`),
    ("end", `{"reason":"died"}`),
    ("end", `{"reason":"given_back"}`),
    ("replace", `{"reason":"lost"}`),
    ("correct", `{"height_cm":1,"reason":"typo"}`),
  ] {
    expect outcome_of(olga.post("/tags/{tag}/{verb}", body)) == "void_tag"
  }
}

// A start on data that's in order changes nothing, not even which line backs a plant.
pub fn restart(olga: TestClient) {
  before = parcels.map(parcel => judging.listed(olga, "/finds?parcel={parcel}"))
  kill()
  start([])
  expect parcels.map(parcel => judging.listed(olga, "/finds?parcel={parcel}")) == before
}
