// Judges random work at the real server by a plain model. The model is written from SPEC.md and
// NOTES.md, tries every assignment, and calls none of the server's code.
//
// It works out which plants have a place. Several assignments may do that, so it reads from the
// server which line backs each, and checks that.
import json { Json }
import random
import server/scenarios { Reply, TestClient, anonymous, kill, move_clock, start }
import ./scenes {
  Placing, admitted, amended, corrected, crew_of, cut, dated, dug_up, ended, grant, new_tag_for,
  record_of, reinstated, released, rescheduled, restart_with, returned, sold, tags_at, with_owner,
  withdrawn,
}

// ## The model

// Days are those of March 2027. Heights are 1 to 3 cm, so that lines often overlap.
data Line is Json { species: Text, min_cm: Int, max_cm: Int, count: Int }
data Offer { parcel: Text, first_day: Int, last_day: Int, lines: List<Line> }

// `parcels` has that of each version.
data Granted { id: Text, offer: Offer, parcels: List<Text>, is_withdrawn: Bool = false }

// The plant that was found, or a cutting. Its tags are oldest first, and only the last can be live.
data Piece {
  tags: List<Text>,
  parent: Size? = none,  // a position in the family
  holder: Text? = none,
  sales: List<(Text?, Text?)> = [],
  ended: Text? = none,
}

fn Piece.tag(self) -> Text { @tags[@tags.size - 1] }

data Earlier is Json { species: Text, height_cm: Int, reason: Text }

data Cactus {
  parcel: Text,
  species: Text,
  height: Int,
  found_on: Int,
  day: Int,
  family: List<Piece> = [],
  corrections: List<Earlier> = [],
  dug_under: Text? = none,
  dig_number: Int = 0,
  has_place: Bool = false,
  place: (Text, Int)? = none,  // the permission and line that the server last showed
  is_disturbed: Bool = false,  // its day, description or permission has just changed
}

// Permissions and plants are in the order that they were recorded.
data Model {
  today: Int = 1,
  permissions: List<Granted> = [],
  plants: List<Cactus> = [],
  digs: Int = 0,
  void_tags: List<Text> = [],
  released: List<Piece> = [],
}

fn covers(offer: Offer, line: Line, plant: Cactus) -> Bool {
  offer.parcel == plant.parcel
    and offer.first_day <= plant.day <= offer.last_day
    and line.species == plant.species
    and line.min_cm <= plant.height <= line.max_cm
}

// The permissions and lines that may back this plant, oldest first, each with its count.
fn Model.options(self, plant: Cactus) -> List<((Text, Int), Int)> {
  var options = List<((Text, Int), Int)>()
  for Granted { id, offer, is_withdrawn, .. } in @permissions {
    if is_withdrawn or (plant.dug_under else id) != id { continue }
    for at, line in offer.lines {
      if covers(offer, line, plant) { options.push(((id, at), line.count)) }
    }
  }

  options
}

// Tries every way of backing these plants, when the places in `taken` have gone.
fn Model.all_fit(self, plants: [Cactus], edit taken: List<(Text, Int)>) -> Bool {
  plant = plants.last() else return true
  for (place, count) in @options(plant) {
    if taken.count(it => it == place) >= count { continue }
    taken.push(place)
    rest_fit = @all_fit(plants[..plants.size - 1], edit taken)
    _ = taken.pop()
    if rest_fit { return true }
  }

  false
}

// Gives a place to each plant in turn that fits beside those before it. The dug ones go in the
// order of their digs, and then come those that have a place, with the disturbed ones last, and
// then those that are waiting. Among equals, the older goes first.
fn Model.share_out(edit self) {
  turns = List.filled_by(@plants.size, at => at).sorted_by(at => {
    plant = @plants[at]
    if plant.dug_under is not none { return (0, plant.dig_number) }
    (if not plant.has_place { 3 } else if plant.is_disturbed { 2 } else { 1 }, at)
  })

  var placed = List<Cactus>()
  for at in turns {
    plant = copy @plants[at]
    rivals = placed.filter(it => it.parcel == plant.parcel and it.species == plant.species)
    var taken = List<(Text, Int)>()
    has_place = not plant.is_given_back() and @all_fit(rivals + [plant], edit taken)
    if has_place { placed.push(plant) }
    @plants[at] = Cactus { ..plant, has_place, is_disturbed: false }
  }
}

// Shares out again with this permission's plants disturbed, if one is named. Returns the plants
// that lose their places, as they were.
fn Model.make_way(edit self, permission: Text?) -> List<Cactus> {
  if permission is some(id) {
    for edit plant in @plants { plant.is_disturbed = plant.place?.0 == id }
  }

  before = copy @plants
  @share_out()

  var put_out = List<Cactus>()
  for at, was in before {
    if not was.has_place or @plants[at].has_place { continue }
    expect was.is_disturbed  // No other plant loses its place.
    put_out.push(was)
  }

  put_out
}

fn Model.load(self, place: (Text, Int)) -> Int { @plants.count(it => it.place == place) }

// That of the plant that was found, or if that has ended, of a cutting that hasn't.
fn Cactus.tag(self) -> Text { @living()[0].tag() }

fn Cactus.living(self) -> List<Piece> { @family.filter(piece => piece.ended is none) }

fn Cactus.live_tags(self) -> List<Text> { @living().map(piece => piece.tag()) }

fn Cactus.is_given_back(self) -> Bool {
  @family.first()?.ended == "given_back" and @living().is_empty()
}

fn Cactus.status(self) -> Text {
  if @is_given_back() { return "given_back" }
  match (@dug_under is not none, @has_place) {
    (false, true) => "to_dig"
    (false, false) => "do_not_dig"
    (true, true) => "clear"
    (true, false) => "held"
  }
}

// ## Requests, and the replies that they should get

fn date_of(day: Int) -> Text {
  if day < 1 { "2027-02-{28 + day}" } else { "2027-03-{day.zero_pad(2)}" }
}

fn terms_of(offer: Offer) -> Text {
  lines = offer.lines.map(line => json.encode(line)).join(",")
  dated(lines, date_of(offer.first_day), date_of(offer.last_day), offer.parcel)
}

// The code of a refusal, or "ok".
fn outcome_of(reply: Reply) -> Text {
  if reply.status() < 300 { "ok" } else { reply.text_at("error") }
}

// The live tags of those of these plants that are dug, and of those that aren't.
fn held_and_do_not_dig(put_out: [Cactus]) -> (List<Text>, List<Text>) {
  (
    put_out.filter(plant => plant.dug_under is not none).flat_map(plant => plant.live_tags()),
    put_out.filter(plant => plant.dug_under is none).flat_map(plant => plant.live_tags()),
  )
}

fn Model.add_permission(edit self, olga: TestClient, offer: Offer) {
  @permissions.push(Granted { id: grant(olga, terms_of(offer)), offer, parcels: [offer.parcel] })
  @share_out()
}

// Amends a permission, or with no offer, withdraws or reinstates it.
fn Model.revise(edit self, olga: TestClient, at: Size, offer: Offer?) {
  Granted { id, is_withdrawn, .. } = copy @permissions[at]
  reply = match offer {
    some(new) => amended(olga, id, terms_of(new))
    none => if is_withdrawn { reinstated(olga, id) } else { withdrawn(olga, id) }
  }

  match offer {
    some(new) => {
      @permissions[at].offer = new
      @permissions[at].parcels.push(new.parcel)
    }
    none => @permissions[at].is_withdrawn = not is_withdrawn
  }

  // The reply has these by line, and no order is promised.
  (_, do_not_dig) = held_and_do_not_dig(@make_way(id))
  expect tags_at(reply, "do_not_dig").sorted() == do_not_dig.sorted()
  @judge_holds(json.decode<Listing>(reply.json_at("holds")).items, [id])
}

data Sighting is Json { species: Text, height_cm: Int }

fn Model.report(edit self, olga: TestClient, parcel: Str, day: Int, seen: List<Sighting>) {
  body = json.object().put("parcel", parcel).put("plants", seen)
  reply = olga.post(
    "/finds",
    if day == @today { body.finish() } else { body.put("dig_on", date_of(day)).finish() },
  )
  expect outcome_of(reply) == if day < @today { "bad_day" } else { "ok" }
  if day < @today { return }

  for at, Sighting { species, height_cm } in seen {
    plant = Cactus { parcel, species, height: height_cm, found_on: @today, day }
    oldest_with_room = @options(plant).first_where(((place, count)) => @load(place) < count)?.0
    @plants.push(plant)
    @share_out()

    is_tagged = @plants.last()?.has_place == true
    expect reply.text_at("plants.{at}.outcome") == if is_tagged { "tagged" } else { "refused" }
    _ = @plants.pop()
    if not is_tagged { continue }

    found = Piece { tags: [reply.text_at("plants.{at}.tag")] }
    @plants.push(Cactus { ..plant, family: [found], has_place: true })
    if seen.size == 1 and oldest_with_room is some((id, _)) {
      expect reply.text_at("plants.0.permission") == id
    }
  }
}

// Returns the outcome of moving an undug plant to this day. A refusal changes nothing.
fn Model.book(edit self, at: Size, day: Int, is_allowed_day: Bool) -> Text {
  if @plants[at].dug_under is not none { return "already_dug" }
  if not is_allowed_day { return "bad_day" }

  var booked = copy self
  booked.plants[at].day = day
  booked.plants[at].is_disturbed = true
  booked.share_out()
  if not booked.plants[at].has_place { return "no_room" }
  self = booked
  "ok"
}

fn Model.reschedule(edit self, olga: TestClient, at: Size, day: Int) {
  reply = rescheduled(olga, @plants[at].tag(), date_of(day))
  expect outcome_of(reply) == @book(at, day, day >= @today)
}

fn Model.dig(edit self, olga: TestClient, at: Size, day: Int) {
  was = copy @plants[at]
  reply = dug_up(olga, was.tag(), if day == @today { none } else { date_of(day) })
  outcome = @book(at, day, was.found_on <= day <= @today)
  expect outcome_of(reply) == outcome
  if outcome != "ok" { return }

  permission = reply.text_at("find.permission")
  if day == was.day { expect was.place?.0 == permission }
  @digs += 1
  @plants[at].dug_under = permission
  @plants[at].dig_number = @digs
}

fn Model.admit(edit self, olga: TestClient, at: Size, permission: Size, day: Int) {
  (was, Granted { id, parcels: ever_for, .. }) = (copy @plants[at], copy @permissions[permission])
  reply = admitted(olga, was.tag(), id, if day == @today { none } else { date_of(day) })

  var trial = copy self
  outcome = match trial.book(at, day, was.found_on <= day <= @today) {
    "already_dug" => "already_dug"
    "bad_day" => "bad_day"
    _ if not ever_for.has(was.parcel) => "wrong_parcel"
    "ok" => "has_room"
    else => "ok"
  }

  expect outcome_of(reply) == outcome
  if outcome != "ok" { return }

  @digs += 1
  @plants[at] = Cactus { ..was, day, dug_under: id, dig_number: @digs, has_place: false }
  put_out = @make_way(id)
  expect put_out.size <= 1 and put_out.all(plant => plant.dug_under is none)  // Nobody is held.
  expect tags_at(reply, "do_not_dig") == put_out.map(plant => plant.tag())
  expect reply.text_at("find.status") == @plants[at].status()
}

fn Model.release(edit self, olga: TestClient, at: Size) {
  is_dug = @plants[at].dug_under is not none
  reply = released(olga, @plants[at].tag())
  expect outcome_of(reply) == if is_dug { "already_dug" } else { "ok" }
  if is_dug { return }

  gone = @plants.remove(at)
  @void_tags.push(gone.tag())
  @released.push(gone.family[0])
  @share_out()
}

fn Model.replace_tag(edit self, olga: TestClient, at: Size, member: Size) {
  edit piece = @plants[at].family[member]
  lost = piece.tag()
  piece.tags.push(new_tag_for(olga, lost))
  @void_tags.push(lost)
}

fn Cactus.cut(edit self, olga: TestClient, member: Size, count: Int) {
  parent = copy @family[member]
  reply = cut(olga, parent.tag(), count)
  expect outcome_of(reply) == if @dug_under is none { "not_dug" } else { "ok" }
  if @dug_under is none { return }

  for at in 0..count {
    tag = reply.text_at("plants.{at}.tag")
    @family.push(Piece { tags: [tag], parent: member, holder: parent.holder })
  }
}

fn Cactus.sell(edit self, olga: TestClient, member: Size, seller: Text?, buyer: Text) {
  outcome = if @dug_under is none {
    "not_dug"
  } else if not @has_place {
    "held"
  } else if seller != @family[member].holder {
    "wrong_seller"
  } else {
    "ok"
  }

  expect outcome_of(sold(olga, @family[member].tag(), buyer, seller)) == outcome
  if outcome != "ok" { return }

  @family[member].sales.push((seller, buyer))
  @family[member].holder = buyer
}

fn Cactus.take_back(edit self, olga: TestClient, member: Size, from: Text) {
  outcome = if @dug_under is none {
    "not_dug"
  } else if @family[member].holder != from {
    "wrong_holder"
  } else {
    "ok"
  }

  expect outcome_of(returned(olga, @family[member].tag(), from.upper_ascii())) == outcome
  if outcome != "ok" { return }

  @family[member].sales.push((from, none))
  @family[member].holder = none
}

fn Model.end(edit self, olga: TestClient, at: Size, member: Size, reason: Text) {
  piece = copy @plants[at].family[member]
  outcome = if @plants[at].dug_under is none {
    "not_dug"
  } else if reason == "given_back" and piece.holder is not none {
    "not_in_yard"
  } else {
    "ok"
  }

  reply = ended(olga, piece.tag(), reason)
  expect outcome_of(reply) == outcome
  if outcome != "ok" { return }

  before = copy @plants
  @plants[at].family[member].ended = reason
  @void_tags.push(piece.tag())
  @share_out()

  var cleared = List<Text>()
  for position, was in before {
    now = @plants[position]
    expect now.has_place or not was.has_place or now.is_given_back()  // No other loses its place.
    if was.status() == "held" and now.has_place { cleared.append(now.live_tags()) }
  }

  expect reply.json_at("cleared") == json.encode(cleared)
}

data Description { species: Text? = none, cm: Int? = none }

// The crew's correction can't be made if it would leave any plant without the place that it has. A
// manager's always can, and a dug plant's permission then makes way as if it had been amended.
fn Model.correct(
  edit self,
  client: TestClient,
  is_manager: Bool,
  at: Size,
  member: Size,
  sent: Description,
) {
  was = copy @plants[at]
  reason = "typo {was.corrections.size}"
  now = Cactus { ..was, species: sent.species else was.species, height: sent.cm else was.height }

  var trial = copy self, put_out = List<Cactus>()
  if now != was {
    trial.plants[at] = Cactus { ..now, is_disturbed: true }
    trial.plants[at].corrections.push(Earlier {
      species: was.species,
      height_cm: was.height,
      reason,
    })

    put_out = trial.make_way(was.dug_under)
  }

  outcome = if member > 0 and was.family[0].ended is none {
    "is_cutting"
  } else if not put_out.is_empty() and not is_manager {
    "no_room"
  } else {
    "ok"
  }

  typed = sent.species.map(name => " {name.upper_ascii()}")
  reply = corrected(client, was.family[member].tag(), typed, sent.cm, reason)
  expect outcome_of(reply) == outcome
  if outcome != "ok" { return }

  expect reply.text_at("plant.tag") == was.family[member].tag()
  expect (tags_at(reply, "held"), tags_at(reply, "do_not_dig")) == held_and_do_not_dig(put_out)
  self = trial
}

fn try_void_tag(olga: TestClient, tag: Str, today: Int) {
  for (verb, body) in [
    ("reschedule", json.object().put("dig_on", date_of(today)).finish()),
    ("dig", `{}`),
    ("admit", `{"permission":"any"}`),
    ("release", ""),
    ("cuttings", `{}`),
    ("sell", `{"buyer":"Ana"}`),
    ("return", `{"from":"Ana"}`),
    ("end", `{"reason":"died"}`),
    ("end", `{"reason":"given_back"}`),
    ("replace", `{"reason":"lost"}`),
    ("correct", `{"height_cm":1,"reason":"typo"}`),
  ] {
    expect outcome_of(olga.post("/tags/{tag}/{verb}", body)) == "void_tag"
  }
}

// ## What the server should show

data ShownFind is Json {
  species: Text,
  height_cm: Int,
  dig_on: Text,
  status: Text,
  permission: Text? = none,
  line: Int? = none,
}

data ShownPlant is Json {
  id: Text,
  tag: Text,
  parent: Text? = none,
  holder: Text? = none,
  ended: Text? = none,
}

data Shown is Json { find: ShownFind, plants: List<ShownPlant>, reason: Text? = none }
data ShownSale is Json { seller: Text? = none, buyer: Text? = none }
data ShownVoiding is Json { reason: Text }
data ShownTag is Json { tag: Text, voided: ShownVoiding? = none }

data Record is Json {
  plant: ShownPlant? = none,
  find: ShownFind? = none,
  tags: List<ShownTag>,
  sales: List<ShownSale>,
  corrections: List<Earlier>,
}

data Listing is Json { items: List<Shown>, next: Text? = none }

// Follows a list through its pages.
fn listed(olga: TestClient, path_and_query: Str) -> List<Shown> {
  var items = List<Shown>(), from = ""
  loop {
    page = json.decode<Listing>(olga.get("{path_and_query}&from={from}").body)
    items.append(page.items)
    from = page.next else return items
  }
}

const parcels: List<Text> = ["north", "south"]

fn Model.review(edit self, olga: TestClient) {
  for parcel in parcels {
    shown = listed(olga, "/finds?parcel={parcel}&limit=10")
    here = List.filled_by(@plants.size, at => at).filter(at => @plants[at].parcel == parcel)
    expect shown.size == here.size
    for position, at in here {
      @plants[at].place = @judge(@plants[at], shown[position], @plants[at].family)
    }
  }

  counts = olga.get("/permissions")
  for at, Granted { id, offer, .. } in @permissions {
    loads = List.filled_by(offer.lines.size, line => @load((id, line)))
    expect counts.json_at("items.{at}.backed") == json.encode(loads)
    for line, load in loads { expect load <= offer.lines[line].count }

    holds = listed(olga, "/permissions/{id}/holds?limit=2")
    @judge_holds(holds, [id])
    expect counts.int_at("items.{at}.held") == holds.size
  }

  @judge_holds(listed(olga, "/holds?limit=2"), @permissions.map(permission => permission.id))
}

data Filter { holder: Text? = none, in_yard: Bool? = none }

fn Filter.pick(self, plant: Cactus) -> List<Piece> {
  var pieces = plant.living()
  if @holder is some(name) { pieces.retain(piece => piece.holder == name) }
  if @in_yard == true { pieces.retain(piece => piece.holder is none) }
  if @in_yard == false { pieces.retain(piece => piece.holder is not none) }
  pieces
}

fn Model.review_filtered(self, olga: TestClient, filter: Filter) {
  var query = "limit=1"
  if filter.holder is some(name) { query.add("&holder={name.upper_ascii().replace(" ", "++")}") }
  if filter.in_yard is some(flag) { query.add("&in_yard={flag}") }

  ids = @permissions.map(permission => permission.id)
  @judge_holds(listed(olga, "/holds?{query}"), ids, filter)
  for id in ids {
    @judge_holds(listed(olga, "/permissions/{id}/holds?{query}"), [id], filter)
  }
}

// The list has to have just the plants and cuttings that are held under these permissions, haven't
// ended, and pass the filter.
fn Model.judge_holds(self, shown: [Shown], ids: [Text], filter: Filter = Filter {}) {
  var held = List<(Cactus, Granted)>()
  for permission in @permissions.filter(it => ids.has(it.id)) {
    for plant in @plants {
      is_held = plant.dug_under == permission.id and not plant.has_place
      if is_held and not filter.pick(plant).is_empty() { held.push((plant, permission)) }
    }
  }

  expect shown.size == held.size
  for at, (plant, Granted { offer, is_withdrawn, .. }) in held {
    expect @judge(plant, shown[at], filter.pick(plant)) is none
    is_covered = offer.lines.any(line => covers(offer, line, plant))
    expect shown[at].reason
      == if is_withdrawn { "withdrawn" } else if is_covered { "over_count" } else { "not_covered" }
  }
}

// Every tag that was ever issued leads to all of its plant's tags and sales, whatever became of
// that plant. One that was released has no status and no corrections.
fn Piece.review_record(self, olga: TestClient, take status: Text?, corrections: [Earlier]) {
  var voidings = List<Text?>.filled(@tags.size - 1, "lost")
  voidings.push(if status is none { "released" } else { @ended })

  for tag in @tags {
    reply = record_of(olga, tag)
    expect reply.status() == 200

    record = json.decode<Record>(reply.body)
    expect record.find?.status == status and record.plant?.tag == status.map(_ => @tag())
    expect record.plant?.ended == @ended and record.plant?.holder == @holder
    expect record.sales.map(it => (it.seller, it.buyer)) == @sales
    expect record.corrections == corrections
    expect record.tags.map(it => it.tag) == @tags
    expect record.tags.map(it => it.voided?.reason) == voidings
  }
}

// Checks a plant's own record, and what a stranger is told of each tag that it has had.
fn Cactus.review_piece(self, olga: TestClient, member: Size) {
  @family[member].review_record(olga, @status(), @corrections)

  tags = @family[member].tags
  for at, tag in tags {
    is_live = at == tags.size - 1 and @family[member].ended is none
    told = json.object().put("tag", tag).put("is_live", is_live)
    expect anonymous().get("/tags/{tag}").body
      == if is_live {
        told.put("status", @status()).put("species", @species).put("dig_on", date_of(@day)).finish()
      } else {
        told.finish()
      }
  }
}

// Checks what's shown of one plant, which has to be just these pieces, and returns its place.
fn Model.judge(self, plant: Cactus, shown: Shown, pieces: [Piece]) -> (Text, Int)? {
  ShownFind { species, height_cm, dig_on, status, permission, line } = shown.find
  expect (species, height_cm, dig_on) == (plant.species, plant.height, date_of(plant.day))
  expect shown.plants.map(it => (it.tag, it.holder, it.ended))
    == pieces.map(it => (it.tag(), it.holder, it.ended))
  for at, piece in pieces {
    expect (shown.plants[at].parent is none) == (piece.parent is none)
    parent_tag = plant.family[piece.parent else continue].tag()
    if shown.plants.first_where(it => it.tag == parent_tag) is some(parent) {
      expect shown.plants[at].parent == parent.id
    }
  }

  expect status == plant.status()
  expect (line is not none) == plant.has_place
  expect plant.dug_under is none or permission == plant.dug_under

  place = (try permission, try line)
  expect @options(plant).any(option => option.0 == place)
  place
}

// ## Random work
//
// Most of it is for one parcel and one species, and for about today, so that plants compete.

fn mostly<T: Copy + Owned>(edit rng: random.Rng, usual: T, rare: [T]) -> T {
  if rng.below(5) > 0 { usual } else { rare[rng.below(rare.size)] }
}

fn any_parcel(edit rng: random.Rng) -> Text { mostly(edit rng, parcels[0], parcels[1..]) }

fn any_species(edit rng: random.Rng) -> Text {
  if rng.below(5) > 0 { "saguaro" } else { "cholla" }
}

fn Model.any_offer(self, edit rng: random.Rng) -> Offer {
  var lines = List<Line>()
  for _ in 0..1 + rng.below(2) {
    min_cm = mostly(edit rng, 1, [2, 3])
    max_cm = max(min_cm, 1 + rng.below(4))
    lines.push(Line { species: any_species(edit rng), min_cm, max_cm, count: rng.below(4) })
  }

  first_day = @today + mostly(edit rng, -2, [0, 1])
  Offer {
    parcel: any_parcel(edit rng),
    first_day,
    last_day: max(first_day, @today + rng.below(4)),
    lines,
  }
}

// Usually a change to just one count, which makes plants lose their places and get them back.
fn Model.any_amendment(self, edit rng: random.Rng, at: Size) -> Offer {
  if rng.below(3) == 0 { return @any_offer(edit rng) }
  var offer = copy @permissions[at].offer
  line = rng.below(offer.lines.size)
  offer.lines[line].count = rng.below(4)
  offer
}

// Usually one that's dug, or else usually one that isn't. It has a piece that hasn't ended.
fn Model.any_plant(self, edit rng: random.Rng, is_dug: Bool) -> Size? {
  all = List
    .filled_by(@plants.size, at => Size(at))
    .filter(at => not @plants[at].living().is_empty())
  wanted = all.filter(at => (@plants[at].dug_under is not none) == is_dug)
  rng.choice(if rng.below(8) > 0 { wanted } else { all })
}

// Usually one that has no place for today, if there is one.
fn Model.any_to_admit(self, edit rng: random.Rng) -> Size? {
  unplaced = List.filled_by(@plants.size, at => Size(at)).filter(at => {
    @plants[at].dug_under is none and (not @plants[at].has_place or @plants[at].day != @today)
  })

  if rng.below(5) > 0 and rng.choice(unplaced) is some(at) { return at }
  @any_plant(edit rng, is_dug: false)
}

fn any_filter(edit rng: random.Rng) -> Filter {
  Filter {
    holder: if rng.below(2) == 0 { none } else { "buyer {rng.below(3)}" },
    in_yard: if rng.below(3) == 0 { none } else { rng.below(2) == 0 },
  }
}

// An earlier release's data may give any of the plants any places that the permissions allow. After
// a start, each has its turn.
fn Model.start_on_older_data(edit self, edit rng: random.Rng) {
  var order = List.filled_by(@plants.size, at => at), placings = List<Placing>()
  rng.shuffle(edit order)
  for edit plant in @plants { plant.place = none }
  for at in order {
    open = @options(@plants[at]).filter(((place, count)) => @load(place) < count)
    place = if @plants[at].is_given_back() or rng.below(4) == 0 {
      none
    } else {
      rng.choice(open)?.0
    }

    @plants[at].place = place
    @plants[at].has_place = place is not none
    placings.push(Placing {
      tag: @plants[at].family[0].tag(),
      place: place.map(((id, line)) => (id, Size(line))),
    })
  }

  restart_with(placings)
  @share_out()
}

// A start on data that's in order changes nothing, not even which line backs a plant.
fn restart(olga: TestClient) {
  before = parcels.map(parcel => listed(olga, "/finds?parcel={parcel}"))
  kill()
  start([])
  expect parcels.map(parcel => listed(olga, "/finds?parcel={parcel}")) == before
}

// Each is chosen in proportion to its weight.
table Action            | weight: Size {
  report                | 9
  dig                   | 5
  reschedule            | 3
  release               | 2
  amend                 | 5
  withdraw_or_reinstate | 3
  add_permission        | 2
  next_day              | 2
  restart               | 1
  try_void_tag          | 1
  admit                 | 6
  review_filtered       | 2
  correct               | 12
  start_on_older_data   | 2
  act_in_yard           | 23
}

table YardAction | weight: Size {
  replace_tag    | 1
  cut            | 2
  take_back      | 2
  die            | 1
  give_back      | 3
  sell           | 3
}

fn by_weight<T: Copy + Owned>(edit rng: random.Rng, choices: [T], weight: fn(T) -> Size) -> T {
  lots = choices.flat_map(choice => List.filled(weight(choice), choice))
  lots[rng.below(lots.size)]
}

// Returns none if there was nothing to do it to.
fn Model.act(edit self, olga: TestClient, cal: TestClient, edit rng: random.Rng) -> ()? {
  permission = rng.below(@permissions.size)
  match by_weight(edit rng, Action.all, action => action.weight) {
    :report => {
      var seen = List<Sighting>()
      for _ in 0..1 + rng.below(3) {
        seen.push(Sighting { species: any_species(edit rng), height_cm: 1 + rng.below(3) })
      }

      @report(olga, any_parcel(edit rng), @today + mostly(edit rng, 0, [-1, 1, 1, 2]), seen)
    }
    :dig => {
      at = try @any_plant(edit rng, is_dug: false)
      @dig(olga, at, mostly(edit rng, min(@plants[at].day + rng.below(2), @today), [
        @today - 1,
        @today + 1,
      ]))
    }
    :reschedule =>
      @reschedule(olga, try @any_plant(edit rng, is_dug: false), @today - 1 + rng.below(4))
    :release => @release(olga, try @any_plant(edit rng, is_dug: false))
    :amend => @revise(olga, permission, @any_amendment(edit rng, permission))
    :withdraw_or_reinstate =>
      @revise(olga, @permissions.find_where(it => it.is_withdrawn) else permission, none)
    :add_permission => if @permissions.size < 5 { @add_permission(olga, @any_offer(edit rng)) }
    :next_day => {
      move_clock(24h)
      @today += 1
    }
    :restart => restart(olga)
    :try_void_tag => try_void_tag(olga, try rng.choice(@void_tags), @today)
    :admit => {
      at = try @any_to_admit(edit rng)
      @admit(olga, at, permission, @today + mostly(edit rng, 0, [-1, -1, 1]))
    }
    :review_filtered => @review_filtered(olga, any_filter(edit rng))
    :correct =>
      @correct_any(olga, cal, edit rng, try @any_plant(edit rng, is_dug: rng.below(2) == 0))
    :start_on_older_data => @start_on_older_data(edit rng)
    :act_in_yard => @act_in_yard(olga, edit rng, try @any_plant(edit rng, is_dug: true))
  }

  ()
}

// One that hasn't ended.
fn Cactus.any_member(self, edit rng: random.Rng) -> Size {
  living = List.filled_by(@family.size, it => Size(it)).filter(it => @family[it].ended is none)
  living[rng.below(living.size)]
}

// Olga is a manager, and Cal isn't.
fn Model.correct_any(edit self, olga: TestClient, cal: TestClient, edit rng: random.Rng, at: Size) {
  member = @plants[at].any_member(edit rng)
  sent = match rng.below(4) {
    0 => Description { species: any_species(edit rng) }
    1 => Description { species: any_species(edit rng), cm: 1 + rng.below(3) }
    else => Description { cm: 1 + rng.below(3) }
  }

  is_manager = rng.below(2) == 0
  @correct(if is_manager { olga } else { cal }, is_manager, at, member, sent)
  @plants[at].review_piece(olga, member)
}

fn Model.act_in_yard(edit self, olga: TestClient, edit rng: random.Rng, at: Size) {
  member = @plants[at].any_member(edit rng)
  match by_weight(edit rng, YardAction.all, action => action.weight) {
    :replace_tag => @replace_tag(olga, at, member)
    :cut => @plants[at].cut(olga, member, 1 + rng.below(2))
    :take_back => {
      from = mostly<Text>(edit rng, @plants[at].family[member].holder else "buyer 0", ["buyer 1"])
      @plants[at].take_back(olga, member, from)
    }
    :die => @end(olga, at, member, "died")
    :give_back => @end(olga, at, member, "given_back")
    :sell => {
      seller = mostly<Text?>(edit rng, @plants[at].family[member].holder, [none, "buyer 0"])
      @plants[at].sell(olga, member, seller, "buyer {rng.below(3)}")
    }
  }

  @plants[at].review_piece(olga, member)
}

test "the server agrees with a plain model" (seed: u64) with scenarios {
  set_time_limit(5m)
  with_owner(olga => {
    cal = crew_of(olga)
    var rng = random.new(seed), model = Model {}
    for _ in 0..2 { model.add_permission(olga, model.any_offer(edit rng)) }
    for _ in 0..140 {
      if model.act(olga, cal, edit rng) is not none { model.review(olga) }
    }

    for plant in model.plants {
      for member in 0..plant.family.size { plant.review_piece(olga, member) }
    }

    for piece in model.released { piece.review_record(olga, status: none, corrections: []) }
    for tag in model.void_tags {
      expect anonymous().get("/tags/{tag}").json_at("is_live") == "false"
    }
  })
}

// Work at random seldom holds several plants at once. This starts with many, on lines that overlap.
test "the server agrees with the model all through a recall" (seed: u64) with scenarios {
  set_time_limit(5m)
  with_owner(olga => {
    cal = crew_of(olga)
    var rng = random.new(seed), model = Model {}
    lines = List.filled_by(3, at => {
      Line { species: "saguaro", min_cm: max(1, at), max_cm: min(3, at + 1), count: 3 }
    })

    var offer = Offer { parcel: parcels[0], first_day: 1, last_day: 1, lines }
    model.add_permission(olga, offer)
    model.add_permission(olga, Offer { ..offer, lines: [Line { ..lines[1], count: 1 }] })
    seen = List.filled_by(9, _ => Sighting { species: "saguaro", height_cm: 1 + rng.below(3) })
    model.report(olga, parcels[0], 1, seen)
    for _ in 0..7 {
      model.review(olga)
      model.dig(olga, model.any_plant(edit rng, is_dug: false) else break, 1)
    }

    model.review(olga)
    for edit line in offer.lines { line.count = 1 + rng.below(4) / 3 }
    model.revise(olga, 0, offer)
    model.review(olga)
    model.start_on_older_data(edit rng)

    // One lives on only in its cuttings.
    if model.any_plant(edit rng, is_dug: true) is some(at) {
      model.plants[at].cut(olga, 0, 2)
      model.end(olga, at, 0, "died")
    }

    for _ in 0..12 {
      model.review(olga)
      at = model.any_plant(edit rng, is_dug: rng.below(4) > 0) else continue
      model.correct_any(olga, cal, edit rng, at)
    }

    for _ in 0..20 {
      model.review(olga)
      model.review_filtered(olga, any_filter(edit rng))
      model.act_in_yard(olga, edit rng, model.any_plant(edit rng, is_dug: true) else break)
    }

    model.review(olga)
  })
}
