// Tests of the whole server: who may use each route, what outlasts a fault, and a plain model.
import tasks
import server/access_test { Customer }
import server/request_search
import server/scenarios { Reply, TestClient, anonymous, kill, start }
import ./scenes {
  corrected, cutting_of, dug, grant, march, person, saguaros, signed_in, sold, status_of, tagged,
  with_owner, with_server, withdrawn,
}

// ## Every route

// Everyone works for the same yard. This passes through each state that a plant can be in.
fn set_up_people(name: Str) -> Customer {
  olga = signed_in("olga")
  _ = olga.post("/people", person("{name}-boss", is_manager: true))
  _ = olga.post("/people", person("{name}-crew"))
  leaver_id = olga.post("/people", person("{name}-leaver")).text_at("id")
  (boss, crew, leaver) =
    (signed_in("{name}-boss"), signed_in("{name}-crew"), signed_in("{name}-leaver"))
  expect boss.delete("/people/{leaver_id}").status() == 204

  terms = march(saguaros(4, max_cm: 100)).replace("Ruiz", name)
  id = grant(boss, terms)
  tag = dug(crew, 40)
  _ = sold(crew, cutting_of(crew, tag), name)
  _ = crew.post("/tags/{tag}/replace", `{"reason":"lost"}`)
  _ = crew.post("/tags/{tagged(crew, 40)}/release", "")
  _ = crew.post("/tags/{tagged(crew, 40)}/reschedule", `{"dig_on":"2027-03-02"}`)
  _ = corrected(boss, id, terms)

  // This leaves a hold to list, and a permission to reinstate.
  tall_only = grant(boss, march(saguaros(1, min_cm: 500)))
  _ = dug(crew, 500)
  _ = withdrawn(boss, tall_only)

  Customer {
    people: [boss, crew],
    refused: [
      (crew, "POST PUT DELETE /permissions/*"),
      (crew, "POST DELETE /people/*"),
      (leaver, "/* except /login /healthz /tags/:code"),
    ],
  }
}

test "each route refuses those who may not use it" with scenarios {
  set_time_limit(5m)
  access_test.run(with_server, set_up_people, [:shared("/*")])
}

// The search keeps going until every route has saved something, and seldom reinstates by chance.
// The access test can't have this step, since it would repeat a request that only works once.
fn set_up_for_search(name: Str) -> Customer {
  customer = set_up_people(name)
  boss = customer.people[0]
  id = grant(boss, march(saguaros(1)))
  _ = withdrawn(boss, id)
  _ = boss.post("/permissions/{id}/reinstate", `{"reason":"a mistake"}`)
  customer
}

test "no sequence of requests breaks a rule" (seed: request_search.Seed) with scenarios {
  set_time_limit(5m)
  request_search.run(with_server, seed, set_up_for_search)
}

// ## Faults

// The first two requests replace a tag and report a find, and the third withdraws another
// permission.
fn send_once(olga: TestClient, number: Int, tag: Str, permission: Str) -> Reply {
  client = olga.with_header("idempotency-key", "key-{number}")
  match number {
    0 => client.post("/tags/{tag}/replace", `{"reason":"lost"}`)
    1 => client.post("/finds", scenes.sightings([200]))
    else => withdrawn(client, permission)
  }
}

test "whatever fails, what was acknowledged is kept, and a retry issues no second tag"
    with scenarios {
  set_time_limit(5m)
  with_owner(olga => {
    short = grant(olga, march(saguaros(1, max_cm: 50)))
    tag = dug(olga, 40)
    _ = grant(olga, march(saguaros(5)))
    replies = simulate(() => tasks.map_index(3, i => send_once(olga, i, tag, short)))

    if replies[0].end is :status(201) {
      expect anonymous().get("/tags/{tag}").json_at("is_live") == "false"
    }

    if replies[1].end is :status(200) {
      expect status_of(replies[1].text_at("plants.0.tag")) == "to_dig"
    }

    if replies[2].end is :status(200) { expect olga.get("/holds").int_at("items.size") == 1 }

    retries = tasks.map_index(3, i => send_once(olga, i, tag, short))
    expect retries.map(reply => reply.status()) == [201, 200, 200]
    expect status_of(retries[0].text_at("plant.tag")) == "held"
    expect olga.get("/tags/{tag}/plant").int_at("tags.size") == 2
    expect olga.get("/finds?parcel=lot+7").int_at("items.size") == 2
  })
}

// ## A plain model
//
// It's written from SPEC.md, tries every assignment, and calls none of the server's code.

// Heights are 1 to 3 cm, and days are 1 and 2 March, so that permissions often overlap.
type Small = Int where 1 <= it <= 3
type Day = Int where 1 <= it <= 2
type Room = Int where 0 <= it <= 2
type Pick = Int where 0 <= it <= 11

data Line { ends: (Small, Small), count: Room }
data Offer { days: (Day, Day), lines: [Line; 2] }

type Action =
  | find(Day, [Small; 2])
  | dig(Pick)
  | reschedule(Pick, Day)
  | release(Pick)
  | replace(Pick)
  | cut_and_sell(Pick)
  | correct(Pick, Offer)
  | withdraw_or_reinstate(Pick)
  | crash

data Granted { id: Text, offer: Offer, is_withdrawn: Bool = false }

data Cactus {
  tag: Text,
  height: Int,
  day: Int,
  dug_under: Text? = none,
  is_backed: Bool = true,
  last_backer: Text = "",
}

// Dug plants come first in `plants`, in the order that they were dug.
data Model { permissions: List<Granted>, plants: List<Cactus> = [], void_tags: List<Text> = [] }

fn is_between(value: Int, a: Int, b: Int) -> Bool { a <= value <= b or b <= value <= a }

fn allows(permission: Granted, line: Size, plant: Cactus) -> Bool {
  Offer { days, lines } = permission.offer
  not permission.is_withdrawn
    and lines[line].count > 0
    and is_between(plant.day, days.0, days.1)
    and is_between(plant.height, lines[line].ends.0, lines[line].ends.1)
    and (plant.dug_under else permission.id) == permission.id
}

fn use_up(edit permission: Granted, line: Size) { permission.offer.lines[line].count -= 1 }

fn all_fit(permissions: [Granted], plants: [Cactus]) -> Bool {
  plant = plants.first() else return true
  for at, permission in permissions {
    for line in 0..2 {
      if not allows(permission, line, plant) { continue }
      var left = copy permissions
      use_up(edit left[at], line)
      if all_fit(left, plants[1..]) { return true }
    }
  }

  false
}

// Whether there's room for this plant beside all the others that are backed.
fn Model.has_room(self, plant: Cactus) -> Bool {
  all_fit(@permissions, [plant] + @plants.filter(it => it.is_backed and it.tag != plant.tag))
}

fn terms_of(offer: Offer) -> Text {
  lines = offer.lines.map(
    line => scenes.saguaros(
      line.count,
      min(line.ends.0, line.ends.1),
      max(line.ends.0, line.ends.1),
    )
  )
  (a, b) = offer.days
  scenes.march(lines.join(","))
    .replace("03-01", "03-0{min(a, b)}")
    .replace("03-31", "03-0{max(a, b)}")
}

fn Model.act(edit self, olga: TestClient, action: Action) {
  match action {
    :find(day, heights) => {
      reply = olga.post("/finds", scenes.sightings(heights.map(it => Int(it)), "2027-03-0{day}"))
      for at, height in heights {
        plant = Cactus { tag: "", height, day }
        has_room = @has_room(plant)
        expect (reply.text_at("plants.{at}.outcome") == "tagged") == has_room
        if has_room {
          @plants.push(Cactus { ..plant, tag: reply.text_at("plants.{at}.tag") })
        }
      }
    }
    :correct(pick, offer) => {
      edit permission = @permissions[pick % @permissions.size]
      expect corrected(olga, permission.id, terms_of(offer)).status() == 200
      permission.offer = offer
    }
    :withdraw_or_reinstate(pick) => {
      edit permission = @permissions[pick % @permissions.size]
      verb = if permission.is_withdrawn { "reinstate" } else { "withdraw" }
      expect olga.post("/permissions/{permission.id}/{verb}", `{"reason":"x"}`).status() == 200
      permission.is_withdrawn = not permission.is_withdrawn
    }
    :crash => {
      kill()
      start([])
    }
    :dig(pick) | :reschedule(pick, _) | :release(pick) | :replace(pick) | :cut_and_sell(pick) => {
      if not @plants.is_empty() { @act_on_plant(olga, pick % @plants.size, action) }
    }
  }
}

fn Model.act_on_plant(edit self, olga: TestClient, at: Size, action: Action) {
  plant = copy @plants[at]
  is_undug = plant.dug_under is none
  path = "/tags/{plant.tag}"
  if action is :dig(_) {
    today = Cactus { ..plant, day: 1, is_backed: true }
    reply = olga.post("{path}/dig", `{}`)
    expect reply.status() == if is_undug and @has_room(today) { 200 } else { 409 }
    if reply.status() != 200 { return }
    _ = @plants.remove(at)
    place = @plants.count(it => it.dug_under is not none)
    @plants.insert(place, Cactus { ..today, dug_under: reply.text_at("find.permission") })
  } else if action is :reschedule(_, day) {
    moved = Cactus { ..plant, day, is_backed: true }
    status = olga.post("{path}/reschedule", "\{\"dig_on\":\"2027-03-0{day}\"}").status()
    expect status == if is_undug and @has_room(moved) { 200 } else { 409 }
    if status == 200 { @plants[at] = moved }
  } else if action is :release(_) {
    expect olga.post("{path}/release", "").status() == if is_undug { 204 } else { 409 }
    if is_undug { @void_tags.push(@plants.remove(at).tag) }
  } else if action is :replace(_) {
    @plants[at].tag = olga.post("{path}/replace", `{"reason":"lost"}`).text_at("plant.tag")
    @void_tags.push(plant.tag)
  } else {
    tag = if is_undug { plant.tag } else { cutting_of(olga, plant.tag) }
    expect sold(olga, tag, "Ana").status()
      == if plant.is_backed and not is_undug { 201 } else { 409 }
  }
}

// Reads what the server has decided for each plant, and judges it. A plant may lose its place only
// if its own permission is the one that was `revised`.
fn Model.review(edit self, olga: TestClient, revised: Text?) {
  var left = copy @permissions, backed_so_far = List<Cactus>()
  for edit plant in @plants {
    record = olga.get("/tags/{plant.tag}/plant")
    expect record.text_at("plant.tag") == plant.tag
    is_backed = ["to_dig", "clear"].has(record.text_at("find.status"))
    expect is_backed or not plant.is_backed or revised == plant.last_backer
    plant.is_backed = is_backed

    if plant.dug_under is some(id) {
      expect record.text_at("find.permission") == id
      expect is_backed == all_fit(@permissions, backed_so_far + [plant])
    }

    if not is_backed { continue }
    plant.last_backer = record.text_at("find.permission")
    at = left.find_where(it => it.id == plant.last_backer) else panic("it's unknown")
    expect allows(left[at], record.int_at("find.line"), plant)
    use_up(edit left[at], record.int_at("find.line"))
    backed_so_far.push(plant)
  }

  for plant in @plants { expect plant.is_backed or not @has_room(plant) }
  held = @plants.count(plant => plant.dug_under is not none and not plant.is_backed)
  expect olga.get("/holds").int_at("items.size") == held
}

test "the server agrees with a plain model" (
  offers: [Offer; 3],
  first: [Small; 2],
  actions: [Action; 24],
) with scenarios {
  set_time_limit(5m)
  with_owner(olga => {
    var model = Model {
      permissions: offers.map(offer => Granted { id: grant(olga, terms_of(offer)), offer }),
    }

    model.act(olga, :find(1, first))
    model.review(olga, revised: none)
    for action in actions {
      model.act(olga, action)
      model.review(olga, revised: match action {
        :correct(pick, _) | :withdraw_or_reinstate(pick) => model.permissions[pick % 3].id
        else => none
      })
    }

    for tag in model.void_tags {
      expect anonymous().get("/tags/{tag}").json_at("is_live") == "false"
    }
  })
}
