// Runs generated work through the real server, and judges every step by a plain model that's
// written from SPEC.md. The model tries every assignment, and calls none of the server's code.
import server/scenarios { TestClient, anonymous, kill, start }
import ./scenes { corrected, cutting_of, grant, sold, with_owner, withdrawn }

// Heights are 1 to 3 cm, and days are 1 and 2 March, so that permissions often overlap.
type Small = Int where 1 <= it <= 3
type Day = Int where 1 <= it <= 2
type Room = Int where 0 <= it <= 2
type Pick = Int where 0 <= it <= 11

data Line { ends: (Small, Small), count: Room }
data Offer { days: (Day, Day), lines: [Line; 2] }

type Action =
  | find(Day, [Small; 2])
  | dig(Pick)
  | reschedule(Pick, Day)
  | release(Pick)
  | replace(Pick)
  | cut_and_sell(Pick)
  | correct(Pick, Offer)
  | withdraw_or_reinstate(Pick)
  | crash

data Granted { id: Text, offer: Offer, is_withdrawn: Bool = false }

data Cactus {
  tag: Text,
  height: Int,
  day: Int,
  dug_under: Text? = none,
  is_backed: Bool = true,
  last_backer: Text = "",
}

// Dug plants come first in `plants`, in the order that they were dug.
data Model { permissions: List<Granted>, plants: List<Cactus> = [], void_tags: List<Text> = [] }

fn is_between(value: Int, a: Int, b: Int) -> Bool { a <= value <= b or b <= value <= a }

fn allows(permission: Granted, line: Size, plant: Cactus) -> Bool {
  Offer { days, lines } = permission.offer
  not permission.is_withdrawn
    and lines[line].count > 0
    and is_between(plant.day, days.0, days.1)
    and is_between(plant.height, lines[line].ends.0, lines[line].ends.1)
    and (plant.dug_under else permission.id) == permission.id
}

fn use_up(edit permission: Granted, line: Size) { permission.offer.lines[line].count -= 1 }

fn all_fit(permissions: [Granted], plants: [Cactus]) -> Bool {
  plant = plants.first() else return true
  for at, permission in permissions {
    for line in 0..2 {
      if not allows(permission, line, plant) { continue }
      var left = copy permissions
      use_up(edit left[at], line)
      if all_fit(left, plants[1..]) { return true }
    }
  }

  false
}

// Whether there's room for this plant beside all the others that are backed.
fn Model.has_room(self, plant: Cactus) -> Bool {
  all_fit(@permissions, [plant] + @plants.filter(it => it.is_backed and it.tag != plant.tag))
}

fn terms_of(offer: Offer) -> Text {
  lines = offer.lines.map(
    line => scenes.saguaros(
      line.count,
      min(line.ends.0, line.ends.1),
      max(line.ends.0, line.ends.1),
    )
  )
  (a, b) = offer.days
  scenes.march(lines.join(","))
    .replace("03-01", "03-0{min(a, b)}")
    .replace("03-31", "03-0{max(a, b)}")
}

fn Model.act(edit self, olga: TestClient, action: Action) {
  match action {
    :find(day, heights) => {
      reply = olga.post("/finds", scenes.sightings(heights.map(it => Int(it)), "2027-03-0{day}"))
      for at, height in heights {
        plant = Cactus { tag: "", height, day }
        has_room = @has_room(plant)
        expect (reply.text_at("plants.{at}.outcome") == "tagged") == has_room
        if has_room {
          @plants.push(Cactus { ..plant, tag: reply.text_at("plants.{at}.tag") })
        }
      }
    }
    :correct(pick, offer) => {
      edit permission = @permissions[pick % @permissions.size]
      expect corrected(olga, permission.id, terms_of(offer)).status() == 200
      permission.offer = offer
    }
    :withdraw_or_reinstate(pick) => {
      edit permission = @permissions[pick % @permissions.size]
      verb = if permission.is_withdrawn { "reinstate" } else { "withdraw" }
      expect olga.post("/permissions/{permission.id}/{verb}", `{"reason":"x"}`).status() == 200
      permission.is_withdrawn = not permission.is_withdrawn
    }
    :crash => {
      kill()
      start([])
    }
    :dig(pick) | :reschedule(pick, _) | :release(pick) | :replace(pick) | :cut_and_sell(pick) => {
      if not @plants.is_empty() { @act_on_plant(olga, pick % @plants.size, action) }
    }
  }
}

fn Model.act_on_plant(edit self, olga: TestClient, at: Size, action: Action) {
  plant = copy @plants[at]
  is_undug = plant.dug_under is none
  path = "/tags/{plant.tag}"
  if action is :dig(_) {
    today = Cactus { ..plant, day: 1, is_backed: true }
    reply = olga.post("{path}/dig", `{}`)
    expect reply.status() == if is_undug and @has_room(today) { 200 } else { 409 }
    if reply.status() != 200 { return }
    _ = @plants.remove(at)
    place = @plants.count(it => it.dug_under is not none)
    @plants.insert(place, Cactus { ..today, dug_under: reply.text_at("find.permission") })
  } else if action is :reschedule(_, day) {
    moved = Cactus { ..plant, day, is_backed: true }
    status = olga.post("{path}/reschedule", "\{\"dig_on\":\"2027-03-0{day}\"}").status()
    expect status == if is_undug and @has_room(moved) { 200 } else { 409 }
    if status == 200 { @plants[at] = moved }
  } else if action is :release(_) {
    expect olga.post("{path}/release", "").status() == if is_undug { 204 } else { 409 }
    if is_undug { @void_tags.push(@plants.remove(at).tag) }
  } else if action is :replace(_) {
    @plants[at].tag = olga.post("{path}/replace", `{"reason":"lost"}`).text_at("plant.tag")
    @void_tags.push(plant.tag)
  } else {
    tag = if is_undug { plant.tag } else { cutting_of(olga, plant.tag) }
    expect sold(olga, tag, "Ana").status()
      == if plant.is_backed and not is_undug { 201 } else { 409 }
  }
}

// Reads what the server has decided for each plant, and judges it. A plant may lose its place only
// if its own permission is the one that was `revised`.
fn Model.review(edit self, olga: TestClient, revised: Text?) {
  var left = copy @permissions, backed_so_far = List<Cactus>()
  for edit plant in @plants {
    record = olga.get("/tags/{plant.tag}/plant")
    expect record.text_at("plant.tag") == plant.tag
    is_backed = ["to_dig", "clear"].has(record.text_at("find.status"))
    expect is_backed or not plant.is_backed or revised == plant.last_backer
    plant.is_backed = is_backed

    if plant.dug_under is some(id) {
      expect record.text_at("find.permission") == id
      expect is_backed == all_fit(@permissions, backed_so_far + [plant])
    }

    if not is_backed { continue }
    plant.last_backer = record.text_at("find.permission")
    at = left.find_where(it => it.id == plant.last_backer) else panic("it's unknown")
    expect allows(left[at], record.int_at("find.line"), plant)
    use_up(edit left[at], record.int_at("find.line"))
    backed_so_far.push(plant)
  }

  for plant in @plants { expect plant.is_backed or not @has_room(plant) }
  held = @plants.count(plant => plant.dug_under is not none and not plant.is_backed)
  expect olga.get("/holds").int_at("items.size") == held
}

test "the server agrees with a plain model" (
  offers: [Offer; 3],
  first: [Small; 2],
  actions: [Action; 24],
) with scenarios {
  set_time_limit(5m)
  with_owner(olga => {
    var model = Model {
      permissions: offers.map(offer => Granted { id: grant(olga, terms_of(offer)), offer }),
    }

    model.act(olga, :find(1, first))
    model.review(olga, revised: none)
    for action in actions {
      model.act(olga, action)
      model.review(olga, revised: match action {
        :correct(pick, _) | :withdraw_or_reinstate(pick) => model.permissions[pick % 3].id
        else => none
      })
    }

    for tag in model.void_tags {
      expect anonymous().get("/tags/{tag}").json_at("is_live") == "false"
    }
  })
}
