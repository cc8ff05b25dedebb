// Helpers for the tests that run the real server on a simulated network, disk and clock. That clock
// starts on 2027-03-01 at 02:00 in Tucson.
import json { Json }
import system
import server/rules
import server/saved_state
import server/scenarios { Reply, TestClient, anonymous, as_user, kill, run_command, start }
import ./main
import ./state { Backing, database }

// ## The server and its people

pub fn with_server(scene: fn()) {
  scenarios.run(
    main.main,
    settings: ["OWNER_NAME=olga", "OWNER_PASSWORD=olga password"],
    other_programs: _ => save_places() catch _ { 1 },
    scene,
  )
}

// Runs a scene as the yard's owner.
pub fn with_owner(scene: fn(TestClient)) { with_server(() => scene(signed_in("olga"))) }

// A tag, and the permission and line that back its find.
pub data Placing is Json { tag: Text, place: (Text, Size)? = none }

// Restarts the server on data that has these places, as if an earlier release had left them.
pub fn restart_with(placings: [Placing]) {
  kill()
  expect run_command("'{json.encode(placings)}'", program: "save-places").exit_code == 0
  start([])
}

fn save_places() -> u8 {
  placings = json.decode<List<Placing>>(Env.args()[0])
  with saved_state.Store = database.open() {
    database.change(rules.no_caller(), (state, _) => {
      for Placing { tag, place } in placings {
        plant = state.tags.get(tag)?.plant else panic("that tag was issued")
        origin = state.plants.get(plant)?.origin else panic("that plant wasn't released")
        backing = place.map(((permission, line)) => Backing { permission, line })
        _ = state.finds.update(origin, find => { find.backing = backing })
      }
    })
  }

  0
}

pub fn signed_in(name: Str) -> TestClient {
  as_user(name)
    .with_login(anonymous().post("/login", "name={name}&password={name}+password", :form))
}

pub fn person(name: Str, is_manager: Bool = false) -> Text {
  json.object()
    .put("name", name)
    .put("password", "{name} password")
    .put("is_manager", is_manager)
    .finish()
}

pub fn crew_of(olga: TestClient) -> TestClient {
  _ = olga.post("/people", person("cal"))
  signed_in("cal")
}

pub fn with_key(client: TestClient, key: Str = "key") -> TestClient {
  client.with_header("idempotency-key", key)
}

// ## Bodies

// The terms of a permission. `allowances` has its lines, with commas between them.
pub fn dated(
  allowances: Str,
  first_day: Str,
  last_day: Str,
  parcel: Str = "Lot 7",
  landowner: Str = "Ruiz",
) -> Text {
  lines = json.try_decode<json.RawJson>("[{allowances}]") else panic("each line is JSON")
  json.object()
    .put("landowner", landowner)
    .put("parcel", parcel)
    .put("first_day", first_day)
    .put("last_day", last_day)
    .put("allowances", lines)
    .finish()
}

pub fn march(allowances: Str, parcel: Str = "Lot 7", landowner: Str = "Ruiz") -> Text {
  dated(allowances, "2027-03-01", "2027-03-31", parcel, landowner)
}

pub fn allowance(species: Str, count: Int, min_cm: Int = 1, max_cm: Int = 3000) -> Text {
  json.object()
    .put("species", species)
    .put("min_cm", min_cm)
    .put("max_cm", max_cm)
    .put("count", count)
    .finish()
}

pub fn saguaros(count: Int, min_cm: Int = 1, max_cm: Int = 3000) -> Text {
  allowance("Saguaro", count, min_cm, max_cm)
}

pub fn barrels(count: Int, min_cm: Int = 1, max_cm: Int = 3000) -> Text {
  allowance("Barrel", count, min_cm, max_cm)
}

data Sighting is Json { species: Text, height_cm: Int }
data Report is Json { parcel: Text, dig_on: Text?, plants: List<Sighting> }

// A report of plants of one species. With no `dig_on`, it leaves that field out.
pub fn sightings(
  heights: [Int],
  take dig_on: Text? = "2027-03-01",
  species: Str = "saguaro",
  parcel: Str = "lot 7",
) -> Text {
  plants = heights.map(height_cm => Sighting { species, height_cm })
  json.encode(Report { parcel, dig_on, plants })
}

// ## Requests, each of which returns its reply

// Gives a permission new terms. Unless it's told a revision, it names the latest.
pub fn amended(manager: TestClient, id: Str, terms: Str, revision: Int? = none) -> Reply {
  named = revision else manager.get("/permissions/{id}").int_at("revision")
  body = json.object().put("revision", named).put("reason", "a typo").raw("terms", terms)
  manager.put("/permissions/{id}", body.finish())
}

pub fn withdrawn(manager: TestClient, id: Str) -> Reply {
  manager.post("/permissions/{id}/withdraw", `{"reason":"the land was sold"}`)
}

pub fn reinstated(manager: TestClient, id: Str) -> Reply {
  manager.post("/permissions/{id}/reinstate", `{"reason":"a mistake"}`)
}

pub fn rescheduled(crew: TestClient, tag: Str, dig_on: Str) -> Reply {
  crew.post("/tags/{tag}/reschedule", json.object().put("dig_on", dig_on).finish())
}

pub fn released(crew: TestClient, tag: Str) -> Reply { crew.post("/tags/{tag}/release", "") }

data Digging is Json { dug_on: Text? }

pub fn dug_up(crew: TestClient, tag: Str, take dug_on: Text? = none) -> Reply {
  crew.post("/tags/{tag}/dig", json.encode(Digging { dug_on }))
}

pub fn admitted(
  manager: TestClient,
  tag: Str,
  permission: Str,
  take dug_on: Text? = none,
) -> Reply {
  body = json.object().put("permission", permission).put("dug_on", dug_on).finish()
  manager.post("/tags/{tag}/admit", body)
}

// Corrects a plant's species or height.
pub fn corrected(
  crew: TestClient,
  tag: Str,
  take species: Text? = none,
  height_cm: Int? = none,
  reason: Str = "typo",
) -> Reply {
  body = json.object().put("species", species).put("height_cm", height_cm).put("reason", reason)
  crew.post("/tags/{tag}/correct", body.finish())
}

data Cutting is Json { count: Int? }

pub fn cut(crew: TestClient, tag: Str, count: Int? = none) -> Reply {
  crew.post("/tags/{tag}/cuttings", json.encode(Cutting { count }))
}

pub fn sold(clerk: TestClient, tag: Str, buyer: Str, take seller: Text? = none) -> Reply {
  clerk.post("/tags/{tag}/sell", json.object().put("seller", seller).put("buyer", buyer).finish())
}

pub fn returned(clerk: TestClient, tag: Str, from: Str) -> Reply {
  clerk.post("/tags/{tag}/return", json.object().put("from", from).finish())
}

pub fn ended(clerk: TestClient, tag: Str, reason: Str) -> Reply {
  clerk.post("/tags/{tag}/end", json.object().put("reason", reason).finish())
}

pub fn replaced(crew: TestClient, tag: Str, reason: Str = "lost") -> Reply {
  crew.post("/tags/{tag}/replace", json.object().put("reason", reason).finish())
}

// ## Steps that set a scene, and return an id or a tag

// Records a permission, and returns its id.
pub fn grant(manager: TestClient, terms: Str) -> Text {
  manager.post("/permissions", terms).text_at("id")
}

// Reports one saguaro, and returns its tag, or none if it's refused.
pub fn try_find(crew: TestClient, height_cm: Int, dig_on: Str = "2027-03-01") -> Text? {
  reply = crew.post("/finds", sightings([height_cm], dig_on))
  if reply.text_at("plants.0.outcome") == "refused" { none } else { reply.text_at("plants.0.tag") }
}

pub fn tagged(crew: TestClient, height_cm: Int, dig_on: Str = "2027-03-01") -> Text {
  try_find(crew, height_cm, dig_on) else panic("the find was refused")
}

// Reports a saguaro and digs it today, and returns its tag.
pub fn dug(crew: TestClient, height_cm: Int) -> Text {
  tag = tagged(crew, height_cm)
  expect dug_up(crew, tag).status() == 200
  tag
}

// Takes one cutting, and returns its tag.
pub fn cutting_of(crew: TestClient, tag: Str) -> Text { cut(crew, tag).text_at("plants.0.tag") }

// Replaces a lost tag, and returns the new one.
pub fn new_tag_for(crew: TestClient, tag: Str) -> Text { replaced(crew, tag).text_at("plant.tag") }

// ## Looking things up

// What a stranger is told about a live tag.
pub fn status_of(tag: Str) -> Text { anonymous().get("/tags/{tag}").text_at("status") }

pub fn record_of(crew: TestClient, tag: Str) -> Reply { crew.get("/tags/{tag}/plant") }

// Unlike `status_of`, this works for a plant that has ended.
pub fn find_status(crew: TestClient, tag: Str) -> Text {
  record_of(crew, tag).text_at("find.status")
}

pub fn permission_of(crew: TestClient, tag: Str) -> Text {
  record_of(crew, tag).text_at("find.permission")
}

// How many plants each of a permission's lines backs, as JSON.
pub fn backed(crew: TestClient, id: Str) -> Text { crew.get("/permissions/{id}").json_at("backed") }

// ## Reading replies

// The status and the code of an error.
pub fn refusal(reply: Reply) -> (Int, Text) { (reply.status(), reply.text_at("error")) }

// The names of the fields of an object in a reply.
pub fn fields_at(reply: Reply, path: Str) -> List<Text> {
  json.parse(reply.json_at(path)).root().entries().map(entry => entry.name)
}

// The tags in one of a reply's lists.
pub fn tags_at(reply: Reply, path: Str) -> List<Text> {
  json.decode<List<Text>>(reply.json_at(path))
}

// Whether the reply is just this record, followed by an empty list under each of these names.
pub fn is_record(reply: Reply, record: Reply, empty_lists: [Str]) -> Bool {
  lists = empty_lists.map(name => ",\"{name}\":[]").join("")
  reply.body == record.body.trim_suffix("}") + lists + "}"
}
