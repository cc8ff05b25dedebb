// Runs the built server on the largest parcel that its quotas allow, and kills it part way through.
import error
import exec
import json
import settings
import web

const password = "a long password"
const no_body = `{}`

// Starts the server, and waits until it says that it's ready.
fn start() -> exec.Child {
  program = settings.program("PROGRAM") else panic("PROGRAM isn't set")
  options = exec.Start {
    output: :pipe,
    env: [
      exec.Variable { name: "OWNER_NAME", value: "olga" },
      exec.Variable { name: "OWNER_PASSWORD", value: password },
    ],
    overrides: exec.any_environment(),
  }

  :started(server) = exec.start(program, options) else panic("the server didn't start")
  if Exec.stream(server, :output)?.next() is none { panic("the server didn't start") }
  server
}

fn check(what: Literal, holds: Bool) {
  if not holds { fail error.other("it isn't true that {what}") }
}

fn post(api: web.Client, path: Url, body: Str) -> json.Doc { send(api, "POST", path, body) }

fn send(api: web.Client, method: Literal, path: Url, body: Str) -> json.Doc {
  request = web.Request { method, body: :bytes("application/json", body.bytes), max_body: 32 << 20 }

  json.parse(api.request(path, request).body)
}

// Returns the code of the error that the server answers with.
fn refusal(api: web.Client, path: Url, body: Str) -> Text {
  request = web.Request { method: "POST", body: :bytes("application/json", body.bytes) }
  :response(response) = api.send(path, request) else panic("the server didn't answer")
  json.parse(response.body).at("error").text()
}

// Each line ends 10 cm lower than the one before.
fn top_of(line: Int) -> Int { 3_000 - 10 * line }

// The lines have room for one plant more than a parcel can have.
fn room_in(line: Int) -> Int {
  if line == 249 { 41 } else { 40 }
}

fn terms(first_line: Int, lines: Int) -> Text {
  allowances = List.filled_by(lines, at => {
    json.object()
      .put("species", "saguaro")
      .put("max_cm", top_of(first_line + at))
      .put("count", room_in(first_line + at))
      .finish()
  })

  `{"landowner":"Ruiz","parcel":"a","first_day":"2020-01-01","last_day":"9999-12-31",`
    + `"allowances":[`
    + allowances.join(",")
    + "]}"
}

fn report(heights: [Int]) -> Text {
  plants = heights.map(cm => json.object().put("species", "saguaro").put("height_cm", cm).finish())
  `{"parcel":"a","plants":[` + plants.join(",") + "]}"
}

fn new_height(cm: Int) -> Text {
  json.object().put("height_cm", cm).put("reason", "🌵".repeat(500)).finish()
}

fn person(name: Str) -> Text {
  json.object().put("name", name).put("password", password).finish()
}

fn main() {
  url = settings.url("URL") else panic("URL isn't set")
  var api = web.Client { site: web.site(url) }, server = start()
  api.auth = web.bearer_from_secret(post(api, "/login", person("olga")).at("token").text(), url)

  var crew = web.Client { site: web.site(url) }
  _ = post(api, "/people", person("cal"))
  crew.auth = web.bearer_from_secret(post(crew, "/login", person("cal")).at("token").text(), url)

  id = post(api, "/permissions", terms(0, 100)).at("id").text()
  middle = post(api, "/permissions", terms(100, 100)).at("id").text()
  _ = post(api, "/permissions", terms(200, 50))
  check("a 251st line is refused", refusal(api, "/permissions", terms(0, 1)) == "too_many_lines")

  // The shortest come first and take the tallest lines, so most have to move for all to fit.
  heights = List.filled_by(10_000, at => top_of(249 - at / 40))
  var tags = List<Text>()
  for batch in heights.chunks(1_000) {
    reply = post(api, "/finds", report(batch))
    for plant in reply.at("plants").items() { tags.push(plant.at("tag").text()) }
  }

  check("a 10,001st find is refused", refusal(api, "/finds", report([1])) == "too_many_finds")
  too_tall = post(api, "/finds", report(List.filled(1_000, 3_000))).at("plants").items()
  check(
    "plants with no room are told so",
    too_tall.all(it => it.at("outcome").as_text() == "refused"),
  )

  // This one is dug first, and is given back at the end.
  unsold = tags[9_960]
  _ = post(api, "/tags/{unsold}/dig", no_body)

  // The tallest plant is sold to the longest name, and has as many cuttings as it can.
  tag = tags[9_999]
  cuttings: Url = "/tags/{tag}/cuttings"
  _ = post(api, "/tags/{tag}/dig", no_body)
  _ = post(api, "/tags/{tag}/sell", json.object().put("buyer", "🌵".repeat(500)).finish())
  for _ in 0..9 { _ = post(api, cuttings, `{"count":1000}`) }
  _ = post(api, cuttings, `{"count":999}`)
  check("a 10,000th cutting is refused", refusal(api, cuttings, no_body) == "too_many_cuttings")

  // The one free place is on the shortest line, so a plant can become one of the tallest only while
  // another has stopped being one. That may move plants all along the lines.
  shortest: Url = "/tags/{tags[0]}/correct"
  tall: Url = "/tags/{tags[9_998]}/correct"
  check("a correction needs room", refusal(crew, shortest, new_height(3_000)) == "no_room")
  _ = post(crew, tall, new_height(1))
  _ = post(crew, shortest, new_height(3_000))
  _ = post(crew, shortest, new_height(heights[0]))
  _ = post(crew, tall, new_height(3_000))

  // A dug plant stays under its permission, and comes before the undug ones, but the crew may not
  // have it displace one.
  was_dug: Url = "/tags/{tag}/correct"
  next: Url = "/tags/{tags[9_959]}/correct"
  _ = post(crew, was_dug, new_height(1))
  _ = post(crew, next, new_height(3_000))
  check("a correction takes no place", refusal(crew, was_dug, new_height(3_000)) == "no_room")
  _ = post(crew, next, new_height(heights[9_959]))
  corrections = post(crew, was_dug, new_height(3_000)).at("corrections").items()
  check("both heights are kept", corrections.map(it => it.at("height_cm").int()) == [3_000, 1])

  // A manager can hold it with all of its cuttings, and have it displace the newest undug plant.
  mislabeled = post(api, was_dug, `{"species":"barrel","reason":"a typo"}`)
  check("a correction lists every cutting", mislabeled.at("held").items().count() == 10_000)
  _ = post(crew, next, new_height(3_000))
  put_back = post(api, was_dug, `{"species":"saguaro","reason":"a typo"}`).at("do_not_dig")
  check("one plant makes way", put_back.items().map(it => it.text()) == [tags[9_998]])
  _ = post(crew, next, new_height(heights[9_959]))

  withdrawal = post(api, "/permissions/{id}/withdraw", `{"reason":"the land was sold"}`)
  check("the undug plants are listed", withdrawal.at("do_not_dig").items().count() == 3_998)
  held = withdrawal.at("holds").at("items").item(1).at("plants")
  check("every cutting is held", held.items().count() == 10_000)

  in_yard = json.parse(api.get("/holds?in_yard=true").body).at("items")
  check("the yard has one held find", in_yard.items().count() == 1)
  others = json.parse(api.get("/holds?holder={"🌵".repeat(499)}").body).at("items")
  check("nobody else has a held plant", others.items().count() == 0)

  _ = exec.stop(server, :kill, 0s)
  server = start()
  check(
    "a hold outlasts a kill",
    json.parse(api.get("/tags/{tag}").body).at("status").text() == "held",
  )

  reinstated = post(api, "/permissions/{id}/reinstate", `{"reason":"a mistake"}`)
  backed = reinstated.at("permission").at("backed")
  check("every line is full again", backed.items().all(count => count.as_int() == 40))

  // A plant that was planned for another day has the parcel settled twice, once to look for room.
  late = tags[2_000]
  _ = post(api, "/tags/{late}/reschedule", `{"dig_on":"9999-01-01"}`)
  _ = post(api, "/permissions/{middle}/withdraw", `{"reason":"the land was sold"}`)
  admission = post(api, "/tags/{late}/admit", json.object().put("permission", id).finish())
  check("the admitted plant is clear", admission.at("find").at("status").text() == "clear")
  put_out = admission.at("do_not_dig").items().map(it => it.text())
  check("the newest undug plant makes way", put_out == [tags[9_998]])

  // With room for one of the tallest, the plant that was dug first has it until it's given back.
  correction = `{"revision":3,"reason":"a recount","terms":`
    + terms(0, 100).replace(`3000,"count":40`, `3000,"count":1`)
    + "}"
  _ = send(api, "PUT", "/permissions/{id}", correction)
  _ = post(api, "/tags/{tag}/return", json.object().put("from", "🌵".repeat(500)).finish())
  _ = post(api, "/tags/{tag}/end", `{"reason":"died"}`)
  cleared = post(api, "/tags/{unsold}/end", `{"reason":"given_back"}`).at("cleared")
  check("every cutting is cleared", cleared.items().count() == 9_999)
  check("the server stops cleanly", exec.stop(server, :term, 10s) is :exited(0))
}
