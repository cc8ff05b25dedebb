// Tests of the whole server: who may use each route, and what outlasts a fault.
import tasks
import server/access_test { Customer }
import server/request_search
import server/scenarios { Reply, TestClient, anonymous, day, start, wait }
import ./scenes {
  admitted, amended, backed, corrected, crew_of, cutting_of, dug, ended, grant, march, person,
  record_of, refusal, reinstated, released, replaced, rescheduled, returned, saguaros, sightings,
  signed_in, sold, status_of, tagged, with_key, with_owner, with_server, withdrawn,
}

// ## Every route

// Everyone works for the same yard. This passes through each state that a plant can be in.
fn set_up_people(name: Str) -> Customer {
  olga = signed_in("olga")
  _ = olga.post("/people", person("{name}-boss", is_manager: true))
  _ = olga.post("/people", person("{name}-crew"))
  leaver_id = olga.post("/people", person("{name}-leaver")).text_at("id")
  (boss, crew, leaver) =
    (signed_in("{name}-boss"), signed_in("{name}-crew"), signed_in("{name}-leaver"))
  expect boss.delete("/people/{leaver_id}").status() == 204

  terms = march(saguaros(4, max_cm: 100), landowner: name)
  id = grant(boss, terms)
  tag = dug(crew, 40)
  _ = sold(crew, cutting_of(crew, tag), name)
  _ = sold(crew, tag, name)
  _ = corrected(crew, tag, height_cm: 45)
  _ = returned(crew, tag, name)
  _ = ended(crew, cutting_of(crew, tag), "died")
  _ = ended(boss, dug(crew, 40), "given_back")
  _ = replaced(crew, tag)
  _ = released(crew, tagged(crew, 40))
  _ = rescheduled(crew, tagged(crew, 40), "2027-03-02")
  _ = amended(boss, id, terms)

  // This leaves holds to list, a plant to admit, and a permission to reinstate.
  tall_only = grant(boss, march(saguaros(10, min_cm: 500)))
  _ = dug(crew, 500)
  (unrecorded, _) = (tagged(crew, 500), tagged(crew, 500))
  _ = withdrawn(boss, tall_only)
  _ = admitted(boss, unrecorded, tall_only)

  Customer {
    people: [boss, crew],
    refused: [
      (crew, "POST PUT DELETE /permissions/*"),
      (crew, "POST /tags/:code/admit"),
      (crew, "POST DELETE /people/*"),
      (leaver, "/* except /login /healthz /tags/:code"),
    ],
  }
}

test "each route refuses those who may not use it" with scenarios {
  set_time_limit(5m)
  access_test.run(with_server, set_up_people, [:shared("/*")])
}

// The search keeps going until every route has saved something, and seldom reinstates by chance.
// The access test can't have this step, since it would repeat a request that only works once.
fn set_up_for_search(name: Str) -> Customer {
  customer = set_up_people(name)
  boss = customer.people[0]
  id = grant(boss, march(saguaros(1)))
  _ = withdrawn(boss, id)
  _ = reinstated(boss, id)
  customer
}

test "no sequence of requests breaks a rule" (seed: request_search.Seed) with scenarios {
  set_time_limit(5m)
  request_search.run(with_server, seed, set_up_for_search)
}

// ## Faults

// The first two requests replace a tag and report a find, and the third withdraws another
// permission.
fn send_once(olga: TestClient, number: Int, tag: Str, permission: Str) -> Reply {
  client = with_key(olga, "key-{number}")
  match number {
    0 => replaced(client, tag)
    1 => client.post("/finds", sightings([200]))
    else => withdrawn(client, permission)
  }
}

test "whatever fails, what was acknowledged is kept, and a retry issues no second tag"
    with scenarios {
  set_time_limit(5m)
  with_owner(olga => {
    short = grant(olga, march(saguaros(1, max_cm: 50)))
    tag = dug(olga, 40)
    _ = grant(olga, march(saguaros(5)))
    replies = simulate(() => tasks.map_index(3, i => send_once(olga, i, tag, short)))

    if replies[0].end is :status(201) {
      expect anonymous().get("/tags/{tag}").json_at("is_live") == "false"
    }

    if replies[1].end is :status(200) {
      expect status_of(replies[1].text_at("plants.0.tag")) == "to_dig"
    }

    if replies[2].end is :status(200) { expect olga.get("/holds").int_at("items.size") == 1 }

    retries = tasks.map_index(3, i => send_once(olga, i, tag, short))
    expect retries.map(reply => reply.status()) == [201, 200, 200]
    expect status_of(retries[0].text_at("plant.tag")) == "held"
    expect record_of(olga, tag).int_at("tags.size") == 2
    expect olga.get("/finds?parcel=lot+7").int_at("items.size") == 2
  })
}

// ## Retries

test "a key can't be used for another request, and each person has their own" with scenarios {
  with_owner(olga => {
    a = grant(olga, march(saguaros(3, 10, 100)))
    tag = tagged(with_key(olga), 54)
    expect refusal(with_key(olga).post("/finds", sightings([55]))) == (409, "key_reused")
    expect tagged(with_key(crew_of(olga)), 54) != tag
    expect backed(olga, a) == "[2]"
  })
}

test "a report that's sent again after six days gets the same tag" with scenarios {
  with_owner(olga => {
    a = grant(olga, march(saguaros(2, 10, 100)))
    report = sightings([54], dig_on: none)
    first = with_key(crew_of(olga)).post("/finds", report)

    wait(day * 6)
    start([])
    retry = with_key(signed_in("cal")).post("/finds", report)
    expect retry.status() == 200 and retry.body == first.body
    expect backed(olga, a) == "[1]"
  })
}

test "a report that's sent again after seven days runs again" with scenarios {
  with_owner(olga => {
    a = grant(olga, march(saguaros(2, 10, 100)))
    report = sightings([54], dig_on: none)
    tag = with_key(crew_of(olga)).post("/finds", report).text_at("plants.0.tag")

    wait(day * 7 + 5m)
    cal = signed_in("cal")
    expect with_key(cal).post("/finds", report).text_at("plants.0.tag") != tag
    expect backed(cal, a) == "[2]"
  })
}

test "for seven days, a retry of any of the yard's writes gets the first reply" with scenarios {
  delay = each(25h, day * 3, day * 7 - 5m)
  with_owner(olga => {
    a = grant(olga, march(saguaros(2_000)))
    empty = grant(olga, march(saguaros(0)))
    (p, q, r) = (tagged(olga, 54), tagged(olga, 54), tagged(olga, 54))
    lost = dug(olga, 54)
    writes: List<(Str, Text, Text)> = [
      ("POST", "/permissions", march(saguaros(0))),
      (
        "PUT",
        "/permissions/{empty}",
        "\{\"revision\":1,\"reason\":\"x\",\"terms\":{march(saguaros(0))}}",
      ),
      ("POST", "/finds", sightings(List.filled(1_000, 54))),
      ("POST", "/tags/{q}/reschedule", `{"dig_on":"2027-03-02"}`),
      ("POST", "/tags/{q}/release", ""),
      ("POST", "/tags/{p}/dig", `{}`),
      ("POST", "/tags/{p}/cuttings", `{"count":1000}`),
      ("POST", "/tags/{p}/correct", `{"height_cm":45,"reason":"typo"}`),
      ("POST", "/tags/{p}/sell", `{"buyer":"Ana"}`),
      ("POST", "/tags/{p}/return", `{"from":"Ana"}`),
      ("POST", "/tags/{p}/end", `{"reason":"died"}`),
      ("POST", "/tags/{lost}/replace", `{"reason":"lost"}`),
      ("POST", "/permissions/{a}/withdraw", `{"reason":"x"}`),
      ("POST", "/tags/{r}/admit", "\{\"permission\":\"{a}\"}"),
      ("POST", "/permissions/{a}/reinstate", `{"reason":"x"}`),
    ]

    first = send_each(olga, writes)
    expect first.all(((status, _)) => status < 300)
    counts = olga.get("/permissions").body

    wait(delay)
    start([])
    expect send_each(signed_in("olga"), writes) == first
    expect olga.get("/permissions").body == counts
  })
}

// Sends each write under its own key, and returns the status and the body of each reply.
fn send_each(client: TestClient, writes: [(Str, Text, Text)]) -> List<(Int, Text)> {
  List.filled_by(writes.size, at => {
    (method, path, body) = writes[at]
    reply = with_key(client, "key-{at}").call(method, path, body)
    (reply.status(), copy reply.body)
  })
}
