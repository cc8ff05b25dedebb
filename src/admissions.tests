import json
import tasks
import server/scenarios { Reply, TestClient, wait }
import ./scenes {
  admitted, amended, cutting_of, dated, dug, dug_up, grant, is_record, march, new_tag_for,
  permission_of, person, record_of, refusal, reinstated, saguaros, signed_in, sold, status_of,
  tagged, tags_at, with_key, with_owner, withdrawn,
}

with scenarios

fn lot_7(olga: TestClient) -> Text { olga.get("/finds?parcel=lot+7").body }

fn hold_reason(olga: TestClient) -> Text { olga.get("/holds").text_at("items.0.reason") }

fn outcome(reply: Reply) -> (Int, Text, Text) {
  (reply.status(), reply.text_at("find.status"), reply.json_at("do_not_dig"))
}

test "a plant that's admitted after a withdrawal is held with its cuttings, until a reinstatement" {
  with_owner(olga => {
    a = grant(olga, march(saguaros(3)))
    p = tagged(olga, 50)
    _ = withdrawn(olga, a)
    expect refusal(dug_up(olga, p)) == (409, "no_room")

    reply = admitted(olga, p, a)
    expect outcome(reply) == (200, "held", "[]")
    expect is_record(reply, record_of(olga, p), ["do_not_dig"])

    family = [p, cutting_of(olga, p), cutting_of(olga, p)]
    holds = olga.get("/permissions/{a}/holds")
    expect holds.text_at("items.0.reason") == "withdrawn"
    for at, tag in family { expect holds.text_at("items.0.plants.{at}.tag") == tag }
    expect refusal(sold(olga, p, "Ana")) == (409, "held")

    _ = reinstated(olga, a)
    for tag in family { expect status_of(tag) == "clear" }
  })
}

test "an admitted plant comes before undug ones, and after those that were dug before it" {
  with_owner(olga => {
    a = grant(olga, march(saguaros(2)))
    (p, q) = (tagged(olga, 50), tagged(olga, 50))
    _ = amended(olga, a, march(saguaros(1)))
    expect status_of(q) == "do_not_dig"

    expect outcome(admitted(olga, q, a)) == (200, "clear", json.encode([p]))
    expect outcome(admitted(olga, p, a)) == (200, "held", "[]")
    expect hold_reason(olga) == "over_count" and status_of(q) == "clear"

    _ = grant(olga, march(saguaros(5)))
    expect status_of(p) == "held"
  })
}

test "an admission frees the place that the plant had for another day" {
  with_owner(olga => {
    a = grant(olga, dated(saguaros(1), "2027-03-02", "2027-03-02"))
    reply = admitted(olga, tagged(olga, 50, dig_on: "2027-03-02"), a)
    expect outcome(reply) == (200, "held", "[]") and hold_reason(olga) == "not_covered"
    expect reply.text_at("find.dig_on") == "2027-03-01"
    expect permission_of(olga, tagged(olga, 50, dig_on: "2027-03-02")) == a
  })
}

test "an admission is refused if there's room, to the crew, and under the wrong permission" {
  with_owner(olga => {
    a = grant(olga, march(saguaros(1)))
    elsewhere = grant(olga, march(saguaros(1), parcel: "Lot 8"))
    p = tagged(olga, 50)
    expect refusal(admitted(olga, p, a)) == (409, "has_room")
    expect status_of(p) == "to_dig"

    _ = withdrawn(olga, a)
    _ = olga.post("/people", person("cal"))
    expect admitted(signed_in("cal"), p, a).status() == 403
    expect admitted(olga, p, "unknown").status() == 404
    expect refusal(admitted(olga, p, elsewhere)) == (409, "wrong_parcel")
    expect status_of(p) == "do_not_dig"
  })
}

test "a plant can be admitted under a permission that has moved to another parcel" {
  with_owner(olga => {
    terms = march(saguaros(1))
    a = grant(olga, terms)
    p = tagged(olga, 50)
    _ = amended(olga, a, march(saguaros(1), parcel: "Lot 8"))
    expect outcome(admitted(olga, p, a)) == (200, "held", "[]")
    expect hold_reason(olga) == "not_covered"
    expect refusal(admitted(olga, p, a)) == (409, "already_dug")

    _ = amended(olga, a, terms)
    expect status_of(p) == "clear"
  })
}

test "an admission's refusals come in order, and save nothing" {
  with_owner(olga => {
    a = grant(olga, march(saguaros(2)))
    elsewhere = grant(olga, march(saguaros(1), parcel: "Lot 8"))
    (was_dug, lost) = (dug(olga, 50), tagged(olga, 50))
    p = new_tag_for(olga, lost)
    wait(24h)

    before = lot_7(olga)
    cases: List<(Text, Text, Text, Int, Text)> = [
      ("0000-0000-0000", "unknown", "2027-03-03", 404, "not_found"),
      (lost, "unknown", "2027-03-03", 409, "void_tag"),
      (was_dug, "unknown", "2027-03-03", 409, "already_dug"),
      (p, "unknown", "2027-03-03", 400, "bad_day"),
      (p, "unknown", "2027-02-28", 400, "bad_day"),
      (p, "", "2027-03-02", 404, "not_found"),
      (p, "x".repeat(50_000), "2027-03-02", 404, "not_found"),
      (p, elsewhere, "2027-03-02", 409, "wrong_parcel"),
      (p, a, "2027-03-02", 409, "has_room"),
    ]
    for (tag, permission, day, status, code) in cases {
      expect refusal(admitted(olga, tag, permission, dug_on: day)) == (status, code)
      expect lot_7(olga) == before
    }
  })
}

test "only the named permission's newest plant makes way, even if another's is newer" {
  with_owner(olga => {
    a = grant(olga, march(saguaros(3, max_cm: 60)))
    (older, newer, p) = (tagged(olga, 50), tagged(olga, 50), tagged(olga, 50))
    _ = grant(olga, march(saguaros(1)))
    newest = tagged(olga, 50)
    _ = amended(olga, a, march(saguaros(2, max_cm: 60)))

    expect outcome(admitted(olga, p, a)) == (200, "clear", json.encode([newer]))
    expect [older, newer, newest].map(tag => status_of(tag)) == ["to_dig", "do_not_dig", "to_dig"]
  })
}

test "when two admissions and a dig race for one place, whichever is first has it" {
  with_owner(olga => {
    a = grant(olga, march(saguaros(3)))
    tags = [tagged(olga, 50), tagged(olga, 50), tagged(olga, 50)]
    _ = amended(olga, a, march(saguaros(1)))
    replies = simulate(only: [], () => tasks.map_index(3, i => {
      if i == 0 { dug_up(olga, tags[0]) } else { admitted(olga, tags[i], a) }
    }))

    statuses = tags.map(tag => status_of(tag))
    put_out = replies[1..].flat_map(reply => tags_at(reply, "do_not_dig"))
    for i in 1..3 { expect replies[i].text_at("find.status") == statuses[i] }
    if replies[0].status() == 200 {
      expect statuses == ["clear", "held", "held"] and put_out.is_empty()
    } else {
      expect statuses.sorted() == ["clear", "do_not_dig", "held"] and put_out == [tags[0]]
    }
  })
}

test "whatever fails, an admission is saved whole or not at all, and a retry gets its reply" {
  set_time_limit(5m)
  with_owner(olga => {
    a = grant(olga, march(saguaros(2)))
    (p, q) = (tagged(olga, 50), tagged(olga, 50))
    _ = amended(olga, a, march(saguaros(1)))
    client = with_key(olga)
    reply = simulate(() => admitted(client, q, a))

    statuses = (status_of(p), status_of(q))
    expect statuses == ("do_not_dig", "clear")
      or (statuses == ("to_dig", "do_not_dig") and reply.end is not :status(200))
    expect outcome(admitted(client, q, a)) == (200, "clear", json.encode([p]))
  })
}
