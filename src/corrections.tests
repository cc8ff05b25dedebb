import tasks
import server/scenarios { Reply, TestClient, anonymous, kill, start }
import ./scenes {
  admitted, amended, backed, barrels, corrected, crew_of, cut, cutting_of, dug, ended, fields_at,
  grant, is_record, march, new_tag_for, permission_of, person, record_of, refusal, reinstated,
  released, saguaros, sightings, signed_in, sold, status_of, tagged, tags_at, with_key, with_owner,
  withdrawn,
}

with scenarios

fn shown(record: Reply) -> (Text, Text, Int) {
  (record.text_at("find.status"), record.text_at("find.species"), record.int_at("find.height_cm"))
}

// The species and height in each of a record's corrections.
fn history(record: Reply) -> List<(Text, Int)> {
  List.filled_by(record.int_at("corrections.size"), at => {
    (record.text_at("corrections.{at}.species"), record.int_at("corrections.{at}.height_cm"))
  })
}

// ## What a correction changes and records, and which tag makes it

test "the crew corrects a height, and the record says what it was, who changed it and why" {
  with_owner(olga => {
    a = grant(olga, march(saguaros(2, 10, 100)))
    cal_id = olga.post("/people", person("cal")).text_at("id")
    p = tagged(olga, 54)
    expect record_of(olga, p).json_at("corrections") == "[]"

    reply = corrected(signed_in("cal"), p, height_cm: 45)
    expect reply.status() == 200 and is_record(reply, record_of(olga, p), ["held", "do_not_dig"])
    expect reply.text_at("plant.tag") == p and shown(reply) == ("to_dig", "saguaro", 45)
    expect backed(olga, a) == "[1]" and history(reply) == [("saguaro", 54)]
    expect fields_at(reply, "corrections.0") == ["species", "height_cm", "reason", "stamp"]
    expect reply.text_at("corrections.0.reason") == "typo"
    expect reply.text_at("corrections.0.stamp.by") == cal_id
  })
}

test "an undug plant of another species moves to another permission, and frees its place" {
  with_owner(olga => {
    (a, b) = (grant(olga, march(saguaros(1, 10, 100))), grant(olga, march(barrels(1, 10, 100))))
    reply = corrected(olga, tagged(olga, 54), species: " Barrel ")
    expect shown(reply) == ("to_dig", "barrel", 54) and reply.text_at("find.permission") == b

    expect olga.post("/finds", sightings([54])).text_at("plants.0.permission") == a
    expect olga.post("/finds", sightings([54], species: "barrel")).text_at("plants.0.outcome")
      == "refused"
  })
}

test "a sold plant changes lines and keeps its holder, and its cuttings show the correction" {
  with_owner(olga => {
    a = grant(olga, march("{saguaros(1, 10, 100)},{barrels(1, 10, 100)}"))
    p = dug(olga, 54)
    c = cutting_of(olga, p)
    before = sold(olga, p, "Ana")

    reply = corrected(olga, p, species: "barrel", height_cm: 45)
    expect shown(reply) == ("clear", "barrel", 45) and reply.int_at("find.line") == 1
    expect reply.text_at("plant.holder") == "Ana" and backed(olga, a) == "[0,1]"
    for path in ["plant", "tags", "sales", "find.parcel", "find.dig_on", "find.found", "find.dug"] {
      expect reply.json_at(path) == before.json_at(path)
    }

    expect anonymous().get("/tags/{c}").text_at("species") == "barrel"
    expect history(reply) == [("saguaro", 54)]
    expect record_of(olga, c).json_at("corrections") == reply.json_at("corrections")
  })
}

test "the place that a corrected plant leaves lifts a hold" {
  with_owner(olga => {
    a = grant(olga, march("{saguaros(2, 10, 100)},{barrels(1, 10, 100)}"))
    (p, q) = (dug(olga, 54), dug(olga, 54))
    _ = amended(olga, a, march("{saguaros(1, 10, 100)},{barrels(1, 10, 100)}"))
    expect status_of(q) == "held"

    expect corrected(olga, p, species: "barrel").status() == 200
    expect status_of(p) == "clear" and status_of(q) == "clear" and backed(olga, a) == "[1,1]"
    expect olga.get("/permissions/{a}/holds").json_at("items") == "[]"
  })
}

test "corrections outlast a new tag and a restart, and sending what's saved adds none" {
  with_owner(olga => {
    _ = grant(olga, march(saguaros(1, 10, 100)))
    p = dug(olga, 54)
    _ = corrected(olga, p, height_cm: 45)
    second = corrected(olga, p, height_cm: 47)
    again = corrected(olga, p, species: "SAGUARO", height_cm: 47)
    expect again.status() == 200 and again.body == second.body

    tag = new_tag_for(olga, p)
    kill()
    start([])
    record = record_of(olga, tag)
    expect shown(record) == ("clear", "saguaro", 47)
    expect history(record) == [("saguaro", 54), ("saguaro", 45)]
  })
}

test "a correction refuses a bad body, a stranger, a bad tag and a cutting" {
  with_owner(olga => {
    _ = grant(olga, march(saguaros(1, 10, 100)))
    p = dug(olga, 54)
    c = cutting_of(olga, p)
    for body in [
      `{"reason":"typo"}`,
      `{"reason":"typo","species":null,"height_cm":null}`,
      `{"height_cm":45}`,
      `{"reason":" ","height_cm":45}`,
      `{"reason":"typo","height_cm":0}`,
      `{"reason":"typo","height_cm":3001}`,
      `{"reason":"typo","height_cm":45,"species":" "}`,
      `{"reason":"typo","height_cm":45,"parcel":"lot 8"}`,
      `{"reason":"typo","species":"` + "x".repeat(101) + `"}`,
      `{"height_cm":45,"reason":"` + "x".repeat(501) + `"}`,
    ] {
      for tag in [p, c, "x"] {
        expect olga.post("/tags/{tag}/correct", body).status() == 400
      }
    }

    expect corrected(anonymous(), p, height_cm: 45).status() == 401
    expect refusal(corrected(olga, "0000-0000-0000", height_cm: 45)) == (404, "not_found")
    for height_cm in [45, 54] {
      expect refusal(corrected(olga, c, height_cm: height_cm)) == (409, "is_cutting")
    }

    for tag in [p, c] {
      _ = ended(olga, tag, "died")
      expect refusal(corrected(olga, tag, height_cm: 45)) == (409, "void_tag")
    }

    expect shown(record_of(olga, p)) == ("clear", "saguaro", 54)
    expect history(record_of(olga, p)).is_empty()
  })
}

test "once the plant that was found has ended, a cutting's tag corrects the find" {
  with_owner(olga => {
    a = grant(olga, march("{saguaros(1, 10, 100)},{barrels(1, 10, 100)}"))
    (p, cal) = (dug(olga, 54), crew_of(olga))
    (c, d) = (cutting_of(olga, p), cutting_of(olga, p))
    expect refusal(corrected(cal, c, species: "barrel")) == (409, "is_cutting")

    _ = ended(cal, p, "died")
    reply = corrected(cal, c, species: "barrel")
    expect reply.status() == 200 and is_record(reply, record_of(olga, c), ["held", "do_not_dig"])
    expect reply.text_at("plant.tag") == c and history(reply) == [("saguaro", 54)]
    expect anonymous().get("/tags/{d}").text_at("species") == "barrel"
    expect backed(olga, a) == "[0,1]"
    expect refusal(corrected(cal, p, species: "saguaro")) == (409, "void_tag")
  })
}

test "whichever of a family have ended, and however, those that live can be corrected" {
  endings = List.filled_by(3, _ => each<Text?>(none, "died", "given_back"))
  with_owner(olga => {
    _ = grant(olga, march(saguaros(1)))
    (p, cal) = (dug(olga, 54), crew_of(olga))
    c = cutting_of(olga, p)
    family = [p, c, cutting_of(olga, c)]
    var living = List<Text>()
    for at, tag in family {
      if endings[at] is some(reason) { _ = ended(olga, tag, reason) } else { living.push(tag) }
    }

    for tag in family {
      if not living.has(tag) {
        expect refusal(corrected(olga, tag, species: "barrel")) == (409, "void_tag")
      } else if tag != p and living.has(p) {
        expect refusal(corrected(olga, tag, species: "barrel")) == (409, "is_cutting")
      } else {
        expect refusal(corrected(cal, tag, species: "barrel")) == (409, "no_room")
        expect put_out(corrected(olga, tag, species: "barrel")) == (living, [])
        expect shown(corrected(cal, tag, species: "saguaro")) == ("clear", "saguaro", 54)
      }
    }
  })
}

test "a released plant has no corrections, and takes no other's with it" {
  with_owner(olga => {
    _ = grant(olga, march(saguaros(2)))
    (p, q) = (tagged(olga, 54), tagged(olga, 55))
    for tag in [p, q] { _ = corrected(olga, tag, height_cm: 45) }
    expect released(crew_of(olga), p).status() == 204
    expect history(record_of(olga, p)).is_empty()
    expect history(record_of(olga, q)) == [("saguaro", 55)]
  })
}

// ## Places, of which the crew's correction takes none

// Checks that this correction gets `no_room`, and that nothing of it is saved.
fn expect_no_room(cal: TestClient, tag: Str, take species: Text? = none, height_cm: Int? = none) {
  paths: List<Text> = ["/finds?parcel=lot+7", "/permissions", "/holds", "/tags/{tag}/plant"]
  before = paths.map(path => cal.get(path).body)
  expect refusal(corrected(cal, tag, species, height_cm)) == (409, "no_room")
  expect paths.map(path => cal.get(path).body) == before
}

test "the crew's correction doesn't cost a plant its own place" {
  with_owner(olga => {
    _ = grant(olga, march(saguaros(2, 10, 100)))
    cal = crew_of(olga)
    for tag in [dug(olga, 54), tagged(olga, 54)] {
      expect_no_room(cal, tag, species: "barrel")
      for height_cm in [9, 101] { expect_no_room(cal, tag, height_cm: height_cm) }
      for height_cm in [10, 100] {
        expect corrected(cal, tag, height_cm: height_cm).status() == 200
      }
    }
  })
}

test "a dug plant isn't corrected into another permission" {
  with_owner(olga => {
    _ = grant(olga, march(saguaros(1)))
    _ = grant(olga, march(barrels(1)))
    expect_no_room(crew_of(olga), dug(olga, 54), species: "barrel")
  })
}

test "the crew's correction takes no place from a later plant, whether or not either is dug" {
  (is_dug, is_other_dug) = (each(false, true), each(false, true))
  with_owner(olga => {
    _ = grant(olga, march("{saguaros(1, max_cm: 50)},{saguaros(1, min_cm: 51)}"))
    p = if is_dug { dug(olga, 54) } else { tagged(olga, 54) }
    _ = if is_other_dug { dug(olga, 45) } else { tagged(olga, 45) }
    expect_no_room(crew_of(olga), p, height_cm: 45)
  })
}

test "an undug plant moves to another permission to make room for a corrected one" {
  with_owner(olga => {
    a = grant(olga, march("{saguaros(1, max_cm: 50)},{saguaros(1, min_cm: 51)}"))
    b = grant(olga, march(saguaros(1, max_cm: 50)))
    (p, q) = (dug(olga, 54), tagged(olga, 45))
    expect permission_of(olga, q) == a

    expect shown(corrected(olga, p, height_cm: 45)) == ("clear", "saguaro", 45)
    expect status_of(q) == "to_dig" and permission_of(olga, q) == b
  })
}

test "a plant that has no place can be corrected, and gets one if there's then room" {
  is_dug = each(false, true)
  with_owner(olga => {
    a = grant(olga, march(saguaros(1)))
    p = if is_dug { dug(olga, 54) } else { tagged(olga, 54) }
    _ = amended(olga, a, march(barrels(1)))

    (without, placed) = if is_dug { ("held", "clear") } else { ("do_not_dig", "to_dig") }
    cal = crew_of(olga)
    expect shown(corrected(cal, p, height_cm: 45)) == (without, "saguaro", 45)
    expect shown(corrected(cal, p, species: "barrel")) == (placed, "barrel", 45)
    expect backed(olga, a) == "[1]"
  })
}

test "the crew can't correct a held plant into a place that a later plant has" {
  is_other_dug = each(false, true)
  with_owner(olga => {
    a = grant(olga, march(saguaros(2)))
    p = dug(olga, 54)
    _ = if is_other_dug { dug(olga, 45) } else { tagged(olga, 45) }
    _ = amended(olga, a, march(saguaros(1, max_cm: 50)))
    expect status_of(p) == "held"
    expect_no_room(crew_of(olga), p, height_cm: 45)
  })
}

test "a corrected undug plant stays ahead of a waiting one, which gets only what it leaves" {
  with_owner(olga => {
    a = grant(olga, march(saguaros(2)))
    (waiting, p) = (tagged(olga, 45), tagged(olga, 54))
    _ = amended(olga, a, march(saguaros(1, min_cm: 50)))
    _ = amended(olga, a, march("{saguaros(1)},{barrels(1)}"))
    for tag in [waiting, p] { expect corrected(olga, tag, height_cm: 46).status() == 200 }
    expect status_of(waiting) == "do_not_dig" and status_of(p) == "to_dig"

    _ = corrected(olga, p, species: "barrel")
    expect status_of(waiting) == "to_dig" and status_of(p) == "to_dig"
  })
}

// At 45 cm, the first plant could go on either line. The held one would then have the short line,
// and so leave no room for the last.
test "the crew's correction is refused if the hold that it lifts would put a later plant on hold" {
  with_owner(olga => {
    tall = saguaros(1, min_cm: 40)
    a = grant(olga, march("{saguaros(2, max_cm: 50)},{tall}"))
    (p, q, r) = (dug(olga, 30), dug(olga, 30), dug(olga, 70))
    _ = amended(olga, a, march("{saguaros(1, max_cm: 50)},{tall}"))
    expect [p, q, r].map(tag => status_of(tag)) == ["clear", "held", "clear"]
    expect_no_room(crew_of(olga), p, height_cm: 45)
  })
}

test "a plant that's corrected during a withdrawal stays held if it's no longer covered" {
  with_owner(olga => {
    a = grant(olga, march(saguaros(2)))
    (p, q) = (dug(olga, 54), dug(olga, 54))
    _ = withdrawn(olga, a)
    expect shown(corrected(olga, p, species: "barrel")) == ("held", "barrel", 54)

    holds = reinstated(olga, a)
    expect holds.text_at("holds.items.0.reason") == "not_covered"
    expect holds.text_at("holds.items.0.find.species") == "barrel"
    expect status_of(p) == "held" and status_of(q) == "clear"
  })
}

// ## A manager's corrections

// The tags that a correction's reply lists as `held`, and as `do_not_dig`.
fn put_out(reply: Reply) -> (List<Text>, List<Text>) {
  expect reply.status() == 200
  (tags_at(reply, "held"), tags_at(reply, "do_not_dig"))
}

test "a manager's correction holds a mislabeled plant and its cuttings" {
  with_owner(olga => {
    (a, b) = (grant(olga, march(saguaros(1, 10, 100))), grant(olga, march(barrels(1, 10, 100))))
    _ = olga.post("/people", person("max", is_manager: true))
    cal = crew_of(olga)
    p = dug(olga, 54)
    c = cutting_of(olga, p)
    expect_no_room(cal, p, species: "barrel")

    reply = corrected(signed_in("max"), p, species: "barrel")
    expect put_out(reply) == ([p, c], []) and shown(reply) == ("held", "barrel", 54)
    holds = olga.get("/permissions/{a}/holds")
    expect holds.text_at("items.0.plants.0.tag") == p
    expect holds.text_at("items.0.find.species") == "barrel"
    expect backed(olga, a) == "[0]" and backed(olga, b) == "[0]"
    expect refusal(sold(olga, p, "Ana")) == (409, "held")

    back = corrected(cal, p, species: "saguaro")
    expect put_out(back) == ([], []) and shown(back) == ("clear", "saguaro", 54)
  })
}

test "a manager's correction takes a place only from the plant's own permission, or its own" {
  with_owner(olga => {
    a = grant(olga, march("{saguaros(1, 10, 100)},{barrels(1, 10, 100)}"))
    b = grant(olga, march(barrels(1, 10, 100)))
    p = dug(olga, 54)
    barrel = sightings([54], species: "barrel")
    u = olga.post("/finds", barrel).text_at("plants.0.tag")
    v = olga.post("/finds", barrel).text_at("plants.0.tag")
    expect permission_of(olga, u) == a and permission_of(olga, v) == b

    expect put_out(corrected(olga, p, species: "barrel")) == ([], [u])
    expect status_of(p) == "clear" and status_of(v) == "to_dig" and permission_of(olga, v) == b

    expect put_out(corrected(olga, v, height_cm: 130)) == ([], [v])
    expect status_of(u) == "to_dig" and permission_of(olga, u) == b
  })
}

test "a manager's correction can lift one hold and make another" {
  with_owner(olga => {
    a = grant(olga, march(saguaros(3, 10, 100)))
    (p, h, q) = (dug(olga, 20), dug(olga, 20), dug(olga, 45))
    _ = amended(olga, a, march("{saguaros(1, 10, 50)},{saguaros(1, 40, 100)}"))
    expect status_of(h) == "held"
    expect_no_room(crew_of(olga), p, height_cm: 70)

    expect put_out(corrected(olga, p, height_cm: 70)) == ([q], [])
    expect [p, h, q].map(tag => status_of(tag)) == ["clear", "clear", "held"]
  })
}

test "an admitted plant that's held gets the place that a manager's correction frees" {
  with_owner(olga => {
    a = grant(olga, march(saguaros(2, 10, 100)))
    (p, q) = (dug(olga, 54), tagged(olga, 54))
    _ = amended(olga, a, march(saguaros(1, 10, 100)))
    expect status_of(q) == "do_not_dig"
    expect admitted(olga, q, a).text_at("find.status") == "held"

    expect put_out(corrected(olga, p, species: "barrel")) == ([p], [])
    expect status_of(q) == "clear" and backed(olga, a) == "[1]"
    holds = olga.get("/permissions/{a}/holds")
    expect holds.int_at("items.size") == 1 and holds.int_at("items.0.plants.size") == 1
    expect holds.text_at("items.0.plants.0.tag") == p
    expect holds.text_at("items.0.reason") == "not_covered"
  })
}

test "a manager can reverse a correction that wrongly lifted a hold" {
  with_owner(olga => {
    a = grant(olga, march(saguaros(2)))
    (p, q) = (dug(olga, 54), dug(olga, 54))
    _ = amended(olga, a, march("{saguaros(1)},{barrels(1)}"))
    expect shown(corrected(crew_of(olga), q, species: "barrel")) == ("clear", "barrel", 54)

    expect put_out(corrected(olga, q, species: "saguaro")) == ([q], [])
    expect status_of(p) == "clear" and status_of(q) == "held"

    // It's already held, so it isn't listed again.
    for height_cm in [54, 45] {
      expect put_out(corrected(olga, q, height_cm: height_cm)) == ([], [])
    }
  })
}

test "a correction lists only live tags, of every generation" {
  with_owner(olga => {
    _ = grant(olga, march("{saguaros(1, max_cm: 50)},{saguaros(1, min_cm: 51)}"))
    (p, q) = (dug(olga, 54), dug(olga, 45))
    (lost, dead) = (cutting_of(olga, q), cutting_of(olga, q))
    grandchild = cutting_of(olga, dead)
    for tag in [q, dead] { _ = ended(olga, tag, "died") }
    replacement = new_tag_for(olga, lost)

    expect put_out(corrected(olga, p, height_cm: 45)) == ([replacement, grandchild], [])
  })
}

// ## Races and faults

test "when a manager's correction races a sale and a cutting, all is held and no sale comes after" {
  with_owner(olga => {
    _ = grant(olga, march(saguaros(1)))
    (p, cal) = (dug(olga, 54), crew_of(olga))
    [correction, sale, cuttings] = simulate(only: [], () => tasks.map_index(3, i => match i {
      0 => corrected(olga, p, species: "barrel")
      1 => sold(cal, p, "Ana")
      else => cut(cal, p)
    })) else panic("there are three")

    c = cuttings.text_at("plants.0.tag")
    expect put_out(correction) == ([p], []) or put_out(correction) == ([p, c], [])
    expect status_of(p) == "held" and status_of(c) == "held"
    expect sale.status() == if correction.int_at("sales.size") == 1 { 201 } else { 409 }
  })
}

test "when two corrections and a report race for one place, just one has it" {
  with_owner(olga => {
    a = grant(olga, march("{saguaros(2)},{barrels(1)}"))
    tags = [dug(olga, 54), tagged(olga, 54)]
    cal = crew_of(olga)
    replies = simulate(only: [], () => tasks.map_index(3, i => if i < 2 {
      corrected(cal, tags[i], species: "barrel")
    } else {
      olga.post("/finds", sightings([54], species: "barrel"))
    }))

    is_reported = replies[2].text_at("plants.0.outcome") == "tagged"
    expect replies[..2].count(reply => reply.status() == 200) == if is_reported { 0 } else { 1 }
    expect backed(olga, a) == if is_reported { "[2,1]" } else { "[1,1]" }
    for i, tag in tags {
      if replies[i].status() != 200 { expect refusal(replies[i]) == (409, "no_room") }
      expect history(record_of(olga, tag)).size == if replies[i].status() == 200 { 1 } else { 0 }
    }
  })
}

test "when a plant's species and height are corrected as it's sold, all three are kept" {
  with_owner(olga => {
    _ = grant(olga, march("{saguaros(1)},{barrels(1)}"))
    p = dug(olga, 54)
    _ = simulate(only: [], () => tasks.map_index(3, i => match i {
      0 => corrected(olga, p, species: "barrel")
      1 => corrected(olga, p, height_cm: 45)
      else => sold(olga, p, "Ana")
    }))

    record = record_of(olga, p)
    expect shown(record) == ("clear", "barrel", 45) and record.text_at("plant.holder") == "Ana"
    expect history(record) is [("saguaro", 54), ("barrel", 54) | ("saguaro", 45)]
  })
}

test "whatever fails, a correction is saved whole or not at all, and a late retry undoes nothing" {
  set_time_limit(5m)
  with_owner(olga => {
    a = grant(olga, march(saguaros(2)))
    (p, q) = (dug(olga, 54), dug(olga, 54))
    _ = amended(olga, a, march("{saguaros(1)},{barrels(1)}"))
    client = with_key(olga)
    reply = simulate(() => corrected(client, p, species: "barrel", height_cm: 45))

    record = record_of(olga, p)
    saved = (record.text_at("find.species"), history(record).size, status_of(q))
    expect saved == ("barrel", 1, "clear")
      or (saved == ("saguaro", 0, "held") and reply.end is not :status(200))

    retry = corrected(client, p, species: "barrel", height_cm: 45)
    _ = corrected(olga, p, height_cm: 47)
    expect corrected(client, p, species: "barrel", height_cm: 45).body == retry.body
    expect history(record_of(olga, p)) == [("saguaro", 54), ("barrel", 45)]
  })
}
