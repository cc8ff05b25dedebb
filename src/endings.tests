import json
import tasks
import server/scenarios { Reply, TestClient, anonymous }
import ./scenes {
  amended, backed, crew_of, cut, cutting_of, dug, dug_up, ended, fields_at, find_status, grant,
  is_record, march, permission_of, person, record_of, refusal, reinstated, replaced, returned,
  saguaros, signed_in, sold, status_of, tagged, tags_at, try_find, with_key, with_owner, withdrawn,
}

with scenarios

fn cleared(reply: Reply) -> List<Text> { tags_at(reply, "cleared") }

test "a dead plant's tag is void, its cuttings live on, and it still counts" {
  with_owner(olga => {
    a = grant(olga, march(saguaros(1)))
    p = dug(olga, 50)
    c = cutting_of(olga, p)
    expect ended(olga, p, "died").status() == 200
    expect anonymous().get("/tags/{p}").body
      == json.object().put("tag", p).put("is_live", false).finish()

    for reply in [
      sold(olga, p, "Ana"),
      cut(olga, p),
      replaced(olga, p),
      returned(olga, p, "Ana"),
      ended(olga, p, "died"),
      ended(olga, p, "given_back"),
    ] {
      expect refusal(reply) == (409, "void_tag")
    }

    expect status_of(c) == "clear"
    expect ended(olga, c, "given_back").text_at("find.status") == "clear"
    expect backed(olga, a) == "[1]" and try_find(olga, 50) is none

    listed = olga.get("/finds?parcel=lot+7")
    expect listed.text_at("items.0.plants.0.ended") == "died"
    expect listed.text_at("items.0.plants.1.ended") == "given_back"
  })
}

test "the crew can record a death at a buyer's, and the record keeps its last tag and holder" {
  with_owner(olga => {
    _ = grant(olga, march(saguaros(1)))
    p = dug(olga, 50)
    _ = sold(olga, p, "Ana")

    reply = ended(crew_of(olga), p, "died")
    expect is_record(reply, record_of(olga, p), ["cleared"])
    expect reply.text_at("plant.tag") == p and reply.text_at("plant.holder") == "Ana"
    expect reply.text_at("plant.ended") == "died" and reply.text_at("find.status") == "clear"
    expect reply.int_at("tags.size") == 1 and reply.text_at("tags.0.voided.reason") == "died"
  })
}

test "the holds leave out a dead plant, and its find once there's no other" {
  with_owner(olga => {
    a = grant(olga, march(saguaros(1)))
    p = dug(olga, 50)
    c = cutting_of(olga, p)
    _ = ended(olga, p, "died")

    reply = withdrawn(olga, a)
    expect reply.int_at("permission.held") == 1 and reply.int_at("holds.items.0.plants.size") == 1
    expect reply.text_at("holds.items.0.plants.0.tag") == c

    expect ended(olga, c, "died").text_at("find.status") == "held"
    expect olga.get("/holds").json_at("items") == "[]"
    expect olga.get("/permissions/{a}").int_at("held") == 0
    expect olga.get("/finds?parcel=lot+7&status=held").int_at("items.0.plants.size") == 2
    expect reinstated(olga, a).json_at("permission.backed") == "[1]"
  })
}

test "a dead plant keeps its turn among the digs" {
  with_owner(olga => {
    a = grant(olga, march(saguaros(2)))
    (p, q) = (dug(olga, 50), dug(olga, 50))
    _ = ended(olga, p, "died")
    _ = amended(olga, a, march(saguaros(1)))
    expect find_status(olga, p) == "clear" and status_of(q) == "held"
  })
}

test "an ending refuses a bad tag or an undug plant as a sale does, and a replacement isn't one" {
  with_owner(olga => {
    _ = grant(olga, march(saguaros(2)))
    expect refusal(ended(olga, "0000-0000-0000", "died")) == (404, "not_found")
    expect refusal(ended(olga, tagged(olga, 50), "died")) == (409, "not_dug")

    p = dug(olga, 50)
    for reason in ["lost", "released", ""] { expect ended(olga, p, reason).status() == 400 }
    for reason in ["died", "given_back", "released"] {
      expect replaced(olga, p, reason).status() == 400
    }

    expect status_of(p) == "clear"
  })
}

test "giving back an unsold plant clears a sold one, and its find is never backed again" {
  with_owner(olga => {
    a = grant(olga, march(saguaros(3)))
    (p, _, r) = (dug(olga, 50), dug(olga, 50), dug(olga, 50))
    _ = sold(olga, r, "Ana")
    _ = amended(olga, a, march(saguaros(2)))
    expect status_of(r) == "held"

    reply = ended(olga, p, "given_back")
    expect cleared(reply) == [r] and reply.text_at("tags.0.voided.reason") == "given_back"
    expect reply.text_at("find.status") == "given_back" and reply.text_at("find.permission") == a
    expect not fields_at(reply, "find").has("line")
    listed = olga.get("/finds?parcel=lot+7&status=given_back")
    expect listed.int_at("items.size") == 1
    expect listed.json_at("items.0.find") == reply.json_at("find")

    expect amended(olga, a, march(saguaros(3))).json_at("permission.backed") == "[2]"
    expect find_status(olga, p) == "given_back"
    expect try_find(olga, 50) is not none and try_find(olga, 50) is none
  })
}

test "a plant that's given back keeps its place until its last cutting has ended" {
  with_owner(olga => {
    a = grant(olga, march(saguaros(2)))
    (p, q) = (dug(olga, 50), dug(olga, 50))
    c = cutting_of(olga, p)
    _ = sold(olga, c, "Bo")
    _ = amended(olga, a, march(saguaros(1)))
    expect refusal(ended(olga, c, "given_back")) == (409, "not_in_yard")

    reply = ended(olga, p, "given_back")
    expect cleared(reply).is_empty() and reply.text_at("find.status") == "clear"
    expect status_of(q) == "held"
    expect sold(olga, c, "Ana", seller: "Bo").status() == 201

    last = ended(crew_of(olga), c, "died")
    expect last.text_at("find.status") == "given_back" and cleared(last) == [q]
  })
}

test "only a manager gives back, whatever the tag, and a waiting plant gets the place" {
  with_owner(olga => {
    a = grant(olga, march(saguaros(2)))
    (p, q) = (dug(olga, 50), tagged(olga, 50))
    _ = amended(olga, a, march(saguaros(1)))
    expect status_of(q) == "do_not_dig"
    for reply in [returned(olga, q, "Ana"), ended(olga, q, "died"), ended(olga, q, "given_back")] {
      expect refusal(reply) == (409, "not_dug")
    }

    cal = crew_of(olga)
    for tag in [p, q, "0000-0000-0000", "x"] {
      expect ended(cal, tag, "given_back").status() == 403
    }

    _ = olga.post("/people", person("mia", is_manager: true))
    expect cleared(ended(signed_in("mia"), p, "given_back")).is_empty()
    expect status_of(q) == "to_dig" and ended(cal, p, "given_back").status() == 403
  })
}

test "a freed place doesn't go to a plant that was dug under another permission" {
  with_owner(olga => {
    (a, b) = (grant(olga, march(saguaros(1))), grant(olga, march(saguaros(1))))
    (p, q) = (dug(olga, 50), dug(olga, 50))
    _ = amended(olga, b, march(saguaros(0)))

    expect cleared(ended(olga, p, "given_back")).is_empty()
    expect status_of(q) == "held" and permission_of(olga, q) == b
    expect permission_of(olga, tagged(olga, 50)) == a
  })
}

test "freed places go by the order of the digs, dead or not, and only live tags are cleared" {
  with_owner(olga => {
    a = grant(olga, march(saguaros(5)))
    (waiting, last) = (tagged(olga, 50), tagged(olga, 50))
    (p, q, dead) = (dug(olga, 50), dug(olga, 50), dug(olga, 50))
    _ = dug_up(olga, last)
    [c, d, e] = List.filled_by(3, _ => cutting_of(olga, last)) else panic("there are three")
    _ = amended(olga, a, march(saguaros(2)))
    for tag in [dead, last, d] { _ = ended(olga, tag, "died") }

    expect cleared(ended(olga, p, "given_back")).is_empty()
    expect find_status(olga, dead) == "clear" and status_of(c) == "held"
    expect cleared(ended(olga, q, "given_back")) == [c, e] and status_of(waiting) == "do_not_dig"
  })
}

test "a freed place reaches a held plant of another height, if a third can change lines" {
  with_owner(olga => {
    short = saguaros(1, max_cm: 60)
    a = grant(olga, march("{short},{saguaros(2, min_cm: 40)}"))
    (p, either, tall) = (dug(olga, 30), dug(olga, 50), dug(olga, 70))
    _ = amended(olga, a, march("{short},{saguaros(1, min_cm: 40)}"))
    expect cleared(ended(olga, p, "given_back")) == [tall] and status_of(either) == "clear"
  })
}

test "when giving a plant back races a sale, just one succeeds" {
  with_owner(olga => {
    _ = grant(olga, march(saguaros(1)))
    p = dug(olga, 50)
    [ending, sale] = simulate(only: [], () => tasks.map_index(2, i => {
      if i == 0 { ended(olga, p, "given_back") } else { sold(olga, p, "Ana") }
    })) else panic("there are two")

    if sale.status() == 201 {
      expect refusal(ending) == (409, "not_in_yard") and status_of(p) == "clear"
    } else {
      expect refusal(sale) == (409, "void_tag") and find_status(olga, p) == "given_back"
    }
  })
}

test "when a find's last two plants end as one is cut, its place is freed once or not at all" {
  with_owner(olga => {
    a = grant(olga, march(saguaros(2)))
    (p, q) = (dug(olga, 50), dug(olga, 50))
    c = cutting_of(olga, p)
    _ = amended(olga, a, march(saguaros(1)))
    [one, other, cuttings] = simulate(only: [], () => tasks.map_index(3, i => match i {
      0 => ended(olga, p, "given_back")
      1 => ended(olga, c, "died")
      else => cut(olga, c)
    })) else panic("there are three")

    outcome = (cleared(one) + cleared(other), find_status(olga, p), status_of(q))
    if cuttings.status() == 201 {
      expect outcome == ([], "clear", "held")
    } else {
      expect refusal(cuttings) == (409, "void_tag") and outcome == ([q], "given_back", "clear")
    }
  })
}

test "whatever fails, giving back is saved whole or not at all, and a retry gets its reply" {
  set_time_limit(5m)
  with_owner(olga => {
    a = grant(olga, march(saguaros(2)))
    (p, q) = (dug(olga, 50), dug(olga, 50))
    _ = amended(olga, a, march(saguaros(1)))
    client = with_key(olga)
    reply = simulate(() => ended(client, p, "given_back"))

    saved = (anonymous().get("/tags/{p}").json_at("is_live"), find_status(olga, p), status_of(q))
    expect saved == ("false", "given_back", "clear")
      or (saved == ("true", "clear", "held") and reply.end is not :status(200))
    expect cleared(ended(client, p, "given_back")) == [q]
  })
}
