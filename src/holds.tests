import tasks
import server/scenarios { Reply, move_clock }
import ./scenes {
  amended, cut, cutting_of, dug, dug_up, ended, find_status, grant, march, reinstated, returned,
  saguaros, sold, status_of, tagged, with_owner, withdrawn,
}

with scenarios

test "a withdrawal lists its dug plants and their cuttings, and who has those that were sold" {
  with_owner(olga => {
    id = grant(olga, march(saguaros(2)))
    parent = dug(olga, 40)
    _ = tagged(olga, 40)
    cutting = cutting_of(olga, parent)
    _ = sold(olga, cutting, "Ana")
    other = grant(olga, march(saguaros(2)))
    _ = dug(olga, 40)

    reply = withdrawn(olga, id)
    expect reply.int_at("permission.held") == 1 and reply.int_at("holds.items.size") == 1
    expect reply.text_at("holds.items.0.reason") == "withdrawn"
    expect reply.text_at("holds.items.0.plants.0.tag") == parent
    expect reply.text_at("holds.items.0.plants.1.tag") == cutting
    expect reply.text_at("holds.items.0.plants.1.holder") == "Ana"
    expect olga.get("/permissions/{id}/holds").json_at("items") == reply.json_at("holds.items")
    expect olga.get("/permissions/{other}/holds").int_at("items.size") == 0
  })
}

test "an amendment says why each plant is held, and another lifts the holds" {
  with_owner(olga => {
    id = grant(olga, march(saguaros(3)))
    (tall, _, extra) = (dug(olga, 200), dug(olga, 40), dug(olga, 40))
    _ = amended(olga, id, march(saguaros(1, max_cm: 100)))

    first = olga.get("/holds?limit=1")
    expect first.text_at("items.0.plants.0.tag") == tall
    expect first.text_at("items.0.reason") == "not_covered"
    rest = olga.get("/holds?from={first.text_at("next")}")
    expect rest.int_at("items.size") == 1 and rest.text_at("items.0.plants.0.tag") == extra
    expect rest.text_at("items.0.reason") == "over_count"

    expect amended(olga, id, march(saguaros(3))).int_at("holds.items.size") == 0
    expect sold(olga, tall, "Ana").status() == 201
  })
}

test "a sale that races a withdrawal is listed or refused, and a cutting is held either way" {
  with_owner(olga => {
    id = grant(olga, march(saguaros(1)))
    tag = dug(olga, 40)
    [sale, cuttings, withdrawal] = simulate(only: [], () => tasks.map_index(3, i => match i {
      0 => sold(olga, tag, "Ana")
      1 => cut(olga, tag)
      else => withdrawn(olga, id)
    })) else panic("there are three")

    expect sale.status() == if withdrawal.contains("Ana") { 201 } else { 409 }
    cutting = cuttings.text_at("plants.0.tag")
    expect olga.get("/holds").text_at("items.0.plants.1.tag") == cutting
    expect status_of(cutting) == "held"
  })
}

test "the plant that was dug last is the one that's held, even if the clock was set back" {
  with_owner(olga => {
    id = grant(olga, march(saguaros(2)))
    (last, first) = (tagged(olga, 40), dug(olga, 40))
    move_clock(-1h)
    expect dug_up(olga, last).status() == 200

    _ = amended(olga, id, march(saguaros(1)))
    expect status_of(first) == "clear" and status_of(last) == "held"
  })
}

// The tags of each hold on a page.
fn tags_in(page: Reply) -> List<List<Text>> {
  holds = json.decode<Listing<Hold>>(page.body).items
  holds.map(hold => hold.plants.map(plant => plant.tag))
}

test "a recall is followed by who has each plant, until its list is empty" {
  with_owner(olga => {
    a = grant(olga, march(saguaros(2)))
    (p, q) = (dug(olga, 50), dug(olga, 50))
    c = cutting_of(olga, p)
    _ = (sold(olga, c, "Ana"), sold(olga, q, "Bo"))
    _ = withdrawn(olga, a)

    holds = "/permissions/{a}/holds"
    for list in [holds, "/holds"] {
      expect tags_in(olga.get("{list}?holder=ana")) == [[c]]
      expect tags_in(olga.get("{list}?in_yard=true")) == [[p]]
      expect tags_in(olga.get("{list}?in_yard=false")) == [[c], [q]]
      expect tags_in(olga.get("{list}?holder=ana&in_yard=true")) == []
      expect tags_in(olga.get("{list}?holder=+BO+&in_yard=false")) == [[q]]
      expect tags_in(olga.get("{list}?holder=&in_yard=")) == [[p, c], [q]]
      for word in ["maybe", "on", "1"] { expect olga.get("{list}?in_yard={word}").status() == 400 }
    }

    expect ended(olga, q, "died").text_at("find.status") == "held"
    expect olga.get("/permissions/{a}").int_at("held") == 1
    _ = ended(olga, p, "given_back")
    expect tags_in(olga.get(holds)) == [[c]]

    _ = returned(olga, c, "Ana")
    _ = ended(olga, c, "given_back")
    expect tags_in(olga.get(holds)) == [] and olga.get("/permissions/{a}").int_at("held") == 0

    expect reinstated(olga, a).json_at("permission.backed") == "[1]"
    expect find_status(olga, p) == "given_back"
    expect find_status(olga, q) == "clear"
  })
}

test "a filtered page is full, and the last one has no cursor" {
  with_owner(olga => {
    a = grant(olga, march(saguaros(7)))
    tags = List.filled_by(7, _ => dug(olga, 50))
    for at in [1, 3, 5] { _ = sold(olga, tags[at], "Ana") }
    _ = withdrawn(olga, a)

    for list in ["/permissions/{a}/holds", "/holds"] {
      first = olga.get("{list}?holder=Ana&limit=2")
      expect tags_in(first) == [[tags[1]], [tags[3]]]
      last = olga.get("{list}?holder=Ana&limit=1&from={first.text_at("next")}")
      expect tags_in(last) == [[tags[5]]] and not last.contains("next")
    }
  })
}
