import tasks
import server/scenarios { move_clock }
import ./scenes {
  corrected, cutting_of, dug, grant, march, saguaros, sold, status_of, tagged, with_owner,
  withdrawn,
}

with scenarios

test "a withdrawal lists its dug plants and their cuttings, and who has those that were sold" {
  with_owner(olga => {
    id = grant(olga, march(saguaros(2)))
    parent = dug(olga, 40)
    _ = tagged(olga, 40)
    cutting = cutting_of(olga, parent)
    _ = sold(olga, cutting, "Ana")
    other = grant(olga, march(saguaros(2)))
    _ = dug(olga, 40)

    reply = withdrawn(olga, id)
    expect reply.int_at("permission.held") == 1 and reply.int_at("holds.items.size") == 1
    expect reply.text_at("holds.items.0.reason") == "withdrawn"
    expect reply.text_at("holds.items.0.plants.0.tag") == parent
    expect reply.text_at("holds.items.0.plants.1.tag") == cutting
    expect reply.text_at("holds.items.0.plants.1.holder") == "Ana"
    expect olga.get("/permissions/{id}/holds").json_at("items") == reply.json_at("holds.items")
    expect olga.get("/permissions/{other}/holds").int_at("items.size") == 0
  })
}

test "a correction says why each plant is held, and another lifts the holds" {
  with_owner(olga => {
    id = grant(olga, march(saguaros(3)))
    (tall, _, extra) = (dug(olga, 200), dug(olga, 40), dug(olga, 40))
    _ = corrected(olga, id, march(saguaros(1, max_cm: 100)))

    first = olga.get("/holds?limit=1")
    expect first.text_at("items.0.plants.0.tag") == tall
    expect first.text_at("items.0.reason") == "not_covered"
    rest = olga.get("/holds?from={first.text_at("next")}")
    expect rest.int_at("items.size") == 1 and rest.text_at("items.0.plants.0.tag") == extra
    expect rest.text_at("items.0.reason") == "over_count"

    expect corrected(olga, id, march(saguaros(3))).int_at("holds.items.size") == 0
    expect sold(olga, tall, "Ana").status() == 201
  })
}

test "a sale that races a withdrawal is listed or refused, and a cutting is held either way" {
  with_owner(olga => {
    id = grant(olga, march(saguaros(1)))
    tag = dug(olga, 40)
    [sale, cut, withdrawal] = simulate(only: [], () => tasks.map_index(3, i => match i {
      0 => sold(olga, tag, "Ana")
      1 => olga.post("/tags/{tag}/cuttings", `{}`)
      else => withdrawn(olga, id)
    })) else panic("there are three")

    expect sale.status() == if withdrawal.contains("Ana") { 201 } else { 409 }
    cutting = cut.text_at("plants.0.tag")
    expect olga.get("/holds").text_at("items.0.plants.1.tag") == cutting
    expect status_of(cutting) == "held"
  })
}

test "the plant that was dug last is the one that's held, even if the clock was set back" {
  with_owner(olga => {
    id = grant(olga, march(saguaros(2)))
    (last, first) = (tagged(olga, 40), dug(olga, 40))
    move_clock(-1h)
    expect olga.post("/tags/{last}/dig", `{}`).status() == 200

    _ = corrected(olga, id, march(saguaros(1)))
    expect status_of(first) == "clear" and status_of(last) == "held"
  })
}
