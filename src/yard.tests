import tasks
import server/scenarios { anonymous }
import ./scenes {
  backed, cut, cutting_of, dug, fields_at, grant, march, new_tag_for, record_of, refusal,
  reinstated, released, returned, saguaros, sold, status_of, tagged, with_owner, withdrawn,
}

with scenarios

test "a cutting has its parent's record and a tag of its own, and takes no room" {
  with_owner(olga => {
    id = grant(olga, march(saguaros(2)))
    parent = dug(olga, 40)
    child = cutting_of(olga, parent)
    grandchild = record_of(olga, cutting_of(olga, child))

    expect grandchild.json_at("find") == record_of(olga, parent).json_at("find")
    expect grandchild.text_at("plant.parent") == record_of(olga, child).text_at("plant.id")
    expect backed(olga, id) == "[1]"
    expect refusal(released(olga, child)) == (409, "already_dug")
    expect refusal(cut(olga, tagged(olga, 40))) == (409, "not_dug")
  })
}

test "a request for no cuttings or for over 1,000 is refused, and takes none" {
  with_owner(olga => {
    _ = grant(olga, march(saguaros(1, 10, 100)))
    p = dug(olga, 54)
    for count in [0, 1_001] { expect cut(olga, p, count).status() == 400 }
    expect olga.get("/finds?parcel=lot+7").int_at("items.0.plants.size") == 1
  })
}

test "a plant is sold by whoever has it, once it's dug" {
  with_owner(olga => {
    _ = grant(olga, march(saguaros(2)))
    expect refusal(sold(olga, tagged(olga, 40), "Ana")) == (409, "not_dug")

    tag = dug(olga, 40)
    expect refusal(sold(olga, tag, "Bo", seller: "Ana")) == (409, "wrong_seller")
    expect sold(olga, tag, "Ana Soto").status() == 201
    record = sold(olga, tag, "Bo", seller: "ana soto")
    expect record.text_at("plant.holder") == "Bo" and record.text_at("sales.1.seller") == "Ana Soto"
    expect record_of(olga, cutting_of(olga, tag)).text_at("plant.holder") == "Bo"
    expect not anonymous().get("/tags/{tag}").contains("Ana Soto")
  })
}

test "a hold stops sales and resales, and no new tag or cutting gets round it" {
  with_owner(olga => {
    id = grant(olga, march(saguaros(1)))
    parent = dug(olga, 40)
    (kept, gone) = (cutting_of(olga, parent), cutting_of(olga, parent))
    _ = sold(olga, gone, "Ana")
    _ = withdrawn(olga, id)

    retagged = new_tag_for(olga, parent)
    expect refusal(sold(olga, parent, "Bo")) == (409, "void_tag")
    expect refusal(sold(olga, gone, "Bo", seller: "Ana")) == (409, "held")
    for tag in [retagged, kept, cutting_of(olga, kept)] {
      expect status_of(tag) == "held" and refusal(sold(olga, tag, "Bo")) == (409, "held")
    }
  })
}

test "when two clerks sell the same plant at once, only one succeeds" {
  with_owner(olga => {
    _ = grant(olga, march(saguaros(1)))
    tag = dug(olga, 40)
    statuses =
      simulate(only: [], () => tasks.map_index(2, i => sold(olga, tag, "buyer {i}").status()))
    expect statuses.sorted() == [201, 409]
  })
}

test "a held plant comes back without its cuttings, and can be sold again once it's clear" {
  with_owner(olga => {
    a = grant(olga, march(saguaros(1)))
    p = dug(olga, 50)
    _ = sold(olga, p, "Ana Ruiz")
    c = cutting_of(olga, p)
    _ = withdrawn(olga, a)
    expect refusal(returned(olga, p, "Bo")) == (409, "wrong_holder")

    reply = returned(olga, p, " ana  RUIZ")
    expect reply.status() == 200 and reply.body == record_of(olga, p).body
    expect reply.text_at("find.status") == "held" and reply.text_at("plant.tag") == p
    expect fields_at(reply, "plant") == ["id", "tag"]
    expect reply.int_at("sales.size") == 2 and reply.text_at("sales.1.seller") == "Ana Ruiz"
    expect fields_at(reply, "sales.1") == ["seller", "stamp"]
    expect record_of(olga, c).text_at("plant.holder") == "Ana Ruiz"

    expect refusal(returned(olga, p, "Ana Ruiz")) == (409, "wrong_holder")
    expect refusal(sold(olga, p, "Bo")) == (409, "held")
    _ = reinstated(olga, a)
    expect sold(olga, p, "Bo").status() == 201
  })
}

test "a return needs a name, and refuses a bad tag or an undug plant as a sale does" {
  with_owner(olga => {
    _ = grant(olga, march(saguaros(2)))
    lost = dug(olga, 50)
    _ = sold(olga, lost, "Ana")
    p = new_tag_for(olga, lost)

    expect refusal(returned(olga, "0000-0000-0000", "Ana")) == (404, "not_found")
    expect refusal(returned(olga, lost, "Ana")) == (409, "void_tag")
    expect refusal(returned(olga, tagged(olga, 50), "Ana")) == (409, "not_dug")
    for body in [`{}`, `{"from":null}`, `{"from":" "}`] {
      expect olga.post("/tags/{p}/return", body).status() == 400
    }

    expect record_of(olga, p).int_at("sales.size") == 1
    expect returned(olga, p, "Ana").text_at("find.status") == "clear"
  })
}

test "when two returns race a resale, only one of them succeeds" {
  with_owner(olga => {
    _ = grant(olga, march(saguaros(1)))
    p = dug(olga, 50)
    _ = sold(olga, p, "Ana")
    replies = simulate(only: [], () => tasks.map_index(3, i => {
      if i == 0 { sold(olga, p, "Bo", seller: "Ana") } else { returned(olga, p, "Ana") }
    }))

    [winner] = replies.filter(reply => reply.status() != 409) else panic("just one succeeds")
    expect winner.int_at("sales.size") == 2 and winner.body == record_of(olga, p).body
  })
}
