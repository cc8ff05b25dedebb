import json
import server/scenarios { TestClient, anonymous }
import ./scenes {
  corrected, cutting_of, dug, ended, grant, march, person, refusal, reinstated, returned, saguaros,
  signed_in, sold, status_of, tagged, try_find, with_owner, withdrawn,
}

with scenarios

fn crew_of(olga: TestClient) -> TestClient {
  _ = olga.post("/people", person("cal"))
  signed_in("cal")
}

// This works for a plant that has ended, too.
fn find_status(olga: TestClient, tag: Str) -> Text {
  olga.get("/tags/{tag}/plant").text_at("find.status")
}

test "a dead plant's tag is void, its cuttings live on, and it still counts" {
  with_owner(olga => {
    a = grant(olga, march(saguaros(1)))
    p = dug(olga, 50)
    c = cutting_of(olga, p)
    expect ended(olga, p, "died").status() == 200
    expect anonymous().get("/tags/{p}").body
      == json.object().put("tag", p).put("is_live", false).finish()

    for reply in [
      sold(olga, p, "Ana"),
      olga.post("/tags/{p}/cuttings", `{}`),
      olga.post("/tags/{p}/replace", `{"reason":"lost"}`),
      returned(olga, p, "Ana"),
      ended(olga, p, "died"),
    ] {
      expect refusal(reply) == (409, "void_tag")
    }

    expect status_of(c) == "clear"
    expect olga.get("/permissions/{a}").json_at("backed") == "[1]" and try_find(olga, 50) is none
    expect olga.get("/finds?parcel=lot+7").text_at("items.0.plants.0.ended") == "died"
  })
}

test "the crew can record a death at a buyer's, and the record keeps its last tag and holder" {
  with_owner(olga => {
    _ = grant(olga, march(saguaros(1)))
    p = dug(olga, 50)
    _ = sold(olga, p, "Ana")

    reply = ended(crew_of(olga), p, "died")
    expect reply.body == olga.get("/tags/{p}/plant").body.trim_suffix("}") + `,"cleared":[]}`
    expect reply.text_at("plant.tag") == p and reply.text_at("plant.holder") == "Ana"
    expect reply.text_at("plant.ended") == "died" and reply.text_at("find.status") == "clear"
    expect reply.int_at("tags.size") == 1 and reply.text_at("tags.0.voided.reason") == "died"
  })
}

test "the holds leave out a dead plant, and its find once there's no other" {
  with_owner(olga => {
    a = grant(olga, march(saguaros(1)))
    p = dug(olga, 50)
    c = cutting_of(olga, p)
    _ = ended(olga, p, "died")

    reply = withdrawn(olga, a)
    expect reply.int_at("permission.held") == 1 and reply.int_at("holds.items.0.plants.size") == 1
    expect reply.text_at("holds.items.0.plants.0.tag") == c

    expect ended(olga, c, "died").text_at("find.status") == "held"
    expect olga.get("/holds").json_at("items") == "[]"
    expect olga.get("/permissions/{a}").int_at("held") == 0
    expect olga.get("/finds?parcel=lot+7&status=held").int_at("items.0.plants.size") == 2
    expect reinstated(olga, a).json_at("permission.backed") == "[1]"
  })
}

test "a dead plant keeps its turn among the digs" {
  with_owner(olga => {
    a = grant(olga, march(saguaros(2)))
    (p, q) = (dug(olga, 50), dug(olga, 50))
    _ = ended(olga, p, "died")
    _ = corrected(olga, a, march(saguaros(1)))
    expect find_status(olga, p) == "clear" and status_of(q) == "held"
  })
}

test "an ending refuses a bad tag or an undug plant as a sale does, and a replacement isn't one" {
  with_owner(olga => {
    _ = grant(olga, march(saguaros(2)))
    expect refusal(ended(olga, "0000-0000-0000", "died")) == (404, "not_found")
    expect refusal(ended(olga, tagged(olga, 50), "died")) == (409, "not_dug")

    p = dug(olga, 50)
    for reason in ["lost", "released", ""] { expect ended(olga, p, reason).status() == 400 }
    for reason in ["died", "released"] {
      body = json.object().put("reason", reason).finish()
      expect olga.post("/tags/{p}/replace", body).status() == 400
    }

    expect status_of(p) == "clear"
  })
}
