import json
import tasks
import server/scenarios { anonymous, wait }
import server/two_worlds
import ./scenes {
  amended, corrected, crew_of, cutting_of, dug, ended, grant, march, new_tag_for, person, record_of,
  refusal, released, replaced, saguaros, sightings, signed_in, sold, status_of, tagged, with_owner,
  with_server,
}

with scenarios

test "a code can be typed in any case, without dashes, and with look-alike letters" {
  expect code_from("7k3m9qxdoil2") == "7K3M-9QXD-0112"
  expect code_from(each("", "7K3M-9QXD", "7K3é9QXD2AT")) fails error.Error { status: 404, .. }
}

test "a lost tag is voided and replaced, and can still be traced" {
  with_owner(olga => {
    _ = grant(olga, march(saguaros(1)))
    first = tagged(olga, 40)
    second = new_tag_for(olga, first)
    expect refusal(replaced(olga, first)) == (409, "void_tag")

    expect anonymous().get("/tags/{first}").json_at("is_live") == "false"
    expect anonymous().get("/tags/{second}").json_at("is_live") == "true"
    record = record_of(olga, first)
    expect record.text_at("plant.tag") == second and record.int_at("tags.size") == 2
    expect record.text_at("tags.0.voided.reason") == "lost"
  })
}

test "a sold cutting's tag is replaced however it's typed, and its parent keeps its own" {
  with_owner(olga => {
    _ = grant(olga, march(saguaros(1, 10, 100)))
    p = dug(olga, 54)
    c = cutting_of(olga, p)
    _ = sold(olga, c, "Ana")

    record = replaced(crew_of(olga), c.lower_ascii().replace("-", ""), "damaged")
    expect record.status() == 201 and record.text_at("plant.holder") == "Ana"
    expect record.int_at("sales.size") == 1 and record.int_at("tags.size") == 2
    expect record.text_at("tags.0.tag") == c and record.text_at("tags.0.voided.reason") == "damaged"
    expect anonymous().get("/tags/{p}").json_at("is_live") == "true" and status_of(p) == "clear"
  })
}

test "a released plant can be traced by any tag that it had" {
  with_owner(olga => {
    _ = grant(olga, march(saguaros(1)))
    cal_id = olga.post("/people", person("cal")).text_at("id")
    first = tagged(olga, 40)
    replacement = replaced(olga, first)
    second = replacement.text_at("plant.tag")
    wait(24h)
    expect released(signed_in("cal"), second).status() == 204

    record = record_of(olga, first)
    expect record.status() == 200 and record_of(olga, second).body == record.body
    expect json.parse(record.body).root().entries().map(entry => entry.name)
      == ["tags", "sales", "corrections"]
    expect record.json_at("sales") == "[]" and record.int_at("tags.size") == 2
    expect record.json_at("tags.0") == replacement.json_at("tags.0")
    expect record.text_at("tags.0.voided.reason") == "lost"
    expect record.text_at("tags.1.tag") == second
    expect record.text_at("tags.1.voided.reason") == "released"
    expect record.text_at("tags.1.voided.stamp.by") == cal_id
    expect record.text_at("tags.1.voided.stamp.at").starts_with("2027-03-02T09:")

    expect record_of(anonymous(), second).status() == 401
    expect olga.get("/tags/0000-0000-0000/plant").status() == 404
  })
}

test "a stranger learns neither the parcel nor the replacement" {
  with_owner(olga => {
    _ = grant(olga, march(saguaros(1)))
    first = tagged(olga, 40)
    second = new_tag_for(olga, first)
    expect not anonymous().get("/tags/{first}").contains(second)
    expect anonymous().get("/tags/{first}").body
      == json.object().put("tag", first).put("is_live", false).finish()
    expect anonymous().get("/tags/{second}").text_at("species") == "saguaro"
    expect anonymous().get("/tags/{second}").text_at("dig_on") == "2027-03-01"
    expect not anonymous().get("/tags/{second}").contains("lot 7")
    expect record_of(anonymous(), second).status() == 401
    expect anonymous().get("/tags/0000-0000-0000").status() == 404
  })
}

test "nothing that a stranger is sent depends on a landowner, parcel, height, buyer or reason" {
  set_time_limit(5m)
  two_worlds.run(with_server, worlds => {
    olga = signed_in("olga")
    terms = march(saguaros(5))
    id = grant(olga, terms)
    _ = grant(olga, march(saguaros(5), parcel: "Lot 8"))
    tag = dug(olga, 40)
    (cutting, ending) = (cutting_of(olga, tag), cutting_of(olga, tag))

    _ = worlds.secretly_either(
      owner: olga,
      outsiders: [anonymous()],
      () => {
        _ = olga.post("/finds", sightings([40]))
        _ = corrected(olga, tag, height_cm: 40)
        _ = replaced(olga, tag)
        _ = amended(olga, id, terms)
        _ = ended(olga, ending, "died")
        sold(olga, cutting, "Ana")
      },
      () => {
        _ = olga.post("/finds", sightings([41], parcel: "lot 8"))
        _ = corrected(olga, tag, height_cm: 45, reason: "the glare")
        _ = replaced(olga, tag, "stolen")
        _ = amended(olga, id, march(saguaros(5), landowner: "Yazzie"))
        _ = ended(olga, ending, "given_back")
        sold(olga, cutting, "Bo")
      },
    )
  })
}

test "when two people replace the same tag at once, only one new tag is issued" {
  with_owner(olga => {
    _ = grant(olga, march(saguaros(1)))
    tag = tagged(olga, 40)
    statuses = simulate(only: [], () => { tasks.map_index(2, _ => replaced(olga, tag).status()) })

    expect statuses.sorted() == [201, 409]
    expect record_of(olga, tag).int_at("tags.size") == 2
  })
}

test "a plant's tags are listed in the order that they were issued, however quickly" {
  with_owner(olga => {
    _ = grant(olga, march(saguaros(1)))
    var codes: List<Text> = [tagged(olga, 40)]
    for at in 0..5 { codes.push(new_tag_for(olga, codes[at])) }

    record = record_of(olga, codes[0])
    for at, code in codes { expect record.text_at("tags.{at}.tag") == code }
  })
}
