import tasks
import server/scenarios { wait }
import ./scenes {
  backed, dated, dug, dug_up, grant, march, permission_of, record_of, refusal, released,
  rescheduled, saguaros, sightings, status_of, tagged, try_find, with_owner,
}

with scenarios

test "an undug plant moves to another permission to let a find in" {
  with_owner(olga => {
    any_height = grant(olga, march(saguaros(1)))
    _ = grant(olga, march(saguaros(1, max_cm: 50)))
    expect olga.post("/finds", sightings([40])).text_at("plants.0.permission") == any_height
    expect olga.post("/finds", sightings([200])).text_at("plants.0.permission") == any_height
    expect try_find(olga, 40) is none
  })
}

test "each plant of a report is tagged or refused in turn" {
  with_owner(olga => {
    _ = grant(olga, march(saguaros(2, max_cm: 100)))
    reply = olga.post("/finds", sightings([100, 101, 5, 6]))
    outcomes = List.filled_by(4, at => reply.text_at("plants.{at}.outcome"))
    expect outcomes == ["tagged", "refused", "tagged", "refused"]
    expect reply.text_at("plants.0.tag") != reply.text_at("plants.2.tag")
  })
}

test "plants that are refused don't count toward a parcel's 10,000 finds" {
  set_time_limit(2m)
  with_owner(olga => {
    id = grant(olga, march(saguaros(9_002)))
    thousand = sightings(List.filled(1_000, 40))
    for _ in 0..9 { _ = olga.post("/finds", thousand) }
    _ = tagged(olga, 40)

    reply = olga.post("/finds", thousand)
    expect reply.status() == 200
    expect reply.text_at("plants.0.outcome") == "tagged"
    expect reply.text_at("plants.1.outcome") == "refused"
    expect backed(olga, id) == "[9002]"
  })
}

test "a permission lasts until midnight in Tucson" {
  with_owner(olga => {
    _ = grant(olga, dated(saguaros(5), "2027-03-01", "2027-03-01"))
    for_today = sightings([40], dig_on: none)
    expect try_find(olga, 40, dig_on: "2027-03-02") is none

    wait(21h + 55m)
    expect olga.post("/finds", for_today).text_at("plants.0.outcome") == "tagged"
    wait(10m)
    expect olga.post("/finds", for_today).text_at("plants.0.outcome") == "refused"
    expect refusal(olga.post("/finds", sightings([40]))) == (400, "bad_day")
  })
}

test "when three crews want the last place at once, one gets it" {
  with_owner(olga => {
    _ = grant(olga, march(saguaros(2)))
    _ = tagged(olga, 40)
    tags = simulate(only: [], () => tasks.map_index(3, _ => try_find(olga, 40)))
    expect tags.count(tag => tag is not none) == 1
  })
}

test "a parcel's finds are listed in pages, without those that were refused" {
  with_owner(olga => {
    permission = grant(olga, march(saguaros(2)))
    tags = [tagged(olga, 40), tagged(olga, 50)]
    expect try_find(olga, 60) is none

    first = olga.get("/finds?parcel=LOT+7&limit=1")
    expect first.text_at("items.0.plants.0.tag") == tags[0]
    expect first.text_at("items.0.find.permission") == permission
    rest = olga.get("/finds?parcel=lot+7&from={first.text_at("next")}")
    expect rest.int_at("items.size") == 1 and rest.text_at("items.0.plants.0.tag") == tags[1]
    expect olga.get("/finds?parcel=lot+8").int_at("items.size") == 0
  })
}

test "a page has 1 to 200 finds" {
  with_owner(olga => {
    _ = grant(olga, march(saguaros(1, 10, 100)))
    _ = dug(olga, 54)
    for (limit, status) in [(0, 400), (201, 400), (200, 200)] {
      expect olga.get("/finds?parcel=lot+7&limit={limit}").status() == status
    }
  })
}

test "a dug plant stays with its permission, even if moving it would make room" {
  with_owner(olga => {
    any_height = grant(olga, march(saguaros(1)))
    _ = grant(olga, march(saguaros(1, max_cm: 50)))
    tag = dug(olga, 40)
    expect try_find(olga, 200) is none
    expect status_of(tag) == "clear" and permission_of(olga, tag) == any_height

    expect refusal(dug_up(olga, tag)) == (409, "already_dug")
    expect refusal(released(olga, tag)) == (409, "already_dug")
    expect refusal(rescheduled(olga, tag, "2027-03-02")) == (409, "already_dug")
  })
}

test "a dug plant can move to another line of its own permission" {
  with_owner(olga => {
    _ = grant(olga, march(saguaros(1) + "," + saguaros(1, max_cm: 50)))
    tag = dug(olga, 40)
    expect try_find(olga, 200) is not none
    expect record_of(olga, tag).int_at("find.line") == 1
  })
}

test "a plant that's dug late needs a permission for that day" {
  with_owner(olga => {
    first_day_only = grant(olga, dated(saguaros(2), "2027-03-01", "2027-03-01"))
    (one, two) = (tagged(olga, 40), tagged(olga, 40))
    all_month = grant(olga, march(saguaros(1)))
    wait(24h)

    expect dug_up(olga, two).text_at("find.permission") == all_month
    expect refusal(dug_up(olga, one)) == (409, "no_room")
    expect status_of(one) == "to_dig"

    for day in ["2027-02-28", "2027-03-03"] {
      expect refusal(dug_up(olga, one, dug_on: day)) == (400, "bad_day")
    }

    recorded_late = dug_up(olga, one, dug_on: "2027-03-01")
    expect recorded_late.text_at("find.permission") == first_day_only
  })
}

test "a new day never takes another plant's place" {
  with_owner(olga => {
    _ = grant(olga, march(saguaros(1)))
    april = grant(olga, dated(saguaros(1), "2027-04-01", "2027-04-30"))
    (older, newer) = (tagged(olga, 40), tagged(olga, 40, dig_on: "2027-04-01"))
    in_april = "2027-04-02"
    expect refusal(rescheduled(olga, older, in_april)) == (409, "no_room")

    expect released(olga, newer).status() == 204
    expect rescheduled(olga, older, in_april).text_at("find.permission") == april
    expect refusal(dug_up(olga, newer)) == (409, "void_tag")
    expect try_find(olga, 40) is not none
  })
}

test "when a dig races a find that needs that plant to move, the plant isn't moved once it's dug" {
  with_owner(olga => {
    any_height = grant(olga, march(saguaros(1)))
    short = grant(olga, march(saguaros(1, max_cm: 50)))
    tag = tagged(olga, 40)
    replies = simulate(only: [], () => tasks.map_index(2, i => {
      if i == 0 { dug_up(olga, tag) } else { olga.post("/finds", sightings([200])) }
    }))

    dug_under = if replies[1].text_at("plants.0.outcome") == "tagged" { short } else { any_height }
    expect replies[0].text_at("find.permission") == dug_under
    expect permission_of(olga, tag) == dug_under and status_of(tag) == "clear"
  })
}
