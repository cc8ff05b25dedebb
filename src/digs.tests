import tasks
import server/scenarios { wait }
import ./scenes {
  dated, dug, dug_up, grant, march, permission_of, record_of, refusal, released, rescheduled,
  saguaros, sightings, status_of, tagged, try_find, with_owner,
}

with scenarios

test "a dug plant stays with its permission, even if moving it would make room" {
  with_owner(olga => {
    any_height = grant(olga, march(saguaros(1)))
    _ = grant(olga, march(saguaros(1, max_cm: 50)))
    tag = dug(olga, 40)
    expect try_find(olga, 200) is none
    expect status_of(tag) == "clear" and permission_of(olga, tag) == any_height

    expect refusal(dug_up(olga, tag)) == (409, "already_dug")
    expect refusal(released(olga, tag)) == (409, "already_dug")
    expect refusal(rescheduled(olga, tag, "2027-03-02")) == (409, "already_dug")
  })
}

test "a dug plant can move to another line of its own permission" {
  with_owner(olga => {
    _ = grant(olga, march(saguaros(1) + "," + saguaros(1, max_cm: 50)))
    tag = dug(olga, 40)
    expect try_find(olga, 200) is not none
    expect record_of(olga, tag).int_at("find.line") == 1
  })
}

test "a plant that's dug late needs a permission for that day" {
  with_owner(olga => {
    first_day_only = grant(olga, dated(saguaros(2), "2027-03-01", "2027-03-01"))
    (one, two) = (tagged(olga, 40), tagged(olga, 40))
    all_month = grant(olga, march(saguaros(1)))
    wait(24h)

    expect dug_up(olga, two).text_at("find.permission") == all_month
    expect refusal(dug_up(olga, one)) == (409, "no_room")
    expect status_of(one) == "to_dig"

    for day in ["2027-02-28", "2027-03-03"] {
      expect refusal(dug_up(olga, one, dug_on: day)) == (400, "bad_day")
    }

    recorded_late = dug_up(olga, one, dug_on: "2027-03-01")
    expect recorded_late.text_at("find.permission") == first_day_only
  })
}

test "a new day never takes another plant's place" {
  with_owner(olga => {
    _ = grant(olga, march(saguaros(1)))
    april = grant(olga, dated(saguaros(1), "2027-04-01", "2027-04-30"))
    (older, newer) = (tagged(olga, 40), tagged(olga, 40, dig_on: "2027-04-01"))
    in_april = "2027-04-02"
    expect refusal(rescheduled(olga, older, in_april)) == (409, "no_room")

    expect released(olga, newer).status() == 204
    expect rescheduled(olga, older, in_april).text_at("find.permission") == april
    expect refusal(dug_up(olga, newer)) == (409, "void_tag")
    expect try_find(olga, 40) is not none
  })
}

test "when a dig races a find that needs that plant to move, the plant isn't moved once it's dug" {
  with_owner(olga => {
    any_height = grant(olga, march(saguaros(1)))
    short = grant(olga, march(saguaros(1, max_cm: 50)))
    tag = tagged(olga, 40)
    replies = simulate(only: [], () => tasks.map_index(2, i => {
      if i == 0 { dug_up(olga, tag) } else { olga.post("/finds", sightings([200])) }
    }))

    dug_under = if replies[1].text_at("plants.0.outcome") == "tagged" { short } else { any_height }
    expect replies[0].text_at("find.permission") == dug_under
    expect permission_of(olga, tag) == dug_under and status_of(tag) == "clear"
  })
}
