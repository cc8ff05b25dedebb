import tasks
import server/scenarios { wait }
import ./scenes {
  backed, dated, grant, march, refusal, saguaros, sightings, tagged, try_find, with_owner,
}

with scenarios

test "an undug plant moves to another permission to let a find in" {
  with_owner(olga => {
    any_height = grant(olga, march(saguaros(1)))
    _ = grant(olga, march(saguaros(1, max_cm: 50)))
    expect olga.post("/finds", sightings([40])).text_at("plants.0.permission") == any_height
    expect olga.post("/finds", sightings([200])).text_at("plants.0.permission") == any_height
    expect try_find(olga, 40) is none
  })
}

test "each plant of a report is tagged or refused in turn" {
  with_owner(olga => {
    _ = grant(olga, march(saguaros(2, max_cm: 100)))
    reply = olga.post("/finds", sightings([100, 101, 5, 6]))
    outcomes = List.filled_by(4, at => reply.text_at("plants.{at}.outcome"))
    expect outcomes == ["tagged", "refused", "tagged", "refused"]
    expect reply.text_at("plants.0.tag") != reply.text_at("plants.2.tag")
  })
}

test "plants that are refused don't count toward a parcel's 10,000 finds" {
  set_time_limit(2m)
  with_owner(olga => {
    id = grant(olga, march(saguaros(9_002)))
    thousand = sightings(List.filled(1_000, 40))
    for _ in 0..9 { _ = olga.post("/finds", thousand) }
    _ = tagged(olga, 40)

    reply = olga.post("/finds", thousand)
    expect reply.status() == 200
    expect reply.text_at("plants.0.outcome") == "tagged"
    expect reply.text_at("plants.1.outcome") == "refused"
    expect backed(olga, id) == "[9002]"
  })
}

test "a permission lasts until midnight in Tucson" {
  with_owner(olga => {
    _ = grant(olga, dated(saguaros(5), "2027-03-01", "2027-03-01"))
    for_today = sightings([40], dig_on: none)
    expect try_find(olga, 40, dig_on: "2027-03-02") is none

    wait(21h + 55m)
    expect olga.post("/finds", for_today).text_at("plants.0.outcome") == "tagged"
    wait(10m)
    expect olga.post("/finds", for_today).text_at("plants.0.outcome") == "refused"
    expect refusal(olga.post("/finds", sightings([40]))) == (400, "bad_day")
  })
}

test "when three crews want the last place at once, one gets it" {
  with_owner(olga => {
    _ = grant(olga, march(saguaros(2)))
    _ = tagged(olga, 40)
    tags = simulate(only: [], () => tasks.map_index(3, _ => try_find(olga, 40)))
    expect tags.count(tag => tag is not none) == 1
  })
}
