import tasks
import server/scenarios { wait }
import ./scenes { grant, march, saguaros, sightings, tagged, try_find, with_owner }

with scenarios

test "an undug plant moves to another permission to let a find in" {
  with_owner(olga => {
    any_height = grant(olga, march(saguaros(1)))
    _ = grant(olga, march(saguaros(1, max_cm: 50)))
    expect olga.post("/finds", sightings([40])).text_at("plants.0.permission") == any_height
    expect olga.post("/finds", sightings([200])).text_at("plants.0.permission") == any_height
    expect try_find(olga, 40) is none
  })
}

test "each plant of a report is tagged or refused in turn" {
  with_owner(olga => {
    _ = grant(olga, march(saguaros(2, max_cm: 100)))
    reply = olga.post("/finds", sightings([100, 101, 5, 6]))
    outcomes = List.filled_by(4, at => reply.text_at("plants.{at}.outcome"))
    expect outcomes == ["tagged", "refused", "tagged", "refused"]
    expect reply.text_at("plants.0.tag") != reply.text_at("plants.2.tag")
  })
}

test "a permission lasts until midnight in Tucson" {
  with_owner(olga => {
    _ = grant(olga, march(saguaros(5)).replace("03-31", "03-01"))
    for_today = sightings([40]).replace(`"dig_on":"2027-03-01",`, "")
    expect try_find(olga, 40, dig_on: "2027-03-02") is none

    wait(21h + 55m)
    expect olga.post("/finds", for_today).text_at("plants.0.outcome") == "tagged"
    wait(10m)
    expect olga.post("/finds", for_today).text_at("plants.0.outcome") == "refused"
    expect olga.post("/finds", sightings([40])).text_at("error") == "bad_day"
  })
}

test "when three crews want the last place at once, one gets it" {
  with_owner(olga => {
    _ = grant(olga, march(saguaros(2)))
    _ = tagged(olga, 40)
    tags = simulate(only: [], () => tasks.map_index(3, _ => try_find(olga, 40)))
    expect tags.count(tag => tag is not none) == 1
  })
}

test "a parcel's finds are listed in pages, without those that were refused" {
  with_owner(olga => {
    permission = grant(olga, march(saguaros(2)))
    tags = [tagged(olga, 40), tagged(olga, 50)]
    expect try_find(olga, 60) is none

    first = olga.get("/finds?parcel=LOT+7&limit=1")
    expect first.text_at("items.0.plants.0.tag") == tags[0]
    expect first.text_at("items.0.find.permission") == permission
    rest = olga.get("/finds?parcel=lot+7&from={first.text_at("next")}")
    expect rest.int_at("items.size") == 1 and rest.text_at("items.0.plants.0.tag") == tags[1]
    expect olga.get("/finds?parcel=lot+8").int_at("items.size") == 0
  })
}
