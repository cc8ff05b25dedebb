import server/scenarios
import ./scenes { dug, grant, march, saguaros, tagged, try_find, with_owner }

with scenarios

test "a parcel's finds are listed in pages, without those that were refused" {
  with_owner(olga => {
    permission = grant(olga, march(saguaros(2)))
    tags = [tagged(olga, 40), tagged(olga, 50)]
    expect try_find(olga, 60) is none

    first = olga.get("/finds?parcel=LOT+7&limit=1")
    expect first.text_at("items.0.plants.0.tag") == tags[0]
    expect first.text_at("items.0.find.permission") == permission
    rest = olga.get("/finds?parcel=lot+7&from={first.text_at("next")}")
    expect rest.int_at("items.size") == 1 and rest.text_at("items.0.plants.0.tag") == tags[1]
    expect olga.get("/finds?parcel=lot+8").int_at("items.size") == 0
  })
}

test "a page has 1 to 200 finds" {
  with_owner(olga => {
    _ = grant(olga, march(saguaros(1, 10, 100)))
    _ = dug(olga, 54)
    for (limit, status) in [(0, 400), (201, 400), (200, 200)] {
      expect olga.get("/finds?parcel=lot+7&limit={limit}").status() == status
    }
  })
}
