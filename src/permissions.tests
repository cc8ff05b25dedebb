import server/scenarios { anonymous }
import ./scenes { grant, march, saguaros, tagged, with_owner }

with scenarios

test "a permission is recorded only if its terms make sense" {
  with_owner(olga => {
    good = march(saguaros(2))
    expect olga.post("/permissions", good).text_at("terms.parcel") == "lot 7"
    expect anonymous().post("/permissions", good).status() == 401

    bad: List<Text> = [
      march(""),
      march(saguaros(-1)),
      march(saguaros(1, 50, 49)),
      good.replace("2027-03-31", "2027-02-28"),
      good.replace("Lot 7", " "),
    ]
    for terms in bad { expect olga.post("/permissions", terms).status() == 400 }
  })
}

test "a permission shows how many plants each line backs" {
  with_owner(olga => {
    id = grant(olga, march(saguaros(2, max_cm: 50) + "," + saguaros(2, min_cm: 51)))
    _ = grant(olga, march(saguaros(2)).replace("Lot 7", "Lot 8"))
    _ = tagged(olga, 51)
    expect olga.get("/permissions/{id}").json_at("backed") == "[0,1]"
    expect olga.get("/permissions/nothing").status() == 404
    expect olga.get("/permissions").int_at("items.size") == 2
    expect olga.get("/permissions?parcel=lot+7").int_at("items.size") == 1
  })
}
