import server/scenarios { anonymous }
import ./scenes { march, saguaros, with_owner }

with scenarios

test "a permission is recorded only if its terms make sense" {
  with_owner(olga => {
    good = march(saguaros(2))
    expect olga.post("/permissions", good).text_at("terms.parcel") == "lot 7"
    expect anonymous().post("/permissions", good).status() == 401

    bad: List<Text> = [
      march(""),
      march(saguaros(-1)),
      march(saguaros(1, 50, 49)),
      good.replace("2027-03-31", "2027-02-28"),
      good.replace("Lot 7", " "),
    ]
    for terms in bad { expect olga.post("/permissions", terms).status() == 400 }
  })
}
