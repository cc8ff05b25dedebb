// These tests run the real server on a simulated network, disk and clock, which starts on
// 2027-03-01 at 02:00 in Tucson.
import server/scenarios { TestClient, anonymous, as_user }

with scenarios

fn with_server(scene: fn()) {
  scenarios.run(main, settings: ["OWNER_NAME=olga", "OWNER_PASSWORD=olga password"], scene)
}

fn log_in(name: Str) -> TestClient {
  as_user(name)
    .with_login(anonymous().post("/login", "name={name}&password={name}+password", :form))
}

// A permission for March on the parcel "lot 7".
fn march(allowances: Str) -> Text {
  `{"landowner":"Ruiz","parcel":"Lot 7","first_day":"2027-03-01","last_day":"2027-03-31",`
    + `"allowances":[`
    + allowances
    + "]}"
}

fn saguaros(count: Int, min_cm: Int = 1, max_cm: Int = 3000) -> Text {
  `{"species":"Saguaro",` + "\"min_cm\":{min_cm},\"max_cm\":{max_cm},\"count\":{count}}"
}

test "a permission is recorded only if its terms make sense" {
  with_server(() => {
    olga = log_in("olga")
    good = march(saguaros(2))
    expect olga.post("/permissions", good).text_at("terms.parcel") == "lot 7"
    expect anonymous().post("/permissions", good).status() == 401

    bad: List<Text> = [
      march(""),
      march(saguaros(-1)),
      march(saguaros(1, 50, 49)),
      good.replace("2027-03-31", "2027-02-28"),
      good.replace("Lot 7", " "),
    ]
    for terms in bad { expect olga.post("/permissions", terms).status() == 400 }
  })
}
