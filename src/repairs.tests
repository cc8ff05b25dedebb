// Starts the server on data that earlier releases wrote. Each folder in test/older/ has a store's
// files, less their padding. `~` stands for a no-break space, and `^` for a zero-width one.
import server/scenarios {
  Reply, TestClient, anonymous, becomes_true, kill, set_disk_fault, start, write_file,
}
import ./main
import ./scenes {
  dug, dug_up, grant, march, record_of, refusal, reinstated, returned, saguaros, sightings,
  signed_in, sold, status_of, with_owner, withdrawn,
}

with scenarios

// By a0bf598. On "lot 1" and again on "lot 2", a permission has lines for 1 "golden barrel" and 2
// saguaros. A golden barrel Q was dug, its line was corrected to "golden~barrel", and a
// "golden~barrel" U was tagged. A saguaro W was tagged on "lot 7", whose permission for 1 was then
// corrected to "lot~7".
const no_break = embed "../test/older/no-break/"

// The same, after 7c4e247 has dug and sold the U on "lot 2".
const no_break_reopened = embed "../test/older/no-break-reopened/"

// By 7c4e247. Each of these has a permission for 1 saguaro, and one that was dug.
// - On "lot 1", the line was then corrected to "saguaro^".
// - On "lot 2", the parcel was corrected to "lot ^ 2", where another saguaro was tagged.
// - On "lot 3", the line and the plant were a "saguaro^". The plant was corrected to a barrel,
//   which had a line too, and sold to "Ana Ruiz^". The permission was then withdrawn.
// - The last has "^" for both its parcel and its species.
const zero_width = embed "../test/older/zero-width/"

// The server hasn't started yet.
fn with_files(folder: [(Str, [u8])], scene: fn()) {
  settings: List<Str> = ["OWNER_NAME=olga", "OWNER_PASSWORD=olga password"]
  scenarios.run(main.main, autostart: false, settings: settings, () => {
    for (name, contents) in folder { write_file("data/{name}", contents) }
    scene()
  })
}

fn with_older_data(folder: [(Str, [u8])], scene: fn(TestClient)) {
  with_files(folder, () => {
    start([])
    scene(signed_in("olga"))
  })
}

// The tags of a parcel's finds, oldest first.
fn tags_on(olga: TestClient, parcel: Str) -> List<Text> {
  finds = olga.get("/finds?parcel={parcel}")
  List.filled_by(finds.int_at("items.size"), at => finds.text_at("items.{at}.plants.0.tag"))
}

fn permission_on(olga: TestClient, parcel: Str) -> Reply {
  olga.get("/permissions?parcel={parcel}")
}

test "where two spellings have become one, each plant has its turn from the first reply" {
  with_older_data(if each(false, true) { no_break_reopened } else { no_break }, olga => {
    [q, u] = tags_on(olga, "lot+1") else panic("it has two finds")
    [w] = tags_on(olga, "lot+7") else panic("it has one find")
    expect [q, u, w].map(tag => status_of(tag)) == ["clear", "do_not_dig", "to_dig"]
    expect permission_on(olga, "lot+1").json_at("items.0.backed") == "[1,0]"

    expect refusal(dug_up(olga, u)) == (409, "no_room")
    expect dug_up(olga, w).status() == 200
  })
}

test "a plant that was dug out of its turn is held at the start, and not by a later report" {
  with_older_data(no_break_reopened, olga => {
    [q, u] = tags_on(olga, "lot+2") else panic("it has two finds")
    expect status_of(q) == "clear" and status_of(u) == "held"
    holds = olga.get("/holds")
    expect holds.int_at("items.size") == 1 and holds.text_at("items.0.plants.0.holder") == "Ana"

    report = olga.post("/finds", sightings([54], parcel: "lot 2"))
    expect report.text_at("plants.0.outcome") == "tagged"
    kill()
    start([])
    expect olga.get("/holds").body == holds.body and sold(olga, q, "Bo").status() == 201
  })
}

test "saved names are read without their invisible characters, and each plant has its turn" {
  with_older_data(zero_width, olga => {
    a = permission_on(olga, "lot+1")
    expect a.text_at("items.0.terms.allowances.0.species") == "saguaro"
    expect a.json_at("items.0.backed") == "[1]"
    expect tags_on(olga, "lot+1").map(tag => status_of(tag)) == ["clear"]
    expect tags_on(olga, "lot+2").map(tag => status_of(tag)) == ["clear", "do_not_dig"]

    p = olga.get("/holds?holder=Ana+Ruiz").text_at("items.0.plants.0.tag")
    record = record_of(olga, p)
    expect record.text_at("plant.holder") == "Ana Ruiz\u{200b}"
    expect record.text_at("corrections.0.species") == "saguaro"
    expect returned(olga, p, "Ana Ruiz").status() == 200
  })
}

test "a saved name that had only invisible characters is empty, and still matches itself" {
  with_older_data(zero_width, olga => {
    id = olga.get("/permissions").text_at("items.3.id")
    expect olga.get("/permissions/{id}").text_at("terms.parcel") == ""
    p = withdrawn(olga, id).text_at("holds.items.0.plants.0.tag")
    kill()
    start([])
    expect reinstated(olga, id).json_at("permission.backed") == "[1]"
    expect status_of(p) == "clear" and anonymous().get("/tags/{p}").text_at("species") == ""
  })
}

test "whatever fails during the first start, the data is put right" {
  set_time_limit(5m)
  with_files(no_break_reopened, () => {
    simulate(() => start([]))

    // A simulation runs the server's tasks late, so it may not be listening yet.
    expect becomes_true(1m, () => anonymous().get("/healthz").end is :status(200))

    // A full disk can keep the new owner's account from being added, so this asks as a stranger.
    expect [
      "9DQ6-DH5F-E6TS", "N4JF-8FKP-MZHJ", "QJJ3-TT1N-VS0C", "S3F4-KG5M-58JG", "HT8P-BFXS-TRXW",
    ].map(tag => status_of(tag)) == ["clear", "do_not_dig", "clear", "held", "to_dig"]
  })
}

test "a server whose data is in order starts on a full disk" {
  with_owner(olga => {
    a = grant(olga, march(saguaros(1)))
    p = dug(olga, 54)
    _ = withdrawn(olga, a)
    kill()
    set_disk_fault(:full, optional: true)
    start([])
    expect status_of(p) == "held"
  })
}
