import server/scenarios { TestClient, start }
import ./scenes { crew_of, march, person, saguaros, signed_in, with_owner }

with scenarios

test "only managers record permissions and add people, and only the owner adds managers" {
  with_owner(olga => {
    expect olga.post("/people", person("mia", is_manager: true)).status() == 201
    mia = signed_in("mia")
    expect mia.post("/people", person("max", is_manager: true)).status() == 403
    expect mia.post("/people", person("cruz")).status() == 201
    expect mia.post("/permissions", march(saguaros(1))).status() == 201

    cruz = signed_in("cruz")
    expect cruz.post("/people", person("cat")).status() == 403
    expect cruz.post("/permissions", march(saguaros(1))).status() == 403
  })
}

test "a manager can dismiss the crew, but not the owner" {
  with_owner(olga => {
    _ = olga.post("/people", person("mia", is_manager: true))
    cruz_id = olga.post("/people", person("cruz")).text_at("id")
    (mia, cruz) = (signed_in("mia"), signed_in("cruz"))
    olga_id = cruz.get("/people").text_at("items.0.id")

    expect mia.delete("/people/{olga_id}").status() == 403
    expect mia.delete("/people/nobody").status() == 404
    expect mia.delete("/people/{cruz_id}").status() == 204
    expect cruz.get("/people").status() == 401
    expect mia.get("/people").json_at("items.2.is_dismissed") == "true"
  })
}

test "a new password ends the old sessions" {
  with_owner(olga => {
    change = `{"old_password":"olga password","new_password":"a longer one"}`
    reply = olga.post("/password", change)
    expect olga.get("/people").status() == 401
    expect scenarios.as_user("olga").with_login(reply).get("/people").status() == 200
  })
}

test "logging out ends that session for good, and no other" {
  with_owner(olga => {
    (first, second) = (crew_of(olga), signed_in("cal"))
    expect first.post("/logout", "").status() == 204
    expect first.get("/holds").status() == 401 and second.get("/holds").status() == 200

    start([])
    expect first.get("/holds").status() == 401 and second.get("/holds").status() == 200
  })
}

// Restarts the server with a new owner's name, and signs them in.
fn new_owner(name: Str) -> TestClient {
  start(["OWNER_NAME={name}", "OWNER_PASSWORD={name} password"])
  signed_in(name)
}

test "a new owner can dismiss the one that they replace" {
  with_owner(olga => {
    olga_id = olga.get("/people").text_at("items.0.id")
    expect new_owner("nina").delete("/people/{olga_id}").status() == 204
    expect olga.post("/permissions", march(saguaros(1))).status() == 401
  })
}

// ## Who may dismiss whom

type Job = crew | manager | owner
data Worker { client: TestClient, job: Job, is_dismissed: Bool = false }

// Both are positions among the people, who are in the order that they joined.
fn may_dismiss(people: [Worker], by: Size, whom: Size) -> Bool {
  match people[by].job {
    :crew => false
    :manager => people[whom].job == :crew
    :owner => people[whom].job != :owner or whom < by
  }
}

type Joiners = List<Job> where it.size <= 5

test "the newest owner can shut out anyone else, and nobody can shut them out" (joiners: Joiners) {
  set_time_limit(2m)
  with_owner(olga => {
    var people: List<Worker> = [Worker { client: olga, job: :owner }]
    var owner = olga
    for at, job in joiners {
      name = "person{at}"
      if job == :owner {
        owner = new_owner(name)
      } else {
        expect owner.post("/people", person(name, is_manager: job == :manager)).status() == 201
      }

      people.push(Worker { client: signed_in(name), job })
    }

    start([])  // A restart with the same name changes nobody's standing.
    for by in 0..people.size {
      for whom in 0..people.size {
        id = owner.get("/people").text_at("items.{whom}.id")
        is_allowed = may_dismiss(people, by, whom)
        expected = if people[by].is_dismissed { 401 } else if is_allowed { 204 } else { 403 }
        expect people[by].client.delete("/people/{id}").status() == expected
        if expected == 204 { people[whom].is_dismissed = true }
      }
    }

    expect people.count(it => it.client.get("/people").status() == 200) == 1
    expect owner.get("/people").status() == 200
  })
}
