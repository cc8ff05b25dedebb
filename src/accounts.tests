import server/scenarios { TestClient, start }
import ./scenes { signed_in, march, person, saguaros, with_owner }

with scenarios

test "only managers record permissions and add people, and only the owner adds managers" {
  with_owner(olga => {
    expect olga.post("/people", person("mia", is_manager: true)).status() == 201
    mia = signed_in("mia")
    expect mia.post("/people", person("max", is_manager: true)).status() == 403
    expect mia.post("/people", person("cruz")).status() == 201
    expect mia.post("/permissions", march(saguaros(1))).status() == 201

    cruz = signed_in("cruz")
    expect cruz.post("/people", person("cat")).status() == 403
    expect cruz.post("/permissions", march(saguaros(1))).status() == 403
  })
}

test "a manager can dismiss the crew, but not the owner" {
  with_owner(olga => {
    _ = olga.post("/people", person("mia", is_manager: true))
    cruz_id = olga.post("/people", person("cruz")).text_at("id")
    (mia, cruz) = (signed_in("mia"), signed_in("cruz"))
    olga_id = cruz.get("/people").text_at("items.0.id")

    expect mia.delete("/people/{olga_id}").status() == 403
    expect mia.delete("/people/nobody").status() == 404
    expect mia.delete("/people/{cruz_id}").status() == 204
    expect cruz.get("/people").status() == 401
    expect mia.get("/people").json_at("items.2.is_dismissed") == "true"
  })
}

test "a new password ends the old sessions" {
  with_owner(olga => {
    change = `{"old_password":"olga password","new_password":"a longer one"}`
    reply = olga.post("/password", change)
    expect olga.get("/people").status() == 401
    expect scenarios.as_user("olga").with_login(reply).get("/people").status() == 200
  })
}

// Restarts the server with a new owner's name, and signs them in.
fn new_owner(name: Str) -> TestClient {
  start(["OWNER_NAME={name}", "OWNER_PASSWORD={name} password"])
  signed_in(name)
}

test "a new owner can dismiss the one that they replace" {
  with_owner(olga => {
    olga_id = olga.get("/people").text_at("items.0.id")
    expect new_owner("nina").delete("/people/{olga_id}").status() == 204
    expect olga.post("/permissions", march(saguaros(1))).status() == 401
  })
}
