// These tests run the real server on a simulated network, disk and clock.
import server/scenarios { TestClient, anonymous, as_user, kill, start }

fn with_server(scenario: fn()) {
  scenarios.run(main, settings: ["OWNER_NAME=olga", "OWNER_PASSWORD=olga password"], scenario)
}

fn log_in(name: Str) -> TestClient {
  as_user(name)
    .with_login(anonymous().post("/login", "name={name}&password={name}+password", :form))
}

const full_kitchen = `{"name":"Main Street","equipment":["fryer","grill"],"excluded":[]}`

test "a restaurant is saved, and survives a crash" with scenarios {
  with_server(() => {
    owner = log_in("olga")
    expect anonymous().put("/restaurants/main", full_kitchen).status() == 401
    expect owner.put("/restaurants/main", full_kitchen).status() == 201
    expect owner.put("/restaurants/main", full_kitchen).status() == 200
    expect owner.put("/restaurants/main", full_kitchen.replace("fryer", "Fryer")).status() == 400

    kill()
    start([])
    expect owner.get("/restaurants/main").json_at("equipment") == `["fryer","grill"]`
    expect owner.get("/restaurants/other").status() == 404
  })
}
