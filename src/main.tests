// These tests run the real server on a simulated network, disk and clock.
import json
import server/scenarios { Reply, TestClient, anonymous, as_user, kill, start }

fn with_server(scenario: fn()) {
  scenarios.run(main, settings: ["OWNER_NAME=olga", "OWNER_PASSWORD=olga password"], scenario)
}

fn log_in(name: Str) -> TestClient {
  as_user(name)
    .with_login(anonymous().post("/login", "name={name}&password={name}+password", :form))
}

fn add_account(owner: TestClient, name: Str, role: Str) -> Reply {
  body = json.object().put("name", name).put("password", "{name} password").put("role", role)
  owner.post("/accounts", body.finish())
}

fn hire(owner: TestClient, name: Str, role: Str) -> TestClient {
  expect add_account(owner, name, role).status() == 201
  log_in(name)
}

const full_kitchen = `{"name":"Main Street","equipment":["fryer","grill"],"excluded":[]}`

test "a restaurant is saved, and survives a crash" with scenarios {
  with_server(() => {
    owner = log_in("olga")
    expect anonymous().put("/restaurants/main", full_kitchen).status() == 401
    expect owner.put("/restaurants/main", full_kitchen).status() == 201
    expect owner.put("/restaurants/main", full_kitchen).status() == 200
    expect owner.put("/restaurants/main", full_kitchen.replace("fryer", "Fryer")).status() == 400

    kill()
    start([])
    expect owner.get("/restaurants/main").json_at("equipment") == `["fryer","grill"]`
    expect owner.get("/restaurants/other").status() == 404
  })
}

test "only the owner manages accounts, and a removed account loses its access" with scenarios {
  with_server(() => {
    owner = log_in("olga")
    manager = hire(owner, "max", "manager")
    expect add_account(manager, "eve", "viewer").status() == 403
    expect add_account(owner, "max", "viewer").status() == 409
    expect manager.put("/restaurants/main", full_kitchen).status() == 201

    accounts = owner.get("/accounts")
    expect accounts.text_at("accounts.1.role") == "manager"
    expect owner.delete("/accounts/{accounts.text_at("accounts.0.id")}").status() == 403
    expect owner.delete("/accounts/{accounts.text_at("accounts.1.id")}").status() == 204
    expect manager.get("/restaurants/main").status() == 401
  })
}

test "a new password replaces the one that the owner chose" with scenarios {
  with_server(() => {
    editor = hire(log_in("olga"), "eve", "editor")
    passwords = `{"old_password":"eve password","new_password":"something-secret"}`
    expect editor.post("/password", passwords).status() == 200
    expect anonymous().post("/login", "name=eve&password=eve+password", :form).status() == 401
    expect anonymous().post("/login", "name=eve&password=something-secret", :form).status() == 200
  })
}
