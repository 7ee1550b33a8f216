// The requests that the scenes send.
import json
import server/scenarios { Call, Reply, TestClient, anonymous, as_user }
import ../names { Id }
import ./fixtures { only_fryer }

pub fn log_in(name: Str) -> TestClient {
  as_user(name)
    .with_login(anonymous().post("/login", "name={name}&password={name}+password", :form))
}

pub fn add_account(owner: TestClient, name: Str, role: Str) -> Reply {
  body = json.object().put("name", name).put("password", "{name} password").put("role", role)
  owner.post("/accounts", body.finish())
}

pub fn hire(owner: TestClient, name: Str, role: Str) -> TestClient {
  expect add_account(owner, name, role).status() == 201
  log_in(name)
}

// A setup to send. Its name is the restaurant's id unless it's given. `local` and `markup_percent`
// are JSON as it's written, so that a test can send a malformed one.
pub data Details {
  name: Text? = none,
  equipment: List<Id> = [],
  excluded: List<Id> = [],
  local: Text? = none,
  markup_percent: Text? = none,
}

pub fn setup_request(client: TestClient, id: Str, details: Details) -> Call {
  var fields: List<Text> = [
    `"name":` + json.quote(details.name else id),
    `"equipment":` + json.encode(details.equipment),
    `"excluded":` + json.encode(details.excluded),
  ]
  if details.local is some(local) { fields.push(`"local":` + local) }
  if details.markup_percent is some(percent) { fields.push(`"markup_percent":` + percent) }
  client.new_request("PUT", "/restaurants/{id}", "\{{fields.join(",")}}")
}

pub fn try_set_up(client: TestClient, id: Str, details: Details) -> Reply {
  setup_request(client, id, details).send()
}

pub fn set_up(manager: TestClient, id: Str, details: Details) {
  expect try_set_up(manager, id, details).status() is 200 | 201
}

pub fn put_local(client: TestClient, id: Str, equipment: List<Id>, local: Str) -> Reply {
  try_set_up(client, id, Details { equipment, local })
}

pub fn mark_up_air(client: TestClient, percent: Str) -> Reply {
  try_set_up(client, "air", Details { ..only_fryer, markup_percent: percent })
}

// `changes` is a JSON list.
pub fn upload_request(
  client: TestClient,
  changes: Str,
  new_equipment: [Id] = [],
  title: Str = "Spring",
) -> Call {
  var body: Text = `{"title":` + json.quote(title) + `,"changes":` + changes
  if not new_equipment.is_empty() { body += `,"new_equipment":` + json.encode(new_equipment) }
  client.new_request("POST", "/batches", body + "}")
}

pub fn try_upload(client: TestClient, changes: Str, new_equipment: [Id] = []) -> Reply {
  upload_request(client, changes, new_equipment).send()
}

// Returns the new batch's path.
pub fn upload(client: TestClient, changes: Str) -> Text {
  "/batches/{try_upload(client, changes).text_at("id")}"
}

pub fn commit(client: TestClient, batch: Str) -> Reply { client.post("{batch}/commit", "") }

// A chain's restaurants, and a first batch that they all pass.
pub data Opening { restaurants: List<(Text, Details)>, changes: Text }

// Sets up the restaurants, commits the batch to all of them, and returns its path.
pub fn open_chain(manager: TestClient, opening: Opening) -> Text {
  for (id, details) in opening.restaurants { set_up(manager, id, details) }
  batch = upload(manager, opening.changes)
  expect commit(manager, batch).json_at("held") == "[]"
  batch
}
