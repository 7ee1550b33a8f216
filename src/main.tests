// These tests run the real server on a simulated network, disk and clock.
import json
import random
import tasks
import server/access_test { Customer }
import server/request_search
import server/scenarios { Call, Reply, TestClient, anonymous, as_user, kill, power_loss, start }
import ./catalog { Cents, Group, Item, Requirements }
import ./chain { Action, Answer, Chain, restaurant_ids }
import ./changes { Change, Target }
import ./menu { Menu }
import ./model { Kiosk }
import ./names { Id }
import ./problems { Problem, Unavailable, WrongPrice }
import ./samples { opening_changes }
import ./setup { Setup }

fn with_server(scenario: fn()) {
  scenarios.run(main, settings: ["OWNER_NAME=olga", "OWNER_PASSWORD=olga password"], scenario)
}

fn log_in(name: Str) -> TestClient {
  as_user(name)
    .with_login(anonymous().post("/login", "name={name}&password={name}+password", :form))
}

fn add_account(owner: TestClient, name: Str, role: Str) -> Reply {
  body = json.object().put("name", name).put("password", "{name} password").put("role", role)
  owner.post("/accounts", body.finish())
}

fn hire(owner: TestClient, name: Str, role: Str) -> TestClient {
  expect add_account(owner, name, role).status() == 201
  log_in(name)
}

// `changes` is a JSON list.
fn upload_request(client: TestClient, changes: Str, new_equipment: [Id]) -> Call {
  var body: Text = `{"title":"Spring","changes":` + changes
  if not new_equipment.is_empty() { body += `,"new_equipment":` + json.encode(new_equipment) }
  client.new_request("POST", "/batches", body + "}")
}

fn try_upload(client: TestClient, changes: Str, new_equipment: [Id] = []) -> Reply {
  upload_request(client, changes, new_equipment).send()
}

// Returns the new batch's path.
fn upload(client: TestClient, changes: Str) -> Text {
  "/batches/{try_upload(client, changes).text_at("id")}"
}

// A setup to send. Its name is the restaurant's id unless it's given. `local` and `markup_percent`
// are JSON as it's written, so that a test can send a malformed one.
data Details {
  name: Text? = none,
  equipment: List<Id> = [],
  excluded: List<Id> = [],
  local: Text? = none,
  markup_percent: Text? = none,
}

const full_kitchen = Details { name: "Main Street", equipment: ["fryer", "grill"] }
const only_fryer = Details { equipment: ["fryer"] }
const no_fryer = Details { name: "Mall", equipment: ["grill"] }
const no_equipment = Details {}
const no_bbq = Details { name: "Airport", equipment: ["fryer", "grill"], excluded: ["bbq"] }
const no_sauce = Details { ..no_bbq, excluded: ["bbq", "mustard"] }

fn setup_request(client: TestClient, id: Str, details: Details) -> Call {
  var fields: List<Text> = [
    `"name":` + json.quote(details.name else id),
    `"equipment":` + json.encode(details.equipment),
    `"excluded":` + json.encode(details.excluded),
  ]
  if details.local is some(local) { fields.push(`"local":` + local) }
  if details.markup_percent is some(percent) { fields.push(`"markup_percent":` + percent) }
  client.new_request("PUT", "/restaurants/{id}", "\{{fields.join(",")}}")
}

fn try_set_up(client: TestClient, id: Str, details: Details) -> Reply {
  setup_request(client, id, details).send()
}

fn set_up(manager: TestClient, id: Str, details: Details) {
  expect try_set_up(manager, id, details).status() is 200 | 201
}

test "a restaurant is saved, and survives a crash" with scenarios {
  with_server(() => {
    owner = log_in("olga")
    expect try_set_up(anonymous(), "main", full_kitchen).status() == 401
    expect try_set_up(owner, "main", full_kitchen).status() == 201
    expect try_set_up(owner, "main", full_kitchen).status() == 200
    not_an_id = `{"name":"Main Street","equipment":["Fryer","grill"],"excluded":[]}`
    expect owner.put("/restaurants/main", not_an_id).status() == 400

    kill()
    start([])
    expect owner.get("/restaurants/main").json_at("equipment") == `["fryer","grill"]`
    expect owner.get("/restaurants/other").status() == 404
  })
}

test "only the owner manages accounts, and a removed account loses its access" with scenarios {
  with_server(() => {
    owner = log_in("olga")
    manager = hire(owner, "max", "manager")
    expect add_account(manager, "eve", "viewer").status() == 403
    expect add_account(owner, "max", "viewer").status() == 409
    expect add_account(owner, "otto", "owner").status() == 400
    expect try_set_up(manager, "main", full_kitchen).status() == 201
    expect try_set_up(hire(owner, "ed", "editor"), "main", no_fryer).status() == 403

    accounts = owner.get("/accounts")
    expect accounts.text_at("accounts.1.role") == "manager"
    expect owner.delete("/accounts/{accounts.text_at("accounts.0.id")}").status() == 403
    expect owner.delete("/accounts/{accounts.text_at("accounts.1.id")}").status() == 204
    expect manager.get("/restaurants/main").status() == 401
  })
}

fn account_names(page: Reply) -> List<Text> {
  List.filled_by(page.int_at("accounts.size"), at => page.text_at("accounts.{at}.name"))
}

test "accounts are paged, in the order that they were added" with scenarios {
  with_server(() => {
    owner = log_in("olga")
    for name in ["bob", "ann"] { expect add_account(owner, name, "viewer").status() == 201 }
    first = owner.get("/accounts?limit=2")
    expect account_names(first) == ["olga", "bob"]
    second = owner.get("/accounts?limit=2&from={first.text_at("next")}")
    expect account_names(second) == ["ann"] and not second.body.contains("next")
    expect not owner.get("/accounts?limit=3").body.contains("next")
    for limit in [0, 201] { expect owner.get("/accounts?limit={limit}").status() == 400 }

    for number in 4..=51 {
      expect add_account(owner, "kiosk{number}", "viewer").status() == 201
    }

    full = owner.get("/accounts")
    expect full.int_at("accounts.size") == 50
    expect account_names(owner.get("/accounts?from={full.text_at("next")}")) == ["kiosk51"]
  })
}

test "accounts are paged without a gap, if one at a page's edge is removed" with scenarios {
  with_server(() => {
    owner = log_in("olga")
    ids = ["bob", "ann", "cyd"].map(name => add_account(owner, name, "viewer").text_at("id"))
    rest = "/accounts?from={owner.get("/accounts?limit=2").text_at("next")}"
    expect owner.delete("/accounts/{ids[0]}").status() == 204
    expect account_names(owner.get(rest)) == ["ann", "cyd"]
    expect owner.delete("/accounts/{ids[1]}").status() == 204
    expect account_names(owner.get(rest)) == ["cyd"]
  })
}

test "a new password replaces the one that the owner chose" with scenarios {
  with_server(() => {
    editor = hire(log_in("olga"), "eve", "editor")
    passwords = `{"old_password":"eve password","new_password":"something-secret"}`
    expect editor.post("/password", passwords).status() == 200
    expect anonymous().post("/login", "name=eve&password=eve+password", :form).status() == 401
    expect anonymous().post("/login", "name=eve&password=something-secret", :form).status() == 200
  })
}

test "an editor uploads a draft, and can discard it" with scenarios {
  with_server(() => {
    owner = log_in("olga")
    (editor, viewer) = (hire(owner, "eve", "editor"), hire(owner, "val", "viewer"))
    set_up(owner, "main", full_kitchen)
    expect try_upload(viewer, opening_changes).status() == 403
    batch = upload(editor, opening_changes)

    kill()
    start([])
    expect viewer.get(batch).text_at("status") == "draft"
    expect viewer.get("{batch}/catalog").text_at("items.0.id") == "bbq"
    expect viewer.get("/batches").int_at("batches.size") == 1
    expect viewer.delete(batch).status() == 403
    expect editor.delete(batch).status() == 204
    expect viewer.get("{batch}/catalog").status() == 404
  })
}

test "a batch that can't be applied is refused with the reason" with scenarios {
  with_server(() => {
    owner = log_in("olga")
    unknown = try_upload(owner, `[{"op":"remove_item","id":"bbq"}]`)
    expect unknown.status() == 422 and unknown.text_at("message") == "There's no item bbq."
    looped = try_upload(owner, opening_changes.replace(`"BBQ"`, `"BBQ","groups":["sauce"]`))
    expect looped.text_at("message") == "Item bbq is one of its own choices."
    expect try_upload(owner, opening_changes.replace(`"min":1`, `"min":3`)).status() == 400
    expect try_upload(owner, opening_changes.replace("requires", "require")).status() == 400
    expect owner.get("/batches").int_at("batches.size") == 0
  })
}

test "there are at most 50 drafts" with scenarios {
  with_server(() => {
    owner = log_in("olga")
    for _ in 0..50 { expect try_upload(owner, "[]").status() == 201 }
    expect try_upload(owner, "[]").text_at("error") == "too_many_drafts"
  })
}

test "a report has each restaurant's problems, for its setup as it is now" with scenarios {
  with_server(() => {
    owner = log_in("olga")
    set_up(owner, "airport", no_sauce)
    set_up(owner, "main", full_kitchen)
    set_up(owner, "mall", no_fryer)
    batch = upload(owner, opening_changes)

    first = owner.get("{batch}/report?limit=2")
    expect first.text_at("restaurants.0.problems.0.kind") == "dead_end"
    expect first.text_at("restaurants.0.problems.0.taps.1.item") == "nuggets"
    expect first.json_at("restaurants.1")
      == `{"restaurant":"main","passes":true,"problem_count":0,"problems":[]}`
    second = owner.get("{batch}/report?from={first.text_at("next")}")
    expect second.int_at("restaurants.0.problems.0.cheapest_cents") == 775

    expect owner.get("{batch}/report/airport").json_at("passes") == "false"
    expect owner.get("{batch}/report/airport?skip=1").int_at("problems.size") == 0
    set_up(owner, "airport", no_bbq)
    expect owner.get("{batch}/report/airport").json_at("passes") == "true"
    expect owner.get("{batch}/report/pier").status() == 404
  })
}

fn commit(client: TestClient, batch: Str) -> Reply { client.post("{batch}/commit", "") }

// Returns the path of the batch that a restaurant's kiosks show.
fn live_batch(client: TestClient, restaurant: Str) -> Text {
  "/batches/{client.get("/restaurants/{restaurant}/menu").text_at("batch")}"
}

// A chain's restaurants, and a first batch that they all pass.
data Opening { restaurants: List<(Text, Details)>, changes: Text }

// Both sell a meal, whose nuggets demand a sauce. The airport's only sauce is mustard.
const meal_chain = Opening {
  restaurants: [("airport", no_bbq), ("main", full_kitchen)],
  changes: opening_changes,
}

// Both have a fryer, and sell nuggets and cola. Only one has a grill.
const one_grill_chain = Opening {
  restaurants: [("main", full_kitchen), ("air", only_fryer)],
  changes: json.encode([put_item("nuggets", 450, ["fryer"]), put_item("cola", 150, [])]),
}

// Both have a fryer, and sell only nuggets, which demand the one sauce.
const one_sauce_chain = Opening {
  restaurants: [("air", only_fryer), ("main", only_fryer)],
  changes: nuggets_with_sauce,
}

// Sets up the restaurants, commits the batch to all of them, and returns its path.
fn open_chain(manager: TestClient, opening: Opening) -> Text {
  for (id, details) in opening.restaurants { set_up(manager, id, details) }
  batch = upload(manager, opening.changes)
  expect commit(manager, batch).json_at("held") == "[]"
  batch
}

const drop_mustard =
  `[{"op":"set_price","id":"fries","price_cents":275},{"op":"remove_item","id":"mustard"}]`

test "a restaurant that fails keeps all of its menu, until a later batch mends it" with scenarios {
  with_server(() => {
    owner = log_in("olga")
    _ = open_chain(owner, meal_chain)
    previous = owner.get("/restaurants/airport/menu").body

    batch = upload(owner, drop_mustard)
    expect commit(hire(owner, "eve", "editor"), batch).status() == 403
    expect commit(owner, batch).body
      == `{"committed":["main"],"held":[{"restaurant":"airport","problem_count":1}]}`
    expect owner.get("/restaurants/airport/menu").body == previous
    expect owner.get("/restaurants/main/menu").int_at("menu.listed.0.starting_cents") == 275
    expect owner.get("{batch}/report/airport").text_at("problems.0.group") == "sauce"

    mend = upload(owner, `[{"op":"put_item","id":"mustard","name":"Honey mustard"}]`)
    expect commit(owner, mend).int_at("held.size") == 0
    expect owner.get("/restaurants/airport/menu").int_at("menu.listed.0.starting_cents") == 275
  })
}

test "the latest batch can be committed again, and no other can" with scenarios {
  with_server(() => {
    owner = log_in("olga")
    opening = open_chain(owner, meal_chain)
    (batch, rival) = (upload(owner, drop_mustard), upload(owner, "[]"))
    expect commit(owner, batch).status() == 200
    for closed in [opening, rival] {
      expect commit(owner, closed).text_at("error") == "out_of_date"
    }

    expect owner.get(opening).text_at("status") == "superseded"
    expect owner.get(rival).text_at("status") == "stale"
    expect owner.delete(batch).status() == 409

    draft = upload(owner, "[]")
    set_up(owner, "airport", full_kitchen)
    set_up(owner, "pier", full_kitchen)
    expect owner.get("/restaurants/pier/menu").status() == 404
    expect commit(owner, batch).json_at("committed") == `["airport","main","pier"]`
    expect live_batch(owner, "airport") == batch
    expect commit(owner, draft).status() == 200
  })
}

test "a commit that's sent again under its key says that it landed" with scenarios {
  with_server(() => {
    owner = log_in("olga")
    _ = open_chain(owner, meal_chain)
    (batch, keyed) = (upload(owner, drop_mustard), owner.with_header("idempotency-key", "spring"))
    first = commit(keyed, batch)
    expect first.status() == 200 and commit(owner, upload(owner, "[]")).status() == 200
    expect commit(keyed, batch).body == first.body
  })
}

test "a batch that passes nowhere isn't built on" with scenarios {
  with_server(() => {
    owner = log_in("olga")
    opening = open_chain(owner, meal_chain)
    batch = upload(owner, `[{"op":"set_price","id":"meal","price_cents":701}]`)
    expect commit(owner, batch).text_at("error") == "none_pass"
    expect owner.get(opening).text_at("status") == "latest"
  })
}

test "a new setup can't break a committed menu" with scenarios {
  with_server(() => {
    owner = log_in("olga")
    _ = open_chain(owner, meal_chain)
    refused = try_set_up(owner, "main", no_sauce)
    expect refused.status() == 409 and refused.text_at("problems.0.taps.1.item") == "nuggets"
    expect try_set_up(owner, "main", no_fryer).text_at("problems.0.kind") == "wrong_price"
    expect owner.get("/restaurants/main").json_at("excluded") == "[]"

    set_up(owner, "main", Details { ..no_sauce, excluded: ["bbq", "nuggets", "mustard"] })
    expect not owner.get("/restaurants/main/menu").contains("nuggets")
  })
}

test "a restaurant that's removed and added again has no menu" with scenarios {
  with_server(() => {
    owner = log_in("olga")
    batch = open_chain(owner, meal_chain)
    expect owner.delete("/restaurants/main").status() == 204
    expect owner.delete("/restaurants/main").status() == 404
    set_up(owner, "main", no_sauce)

    listed = owner.get("/restaurants")
    expect batch == "/batches/{listed.text_at("restaurants.0.batch")}"
    expect not listed.json_at("restaurants.1").contains("batch")
    expect owner.get("/restaurants/main/menu").status() == 404
  })
}

fn put_item(id: Id, price_cents: Cents?, requires: Requirements) -> Change {
  :put_item(Item { id, name: "An item", price_cents, requires })
}

test "a batch with mistyped equipment is refused" with scenarios {
  with_server(() => {
    owner = log_in("olga")
    _ = open_chain(owner, one_grill_chain)
    refused = try_upload(owner, json.encode([put_item("nuggets", 450, ["fryr"])]))
    expect refused.status() == 422 and refused.text_at("error") == "bad_batch"
    expect refused.json_at("unknown_equipment") == `[{"equipment":"fryr","item":"nuggets"}]`
    expect ["fryr", "nuggets", "new_equipment"].all(it => refused.text_at("message").contains(it))
    expect owner.get("/batches").int_at("batches.size") == 1
  })
}

test "a refusal lists each undeclared kind, with the first item that needs it" with scenarios {
  with_server(() => {
    owner = log_in("olga")
    _ = open_chain(owner, one_grill_chain)
    batch = json.encode([
      put_item("wings", 500, ["oven", "fryr"]),
      put_item("bacon", none, ["grill", "oven"]),
    ])
    refused = try_upload(owner, batch)
    expect refused.status() == 422
    expect unknown_equipment(refused) == [("fryr", "wings"), ("oven", "bacon")]
    expect refused.text_at("message").starts_with("Item wings needs fryr,")
    with_oven = try_upload(owner, batch, ["oven"])
    expect with_oven.status() == 422 and unknown_equipment(with_oven) == [("fryr", "wings")]
  })
}

test "a declaration is for one batch, whose items make it known once committed" with scenarios {
  with_server(() => {
    owner = log_in("olga")
    _ = open_chain(owner, one_grill_chain)
    pizza = try_upload(owner, json.encode([put_item("pizza", 900, ["oven"])]), ["oven"])
    calzone = json.encode([put_item("calzone", 800, ["oven"])])
    expect pizza.status() == 201 and try_upload(owner, calzone).status() == 422
    expect_commit_without(owner, pizza, "pizza")
    expect try_upload(owner, calzone).status() == 201
  })
}

// Both restaurants get the batch that was uploaded, and neither lists the item.
fn expect_commit_without(manager: TestClient, uploaded: Reply, item: Str) {
  outcome = commit(manager, "/batches/{uploaded.text_at("id")}")
  expect outcome.json_at("committed") == `["air","main"]`
  for id in ["air", "main"] {
    expect not manager.get("/restaurants/{id}/menu").json_at("menu").contains(item)
  }
}

test "equipment is judged once all of a batch's changes are made" with scenarios {
  with_server(() => {
    owner = log_in("olga")
    _ = open_chain(owner, one_grill_chain)
    mended = [put_item("nuggets", 450, ["fryr"]), put_item("nuggets", 450, ["fryer"])]
    expect try_upload(owner, json.encode(mended)).status() == 201
    removed = [put_item("wings", 500, ["fryr"]), Change.remove_item(Target { id: "wings" })]
    expect try_upload(owner, json.encode(removed)).status() == 201
  })
}

test "equipment is judged at the upload, and not at the commit" with scenarios {
  with_server(() => {
    owner = log_in("olga")
    _ = open_chain(owner, one_grill_chain)
    burger = json.encode([put_item("burger", 600, ["grill"])])
    first = try_upload(owner, burger)
    set_up(owner, "main", only_fryer)
    expect first.status() == 201 and try_upload(owner, burger).status() == 422
    expect_commit_without(owner, first, "burger")
  })
}

test "any other refusal comes before one for equipment" with scenarios {
  with_server(() => {
    owner = log_in("olga")
    _ = open_chain(owner, one_grill_chain)
    nuggets = Item { id: "nuggets", name: "Nuggets", price_cents: 450, requires: ["fryr"] }
    no_group =
      try_upload(owner, json.encode([Change.put_item(Item { ..nuggets, groups: ["nope"] })]))
    expect no_group.status() == 422
    expect no_group.body == `{"error":"bad_batch","message":"There's no group nope."}`
    looped = opening_changes.replace(`"BBQ"`, `"BBQ","requires":["fryr"],"groups":["sauce"]`)
    expect try_upload(owner, looped).text_at("message") == "Item bbq is one of its own choices."

    for _ in 0..50 { _ = upload(owner, "[]") }
    expect try_upload(owner, json.encode([Change.put_item(nuggets)])).text_at("error")
      == "too_many_drafts"
  })
}

test "a chain with no restaurants declares its equipment, up to 50 ids" with scenarios {
  with_server(() => {
    owner = log_in("olga")
    batch = json.encode([put_item("nuggets", 450, ["fryer"])])
    expect try_upload(owner, batch).status() == 422
    expect try_upload(owner, batch, ["fryer", "fryer", "oven"]).status() == 201
    expect try_upload(owner, batch, List.filled(50, Id("fryer"))).status() == 201
    expect try_upload(owner, batch, List.filled(51, Id("fryer"))).status() == 400
    not_an_id = `{"title":"Spring","changes":[],"new_equipment":["Fryer"]}`
    expect owner.post("/batches", not_an_id).status() == 400
  })
}

fn put_local(client: TestClient, id: Str, equipment: List<Id>, local: Str) -> Reply {
  try_set_up(client, id, Details { equipment, local })
}

const one_of_each_entry = `{"prices":[{"item":"meal","advertised_cents":null},`
  + `{"item":"fries","price_cents":300,"advertised_cents":300},{"item":"cola","price_cents":0}],`
  + `"extras":[{"group":"side","item":"fries","extra_cents":0},`
  + `{"group":"dip","item":"fries","extra_cents":100000000}],`
  + `"defaults":[{"group":"side","items":[]},{"group":"sauce","items":["mustard","bbq"]}]}`

test "a restaurant's entries are kept as they were sent, until it sends others" with scenarios {
  with_server(() => {
    owner = log_in("olga")
    expect put_local(owner, "air", [], one_of_each_entry).json_at("local") == one_of_each_entry
    set_up(owner, "air", only_fryer)

    kill()
    start([])
    expect owner.get("/restaurants/air").json_at("local") == one_of_each_entry
    expect owner.get("/restaurants").json_at("restaurants.0.local") == one_of_each_entry
    replaced = put_local(owner, "air", [], `{"defaults":[{"group":"dip","items":[]}]}`)
    expect replaced.json_at("local")
      == `{"prices":[],"extras":[],"defaults":[{"group":"dip","items":[]}]}`
    expect put_local(owner, "air", [], `{}`).body
      == `{"id":"air","name":"air","equipment":[],"excluded":[]}`
  })
}

// A JSON list of `count` entries, each with its own number in place of the #.
fn numbered(count: Size, entry: Str) -> Text {
  "[{List.filled_by(count, number => entry.replace("#", "{number}")).join(",")}]"
}

fn many_entries(prices: Size, extras: Size, defaults: Size, items_each: Size) -> Text {
  `{"prices":`
    + numbered(prices, `{"item":"i#","price_cents":1}`)
    + `,"extras":`
    + numbered(extras, `{"group":"g","item":"i#","extra_cents":1}`)
    + `,"defaults":`
    + numbered(defaults, `{"group":"g#","items":` + numbered(items_each, `"i#"`) + "}")
    + "}"
}

const malformed_entries: List<Text> = [
  `{"prices":[{"item":"meal","price_cents":1},{"item":"meal","advertised_cents":1}]}`,
  `{"prices":[{"item":"meal"}]}`,
  `{"prices":[{"item":"meal","price_cents":null,"advertised_cents":1}]}`,
  `{"prices":[{"item":"meal","advertised_cents":100000001}]}`,
  `{"prices":[{"item":"Meal","price_cents":1}]}`,
  `{"prices":[{"item":"meal","price_cents":1,"advertised":1}]}`,
  `{"extras":[{"group":"side","item":"fries","extra_cents":-1}]}`,
  `{"extras":[{"group":"side","item":"fries"}]}`,
  `{"extras":[{"group":"g","item":"i","extra_cents":1},{"group":"g","item":"i","extra_cents":2}]}`,
  `{"defaults":[{"group":"side","items":["apple","apple"]}]}`,
  `{"defaults":[{"group":"side","items":[]},{"group":"side","items":["apple"]}]}`,
  `{"defaults":[{"group":"side"}]}`,
  `{"defaults":[{"group":"side","items":null}]}`,
  `{"prices":null}`,
  `{"price":[]}`,
  `null`,
  many_entries(600, 401, 0, 0),
  many_entries(600, 400, 1, 0),
  many_entries(0, 0, 7, 143),
  many_entries(0, 0, 1, 201),
]

test "entries that are malformed, too many or an editor's change nothing" with scenarios {
  with_server(() => {
    owner = log_in("olga")
    saved = put_local(owner, "air", [], many_entries(600, 395, 5, 200))
    expect saved.status() == 201
    for local in malformed_entries {
      expect put_local(owner, "air", ["fryer"], local).status() == 400
    }

    expect put_local(hire(owner, "eve", "editor"), "air", [], one_of_each_entry).status() == 403
    expect owner.get("/restaurants/air").body == saved.body
  })
}

test "a setup that leaves out its entries doesn't undo those sent at the same time" with scenarios {
  with_server(() => {
    owner = log_in("olga")
    set_up(owner, "main", full_kitchen)
    _ = simulate(only: [], () => tasks.map_index(2, i => {
      if i == 0 { return try_set_up(owner, "main", no_fryer) }
      put_local(owner, "main", [], one_of_each_entry)
    }))

    expect owner.get("/restaurants/main").json_at("local") == one_of_each_entry
  })
}

const meal_with_sides = """
  [
    \{"op":"put_item","id":"meal","name":"Meal","price_cents":799,"advertised_cents":799,
     "groups":["side"]},
    \{"op":"put_item","id":"fries","name":"Fries","price_cents":199,"requires":["fryer"]},
    \{"op":"put_item","id":"salad","name":"Salad"},
    \{"op":"put_item","id":"apple","name":"Apple"},
    \{"op":"put_group","id":"side","name":"Side","min":1,"max":1,"defaults":["fries"],"options":
     [\{"item":"fries"},\{"item":"salad","extra_cents":50},\{"item":"apple","extra_cents":80}]}
  ]
  """

fn menu_at(client: TestClient, id: Str) -> Menu {
  json.decode_strict<Menu>(client.get("/restaurants/{id}/menu").json_at("menu"))
}

// Each item, with its price and its starting price.
fn front_page(client: TestClient, id: Str) -> List<(Text, Int, Int)> {
  menu_at(client, id).listed.map(it => (it.item, it.price_cents, it.starting_cents))
}

fn advertise_salad_meal(manager: TestClient, cents: Str) -> Reply {
  prices = `"prices":[{"item":"meal","advertised_cents":` + cents + "}]"
  put_local(manager, "air", [], `{"defaults":[{"group":"side","items":["salad"]}],` + prices + "}")
}

test "two restaurants keep their own values through a run of batches" with scenarios {
  with_server(() => {
    owner = log_in("olga")
    set_up(owner, "main", only_fryer)
    set_up(owner, "air", no_equipment)
    opening = upload(owner, meal_with_sides)
    expect commit(owner, opening).body
      == `{"committed":["main"],"held":[{"restaurant":"air","problem_count":2}]}`

    entries_let_a_restaurant_pass(owner, opening)
    entries_cover_a_broken_fryer(owner)
    own_prices_are_checked_and_kept(owner)
    entries_mask_a_new_price(owner)
    idle_entries_wait_for_a_batch(owner)
    entries_hold_a_restaurant_back(owner)
  })
}

fn entries_let_a_restaurant_pass(owner: TestClient, opening: Str) {
  (main_menu, whole) = (menu_at(owner, "main"), owner.get("{opening}/catalog").body)
  saved = advertise_salad_meal(owner, "849")
  expect saved.status() == 200 and saved.json_at("local.extras") == "[]"
  expect commit(owner, opening).json_at("committed") == `["air","main"]`
  expect front_page(owner, "air") == [("meal", 799, 849)]
  expect menu_at(owner, "air").groups[0].defaults == ["salad"]
  expect menu_at(owner, "main") == main_menu and owner.get("{opening}/catalog").body == whole
}

fn entries_cover_a_broken_fryer(owner: TestClient) {
  first_menu = menu_at(owner, "main")
  refused = try_set_up(owner, "main", no_equipment)
  expect refused.status() == 409 and refused.int_at("problems.size") == 2
  expect not refused.body.contains("local")

  saved = put_local(
    owner,
    "main",
    [],
    `{"prices":[{"item":"meal","advertised_cents":null}],`
      + `"defaults":[{"group":"side","items":[]}]}`,
  )
  expect saved.status() == 200 and saved.json_at("local.prices.0.advertised_cents") == "null"
  expect front_page(owner, "main") == [("meal", 799, 849)]
  expect menu_at(owner, "main").groups[0].defaults.is_empty()

  mended = put_local(owner, "main", ["fryer"], `{}`)
  expect mended.status() == 200 and not mended.body.contains("local")
  expect menu_at(owner, "main") == first_menu
}

fn own_prices_are_checked_and_kept(owner: TestClient) {
  dearer = put_local(owner, "main", ["fryer"], `{"prices":[{"item":"meal","price_cents":899}]}`)
  expect dearer.status() == 409 and dearer.text_at("problems.0.kind") == "wrong_price"
  expect dearer.int_at("problems.0.cheapest_cents") == 899 and not dearer.body.contains("local")

  local = `{"prices":[{"item":"meal","price_cents":899,"advertised_cents":#}],`
    + `"extras":[{"group":"side","item":"fries","extra_cents":70}],"defaults":[]}`
  refused = put_local(owner, "main", ["fryer"], local.replace("#", "899"))
  expect refused.status() == 409 and refused.json_at("problems.0.local") == "true"
  expect json.decode<List<Problem>>(refused.json_at("problems")) is [:wrong_price(problem)]
    and problem.cheapest_cents == 949
    and problem.taps.map(tap => (tap.item, tap.cents)) == [("meal", 899), ("salad", 50)]

  expect put_local(owner, "main", ["fryer"], local.replace("#", "949")).status() == 200
  expect front_page(owner, "main") == [("fries", 199, 199), ("meal", 899, 949)]
  own_menu = menu_at(owner, "main")
  set_up(owner, "main", only_fryer)
  kill()
  start([])
  expect owner.get("/restaurants/main").json_at("local") == local.replace("#", "949")
  expect menu_at(owner, "main") == own_menu
}

fn entries_mask_a_new_price(owner: TestClient) {
  batch = upload(owner, `[{"op":"set_price","id":"meal","price_cents":829,"advertised_cents":829}]`)
  for row, id in ["air", "main"] {
    expect owner.get("{batch}/report/{id}").json_at("masked") == `[{"item":"meal"}]`
    expect owner.get("{batch}/report").int_at("restaurants.{row}.masked_count") == 1
  }

  expect commit(owner, batch).json_at("committed") == `["main"]`
  expect front_page(owner, "main").has(("meal", 899, 949))
  expect problems_at(owner, batch, "air") is [:wrong_price(problem)]
    and problem.local == true
    and problem.cheapest_cents == 879

  expect advertise_salad_meal(owner, "879").status() == 409
  expect advertise_salad_meal(owner, "null").status() == 200
  expect commit(owner, batch).json_at("committed") == `["air","main"]`
  expect advertise_salad_meal(owner, "879").status() == 200
}

fn problems_at(client: TestClient, batch: Str, id: Str) -> List<Problem> {
  json.decode<List<Problem>>(client.get("{batch}/report/{id}").json_at("problems"))
}

fn idle_entries_wait_for_a_batch(owner: TestClient) {
  local = `{"prices":[{"item":"wrap","price_cents":650},{"item":"salad","price_cents":300}],`
    + `"extras":[{"group":"side","item":"wrap","extra_cents":10}],`
    + `"defaults":[{"group":"dip","items":[]}]}`
  idle: List<Text> = [
    `{"item":"wrap"}`,
    `{"item":"salad"}`,
    `{"group":"side","item":"wrap"}`,
    `{"group":"dip"}`,
  ]
  saved = put_local(owner, "main", ["fryer"], local)
  expect saved.status() == 200
  expect_names(saved, "idle", idle)
  expect front_page(owner, "main") == [("fries", 199, 199), ("meal", 829, 829)]

  batch = upload(owner, json.encode([put_item("wrap", 600, [])]))
  report = owner.get("{batch}/report/main")
  expect_names(report, "idle", idle[1..])
  expect_names(report, "masked", [])
  expect commit(owner, batch).status() == 200
  expect front_page(owner, "main").has(("wrap", 650, 650))
  expect front_page(owner, "air").has(("wrap", 600, 600))
}

fn entries_hold_a_restaurant_back(owner: TestClient) {
  batch = upload(owner, `[{"op":"remove_item","id":"salad"}]`)
  expect owner.get("{batch}/report/main").json_at("passes") == "true"
  expect problems_at(owner, batch, "air") is [:invalid_default(side), :wrong_price(meal)]
    and side.group == "side"
    and side.unavailable == [Unavailable { item: "salad", why: :removed }]
    and meal.cheapest_cents == 909
    and side.local == true
    and meal.local == true
}

fn mark_up_air(client: TestClient, percent: Str) -> Reply {
  try_set_up(client, "air", Details { ..only_fryer, markup_percent: percent })
}

const plain_air = `{"id":"air","name":"air","equipment":["fryer"],"excluded":[]}`

test "a restaurant's markup is kept until it sends another, and 0 clears it" with scenarios {
  with_server(() => {
    owner = log_in("olga")
    expect mark_up_air(owner, "100").int_at("markup_percent") == 100
    expect put_local(owner, "air", [], `{}`).int_at("markup_percent") == 100

    kill()
    start([])
    expect owner.get("/restaurants/air").int_at("markup_percent") == 100
    expect owner.get("/restaurants").int_at("restaurants.0.markup_percent") == 100
    expect mark_up_air(owner, "0").body == plain_air

    expect mark_up_air(owner, "1").status() == 200
    expect owner.delete("/restaurants/air").status() == 204
    expect put_local(owner, "air", ["fryer"], `{}`).body == plain_air
  })
}

test "a markup that's malformed or an editor's changes nothing" with scenarios {
  with_server(() => {
    owner = log_in("olga")
    saved = mark_up_air(owner, "5")
    expect saved.status() == 201
    for percent in ["-1", "101", "2.5", `"10"`, "null", "true"] {
      expect mark_up_air(owner, percent).status() == 400
    }

    expect mark_up_air(hire(owner, "eve", "editor"), "10").status() == 403
    expect owner.get("/restaurants/air").body == saved.body
  })
}

test "a markup and entries that are sent at the same time are both kept" with scenarios {
  with_server(() => {
    owner = log_in("olga")
    _ = simulate(only: [], () => tasks.map_index(2, i => {
      if i == 0 { mark_up_air(owner, "10") } else { put_local(owner, "air", [], one_of_each_entry) }
    }))

    saved = owner.get("/restaurants/air")
    expect saved.int_at("markup_percent") == 10 and saved.json_at("local") == one_of_each_entry
  })
}

const meal_and_nuggets = """
  [
    \{"op":"put_item","id":"fries","name":"Fries","price_cents":199,"requires":["fryer"]},
    \{"op":"put_item","id":"meal","name":"Meal","price_cents":799,"advertised_cents":799,
     "groups":["side"]},
    \{"op":"put_item","id":"nuggets","name":"Nuggets","price_cents":450,"advertised_cents":480,
     "groups":["sauce"]},
    \{"op":"put_item","id":"salad","name":"Salad"},
    \{"op":"put_item","id":"apple","name":"Apple"},
    \{"op":"put_item","id":"bbq","name":"BBQ"},
    \{"op":"put_item","id":"mustard","name":"Mustard"},
    \{"op":"put_group","id":"side","name":"Side","min":1,"max":1,"options":
     [\{"item":"fries"},\{"item":"salad","extra_cents":50},\{"item":"apple","extra_cents":75}]},
    \{"op":"put_group","id":"sauce","name":"Sauce","min":1,"max":1,"options":
     [\{"item":"bbq","extra_cents":30},\{"item":"mustard","extra_cents":44}]}
  ]
  """

fn extras_at(client: TestClient, id: Str, group: Str) -> List<Cents> {
  menu_at(client, id).groups
    .filter(it => it.id == group)
    .flat_map(it => it.options.map(option => option.extra_cents))
}

fn refused_price(reply: Reply) -> WrongPrice {
  expect reply.status() == 409
  found = json.decode<List<Problem>>(reply.json_at("problems"))
  [:wrong_price(problem)] = found else panic("a wrong price should be its only problem")
  problem
}

test "an airport keeps its markup through new setups and batches" with scenarios {
  with_server(() => {
    owner = log_in("olga")
    for id in ["air", "main"] { set_up(owner, id, only_fryer) }
    opening = upload(owner, meal_and_nuggets)
    expect commit(owner, opening).json_at("committed") == `["air","main"]`

    markup_raises_one_menu(owner, opening)
    markup_leaves_entries_alone(owner)
    markup_follows_a_new_price(owner)
    markup_shows_in_a_wrong_price(owner)
    markup_is_checked_against_own_advertising(owner)
    markup_is_cleared_and_limited(owner)
  })
}

fn markup_raises_one_menu(owner: TestClient, opening: Str) {
  others: List<Text> = ["/restaurants/main", "/restaurants/main/menu", "{opening}/catalog"]
  before = others.map(path => owner.get(path).body)
  saved = mark_up_air(owner, "10")
  expect saved.status() == 200 and saved.int_at("markup_percent") == 10
  expect front_page(owner, "air")
    == [("fries", 219, 219), ("meal", 879, 879), ("nuggets", 495, 528)]
  expect extras_at(owner, "air", "side") == [0, 55, 83]
  expect extras_at(owner, "air", "sauce") == [33, 48]
  expect others.map(path => owner.get(path).body) == before
}

fn markup_leaves_entries_alone(owner: TestClient) {
  first_menu = menu_at(owner, "air")
  local = `{"prices":[{"item":"fries","price_cents":250}],`
    + `"extras":[{"group":"side","item":"salad","extra_cents":60}]}`
  expect put_local(owner, "air", ["fryer"], local).status() == 200

  kill()
  start([])
  expect owner.get("/restaurants/air").int_at("markup_percent") == 10
  expect front_page(owner, "air").has(("fries", 250, 250))
  expect extras_at(owner, "air", "side") == [0, 60, 83]
  expect put_local(owner, "air", ["fryer"], `{}`).status() == 200
  expect menu_at(owner, "air") == first_menu
}

fn markup_follows_a_new_price(owner: TestClient) {
  batch = upload(owner, `[{"op":"set_price","id":"meal","price_cents":829,"advertised_cents":829}]`)
  expect owner.get("{batch}/report/air").body
    == `{"restaurant":"air","passes":true,"problem_count":0,"problems":[]}`
  expect commit(owner, batch).json_at("committed") == `["air","main"]`
  expect front_page(owner, "main").has(("meal", 829, 829))
  expect front_page(owner, "air").has(("meal", 912, 912))
}

fn markup_shows_in_a_wrong_price(owner: TestClient) {
  problem = refused_price(try_set_up(owner, "air", no_equipment))
  expect (problem.advertised_cents, problem.cheapest_cents) == (912, 967) and problem.local is none
  expect problem.taps.map(tap => (tap.item, tap.cents)) == [("meal", 912), ("salad", 55)]
}

fn markup_is_checked_against_own_advertising(owner: TestClient) {
  local = `{"prices":[{"item":"meal","advertised_cents":#}]}`
  problem = refused_price(put_local(owner, "air", ["fryer"], local.replace("#", "829")))
  expect (problem.advertised_cents, problem.cheapest_cents) == (829, 912) and problem.local == true
  expect put_local(owner, "air", ["fryer"], local.replace("#", "912")).status() == 200
  expect refused_price(mark_up_air(owner, "20")).cheapest_cents == 995
  expect owner.get("/restaurants/air").int_at("markup_percent") == 10
}

fn markup_is_cleared_and_limited(owner: TestClient) {
  cleared = try_set_up(owner, "air", Details { ..only_fryer, local: `{}`, markup_percent: "0" })
  expect cleared.status() == 200 and not cleared.body.contains("markup_percent")
  expect menu_at(owner, "air") == menu_at(owner, "main")

  expect mark_up_air(owner, "100").status() == 200
  batch = upload(owner, json.encode([put_item("banquet", 60_000_000, [])]))
  expect commit(owner, batch).json_at("committed") == `["air","main"]`
  expect front_page(owner, "air").has(("meal", 1658, 1658))
  expect front_page(owner, "air").has(("banquet", 100_000_000, 100_000_000))
}

const nuggets_with_sauce = """
  [
    \{"op":"put_item","id":"nuggets","name":"Nuggets","price_cents":450,"requires":["fryer"],
     "groups":["sauce"]},
    \{"op":"put_group","id":"sauce","name":"Sauce","min":1,"max":1,
     "options":[\{"item":"bbq","extra_cents":25}]},
    \{"op":"put_item","id":"bbq","name":"BBQ"}
  ]
  """

const dearer_nuggets = `[{"op":"set_price","id":"nuggets","price_cents":460}]`

fn nuggets_start_at(client: TestClient, cents: Int) -> Bool {
  ["air", "main"].all(id => menu_at(client, id).listed.map(it => it.starting_cents) == [cents])
}

test "a commit with a query, or with anything in its body, is refused" with scenarios {
  with_server(() => {
    owner = log_in("olga")
    _ = open_chain(owner, one_sauce_chain)
    (batch, only_air) = (upload(owner, dearer_nuggets), `{"restaurants":["air"]}`)
    expect owner.post("{batch}/commit", only_air).status() == 400
    expect owner.post("{batch}/commit", "air").status() == 400
    expect owner.post("{batch}/commit?dry_run=true", "").status() == 400
    expect hire(owner, "eve", "editor").post("{batch}/commit", only_air).status() == 403
    expect anonymous().post("{batch}/commit", only_air).status() == 401
    expect owner.get(batch).text_at("status") == "draft" and nuggets_start_at(owner, 475)

    expect owner.post("{batch}/commit", `{}`).status() == 200 and nuggets_start_at(owner, 485)
  })
}

test "a write that asks for a dry run is refused, and a read isn't" with scenarios {
  with_server(() => {
    owner = log_in("olga")
    _ = open_chain(owner, one_sauce_chain)
    (draft, viewer) = (upload(owner, dearer_nuggets), hire(owner, "val", "viewer"))
    before = (owner.get("/restaurants").body, owner.get("/batches").body)
    marked_up = `{"name":"air","equipment":["fryer"],"excluded":[],"markup_percent":50}`
    for (client, status) in [(owner, 400), (viewer, 403), (anonymous(), 401)] {
      replies = [
        client.put("/restaurants/air?dry_run=true", marked_up),
        client.delete("/restaurants/air?dry_run=true"),
        client.post("/batches?dry_run=true", `{"title":"Spring","changes":[]}`),
        client.delete("{draft}?dry_run=true"),
        client.call("DELETE", "/restaurants/air", `{"dry_run":true}`),
      ]
      expect replies.all(reply => reply.status() == status)
    }

    expect (owner.get("/restaurants").body, owner.get("/batches").body) == before
    expect owner.get("/restaurants?dry_run=true").status() == 200
  })
}

test "an empty query or object is taken, however it's written" with scenarios {
  with_server(() => {
    owner = log_in("olga")
    _ = open_chain(owner, one_sauce_chain)
    expect owner.post("{upload(owner, "[]")}/commit?", `{}`, :form).status() == 200
    expect owner.call("DELETE", upload(owner, "[]"), " \{ }\n").status() == 204
    expect owner.call("DELETE", "/restaurants/air?&", `{}`).status() == 204
  })
}

fn etag_of(client: TestClient, id: Str) -> Text { client.get("/restaurants/{id}").header("etag") }

fn without(excluded: List<Id>) -> Details { Details { ..only_fryer, excluded } }

test "a setup that's sent with an old etag doesn't undo a newer one" with scenarios {
  with_server(() => {
    owner = log_in("olga")
    _ = open_chain(owner, one_sauce_chain)
    first = etag_of(owner, "main")
    behind = owner.with_header("if-match", first)
    saved = try_set_up(behind, "main", without(["bacon"]))
    second = saved.header("etag")
    expect saved.status() == 200 and second != first

    expect try_set_up(behind, "main", without(["cola"])).status() == 412
    expect try_set_up(behind, "main", without(["bbq"])).status() == 412
    expect behind.delete("/restaurants/main").status() == 412
    expect owner.get("/restaurants/main").json_at("excluded") == `["bacon"]`

    current = owner.with_header("if-match", second)
    refused = try_set_up(current, "main", without(["bbq"]))
    expect refused.status() == 409 and refused.text_at("error") == "would_break_menu"

    expect commit(owner, upload(owner, dearer_nuggets)).status() == 200
    set_up(owner, "air", Details { ..only_fryer, name: "Airport" })
    kill()
    start([])
    expect etag_of(owner, "main") == second
    expect try_set_up(current, "main", without(["bacon", "cola"])).status() == 200
  })
}

const one_change_at_air: List<Details> = [
  Details { ..only_fryer, markup_percent: "10" },
  Details { ..only_fryer, name: "Air" },
  Details { name: "Air" },
  Details { name: "Air", local: `{"prices":[{"item":"x","price_cents":1}]}` },
  Details { name: "Air", local: `{"prices":[{"item":"x","price_cents":2}]}` },
]

test "a change to any one part of a setup outdates its etag" with scenarios {
  with_server(() => {
    owner = log_in("olga")
    _ = open_chain(owner, one_sauce_chain)
    for details in one_change_at_air {
      behind = owner.with_header("if-match", etag_of(owner, "air"))
      expect try_set_up(owner, "air", details).status() == 200
      expect mark_up_air(behind, "20").status() == 412
    }
  })
}

test "a setup that's sent again under its key gets its first reply and etag" with scenarios {
  with_server(() => {
    owner = log_in("olga")
    _ = open_chain(owner, one_sauce_chain)
    keyed = owner.with_header("if-match", etag_of(owner, "air")).with_header("idempotency-key", "k")
    first = mark_up_air(keyed, "20")
    expect first.status() == 200 and mark_up_air(keyed, "20").status() == 200

    expect mark_up_air(owner, "30").status() == 200
    kill()
    start([])
    again = mark_up_air(keyed, "20")
    expect (again.body, again.header("etag")) == (first.body, first.header("etag"))
    expect owner.get("/restaurants/air").int_at("markup_percent") == 30
  })
}

test "an etag of * matches any restaurant that exists" with scenarios {
  with_server(() => {
    owner = log_in("olga")
    _ = open_chain(owner, one_sauce_chain)
    starred = owner.with_header("if-match", "*")
    expect mark_up_air(starred, "10").status() == 200
    expect try_set_up(starred, "new", full_kitchen).status() == 412
    expect owner.get("/restaurants/new").status() == 404
    expect starred.delete("/restaurants/new").status() == 404
    expect starred.delete("/restaurants/air").status() == 204
  })
}

test "a blank etag matches nothing, and no other header is a condition" with scenarios {
  with_server(() => {
    owner = log_in("olga")
    _ = open_chain(owner, one_sauce_chain)
    expect mark_up_air(owner.with_header("if-match", " "), "10").status() == 412
    expect mark_up_air(owner.with_header("if-none-match", "*"), "10").status() == 200

    // A 304 would hide the new batch.
    caching = owner.with_header("if-none-match", etag_of(owner, "air"))
    batch = upload(owner, dearer_nuggets)
    expect commit(owner, batch).status() == 200
    expect "/batches/{caching.get("/restaurants/air").text_at("batch")}" == batch
  })
}

test "a restaurant with nothing to sell doesn't let a broken batch through" with scenarios {
  with_server(() => {
    owner = log_in("olga")
    _ = open_chain(owner, one_sauce_chain)
    set_up(owner, "new", no_equipment)
    good = upload(owner, dearer_nuggets)
    broken = upload(owner, `[{"op":"remove_item","id":"bbq"}]`)
    for id in ["air", "main", "new"] {
      expect owner.get("{broken}/report/{id}").json_at("passes") == "{id == "new"}"
    }

    refused = commit(owner, broken)
    expect refused.status() == 409 and refused.text_at("error") == "none_pass"
    expect refused.text_at("message")
      == "No restaurant that passes with this batch would have anything to sell on its front page."
    expect [good, broken].all(batch => owner.get(batch).text_at("status") == "draft")
    expect owner.get("/restaurants/new/menu").status() == 404
    expect commit(owner, good).json_at("committed") == `["air","main","new"]`
  })
}

test "one item on sale lets a draft through, and the latest batch needs none" with scenarios {
  with_server(() => {
    owner = log_in("olga")
    _ = open_chain(owner, one_sauce_chain)
    set_up(owner, "new", no_equipment)
    edits = [Change.remove_item(Target { id: "bbq" }), put_item("cola", 150, [])]
    batch = upload(owner, json.encode(edits))
    first = commit(owner, batch)
    expect first.json_at("committed") == `["new"]` and first.int_at("held.size") == 2

    set_up(owner, "new", Details { excluded: ["cola"] })
    again = commit(owner, batch)
    expect again.status() == 200 and again.body == first.body
  })
}

test "a batch that fails nowhere may empty every menu" with scenarios {
  with_server(() => {
    owner = log_in("olga")
    _ = open_chain(owner, one_sauce_chain)
    batch = upload(owner, `[{"op":"remove_item","id":"nuggets"}]`)
    expect commit(owner, batch).body == `{"committed":["air","main"],"held":[]}`
  })
}

fn why_refused(client: TestClient, changes: [Change]) -> Text {
  refused = try_upload(client, json.encode(changes))
  expect refused.status() == 422 and refused.text_at("error") == "bad_batch"
  refused.text_at("message")
}

test "a batch that removes a group in use is told which item uses it" with scenarios {
  with_server(() => {
    owner = log_in("olga")
    _ = open_chain(owner, one_sauce_chain)
    removal = Change.remove_group(Target { id: "sauce" })
    dippers = Item { id: "dippers", name: "Dippers", groups: ["sauce"] }
    expect why_refused(owner, [removal]) == "Item nuggets still uses group sauce."
    expect why_refused(owner, [removal, :put_item(dippers)])
      == "Item dippers still uses group sauce."
    expect try_upload(owner, json.encode([removal, :remove_item(Target { id: "nuggets" })]))
        .status()
      == 201

    expect why_refused(owner, [:remove_group(Target { id: "dip" })]) == "There's no group dip."
    expect why_refused(owner, [:put_item(Item { ..dippers, groups: ["dip"] })])
      == "There's no group dip."
  })
}

test "of two drafts that are committed at once, just one lands" with scenarios {
  with_server(() => {
    owner = log_in("olga")
    _ = open_chain(owner, meal_chain)
    drafts = [upload(owner, "[]"), upload(owner, "[]")]
    statuses = simulate(only: [], () => tasks.map_index(2, i => commit(owner, drafts[i]).status()))
    expect statuses.sorted() == [200, 409]
    winner = drafts[if statuses[0] == 200 { 0 } else { 1 }]
    expect live_batch(owner, "airport") == winner and live_batch(owner, "main") == winner
  })
}

// Either is fine alone, but together they'd leave Main Street with no sauce.
test "a commit and a new setup can't both take a sauce away" with scenarios {
  with_server(() => {
    owner = log_in("olga")
    opening = open_chain(owner, meal_chain)
    set_up(owner, "pier", full_kitchen)
    batch = upload(owner, drop_mustard)
    replies = simulate(only: [], () => tasks.map_index(2, i => {
      if i == 0 { commit(owner, batch) } else { try_set_up(owner, "main", no_bbq) }
    }))

    expect replies[0].status() == 200
    outcome = (replies[1].status(), live_batch(owner, "main"))
    expect outcome == (200, opening) or outcome == (409, batch)
  })
}

// This runs many times, with a crash, a power loss, a full disk or a failed sync at each write.
test "whatever fails, a commit lands whole or not at all" with scenarios {
  with_server(() => {
    owner = log_in("olga")
    opening = open_chain(owner, meal_chain)
    batch = upload(owner, `[{"op":"set_price","id":"fries","price_cents":275}]`)
    reply = simulate(() => commit(owner, batch))

    has_landed = owner.get(batch).text_at("status") == "latest"
    if reply.end is :status(200) { expect has_landed }
    for restaurant in ["airport", "main"] {
      expect live_batch(owner, restaurant) == if has_landed { batch } else { opening }
    }

    expect commit(owner, batch).json_at("committed") == `["airport","main"]`
  })
}

// `paths` has the path of each batch that has been accepted.
fn request_for(client: TestClient, action: Action, paths: [Text]) -> Call {
  match action {
    :upload(batch, declared) => upload_request(client, json.encode(batch), declared)
    :discard(at) => client.new_request("DELETE", paths[at], "")
    :commit(at) => client.new_request("POST", "{paths[at]}/commit", "")
    :set_up(id, equipment, excluded, local, percent) => setup_request(client, id, Details {
      equipment,
      excluded,
      local: local.map(entries => json.encode(entries)),
      markup_percent: percent.map(it => "{it}"),
    })
    :close(id) => client.new_request("DELETE", "/restaurants/{id}", "")
  }
}

fn send(client: TestClient, action: Action, paths: [Text]) -> Reply {
  request_for(client, action, paths).send()
}

fn unknown_equipment(reply: Reply) -> List<(Id, Id)> {
  if not reply.contains("unknown_equipment") { return [] }
  List.filled_by(reply.int_at("unknown_equipment.size"), at => {
    entry = "unknown_equipment.{at}"
    (Id(reply.text_at("{entry}.equipment")), Id(reply.text_at("{entry}.item")))
  })
}

fn is_answer(reply: Reply, answer: Answer) -> Bool {
  if reply.status() != answer.status { return false }
  if answer.error is some(code) {
    return reply.text_at("error") == code and unknown_equipment(reply) == answer.unknown_equipment
  }

  if answer.counts.is_empty() { return true }

  committed = answer.counts.filter(((_, count)) => count == 0).map(((id, _)) => id)
  held = answer.counts
    .filter(((_, count)) => count > 0)
    .map(((restaurant, problem_count)) => state.Held { restaurant, problem_count })
  reply.body == json.encode(state.Outcome { committed: committed.map(id => "{id}"), held })
}

fn take_step(
  client: TestClient,
  action: Action,
  edit plain: Chain,
  edit paths: List<Text>,
) -> Reply {
  reply = send(client, action, paths)
  answer = plain.act(action)
  expect is_answer(reply, answer)
  if plain.batches.size > paths.size { paths.push("/batches/{reply.text_at("id")}") }
  reply
}

// The reply has just these entries' names in the field, which it leaves out if there are none.
fn expect_names(reply: Reply, field: Str, entries: [Text]) {
  if entries.is_empty() {
    expect not reply.body.contains("\"{field}")
  } else {
    expect reply.json_at(field) == "[{entries.join(",")}]"
  }
}

fn expect_restaurants(client: TestClient, plain: Chain, paths: [Text]) {
  expect client.get("/restaurants").int_at("restaurants.size") == plain.restaurants.size
  for id in restaurant_ids {
    served = client.get("/restaurants/{id}/menu")
    if plain.restaurants.get(id) is some(restaurant) and restaurant.batch is some(at) {
      expect "/batches/{served.text_at("batch")}" == paths[at]
      restaurant.kiosk.expect_menu(json.decode_strict<Menu>(served.json_at("menu")))
      expect_names(client.get("/restaurants/{id}"), "idle", restaurant.kiosk.idle())
    } else {
      expect served.status() == 404
      expect_names(client.get("/restaurants/{id}"), "idle", [])
    }
  }
}

fn expect_batch(client: TestClient, plain: Chain, at: Size, path: Str) {
  batch = plain.batches[at]
  (shown, whole, report) =
    (client.get(path), client.get("{path}/catalog"), client.get("{path}/report"))
  if batch.status == "discarded" {
    expect [shown, whole, report].all(reply => reply.status() == 404)
    return
  }

  expect shown.text_at("status") == batch.status
  if batch.status is "stale" | "superseded" {
    expect whole.status() == 409 and report.status() == 409
    return
  }

  expect json.decode<List<Item>>(whole.json_at("items"))
    == batch.catalog.items.values().sorted_by(it => it.id)
  expect json.decode<List<Group>>(whole.json_at("groups"))
    == batch.catalog.groups.values().sorted_by(it => it.id)
  expect report.int_at("restaurants.size") == plain.restaurants.size
  for row, (id, count) in plain.counts(at) {
    expect report.text_at("restaurants.{row}.restaurant") == id
    expect report.int_at("restaurants.{row}.problem_count") == count
    expect report.json_at("restaurants.{row}.passes") == "{count == 0}"

    kiosk = plain.restaurants[id].kiosk
    (idle, masked) = (Kiosk(batch.catalog, kiosk.setup).idle(), kiosk.masked(batch.catalog))
    own_report = client.get("{path}/report/{id}?skip={row}")
    counts = json.parse(report.json_at("restaurants.{row}"))
    for (field, entries) in [("idle", idle), ("masked", masked)] {
      expect_names(own_report, field, entries)
      expect counts.at("{field}_count").opt_int()
        == if entries.is_empty() { none } else { some(entries.size) }
    }
  }
}

test "the server agrees with a plain chain, through any history" (seed: u64) with scenarios {
  set_time_limit(5m)
  with_server(() => {
    owner = log_in("olga")
    var rng = random.new(seed), plain = Chain {}, paths = List<Text>()
    for step in 1..=60 {
      _ = take_step(owner, plain.random_action(edit rng), edit plain, edit paths)
      if rng.below(30) == 0 {
        power_loss()
        start([])
      }

      expect_restaurants(owner, plain, paths)
      if step % 20 == 0 {
        for at, path in paths { expect_batch(owner, plain, at, path) }
      } else if paths.last() is some(newest) {
        expect_batch(owner, plain, paths.size - 1, newest)
      }
    }
  })
}

test "any write that's sent again under its key gets its first reply, and does nothing" (seed: u64)
    with scenarios {
  set_time_limit(5m)
  with_server(() => {
    owner = log_in("olga")
    var rng = random.new(seed), plain = Chain {}, paths = List<Text>()
    var saved = List<(TestClient, Action, Reply)>()
    for step in 0..40 {
      keyed = owner.with_header("idempotency-key", "step-{step}")
      action = plain.random_action(edit rng)
      reply = take_step(keyed, action, edit plain, edit paths)
      if reply.status() < 300 { saved.push((keyed, action, reply)) }
    }

    for (keyed, action, first) in saved {
      again = send(keyed, action, paths)
      expect (again.status(), again.body) == (first.status(), first.body)
    }

    expect_restaurants(owner, plain, paths)
    for at, path in paths { expect_batch(owner, plain, at, path) }
  })
}

const stray_queries: List<Text> = [
  "dry_run=true", "limit=1", "id=main", "x", "x=", "=1", "&x", "%zz",
]

const stray_bodies: List<Text> = ["air", "null", "[]", `""`, " ", `{`, `{}{}`, `{"":{}}`]

// Adds a query, a field or a body that no write takes.
fn with_stray_input(call: Call, edit rng: random.Rng) -> Call {
  match rng.below(3) {
    0 => Call { ..call, path: "{call.path}?{stray_queries[rng.below(stray_queries.size)]}" }
    1 => Call { ..call, body: stray_bodies[rng.below(stray_bodies.size)] }
    else => {
      pieces = (if call.body.is_empty() { `{}` } else { call.body[..] }).split('{').list()
      at = 1 + rng.below(pieces.size - 1)  // The field goes in any one of the body's objects.
      body = pieces[..at].join(`{`) + `{"dry_run":true,` + pieces[at..].join(`{`)
      Call { ..call, body: body.replace(",}", "}") }
    }
  }
}

test "any write with a query or a body that it doesn't take gets 400, and does nothing" (seed: u64)
    with scenarios {
  set_time_limit(5m)
  with_server(() => {
    owner = log_in("olga")
    var rng = random.new(seed), plain = Chain {}, paths = List<Text>()
    for _ in 0..40 {
      action = plain.random_action(edit rng)
      before = (owner.get("/restaurants").body, owner.get("/batches").body)
      expect with_stray_input(request_for(owner, action, paths), edit rng).send().status() == 400
      expect (owner.get("/restaurants").body, owner.get("/batches").body) == before
      _ = take_step(owner, action, edit plain, edit paths)
    }
  })
}

fn has_same_restaurants(client: TestClient, plain: Chain, paths: [Text]) -> Bool {
  restaurant_ids.all(id => {
    shown = client.get("/restaurants/{id}")
    restaurant = plain.restaurants.get(id) else return shown.status() == 404
    if shown.status() != 200 { return false }
    batch = json.parse(shown.body).at("batch").opt_text()
    json.decode<Setup>(shown.body) == restaurant.kiosk.setup
      and batch.map(it => "/batches/{it}") == restaurant.batch.map(at => paths[at])
  })
}

const every_order: List<List<Size>> = [
  [0, 1, 2],
  [0, 2, 1],
  [1, 0, 2],
  [1, 2, 0],
  [2, 0, 1],
  [2, 1, 0],
]

// A commit checks the restaurants before its change begins, so others can act in between.
test "a commit and any two other changes at once act as if they took turns" (seed: u64)
    with scenarios {
  set_time_limit(5m)
  with_server(() => {
    owner = log_in("olga")
    var rng = random.new(seed), plain = Chain {}, paths = List<Text>()
    while plain.batches.size < 3 or plain.batches.last()?.status != "draft" {
      _ = take_step(owner, plain.random_action(edit rng), edit plain, edit paths)
    }

    actions: List<Action> = [
      :commit(paths.size - 1),
      plain.random_action(edit rng),
      plain.random_action(edit rng),
    ]
    replies = simulate(only: [], () => tasks.map_index(3, i => send(owner, actions[i], paths)))
    for order in every_order {
      var turns = copy plain
      if order.all(i => is_answer(replies[i], turns.act(actions[i])))
          and has_same_restaurants(owner, turns, paths) {
        return expect_restaurants(owner, turns, paths)
      }
    }

    panic("no order of the three gives these replies and these restaurants")
  })
}

data Reading { etag: Text, details: (Text, Setup) }

fn read_main(client: TestClient) -> Reading? {
  reply = client.get("/restaurants/main")
  if reply.status() == 404 { return none }
  details = (reply.text_at("name"), json.decode<Setup>(reply.body))
  Reading { etag: reply.header("etag"), details }
}

// Each field of a setup, with values that differ as little as they can.
const close_values: List<(Text, List<Text>)> = [
  ("name", [`"Main"`, `"main"`]),
  ("equipment", [`[]`, `["a"]`]),
  ("excluded", [`[]`, `["a"]`, `["a","b"]`, `["b","a"]`, `["ab"]`]),
  ("markup_percent", ["0", "1"]),
  (
    "local",
    [
      `{}`,
      `{"prices":[{"item":"a","price_cents":0}]}`,
      `{"prices":[{"item":"a","price_cents":0,"advertised_cents":null}]}`,
      `{"prices":[{"item":"a","advertised_cents":0}]}`,
      `{"extras":[{"group":"a","item":"a","extra_cents":0}]}`,
      `{"defaults":[{"group":"a","items":[]}]}`,
    ],
  ),
]

// `fields` is the setup that was last sent. The next differs from it in one field at most.
fn random_write(client: TestClient, edit fields: Map<Text, Text>, edit rng: random.Rng) -> Call {
  if rng.below(10) == 0 { return client.new_request("DELETE", "/restaurants/main", "") }
  (changed, values) = close_values[rng.below(close_values.size)]
  fields[changed] = values[rng.below(values.size)]
  body = fields.map((field, value) => "\"{field}\":{value}").join(",")
  client.new_request("PUT", "/restaurants/main", "\{{body}}")
}

test "a write with an etag lands just if the setup is the one that was read" (seed: u64)
    with scenarios {
  set_time_limit(5m)
  with_server(() => {
    owner = log_in("olga")
    var rng = random.new(seed), readings = List<Reading>()
    var fields = Map.of(close_values, ((field, values)) => (field, values[0]))
    for _ in 0..100 {
      current = read_main(owner)
      if current is some(reading) { readings.push(reading) }
      if readings.is_empty() or rng.below(3) == 0 {
        call = random_write(owner, edit fields, edit rng)
        expect (call.send().status() < 300) == (call.method == "PUT" or current is not none)
        continue
      }

      seen = rng.choice(readings.last_items(4)) else panic("there's a reading")
      call = random_write(owner.with_header("if-match", seen.etag), edit fields, edit rng)
      (reply, after) = (call.send(), read_main(owner))
      if current?.details != seen.details {
        expect reply.status() == if current is none and call.method == "DELETE" { 404 } else { 412 }
        expect after == current
      } else if call.method == "DELETE" {
        expect reply.status() == 204 and after is none
      } else {
        expect reply.status() == 200 and after?.etag == reply.header("etag")
      }
    }
  })
}

test "of three writes at once with the same etag, just one lands" with scenarios {
  with_server(() => {
    owner = log_in("olga")
    _ = open_chain(owner, one_sauce_chain)
    etag = etag_of(owner, "main")
    managers =
      ["ann", "bob", "cyd"].map(name => hire(owner, name, "manager").with_header("if-match", etag))
    replies = simulate(only: [], () => tasks.map_index(3, i => match i {
      0 => try_set_up(managers[i], "main", without(["bacon"]))
      1 => try_set_up(managers[i], "main", without(["cola"]))
      else => managers[i].delete("/restaurants/main")
    }))

    after = owner.get("/restaurants/main")
    match replies.map(reply => reply.status()) {
      [200, 412, 412] => expect after.json_at("excluded") == `["bacon"]`
      [412, 200, 412] => expect after.json_at("excluded") == `["cola"]`
      [412, 412, 204] => expect after.status() == 404
      else => panic("one should land, and the others get 412")
    }
  })
}

const one_of_each_change = """
  [
    \{"op":"put_group","id":"dip","name":"Dip","min":0,"max":1,"defaults":["bbq"],
     "options":[\{"item":"bbq"},\{"item":"mustard"}]},
    \{"op":"put_item","id":"meal","name":"Meal","price_cents":700,"groups":["side","dip"]},
    \{"op":"set_price","id":"meal","price_cents":750,"advertised_cents":750},
    \{"op":"remove_item","id":"nuggets"},
    \{"op":"remove_group","id":"sauce"}
  ]
  """

// Everyone here works for the same chain, so these tests are about roles and not about customers.
fn set_up_staff(name: Str) -> Customer {
  owner = log_in("olga")
  manager = hire(owner, "{name}-manager", "manager")
  editor = hire(owner, "{name}-editor", "editor")
  viewer = hire(owner, "{name}-viewer", "viewer")
  set_up(manager, "{name}-pier", Details { ..full_kitchen, name: "{name} Street" })
  set_up(manager, "main", no_fryer)
  expect manager.delete("/restaurants/main").status() == 204
  _ = open_chain(manager, meal_chain)
  expect put_local(manager, "main", ["fryer", "grill"], one_of_each_entry).status() == 200
  set_up(manager, "airport", Details { ..no_bbq, markup_percent: "10" })
  expect editor.delete(upload(editor, "[]")).status() == 204
  _ = upload(editor, drop_mustard)
  _ = upload(editor, one_of_each_change)
  expect try_upload(editor, json.encode([put_item("pizza", 900, ["oven"])]), ["oven", "wok"])
      .status()
    == 201
  passwords = json.object()
    .put("old_password", "{name}-spare password")
    .put("new_password", "something-secret")
  _ = hire(owner, "{name}-spare", "viewer").post("/password", passwords.finish())
  Customer {
    people: [owner, manager, editor, viewer],
    refused: [
      (manager, "/accounts/*"),
      (editor, "PUT DELETE /restaurants/*"),
      (editor, "POST /batches/:id/commit"),
      (viewer, "POST PUT DELETE /* except /login /logout /password"),
    ],
  }
}

test "each role is refused what it may not do" with scenarios {
  set_time_limit(5m)
  access_test.run(with_server, set_up_staff, [:shared("/*")])
}

// This sends thousands of generated requests, and fails if one breaks a rule in state.stet, causes
// a panic or gets a 500. Serving a menu that has a problem would be such a panic.
test "no sequence of requests breaks a rule" (seed: request_search.Seed) with scenarios {
  set_time_limit(5m)
  request_search.run(with_server, seed, set_up_staff)
}
