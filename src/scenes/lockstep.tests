// Takes an action on both the server and the plain chain of src/chain.tests, and compares them.
import json
import server/scenarios { Call, Reply, TestClient }
import ../catalog { Group, Item }
import ../chain { Action, Answer, Chain, restaurant_ids }
import ../menu { Menu }
import ../model { Kiosk }
import ../state
import ./replies { expect_names, unknown_equipment }
import ./requests { Details, setup_request, upload_request }

// `paths` has the path of each batch that has been accepted.
pub fn request_for(client: TestClient, action: Action, paths: [Text]) -> Call {
  match action {
    :upload(batch, declared) => upload_request(client, json.encode(batch), declared)
    :discard(at) => client.new_request("DELETE", paths[at], "")
    :commit(at) => client.new_request("POST", "{paths[at]}/commit", "")
    :set_up(id, equipment, excluded, local, percent) => setup_request(client, id, Details {
      equipment,
      excluded,
      local: local.map(entries => json.encode(entries)),
      markup_percent: percent.map(it => "{it}"),
    })
    :close(id) => client.new_request("DELETE", "/restaurants/{id}", "")
  }
}

pub fn send(client: TestClient, action: Action, paths: [Text]) -> Reply {
  request_for(client, action, paths).send()
}

pub fn is_answer(reply: Reply, answer: Answer) -> Bool {
  if reply.status() != answer.status { return false }
  if answer.error is some(code) {
    return reply.text_at("error") == code and unknown_equipment(reply) == answer.unknown_equipment
  }

  if answer.counts.is_empty() { return true }

  committed = answer.counts.filter(((_, count)) => count == 0).map(((id, _)) => id)
  held = answer.counts
    .filter(((_, count)) => count > 0)
    .map(((restaurant, problem_count)) => state.Held { restaurant, problem_count })
  reply.body == json.encode(state.Outcome { committed: committed.map(id => "{id}"), held })
}

pub fn take_step(
  client: TestClient,
  action: Action,
  edit plain: Chain,
  edit paths: List<Text>,
) -> Reply {
  reply = send(client, action, paths)
  answer = plain.act(action)
  expect is_answer(reply, answer)
  if plain.batches.size > paths.size { paths.push("/batches/{reply.text_at("id")}") }
  reply
}

pub fn expect_restaurants(client: TestClient, plain: Chain, paths: [Text]) {
  expect client.get("/restaurants").int_at("restaurants.size") == plain.restaurants.size
  for id in restaurant_ids {
    served = client.get("/restaurants/{id}/menu")
    if plain.restaurants.get(id) is some(restaurant) and restaurant.batch is some(at) {
      expect "/batches/{served.text_at("batch")}" == paths[at]
      restaurant.kiosk.expect_menu(json.decode_strict<Menu>(served.json_at("menu")))
      expect_names(client.get("/restaurants/{id}"), "idle", restaurant.kiosk.idle())
    } else {
      expect served.status() == 404
      expect_names(client.get("/restaurants/{id}"), "idle", [])
    }
  }
}

pub fn expect_batch(client: TestClient, plain: Chain, at: Size, path: Str) {
  batch = plain.batches[at]
  (shown, whole, report) =
    (client.get(path), client.get("{path}/catalog"), client.get("{path}/report"))
  if batch.status == "discarded" {
    expect [shown, whole, report].all(reply => reply.status() == 404)
    return
  }

  expect shown.text_at("status") == batch.status
  if batch.status is "stale" | "superseded" {
    expect whole.status() == 409 and report.status() == 409
    return
  }

  expect json.decode<List<Item>>(whole.json_at("items"))
    == batch.catalog.items.values().sorted_by(it => it.id)
  expect json.decode<List<Group>>(whole.json_at("groups"))
    == batch.catalog.groups.values().sorted_by(it => it.id)
  expect report.int_at("restaurants.size") == plain.restaurants.size
  for row, (id, count) in plain.counts(at) {
    expect report.text_at("restaurants.{row}.restaurant") == id
    expect report.int_at("restaurants.{row}.problem_count") == count
    expect report.json_at("restaurants.{row}.passes") == "{count == 0}"

    kiosk = plain.restaurants[id].kiosk
    (idle, masked) = (Kiosk(batch.catalog, kiosk.setup).idle(), kiosk.masked(batch.catalog))
    own_report = client.get("{path}/report/{id}?skip={row}")
    counts = json.parse(report.json_at("restaurants.{row}"))
    for (field, entries) in [("idle", idle), ("masked", masked)] {
      expect_names(own_report, field, entries)
      expect counts.at("{field}_count").opt_int()
        == if entries.is_empty() { none } else { some(entries.size) }
    }
  }
}
