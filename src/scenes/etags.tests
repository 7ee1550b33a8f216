// Writing over only the setup that was read.
import json
import random
import tasks
import server/scenarios { Call, TestClient, kill, start }
import ../main { with_server }
import ../names { Id }
import ../setup { Setup }
import ./fixtures { dearer_nuggets, full_kitchen, one_sauce_chain, only_fryer }
import ./requests {
  Details, commit, hire, log_in, mark_up_air, open_chain, set_up, try_set_up, upload,
}

fn etag_of(client: TestClient, id: Str) -> Text { client.get("/restaurants/{id}").header("etag") }

fn without(excluded: List<Id>) -> Details { Details { ..only_fryer, excluded } }

test "a setup that's sent with an old etag doesn't undo a newer one" with scenarios {
  with_server(() => {
    owner = log_in("olga")
    _ = open_chain(owner, one_sauce_chain)
    first = etag_of(owner, "main")
    behind = owner.with_header("if-match", first)
    saved = try_set_up(behind, "main", without(["bacon"]))
    second = saved.header("etag")
    expect saved.status() == 200 and second != first

    expect try_set_up(behind, "main", without(["cola"])).status() == 412
    expect try_set_up(behind, "main", without(["bbq"])).status() == 412
    expect behind.delete("/restaurants/main").status() == 412
    expect owner.get("/restaurants/main").json_at("excluded") == `["bacon"]`

    current = owner.with_header("if-match", second)
    refused = try_set_up(current, "main", without(["bbq"]))
    expect refused.status() == 409 and refused.text_at("error") == "would_break_menu"

    expect commit(owner, upload(owner, dearer_nuggets)).status() == 200
    set_up(owner, "air", Details { ..only_fryer, name: "Airport" })
    kill()
    start([])
    expect etag_of(owner, "main") == second
    expect try_set_up(current, "main", without(["bacon", "cola"])).status() == 200
  })
}

const one_change_at_air: List<Details> = [
  Details { ..only_fryer, markup_percent: "10" },
  Details { ..only_fryer, name: "Air" },
  Details { name: "Air" },
  Details { name: "Air", local: `{"prices":[{"item":"x","price_cents":1}]}` },
  Details { name: "Air", local: `{"prices":[{"item":"x","price_cents":2}]}` },
]

test "a change to any one part of a setup outdates its etag" with scenarios {
  with_server(() => {
    owner = log_in("olga")
    _ = open_chain(owner, one_sauce_chain)
    for details in one_change_at_air {
      behind = owner.with_header("if-match", etag_of(owner, "air"))
      expect try_set_up(owner, "air", details).status() == 200
      expect mark_up_air(behind, "20").status() == 412
    }
  })
}

test "a setup that's sent again under its key gets its first reply and etag" with scenarios {
  with_server(() => {
    owner = log_in("olga")
    _ = open_chain(owner, one_sauce_chain)
    keyed = owner.with_header("if-match", etag_of(owner, "air")).with_header("idempotency-key", "k")
    first = mark_up_air(keyed, "20")
    expect first.status() == 200 and mark_up_air(keyed, "20").status() == 200

    expect mark_up_air(owner, "30").status() == 200
    kill()
    start([])
    again = mark_up_air(keyed, "20")
    expect (again.body, again.header("etag")) == (first.body, first.header("etag"))
    expect owner.get("/restaurants/air").int_at("markup_percent") == 30
  })
}

test "an etag of * matches any restaurant that exists" with scenarios {
  with_server(() => {
    owner = log_in("olga")
    _ = open_chain(owner, one_sauce_chain)
    starred = owner.with_header("if-match", "*")
    expect mark_up_air(starred, "10").status() == 200
    expect try_set_up(starred, "new", full_kitchen).status() == 412
    expect owner.get("/restaurants/new").status() == 404
    expect starred.delete("/restaurants/new").status() == 404
    expect starred.delete("/restaurants/air").status() == 204
  })
}

test "a blank etag matches nothing, and no other header is a condition" with scenarios {
  with_server(() => {
    owner = log_in("olga")
    _ = open_chain(owner, one_sauce_chain)
    expect mark_up_air(owner.with_header("if-match", " "), "10").status() == 412
    expect mark_up_air(owner.with_header("if-none-match", "*"), "10").status() == 200

    // A 304 would hide the new batch.
    caching = owner.with_header("if-none-match", etag_of(owner, "air"))
    batch = upload(owner, dearer_nuggets)
    expect commit(owner, batch).status() == 200
    expect "/batches/{caching.get("/restaurants/air").text_at("batch")}" == batch
  })
}

test "of three writes at once with the same etag, just one lands" with scenarios {
  with_server(() => {
    owner = log_in("olga")
    _ = open_chain(owner, one_sauce_chain)
    etag = etag_of(owner, "main")
    managers =
      ["ann", "bob", "cyd"].map(name => hire(owner, name, "manager").with_header("if-match", etag))
    replies = simulate(only: [], () => tasks.map_index(3, i => match i {
      0 => try_set_up(managers[i], "main", without(["bacon"]))
      1 => try_set_up(managers[i], "main", without(["cola"]))
      else => managers[i].delete("/restaurants/main")
    }))

    after = owner.get("/restaurants/main")
    match replies.map(reply => reply.status()) {
      [200, 412, 412] => expect after.json_at("excluded") == `["bacon"]`
      [412, 200, 412] => expect after.json_at("excluded") == `["cola"]`
      [412, 412, 204] => expect after.status() == 404
      else => panic("one should land, and the others get 412")
    }
  })
}

data Reading { etag: Text, details: (Text, Setup) }

fn read_main(client: TestClient) -> Reading? {
  reply = client.get("/restaurants/main")
  if reply.status() == 404 { return none }
  details = (reply.text_at("name"), json.decode<Setup>(reply.body))
  Reading { etag: reply.header("etag"), details }
}

// Each field of a setup, with values that differ as little as they can.
const close_values: List<(Text, List<Text>)> = [
  ("name", [`"Main"`, `"main"`]),
  ("equipment", [`[]`, `["a"]`]),
  ("excluded", [`[]`, `["a"]`, `["a","b"]`, `["b","a"]`, `["ab"]`]),
  ("markup_percent", ["0", "1"]),
  (
    "local",
    [
      `{}`,
      `{"prices":[{"item":"a","price_cents":0}]}`,
      `{"prices":[{"item":"a","price_cents":0,"advertised_cents":null}]}`,
      `{"prices":[{"item":"a","advertised_cents":0}]}`,
      `{"extras":[{"group":"a","item":"a","extra_cents":0}]}`,
      `{"defaults":[{"group":"a","items":[]}]}`,
    ],
  ),
]

// `fields` is the setup that was last sent. The next differs from it in one field at most.
fn random_write(client: TestClient, edit fields: Map<Text, Text>, edit rng: random.Rng) -> Call {
  if rng.below(10) == 0 { return client.new_request("DELETE", "/restaurants/main", "") }
  (changed, values) = close_values[rng.below(close_values.size)]
  fields[changed] = values[rng.below(values.size)]
  body = fields.map((field, value) => "\"{field}\":{value}").join(",")
  client.new_request("PUT", "/restaurants/main", "\{{body}}")
}

test "a write with an etag lands just if the setup is the one that was read" (seed: u64)
    with scenarios {
  set_time_limit(5m)
  with_server(() => {
    owner = log_in("olga")
    var rng = random.new(seed), readings = List<Reading>()
    var fields = Map.of(close_values, ((field, values)) => (field, values[0]))
    for _ in 0..100 {
      current = read_main(owner)
      if current is some(reading) { readings.push(reading) }
      if readings.is_empty() or rng.below(3) == 0 {
        call = random_write(owner, edit fields, edit rng)
        expect (call.send().status() < 300) == (call.method == "PUT" or current is not none)
        continue
      }

      seen = rng.choice(readings.last_items(4)) else panic("there's a reading")
      call = random_write(owner.with_header("if-match", seen.etag), edit fields, edit rng)
      (reply, after) = (call.send(), read_main(owner))
      if current?.details != seen.details {
        expect reply.status() == if current is none and call.method == "DELETE" { 404 } else { 412 }
        expect after == current
      } else if call.method == "DELETE" {
        expect reply.status() == 204 and after is none
      } else {
        expect reply.status() == 200 and after?.etag == reply.header("etag")
      }
    }
  })
}
