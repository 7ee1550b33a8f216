// Every route, called by every role and with generated requests.
import json
import server/access_test { Customer }
import server/request_search
import server/scenarios
import ../main { with_server }
import ./fixtures {
  drop_mustard, full_kitchen, meal_chain, no_bbq, no_fryer, one_of_each_entry, put_item,
}
import ./requests { Details, hire, log_in, open_chain, put_local, set_up, try_upload, upload }

const one_of_each_change = """
  [
    \{"op":"put_group","id":"dip","name":"Dip","min":0,"max":1,"defaults":["bbq"],
     "options":[\{"item":"bbq"},\{"item":"mustard"}]},
    \{"op":"put_item","id":"meal","name":"Meal","price_cents":700,"groups":["side","dip"]},
    \{"op":"set_price","id":"meal","price_cents":750,"advertised_cents":750},
    \{"op":"remove_item","id":"nuggets"},
    \{"op":"remove_group","id":"sauce"}
  ]
  """

// Everyone here works for the same chain, so these tests are about roles and not about customers.
fn set_up_staff(name: Str) -> Customer {
  owner = log_in("olga")
  manager = hire(owner, "{name}-manager", "manager")
  editor = hire(owner, "{name}-editor", "editor")
  viewer = hire(owner, "{name}-viewer", "viewer")
  set_up(manager, "{name}-pier", Details { ..full_kitchen, name: "{name} Street" })
  set_up(manager, "main", no_fryer)
  expect manager.delete("/restaurants/main").status() == 204
  _ = open_chain(manager, meal_chain)
  expect put_local(manager, "main", ["fryer", "grill"], one_of_each_entry).status() == 200
  set_up(manager, "airport", Details { ..no_bbq, markup_percent: "10" })
  expect editor.delete(upload(editor, "[]")).status() == 204
  _ = upload(editor, drop_mustard)
  _ = upload(editor, one_of_each_change)
  expect try_upload(editor, json.encode([put_item("pizza", 900, ["oven"])]), ["oven", "wok"])
      .status()
    == 201
  passwords = json.object()
    .put("old_password", "{name}-spare password")
    .put("new_password", "something-secret")
  _ = hire(owner, "{name}-spare", "viewer").post("/password", passwords.finish())
  Customer {
    people: [owner, manager, editor, viewer],
    refused: [
      (manager, "/accounts/*"),
      (editor, "PUT DELETE /restaurants/*"),
      (editor, "POST /batches/:id/commit"),
      (viewer, "POST PUT DELETE /* except /login /logout /password"),
    ],
  }
}

test "each role is refused what it may not do" with scenarios {
  set_time_limit(5m)
  access_test.run(with_server, set_up_staff, [:shared("/*")])
}

// This sends thousands of generated requests, and fails if one breaks a rule in state.stet, causes
// a panic or gets a 500. Serving a menu that has a problem would be such a panic.
test "no sequence of requests breaks a rule" (seed: request_search.Seed) with scenarios {
  set_time_limit(5m)
  request_search.run(with_server, seed, set_up_staff)
}
