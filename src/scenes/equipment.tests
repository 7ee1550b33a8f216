// The equipment that's known to an upload, and the refusal of any other.
import json
import server/scenarios { Reply, TestClient }
import ../catalog { Item }
import ../changes { Change, Target }
import ../main { with_server }
import ../names { Id }
import ../samples { opening_changes }
import ./fixtures { full_kitchen, only_fryer, put_item }
import ./replies { unknown_equipment }
import ./requests { Opening, commit, log_in, open_chain, set_up, try_upload, upload }

// Both have a fryer, and sell nuggets and cola. Only one has a grill.
const one_grill_chain = Opening {
  restaurants: [("main", full_kitchen), ("air", only_fryer)],
  changes: json.encode([put_item("nuggets", 450, ["fryer"]), put_item("cola", 150, [])]),
}

test "a batch with mistyped equipment is refused" with scenarios {
  with_server(() => {
    owner = log_in("olga")
    _ = open_chain(owner, one_grill_chain)
    refused = try_upload(owner, json.encode([put_item("nuggets", 450, ["fryr"])]))
    expect refused.status() == 422 and refused.text_at("error") == "bad_batch"
    expect refused.json_at("unknown_equipment") == `[{"equipment":"fryr","item":"nuggets"}]`
    expect ["fryr", "nuggets", "new_equipment"].all(it => refused.text_at("message").contains(it))
    expect owner.get("/batches").int_at("batches.size") == 1
  })
}

test "a refusal lists each undeclared kind, with the first item that needs it" with scenarios {
  with_server(() => {
    owner = log_in("olga")
    _ = open_chain(owner, one_grill_chain)
    batch = json.encode([
      put_item("wings", 500, ["oven", "fryr"]),
      put_item("bacon", none, ["grill", "oven"]),
    ])
    refused = try_upload(owner, batch)
    expect refused.status() == 422
    expect unknown_equipment(refused) == [("fryr", "wings"), ("oven", "bacon")]
    expect refused.text_at("message").starts_with("Item wings needs fryr,")
    with_oven = try_upload(owner, batch, ["oven"])
    expect with_oven.status() == 422 and unknown_equipment(with_oven) == [("fryr", "wings")]
  })
}

// Both restaurants get the batch that was uploaded, and neither lists the item.
fn expect_commit_without(manager: TestClient, uploaded: Reply, item: Str) {
  outcome = commit(manager, "/batches/{uploaded.text_at("id")}")
  expect outcome.json_at("committed") == `["air","main"]`
  for id in ["air", "main"] {
    expect not manager.get("/restaurants/{id}/menu").json_at("menu").contains(item)
  }
}

test "a declaration is for one batch, whose items make it known once committed" with scenarios {
  with_server(() => {
    owner = log_in("olga")
    _ = open_chain(owner, one_grill_chain)
    pizza = try_upload(owner, json.encode([put_item("pizza", 900, ["oven"])]), ["oven"])
    calzone = json.encode([put_item("calzone", 800, ["oven"])])
    expect pizza.status() == 201 and try_upload(owner, calzone).status() == 422
    expect_commit_without(owner, pizza, "pizza")
    expect try_upload(owner, calzone).status() == 201
  })
}

test "equipment is judged once all of a batch's changes are made" with scenarios {
  with_server(() => {
    owner = log_in("olga")
    _ = open_chain(owner, one_grill_chain)
    mended = [put_item("nuggets", 450, ["fryr"]), put_item("nuggets", 450, ["fryer"])]
    expect try_upload(owner, json.encode(mended)).status() == 201
    removed = [put_item("wings", 500, ["fryr"]), Change.remove_item(Target { id: "wings" })]
    expect try_upload(owner, json.encode(removed)).status() == 201
  })
}

test "equipment is judged at the upload, and not at the commit" with scenarios {
  with_server(() => {
    owner = log_in("olga")
    _ = open_chain(owner, one_grill_chain)
    burger = json.encode([put_item("burger", 600, ["grill"])])
    first = try_upload(owner, burger)
    set_up(owner, "main", only_fryer)
    expect first.status() == 201 and try_upload(owner, burger).status() == 422
    expect_commit_without(owner, first, "burger")
  })
}

test "any other refusal comes before one for equipment" with scenarios {
  with_server(() => {
    owner = log_in("olga")
    _ = open_chain(owner, one_grill_chain)
    nuggets = Item { id: "nuggets", name: "Nuggets", price_cents: 450, requires: ["fryr"] }
    no_group =
      try_upload(owner, json.encode([Change.put_item(Item { ..nuggets, groups: ["nope"] })]))
    expect no_group.status() == 422
    expect no_group.body == `{"error":"bad_batch","message":"There's no group nope."}`
    looped = opening_changes.replace(`"BBQ"`, `"BBQ","requires":["fryr"],"groups":["sauce"]`)
    expect try_upload(owner, looped).text_at("message") == "Item bbq is one of its own choices."

    for _ in 0..50 { _ = upload(owner, "[]") }
    expect try_upload(owner, json.encode([Change.put_item(nuggets)])).text_at("error")
      == "too_many_drafts"
  })
}

test "a chain with no restaurants declares its equipment, up to 50 ids" with scenarios {
  with_server(() => {
    owner = log_in("olga")
    batch = json.encode([put_item("nuggets", 450, ["fryer"])])
    expect try_upload(owner, batch).status() == 422
    expect try_upload(owner, batch, ["fryer", "fryer", "oven"]).status() == 201
    expect try_upload(owner, batch, List.filled(50, Id("fryer"))).status() == 201
    expect try_upload(owner, batch, List.filled(51, Id("fryer"))).status() == 400
    not_an_id = `{"title":"Spring","changes":[],"new_equipment":["Fryer"]}`
    expect owner.post("/batches", not_an_id).status() == 400
  })
}
