// Saving, changing and removing a restaurant.
import server/scenarios { anonymous, kill, start }
import ../main { with_server }
import ./fixtures { full_kitchen, meal_chain, no_fryer, no_sauce }
import ./requests { Details, log_in, open_chain, set_up, try_set_up }

test "a restaurant is saved, and survives a crash" with scenarios {
  with_server(() => {
    owner = log_in("olga")
    expect try_set_up(anonymous(), "main", full_kitchen).status() == 401
    expect try_set_up(owner, "main", full_kitchen).status() == 201
    expect try_set_up(owner, "main", full_kitchen).status() == 200
    not_an_id = `{"name":"Main Street","equipment":["Fryer","grill"],"excluded":[]}`
    expect owner.put("/restaurants/main", not_an_id).status() == 400

    kill()
    start([])
    expect owner.get("/restaurants/main").json_at("equipment") == `["fryer","grill"]`
    expect owner.get("/restaurants/other").status() == 404
  })
}

test "a name has up to 80 characters, and isn't blank" with scenarios {
  with_server(() => {
    owner = log_in("olga")
    set_up(owner, "air", full_kitchen)
    names: List<Text> = ["é".repeat(80), "é".repeat(81), "   "]
    replies = names.map(name => try_set_up(owner, "air", Details { ..full_kitchen, name }))
    expect replies.map(reply => reply.status()) == [200, 400, 400]
    expect owner.get("/restaurants/air").text_at("name") == names[0]
  })
}

test "a new setup can't break a committed menu" with scenarios {
  with_server(() => {
    owner = log_in("olga")
    _ = open_chain(owner, meal_chain)
    refused = try_set_up(owner, "main", no_sauce)
    expect refused.status() == 409 and refused.text_at("problems.0.taps.1.item") == "nuggets"
    expect try_set_up(owner, "main", no_fryer).text_at("problems.0.kind") == "wrong_price"
    expect owner.get("/restaurants/main").json_at("excluded") == "[]"

    set_up(owner, "main", Details { ..no_sauce, excluded: ["bbq", "nuggets", "mustard"] })
    expect not owner.get("/restaurants/main/menu").contains("nuggets")
  })
}

test "a restaurant that's removed and added again has no menu" with scenarios {
  with_server(() => {
    owner = log_in("olga")
    batch = open_chain(owner, meal_chain)
    expect owner.delete("/restaurants/main").status() == 204
    expect owner.delete("/restaurants/main").status() == 404
    set_up(owner, "main", no_sauce)

    listed = owner.get("/restaurants")
    expect batch == "/batches/{listed.text_at("restaurants.0.batch")}"
    expect not listed.json_at("restaurants.1").contains("batch")
    expect owner.get("/restaurants/main/menu").status() == 404
  })
}
