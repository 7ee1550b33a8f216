// A restaurant's markup.
import json
import tasks
import server/scenarios { Reply, TestClient, kill, start }
import ../catalog { Cents }
import ../main { with_server }
import ../problems { Problem, WrongPrice }
import ./fixtures { no_equipment, one_of_each_entry, one_sauce_chain, only_fryer, put_item }
import ./replies { front_page, menu_at }
import ./requests {
  Details, commit, hire, log_in, mark_up_air, open_chain, put_local, set_up, try_set_up, upload,
}

const plain_air = `{"id":"air","name":"air","equipment":["fryer"],"excluded":[]}`

test "a restaurant's markup is kept until it sends another, and 0 clears it" with scenarios {
  with_server(() => {
    owner = log_in("olga")
    expect mark_up_air(owner, "100").int_at("markup_percent") == 100
    expect put_local(owner, "air", [], `{}`).int_at("markup_percent") == 100

    kill()
    start([])
    expect owner.get("/restaurants/air").int_at("markup_percent") == 100
    expect owner.get("/restaurants").int_at("restaurants.0.markup_percent") == 100
    expect mark_up_air(owner, "0").body == plain_air

    expect mark_up_air(owner, "1").status() == 200
    expect owner.delete("/restaurants/air").status() == 204
    expect put_local(owner, "air", ["fryer"], `{}`).body == plain_air
  })
}

test "a markup that's malformed or an editor's changes nothing" with scenarios {
  with_server(() => {
    owner = log_in("olga")
    saved = mark_up_air(owner, "5")
    expect saved.status() == 201
    for percent in ["-1", "101", "2.5", `"10"`, "null", "true", "1e1"] {
      expect mark_up_air(owner, percent).status() == 400
    }

    expect mark_up_air(hire(owner, "eve", "editor"), "10").status() == 403
    expect owner.get("/restaurants/air").body == saved.body
  })
}

test "a markup and entries that are sent at the same time are both kept" with scenarios {
  with_server(() => {
    owner = log_in("olga")
    _ = simulate(only: [], () => tasks.map_index(2, i => {
      if i == 0 { mark_up_air(owner, "10") } else { put_local(owner, "air", [], one_of_each_entry) }
    }))

    saved = owner.get("/restaurants/air")
    expect saved.int_at("markup_percent") == 10 and saved.json_at("local") == one_of_each_entry
  })
}

const meal_and_nuggets = """
  [
    \{"op":"put_item","id":"fries","name":"Fries","price_cents":199,"requires":["fryer"]},
    \{"op":"put_item","id":"meal","name":"Meal","price_cents":799,"advertised_cents":799,
     "groups":["side"]},
    \{"op":"put_item","id":"nuggets","name":"Nuggets","price_cents":450,"advertised_cents":480,
     "groups":["sauce"]},
    \{"op":"put_item","id":"salad","name":"Salad"},
    \{"op":"put_item","id":"apple","name":"Apple"},
    \{"op":"put_item","id":"bbq","name":"BBQ"},
    \{"op":"put_item","id":"mustard","name":"Mustard"},
    \{"op":"put_group","id":"side","name":"Side","min":1,"max":1,"options":
     [\{"item":"fries"},\{"item":"salad","extra_cents":50},\{"item":"apple","extra_cents":75}]},
    \{"op":"put_group","id":"sauce","name":"Sauce","min":1,"max":1,"options":
     [\{"item":"bbq","extra_cents":30},\{"item":"mustard","extra_cents":44}]}
  ]
  """

fn extras_at(client: TestClient, id: Str, group: Str) -> List<Cents> {
  menu_at(client, id).groups
    .filter(it => it.id == group)
    .flat_map(it => it.options.map(option => option.extra_cents))
}

fn refused_price(reply: Reply) -> WrongPrice {
  expect reply.status() == 409
  found = json.decode<List<Problem>>(reply.json_at("problems"))
  [:wrong_price(problem)] = found else panic("a wrong price should be its only problem")
  problem
}

test "an airport keeps its markup through new setups and batches" with scenarios {
  with_server(() => {
    owner = log_in("olga")
    for id in ["air", "main"] { set_up(owner, id, only_fryer) }
    opening = upload(owner, meal_and_nuggets)
    expect commit(owner, opening).json_at("committed") == `["air","main"]`

    markup_raises_one_menu(owner, opening)
    markup_leaves_entries_alone(owner)
    markup_follows_a_new_price(owner)
    markup_shows_in_a_wrong_price(owner)
    markup_is_checked_against_own_advertising(owner)
    markup_is_cleared_and_limited(owner)
  })
}

fn markup_raises_one_menu(owner: TestClient, opening: Str) {
  others: List<Text> = ["/restaurants/main", "/restaurants/main/menu", "{opening}/catalog"]
  before = others.map(path => owner.get(path).body)
  saved = mark_up_air(owner, "10")
  expect saved.status() == 200 and saved.int_at("markup_percent") == 10
  expect front_page(owner, "air")
    == [("fries", 219, 219), ("meal", 879, 879), ("nuggets", 495, 528)]
  expect extras_at(owner, "air", "side") == [0, 55, 83]
  expect extras_at(owner, "air", "sauce") == [33, 48]
  expect others.map(path => owner.get(path).body) == before
}

fn markup_leaves_entries_alone(owner: TestClient) {
  first_menu = menu_at(owner, "air")
  local = `{"prices":[{"item":"fries","price_cents":250}],`
    + `"extras":[{"group":"side","item":"salad","extra_cents":60}]}`
  expect put_local(owner, "air", ["fryer"], local).status() == 200

  kill()
  start([])
  expect owner.get("/restaurants/air").int_at("markup_percent") == 10
  expect front_page(owner, "air").has(("fries", 250, 250))
  expect extras_at(owner, "air", "side") == [0, 60, 83]
  expect put_local(owner, "air", ["fryer"], `{}`).status() == 200
  expect menu_at(owner, "air") == first_menu
}

fn markup_follows_a_new_price(owner: TestClient) {
  batch = upload(owner, `[{"op":"set_price","id":"meal","price_cents":829,"advertised_cents":829}]`)
  expect owner.get("{batch}/report/air").body
    == `{"restaurant":"air","passes":true,"problem_count":0,"problems":[]}`
  expect commit(owner, batch).json_at("committed") == `["air","main"]`
  expect front_page(owner, "main").has(("meal", 829, 829))
  expect front_page(owner, "air").has(("meal", 912, 912))
}

fn markup_shows_in_a_wrong_price(owner: TestClient) {
  problem = refused_price(try_set_up(owner, "air", no_equipment))
  expect (problem.advertised_cents, problem.cheapest_cents) == (912, 967) and problem.local is none
  expect problem.taps.map(tap => (tap.item, tap.cents)) == [("meal", 912), ("salad", 55)]
}

fn markup_is_checked_against_own_advertising(owner: TestClient) {
  local = `{"prices":[{"item":"meal","advertised_cents":#}]}`
  problem = refused_price(put_local(owner, "air", ["fryer"], local.replace("#", "829")))
  expect (problem.advertised_cents, problem.cheapest_cents) == (829, 912) and problem.local == true
  expect put_local(owner, "air", ["fryer"], local.replace("#", "912")).status() == 200
  expect refused_price(mark_up_air(owner, "20")).cheapest_cents == 995
  expect owner.get("/restaurants/air").int_at("markup_percent") == 10
}

fn markup_is_cleared_and_limited(owner: TestClient) {
  cleared = try_set_up(owner, "air", Details { ..only_fryer, local: `{}`, markup_percent: "0" })
  expect cleared.status() == 200 and not cleared.body.contains("markup_percent")
  expect menu_at(owner, "air") == menu_at(owner, "main")

  expect mark_up_air(owner, "100").status() == 200
  batch = upload(owner, json.encode([put_item("banquet", 60_000_000, [])]))
  expect commit(owner, batch).json_at("committed") == `["air","main"]`
  expect front_page(owner, "air").has(("meal", 1658, 1658))
  expect front_page(owner, "air").has(("banquet", 100_000_000, 100_000_000))
}

test "a markup that makes a wrong advertised price right can't just be cleared" with scenarios {
  with_server(() => {
    owner = log_in("olga")
    _ = open_chain(owner, one_sauce_chain)
    expect mark_up_air(owner, "10.0").status() == 200
    expect front_page(owner, "air") == [("nuggets", 495, 523)]

    mistyped = `[{"op":"set_price","id":"nuggets","price_cents":705,"advertised_cents":731}]`
    expect commit(owner, upload(owner, mistyped)).body
      == `{"committed":["air"],"held":[{"restaurant":"main","problem_count":1}]}`
    expect front_page(owner, "air") == [("nuggets", 776, 804)]
    problem = refused_price(mark_up_air(owner, "0"))
    expect (problem.advertised_cents, problem.cheapest_cents) == (731, 730)
  })
}
