// A restaurant's own prices, extras and defaults.
import json
import tasks
import server/scenarios { Reply, TestClient, kill, start }
import ../main { with_server }
import ../problems { Problem, Unavailable }
import ./fixtures { full_kitchen, no_equipment, no_fryer, one_of_each_entry, only_fryer, put_item }
import ./replies { expect_names, front_page, menu_at }
import ./requests { commit, hire, log_in, put_local, set_up, try_set_up, upload }

test "a restaurant's entries are kept as they were sent, until it sends others" with scenarios {
  with_server(() => {
    owner = log_in("olga")
    expect put_local(owner, "air", [], one_of_each_entry).json_at("local") == one_of_each_entry
    set_up(owner, "air", only_fryer)

    kill()
    start([])
    expect owner.get("/restaurants/air").json_at("local") == one_of_each_entry
    expect owner.get("/restaurants").json_at("restaurants.0.local") == one_of_each_entry
    replaced = put_local(owner, "air", [], `{"defaults":[{"group":"dip","items":[]}]}`)
    expect replaced.json_at("local")
      == `{"prices":[],"extras":[],"defaults":[{"group":"dip","items":[]}]}`
    expect put_local(owner, "air", [], `{}`).body
      == `{"id":"air","name":"air","equipment":[],"excluded":[]}`
  })
}

// A JSON list of `count` entries, each with its own number in place of the #.
fn numbered(count: Size, entry: Str) -> Text {
  "[{List.filled_by(count, number => entry.replace("#", "{number}")).join(",")}]"
}

fn many_entries(prices: Size, extras: Size, defaults: Size, items_each: Size) -> Text {
  `{"prices":`
    + numbered(prices, `{"item":"i#","price_cents":1}`)
    + `,"extras":`
    + numbered(extras, `{"group":"g","item":"i#","extra_cents":1}`)
    + `,"defaults":`
    + numbered(defaults, `{"group":"g#","items":` + numbered(items_each, `"i#"`) + "}")
    + "}"
}

const malformed_entries: List<Text> = [
  `{"prices":[{"item":"meal","price_cents":1},{"item":"meal","advertised_cents":1}]}`,
  `{"prices":[{"item":"meal"}]}`,
  `{"prices":[{"item":"meal","price_cents":null,"advertised_cents":1}]}`,
  `{"prices":[{"item":"meal","advertised_cents":100000001}]}`,
  `{"prices":[{"item":"Meal","price_cents":1}]}`,
  `{"prices":[{"item":"meal","price_cents":1,"advertised":1}]}`,
  `{"extras":[{"group":"side","item":"fries","extra_cents":-1}]}`,
  `{"extras":[{"group":"side","item":"fries"}]}`,
  `{"extras":[{"group":"g","item":"i","extra_cents":1},{"group":"g","item":"i","extra_cents":2}]}`,
  `{"defaults":[{"group":"side","items":["apple","apple"]}]}`,
  `{"defaults":[{"group":"side","items":[]},{"group":"side","items":["apple"]}]}`,
  `{"defaults":[{"group":"side"}]}`,
  `{"defaults":[{"group":"side","items":null}]}`,
  `{"prices":null}`,
  `{"price":[]}`,
  `null`,
  many_entries(600, 401, 0, 0),
  many_entries(600, 400, 1, 0),
  many_entries(0, 0, 7, 143),
  many_entries(0, 0, 1, 201),
]

test "entries that are malformed, too many or an editor's change nothing" with scenarios {
  with_server(() => {
    owner = log_in("olga")
    saved = put_local(owner, "air", [], many_entries(600, 395, 5, 200))
    expect saved.status() == 201
    for local in malformed_entries {
      expect put_local(owner, "air", ["fryer"], local).status() == 400
    }

    expect put_local(hire(owner, "eve", "editor"), "air", [], one_of_each_entry).status() == 403
    expect owner.get("/restaurants/air").body == saved.body
  })
}

test "a setup that leaves out its entries doesn't undo those sent at the same time" with scenarios {
  with_server(() => {
    owner = log_in("olga")
    set_up(owner, "main", full_kitchen)
    _ = simulate(only: [], () => tasks.map_index(2, i => {
      if i == 0 { return try_set_up(owner, "main", no_fryer) }
      put_local(owner, "main", [], one_of_each_entry)
    }))

    expect owner.get("/restaurants/main").json_at("local") == one_of_each_entry
  })
}

const meal_with_sides = """
  [
    \{"op":"put_item","id":"meal","name":"Meal","price_cents":799,"advertised_cents":799,
     "groups":["side"]},
    \{"op":"put_item","id":"fries","name":"Fries","price_cents":199,"requires":["fryer"]},
    \{"op":"put_item","id":"salad","name":"Salad"},
    \{"op":"put_item","id":"apple","name":"Apple"},
    \{"op":"put_group","id":"side","name":"Side","min":1,"max":1,"defaults":["fries"],"options":
     [\{"item":"fries"},\{"item":"salad","extra_cents":50},\{"item":"apple","extra_cents":80}]}
  ]
  """

fn advertise_salad_meal(manager: TestClient, cents: Str) -> Reply {
  prices = `"prices":[{"item":"meal","advertised_cents":` + cents + "}]"
  put_local(manager, "air", [], `{"defaults":[{"group":"side","items":["salad"]}],` + prices + "}")
}

fn problems_at(client: TestClient, batch: Str, id: Str) -> List<Problem> {
  json.decode<List<Problem>>(client.get("{batch}/report/{id}").json_at("problems"))
}

test "two restaurants keep their own values through a run of batches" with scenarios {
  with_server(() => {
    owner = log_in("olga")
    set_up(owner, "main", only_fryer)
    set_up(owner, "air", no_equipment)
    opening = upload(owner, meal_with_sides)
    expect commit(owner, opening).body
      == `{"committed":["main"],"held":[{"restaurant":"air","problem_count":2}]}`

    entries_let_a_restaurant_pass(owner, opening)
    entries_cover_a_broken_fryer(owner)
    own_prices_are_checked_and_kept(owner)
    entries_mask_a_new_price(owner)
    idle_entries_wait_for_a_batch(owner)
    entries_hold_a_restaurant_back(owner)
  })
}

fn entries_let_a_restaurant_pass(owner: TestClient, opening: Str) {
  (main_menu, whole) = (menu_at(owner, "main"), owner.get("{opening}/catalog").body)
  saved = advertise_salad_meal(owner, "849")
  expect saved.status() == 200 and saved.json_at("local.extras") == "[]"
  expect commit(owner, opening).json_at("committed") == `["air","main"]`
  expect front_page(owner, "air") == [("meal", 799, 849)]
  expect menu_at(owner, "air").groups[0].defaults == ["salad"]
  expect menu_at(owner, "main") == main_menu and owner.get("{opening}/catalog").body == whole
}

fn entries_cover_a_broken_fryer(owner: TestClient) {
  first_menu = menu_at(owner, "main")
  refused = try_set_up(owner, "main", no_equipment)
  expect refused.status() == 409 and refused.int_at("problems.size") == 2
  expect not refused.body.contains("local")

  saved = put_local(
    owner,
    "main",
    [],
    `{"prices":[{"item":"meal","advertised_cents":null}],`
      + `"defaults":[{"group":"side","items":[]}]}`,
  )
  expect saved.status() == 200 and saved.json_at("local.prices.0.advertised_cents") == "null"
  expect front_page(owner, "main") == [("meal", 799, 849)]
  expect menu_at(owner, "main").groups[0].defaults.is_empty()

  mended = put_local(owner, "main", ["fryer"], `{}`)
  expect mended.status() == 200 and not mended.body.contains("local")
  expect menu_at(owner, "main") == first_menu
}

fn own_prices_are_checked_and_kept(owner: TestClient) {
  dearer = put_local(owner, "main", ["fryer"], `{"prices":[{"item":"meal","price_cents":899}]}`)
  expect dearer.status() == 409 and dearer.text_at("problems.0.kind") == "wrong_price"
  expect dearer.int_at("problems.0.cheapest_cents") == 899 and not dearer.body.contains("local")

  local = `{"prices":[{"item":"meal","price_cents":899,"advertised_cents":#}],`
    + `"extras":[{"group":"side","item":"fries","extra_cents":70}],"defaults":[]}`
  refused = put_local(owner, "main", ["fryer"], local.replace("#", "899"))
  expect refused.status() == 409 and refused.json_at("problems.0.local") == "true"
  expect json.decode<List<Problem>>(refused.json_at("problems")) is [:wrong_price(problem)]
    and problem.cheapest_cents == 949
    and problem.taps.map(tap => (tap.item, tap.cents)) == [("meal", 899), ("salad", 50)]

  expect put_local(owner, "main", ["fryer"], local.replace("#", "949")).status() == 200
  expect front_page(owner, "main") == [("fries", 199, 199), ("meal", 899, 949)]
  own_menu = menu_at(owner, "main")
  set_up(owner, "main", only_fryer)
  kill()
  start([])
  expect owner.get("/restaurants/main").json_at("local") == local.replace("#", "949")
  expect menu_at(owner, "main") == own_menu
}

fn entries_mask_a_new_price(owner: TestClient) {
  batch = upload(owner, `[{"op":"set_price","id":"meal","price_cents":829,"advertised_cents":829}]`)
  for row, id in ["air", "main"] {
    expect owner.get("{batch}/report/{id}").json_at("masked") == `[{"item":"meal"}]`
    expect owner.get("{batch}/report").int_at("restaurants.{row}.masked_count") == 1
  }

  expect commit(owner, batch).json_at("committed") == `["main"]`
  expect front_page(owner, "main").has(("meal", 899, 949))
  expect problems_at(owner, batch, "air") is [:wrong_price(problem)]
    and problem.local == true
    and problem.cheapest_cents == 879

  expect advertise_salad_meal(owner, "879").status() == 409
  expect advertise_salad_meal(owner, "null").status() == 200
  expect commit(owner, batch).json_at("committed") == `["air","main"]`
  expect advertise_salad_meal(owner, "879").status() == 200
}

fn idle_entries_wait_for_a_batch(owner: TestClient) {
  local = `{"prices":[{"item":"wrap","price_cents":650},{"item":"salad","price_cents":300}],`
    + `"extras":[{"group":"side","item":"wrap","extra_cents":10}],`
    + `"defaults":[{"group":"dip","items":[]}]}`
  idle: List<Text> = [
    `{"item":"wrap"}`,
    `{"item":"salad"}`,
    `{"group":"side","item":"wrap"}`,
    `{"group":"dip"}`,
  ]
  saved = put_local(owner, "main", ["fryer"], local)
  expect saved.status() == 200
  expect_names(saved, "idle", idle)
  expect front_page(owner, "main") == [("fries", 199, 199), ("meal", 829, 829)]

  batch = upload(owner, json.encode([put_item("wrap", 600, [])]))
  report = owner.get("{batch}/report/main")
  expect_names(report, "idle", idle[1..])
  expect_names(report, "masked", [])
  expect commit(owner, batch).status() == 200
  expect front_page(owner, "main").has(("wrap", 650, 650))
  expect front_page(owner, "air").has(("wrap", 600, 600))
}

fn entries_hold_a_restaurant_back(owner: TestClient) {
  batch = upload(owner, `[{"op":"remove_item","id":"salad"}]`)
  expect owner.get("{batch}/report/main").json_at("passes") == "true"
  expect problems_at(owner, batch, "air") is [:invalid_default(side), :wrong_price(meal)]
    and side.group == "side"
    and side.unavailable == [Unavailable { item: "salad", why: :removed }]
    and meal.cheapest_cents == 909
    and side.local == true
    and meal.local == true
}
