import ./local { Local }
import ./samples { catalog_after }

fn menu_for(equipment: List<Id>, excluded: List<Id>, edits: [Str]) -> Menu? {
  plan = Plan.of(Frozen.of(catalog_after(edits)))
  setup = Setup { equipment, excluded }
  inspect(plan, setup).menu()
}

fn prices(menu: Menu?) -> List<(Text, Int)> {
  (menu else panic("it was held back")).listed.map(entry => (entry.item, entry.starting_cents))
}

const unadvertised = `{"op":"set_price","id":"meal","price_cents":700,"advertised_cents":null}`

test "each restaurant gets its own starting prices" {
  expect prices(menu_for(["grill", "fryer"], [], [])) == [("fries", 250), ("meal", 700)]
  expect prices(menu_for(["grill"], [], [unadvertised])) == [("meal", 775)]
  expect prices(menu_for(["grill"], ["mustard"], [unadvertised])) == [("meal", 790)]
}

test "a menu has only what can be reached" {
  menu = menu_for(["grill", "fryer"], ["nuggets"], []) else panic("it was held back")
  expect menu.items.map(item => item.id) == ["fries", "meal"]
  expect menu.groups.map(group => group.options.map(option => option.item)) == [["fries"]]
}

test "a restaurant with a problem has no menu" {
  expect menu_for(["grill"], [], []) is none
  expect menu_for(["grill", "fryer"], ["bbq", "mustard"], []) is none
}

test "a restaurant's own extra counts at any depth, and its own price only on the front page" {
  local = json.decode<Local>(
    `{"prices":[{"item":"fries","price_cents":1}],"extras":[`
      + `{"group":"side","item":"fries","extra_cents":90},`
      + `{"group":"sauce","item":"bbq","extra_cents":5}]}`
  )
  plan = Plan.of(Frozen.of(catalog_after([unadvertised])))
  setup = Setup { equipment: ["grill", "fryer"], excluded: [], local }
  expect prices(inspect(plan, setup).menu()) == [("fries", 1), ("meal", 700 + 50 + 5)]
}

test "a markup raises the chain's amounts at any depth, and not the restaurant's own" {
  local = json.decode<Local>(`{"extras":[{"group":"side","item":"nuggets","extra_cents":60}]}`)
  plan = Plan.of(Frozen.of(catalog_after([unadvertised])))
  setup = Setup { equipment: ["grill"], excluded: [], local, markup_percent: 10 }
  expect prices(inspect(plan, setup).menu()) == [("meal", 770 + 60 + 28)]
}
