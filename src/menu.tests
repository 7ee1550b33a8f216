import ./samples { catalog_after }

fn menu_for(equipment: List<Id>, excluded: List<Id>, edits: [Str]) -> Menu? {
  plan = Plan.of(Frozen.of(catalog_after(edits)))
  setup = Setup { equipment, excluded }
  inspect(plan, setup).menu()
}

fn prices(menu: Menu?) -> List<(Text, Int)> {
  (menu else panic("it was held back")).listed.map(entry => (entry.item, entry.starting_cents))
}

const unadvertised = `{"op":"set_price","id":"meal","price_cents":700,"advertised_cents":null}`

test "each restaurant gets its own starting prices" {
  expect prices(menu_for(["grill", "fryer"], [], [])) == [("fries", 250), ("meal", 700)]
  expect prices(menu_for(["grill"], [], [unadvertised])) == [("meal", 775)]
  expect prices(menu_for(["grill"], ["mustard"], [unadvertised])) == [("meal", 790)]
}

test "a menu has only what can be reached" {
  menu = menu_for(["grill", "fryer"], ["nuggets"], []) else panic("it was held back")
  expect menu.items.map(item => item.id) == ["fries", "meal"]
  expect menu.groups.map(group => group.options.map(option => option.item)) == [["fries"]]
}

test "a restaurant with a problem has no menu" {
  expect menu_for(["grill"], [], []) is none
  expect menu_for(["grill", "fryer"], ["bbq", "mustard"], []) is none
}
