import ./local { Local }
import ./markup { Percent }
import ./samples { catalog_after }

fn menu_for(equipment: List<Id>, excluded: List<Id>, edits: [Str]) -> Menu? {
  plan = Plan.of(Frozen.of(catalog_after(edits)))
  setup = Setup { equipment, excluded }
  inspect(plan, setup).menu()
}

fn prices(menu: Menu?) -> List<(Text, Int)> {
  (menu else panic("it was held back")).listed.map(entry => (entry.item, entry.starting_cents))
}

const unadvertised = `{"op":"set_price","id":"meal","price_cents":700,"advertised_cents":null}`

test "each restaurant gets its own starting prices" {
  expect prices(menu_for(["grill", "fryer"], [], [])) == [("fries", 250), ("meal", 700)]
  expect prices(menu_for(["grill"], [], [unadvertised])) == [("meal", 775)]
  expect prices(menu_for(["grill"], ["mustard"], [unadvertised])) == [("meal", 790)]
}

test "a menu has only what can be reached" {
  menu = menu_for(["grill", "fryer"], ["nuggets"], []) else panic("it was held back")
  expect menu.items.map(item => item.id) == ["fries", "meal"]
  expect menu.groups.map(group => group.options.map(option => option.item)) == [["fries"]]
}

test "a restaurant with a problem has no menu" {
  expect menu_for(["grill"], [], []) is none
  expect menu_for(["grill", "fryer"], ["bbq", "mustard"], []) is none
}

test "a restaurant's own extra counts at any depth, and its own price only on the front page" {
  local = json.decode<Local>(
    `{"prices":[{"item":"fries","price_cents":1}],"extras":[`
      + `{"group":"side","item":"fries","extra_cents":90},`
      + `{"group":"sauce","item":"bbq","extra_cents":5}]}`
  )
  plan = Plan.of(Frozen.of(catalog_after([unadvertised])))
  setup = Setup { equipment: ["grill", "fryer"], excluded: [], local }
  expect prices(inspect(plan, setup).menu()) == [("fries", 1), ("meal", 700 + 50 + 5)]
}

test "a markup raises the chain's amounts at any depth, and not the restaurant's own" {
  local = json.decode<Local>(`{"extras":[{"group":"side","item":"nuggets","extra_cents":60}]}`)
  plan = Plan.of(Frozen.of(catalog_after([unadvertised])))
  setup = Setup { equipment: ["grill"], excluded: [], local, markup_percent: 10 }
  expect prices(inspect(plan, setup).menu()) == [("meal", 770 + 60 + 28)]
}

// With no fryer, the cheapest meal has nuggets for 50 and mustard for 25. Returns its starting
// price, or none if the restaurant is held back.
fn marked_up_meal(price: Int, advertised: Int, markup_percent: Percent, entries: Str) -> Int? {
  repriced =
    `{"op":"set_price","id":"meal",` + "\"price_cents\":{price},\"advertised_cents\":{advertised}}"
  plan = Plan.of(Frozen.of(catalog_after([repriced])))
  local = json.decode<Local>(entries)
  setup = Setup { equipment: ["grill"], excluded: [], local, markup_percent }
  (try inspect(plan, setup).menu()).listed[0].starting_cents
}

test "an advertised price stays right, however its parts are rounded or limited" {
  expect marked_up_meal(705, 780, 10, `{}`) == 776 + 55 + 28  // 780 alone would become 858.
  expect marked_up_meal(60_000_000, 60_000_075, 100, `{}`) == 100_000_000 + 100 + 50
}

test "an advertised price stays right when entries keep a part of it from going up" {
  own_price = `{"prices":[{"item":"meal","price_cents":700}]}`
  expect marked_up_meal(each(650, 700), 775, 10, own_price) == 700 + 55 + 28

  // The markup makes another order the cheapest.
  own_bbq = `{"extras":[{"group":"sauce","item":"bbq","extra_cents":26}]}`
  expect marked_up_meal(700, 775, 10, own_bbq) == 770 + 55 + 26
}

test "an advertised price that's wrong without the markup is judged as it's raised" {
  expect marked_up_meal(705, each(779, 782), 10, `{}`) is none
  expect marked_up_meal(705, 781, 10, `{}`) == 859
}

test "a restaurant's own advertised price doesn't follow its markup" {
  own = `{"prices":[{"item":"meal","advertised_cents":#}]}`
  expect marked_up_meal(705, 780, 10, own.replace("#", each("780", "858"))) is none
  expect marked_up_meal(705, 780, 10, own.replace("#", "859")) == 859
}
