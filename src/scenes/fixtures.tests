// The setups, batches and chains that several scenes use.
import ../catalog { Cents, Item, Requirements }
import ../changes { Change }
import ../names { Id }
import ../samples { opening_changes }
import ./requests { Details, Opening }

pub const full_kitchen = Details { name: "Main Street", equipment: ["fryer", "grill"] }
pub const only_fryer = Details { equipment: ["fryer"] }
pub const no_fryer = Details { name: "Mall", equipment: ["grill"] }
pub const no_equipment = Details {}
pub const no_bbq = Details { name: "Airport", equipment: ["fryer", "grill"], excluded: ["bbq"] }
pub const no_sauce = Details { ..no_bbq, excluded: ["bbq", "mustard"] }

pub const one_of_each_entry = `{"prices":[{"item":"meal","advertised_cents":null},`
  + `{"item":"fries","price_cents":300,"advertised_cents":300},{"item":"cola","price_cents":0}],`
  + `"extras":[{"group":"side","item":"fries","extra_cents":0},`
  + `{"group":"dip","item":"fries","extra_cents":100000000}],`
  + `"defaults":[{"group":"side","items":[]},{"group":"sauce","items":["mustard","bbq"]}]}`

pub fn put_item(id: Id, price_cents: Cents?, requires: Requirements) -> Change {
  :put_item(Item { id, name: "An item", price_cents, requires })
}

// Both sell a meal, whose nuggets demand a sauce. The airport's only sauce is mustard.
pub const meal_chain = Opening {
  restaurants: [("airport", no_bbq), ("main", full_kitchen)],
  changes: opening_changes,
}

pub const drop_mustard =
  `[{"op":"set_price","id":"fries","price_cents":275},{"op":"remove_item","id":"mustard"}]`

const nuggets_with_sauce = """
  [
    \{"op":"put_item","id":"nuggets","name":"Nuggets","price_cents":450,"requires":["fryer"],
     "groups":["sauce"]},
    \{"op":"put_group","id":"sauce","name":"Sauce","min":1,"max":1,
     "options":[\{"item":"bbq","extra_cents":25}]},
    \{"op":"put_item","id":"bbq","name":"BBQ"}
  ]
  """

// Both have a fryer, and sell only nuggets, which demand the one sauce.
pub const one_sauce_chain = Opening {
  restaurants: [("air", only_fryer), ("main", only_fryer)],
  changes: nuggets_with_sauce,
}

pub const dearer_nuggets = `[{"op":"set_price","id":"nuggets","price_cents":460}]`
