// A small menu that the other tests share.
import json
import ./catalog { Catalog }
import ./changes { Change }

// The cheapest meal costs 700 + 0 for fries, or 700 + 50 + 25 for nuggets with mustard.
pub const opening_changes = """
  [
    \{"op":"put_item","id":"meal","name":"Meal","price_cents":700,"advertised_cents":700,
     "requires":["grill"],"groups":["side"]},
    \{"op":"put_group","id":"side","name":"Side","min":1,"max":1,
     "options":[\{"item":"fries"},\{"item":"nuggets","extra_cents":50}]},
    \{"op":"put_item","id":"fries","name":"Fries","price_cents":250,"requires":["fryer"]},
    \{"op":"put_item","id":"nuggets","name":"Nuggets","groups":["sauce"]},
    \{"op":"put_group","id":"sauce","name":"Sauce","min":1,"max":2,
     "options":[\{"item":"bbq","extra_cents":40},\{"item":"mustard","extra_cents":25}]},
    \{"op":"put_item","id":"bbq","name":"BBQ"},
    \{"op":"put_item","id":"mustard","name":"Mustard"}
  ]
  """

// Returns the opening catalog after these changes, which are JSON objects.
pub fn catalog_after(edits: [Str]) -> Catalog {
  opening = changes.apply(Catalog {}, json.decode_strict<List<Change>>(opening_changes))
  changes.apply(opening, edits.map(text => json.decode_strict<Change>(text)))
}
