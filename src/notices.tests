import ./model
import ./samples { catalog_after }

test "idle and masked entries are the plain kiosk's" (seed: u64, other: u64) {
  (plain, next) = (model.random_kiosk(seed), model.random_kiosk(other).chain)
  local = plain.setup.local
  expect idle(local, plain.chain).map(name => json.encode(name)) == plain.idle()
  expect masked(local, plain.chain, next).map(name => json.encode(name)) == plain.masked(next)
}

fn is_masked(local: Str, before: [Str], after: [Str]) -> Bool {
  not masked(json.decode<Local>(local), catalog_after(before), catalog_after(after)).is_empty()
}

test "a price only masks the values that it replaces" {
  own_price = `{"prices":[{"item":"meal","price_cents":710}]}`
  own_advertised = `{"prices":[{"item":"meal","advertised_cents":null}]}`
  repriced = `{"op":"set_price","id":"meal","price_cents":710}`
  withdrawn = `{"op":"set_price","id":"meal","price_cents":700,"advertised_cents":null}`
  expect is_masked(own_price, [], [repriced]) and not is_masked(own_advertised, [], [repriced])
  expect is_masked(own_advertised, [], [withdrawn]) and not is_masked(own_price, [], [withdrawn])
}

fn sauce(extra_cents: Int, defaults: Str) -> Text {
  `{"op":"put_group","id":"sauce","name":"Sauce","min":1,"max":2,"options":[{"item":"mustard"},`
    + `{"item":"bbq","extra_cents":`
    + "{extra_cents}}],\"defaults\":{defaults}}"
}

test "an extra isn't masked if its item is missing from either catalog" {
  local = `{"extras":[{"group":"sauce","item":"bbq","extra_cents":1}]}`
  (dearer, removed) = (sauce(45, "[]"), `{"op":"remove_item","id":"bbq"}`)
  expect is_masked(local, [], [dearer])
  expect not is_masked(local, [], [dearer, removed]) and not is_masked(local, [removed], [dearer])
}

test "defaults mask a new order of the chain's, and nothing else in their group" {
  local = `{"defaults":[{"group":"sauce","items":[]}]}`
  before = sauce(40, `["bbq","mustard"]`)
  expect is_masked(local, [before], [sauce(40, `["mustard","bbq"]`)])
  expect not is_masked(local, [before], [sauce(45, `["bbq","mustard"]`)])
}
