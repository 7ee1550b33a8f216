import random
import ./model
import ./plan { Plan }
import ./samples { catalog_after }

fn prices_after(change: Str) -> (Int?, Int?) {
  meal = catalog_after([change]).items["meal"]
  (meal.price_cents, meal.advertised_cents)
}

test "a new price keeps, replaces or withdraws the advertised one" {
  start = `{"op":"set_price","id":"meal","price_cents":800`
  expect prices_after(start + `}`) == (800, 700)
  expect prices_after(start + `,"advertised_cents":801}`) == (800, 801)
  expect prices_after(start + `,"advertised_cents":null}`) == (800, none)
}

test "a removed item is still named by its groups" {
  after = catalog_after([`{"op":"remove_item","id":"bbq"}`])
  expect not after.items.has("bbq")
  expect after.groups["sauce"].options.map(option => option.item) == ["bbq", "mustard"]
}

test "a batch can edit a group, and then remove one of its sauces" {
  group = `{"op":"put_group","id":"sauce","name":"Dip","min":1,"max":1,"options":[{"item":"bbq"}]}`
  removal = `{"op":"remove_item","id":"bbq"}`
  after = catalog_after([group, removal])
  expect not after.items.has("bbq") and after.groups["sauce"].name == "Dip"
  expect catalog_after([removal, group]) fails Rejection.unknown_item("bbq")
}

test "a group can only be removed along with its uses" {
  removal = `{"op":"remove_group","id":"sauce"}`
  expect catalog_after([removal]) fails Rejection.group_in_use("sauce", "nuggets")
  after = catalog_after([removal, `{"op":"put_item","id":"nuggets","name":"Nuggets"}`])
  expect after.groups.keys() == ["side"]
}

test "a change can't name something that doesn't exist" {
  change = each(
    `{"op":"remove_item","id":"x"}`,
    `{"op":"set_price","id":"x","price_cents":1}`,
    `{"op":"put_group","id":"g","name":"G","min":0,"max":1,"options":[{"item":"x"}]}`,
  )
  expect catalog_after([change]) fails Rejection.unknown_item("x")
  expect catalog_after([`{"op":"remove_group","id":"x"}`]) fails Rejection.unknown_group("x")
}

test "a change that contradicts itself isn't read" {
  group = `{"op":"put_group","id":"g","name":"G",`
  change = each(
    group + `"min":2,"max":1,"options":[]}`,
    group + `"min":0,"max":0,"options":[]}`,
    group + `"min":0,"max":1,"options":[{"item":"bbq"},{"item":"bbq"}]}`,
    group + `"min":0,"max":1,"options":[{"item":"bbq","extra_cents":-1}]}`,
    group + `"min":0,"max":2,"options":[{"item":"bbq"}],"defaults":["bbq","bbq"]}`,
    `{"op":"put_item","id":"i","name":"I","groups":["side","side"]}`,
    `{"op":"put_item","id":"i","name":"I","advertised_cents":1}`,
    `{"op":"put_item","id":"i","name":"I","price_cents":1.5}`,
  )
  expect catalog_after([change]) fails json.Error { .. }
}

test "a new price doesn't put a sauce on the front page" {
  change = `{"op":"set_price","id":"bbq","price_cents":45}`
  expect catalog_after([change]) fails Rejection.not_listed("bbq")
}

// Returns how each of a run of batches ended. Each builds on the last that was accepted.
fn compare_with_model(seed: u64) -> List<Text> {
  var rng = random.new(seed), base = model.random_kiosk(seed).catalog, endings = List<Text>()
  for _ in 0..10 {
    batch = model.random_batch(edit rng, is_whole: rng.below(8) == 0)
    expected = model.catalog_after(base, batch)
    plan = Plan.of(Frozen.of(apply(base, batch))) catch Rejection(why) {
      expect expected is none
      endings.push("{why}".cut('(').0)
      continue
    }

    expect expected == plan.catalog.value
    base = plan.catalog.value
    endings.push("accepted")
  }

  endings
}

test "batches do to a catalog what they'd do to plain lists" (seed: u64) {
  _ = compare_with_model(seed)
}

// This needs no model, so it can't share a mistake with one.
test "batches that are accepted in turn do the same when they're sent as one" (seed: u64) {
  var rng = random.new(seed), joined = List<Change>()
  base = model.random_kiosk(seed).catalog
  var in_turn = base
  for _ in 0..20 {
    batch = model.random_batch(edit rng, is_whole: false)
    in_turn = apply(in_turn, batch) catch Rejection(_) { continue }
    joined.append(batch)
    expect apply(base, joined) == in_turn
  }
}

// Changes that each can be made in turn, and the catalog that they leave. Their groups have no
// options, so only a missing group can get them refused.
fn random_group_changes(base: Catalog, edit rng: random.Rng) -> (List<Change>, Catalog) {
  var batch = List<Change>(), after = base
  for _ in 0..1 + rng.below(6) {
    (item, group) = (Id("i{rng.below(9)}"), Id("g{6 + rng.below(3)}"))
    change: Change = match rng.below(5) {
      0 => :put_item(Item { id: item, name: "I", groups: [group] })
      1 => :put_group(Group { id: group, name: "G", min: 0, max: 1, options: [] })
      2 => :remove_item(Target { id: item })
      else => :remove_group(Target { id: group })
    }

    apply_one(edit after, change) catch Rejection(_) { continue }
    batch.push(change)
  }

  (batch, after)
}

test "whatever a refusal says of a missing group is true" (seed: u64) {
  var rng = random.new(seed), truths = List<Text>()
  base = model.random_kiosk(seed).catalog
  (batch, after) = random_group_changes(base, edit rng)
  for group in Set.of(after.items.values().flat_map(item => item.groups)) {
    if after.groups.has(group) { continue }
    users = after.items.keys().filter(id => after.items[id].groups.has(group)).sorted()
    if batch.has(:remove_group(Target { id: group })) {
      truths.push("Item {users[0]} still uses group {group}.")
    } else {
      truths.push("There's no group {group}.")
    }
  }

  _ = apply(base, batch) catch Rejection(why) {
    expect truths.has(why.message())
    return
  }

  expect truths.is_empty()
}

test "the model's batches are accepted, and refused in each way" {
  var seen = Map<Text, Int>()
  for seed in 0..300 {
    for ending in compare_with_model(u64(seed)) { seen.increment(ending) }
  }

  expect seen.size == 6 and seen.all((_, count) => count >= 30)
}
