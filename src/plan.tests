import ./catalog { Option }
import ./samples { catalog_after }

fn plan_of(source: Catalog) -> Plan { Plan.of(Frozen.of(source)) }

test "an item isn't offered if it's excluded or its equipment is missing" {
  plan = plan_of(catalog_after([]))
  offered = plan.offered(Setup { equipment: ["grill", "oven"], excluded: ["bbq", "shake"] })
  var missing = List<Subject>()
  for at, subject in plan.subjects {
    if not offered[at] { missing.push(subject) }
  }

  expect missing == [:item("bbq"), :item("fries")]
}

test "an item can't be one of its own choices" {
  looped = catalog_after([`{"op":"put_item","id":"bbq","name":"BBQ","groups":["side"]}`])
  expect plan_of(looped) fails Rejection.contains_itself("bbq")
}

// Each level has `width` items that share one group of the next level's. The levels are numbered
// from `first` by `step`, which decides whether the top or the bottom is placed first.
fn tower(levels: Int, width: Int, min: catalog.Minimum, first: Int, step: Int) -> Catalog {
  var built = Catalog {}
  for level in 0..=levels {
    (here, below) = (first + level * step, first + (level + 1) * step)
    var options = List<Option>()
    for number in 0..width {
      id = "i{here}-{number}"
      built.items[id] = Item {
        id,
        name: "I",
        groups: if level < levels { ["g{below}"] } else { [] },
      }

      options.push(Option { item: id })
    }

    if level > 0 {
      built.groups["g{here}"] = Group { id: "g{here}", name: "G", min, max: 200, options }
    }
  }

  built
}

test "groups can be 16 levels deep, and each is laid out once however it's reached" {
  step = each(1, -1)
  expect plan_of(tower(16, 10, 1, 500, step)).subjects.size == 17 * 10 + 16
  expect plan_of(tower(each(17, 300), 1, 1, 500, step)) fails Rejection.too_deep(_)
}

test "an order can need 200 taps" {
  expect plan_of(tower(1, 200, 199, 1, 1)) succeeds
  expect plan_of(tower(1, 200, 200, 1, 1)) fails Rejection.too_many_taps("i1-0")
  expect plan_of(tower(7, 2, 2, 1, 1)) fails Rejection.too_many_taps("i1-0")
}

test "a catalog can have 5,000 items" {
  expect plan_of(tower(0, 5_000, 0, 1, 1)) succeeds
  expect plan_of(tower(0, 5_001, 0, 1, 1)) fails Rejection.too_large
}

test "a catalog can have 5,000 groups" {
  var built = Catalog {}
  for number in 0..=5_000 {
    if number == 5_000 { expect plan_of(built) succeeds }
    built.groups["g{number}"] = Group { id: "g{number}", name: "G", min: 0, max: 1, options: [] }
  }

  expect plan_of(built) fails Rejection.too_large
}

test "a catalog can have 50,000 options and defaults" {
  var built = tower(1, 200, 0, 1, 1)
  for number in 3..252 {
    built.groups["g{number}"] = Group { ..built.groups["g2"], id: "g{number}" }
  }

  expect plan_of(built) succeeds
  built.groups["g2"] = Group { ..built.groups["g2"], defaults: ["i2-0"] }
  expect plan_of(built) fails Rejection.too_large
}
