import ./catalog { Cents, Group, Option }
import ./local { Local, LocalDefaults }
import ./markup { Percent }
import ./model { Kiosk }
import ./plan { Plan }
import ./samples { catalog_after }
import ./setup { Setup }

fn page_for(setup: Setup, edits: [Str], skip: Size, limit: Size) -> List<Problem> {
  plan = Plan.of(Frozen.of(catalog_after(edits)))
  list(menu.inspect(plan, setup), skip, limit)
}

fn problems_for(equipment: List<Id>, excluded: List<Id>, edits: [Str]) -> List<Problem> {
  page_for(Setup { equipment, excluded }, edits, 0, 100)
}

const meal = Tap { level: 0, group: none, item: "meal", name: "Meal", cents: 700 }
const nuggets = Tap { level: 1, group: "side", item: "nuggets", name: "Nuggets", cents: 50 }

fn side_with_defaults(defaults: Str, min: Int) -> Text {
  `{"op":"put_group","id":"side","name":"Side","options":[{"item":"fries"},{"item":"bbq"}],`
    + "\"min\":{min},\"max\":{min},\"defaults\":{defaults}}"
}

test "removing the last sauce is a dead end, two taps in" {
  found = problems_for(["grill", "fryer"], ["bbq"], [`{"op":"remove_item","id":"mustard"}`])
  expect found == [
    :dead_end(GroupProblem {
      message: "Sauce needs 1 choice, and offers 0.",
      taps: [meal, nuggets],
      group: "sauce",
      unavailable: [
        Unavailable { item: "bbq", why: :excluded },
        Unavailable { item: "mustard", why: :removed },
      ],
    }),
  ]
}

test "a wrong price comes with the cheapest order" {
  mustard = Tap { level: 2, group: "sauce", item: "mustard", name: "Mustard", cents: 25 }
  expect problems_for(["grill"], [], []) == [
    :wrong_price(WrongPrice {
      message: "Meal is advertised at 700 cents, and starts at 775.",
      taps: [meal, nuggets, mustard],
      advertised_cents: 700,
      cheapest_cents: 775,
    }),
  ]
}

test "a default that can't be made says what equipment it needs" {
  found = problems_for(["grill"], [], [side_with_defaults(`["fries"]`, 1)])
  expect found == [
    :invalid_default(GroupProblem {
      message: "Side defaults to fries, which it doesn't offer.",
      taps: [meal],
      group: "side",
      unavailable: [Unavailable { item: "fries", why: :no_equipment, equipment: ["fryer"] }],
    }),
  ]
}

test "defaults have to be options, and to fill their group" {
  (defaults, min, message) = each(
    (`["mustard"]`, 1, "Side defaults to mustard, which it doesn't offer."),
    (`["fries","bbq"]`, 1, "Side has 2 defaults, and takes 1 to 1."),
    (`["fries"]`, 2, "Side has 1 default, and takes 2 to 2."),
  )
  found = problems_for(["grill", "fryer"], [], [side_with_defaults(defaults, min)])
  expect found is [:invalid_default(problem)] and problem.message == message
}

test "invalid defaults keep their order, and say if they're the restaurant's own" {
  own: Id = each("sauce", "side")
  edits: List<Str> = [
    `{"op":"put_group","id":"sauce","name":"Sauce","min":0,"max":1,"options":[],"defaults":["x"]}`,
    `{"op":"put_group","id":"side","name":"Side","min":0,"max":1,"options":[],"defaults":["x"]}`,
    `{"op":"put_item","id":"meal","name":"Meal","price_cents":700,"groups":["side","sauce"]}`,
  ]
  local = Local { defaults: [LocalDefaults { group: own, items: ["y"] }] }
  found = page_for(Setup { equipment: [], excluded: [], local }, edits, 0, 9)
  [:invalid_default(side), :invalid_default(sauce)] = found else panic("both groups have one")
  expect (side.group, sauce.group) == ("side", "sauce")
  for problem in [side, sauce] {
    expect problem.local == if problem.group == own { some(true) } else { none }
    expect problem.unavailable[0].item == if problem.group == own { "y" } else { "x" }
  }
}

test "problems of each kind are listed together, a page at a time" {
  edits: List<Str> = [
    `{"op":"put_group","id":"sauce","name":"Sauce","min":1,"max":1,"options":[],"defaults":["x"]}`,
    `{"op":"set_price","id":"fries","price_cents":250,"advertised_cents":249}`,
  ]
  setup = Setup { equipment: ["grill", "fryer"], excluded: [] }
  expect page_for(setup, edits, 0, 9) is [:dead_end(_), :invalid_default(_), :wrong_price(_)]
  expect page_for(setup, edits, 1, 1) is [:invalid_default(_)]
  expect page_for(setup, edits, 9, 1).is_empty()
}

// Returns what the taps cost. Each has to be a tap that the model's kiosk would take.
fn replay(plain: Kiosk, taps: [Tap]) -> Int {
  first = plain.catalog.items[taps[0].item]
  expect plain.has(first.id) and first.price_cents == taps[0].cents and taps[0].level == 0

  var open: List<Id> = [first.id]
  for tap in taps[1..] {
    open.truncate(Size(tap.level))
    group = plain.catalog.groups[tap.group else panic("it's in a group")]
    expect plain.catalog.items[open[tap.level - 1]].groups.has(group.id)
    expect plain.options(group).has(Option { item: tap.item, extra_cents: Cents(tap.cents) })
    open.push(tap.item)
  }

  expect taps.all(tap => tap.name == plain.catalog.items[tap.item].name)
  taps.sum(tap => tap.cents)
}

// Each item that's tapped gets enough and not too many in each of its groups, and none twice.
fn is_whole_order(plain: Kiosk, taps: [Tap]) -> Bool {
  for at, tap in taps {
    later = taps[at + 1..]
    inside = later[..later.find_where(it => it.level <= tap.level) else later.size]
    for id in plain.catalog.items[tap.item].groups {
      group = plain.catalog.groups[id]
      picked = inside.filter(it => it.level == tap.level + 1 and it.group == id).map(it => it.item)
      if not group.min <= picked.size <= group.max or Set.of(picked).size < picked.size {
        return false
      }
    }
  }

  true
}

// Which of these items the group doesn't offer, and why.
fn reasons(plain: Kiosk, group: Group, items: [Id]) -> List<Unavailable> {
  items.filter_map(item => {
    found = plain.catalog.items.get(item) else return Unavailable { item, why: :removed }
    equipment = found.requires.filter(needed => not plain.setup.equipment.has(needed))
    if not group.options.any(option => option.item == item) {
      some(Unavailable { item, why: :not_an_option })
    } else if not equipment.is_empty() {
      some(Unavailable { item, why: :no_equipment, equipment })
    } else if plain.setup.excluded.has(item) {
      some(Unavailable { item, why: :excluded })
    } else {
      none
    }
  })
}

fn expect_explained(plain: Kiosk, problem: GroupProblem, items: [Id]) {
  _ = replay(plain, problem.taps)
  expect plain.catalog.items[problem.taps[problem.taps.size - 1].item].groups.has(problem.group)
  expect problem.taps.size == plain.distance(problem.group)
  expect problem.unavailable == reasons(plain, plain.catalog.groups[problem.group], items)
}

// Returns the kinds of problem that the kiosk had.
fn compare_with_model(plain: Kiosk) -> List<Text> {
  plan = Plan.of(Frozen.of(plain.chain))
  inspection = menu.inspect(plan, plain.setup)
  var named = List<Text>()
  for problem in list(inspection, 0, 1_000) {
    match problem {
      :dead_end(found) => {
        expect_explained(plain, found, plain.catalog.groups[found.group].options.map(it => it.item))
        named.push(model.problem_name("dead_end", found.group, found.local is not none))
      }
      :invalid_default(found) => {
        expect_explained(plain, found, plain.catalog.groups[found.group].defaults)
        named.push(model.problem_name("invalid_default", found.group, found.local is not none))
      }
      :wrong_price(found) => {
        expect replay(plain, found.taps) == found.cheapest_cents
        expect is_whole_order(plain, found.taps)
        expect plain.catalog.items[found.taps[0].item].advertised_cents == found.advertised_cents
        expect plain.totals(found.taps[0].item).min() == found.cheapest_cents - found.taps[0].cents
        named.push(model.problem_name("wrong_price", found.taps[0].item, found.local is not none))
      }
    }
  }

  expect named.sorted() == plain.problems()
  shown = inspection.menu()
  expect (shown is none) == not named.is_empty()
  if shown is some(passed) { plain.expect_menu(passed) }
  named.map(name => name.cut(' ').0)
}

test "the check agrees with trying every order" (seed: u64) {
  _ = compare_with_model(model.random_kiosk(seed))
}

test "the model's menus pass, and fail in each way" {
  var seen = Map<Text, Int>()
  for seed in 0..1_000 {
    kinds = compare_with_model(model.random_kiosk(u64(seed)))
    for kind in kinds { seen.increment(kind) }
    if kinds.is_empty() { seen.increment("passed") }
  }

  expect seen.size == 6 and seen.all((_, count) => count >= 100)
}

test "the chain's advertised prices are right with any markup, if they are without" (
  seed: u64,
  markup_percent: Percent,
) {
  plain = model.random_kiosk(seed).without_markup()
  var chain = copy plain.chain
  for (id, cents) in plain.starting_prices() { chain.items[id].advertised_cents = Cents(cents) }
  kinds = compare_with_model(Kiosk(chain, Setup { ..plain.setup, markup_percent }))
  expect not kinds.has("wrong_price")
}
