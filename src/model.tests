// A slow and obvious kiosk, written from the spec's words. It goes by names and tries every order,
// and shares nothing with the real check but its inputs' and its menu's types.
import random
import ./catalog { Catalog, Cents, Group, Item, Maximum, Minimum, Option }
import ./menu { Listed, Menu, ShownItem }
import ./names { Id }
import ./setup { Setup }

pub data Kiosk { catalog: Catalog, setup: Setup }

pub fn Kiosk.has(self, id: Id) -> Bool {
  @catalog.items.get(id) is some(item)
    and not @setup.excluded.has(id)
    and item.requires.all(needed => @setup.equipment.has(needed))
}

pub fn Kiosk.options(self, group: Group) -> List<Option> {
  group.options.filter(it => @has(it.item))
}

fn Kiosk.front_page(self) -> List<Item> {
  @catalog.items.values()
    .filter(it => it.price_cents is not none and @has(it.id))
    .sorted_by(it => it.id)
}

fn every_sum(left: [Int], right: [Int]) -> List<Int> {
  Set.of(left.flat_map(a => right.map(b => a + b))).keys()
}

// What each complete order of the item adds to its own price.
pub fn Kiosk.totals(self, id: Id) -> List<Int> {
  var totals: List<Int> = [0]
  for group_id in @catalog.items[id].groups {
    group = @catalog.groups[group_id]
    var ways: List<(Int, List<Int>)> = [(0, [0])]  // How many are picked, and what they can cost.
    for option in @options(group) {
      costs = @totals(option.item).map(inner => inner + option.extra_cents)
      with_it = ways.map(((count, sums)) => (count + 1, every_sum(sums, costs)))
      ways.append(with_it)
    }

    allowed = ways.filter(((count, _)) => group.min <= count <= group.max)
    totals = every_sum(totals, allowed.flat_map(((_, sums)) => sums))
  }

  totals
}

fn Kiosk.groups_behind(self, id: Id) -> List<Id> {
  var found = List<Id>()
  for group in @catalog.items[id].groups {
    found.push(group)
    for option in @options(@catalog.groups[group]) { found.append(@groups_behind(option.item)) }
  }

  found
}

pub fn Kiosk.open_groups(self) -> List<Id> {
  Set.of(@front_page().flat_map(item => @groups_behind(item.id))).keys().sorted()
}

pub fn Kiosk.starting_prices(self) -> List<(Id, Int)> {
  @front_page().filter_map(item => (item.id, (try item.price_cents) + (try @totals(item.id).min())))
}

// The fewest taps after which the group is on the screen.
pub fn Kiosk.distance(self, group: Id) -> Int? {
  var items = @front_page().map(item => item.id), taps = 1
  while not items.is_empty() {
    opened = items.flat_map(id => @catalog.items[id].groups)
    if opened.has(group) { return taps }
    items = opened.flat_map(id => @options(@catalog.groups[id]).map(option => option.item))
    taps += 1
  }

  none
}

fn Kiosk.menu(self) -> Menu {
  listed = @starting_prices().map(((item, starting_cents)) => {
    Listed { item, price_cents: @catalog.items[item].price_cents else 0, starting_cents }
  })

  groups = @open_groups()
    .map(id => Group { ..@catalog.groups[id], options: @options(@catalog.groups[id]) })
  items = @catalog.items.values()
    .filter(item => {
      listed.any(entry => entry.item == item.id)
        or groups.any(group => group.options.any(option => option.item == item.id))
    })
    .map(item => ShownItem { id: item.id, name: item.name, groups: item.groups })

  Menu { listed, items: items.sorted_by(item => item.id), groups }
}

// Only the front page has an order.
pub fn Kiosk.expect_menu(self, shown: Menu) {
  items = shown.items.sorted_by(item => item.id)
  groups = shown.groups.sorted_by(group => group.id)
  expect Menu { listed: shown.listed, items, groups } == @menu()
}

pub fn Kiosk.problems(self) -> List<Text> {
  var found = List<Text>()
  for id in @open_groups() {
    group = @catalog.groups[id]
    offered = @options(group).map(option => option.item)
    if offered.size < group.min { found.push("dead_end {id}") }
    are_valid =
      group.defaults.all(it => offered.has(it)) and group.min <= group.defaults.size <= group.max
    if not group.defaults.is_empty() and not are_valid { found.push("invalid_default {id}") }
  }

  for (id, cents) in @starting_prices() {
    if @catalog.items[id].advertised_cents is some(advertised) and advertised != cents {
      found.push("wrong_price {id}")
    }
  }

  found.sorted()
}

// Each of the ids below `count` is included with a chance of one in `odds`.
fn some_ids(edit rng: random.Rng, prefix: Str, count: Int, odds: Int) -> List<Id> {
  var ids = List<Id>()
  for number in 0..count {
    if rng.below(odds) == 0 { ids.push("{prefix}{number}") }
  }

  rng.shuffle(edit ids)
  ids
}

// Group N offers items below N, and item N opens groups up to N, so nothing contains itself.
// Prices are tiny, so that many tie and an advertised one is often right.
pub fn random_kiosk(seed: u64) -> Kiosk {
  var rng = random.new(seed), built = Catalog {}
  for number in 0..8 {
    items = some_ids(edit rng, "i", number, 2)
    options = items.map(item => Option { item, extra_cents: Cents(rng.below(3)) })
    min = Minimum(rng.below(1 + items.size))
    group = Group {
      id: "g{number}",
      name: "G{number}",
      min,
      max: Maximum(max(1, min + rng.below(2))),
      options,
      defaults: if rng.below(4) == 0 { some_ids(edit rng, "i", number, 3) } else { [] },
    }

    built.groups[group.id] = group
    is_listed = rng.below(2) == 0
    item = Item {
      id: "i{number}",
      name: "I{number}",
      price_cents: if is_listed { some(Cents(rng.below(2))) } else { none },
      advertised_cents: if is_listed and rng.below(4) == 0 {
        some(Cents(rng.below(3)))
      } else {
        none
      },
      requires: some_ids(edit rng, "e", 2, 6),
      groups: some_ids(edit rng, "g", number + 1, 4),
    }

    if rng.below(12) > 0 { built.items[item.id] = item }
  }

  setup = Setup {
    equipment: some_ids(edit rng, "e", 2, 2),
    excluded: some_ids(edit rng, "i", 8, 12),
  }

  Kiosk { catalog: built, setup }
}
