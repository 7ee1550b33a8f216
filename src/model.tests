// A slow and obvious kiosk, written from the spec's words. It goes by names and tries every order,
// and shares nothing with the real check but its inputs' and its menu's types.
import json
import random
import ./catalog { Catalog, Cents, Group, Item, Maximum, Minimum, Option }
import ./changes { Change, NewPrice, Target }
import ./local { Local, LocalDefaults, LocalExtra, LocalPrice }
import ./markup { Percent }
import ./menu { Listed, Menu, ShownItem }
import ./names { Id }
import ./setup { Setup }

// `catalog` is a copy of the chain's, with the restaurant's markup and entries written into it.
pub data Kiosk { chain: Catalog, catalog: Catalog, setup: Setup }

fn raised(cents: Cents, percent: Percent) -> Cents {
  hundredths = cents * (100 + percent)
  nearest = if hundredths % 100 < 50 { hundredths / 100 } else { hundredths / 100 + 1 }
  Cents.of(nearest) else 100_000_000
}

fn raised_catalog(chain: Catalog, percent: Percent) -> Catalog {
  var own = chain
  for id, item in chain.items {
    own.items[id] = Item {
      ..item,
      price_cents: item.price_cents.map(it => raised(it, percent)),
      advertised_cents: item.advertised_cents.map(it => raised(it, percent)),
    }
  }

  for id, group in chain.groups {
    own.groups[id].options =
      group.options.map(it => Option { ..it, extra_cents: raised(it.extra_cents, percent) })
  }

  own
}

pub fn Kiosk.new(chain: Catalog, setup: Setup) -> Kiosk {
  var own = raised_catalog(chain, setup.markup_percent)
  for entry in setup.local.prices {
    edit item = own.items.get(entry.item) else continue
    if item.price_cents is none { continue }
    if entry.price_cents is some(cents) { item.price_cents = cents }
    if entry.advertised_cents is some(sent) { item.advertised_cents = sent }
  }

  for entry in setup.local.extras {
    edit group = own.groups.get(entry.group) else continue
    group.options = group.options.map(option => {
      if option.item == entry.item {
        Option { ..option, extra_cents: entry.extra_cents }
      } else {
        option
      }
    })
  }

  for entry in setup.local.defaults {
    if edit own.groups.get(entry.group) is some(group) { group.defaults = entry.items }
  }

  var built = Kiosk { chain, catalog: own, setup }
  if setup.markup_percent > 0 { built.restate_advertised_prices() }
  built
}

pub fn Kiosk.without_markup(self) -> Kiosk { Kiosk(@chain, Setup { ..@setup, markup_percent: 0 }) }

fn Kiosk.has_own_advertised_price(self, id: Id) -> Bool {
  @setup.local.prices.any(it => it.item == id and it.advertised_cents is not none)
}

// Each of the chain's that's right without the markup is made right with it.
fn Kiosk.restate_advertised_prices(edit self) {
  before = Map.of_pairs(@without_markup().starting_prices())
  for (id, cents) in @starting_prices() {
    if @chain.items[id].advertised_cents == before[id] and not @has_own_advertised_price(id) {
      @catalog.items[id].advertised_cents = Cents(cents)
    }
  }
}

// Each entry's name as JSON, and the chain's values that it replaces. An idle one replaces none.
fn Kiosk.replaced(self) -> List<(Text, List<Text>)> {
  var found = List<(Text, List<Text>)>()
  for entry in @setup.local.prices {
    var values = List<Text>()
    if @chain.items.get(entry.item) is some(item) and item.price_cents is some(cents) {
      if entry.price_cents is not none { values.push("{cents}") }
      if entry.advertised_cents is not none { values.push(json.encode(item.advertised_cents)) }
    }

    found.push(("\{\"item\":\"{entry.item}\"}", values))
  }

  for entry in @setup.local.extras {
    options = @chain.groups.get(entry.group)?.options else []
    values = options
      .filter(it => it.item == entry.item and @chain.items.has(it.item))
      .map(it => "{it.extra_cents}")
    found.push(("\{\"group\":\"{entry.group}\",\"item\":\"{entry.item}\"}", values))
  }

  for entry in @setup.local.defaults {
    groups = @chain.groups.values().filter(it => it.id == entry.group)
    found.push(("\{\"group\":\"{entry.group}\"}", groups.map(it => "{it.defaults}")))
  }

  found
}

pub fn Kiosk.idle(self) -> List<Text> {
  @replaced().filter(((_, values)) => values.is_empty()).map(((name, _)) => name)
}

pub fn Kiosk.masked(self, next: Catalog) -> List<Text> {
  later = Map.of_pairs(Kiosk(next, @setup).replaced())
  @replaced()
    .filter(
      ((name, now)) => not now.is_empty() and not later[name].is_empty() and now != later[name]
    )
    .map(((name, _)) => name)
}

pub fn Kiosk.has(self, id: Id) -> Bool {
  @catalog.items.get(id) is some(item)
    and not @setup.excluded.has(id)
    and item.requires.all(needed => @setup.equipment.has(needed))
}

pub fn Kiosk.options(self, group: Group) -> List<Option> {
  group.options.filter(it => @has(it.item))
}

pub fn Kiosk.front_page(self) -> List<Item> {
  @catalog.items.values()
    .filter(it => it.price_cents is not none and @has(it.id))
    .sorted_by(it => it.id)
}

fn every_sum(left: [Int], right: [Int]) -> List<Int> {
  Set.of(left.flat_map(a => right.map(b => a + b))).keys()
}

// What each complete order of the item adds to its own price.
pub fn Kiosk.totals(self, id: Id) -> List<Int> {
  var totals: List<Int> = [0]
  for group_id in @catalog.items[id].groups {
    group = @catalog.groups[group_id]
    var ways: List<(Int, List<Int>)> = [(0, [0])]  // How many are picked, and what they can cost.
    for option in @options(group) {
      costs = @totals(option.item).map(inner => inner + option.extra_cents)
      with_it = ways.map(((count, sums)) => (count + 1, every_sum(sums, costs)))
      ways.append(with_it)
    }

    allowed = ways.filter(((count, _)) => group.min <= count <= group.max)
    totals = every_sum(totals, allowed.flat_map(((_, sums)) => sums))
  }

  totals
}

fn Kiosk.groups_behind(self, id: Id) -> List<Id> {
  var found = List<Id>()
  for group in @catalog.items[id].groups {
    found.push(group)
    for option in @options(@catalog.groups[group]) { found.append(@groups_behind(option.item)) }
  }

  found
}

pub fn Kiosk.open_groups(self) -> List<Id> {
  Set.of(@front_page().flat_map(item => @groups_behind(item.id))).keys().sorted()
}

pub fn Kiosk.starting_prices(self) -> List<(Id, Int)> {
  @front_page().filter_map(item => (item.id, (try item.price_cents) + (try @totals(item.id).min())))
}

// The fewest taps after which the group is on the screen.
pub fn Kiosk.distance(self, group: Id) -> Int? {
  var items = @front_page().map(item => item.id), taps = 1
  while not items.is_empty() {
    opened = items.flat_map(id => @catalog.items[id].groups)
    if opened.has(group) { return taps }
    items = opened.flat_map(id => @options(@catalog.groups[id]).map(option => option.item))
    taps += 1
  }

  none
}

fn Kiosk.menu(self) -> Menu {
  listed = @starting_prices().map(((item, starting_cents)) => {
    Listed { item, price_cents: @catalog.items[item].price_cents else 0, starting_cents }
  })

  groups = @open_groups()
    .map(id => Group { ..@catalog.groups[id], options: @options(@catalog.groups[id]) })
  items = @catalog.items.values()
    .filter(item => {
      listed.any(entry => entry.item == item.id)
        or groups.any(group => group.options.any(option => option.item == item.id))
    })
    .map(item => ShownItem { id: item.id, name: item.name, groups: item.groups })

  Menu { listed, items: items.sorted_by(item => item.id), groups }
}

// Only the front page has an order.
pub fn Kiosk.expect_menu(self, shown: Menu) {
  items = shown.items.sorted_by(item => item.id)
  groups = shown.groups.sorted_by(group => group.id)
  expect Menu { listed: shown.listed, items, groups } == @menu()
}

pub fn problem_name(kind: Str, id: Id, is_local: Bool) -> Text {
  if is_local { "local_{kind} {id}" } else { "{kind} {id}" }
}

pub fn Kiosk.problems(self) -> List<Text> {
  var found = List<Text>()
  for id in @open_groups() {
    group = @catalog.groups[id]
    offered = @options(group).map(option => option.item)
    if offered.size < group.min { found.push("dead_end {id}") }
    are_valid =
      group.defaults.all(it => offered.has(it)) and group.min <= group.defaults.size <= group.max
    if not group.defaults.is_empty() and not are_valid {
      is_local = @setup.local.defaults.any(it => it.group == id)
      found.push(problem_name("invalid_default", id, is_local))
    }
  }

  for (id, cents) in @starting_prices() {
    if @catalog.items[id].advertised_cents is some(advertised) and advertised != cents {
      found.push(problem_name("wrong_price", id, @has_own_advertised_price(id)))
    }
  }

  found.sorted()
}

// Returns none if the batch should be refused. Each change makes new lists from the old ones.
pub fn catalog_after(base: Catalog, batch: [Change]) -> Catalog? {
  var items = base.items.values(), groups = base.groups.values()
  var awaited = List<(Id, Id)>()  // A group that was sent, and an option that has yet to be added.
  for change in batch {
    match change {
      :put_item(item) => {
        items = items.filter(it => it.id != item.id) + [item]
        awaited.retain(it => it.1 != item.id)
      }
      :put_group(group) => {
        groups = groups.filter(it => it.id != group.id) + [group]
        awaited.retain(it => it.0 != group.id)
        for option in group.options {
          if not items.any(it => it.id == option.item) { awaited.push((group.id, option.item)) }
        }
      }
      :set_price(new) => {
        if not items.any(it => it.id == new.id and it.price_cents is not none) { return none }
        items = items.map(it => if it.id == new.id { repriced(it, new) } else { it })
      }
      :remove_item(Target { id }) => {
        if not items.any(it => it.id == id) { return none }
        items = items.filter(it => it.id != id)
      }
      :remove_group(Target { id }) => {
        if not groups.any(it => it.id == id) { return none }
        groups = groups.filter(it => it.id != id)
        awaited.retain(it => it.0 != id)
      }
    }
  }

  after = Catalog {
    items: Map.of(items, it => (it.id, it)),
    groups: Map.of(groups, it => (it.id, it)),
  }

  has_groups = items.all(item => item.groups.all(id => after.groups.has(id)))
  if has_groups and awaited.is_empty() and not has_loop(after) { after } else { none }
}

fn repriced(item: Item, new: NewPrice) -> Item {
  match new.advertised_cents {
    none => Item { ..item, price_cents: new.price_cents }
    some(advertised_cents) => Item { ..item, price_cents: new.price_cents, advertised_cents }
  }
}

// Without a loop, a customer can't go down more levels than there are items.
fn has_loop(whole: Catalog) -> Bool {
  var level = whole.items.values()
  for _ in 0..whole.items.size {
    options = level.flat_map(item => item.groups).flat_map(id => whole.groups[id].options)
    level = whole.items.values().filter(item => options.any(option => option.item == item.id))
  }

  not level.is_empty()
}

// Each of the ids below `count` is included with a chance of one in `odds`.
pub fn some_ids(edit rng: random.Rng, prefix: Str, count: Int, odds: Int) -> List<Id> {
  var ids = List<Id>()
  for number in 0..count {
    if rng.below(odds) == 0 { ids.push("{prefix}{number}") }
  }

  rng.shuffle(edit ids)
  ids
}

// Group N offers items below N, and item N opens groups up to N, so nothing contains itself.
// Prices are tiny, so that many tie and an advertised one is often right.
pub fn random_kiosk(seed: u64) -> Kiosk {
  var rng = random.new(seed), built = Catalog {}
  for number in 0..8 {
    items = some_ids(edit rng, "i", number, 2)
    options = items.map(item => Option { item, extra_cents: Cents(rng.below(3)) })
    min = Minimum(rng.below(1 + items.size))
    group = Group {
      id: "g{number}",
      name: "G{number}",
      min,
      max: Maximum(max(1, min + rng.below(2))),
      options,
      defaults: if rng.below(4) == 0 { some_ids(edit rng, "i", number, 3) } else { [] },
    }

    built.groups[group.id] = group
    is_listed = rng.below(2) == 0
    item = Item {
      id: "i{number}",
      name: "I{number}",
      price_cents: if is_listed { some(Cents(rng.below(2))) } else { none },
      advertised_cents: if is_listed and rng.below(4) == 0 {
        some(Cents(rng.below(3)))
      } else {
        none
      },
      requires: some_ids(edit rng, "e", 2, 6),
      groups: some_ids(edit rng, "g", number + 1, 4),
    }

    if rng.below(12) > 0 { built.items[item.id] = item }
  }

  Kiosk(built, random_setup(edit rng))
}

pub fn random_setup(edit rng: random.Rng) -> Setup {
  Setup {
    equipment: some_ids(edit rng, "e", 2, 2),
    excluded: some_ids(edit rng, "i", 8, 12),
    local: if rng.below(2) == 0 { random_local(edit rng) } else { Local {} },
    markup_percent: if rng.below(2) == 0 { Percent(1 + rng.below(100)) } else { 0 },
  }
}

// No catalog has i8 or g8.
fn random_local(edit rng: random.Rng) -> Local {
  prices = some_ids(edit rng, "i", 9, 2).map(item => {
    advertised_cents = random_advertised(edit rng)
    has_price = advertised_cents is none or rng.below(2) == 0
    price_cents = if has_price { some(Cents(rng.below(3))) } else { none }
    LocalPrice { item, price_cents, advertised_cents }
  })

  var extras = List<LocalExtra>()
  for group in some_ids(edit rng, "g", 9, 2) {
    for item in some_ids(edit rng, "i", 9, 2) {
      extras.push(LocalExtra { group, item, extra_cents: Cents(rng.below(3)) })
    }
  }

  rng.shuffle(edit extras)
  defaults = some_ids(edit rng, "g", 9, 3).map(group => {
    LocalDefaults { group, items: some_ids(edit rng, "i", 4, 4) }
  })

  Local { prices, extras, defaults }
}

fn random_advertised(edit rng: random.Rng) -> Cents?? {
  match rng.below(3) {
    0 => none
    1 => some(none)
    else => some(some(Cents(rng.below(3))))
  }
}

// The changes that build a random catalog, or else a few to one that may already be there.
pub fn random_batch(edit rng: random.Rng, is_whole: Bool) -> List<Change> {
  other = random_kiosk(u64(rng.below(1 << 30))).catalog
  if not is_whole {
    return List.filled_by(1 + rng.below(3), _ => random_change(edit rng, other))
  }

  var batch = other.items.values().map(item => Change.put_item(item))
  batch.append(other.groups.values().map(group => Change.put_group(group)))
  rng.shuffle(edit batch)
  batch
}

fn random_change(edit rng: random.Rng, other: Catalog) -> Change {
  item = rng.choice(other.items.values()) else Item { id: "i0", name: "I0" }
  group = other.groups["g{rng.below(8)}"]
  advertised_cents = random_advertised(edit rng)
  match rng.below(10) {
    0 | 1 => :put_item(item)
    2 => :put_item(Item { ..item, groups: [group.id] })  // This may make a loop.
    3 | 4 => :put_group(group)
    5 | 6 =>
      :set_price(NewPrice { id: item.id, price_cents: Cents(rng.below(3)), advertised_cents })
    7 | 8 => :remove_item(Target { id: item.id })
    else => :remove_group(Target { id: group.id })
  }
}
