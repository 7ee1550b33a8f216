// What a restaurant's kiosks should do, in the catalog's own names. Nothing here runs. The claims
// elsewhere use these words, so this is the file to read to judge whether they say enough.
import ./catalog { Catalog, Cents, Group, Option }
import ./local { LocalDefaults, LocalExtra, LocalPrice }
import ./markup { Percent }
import ./names { Id }
import ./orders { Order }
import ./setup { Setup }

// What a screen shows.
pub type Subject = item(Id) | group(Id)

pub spec fn offers(source: Catalog, setup: Setup, id: Id) -> Bool {
  source.items.get(id) is some(item)
    and not setup.excluded.has(id)
    and every needed in item.requires { setup.equipment.has(needed) }
}

// A restaurant has every group, even one that it leaves with no options.
pub spec fn has(source: Catalog, setup: Setup, subject: Subject) -> Bool {
  match subject {
    :item(id) => offers(source, setup, id)
    :group(id) => source.groups.has(id)
  }
}

pub spec fn is_option(group: Group, item: Id) -> Bool {
  any option in group.options { option.item == item }
}

// The group's options, but for those whose items have been removed.
pub spec fn options_left(source: Catalog, group: Group) -> [Option] {
  group.options.filter(option => source.items.has(option.item))
}

pub spec fn price_entry(entries: [LocalPrice], item: Id) -> LocalPrice? {
  opaque

  claim if entries.is_empty() { result is none }

  entries.last_where(entry => entry.item == item)
}

pub spec fn extra_entry(entries: [LocalExtra], group: Id, item: Id) -> LocalExtra? {
  opaque

  claim if entries.is_empty() { result is none }

  entries.last_where(entry => entry.group == group and entry.item == item)
}

pub spec fn defaults_entry(entries: [LocalDefaults], group: Id) -> LocalDefaults? {
  opaque

  claim if entries.is_empty() { result is none }

  entries.last_where(entry => entry.group == group)
}

// To the nearest cent, with a half going up, and no higher than a price can be.
pub spec fn raised(cents: Size, percent: Percent) -> Cents {
  opaque

  claim if (percent == 0 and cents <= 100_000_000) or cents == 0 { result == cents }

  min((cents * (100 + percent) + 50) / 100, 100_000_000)
}

// Each of these is the restaurant's own value, or else the chain's, with any amount marked up. An
// item that has no chain price has no price anywhere, and isn't advertised.
pub spec fn price_of(source: Catalog, setup: Setup, id: Id) -> Cents? {
  chain_cents = try source.items.get(id)?.price_cents
  price_entry(setup.local.prices, id)?.price_cents else raised(chain_cents, setup.markup_percent)
}

// The advertised price that the starting price has to match. There's none if nothing is advertised,
// or if a markup has moved a right one of the chain's, which just becomes the new starting price.
pub spec fn required_start_of(source: Catalog, setup: Setup, id: Id) -> Cents? {
  item = try source.items.get(id)
  if item.price_cents is none { return none }
  if price_entry(setup.local.prices, id) is some(entry) and entry.advertised_cents is some(own) {
    return own
  }

  if setup.markup_percent > 0 and is_right_without_markup(source, setup, id) { return none }
  raised(try item.advertised_cents, setup.markup_percent)
}

pub spec fn extra_of(setup: Setup, group: Id, option: Option) -> Cents {
  extra_entry(setup.local.extras, group, option.item)?.extra_cents
    else raised(option.extra_cents, setup.markup_percent)
}

pub spec fn defaults_of(entries: [LocalDefaults], id: Id, group: Group) -> [Id] {
  defaults_entry(entries, id)?.items else group.defaults
}

// `cents` is what the chain charges for it.
pub spec data Choice { to: Subject, cents: Cents }
pub spec data Page { min: Int, max: Int, choices: List<Choice> }

// An item needs all of its groups, and a group needs between `min` and `max` of its options.
pub spec fn page_of(source: Catalog, subject: Subject) -> Page? {
  match subject {
    :item(id) => {
      groups = (try source.items.get(id)).groups
      choices = groups.map(group => Choice { to: :group(group), cents: 0 })
      Page { min: groups.size, max: groups.size, choices }
    }
    :group(id) => {
      group = try source.groups.get(id)
      choices = options_left(source, group)
        .map(option => Choice { to: :item(option.item), cents: option.extra_cents })
      Page { min: group.min, max: group.max, choices }
    }
  }
}

// The order takes between the minimum and the maximum on each page, and only what's offered.
pub spec fn is_complete(source: Catalog, setup: Setup, subject: Subject, order: Order) -> Bool {
  page = page_of(source, subject) else return false
  has(source, setup, subject)
    and order.picks.size == page.choices.size
    and page.min <= order.picks.count(pick => pick is not none) <= page.max
    and every i in 0..order.picks.size {
      if order.picks[i] is some(inner) {
        is_complete(source, setup, page.choices[i].to, inner.value)
      }
    }
}

pub spec fn can_finish(source: Catalog, setup: Setup, subject: Subject) -> Bool {
  any order: Order { is_complete(source, setup, subject, order) }
}

// What a restaurant with these entries and this markup charges for a choice on the page of `from`.
pub spec fn cents_of(
  entries: [LocalExtra],
  percent: Percent,
  from: Subject,
  choice: Choice,
) -> Int {
  if from is :group(group)
      and choice.to is :item(item)
      and extra_entry(entries, group, item) is some(own) {
    own.extra_cents
  } else {
    raised(choice.cents, percent)
  }
}

// The extras of the options that the order takes, at every level.
pub spec fn extras(source: Catalog, setup: Setup, subject: Subject, order: Order) -> Int {
  extras_up_to(source, setup, subject, order, order.picks.size)
}

// The same, for just the page's first `count` choices.
pub spec fn extras_up_to(
  source: Catalog,
  setup: Setup,
  subject: Subject,
  order: Order,
  count: Int,
) -> Int {
  if not 0 < count <= order.picks.size { return 0 }
  earlier = extras_up_to(source, setup, subject, order, count - 1)
  page = page_of(source, subject) else return earlier
  choice = page.choices.get(count - 1) else return earlier
  inner = order.picks[count - 1] else return earlier
  earlier
    + cents_of(setup.local.extras, setup.markup_percent, subject, choice)
    + extras_up_to(source, setup, choice.to, inner.value, inner.picks.size)
}

// Some complete order of the item costs exactly `cents`, and none costs less.
pub spec fn starts_at(source: Catalog, setup: Setup, id: Id, cents: Int) -> Bool {
  price_cents = price_of(source, setup, id) else return false
  (any order: Order {
    is_complete(source, setup, :item(id), order)
      and price_cents + extras(source, setup, :item(id), order) == cents
  })
    and every order: Order {
      if is_complete(source, setup, :item(id), order) {
        cents <= price_cents + extras(source, setup, :item(id), order)
      }
    }
}

pub spec fn without_markup(setup: Setup) -> Setup { Setup { ..setup, markup_percent: 0 } }

// But for the restaurant's markup, the item would start at the price that the chain advertises.
pub spec fn is_right_without_markup(source: Catalog, setup: Setup, id: Id) -> Bool {
  opaque

  source.items.get(id)?.advertised_cents is some(cents)
    and starts_at(source, without_markup(setup), id, cents)
}

pub spec fn is_on_front_page(source: Catalog, subject: Subject) -> Bool {
  subject is :item(id) and source.items.get(id)?.price_cents is not none
}

// The restaurant has an item on its front page.
pub spec fn sells_anything(source: Catalog, setup: Setup) -> Bool {
  any id: Id {
    is_on_front_page(source, :item(id)) and offers(source, setup, id)
  }
}

pub spec fn leads_to(source: Catalog, from: Subject, to: Subject) -> Bool {
  page_of(source, from) is some(page) and any choice in page.choices { choice.to == to }
}

// The path begins on the front page, and goes on through choices that the restaurant has.
pub spec fn can_tap(source: Catalog, setup: Setup, path: [Subject]) -> Bool {
  path.size > 0
    and is_on_front_page(source, path[0])
    and (every subject in path { has(source, setup, subject) })
    and every i in 1..path.size { leads_to(source, path[i - 1], path[i]) }
}

pub spec fn can_reach(source: Catalog, setup: Setup, subject: Subject) -> Bool {
  any path: List<Subject> {
    can_tap(source, setup, path) and path[path.size - 1] == subject
  }
}

// A group may have no defaults. Otherwise they're options that are offered, and they fill it.
pub spec fn has_valid_defaults(source: Catalog, setup: Setup, id: Id, group: Group) -> Bool {
  defaults = defaults_of(setup.local.defaults, id, group)
  defaults.is_empty()
    or (group.min <= defaults.size <= group.max
      and every item in defaults { is_option(group, item) and offers(source, setup, item) })
}

// Whatever a customer taps, they can finish their order.
pub spec fn has_no_dead_end(source: Catalog, setup: Setup) -> Bool {
  every subject: Subject {
    if can_reach(source, setup, subject) { can_finish(source, setup, subject) }
  }
}

pub spec fn shows_valid_defaults(source: Catalog, setup: Setup) -> Bool {
  every id, group in source.groups {
    if can_reach(source, setup, :group(id)) { has_valid_defaults(source, setup, id, group) }
  }
}

pub spec fn advertises_truly(source: Catalog, setup: Setup) -> Bool {
  every id, _ in source.items {
    if offers(source, setup, id) and required_start_of(source, setup, id) is some(cents) {
      starts_at(source, setup, id, cents)
    }
  }
}

// The restaurant may show this catalog.
pub spec fn passes(source: Catalog, setup: Setup) -> Bool {
  opaque

  has_no_dead_end(source, setup)
    and shows_valid_defaults(source, setup)
    and advertises_truly(source, setup)
}
