// What a restaurant's kiosks should do, in the catalog's own names. Nothing here runs. The claims
// elsewhere use these words, so this is the file to read to judge whether they say enough.
import ./catalog { Catalog, Group, Option }
import ./names { Id }
import ./orders { Order }
import ./setup { Setup }

// What a screen shows.
pub type Subject = item(Id) | group(Id)

pub spec fn offers(source: Catalog, setup: Setup, id: Id) -> Bool {
  source.items.get(id) is some(item)
    and not setup.excluded.has(id)
    and every needed in item.requires { setup.equipment.has(needed) }
}

// A restaurant has every group, even one that it leaves with no options.
pub spec fn has(source: Catalog, setup: Setup, subject: Subject) -> Bool {
  match subject {
    :item(id) => offers(source, setup, id)
    :group(id) => source.groups.has(id)
  }
}

pub spec fn is_option(group: Group, item: Id) -> Bool {
  any option in group.options { option.item == item }
}

// The group's options, but for those whose items have been removed.
pub spec fn options_left(source: Catalog, group: Group) -> [Option] {
  group.options.filter(option => source.items.has(option.item))
}

pub spec data Choice { to: Subject, cents: Int }
pub spec data Page { min: Int, max: Int, choices: List<Choice> }

// An item needs all of its groups, and a group needs between `min` and `max` of its options.
pub spec fn page_of(source: Catalog, subject: Subject) -> Page? {
  match subject {
    :item(id) => {
      groups = (try source.items.get(id)).groups
      choices = groups.map(group => Choice { to: :group(group), cents: 0 })
      Page { min: groups.size, max: groups.size, choices }
    }
    :group(id) => {
      group = try source.groups.get(id)
      choices = options_left(source, group)
        .map(option => Choice { to: :item(option.item), cents: option.extra_cents })
      Page { min: group.min, max: group.max, choices }
    }
  }
}

// The order takes between the minimum and the maximum on each page, and only what's offered.
pub spec fn is_complete(source: Catalog, setup: Setup, subject: Subject, order: Order) -> Bool {
  page = page_of(source, subject) else return false
  has(source, setup, subject)
    and order.picks.size == page.choices.size
    and page.min <= order.picks.count(pick => pick is not none) <= page.max
    and every i in 0..order.picks.size {
      if order.picks[i] is some(inner) {
        is_complete(source, setup, page.choices[i].to, inner.value)
      }
    }
}

pub spec fn can_finish(source: Catalog, setup: Setup, subject: Subject) -> Bool {
  any order: Order { is_complete(source, setup, subject, order) }
}

// The extras of the options that the order takes, at every level.
pub spec fn extras(source: Catalog, subject: Subject, order: Order) -> Int {
  extras_up_to(source, subject, order, order.picks.size)
}

// The same, for just the page's first `count` choices.
pub spec fn extras_up_to(source: Catalog, subject: Subject, order: Order, count: Int) -> Int {
  if not 0 < count <= order.picks.size { return 0 }
  earlier = extras_up_to(source, subject, order, count - 1)
  page = page_of(source, subject) else return earlier
  choice = page.choices.get(count - 1) else return earlier
  inner = order.picks[count - 1] else return earlier
  earlier + choice.cents + extras_up_to(source, choice.to, inner.value, inner.picks.size)
}

// Some complete order of the item costs exactly `cents`, and none costs less.
pub spec fn starts_at(source: Catalog, setup: Setup, id: Id, cents: Int) -> Bool {
  price_cents = source.items.get(id)?.price_cents else return false
  (any order: Order {
    is_complete(source, setup, :item(id), order)
      and price_cents + extras(source, :item(id), order) == cents
  })
    and every order: Order {
      if is_complete(source, setup, :item(id), order) {
        cents <= price_cents + extras(source, :item(id), order)
      }
    }
}
