// What a restaurant's entries do to its menu, and what they never do. Nothing here runs. It's
// worded without kiosk.stet's lookups, so a slip in one of those can't go unnoticed.
import ./catalog { Catalog, Group, Option }
import ./kiosk { Subject }
import ./local { Local }
import ./menu { Listed, Menu }
import ./names { Id }
import ./setup { Setup }

// The menu has my own value wherever I have an entry, and the chain's everywhere else.
pub proof fn are_shown(shown: Menu, source: Catalog, setup: Setup) {
  require shown.is_of(source, setup)
  claim every listed in shown.listed { has_own_price(source, setup.local, listed) }
  claim every group in shown.groups { has_own_defaults(source, setup.local, group) }
  claim every group in shown.groups {
    every option in group.options { has_own_extra(source, setup.local, group.id, option) }
  } by {
    finds_the_extra(setup.local, group.id, option.item)
    comes_from_the_chain(source, setup, group, option)
  }
}

spec fn has_own_price(source: Catalog, local: Local, listed: Listed) -> Bool {
  (every entry in local.prices {
    if entry.item == listed.item and entry.price_cents is some(cents) {
      listed.price_cents == cents
    }
  })
    and (source.items.get(listed.item)?.price_cents == listed.price_cents
      or any entry in local.prices { entry.item == listed.item and entry.price_cents is not none })
}

spec fn has_own_defaults(source: Catalog, local: Local, shown: Group) -> Bool {
  (every entry in local.defaults {
    if entry.group == shown.id { shown.defaults == entry.items }
  })
    and ((source.groups.get(shown.id) is some(group) and shown.defaults == group.defaults)
      or any entry in local.defaults { entry.group == shown.id })
}

spec fn has_own_extra(source: Catalog, local: Local, id: Id, shown: Option) -> Bool {
  (every entry in local.extras {
    if entry.group == id and entry.item == shown.item { shown.extra_cents == entry.extra_cents }
  })
    and ((source.groups.get(id) is some(group) and group.options.has(shown))
      or any entry in local.extras { entry.group == id and entry.item == shown.item })
}

// An item starts at the price that I advertise, or else at the chain's, unless I've withdrawn it.
pub proof fn are_advertised_truly(shown: Menu, source: Catalog, setup: Setup, listed: Listed) {
  require shown.is_of(source, setup), kiosk.passes(source, setup), shown.listed.has(listed)
  claim every entry in setup.local.prices {
    if entry.item == listed.item and entry.advertised_cents is some(some(cents)) {
      listed.starting_cents == cents
    }
  }

  claim if source.items.get(listed.item)?.advertised_cents is some(cents) {
    listed.starting_cents == cents or any entry in setup.local.prices {
      entry.item == listed.item and entry.advertised_cents is not none
    }
  }
}

// Whatever their entries are, two restaurants that are otherwise alike are offered the same things.
pub proof fn change_no_offer(
  source: Catalog,
  mine: Setup,
  my_menu: Menu,
  other: Setup,
  other_menu: Menu,
) {
  require mine.equipment == other.equipment, mine.excluded == other.excluded
  require my_menu.is_of(source, mine), other_menu.is_of(source, other)
  claim every subject: Subject { my_menu.has(subject) == other_menu.has(subject) }
  claim every a in my_menu.listed {
    any b in other_menu.listed { a.item == b.item }
  }

  claim every a in my_menu.groups {
    every b in other_menu.groups {
      if a.id == b.id {
        a.options.size == b.options.size
          and every i, option in a.options { option.item == b.options[i].item }
      }
    }
  }

  prove every path: List<Subject> {
    kiosk.can_tap(source, mine, path) == kiosk.can_tap(source, other, path)
  }
}

proof fn finds_the_extra(local: Local, group: Id, item: Id) {
  spec found = kiosk.extra_entry(local.extras, group, item)
  claim every entry in local.extras {
    if entry.group == group and entry.item == item { found == entry }
  }

  claim found is none or any entry in local.extras { entry.group == group and entry.item == item }
}

proof fn comes_from_the_chain(source: Catalog, setup: Setup, group: Group, shown: Option) {
  require menu.is_true_group(source, setup, group), group.options.has(shown)
  claim any option in source.groups[group.id].options {
    option.item == shown.item and kiosk.extra_of(setup, group.id, option) == shown.extra_cents
  }
}
