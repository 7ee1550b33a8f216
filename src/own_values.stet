// What a restaurant's entries and markup do to its menu, and what they never do. Nothing here runs.
// It's worded without kiosk.stet's lookups and rounding, so a slip in those can't go unnoticed.
import ./catalog { Catalog, Group, Option }
import ./kiosk { Subject }
import ./local { Local }
import ./markup { Percent }
import ./menu { Listed, Menu }
import ./names { Id }
import ./orders { Order }
import ./setup { Setup }

// The menu has my own value wherever I have an entry, and the chain's, with my markup, elsewhere.
pub proof fn are_shown(shown: Menu, source: Catalog, setup: Setup) {
  require shown.is_of(source, setup)
  claim every listed in shown.listed { has_own_price(source, setup, listed) }
  claim every group in shown.groups { has_own_defaults(source, setup.local, group) }
  claim every group in shown.groups {
    every option in group.options { has_own_extra(source, setup, group.id, option) }
  } by {
    finds_the_extra(setup.local, group.id, option.item)
    comes_from_the_chain(source, setup, group, option)
  }
}

// `shown` is the nearest cent to the exact amount, or the higher of two, unless it's at the limit.
spec fn is_marked_up(chain_cents: Int, percent: Percent, shown: Int) -> Bool {
  hundredths_over = 100 * shown - (100 + percent) * chain_cents
  shown <= 100_000_000 and hundredths_over <= 50 and (hundredths_over > -50 or shown == 100_000_000)
}

spec fn has_own_price(source: Catalog, setup: Setup, listed: Listed) -> Bool {
  local = setup.local
  (every entry in local.prices {
    if entry.item == listed.item and entry.price_cents is some(cents) {
      listed.price_cents == cents
    }
  })
    and ((source.items.get(listed.item)?.price_cents is some(cents)
        and is_marked_up(cents, setup.markup_percent, listed.price_cents))
      or any entry in local.prices { entry.item == listed.item and entry.price_cents is not none })
}

spec fn has_own_defaults(source: Catalog, local: Local, shown: Group) -> Bool {
  (every entry in local.defaults {
    if entry.group == shown.id { shown.defaults == entry.items }
  })
    and ((source.groups.get(shown.id) is some(group) and shown.defaults == group.defaults)
      or any entry in local.defaults { entry.group == shown.id })
}

spec fn has_own_extra(source: Catalog, setup: Setup, id: Id, shown: Option) -> Bool {
  local = setup.local
  follows_the_chain = source.groups.get(id) is some(group) and any option in group.options {
    option.item == shown.item
      and is_marked_up(option.extra_cents, setup.markup_percent, shown.extra_cents)
  }

  (every entry in local.extras {
    if entry.group == id and entry.item == shown.item { shown.extra_cents == entry.extra_cents }
  })
    and (follows_the_chain
      or any entry in local.extras { entry.group == id and entry.item == shown.item })
}

// An item starts at the price that I advertise, or else at the chain's, unless I've withdrawn it.
// The chain's goes up with my markup, either as a whole or part by part.
pub proof fn are_advertised_truly(shown: Menu, source: Catalog, setup: Setup, listed: Listed) {
  require shown.is_of(source, setup), kiosk.passes(source, setup), shown.listed.has(listed)
  claim every entry in setup.local.prices {
    if entry.item == listed.item and entry.advertised_cents is some(some(cents)) {
      listed.starting_cents == cents
    }
  }

  claim if source.items.get(listed.item)?.advertised_cents is some(cents) {
    is_marked_up(cents, setup.markup_percent, listed.starting_cents)
      or (setup.markup_percent > 0
        and kiosk.starts_at(source, Setup { ..setup, markup_percent: 0 }, listed.item, cents))
      or any entry in setup.local.prices {
        entry.item == listed.item and entry.advertised_cents is not none
      }
  }
}

// Whatever their entries and markups, restaurants that are otherwise alike get the same choices.
pub proof fn change_no_offer(
  source: Catalog,
  mine: Setup,
  my_menu: Menu,
  other: Setup,
  other_menu: Menu,
) {
  require mine.equipment == other.equipment, mine.excluded == other.excluded
  require my_menu.is_of(source, mine), other_menu.is_of(source, other)
  claim every subject: Subject { my_menu.has(subject) == other_menu.has(subject) }
  claim every a in my_menu.listed {
    any b in other_menu.listed { a.item == b.item }
  }

  claim every a in my_menu.groups {
    every b in other_menu.groups {
      if a.id == b.id {
        a.options.size == b.options.size
          and every i, option in a.options { option.item == b.options[i].item }
      }
    }
  }

  prove every path: List<Subject> {
    kiosk.can_tap(source, mine, path) == kiosk.can_tap(source, other, path)
  }
}

// Nor does a markup change what's preselected.
pub proof fn markup_changes_no_default(
  source: Catalog,
  setup: Setup,
  before: Menu,
  markup_percent: Percent,
  after: Menu,
) {
  require before.is_of(source, setup), after.is_of(source, Setup { ..setup, markup_percent })
  claim every a in before.groups {
    every b in after.groups { a.id != b.id or a.defaults == b.defaults }
  }
}

// If I pass with no markup, and advertise no price of my own, then I pass with any markup.
pub proof fn markup_holds_nobody_back(source: Catalog, plain: Setup, markup_percent: Percent) {
  require plain.markup_percent == 0, kiosk.passes(source, plain)
  require every entry in plain.local.prices { entry.advertised_cents is not some(some(_)) }

  spec marked = Setup { ..plain, markup_percent }
  claim kiosk.passes(source, marked)

  prove every path: List<Subject> {
    kiosk.can_tap(source, plain, path) == kiosk.can_tap(source, marked, path)
  }

  prove every subject: Subject {
    every order: Order {
      kiosk.is_complete(source, plain, subject, order)
        == kiosk.is_complete(source, marked, subject, order)
    }
  } by {
    markup_changes_no_order(source, plain, markup_percent, subject, order)
  }

  prove kiosk.has_no_dead_end(source, marked)
  prove kiosk.shows_valid_defaults(source, marked)
  prove identical(kiosk.without_markup(marked), plain)
  prove kiosk.advertises_truly(source, marked)
}

proof fn markup_changes_no_order(
  source: Catalog,
  setup: Setup,
  markup_percent: Percent,
  subject: Subject,
  order: Order,
) {
  spec marked = Setup { ..setup, markup_percent }
  claim kiosk.is_complete(source, setup, subject, order)
    == kiosk.is_complete(source, marked, subject, order)

  if kiosk.page_of(source, subject) is some(page) {
    prove every i in 0..min(order.picks.size, page.choices.size) {
      if order.picks[i] is some(inner) {
        kiosk.is_complete(source, setup, page.choices[i].to, inner.value)
          == kiosk.is_complete(source, marked, page.choices[i].to, inner.value)
      }
    } by {
      if order.picks[i] is some(inner) {
        markup_changes_no_order(source, setup, markup_percent, page.choices[i].to, inner.value)
      }
    }
  }
}

proof fn finds_the_extra(local: Local, group: Id, item: Id) {
  spec found = kiosk.extra_entry(local.extras, group, item)
  claim every entry in local.extras {
    if entry.group == group and entry.item == item { found == entry }
  }

  claim found is none or any entry in local.extras { entry.group == group and entry.item == item }
}

proof fn comes_from_the_chain(source: Catalog, setup: Setup, group: Group, shown: Option) {
  require menu.is_true_group(source, setup, group), group.options.has(shown)
  claim any option in source.groups[group.id].options {
    option.item == shown.item and kiosk.extra_of(setup, group.id, option) == shown.extra_cents
  }
}
