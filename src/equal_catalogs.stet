// Two catalogs that are `==` may have their rows in different orders. That makes no difference to
// where they pass.
import ./catalog { Catalog, Option }
import ./kiosk { Subject, can_reach, can_tap, extras, extras_up_to, is_complete, page_of, passes }
import ./names { Id }
import ./orders { Order }
import ./setup { Setup }

pub proof fn pass_alike(a: Catalog, b: Catalog) {
  require a == b
  claim every setup: Setup { passes(a, setup) == passes(b, setup) } by {
    pass_alike_at(a, b, setup)
  }
}

proof fn pass_alike_at(a: Catalog, b: Catalog, setup: Setup) {
  require a == b
  claim passes(a, setup) == passes(b, setup)

  order_alike(a, b, setup)
  order_alike(a, b, kiosk.without_markup(setup))
  prove every path: List<Subject> { can_tap(a, setup, path) == can_tap(b, setup, path) } by {
    prove every subject: Subject { page_of(a, subject) == page_of(b, subject) } by {
      same_page(a, b, subject)
    }
  }

  prove every subject: Subject { can_reach(a, setup, subject) == can_reach(b, setup, subject) }
  prove every id: Id {
    kiosk.is_right_without_markup(a, setup, id) == kiosk.is_right_without_markup(b, setup, id)
  }

  prove every id: Id {
    kiosk.required_start_of(a, setup, id) == kiosk.required_start_of(b, setup, id)
  }

  prove every id: Id {
    a.items.get(id) == b.items.get(id) and kiosk.offers(a, setup, id) == kiosk.offers(b, setup, id)
  }

  prove kiosk.has_no_dead_end(a, setup) == kiosk.has_no_dead_end(b, setup)
  prove kiosk.shows_valid_defaults(a, setup) == kiosk.shows_valid_defaults(b, setup)
  prove kiosk.advertises_truly(a, setup) == kiosk.advertises_truly(b, setup)
}

proof fn order_alike(a: Catalog, b: Catalog, setup: Setup) {
  require a == b
  claim every subject: Subject {
    every order: Order {
      is_complete(a, setup, subject, order) == is_complete(b, setup, subject, order)
        and extras(a, setup, subject, order) == extras(b, setup, subject, order)
    }
  } by {
    complete_alike(a, b, setup, subject, order)
    cost_alike(a, b, setup, subject, order, order.picks.size)
  }

  claim every id: Id {
    every cents: Int {
      kiosk.starts_at(a, setup, id, cents) == kiosk.starts_at(b, setup, id, cents)
    }
  }
}

proof fn same_page(a: Catalog, b: Catalog, subject: Subject) {
  require a == b
  claim page_of(a, subject) == page_of(b, subject)

  if subject is :group(id) and a.groups.get(id) is some(group) { same_options(a, b, group.options) }
}

proof fn same_options(a: Catalog, b: Catalog, options: [Option]) {
  require a == b
  claim options.filter(option => a.items.has(option.item))
    == options.filter(option => b.items.has(option.item))

  if options.size > 0 { same_options(a, b, options[..options.size - 1]) }
}

proof fn complete_alike(a: Catalog, b: Catalog, setup: Setup, subject: Subject, order: Order) {
  require a == b
  claim is_complete(a, setup, subject, order) == is_complete(b, setup, subject, order)

  same_page(a, b, subject)
  if page_of(a, subject) is some(page) {
    prove every i in 0..min(order.picks.size, page.choices.size) {
      if order.picks[i] is some(inner) {
        is_complete(a, setup, page.choices[i].to, inner.value)
          == is_complete(b, setup, page.choices[i].to, inner.value)
      }
    } by {
      if order.picks[i] is some(inner) {
        complete_alike(a, b, setup, page.choices[i].to, inner.value)
      }
    }
  }
}

proof fn cost_alike(
  a: Catalog,
  b: Catalog,
  setup: Setup,
  subject: Subject,
  order: Order,
  count: Int,
) {
  require a == b
  claim extras_up_to(a, setup, subject, order, count)
    == extras_up_to(b, setup, subject, order, count)

  same_page(a, b, subject)
  if 0 < count <= order.picks.size {
    cost_alike(a, b, setup, subject, order, count - 1)
    if page_of(a, subject) is some(page)
        and page.choices.get(count - 1) is some(choice)
        and order.picks[count - 1] is some(inner) {
      cost_alike(a, b, setup, choice.to, inner.value, inner.picks.size)
    }
  }
}
