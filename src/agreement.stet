// Lemmas which carry what the check proves of numbered screens over to the names in kiosk.stet.
import ./catalog { Catalog }
import ./findings { Layout, Listing }
import ./kiosk { Subject }
import ./names { Id }
import ./orders { Cheapest, Graph, Order }
import ./plan { Plan }
import ./reach { Arrival }
import ./setup { Setup }

// `layout` and `offered` are the plan's, for a restaurant with this setup.
spec fn is_resolved(plan: Plan, setup: Setup, layout: Layout, offered: [Bool]) -> Bool {
  plan.is_layout(setup, layout) and plan.is_offer(setup, offered)
}

proof fn same_orders(
  plan: Plan,
  setup: Setup,
  graph: Graph,
  offered: [Bool],
  at: Int,
  order: Order,
) {
  require plan.is_graph(setup, graph), plan.is_offer(setup, offered), 0 <= at < plan.subjects.size
  decreases at
  claim orders.is_complete(graph, offered, at, order)
    == kiosk.is_complete(plan.catalog.value, setup, plan.subjects[at], order)

  links = graph.screens[at].links
  prove every i in 0..min(links.size, order.picks.size) {
    if order.picks[i] is some(inner) {
      orders.is_complete(graph, offered, links[i].to, inner.value)
        == kiosk.is_complete(plan.catalog.value, setup, plan.subjects[links[i].to], inner.value)
    }
  } by {
    if order.picks[i] is some(inner) {
      same_orders(plan, setup, graph, offered, links[i].to, inner.value)
    }
  }
}

proof fn same_cost(plan: Plan, setup: Setup, graph: Graph, at: Int, order: Order, count: Int) {
  require plan.is_graph(setup, graph), 0 <= at < plan.subjects.size, 0 <= count <= order.picks.size
  decreases (at, count)
  claim orders.cost_up_to(graph, at, order, count)
    == kiosk.extras_up_to(plan.catalog.value, setup, plan.subjects[at], order, count)

  if count > 0 {
    same_cost(plan, setup, graph, at, order, count - 1)
    if graph.screens[at].links.get(count - 1) is some(link)
        and order.picks[count - 1] is some(inner) {
      same_cost(plan, setup, graph, link.to, inner.value, inner.picks.size)
    }
  }
}

pub proof fn same_start(
  plan: Plan,
  setup: Setup,
  graph: Graph,
  offered: [Bool],
  listing: Listing,
  id: Id,
  cents: Int,
) {
  require plan.is_graph(setup, graph), plan.is_offer(setup, offered)
  require kiosk.price_of(plan.catalog.value, setup, id) == listing.price_cents
  require plan.subjects.get(listing.at) == Subject.item(id)
  claim findings.starts_at(graph, offered, listing, cents)
    == kiosk.starts_at(plan.catalog.value, setup, id, cents)

  prove every order: Order {
    orders.is_complete(graph, offered, listing.at, order)
        == kiosk.is_complete(plan.catalog.value, setup, :item(id), order)
      and orders.cost(graph, listing.at, order)
        == kiosk.extras(plan.catalog.value, setup, :item(id), order)
  } by {
    same_orders(plan, setup, graph, offered, listing.at, order)
    same_cost(plan, setup, graph, listing.at, order, order.picks.size)
  }
}

// `graph`, `listing` and `found` are what the restaurant would have without its markup.
pub proof fn same_without_markup(
  plan: Plan,
  setup: Setup,
  graph: Graph,
  offered: [Bool],
  listing: Listing,
  found: Cheapest?,
) {
  spec source = plan.catalog.value
  spec plain = kiosk.without_markup(setup)

  require plan.is_graph(plain, graph), plan.is_offer(setup, offered)
  require orders.is_cheapest(graph, offered, listing.at, found)
  require plan.subjects.get(listing.at) is some(:item(id))
    and kiosk.price_of(source, plain, id) == listing.price_cents

  claim if plan.subjects[listing.at] is :item(id) {
    kiosk.is_right_without_markup(source, setup, id)
      == (found is some(best)
        and source.items.get(id)?.advertised_cents is some(cents)
        and cents == listing.price_cents + best.cents)
  }

  if plan.subjects[listing.at] is :item(id)
      and source.items.get(id)?.advertised_cents is some(cents) {
    same_start(plan, plain, graph, offered, listing, id, cents)
  }
}

pub proof fn same_finish(plan: Plan, setup: Setup, layout: Layout, offered: [Bool]) {
  require is_resolved(plan, setup, layout, offered)
  claim every at, subject in plan.subjects {
    (any order: Order { orders.is_complete(layout.graph, offered, at, order) })
      == kiosk.can_finish(plan.catalog.value, setup, subject)
  }

  prove every at in 0..plan.subjects.size {
    every order: Order {
      orders.is_complete(layout.graph, offered, at, order)
        == kiosk.is_complete(plan.catalog.value, setup, plan.subjects[at], order)
    }
  } by {
    same_orders(plan, setup, layout.graph, offered, at, order)
  }
}

pub proof fn same_defaults(plan: Plan, setup: Setup, layout: Layout, offered: [Bool]) {
  require is_resolved(plan, setup, layout, offered)
  claim every preset in layout.presets {
    plan.subjects.get(preset.at) is some(:group(id))
      and plan.catalog.groups.get(id) is some(group)
      and findings.fills_its_group(layout.graph, offered, preset)
        == kiosk.has_valid_defaults(plan.catalog.value, setup, id, group)
  }

  claim every at, subject in plan.subjects {
    if subject is :group(id) and plan.catalog.groups.get(id) is some(group) {
      kiosk.has_valid_defaults(plan.catalog.value, setup, id, group)
        or any preset in layout.presets { preset.at == at }
    }
  }
}

pub spec fn is_reached(subjects: [Subject], arrivals: [Arrival?], subject: Subject) -> Bool {
  any at, arrival in arrivals { arrival is not none and subjects.get(at) == subject }
}

// The check looks at just what a customer can reach.
pub proof fn same_reach(
  plan: Plan,
  setup: Setup,
  layout: Layout,
  offered: [Bool],
  arrivals: [Arrival?],
) {
  require is_resolved(plan, setup, layout, offered), findings.is_explored(layout, offered, arrivals)
  claim every subject: Subject {
    is_reached(plan.subjects, arrivals, subject)
      == kiosk.can_reach(plan.catalog.value, setup, subject)
  }

  prove every at in 0..arrivals.size {
    if arrivals[at] is not none {
      kiosk.can_reach(plan.catalog.value, setup, plan.subjects[at])
    }
  } by {
    way_can_be_tapped(plan, setup, layout, offered, arrivals, at)
  }

  prove every path: List<Subject> {
    if kiosk.can_tap(plan.catalog.value, setup, path) {
      is_reached(plan.subjects, arrivals, path[path.size - 1])
    }
  } by {
    tap_is_reached(plan, setup, layout, offered, arrivals, path, path.size - 1)
  }
}

// A customer can reach the front page, and each choice of whatever they've reached.
pub spec fn has_onward_taps(source: Catalog, setup: Setup) -> Bool {
  (every subject: Subject {
    if kiosk.is_on_front_page(source, subject) and kiosk.has(source, setup, subject) {
      kiosk.can_reach(source, setup, subject)
    }
  })
    and every from: Subject {
      every to: Subject {
        if kiosk.can_reach(source, setup, from)
            and kiosk.leads_to(source, from, to)
            and kiosk.has(source, setup, to) {
          kiosk.can_reach(source, setup, to)
        }
      }
    }
}

pub proof fn reach_goes_on(
  plan: Plan,
  setup: Setup,
  layout: Layout,
  offered: [Bool],
  arrivals: [Arrival?],
) {
  require is_resolved(plan, setup, layout, offered), findings.is_explored(layout, offered, arrivals)
  claim has_onward_taps(plan.catalog.value, setup)

  spec source = plan.catalog.value
  same_reach(plan, setup, layout, offered, arrivals)

  prove every from: Subject {
    every to: Subject {
      if is_reached(plan.subjects, arrivals, from)
          and kiosk.leads_to(source, from, to)
          and kiosk.has(source, setup, to) {
        is_reached(plan.subjects, arrivals, to)
      }
    }
  } by {
    choice_is_reached(plan, setup, layout, offered, arrivals, from, to)
  }
}

// The subjects on the way from the front page to a screen.
spec fn way_to(subjects: [Subject], arrivals: [Arrival?], at: Int) -> [Subject] {
  decreases arrivals.size - at

  subject = subjects.get(at) else return []
  if arrivals.get(at) is some(some(arrival))
      and arrival.via is some(from)
      and at < from < arrivals.size {
    way_to(subjects, arrivals, from) + [subject]
  } else {
    [subject]
  }
}

proof fn way_can_be_tapped(
  plan: Plan,
  setup: Setup,
  layout: Layout,
  offered: [Bool],
  arrivals: [Arrival?],
  at: Int,
) {
  require is_resolved(plan, setup, layout, offered), findings.is_explored(layout, offered, arrivals)
  require arrivals.get(at) is some(some(_))
  decreases arrivals.size - at

  spec way = way_to(plan.subjects, arrivals, at)
  claim kiosk.can_tap(plan.catalog.value, setup, way)
    and way[way.size - 1] == plan.subjects[at]
    and way.size <= arrivals.size - at

  if arrivals[at]?.via is some(from) {
    way_can_be_tapped(plan, setup, layout, offered, arrivals, from)
    prove kiosk.leads_to(plan.catalog.value, plan.subjects[from], plan.subjects[at])
  }
}

proof fn tap_is_reached(
  plan: Plan,
  setup: Setup,
  layout: Layout,
  offered: [Bool],
  arrivals: [Arrival?],
  path: [Subject],
  step: Int,
) {
  require is_resolved(plan, setup, layout, offered), findings.is_explored(layout, offered, arrivals)
  require kiosk.can_tap(plan.catalog.value, setup, path), 0 <= step < path.size
  claim is_reached(plan.subjects, arrivals, path[step])

  if step > 0 {
    tap_is_reached(plan, setup, layout, offered, arrivals, path, step - 1)
    choice_is_reached(plan, setup, layout, offered, arrivals, path[step - 1], path[step])
  }
}

proof fn choice_is_reached(
  plan: Plan,
  setup: Setup,
  layout: Layout,
  offered: [Bool],
  arrivals: [Arrival?],
  from: Subject,
  to: Subject,
) {
  require is_resolved(plan, setup, layout, offered), findings.is_explored(layout, offered, arrivals)
  require is_reached(plan.subjects, arrivals, from),
    kiosk.leads_to(plan.catalog.value, from, to),
    kiosk.has(plan.catalog.value, setup, to)
  claim is_reached(plan.subjects, arrivals, to)

  prove every at, subject in plan.subjects {
    if subject == from {
      any link in layout.graph.screens[at].links { plan.subjects.get(link.to) == to }
    }
  }
}

pub proof fn same_advertising(plan: Plan, setup: Setup, layout: Layout, offered: [Bool]) {
  require is_resolved(plan, setup, layout, offered)
  claim findings.advertises_truly(layout, offered)
    == kiosk.advertises_truly(plan.catalog.value, setup)

  prove every listing in layout.listings {
    if plan.subjects.get(listing.at) is some(:item(id))
        and listing.required_start_cents is some(cents) {
      findings.starts_at(layout.graph, offered, listing, cents)
        == kiosk.starts_at(plan.catalog.value, setup, id, cents)
    }
  } by {
    if plan.subjects.get(listing.at) is some(:item(id))
        and listing.required_start_cents is some(cents) {
      same_start(plan, setup, layout.graph, offered, listing, id, cents)
    }
  }
}
