// What a complete order is, and how to find the cheapest one.
//
// Items and groups are both screens here. A group's screen links to its options, and an item's
// links to its groups and needs all of them. `offered` says which screens one restaurant has.
import ./picks

pub data Link { to: Size, cents: Size }
pub data Screen { min: Size, max: Size, links: List<Link> } where min <= max

// Links only lead to earlier screens. So a screen that many others share is priced just once.
pub data Graph { screens: List<Screen> }
  where every at, screen in screens {
    every link in screen.links { link.to < at }
  }

// For each of a screen's links, what was ordered behind it, or none if it wasn't taken.
pub data Order { picks: List<Frozen<Order>?> }

// The order takes between the minimum and the maximum on each screen, and only what's offered.
pub spec fn is_complete(graph: Graph, offered: [Bool], at: Int, order: Order) -> Bool {
  decreases at

  if not 0 <= at < graph.screens.size { return false }
  screen = graph.screens[at]
  offered.get(at) == true
    and order.picks.size == screen.links.size
    and screen.min <= order.picks.count(pick => pick is not none) <= screen.max
    and every i in 0..screen.links.size {
      if order.picks[i] is some(inner) {
        is_complete(graph, offered, screen.links[i].to, inner.value)
      }
    }
}

// The sum of the links that the order takes, at every level.
pub spec fn cost(graph: Graph, at: Int, order: Order) -> Int {
  cost_up_to(graph, at, order, order.picks.size)
}

// The same, for just the screen's first `count` links.
pub spec fn cost_up_to(graph: Graph, at: Int, order: Order, count: Int) -> Int {
  decreases (at, count)

  if count <= 0 or not 0 <= at < graph.screens.size { return 0 }
  earlier = cost_up_to(graph, at, order, count - 1)
  link = graph.screens[at].links.get(count - 1) else return earlier
  some(some(inner)) = order.picks.get(count - 1) else return earlier
  earlier + link.cents + cost_up_to(graph, link.to, inner.value, inner.picks.size)
}

pub data Cheapest { cents: Size, order: Frozen<Order> }

// `found` is a complete order with its true cost, and no complete order costs less. It's only none
// if there's no complete order at all.
pub spec fn is_cheapest(graph: Graph, offered: [Bool], at: Int, found: Cheapest?) -> Bool {
  (if found is some(best) {
    is_complete(graph, offered, at, best.order.value)
      and cost(graph, at, best.order.value) == best.cents
  })
    and every other: Order {
      if is_complete(graph, offered, at, other) {
        found is some(best) and best.cents <= cost(graph, at, other)
      }
    }
}

// Too few of the screen's links lead to a complete order.
pub spec fn lacks_priced_links(screen: Screen, found: [Cheapest?]) -> Bool {
  screen.links.count(link => found.get(link.to) is some(some(_))) < screen.min
}

// Returns the cheapest complete order from each screen.
pub fn cheapest_orders(graph: Graph, offered: [Bool]) -> List<Cheapest?> {
  require offered.size == graph.screens.size
  claim result.size == graph.screens.size
  claim every at in 0..result.size { is_cheapest(graph, offered, at, result[at]) }
  claim every at in 0..result.size {
    not offered[at] or result[at] is not none or lacks_priced_links(graph.screens[at], result)
  }

  var found = List<Cheapest?>()
  for at in 0..graph.screens.size {
    // Every link leads to a screen whose cheapest order is already known.
    invariant every i in 0..at { is_cheapest(graph, offered, i, found[i]) }

    found.push(if offered[at] { next_cheapest(graph, offered, found) } else { none })
  }

  found
}

// Returns the cheapest order from the first screen that isn't in `found`.
fn next_cheapest(graph: Graph, offered: [Bool], found: [Cheapest?]) -> Cheapest? {
  proved require found.size < graph.screens.size and offered.get(found.size) == true
  proved require every i in 0..found.size { is_cheapest(graph, offered, i, found[i]) }
  claim is_cheapest(graph, offered, found.size, result)
  claim result is not none or lacks_priced_links(graph.screens[found.size], found)

  screen = graph.screens[found.size]
  costs = screen.links.map(link => cost_through(link, found))
  picked = picks.cheapest(costs, screen.min)
  prove every other: Order {
    if is_complete(graph, offered, found.size, other) {
      picked is some(best) and best.cents <= cost(graph, found.size, other)
    }
  } by {
    costs_at_least(graph, offered, found, costs, other)
  }

  best = try picked
  order = Order {
    picks: List.filled_by(screen.links.size, i => {
      if best.picks[i] { found[screen.links[i].to]?.order } else { none }
    }),
  }

  proof costs_exactly(graph, offered, found, costs, best.picks, order)
  Cheapest { cents: best.cents, order: Frozen.of(order) }
}

fn cost_through(link: Link, found: [Cheapest?]) -> Size? { (try found[link.to]).cents + link.cents }

// `found` has the cheapest order of each screen before some offered one, and `costs` is what each
// of that screen's links costs at its cheapest.
spec fn are_link_costs(graph: Graph, offered: [Bool], found: [Cheapest?], costs: [Size?]) -> Bool {
  if found.size >= graph.screens.size { return false }
  links = graph.screens[found.size].links
  offered.get(found.size) == true
    and (every i in 0..found.size { is_cheapest(graph, offered, i, found[i]) })
    and costs.size == links.size
    and every i in 0..links.size {
      if found[links[i].to] is some(best) {
        costs[i] is some(cents) and cents == links[i].cents + best.cents
      } else {
        costs[i] is none
      }
    }
}

spec fn taken(order: Order) -> [Bool] { order.picks.map(pick => pick is not none) }

proof fn costs_at_least(
  graph: Graph,
  offered: [Bool],
  found: [Cheapest?],
  costs: [Size?],
  order: Order,
) {
  require are_link_costs(graph, offered, found, costs)
  require is_complete(graph, offered, found.size, order)
  claim picks.are_possible(costs, taken(order))
  claim picks.count_of(taken(order)) >= graph.screens[found.size].min
  claim picks.cost_of(costs, taken(order)) <= cost(graph, found.size, order)

  adds_up(graph, found.size, order, costs, taken(order), costs.size)
}

proof fn costs_exactly(
  graph: Graph,
  offered: [Bool],
  found: [Cheapest?],
  costs: [Size?],
  chosen: [Bool],
  order: Order,
) {
  require are_link_costs(graph, offered, found, costs), picks.are_possible(costs, chosen)
  require picks.count_of(chosen) == graph.screens[found.size].min, order.picks.size == chosen.size
  require every i in 0..chosen.size {
    order.picks[i]
      == if chosen[i] { found[graph.screens[found.size].links[i].to]?.order } else { none }
  }

  claim is_complete(graph, offered, found.size, order)
  claim cost(graph, found.size, order) == picks.cost_of(costs, chosen)

  adds_up(graph, found.size, order, costs, chosen, costs.size)
}

// Compares an order's cost with its picks' costs, a link at a time.
proof fn adds_up(graph: Graph, at: Int, order: Order, costs: [Size?], chosen: [Bool], count: Int) {
  require 0 <= at < graph.screens.size, chosen == taken(order), picks.are_possible(costs, chosen)
  require 0 <= count <= costs.size, costs.size == graph.screens[at].links.size

  spec links = graph.screens[at].links
  spec total = picks.cost_of(costs[..count], chosen)
  claim if every i in 0..count {
    if order.picks[i] is some(inner) {
      (costs[i] else 0) <= links[i].cents + cost(graph, links[i].to, inner.value)
    }
  } {
    total <= cost_up_to(graph, at, order, count)
  }

  claim if every i in 0..count {
    if order.picks[i] is some(inner) {
      (costs[i] else 0) == links[i].cents + cost(graph, links[i].to, inner.value)
    }
  } {
    total == cost_up_to(graph, at, order, count)
  }

  if count > 0 { adds_up(graph, at, order, costs, chosen, count - 1) }
}
