// The check itself: the dead ends, invalid defaults and wrong prices in one restaurant's menu.
// Its claims are about numbered screens, and are only steps toward those of `menu.Inspection`.
import ./orders { Cheapest, Graph, Order, Screen, cost, is_cheapest, is_complete }
import ./reach { Arrival }

// An item on the kiosk's front page. `required_start_cents` is the advertised price that its
// cheapest order has to match, if there's one to check.
pub data Listing { at: Size, price_cents: Size, required_start_cents: Size? }

// The screens of a group's defaults. One that isn't among the group's options is none.
pub data Preset { at: Size, picks: List<Size?> }

// All that the check needs to know of a catalog.
pub data Layout { graph: Graph, listings: List<Listing>, presets: List<Preset> }
  where (every listing in listings { listing.at < graph.screens.size })
    and every preset in presets { preset.at < graph.screens.size }

pub data Findings {
  arrivals: List<Arrival?>,
  cheapest: List<Cheapest?>,
  dead_ends: List<Size>,
  invalid_defaults: List<Preset>,
  wrong_prices: List<Listing>,
}

pub fn Findings.count(self) -> Size {
  @dead_ends.size + @invalid_defaults.size + @wrong_prices.size
}

// Some complete order of the item costs exactly `cents`, and none costs less.
pub spec fn starts_at(graph: Graph, offered: [Bool], listing: Listing, cents: Int) -> Bool {
  (any order: Order {
    is_complete(graph, offered, listing.at, order)
      and listing.price_cents + cost(graph, listing.at, order) == cents
  })
    and every order: Order {
      if is_complete(graph, offered, listing.at, order) {
        cents <= listing.price_cents + cost(graph, listing.at, order)
      }
    }
}

pub spec fn advertises_truly(layout: Layout, offered: [Bool]) -> Bool {
  every listing in layout.listings {
    if offered.get(listing.at) == true and listing.required_start_cents is some(cents) {
      starts_at(layout.graph, offered, listing, cents)
    }
  }
}

// The defaults are all offered, and a customer who accepts them has filled the group.
pub spec fn fills_its_group(graph: Graph, offered: [Bool], preset: Preset) -> Bool {
  graph.screens.get(preset.at) is some(screen)
    and screen.min <= preset.picks.size <= screen.max
    and every pick in preset.picks { pick is some(at) and offered.get(at) == true }
}

// The arrivals are at just the screens that a customer can tap to.
pub spec fn is_explored(layout: Layout, offered: [Bool], arrivals: [Arrival?]) -> Bool {
  starts = layout.listings.map(listing => listing.at)
  reach.misses_nothing(layout.graph, offered, starts, arrivals)
    and reach.invents_nothing(layout.graph, offered, starts, arrivals)
}

pub fn examine(layout: Layout, offered: [Bool]) -> Findings {
  require offered.size == layout.graph.screens.size

  claim is_explored(layout, offered, result.arrivals)

  // No problem is missed.
  claim if result.dead_ends.is_empty() and result.wrong_prices.is_empty() {
    advertises_truly(layout, offered)
  }

  claim if result.dead_ends.is_empty() {
    every at, arrival in result.arrivals {
      arrival is none or result.cheapest.get(at) is some(some(_))
    }
  }

  claim every preset in layout.presets {
    result.arrivals[preset.at] is none
      or fills_its_group(layout.graph, offered, preset)
      or result.invalid_defaults.has(preset)
  }

  // No problem is made up.
  claim every at in result.dead_ends {
    result.arrivals.get(at) is some(some(_))
      and every order: Order { not is_complete(layout.graph, offered, at, order) }
  }

  claim every listing in result.wrong_prices {
    layout.listings.has(listing)
      and offered.get(listing.at) == true
      and listing.required_start_cents is some(cents)
      and not starts_at(layout.graph, offered, listing, cents)
  }

  claim every preset in result.invalid_defaults {
    layout.presets.has(preset)
      and result.arrivals.get(preset.at) is some(some(_))
      and not fills_its_group(layout.graph, offered, preset)
  }

  claim result.cheapest.size == offered.size
  claim every at in 0..offered.size { is_cheapest(layout.graph, offered, at, result.cheapest[at]) }

  graph = layout.graph
  starts = layout.listings.map(listing => listing.at)
  arrivals = reach.explore(graph, offered, starts)
  cheapest = orders.cheapest_orders(graph, offered)

  var dead_ends = List<Size>()
  for at, screen in graph.screens {
    invariant every i in 0..at {
      if arrivals[i] is not none
          and offered_count(graph.screens[i], offered) < graph.screens[i].min {
        not dead_ends.is_empty()
      }
    }

    invariant every i in dead_ends {
      i < at
        and arrivals[i] is not none
        and offered_count(graph.screens[i], offered) < graph.screens[i].min
    }

    if arrivals[at] is not none and offered_count(screen, offered) < screen.min {
      dead_ends.push(at)
    }
  }

  invalid_defaults = layout.presets.filter(preset => {
    arrivals[preset.at] is not none and not is_valid(preset, graph.screens[preset.at], offered)
  })

  // An item with no complete order has a dead end, and no price to compare with.
  wrong_prices = layout.listings.filter(listing => {
    listing.required_start_cents is some(required)
      and cheapest[listing.at] is some(best)
      and required != listing.price_cents + best.cents
  })

  prove every at in dead_ends {
    every order: Order { not is_complete(graph, offered, at, order) }
  } by {
    needs_its_minimum(graph, offered, at, order)
  }

  prove if dead_ends.is_empty() {
    every at in 0..offered.size { arrivals[at] is none or cheapest[at] is not none }
  } by {
    all_are_priced(graph, offered, starts, arrivals, cheapest, offered.size)
  }

  Findings { arrivals, cheapest, dead_ends, invalid_defaults, wrong_prices }
}

fn offered_count(screen: Screen, offered: [Bool]) -> Size {
  screen.links.count(link => offered.get(link.to) == true)
}

fn is_valid(preset: Preset, screen: Screen, offered: [Bool]) -> Bool {
  screen.min <= preset.picks.size <= screen.max
    and preset.picks.all(pick => pick is some(at) and offered.get(at) == true)
}

proof fn needs_its_minimum(graph: Graph, offered: [Bool], at: Int, order: Order) {
  claim if is_complete(graph, offered, at, order) {
    graph.screens[at].links.count(link => offered.get(link.to) == true) >= graph.screens[at].min
  }
}

// If every screen that's reached offers its minimum, then each of the first `count` has a price.
proof fn all_are_priced(
  graph: Graph,
  offered: [Bool],
  starts: [Size],
  arrivals: [Arrival?],
  cheapest: [Cheapest?],
  count: Int,
) {
  require reach.misses_nothing(graph, offered, starts, arrivals), 0 <= count <= offered.size
  require cheapest.size == offered.size
  require every at in 0..offered.size {
    if arrivals[at] is not none {
      offered[at]
        and graph.screens[at].links.count(link => offered.get(link.to) == true)
          >= graph.screens[at].min
        and (cheapest[at] is not none or orders.lacks_priced_links(graph.screens[at], cheapest))
    }
  }

  claim every at in 0..count { arrivals[at] is none or cheapest[at] is not none }

  if count > 0 {
    all_are_priced(graph, offered, starts, arrivals, cheapest, count - 1)
  }
}
