// Writes one restaurant's entries into a copy of a plan's layout. That's much quicker than laying
// out a catalog of its own, which a commit would have to do for every restaurant.
import ./findings { Layout, Listing, Preset }
import ./local { Local, LocalDefaults, LocalExtra, LocalPrice }
import ./orders { Graph, Screen }
import ./plan { Plan }

pub fn of(plan: Plan, local: Local) -> Frozen<Layout> {
  if local.is_empty() { return plan.layout }
  Frozen.of(Layout {
    graph: Graph { screens: screens_with(plan, local.extras) },
    listings: listings_with(plan, local.prices),
    presets: presets_with(plan, local.defaults),
  })
}

fn screens_with(plan: Plan, extras: [LocalExtra]) -> List<Screen> {
  var screens = plan.layout.graph.screens
  for entry in extras {
    at = plan.screen_of_group(entry.group) else continue
    to = plan.screen_of(entry.item) else continue
    for edit link in screens[at].links {
      if link.to == to { link.cents = entry.extra_cents }
    }
  }

  screens
}

fn listings_with(plan: Plan, prices: [LocalPrice]) -> List<Listing> {
  var by_screen = Map<Size, LocalPrice>()
  for entry in prices {
    if plan.screen_of(entry.item) is some(at) { by_screen[at] = entry }
  }

  plan.layout.listings.map(listing => {
    entry = by_screen.get(listing.at) else return listing
    Listing {
      at: listing.at,
      price_cents: entry.price_cents else listing.price_cents,
      advertised_cents: if entry.advertised_cents is some(own) {
        own
      } else {
        listing.advertised_cents
      },
    }
  })
}

fn presets_with(plan: Plan, defaults: [LocalDefaults]) -> List<Preset> {
  var by_screen = Map<Size, Preset>()
  for entry in defaults {
    at = plan.screen_of_group(entry.group) else continue
    by_screen[at] = Preset { at, picks: entry.items.map(item => plan.screen_of_option(at, item)) }
  }

  var presets = plan.layout.presets.filter(preset => not by_screen.has(preset.at))
  for _, preset in by_screen {
    if not preset.picks.is_empty() { presets.push(preset) }
  }

  // Problems are listed in this order, whoever set the defaults.
  presets.sort_by(preset => preset.at)
  presets
}
