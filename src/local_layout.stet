// Writes one restaurant's markup and entries into a copy of a plan's layout. That's much quicker
// than laying out a catalog of its own, which a commit would have to do for every restaurant.
// Its amounts are worked out only here. The check, menus and taps all read them from the layout.
import ./agreement
import ./findings { Layout, Listing, Preset }
import ./kiosk
import ./local { LocalDefaults, LocalExtra, LocalPrice }
import ./markup { Percent }
import ./orders { Graph, Link, Screen }
import ./plan {
  Plan, has_true_listings, has_true_presets, has_true_screens, is_true_listing, is_true_preset,
}
import ./names
import ./setup { Setup }

pub fn of(plan: Plan, setup: Setup) -> Frozen<Layout> {
  claim plan.is_layout(setup, result.value)

  if setup.local.is_empty() and setup.markup_percent == 0 { return plan.layout }
  Frozen.of(Layout {
    graph: Graph { screens: screens_with(plan, setup.local.extras, setup.markup_percent) },
    listings: listings_with(plan, setup),
    presets: presets_with(plan, setup.local.defaults),
  })
}

fn screens_with(plan: Plan, extras: [LocalExtra], percent: Percent) -> List<Screen> {
  claim has_true_screens(plan.catalog.value, extras, percent, plan.subjects, result)

  var screens = plan.layout.graph.screens
  if percent > 0 {
    screens = screens.map(screen => raised_screen(screen, percent))
  }

  for done, entry in extras {
    invariant has_true_screens(plan.catalog.value, extras[..done], percent, plan.subjects, screens)

    proof one_more_extra(extras, done)
    at = plan.screen_of_group(entry.group) else continue
    to = plan.screen_of(entry.item) else continue
    screens[at] = with_link(screens[at], Link { to, cents: entry.extra_cents })
  }

  screens
}

fn raised_screen(screen: Screen, percent: Percent) -> Screen {
  links = screen.links.map(link => Link { ..link, cents: markup.raise(link.cents, percent) })
  Screen { ..screen, links }
}

fn with_link(screen: Screen, new: Link) -> Screen {
  Screen { ..screen, links: screen.links.map(link => if link.to == new.to { new } else { link }) }
}

fn listings_with(plan: Plan, setup: Setup) -> List<Listing> {
  claim has_true_listings(plan.catalog.value, setup, plan.subjects, result)

  by_screen = prices_by_screen(plan, setup.local.prices)
  floats = floating_prices(plan, setup, by_screen)
  chain = plan.layout.listings
  var listings = List<Listing>()
  for done, listing in chain {
    invariant listings.size == done and every i, it in listings {
      it.at == chain[i].at and is_true_listing(plan.catalog.value, setup, plan.subjects, it)
    }

    raised = raised_listing(listing, setup.markup_percent, floats[done])
    listings.push(with_entry(raised, by_screen.get(listing.at)))
  }

  listings
}

// For each of the chain's listings, whether its advertised price floats, which means that it
// follows the starting price with no check. Under a markup, one that was right without it does.
// Raising it could make it wrong, since its parts are rounded and limited one by one, and entries
// aren't raised.
fn floating_prices(plan: Plan, setup: Setup, by_screen: Map<Size, LocalPrice>) -> List<Bool> {
  proved require finds_prices(plan, setup.local.prices, by_screen)
  claim result.size == plan.layout.listings.size
    and every i, listing in plan.layout.listings { result[i] == should_float(plan, setup, listing) }

  chain = plan.layout.listings
  if setup.markup_percent == 0 { return List.filled(chain.size, false) }

  unraised = Graph { screens: screens_with(plan, setup.local.extras, 0) }
  offered = plan.offered(setup)
  cheapest = orders.cheapest_orders(unraised, offered)
  var floats = List<Bool>()
  for done, listing in chain {
    invariant floats.size == done
      and every i, it in floats { it == should_float(plan, setup, chain[i]) }

    own = with_entry(listing, by_screen.get(listing.at))
    was_right = cheapest[own.at] is some(best)
      and listing.required_start_cents == own.price_cents + best.cents
    proof agreement.same_without_markup(plan, setup, unraised, offered, own, cheapest[own.at])
    floats.push(was_right)
  }

  floats
}

spec fn should_float(plan: Plan, setup: Setup, listing: Listing) -> Bool {
  setup.markup_percent > 0
    and plan.subjects.get(listing.at) is some(:item(id))
    and kiosk.is_right_without_markup(plan.catalog.value, setup, id)
}

fn raised_listing(listing: Listing, percent: Percent, floats: Bool) -> Listing {
  required_start_cents = if floats { none } else { listing.required_start_cents }
  Listing {
    at: listing.at,
    price_cents: markup.raise(listing.price_cents, percent),
    required_start_cents: required_start_cents.map(cents => markup.raise(cents, percent)),
  }
}

fn with_entry(listing: Listing, entry: read LocalPrice?) -> Listing {
  own = entry else return listing
  Listing {
    at: listing.at,
    price_cents: own.price_cents else listing.price_cents,
    required_start_cents: if own.advertised_cents is some(sent) {
      sent
    } else {
      listing.required_start_cents
    },
  }
}

spec fn finds_prices(plan: Plan, prices: [LocalPrice], by_screen: Map<Size, LocalPrice>) -> Bool {
  every at, subject in plan.subjects {
    if subject is :item(id) { by_screen.get(at) == kiosk.price_entry(prices, id) }
  }
}

fn prices_by_screen(plan: Plan, prices: [LocalPrice]) -> Map<Size, LocalPrice> {
  claim finds_prices(plan, prices, result)

  var by_screen = Map<Size, LocalPrice>()
  for done, entry in prices {
    invariant every at, subject in plan.subjects {
      if subject is :item(id) { by_screen.get(at) == kiosk.price_entry(prices[..done], id) }
    }

    if plan.screen_of(entry.item) is some(at) { by_screen[at] = entry }
  }

  by_screen
}

fn presets_with(plan: Plan, defaults: [LocalDefaults]) -> List<Preset> {
  claim has_true_presets(plan.catalog.value, defaults, plan.subjects, result)

  by_screen = defaults_by_screen(plan, defaults)
  prove every preset in plan.layout.presets {
    by_screen.has(preset.at) or is_true_preset(plan.catalog.value, defaults, plan.subjects, preset)
  }

  var presets = plan.layout.presets.filter(preset => not by_screen.has(preset.at))
  for at, entry in by_screen {
    invariant every preset in presets {
      is_true_preset(plan.catalog.value, defaults, plan.subjects, preset)
    }

    invariant every other, subject in plan.subjects {
      if subject is :group(id) and plan.catalog.groups.get(id) is some(group) {
        _rest.has(other)
          or kiosk.defaults_of(defaults, id, group).is_empty()
          or any preset in presets { preset.at == other }
      }
    }

    if entry.items.is_empty() { continue }
    presets.push(plan.preset_of(at, entry.items))
  }

  prove has_true_presets(plan.catalog.value, defaults, plan.subjects, presets)

  // Problems are listed in this order, whoever set the defaults.
  presets.sort_by(preset => preset.at)
  presets
}

fn defaults_by_screen(plan: Plan, defaults: [LocalDefaults]) -> Map<Size, LocalDefaults> {
  claim every at, _ in result { plan.subjects.get(at) is some(:group(_)) }
  claim every at, subject in plan.subjects {
    if subject is :group(id) { result.get(at) == kiosk.defaults_entry(defaults, id) }
  }

  var by_screen = Map<Size, LocalDefaults>()
  for done, entry in defaults {
    invariant every at, _ in by_screen { plan.subjects.get(at) is some(:group(_)) }
    invariant every at, subject in plan.subjects {
      if subject is :group(id) {
        by_screen.get(at) == kiosk.defaults_entry(defaults[..done], id)
      }
    }

    if plan.screen_of_group(entry.group) is some(at) { by_screen[at] = entry }
  }

  by_screen
}

proof fn one_more_extra(extras: [LocalExtra], done: Int) {
  require 0 <= done < extras.size

  spec entry = extras[done]
  claim every group: names.Id {
    every item: names.Id {
      kiosk.extra_entry(extras[..done + 1], group, item)
        == if entry.group == group and entry.item == item {
          some(entry)
        } else {
          kiosk.extra_entry(extras[..done], group, item)
        }
    }
  }
}
