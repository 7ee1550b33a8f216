// Explains what the check found, with the taps that show each problem.
import json { Json }
import ./agreement
import ./catalog { Catalog }
import ./findings { Layout, Listing, Preset }
import ./kiosk { Subject }
import ./menu { Inspection }
import ./names { Id }
import ./orders { Link, Order }
import ./plan { Plan }
import ./reach
import ./setup { Setup }

// A tap on an item. The first is on the front page, at level 0. Each later one is in a group of the
// last item that was tapped one level up.
pub data Tap { level: Int, group: Id?, item: Id, name: Text, cents: Int }

pub type Reason = removed | not_an_option | excluded | no_equipment

// `equipment` is what the restaurant would need to make it.
pub data Unavailable { item: Id, why: Reason, equipment: List<Id>? = none }

pub type Problem = dead_end(GroupProblem) | invalid_default(GroupProblem) | wrong_price(WrongPrice)

// The taps lead to the item that opens the group. `local` is true of defaults that the restaurant
// set, and is otherwise left out.
pub data GroupProblem {
  message: Text,
  taps: List<Tap>,
  group: Id,
  unavailable: List<Unavailable>,
  local: Bool? = none,
}

// The taps are a whole order, and the cheapest one. `local` is true if the restaurant set the
// advertised price, and is otherwise left out.
pub data WrongPrice {
  message: Text,
  taps: List<Tap>,
  advertised_cents: Int,
  cheapest_cents: Int,
  local: Bool? = none,
}

pub Problem is Json { tag = :member("kind") }

// The problem is a real one. If it's with a group, a customer who makes its taps is shown that. It
// has `local` just if it's about the restaurant's own defaults or advertised price.
spec fn is_real(source: Catalog, setup: Setup, problem: Problem) -> Bool {
  match problem {
    :dead_end(found) => open_group(source, setup, found.taps, found.group)
      and not kiosk.can_finish(source, setup, :group(found.group))
      and found.local is none
    :invalid_default(found) => open_group(source, setup, found.taps, found.group)
      and source.groups.get(found.group) is some(group)
      and not kiosk.has_valid_defaults(source, setup, found.group, group)
      and is_flag_for(found.local, any entry in setup.local.defaults { entry.group == found.group })
    :wrong_price(found) => found.taps.first() is some(first)
      and is_first_tap(source, setup, first)
      and kiosk.required_start_of(source, setup, first.item) == found.advertised_cents
      and kiosk.starts_at(source, setup, first.item, found.cheapest_cents)
      and found.advertised_cents != found.cheapest_cents
      and (found.local == true or not kiosk.is_right_without_markup(source, setup, first.item))
      and is_flag_for(found.local, any entry in setup.local.prices {
        entry.item == first.item and entry.advertised_cents is not none
      })
  }
}

spec fn is_flag_for(flag: Bool?, fact: Bool) -> Bool {
  if fact { flag == true } else { flag is none }
}

spec fn open_group(source: Catalog, setup: Setup, taps: [Tap], group: Id) -> Bool {
  taps.size > 0
    and is_first_tap(source, setup, taps[0])
    and (every i in 1..taps.size { is_next_tap(source, setup, taps[i - 1], taps[i]) })
    and opens(source, taps[taps.size - 1].item, group)
}

spec fn is_first_tap(source: Catalog, setup: Setup, tap: Tap) -> Bool {
  tap.level == 0
    and tap.group is none
    and kiosk.offers(source, setup, tap.item)
    and kiosk.price_of(source, setup, tap.item) == tap.cents
}

spec fn is_next_tap(source: Catalog, setup: Setup, previous: Tap, tap: Tap) -> Bool {
  tap.level == previous.level + 1
    and kiosk.offers(source, setup, tap.item)
    and tap.group is some(id)
    and opens(source, previous.item, id)
    and source.groups.get(id) is some(group)
    and any option in group.options {
      option.item == tap.item and kiosk.extra_of(setup, id, option) == tap.cents
    }
}

spec fn opens(source: Catalog, id: Id, group: Id) -> Bool {
  source.items.get(id) is some(item) and item.groups.has(group)
}

// Returns up to `limit` problems, after skipping `skip`. Dead ends come first, and prices last.
pub fn list(inspection: Inspection, skip: Size, limit: Size) -> List<Problem> {
  claim result.size == min(limit, max(inspection.found.count() - skip, 0))
  claim every problem in result {
    is_real(inspection.plan.catalog.value, inspection.setup, problem)
  }

  found = inspection.found
  first_default = found.dead_ends.size
  first_price = first_default + found.invalid_defaults.size

  var problems = List<Problem>()
  for number in skip..found.count() {
    if problems.size == limit { break }
    problems.push(
      if number < first_default {
        dead_end(inspection, found.dead_ends[number])
      } else if number < first_price {
        invalid_default(inspection, found.invalid_defaults[number - first_default])
      } else {
        wrong_price(inspection, found.wrong_prices[number - first_price])
      }
    )
  }

  problems
}

fn dead_end(inspection: Inspection, at: Size) -> Problem {
  proved require inspection.found.dead_ends.has(at)
  claim is_real(inspection.plan.catalog.value, inspection.setup, result)

  group = inspection.plan.group_at(at)
  unavailable = group.options.filter_map(option => why_not(inspection, option.item))
  left = group.options.size - unavailable.size
  message = "{group.name} needs {group.min.with_noun("choice", "choices")}, and offers {left}."
  taps = taps_to(inspection, at)
  :dead_end(GroupProblem { message, taps, group: inspection.plan.id_at(at), unavailable })
}

fn invalid_default(inspection: Inspection, preset: Preset) -> Problem {
  proved require inspection.found.invalid_defaults.has(preset)
  claim is_real(inspection.plan.catalog.value, inspection.setup, result)

  group = inspection.plan.group_at(preset.at)
  id = inspection.plan.id_at(preset.at)
  entry = inspection.setup.local.defaults_for(id)
  defaults = entry?.items else group.defaults
  var unavailable = List<Unavailable>()
  for position, item in defaults {
    if preset.picks[position] is none and inspection.plan.catalog.items.has(item) {
      unavailable.push(Unavailable { item, why: :not_an_option })
    } else if why_not(inspection, item) is some(missing) {
      unavailable.push(missing)
    }
  }

  message = if unavailable.first() is some(missing) {
    "{group.name} defaults to {missing.item}, which it doesn't offer."
  } else {
    count = defaults.size.with_noun("default", "defaults")
    "{group.name} has {count}, and takes {group.min} to {group.max}."
  }

  taps = taps_to(inspection, preset.at)
  local = if entry is not none { some(true) } else { none }
  :invalid_default(GroupProblem { message, taps, group: id, unavailable, local })
}

fn wrong_price(inspection: Inspection, listing: Listing) -> Problem {
  proved require inspection.found.wrong_prices.has(listing)
  claim is_real(inspection.plan.catalog.value, inspection.setup, result)

  advertised_cents =
    listing.required_start_cents else panic("only an advertised price can be wrong")
  best = inspection.found.cheapest[listing.at] else panic("it was compared with the cheapest")
  cheapest_cents = listing.price_cents + best.cents

  var taps: List<Tap> = [front_page_tap(inspection, listing)]
  proof agreement.same_start(
    inspection.plan,
    inspection.setup,
    inspection.layout.graph,
    inspection.offered,
    listing,
    taps[0].item,
    cheapest_cents,
  )
  add_taps(inspection, listing.at, best.order.value, 1, edit taps)
  message =
    "{taps[0].name} is advertised at {advertised_cents} cents, and starts at {cheapest_cents}."
  is_local = inspection.setup.local.price_for(taps[0].item) is some(entry)
    and entry.advertised_cents is not none
  local = if is_local { some(true) } else { none }
  :wrong_price(WrongPrice { message, taps, advertised_cents, cheapest_cents, local })
}

// Returns none if the restaurant offers the item.
fn why_not(inspection: Inspection, item: Id) -> Unavailable? {
  if inspection.offers(item) { return none }
  found = inspection.plan.catalog.items.get(item) else return Unavailable { item, why: :removed }
  equipment = found.requires.filter(needed => not inspection.setup.equipment.has(needed))
  if equipment.is_empty() {
    Unavailable { item, why: :excluded }
  } else {
    Unavailable { item, why: :no_equipment, equipment }
  }
}

// A path alternates between items and groups, and this one ends at a group.
fn taps_to(inspection: Inspection, group_at: Size) -> List<Tap> {
  spec source = inspection.plan.catalog.value
  spec subjects = inspection.plan.subjects
  spec layout = inspection.layout.value
  claim if subjects.get(group_at) is some(:group(id)) {
    open_group(source, inspection.setup, result, id)
  }

  path = reach.path_to(inspection.found.arrivals, group_at)
  listing = inspection.layout.listings.first_where(it => it.at == path[0])
    else panic("a path begins on the front page")
  var taps: List<Tap> = [front_page_tap(inspection, listing)]
  prove every at in path { inspection.offered.get(at) == true }

  for depth in 1..path.size.ceil_div(2) {
    invariant taps.size == depth and is_first_tap(source, inspection.setup, taps[0])
    invariant every i in 1..taps.size {
      is_next_tap(source, inspection.setup, taps[i - 1], taps[i])
    }

    invariant taps[depth - 1].level == depth - 1
      and subjects.get(path[2 * depth - 2]) == Subject.item(taps[depth - 1].item)

    step = 2 * depth
    proof item_links_to_group(
      inspection.plan,
      inspection.setup,
      layout,
      taps[depth - 1].item,
      path[step - 2],
      path[step - 1],
    )
    links = inspection.layout.graph.screens[path[step - 1]].links
    link = links.first_where(it => it.to == path[step]) else panic("a path follows links")
    proof group_links_to_option(inspection.plan, inspection.setup, layout, path[step - 1], link)
    taps.push(option_tap(inspection, path[step - 1], link, depth))
  }

  prove if path.size % 2 == 0 {
    subjects.get(group_at) is some(:group(id)) and opens(source, taps[taps.size - 1].item, id)
  } by {
    item_links_to_group(
      inspection.plan,
      inspection.setup,
      layout,
      taps[taps.size - 1].item,
      path[path.size - 2],
      group_at,
    )
  }

  taps
}

// Adds a tap for each option in an order of the item at `at`.
fn add_taps(inspection: Inspection, at: Size, order: Order, level: Int, edit taps: List<Tap>) {
  claim (old taps).is_prefix_of(taps)

  screens = inspection.layout.graph.screens
  for position, to_group in screens[at].links {
    in_group = order.picks[position] else panic("a complete order fills all of an item's groups")
    for option, link in screens[to_group.to].links {
      inner = in_group.picks[option] else continue
      taps.push(option_tap(inspection, to_group.to, link, level))
      add_taps(inspection, link.to, inner.value, level + 1, edit taps)
    }
  }
}

fn front_page_tap(inspection: Inspection, listing: Listing) -> Tap {
  plan = inspection.plan
  name = plan.item_at(listing.at).name
  Tap { level: 0, group: none, item: plan.id_at(listing.at), name, cents: listing.price_cents }
}

fn option_tap(inspection: Inspection, group_at: Size, link: Link, level: Int) -> Tap {
  plan = inspection.plan
  name = plan.item_at(link.to).name
  Tap { level, group: plan.id_at(group_at), item: plan.id_at(link.to), name, cents: link.cents }
}

proof fn item_links_to_group(
  plan: Plan,
  setup: Setup,
  layout: Layout,
  item: Id,
  from: Int,
  to: Int,
) {
  require plan.is_layout(setup, layout)
  require plan.subjects.get(from) == Subject.item(item), reach.links_to(layout.graph, from, to)
  claim plan.subjects.get(to) is some(:group(id)) and opens(plan.catalog.value, item, id)
}

proof fn group_links_to_option(plan: Plan, setup: Setup, layout: Layout, from: Int, link: Link) {
  require plan.is_layout(setup, layout)
  require plan.subjects.get(from) is some(:group(_)), layout.graph.screens[from].links.has(link)
  claim plan.subjects.get(from) is some(:group(id))
    and plan.subjects.get(link.to) is some(:item(item))
    and plan.catalog.groups.get(id) is some(group)
    and any option in group.options {
      option.item == item and kiosk.extra_of(setup, id, option) == link.cents
    }

  if plan.subjects[from] is :group(id) and plan.catalog.groups.get(id) is some(group) {
    spec links = layout.graph.screens[from].links
    prove every i, option in kiosk.options_left(plan.catalog.value, group) {
      group.options.has(option)
        and plan.subjects.get(links[i].to) == Subject.item(option.item)
        and kiosk.extra_of(setup, id, option) == links[i].cents
    }
  }
}
