// Explains what the check found, with the taps that show each problem.
import json { Json }
import ./catalog { Group }
import ./findings { Listing, Preset }
import ./menu { Inspection }
import ./names { Id }
import ./orders { Link, Order }
import ./reach

// A tap on an item. The first is on the front page, at level 0. Each later one is in a group of the
// last item that was tapped one level up.
pub data Tap { level: Int, group: Id?, item: Id, name: Text, cents: Int }

pub type Reason = removed | not_an_option | excluded | no_equipment

// `equipment` is what the restaurant would need to make it.
pub data Unavailable { item: Id, why: Reason, equipment: List<Id>? = none }

pub type Problem = dead_end(GroupProblem) | invalid_default(GroupProblem) | wrong_price(WrongPrice)

// The taps lead to the item that opens the group.
pub data GroupProblem { message: Text, taps: List<Tap>, group: Id, unavailable: List<Unavailable> }

// The taps are a whole order, and the cheapest one.
pub data WrongPrice { message: Text, taps: List<Tap>, advertised_cents: Int, cheapest_cents: Int }

pub Problem is Json { tag = :member("kind") }

// Returns up to `limit` problems, after skipping `skip`. Dead ends come first, and prices last.
pub fn list(inspection: Inspection, skip: Size, limit: Size) -> List<Problem> {
  found = inspection.found
  first_default = found.dead_ends.size
  first_price = first_default + found.invalid_defaults.size

  var problems = List<Problem>()
  for number in skip..found.count() {
    if problems.size == limit { break }
    problems.push(
      if number < first_default {
        dead_end(inspection, found.dead_ends[number])
      } else if number < first_price {
        invalid_default(inspection, found.invalid_defaults[number - first_default])
      } else {
        wrong_price(inspection, found.wrong_prices[number - first_price])
      }
    )
  }

  problems
}

fn dead_end(inspection: Inspection, at: Size) -> Problem {
  group = inspection.plan.group_at(at)
  unavailable = group.options.filter_map(option => why_not(inspection, option.item))
  left = group.options.size - unavailable.size
  message = "{group.name} needs {group.min.with_noun("choice", "choices")}, and offers {left}."
  :dead_end(GroupProblem { message, taps: taps_to(inspection, at), group: group.id, unavailable })
}

fn invalid_default(inspection: Inspection, preset: Preset) -> Problem {
  group = inspection.plan.group_at(preset.at)
  var unavailable = List<Unavailable>()
  for position, item in group.defaults {
    if preset.picks[position] is none and inspection.plan.catalog.items.has(item) {
      unavailable.push(Unavailable { item, why: :not_an_option })
    } else if why_not(inspection, item) is some(missing) {
      unavailable.push(missing)
    }
  }

  message = if unavailable.first() is some(missing) {
    "{group.name} defaults to {missing.item}, which it doesn't offer."
  } else {
    count = group.defaults.size.with_noun("default", "defaults")
    "{group.name} has {count}, and takes {group.min} to {group.max}."
  }

  taps = taps_to(inspection, preset.at)
  :invalid_default(GroupProblem { message, taps, group: group.id, unavailable })
}

fn wrong_price(inspection: Inspection, listing: Listing) -> Problem {
  advertised_cents = listing.advertised_cents else panic("only an advertised price can be wrong")
  best = inspection.found.cheapest[listing.at] else panic("it was compared with the cheapest")
  cheapest_cents = listing.price_cents + best.cents

  var taps: List<Tap> = [front_page_tap(inspection, listing.at)]
  add_taps(inspection, listing.at, best.order.value, 1, edit taps)
  message =
    "{taps[0].name} is advertised at {advertised_cents} cents, and starts at {cheapest_cents}."
  :wrong_price(WrongPrice { message, taps, advertised_cents, cheapest_cents })
}

// Returns none if the restaurant offers the item.
fn why_not(inspection: Inspection, item: Id) -> Unavailable? {
  if inspection.offers(item) { return none }
  found = inspection.plan.catalog.items.get(item) else return Unavailable { item, why: :removed }
  equipment = found.requires.filter(needed => not inspection.setup.equipment.has(needed))
  if equipment.is_empty() {
    Unavailable { item, why: :excluded }
  } else {
    Unavailable { item, why: :no_equipment, equipment }
  }
}

// A path alternates between items and groups, and this one ends at a group.
fn taps_to(inspection: Inspection, group_at: Size) -> List<Tap> {
  path = reach.path_to(inspection.found.arrivals, group_at)
  var taps: List<Tap> = [front_page_tap(inspection, path[0])]
  for step in 2..path.size by 2 {
    links = inspection.plan.layout.graph.screens[path[step - 1]].links
    link = links.first_where(it => it.to == path[step]) else panic("a path follows links")
    taps.push(option_tap(inspection, inspection.plan.group_at(path[step - 1]), link, taps.size))
  }

  taps
}

// Adds a tap for each option in an order of the item at `at`.
fn add_taps(inspection: Inspection, at: Size, order: Order, level: Int, edit taps: List<Tap>) {
  screens = inspection.plan.layout.graph.screens
  for position, to_group in screens[at].links {
    in_group = order.picks[position] else panic("a complete order fills all of an item's groups")
    for option, link in screens[to_group.to].links {
      inner = in_group.picks[option] else continue
      taps.push(option_tap(inspection, inspection.plan.group_at(to_group.to), link, level))
      add_taps(inspection, link.to, inner.value, level + 1, edit taps)
    }
  }
}

fn front_page_tap(inspection: Inspection, at: Size) -> Tap {
  item = inspection.plan.item_at(at)
  cents = item.price_cents else panic("an item on the front page has a price")
  Tap { level: 0, group: none, item: item.id, name: item.name, cents }
}

fn option_tap(inspection: Inspection, group: Group, link: Link, level: Int) -> Tap {
  item = inspection.plan.item_at(link.to)
  Tap { level, group: group.id, item: item.id, name: item.name, cents: link.cents }
}
