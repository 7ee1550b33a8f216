// One restaurant's menu, as its kiosks get it.
import json { Json }
import ./agreement
import ./catalog { Catalog, Cents, Group, Option }
import ./findings { Findings, Layout, Listing }
import ./kiosk { Subject }
import ./local_layout
import ./names { Id }
import ./orders { Link, Order }
import ./plan { Plan, leads_to_option }
import ./setup { Setup }

// A catalog that has been checked for one restaurant.
pub type Inspection {
  pub readonly plan: read Plan,
  pub readonly setup: read Setup,
  pub readonly layout: Frozen<Layout>,  // with the restaurant's own values and markup
  pub readonly offered: List<Bool>,
  pub readonly found: Findings,
}
  claim @plan.is_layout(@setup, @layout.value)
  claim @plan.is_offer(@setup, @offered)
  claim findings.is_explored(@layout.value, @offered, @found.arrivals)
  claim (@found.count() == 0) == kiosk.passes(@plan.catalog.value, @setup)
  claim every at in @found.dead_ends {
    @plan.subjects.get(at) is some(subject)
      and not kiosk.can_finish(@plan.catalog.value, @setup, subject)
  }
  claim every preset in @found.invalid_defaults {
    @plan.subjects.get(preset.at) is some(:group(id))
      and @plan.catalog.groups.get(id) is some(group)
      and not kiosk.has_valid_defaults(@plan.catalog.value, @setup, id, group)
  }
  claim every listing in @found.wrong_prices {
    @layout.listings.has(listing)
      and @offered.get(listing.at) == true
      and listing.required_start_cents is some(cents)
      and not findings.starts_at(@layout.graph, @offered, listing, cents)
  }
  claim every at, best in @found.cheapest { orders.is_cheapest(@layout.graph, @offered, at, best) }

pub fn inspect(plan: Plan, setup: Setup) -> Inspection {
  offered = plan.offered(setup)
  layout = local_layout.of(plan, setup)
  found = findings.examine(layout.value, offered)
  spec source = plan.catalog.value

  // Each kind of problem is found on the screens just when the catalog has it.
  proof agreement.same_reach(plan, setup, layout.value, offered, found.arrivals)
  proof agreement.same_finish(plan, setup, layout.value, offered)
  prove every at in found.dead_ends {
    plan.subjects.get(at) is some(subject)
      and kiosk.can_reach(source, setup, subject)
      and not kiosk.can_finish(source, setup, subject)
  }

  prove if found.dead_ends.is_empty() {
    every at, subject in plan.subjects {
      found.arrivals[at] is none or kiosk.can_finish(source, setup, subject)
    }
  }

  prove found.dead_ends.is_empty() == kiosk.has_no_dead_end(source, setup)
  proof agreement.same_defaults(plan, setup, layout.value, offered)
  prove every preset in found.invalid_defaults {
    plan.subjects.get(preset.at) is some(:group(id))
      and source.groups.get(id) is some(group)
      and kiosk.can_reach(source, setup, :group(id))
      and not kiosk.has_valid_defaults(source, setup, id, group)
  }

  prove if found.invalid_defaults.is_empty() {
    every at, subject in plan.subjects {
      if found.arrivals[at] is not none
          and subject is :group(id)
          and source.groups.get(id) is some(group) {
        kiosk.has_valid_defaults(source, setup, id, group)
      }
    }
  }

  prove found.invalid_defaults.is_empty() == kiosk.shows_valid_defaults(source, setup)
  proof agreement.same_advertising(plan, setup, layout.value, offered)
  Inspection { plan, setup, layout, offered, found }
}

pub data Listed { item: Id, price_cents: Int, starting_cents: Int }
pub data ShownItem { id: Id, name: Text, groups: List<Id> }

// The front page, and every item and group that can be reached from it.
pub data Menu { listed: List<Listed>, items: List<ShownItem>, groups: List<Group> }
pub Menu is Json

// The menu has all that a customer can reach, as the catalog and the restaurant's setup have it,
// and nothing else.
pub spec fn Menu.is_of(self, source: Catalog, setup: Setup) -> Bool {
  @has_front_page_of(source, setup)
    and (every shown in @items { is_true_item(source, shown) })
    and (every shown in @groups { is_true_group(source, setup, shown) })
    and every subject: Subject { @has(subject) == kiosk.can_reach(source, setup, subject) }
}

spec fn Menu.has_front_page_of(self, source: Catalog, setup: Setup) -> Bool {
  (every entry in @listed { is_priced_truly(source, setup, entry) })
    and every id, item in source.items {
      if item.price_cents is not none and kiosk.offers(source, setup, id) {
        any entry in @listed { entry.item == id }
      }
    }
}

spec fn is_priced_truly(source: Catalog, setup: Setup, entry: Listed) -> Bool {
  kiosk.offers(source, setup, entry.item)
    and kiosk.price_of(source, setup, entry.item) == entry.price_cents
    and kiosk.starts_at(source, setup, entry.item, entry.starting_cents)
}

spec fn is_true_item(source: Catalog, shown: ShownItem) -> Bool {
  source.items.get(shown.id) is some(item)
    and shown.name == item.name
    and shown.groups == item.groups
}

pub spec fn is_true_group(source: Catalog, setup: Setup, shown: Group) -> Bool {
  source.groups.get(shown.id) is some(group)
    and (shown.name, shown.min, shown.max) == (group.name, group.min, group.max)
    and shown.defaults == kiosk.defaults_of(setup.local.defaults, shown.id, group)
    and are_own_options(setup, shown.id, offered_options(source, setup, group), shown.options)
}

spec fn offered_options(source: Catalog, setup: Setup, group: Group) -> [Option] {
  group.options.filter(option => kiosk.offers(source, setup, option.item))
}

spec fn are_own_options(setup: Setup, group: Id, options: [Option], shown: [Option]) -> Bool {
  shown.size == options.size and every i, option in options {
    shown[i].item == option.item and shown[i].extra_cents == kiosk.extra_of(setup, group, option)
  }
}

pub spec fn Menu.has(self, subject: Subject) -> Bool {
  match subject {
    :item(id) => any shown in @items { shown.id == id }
    :group(id) => any shown in @groups { shown.id == id }
  }
}

// A kiosk that has only this menu never gets stuck: all that it names is in it, each group has
// enough options, and what's preselected can be accepted as it is.
pub spec fn Menu.is_whole(self) -> Bool {
  (every entry in @listed { @has(:item(entry.item)) })
    and (every item in @items {
      every id in item.groups { @has(:group(id)) }
    })
    and every group in @groups {
      can_be_filled(group) and every option in group.options { @has(:item(option.item)) }
    }
}

spec fn can_be_filled(group: Group) -> Bool {
  group.options.size >= group.min
    and (every item in group.defaults { kiosk.is_option(group, item) })
    and (group.defaults.is_empty() or group.min <= group.defaults.size <= group.max)
}

// Returns none if the restaurant has a problem.
pub fn Inspection.menu(self) -> Menu? {
  claim (result is none) == (@found.count() > 0)
  claim if result is some(shown) { shown.is_whole() }
  claim if result is some(shown) { shown.is_of(@plan.catalog.value, @setup) }

  if @found.count() > 0 { return none }
  var menu = Menu { listed: @front_page(), items: [], groups: [] }
  for at, subject in @plan.subjects {
    invariant every shown in menu.items {
      agreement.is_reached(@plan.subjects, @found.arrivals, :item(shown.id))
    }

    invariant every shown in menu.groups {
      agreement.is_reached(@plan.subjects, @found.arrivals, :group(shown.id))
    }

    invariant every i in 0..at { @found.arrivals[i] is none or menu.has(@plan.subjects[i]) }

    if @found.arrivals[at] is none { continue }
    match subject {
      :item(id) => {
        item = @plan.catalog.items[id]
        menu.items.push(ShownItem { id, name: item.name, groups: item.groups })
      }
      :group(id) => menu.groups.push(@shown_group(at, id))
    }
  }

  proof agreement.same_reach(@plan, @setup, @layout.value, @offered, @found.arrivals)
  proof agreement.reach_goes_on(@plan, @setup, @layout.value, @offered, @found.arrivals)
  proof true_menu_is_whole(menu, @plan.catalog.value, @setup)
  menu
}

fn Inspection.shown_group(self, at: Size, id: Id) -> Group {
  proved require @plan.subjects.get(at) == Subject.group(id)
  claim result.id == id and is_true_group(@plan.catalog.value, @setup, result)

  group = @plan.catalog.groups[id]
  links = @layout.graph.screens[at].links
  proof keeps_offered_links(@plan, @setup, @offered, id, group.options, links)
  kept = links.filter(link => @offered[link.to])
  prove are_links_for(@plan, @setup, id, offered_options(@plan.catalog.value, @setup, group), kept)
  options = kept.map(link => Option { item: @plan.id_at(link.to), extra_cents: Cents(link.cents) })
  defaults = @setup.local.defaults_for(id)?.items else group.defaults
  Group { ..group, id, options, defaults }
}

fn Inspection.front_page(self) -> List<Listed> {
  claim every entry in result { is_priced_truly(@plan.catalog.value, @setup, entry) }
  claim every id, item in @plan.catalog.items {
    if item.price_cents is not none and kiosk.offers(@plan.catalog.value, @setup, id) {
      any entry in result { entry.item == id }
    }
  }

  listings = @layout.listings
  var entries = List<Listed>()
  for done, listing in listings {
    invariant every i in 0..done {
      not @offered[listings[i].at]
        or any entry in entries { @plan.subjects[listings[i].at] == Subject.item(entry.item) }
    }

    if @offered[listing.at] { entries.push(@listed(listing)) }
  }

  entries
}

fn Inspection.listed(self, listing: Listing) -> Listed {
  proved require @layout.listings.has(listing)
  claim @plan.subjects.get(listing.at) is some(:item(id)) and id == result.item
  claim is_priced_truly(@plan.catalog.value, @setup, result)

  :item(item) = @plan.subjects[listing.at] else panic("only items are listed")
  best = @found.cheapest[listing.at] else panic("a menu with no dead ends has every price")
  proof agreement.same_start(
    @plan,
    @setup,
    @layout.graph,
    @offered,
    listing,
    item,
    listing.price_cents + best.cents,
  )
  Listed {
    item,
    price_cents: listing.price_cents,
    starting_cents: listing.price_cents + best.cents,
  }
}

pub fn Inspection.offers(self, item: Id) -> Bool {
  claim result == kiosk.offers(@plan.catalog.value, @setup, item)

  @plan.screen_of(item) is some(at) and @offered[at]
}

pub fn Inspection.sells_anything(self) -> Bool {
  claim result == kiosk.sells_anything(@plan.catalog.value, @setup)

  @layout.listings.any(listing => @offered[listing.at])
}

// Each link leads to its option's item, and has the restaurant's extra for it.
spec fn are_links_for(
  plan: Plan,
  setup: Setup,
  group: Id,
  options: [Option],
  links: [Link],
) -> Bool {
  links.size == options.size and every i, option in options {
    plan.subjects.get(links[i].to) == Subject.item(option.item)
      and links[i].cents == kiosk.extra_of(setup, group, option)
  }
}

// A group's links still line up with its options once those that aren't offered are left out.
proof fn keeps_offered_links(
  plan: Plan,
  setup: Setup,
  offered: [Bool],
  group: Id,
  options: [Option],
  links: [Link],
) {
  spec source = plan.catalog.value

  require plan.is_offer(setup, offered)
  require are_links_for(plan, setup, group, options.filter(it => source.items.has(it.item)), links)

  spec kept = options.filter(option => kiosk.offers(source, setup, option.item))
  claim are_links_for(plan, setup, group, kept, links.filter(link => offered.get(link.to) == true))

  if options.last() is some(last) {
    earlier = if source.items.has(last.item) { links[..links.size - 1] } else { links }
    keeps_offered_links(plan, setup, offered, group, options[..options.size - 1], earlier)
  }
}

proof fn true_menu_is_whole(menu: Menu, source: Catalog, setup: Setup) {
  require menu.is_of(source, setup),
    kiosk.passes(source, setup),
    agreement.has_onward_taps(source, setup)
  claim menu.is_whole()

  prove every item in menu.items {
    every id in item.groups { menu.has(:group(id)) }
  } by {
    prove kiosk.can_finish(source, setup, :item(item.id))
  }

  prove every group in menu.groups {
    every option in group.options { menu.has(:item(option.item)) }
  } by {
    shows_offered_options(source, setup, group)
    leads_to_option(source, group.id, option.item)
  }

  prove every group in menu.groups { can_be_filled(group) } by {
    prove kiosk.can_finish(source, setup, :group(group.id))
    prove every order: Order {
      if kiosk.is_complete(source, setup, :group(group.id), order) {
        group.options.size >= group.min
      }
    } by {
      needs_its_minimum(source, setup, group, order)
    }

    shows_offered_options(source, setup, group)
    prove kiosk.has_valid_defaults(source, setup, group.id, source.groups[group.id])
  }
}

proof fn needs_its_minimum(source: Catalog, setup: Setup, shown: Group, order: Order) {
  require is_true_group(source, setup, shown),
    kiosk.is_complete(source, setup, :group(shown.id), order)
  claim shown.options.size >= shown.min

  spec left = kiosk.options_left(source, source.groups[shown.id])
  prove every i in 0..left.size {
    order.picks[i] is none or kiosk.offers(source, setup, left[i].item)
  }

  prove order.picks.count(pick => pick is not none)
    <= left.count(option => kiosk.offers(source, setup, option.item))
}

proof fn shows_offered_options(source: Catalog, setup: Setup, shown: Group) {
  require is_true_group(source, setup, shown)
  claim every item: Id {
    kiosk.is_option(shown, item)
      == (kiosk.is_option(source.groups[shown.id], item) and kiosk.offers(source, setup, item))
  }
}
