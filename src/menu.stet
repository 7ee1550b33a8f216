// One restaurant's menu, as its kiosks get it.
import json { Json }
import ./agreement
import ./catalog { Group }
import ./findings { Findings, Listing }
import ./kiosk
import ./names { Id }
import ./orders
import ./plan { Plan }
import ./setup { Setup }

// A catalog that has been checked for one restaurant.
pub type Inspection {
  pub readonly plan: read Plan,
  pub readonly setup: read Setup,
  pub readonly offered: List<Bool>,
  pub readonly found: Findings,
}
  claim @plan.is_offer(@setup, @offered)
  claim findings.is_explored(@plan.layout, @offered, @found.arrivals)
  claim (@found.count() == 0) == kiosk.passes(@plan.catalog.value, @setup)
  claim @found.count() > 0 or is_sound(@plan, @offered)
  claim every at, best in @found.cheapest {
    orders.is_cheapest(@plan.layout.graph, @offered, at, best)
  }

pub spec fn is_sound(plan: Plan, offered: [Bool]) -> Bool {
  findings.can_always_finish(plan.layout, offered)
    and findings.advertises_truly(plan.layout, offered)
    and findings.shows_valid_defaults(plan.layout, offered)
}

pub fn inspect(plan: Plan, setup: Setup) -> Inspection {
  offered = plan.offered(setup)
  found = findings.examine(plan.layout, offered)
  spec source = plan.catalog.value
  proof agreement.same_reach(plan, setup, offered, found.arrivals)
  proof agreement.same_finish(plan, setup, offered)
  prove found.dead_ends.is_empty() == kiosk.has_no_dead_end(source, setup)
  proof agreement.same_defaults(plan, setup, offered)
  prove found.invalid_defaults.is_empty() == kiosk.shows_valid_defaults(source, setup)
  proof agreement.same_advertising(plan, setup, offered)
  Inspection { plan, setup, offered, found }
}

pub data Listed { item: Id, price_cents: Int, starting_cents: Int }
pub data ShownItem { id: Id, name: Text, groups: List<Id> }

// The front page, and every item and group that can be reached from it.
pub data Menu { listed: List<Listed>, items: List<ShownItem>, groups: List<Group> }
pub Menu is Json

// The entry is for an item that's offered, and has the price of its cheapest complete order.
spec fn is_true_entry(inspection: Inspection, entry: Listed) -> Bool {
  any listing in inspection.plan.layout.listings {
    inspection.plan.subjects.get(listing.at) is some(:item(id))
      and id == entry.item
      and findings.starts_at(
        inspection.plan.layout.graph, inspection.offered, listing, entry.starting_cents,
      )
  }
}

// Returns none if the restaurant has a problem.
pub fn Inspection.menu(self) -> Menu? {
  claim (result is none) == (@found.count() > 0)
  claim result is none or is_sound(@plan, @offered)
  claim if result is some(shown) {
    every entry in shown.listed {
      is_true_entry(self, entry)
        and kiosk.starts_at(@plan.catalog.value, @setup, entry.item, entry.starting_cents)
    }
  }

  if @found.count() > 0 { return none }
  var menu = Menu { listed: [], items: [], groups: [] }
  for listing in @plan.layout.listings {
    if @offered[listing.at] { menu.listed.push(@listed(listing)) }
  }

  for at, subject in @plan.subjects {
    if @found.arrivals[at] is none { continue }
    match subject {
      :item(id) => {
        item = @plan.catalog.items[id]
        menu.items.push(ShownItem { id, name: item.name, groups: item.groups })
      }
      :group(id) => {
        group = @plan.catalog.groups[id]
        options = group.options.filter(option => @offers(option.item))
        menu.groups.push(Group { ..group, options })
      }
    }
  }

  menu
}

fn Inspection.listed(self, listing: Listing) -> Listed {
  proved require @plan.layout.listings.has(listing)
  claim @plan.subjects.get(listing.at) is some(:item(id)) and id == result.item
  claim findings.starts_at(@plan.layout.graph, @offered, listing, result.starting_cents)
  claim kiosk.starts_at(@plan.catalog.value, @setup, result.item, result.starting_cents)

  :item(item) = @plan.subjects[listing.at] else panic("only items are listed")
  best = @found.cheapest[listing.at] else panic("a menu with no dead ends has every price")
  proof agreement.same_start(
    @plan,
    @setup,
    @offered,
    listing,
    item,
    listing.price_cents + best.cents,
  )
  Listed {
    item,
    price_cents: listing.price_cents,
    starting_cents: listing.price_cents + best.cents,
  }
}

pub fn Inspection.offers(self, item: Id) -> Bool {
  @plan.screen_of(item) is some(at) and @offered[at]
}
