// Lemmas which carry what the check proves of numbered screens over to the names in kiosk.stet.
import ./findings { Listing }
import ./kiosk
import ./names { Id }
import ./orders { Order }
import ./plan { Plan }
import ./setup { Setup }

proof fn same_orders(plan: Plan, setup: Setup, offered: [Bool], at: Int, order: Order) {
  require plan.is_offer(setup, offered), 0 <= at < plan.subjects.size
  decreases at
  claim orders.is_complete(plan.layout.graph, offered, at, order)
    == kiosk.is_complete(plan.catalog.value, setup, plan.subjects[at], order)

  links = plan.layout.graph.screens[at].links
  prove every i in 0..min(links.size, order.picks.size) {
    if order.picks[i] is some(inner) {
      orders.is_complete(plan.layout.graph, offered, links[i].to, inner.value)
        == kiosk.is_complete(plan.catalog.value, setup, plan.subjects[links[i].to], inner.value)
    }
  } by {
    if order.picks[i] is some(inner) { same_orders(plan, setup, offered, links[i].to, inner.value) }
  }
}

proof fn same_cost(plan: Plan, at: Int, order: Order, count: Int) {
  require 0 <= at < plan.subjects.size, 0 <= count <= order.picks.size
  decreases (at, count)
  claim orders.cost_up_to(plan.layout.graph, at, order, count)
    == kiosk.extras_up_to(plan.catalog.value, plan.subjects[at], order, count)

  if count > 0 {
    same_cost(plan, at, order, count - 1)
    if plan.layout.graph.screens[at].links.get(count - 1) is some(link)
        and order.picks[count - 1] is some(inner) {
      same_cost(plan, link.to, inner.value, inner.picks.size)
    }
  }
}

pub proof fn same_start(
  plan: Plan,
  setup: Setup,
  offered: [Bool],
  listing: Listing,
  id: Id,
  cents: Int,
) {
  require plan.is_offer(setup, offered), plan.layout.listings.has(listing)
  require plan.subjects.get(listing.at) == kiosk.Subject.item(id)
  claim findings.starts_at(plan.layout.graph, offered, listing, cents)
    == kiosk.starts_at(plan.catalog.value, setup, id, cents)

  prove every order: Order {
    orders.is_complete(plan.layout.graph, offered, listing.at, order)
        == kiosk.is_complete(plan.catalog.value, setup, :item(id), order)
      and orders.cost(plan.layout.graph, listing.at, order)
        == kiosk.extras(plan.catalog.value, :item(id), order)
  } by {
    same_orders(plan, setup, offered, listing.at, order)
    same_cost(plan, listing.at, order, order.picks.size)
  }
}
