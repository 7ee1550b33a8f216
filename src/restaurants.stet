// The routes for restaurants.
import error
import json { Json }
import server/http { Body, Request, Response, SignedIn }
import server/verbs { Verbs }
import ./access { Manager }
import ./etags
import ./local { Local }
import ./markup { Percent }
import ./names { Id, Name }
import ./notices { EntryName }
import ./paging { Wanted }
import ./refusals
import ./setup { Equipment, Exclusions, Setup }
import ./state { database, Restaurant, State, WouldBreak }
import ./writes { Write }

pub fn add_routes(edit router: http.Router<Text>) {
  router.read("GET /restaurants", list)
  router.read("GET /restaurants/:id", show)
  router.read("GET /restaurants/:id/menu", show_menu)
  router.write("DELETE /restaurants/:id", remove)
  router.with(http.Options { max_body: 1 << 20 }, group => {
    group.write("PUT /restaurants/:id", put)
  })
}

// `batch` is the one that its kiosks show.
data RestaurantView is Json {
  id: Text,
  name: Text,
  equipment: List<Id>,
  excluded: List<Id>,
  local: Local?,
  markup_percent: Percent?,
  batch: Text?,
  idle: List<EntryName>?,
}

fn view(state: State, id: Str, restaurant: Restaurant) -> RestaurantView {
  Setup { equipment, excluded, local, markup_percent } = restaurant.setup.value
  RestaurantView {
    id,
    name: restaurant.name,
    equipment,
    excluded,
    local: if local.is_empty() { none } else { some(local) },
    markup_percent: if markup_percent == 0 { none } else { some(markup_percent) },
    batch: state.live.get(id),
    idle: idle_entries(state, id, local),
  }
}

fn idle_entries(state: State, id: Str, local: Local) -> List<EntryName>? {
  shown = try state.shown_catalog(id)
  notices.unless_empty(notices.idle(local, shown.value))
}

data RestaurantList is Json { restaurants: List<RestaurantView>, next: Text? }

fn list(_: SignedIn<Text>, request: Request, wanted: Wanted) -> RestaurantList {
  database.read(request, state => {
    page =
      state.restaurants.all().page(wanted.from, wanted.limit, (id, row) => view(state, id, row))
    RestaurantList { restaurants: page.items, next: page.next }
  })
}

fn respond(status: u16, state: State, id: Str, restaurant: Restaurant) -> Response {
  http.json_of(status, view(state, id, restaurant)).header("etag", etags.of(restaurant))
}

fn show(_: SignedIn<Text>, request: Request, id: Id) -> Response {
  database.read(request, state => respond(200, state, id, error.found(state.restaurants.get(id))))
}

fn show_menu(_: SignedIn<Text>, request: Request, id: Id) -> Response {
  database.read(request, state => http.json_of(200, state.menu_of(id)))
}

// Both lists are required, so that leaving one out can't clear it by accident. Leaving out `local`
// or `markup_percent` keeps it.
data Details {
  name: Name,
  equipment: Equipment,
  excluded: Exclusions,
  local: Local?,
  markup_percent: Percent?,
}

Details is Json { null_is_none = false }

fn put(manager: Manager, request: Request, id: Id, details: Details) -> Response {
  Write.with_body(request, manager.caller).save((state, tx) => {
    access.check_role(tx, :manager)
    saved = state.restaurants.get(id)
    etags.check_match(request, saved)
    setup = Setup {
      equipment: details.equipment,
      excluded: details.excluded,
      local: details.local else saved?.setup.local else Local {},
      markup_percent: details.markup_percent else saved?.setup.markup_percent else 0,
    }

    restaurant = Restaurant { name: details.name, setup: Frozen.of(setup) }
    status: u16 = if state.restaurants.has(id) { 200 } else { 201 }
    state.put_restaurant(id, restaurant) catch WouldBreak(broken) {
      return refusals.would_break_menu(broken.problems)
    }

    respond(status, state, id, restaurant)
  })
}

fn remove(manager: Manager, request: Request, id: Id, body: Body) -> Response {
  Write.without_body(request, manager.caller, body).save((state, tx) => {
    access.check_role(tx, :manager)
    etags.check_match(request, error.found(state.restaurants.get(id)))
    state.remove_restaurant(id)
    http.empty(204)
  })
}
