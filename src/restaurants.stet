// The routes for restaurants.
import error
import json { Json }
import server/http { Request, Response, SignedIn }
import server/verbs { Verbs }
import ./access { Manager }
import ./names { Id, Name }
import ./setup { Equipment, Exclusions, Setup }
import ./state { database, Restaurant }

pub fn add_routes(edit router: http.Router<Text>) {
  router.read("GET /restaurants/:id", show)
  router.with(http.Options { max_body: 256 << 10 }, group => {
    group.write("PUT /restaurants/:id", put)
  })
}

data RestaurantView is Json { id: Text, name: Text, equipment: List<Id>, excluded: List<Id> }

fn view(id: Str, restaurant: Restaurant) -> RestaurantView {
  Setup { equipment, excluded } = restaurant.setup.value
  RestaurantView { id, name: restaurant.name, equipment, excluded }
}

fn show(_: SignedIn<Text>, request: Request, id: Id) -> RestaurantView {
  database.read(request, state => view(id, error.found(state.restaurants.get(id))))
}

// Both lists are required, so that leaving one out can't clear it by accident.
data Details is Json { name: Name, equipment: Equipment, excluded: Exclusions }

fn put(manager: Manager, request: Request, id: Id, details: Details) -> Response {
  setup = Setup { equipment: details.equipment, excluded: details.excluded }
  restaurant = Restaurant { name: details.name, setup: Frozen.of(setup) }
  database.write(request, manager.caller, (state, _) => {
    status: u16 = if state.restaurants.has(id) { 200 } else { 201 }
    state.put_restaurant(id, restaurant)
    http.json_of(status, view(id, restaurant))
  })
}
