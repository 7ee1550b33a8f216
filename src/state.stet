// The stored data, and the rules that every change to it follows.
import server/saved_state { Tx }
import server/store
import ./access { Role }
import ./names { Id, Name }
import ./setup { Setup }

pub const max_restaurants = 5_000

pub data Restaurant { name: Name, setup: Frozen<Setup> }

pub type State { pub readonly restaurants: store.Table<Text, Restaurant> = store.Table() }
pub State is store.Tables

pub const database = saved_state.Database<State>.new()

pub State is saved_state.Stored {
  keeps_members = true

  fn rules(before: State, after: State, edit tx: Tx) {
    // A new table won't compile until it's listed here.
    State { restaurants } = after

    is_manager = tx.role >= Role.manager.rank
    by_manager = restaurants.all_changes(before.restaurants, (_, _, _) => is_manager)
    tx.guard_rule("only a manager changes what a restaurant shows", by_manager)

    tx.guard_rule(
      "there are at most 5,000 restaurants",
      restaurants.size() <= max_restaurants,
      message: "There can be at most 5,000 restaurants.",
    )
  }
}

pub fn State.put_restaurant(edit self, id: Id, take restaurant: Restaurant) {
  @restaurants.put(id, restaurant)
}
