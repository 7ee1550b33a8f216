// Saving and removing a restaurant, and serving its menu.
part of state

// The first 100 problems that a restaurant's committed menu would have with a new setup.
pub data WouldBreak { problems: List<Problem> }

pub fn State.put_restaurant(edit self, id: Id, take restaurant: Restaurant) {
  // A new setup is saved if the committed menu passes with it, and otherwise nothing changes.
  claim succeeds
    == ((old @live).row(id) is not some(batch) or (old self).passes_with(batch, old restaurant))
  claim if succeeds { @restaurants.row(id) == old restaurant } else { identical(self, old self) }
  claim identical(self, State { ..old self, restaurants: @restaurants })
    and @restaurants.differs_only_at(old @restaurants, id)

  if @live.get(id) is some(batch) {
    plan = @plan_of(batch)
    inspection = menu.inspect(plan, restaurant.setup.value)
    if inspection.found.count() > 0 {
      fail WouldBreak { problems: problems.list(inspection, 0, 100) }
    }
  }

  @restaurants.put(id, restaurant)
}

pub fn State.remove_restaurant(edit self, id: Id) {
  if not @restaurants.has(id) { fail error.not_found() }
  @restaurants.remove(id)
  @live.remove(id)
}

pub data Served is Json { batch: Text, menu: Menu }

// Returns what a restaurant's kiosks show.
pub fn State.menu_of(self, id: Id) -> Served {
  claim succeeds == (@restaurants.row(id) is not none and @live.row(id) is not none)
  claim if succeeds {
    @live.row(id) == result.batch
      and @catalogs.row(result.batch) is some(stored)
      and @restaurants.row(id) is some(restaurant)
      and result.menu.is_of(stored.value, restaurant.setup.value)
      and result.menu.is_whole()
  }

  claim if @is_valid() { broken_menu never called and lost_catalog never called }

  restaurant = error.found(@restaurants.get(id))
  batch = @live.get(id) else fail error.not_found("It has no committed menu yet.")
  plan = @plan_of(batch)
  Served { batch, menu: menu.inspect(plan, restaurant.setup.value).menu() else broken_menu() }
}

fn broken_menu() -> never {
  panic("a restaurant's setup and its committed catalog always pass together")
}

fn State.plan_of(self, batch: Str) -> Plan { Plan.of_saved(@catalog_of(batch)) }
