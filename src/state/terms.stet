// The terms that the claims about the stored data use. Nothing here runs.
part of state

// What's always true of the saved data.
spec fn State.is_valid(self) -> Bool { @has_sound_menus() and @has_sound_history() }

pub proof fn new_state_is_valid() { claim State {}.is_valid() }

// Each committed menu belongs to a restaurant, its catalog is still stored, and the two pass.
spec fn State.has_sound_menus(self) -> Bool {
  every id: Text {
    if @live.row(id) is some(batch) { @is_due(id, batch) and @is_committed(batch) }
  }
}

// Batches only build on committed ones, and a catalog is stored for each that's still open.
spec fn State.has_sound_history(self) -> Bool {
  (if @latest is some(id) { @is_committed(id) })
    and (every id: Text {
      if @batches.row(id)?.base is some(base) { @is_committed(base) }
    })
    and (every id: Text {
      if @is_open(id) { @catalogs.row(id) is not none }
    })
    and every id: Text {
      if @catalogs.row(id) is not none { @batches.row(id) is not none }
    }
}

spec fn State.is_committed(self, id: Text) -> Bool { @batches.row(id)?.committed is not none }

// The batch is a draft that builds on the latest one, or is the latest itself.
spec fn State.is_open(self, id: Text) -> Bool {
  @batches.row(id) is some(batch)
    and if batch.committed is none { batch.base == @latest } else { @latest == id }
}

spec fn State.keeps_used_catalogs(self, before: State) -> Bool {
  every id: Text {
    identical(@catalogs.row(id), before.catalogs.row(id))
      or (@catalogs.row(id) is none
        and not before.is_open(id)
        and every restaurant: Text { before.live.row(restaurant) != id })
  }
}

// The catalog that's stored for the batch passes with the restaurant's setup.
spec fn State.passes_with(self, batch: Text, restaurant: Restaurant) -> Bool {
  @catalogs.row(batch) is some(stored) and kiosk.passes(stored.value, restaurant.setup.value)
}

// The restaurant passes with the batch, so a commit has to give it that.
spec fn State.is_due(self, id: Text, batch: Text) -> Bool {
  @restaurants.row(id) is some(restaurant) and @passes_with(batch, restaurant)
}

spec fn State.passes_everywhere(self, batch: Text) -> Bool {
  every id: Text { @restaurants.row(id) is none or @is_due(id, batch) }
}

spec fn State.holds_any_back(self) -> Bool {
  any id: Text {
    @restaurants.row(id) is not none and @live.row(id) != @latest
  }
}

spec fn Outcome.holds(self, id: Text) -> Bool {
  any held in @held { held.restaurant == id }
}

spec fn State.would_sell(self, id: Text, batch: Text) -> Bool {
  @restaurants.row(id) is some(restaurant)
    and @catalogs.row(batch) is some(stored)
    and kiosk.sells_anything(stored.value, restaurant.setup.value)
}

spec fn State.would_sell_somewhere(self, batch: Text) -> Bool {
  any id: Text { @is_due(id, batch) and @would_sell(id, batch) }
}

// Some restaurant shows the latest batch, and has something to sell.
spec fn State.sells_latest(self) -> Bool {
  @latest is some(batch) and any id: Text { @live.row(id) == batch and @would_sell(id, batch) }
}

spec fn State.is_installed(self, kind: Id) -> Bool {
  any id: Text {
    @restaurants.row(id) is some(it) and it.setup.equipment.has(kind)
  }
}

// Equipment is known to a new batch if a restaurant has it, the catalog that the batch builds on
// needs it, or the batch declares it.
spec fn State.knows(self, declared: [Id], kind: Id) -> Bool {
  @is_installed(kind)
    or (@latest is some(id)
      and @catalogs.row(id) is some(base)
      and equipment.is_needed(base.value, kind))
    or declared.has(kind)
}
