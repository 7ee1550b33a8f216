// The stored tables, and how to look up a batch in them. The parts have their rules and changes.
part state/commits, state/drafts, state/rules, state/setups, state/terms

import error
import json { Json }
import server/saved_state { Tx }
import server/store
import ./access { Role }
import ./catalog { Catalog }
import ./changes { Change }
import ./equal_catalogs
import ./equipment { UnknownEquipment }
import ./kiosk
import ./menu { Menu }
import ./names { Id, Name }
import ./plan { Plan }
import ./problems { Problem }
import ./rollout { Rollout, Verdict }
import ./setup { Setup }

pub data Restaurant { name: Name, setup: Frozen<Setup> }

// Who did something, by their account's id, and when.
pub data Stamp { by: Text, at: Moment }

// `base` is the batch that was the latest when this one was uploaded.
pub data Batch { title: Name, base: Text?, uploaded: Stamp, committed: Stamp? = none }

pub type State {
  pub readonly restaurants: store.Table<Text, Restaurant> = store.Table(),
  pub readonly batches: store.Table<Text, Batch> = store.Table(),

  // By batch, the whole catalog as it is once that batch is applied.
  catalogs: store.Table<Text, Frozen<Catalog>> = store.Table(),

  // By restaurant, the batch whose catalog its kiosks show. It has no row until it first passes.
  pub readonly live: store.Table<Text, Text> = store.Table(),

  // The last batch to be committed anywhere. New batches build on it.
  pub readonly latest: Text? = none,
}

pub State is store.Tables

pub const database = saved_state.Database<State>.new()

fn lost_catalog() -> never { panic("a catalog is kept for as long as it may be used") }

// A stale batch was never committed, and now can't be, since that would undo the one that was.
pub type Status = draft | stale | latest | superseded

pub fn State.status(self, id: Str, batch: Batch) -> Status {
  if batch.committed is none {
    if batch.base == @latest { :draft } else { :stale }
  } else {
    if @latest == id { :latest } else { :superseded }
  }
}

// Returns the catalog of a batch that can still be committed.
pub fn State.open_catalog(self, id: Str) -> Frozen<Catalog> {
  if @status(id, error.found(@batches.get(id))) is :stale | :superseded {
    fail error.conflict("Another batch has been committed since.", code: "out_of_date")
  }

  @catalog_of(id)
}

// Returns none if the restaurant has no menu yet.
pub fn State.shown_catalog(self, restaurant: Str) -> Frozen<Catalog>? {
  @catalog_of(try @live.get(restaurant))
}

fn State.catalog_of(self, batch: Str) -> Frozen<Catalog> {
  @catalogs.get(batch) else lost_catalog()
}
