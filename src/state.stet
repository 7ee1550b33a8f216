// The stored data, and the rules that every change to it follows.
import error
import json { Json }
import server/saved_state { Tx }
import server/store
import ./access { Role }
import ./catalog { Catalog }
import ./changes { Change }
import ./menu
import ./names { Id, Name }
import ./plan { Plan }
import ./problems { Problem }
import ./rollout { Rollout, count_problems }
import ./setup { Setup }

pub const max_restaurants = 5_000
pub const max_drafts = 50

pub data Restaurant { name: Name, setup: Frozen<Setup> }

// Who did something, by their account's id, and when.
pub data Stamp { by: Text, at: Moment }

// `base` is the batch that was the latest when this one was uploaded.
pub data Batch { title: Name, base: Text?, uploaded: Stamp, committed: Stamp? = none }

pub type State {
  pub readonly restaurants: store.Table<Text, Restaurant> = store.Table(),
  pub readonly batches: store.Table<Text, Batch> = store.Table(),

  // By batch, the whole catalog as it is once that batch is applied.
  catalogs: store.Table<Text, Frozen<Catalog>> = store.Table(),

  // By restaurant, the batch whose catalog its kiosks show. It has no row until it first passes.
  pub readonly live: store.Table<Text, Text> = store.Table(),

  // The last batch to be committed anywhere. New batches build on it.
  pub readonly latest: Text? = none,
}

pub State is store.Tables

pub const database = saved_state.Database<State>.new()

pub State is saved_state.Stored {
  keeps_members = true

  fn rules(before: State, after: State, edit tx: Tx) {
    // A new table won't compile until it's listed here.
    State { restaurants, batches, catalogs, live, latest } = after

    is_manager = tx.role >= Role.manager.rank
    by_manager = restaurants.all_changes(before.restaurants, (_, _, _) => is_manager)
      and live.all_changes(before.live, (_, _, _) => is_manager)
      and (is_manager or latest == before.latest)
    tx.guard_rule("only a manager changes what a restaurant shows", by_manager)

    moves_to_latest = live.all_changes(before.live, (id, _, batch) => {
      if restaurants.has(id) { batch == latest } else { batch is none }
    })

    tx.guard_rule("a restaurant only ever moves to the latest batch", moves_to_latest)

    is_editor = tx.role >= Role.editor.rank
    by_editor = batches.all_changes(before.batches, (_, _, _) => is_editor)
    tx.guard_rule("a viewer can't change a batch", by_editor)

    is_fixed = catalogs.all_changes(before.catalogs, (_, was, now) => was is none or now is none)
    tx.guard_rule("a batch's catalog never changes", is_fixed)

    tx.guard_rule(
      "there are at most 5,000 restaurants",
      restaurants.size() <= max_restaurants,
      message: "There can be at most 5,000 restaurants.",
    )
  }
}

// The first 100 problems that a restaurant's committed menu would have with a new setup.
pub data WouldBreak { problems: List<Problem> }

pub fn State.put_restaurant(edit self, id: Id, take restaurant: Restaurant) {
  // A new setup is only saved if the committed menu passes with it.
  claim if succeeds and (old @live).row(id) is some(batch) {
    count_problems((old self).plan_of(batch), (old restaurant).setup.value) == 0
  }

  if @live.get(id) is some(batch) {
    plan = @plan_of(batch)
    inspection = menu.inspect(plan, restaurant.setup.value)
    if inspection.found.count() > 0 {
      fail WouldBreak { problems: problems.list(inspection, 0, 100) }
    }
  }

  @restaurants.put(id, restaurant)
}

pub fn State.remove_restaurant(edit self, id: Id) {
  if not @restaurants.has(id) { fail error.not_found() }
  @restaurants.remove(id)
  @live.remove(id)
}

pub fn State.plan_of(self, batch: Str) -> Plan { Plan.of_saved(@catalog_of(batch)) }

// A stale batch was never committed, and now can't be, since that would undo the one that was.
pub type Status = draft | stale | latest | superseded

pub fn State.status(self, id: Str, batch: Batch) -> Status {
  if batch.committed is none {
    if batch.base == @latest { :draft } else { :stale }
  } else {
    if @latest == id { :latest } else { :superseded }
  }
}

// Returns the catalog of a batch that can still be committed.
pub fn State.open_catalog(self, id: Str) -> Frozen<Catalog> {
  if @status(id, error.found(@batches.get(id))) is :stale | :superseded {
    fail error.conflict("Another batch has been committed since.", code: "out_of_date")
  }

  @catalog_of(id)
}

fn State.catalog_of(self, batch: Str) -> Frozen<Catalog> {
  @catalogs.get(batch) else panic("a catalog is kept for as long as it may be used")
}

// Saves a draft, and returns its id. Fails with a Rejection if the changes can't be made.
pub fn State.upload(edit self, edit tx: Tx, title: Name, edits: [Change]) -> Text {
  if @drafts().size >= max_drafts {
    fail error.conflict("There can be at most {max_drafts} drafts.", code: "too_many_drafts")
  }

  base = if @latest is some(id) { @catalog_of(id) } else { Frozen.of(Catalog {}) }
  plan = Plan.of(Frozen.of(changes.apply(base.value, edits)))
  id = tx.new_id()
  @batches.insert(id, Batch {
    title,
    base: @latest,
    uploaded: Stamp { by: tx.user_id, at: tx.now },
  })

  @catalogs.insert(id, plan.catalog)
  id
}

fn State.drafts(self) -> List<Text> {
  @catalogs.all().keys().filter(id => @batches.get(id) is some(batch) and batch.committed is none)
}

pub fn State.discard(edit self, id: Str) {
  if error.found(@batches.get(id)).committed is not none {
    fail error.conflict("A committed batch can't be discarded.", code: "committed")
  }

  @batches.remove(id)
  @catalogs.remove(id)
}

// The slow half of a commit, which only reads.
pub fn State.prepare(self, batch: Str) -> Rollout {
  var prepared = Rollout(batch, Plan.of_saved(@open_catalog(batch)))
  for row in @restaurants.all() { prepared.check_early(row.key(), row.value().setup) }
  prepared
}

pub data Held { restaurant: Text, problem_count: Int }
pub data Outcome is Json { committed: List<Text> = [], held: List<Held> = [] }

// The latest batch can be committed again, for restaurants that are new or have been put right.
pub fn State.commit(edit self, tx: Tx, prepared: Rollout) -> Outcome {
  // Each restaurant that passes gets the batch, and every other keeps the one that it had.
  claim if succeeds {
    every id: Text {
      has_its_due(@live, old @live, old @restaurants, prepared, id)
    }
  }

  _ = @open_catalog(prepared.batch)
  outcome = move_those_that_pass(edit @live, @restaurants, prepared)

  // Later batches would otherwise build on a catalog that works nowhere.
  if outcome.committed.is_empty() {
    fail error.conflict("No restaurant passes with this batch.", code: "none_pass")
  }

  if @latest != prepared.batch {
    @latest = prepared.batch
    stamp = Stamp { by: tx.user_id, at: tx.now }
    _ = @batches.update(prepared.batch, batch => { batch.committed = stamp })
  }

  @remove_unused_catalogs()
  outcome
}

spec fn has_its_due(
  live: store.Table<Text, Text>,
  previous: store.Table<Text, Text>,
  restaurants: store.Table<Text, Restaurant>,
  prepared: Rollout,
  id: Text,
) -> Bool {
  if restaurants.row(id) is some(restaurant)
      and count_problems(prepared.plan.value, restaurant.setup.value) == 0 {
    live.row(id) == prepared.batch
  } else {
    live.row(id) == previous.row(id)
  }
}

fn move_those_that_pass(
  edit live: store.Table<Text, Text>,
  restaurants: store.Table<Text, Restaurant>,
  prepared: Rollout,
) -> Outcome {
  claim every id: Text { has_its_due(live, old live, restaurants, prepared, id) }

  var outcome = Outcome {}
  ids = restaurants.all().keys()
  for done, id in ids {
    invariant every other: Text {
      has_its_due(live, old live, restaurants, prepared, other)
        or (live.row(other) == (old live).row(other) and ids[done..].has(other))
    }

    restaurant = restaurants.get(id) else panic("that's one of its keys")
    problem_count = prepared.problem_count(id, restaurant.setup)
    if problem_count == 0 {
      live.put(id, prepared.batch)
      outcome.committed.push(id)
    } else {
      outcome.held.push(Held { restaurant: id, problem_count })
    }
  }

  outcome
}

fn State.remove_unused_catalogs(edit self) {
  shown = Set.of(@live.all().values())
  for id in @catalogs.all().keys() {
    batch = @batches.get(id) else panic("a catalog is removed with its batch")
    if @status(id, batch) is :stale | :superseded and not shown.has(id) { @catalogs.remove(id) }
  }
}
