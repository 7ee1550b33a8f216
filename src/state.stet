// The stored data, and the rules that every change to it follows.
import error
import json { Json }
import server/saved_state { Tx }
import server/store
import ./access { Role }
import ./catalog { Catalog }
import ./changes { Change }
import ./equal_catalogs
import ./equipment { UnknownEquipment }
import ./kiosk
import ./menu { Menu }
import ./names { Id, Name }
import ./plan { Plan }
import ./problems { Problem }
import ./rollout { Rollout, Verdict }
import ./setup { Setup }

pub const max_restaurants = 5_000
pub const max_drafts = 50

// How many restaurants a commit may check while other writers wait. Each can take 20 ms, or twice
// that with a markup.
const max_late_checks = 20

pub data Restaurant { name: Name, setup: Frozen<Setup> }

// Who did something, by their account's id, and when.
pub data Stamp { by: Text, at: Moment }

// `base` is the batch that was the latest when this one was uploaded.
pub data Batch { title: Name, base: Text?, uploaded: Stamp, committed: Stamp? = none }

pub type State {
  pub readonly restaurants: store.Table<Text, Restaurant> = store.Table(),
  pub readonly batches: store.Table<Text, Batch> = store.Table(),

  // By batch, the whole catalog as it is once that batch is applied.
  catalogs: store.Table<Text, Frozen<Catalog>> = store.Table(),

  // By restaurant, the batch whose catalog its kiosks show. It has no row until it first passes.
  pub readonly live: store.Table<Text, Text> = store.Table(),

  // The last batch to be committed anywhere. New batches build on it.
  pub readonly latest: Text? = none,
}

pub State is store.Tables

pub const database = saved_state.Database<State>.new()

pub State is saved_state.Stored {
  keeps_members = true

  fn rules(before: State, after: State, edit tx: Tx) {
    // A new table won't compile until it's listed here.
    State { restaurants, batches, catalogs, live, latest } = after

    is_manager = tx.role >= Role.manager.rank
    by_manager = restaurants.all_changes(before.restaurants, (_, _, _) => is_manager)
      and live.all_changes(before.live, (_, _, _) => is_manager)
      and (is_manager or latest == before.latest)
    kept_by_manager = tx.keeps_rule("only a manager changes what a restaurant shows", by_manager)
    proved require kept_by_manager

    moves_to_latest = live.all_changes(before.live, (id, _, batch) => {
      if restaurants.has(id) { batch is not none and batch == latest } else { batch is none }
    })

    kept_moves_to_latest =
      tx.keeps_rule("a restaurant only ever moves to the latest batch", moves_to_latest)
    proved require kept_moves_to_latest

    moves_on = latest == before.latest
      or (latest is some(id)
        and before.batches.get(id) is some(batch)
        and before.status(id, batch) is :draft)
    kept_moves_on = tx.keeps_rule("only a draft becomes the latest batch", moves_on)
    proved require kept_moves_on

    keeps_history = batches.all_changes(before.batches, (_, was, now) => {
      was is none or (was?.committed is none and (now is none or now?.base == was?.base))
    })

    kept_history =
      tx.keeps_rule("a batch keeps its base, and a committed one is final", keeps_history)
    proved require kept_history

    is_editor = tx.role >= Role.editor.rank
    by_editor = batches.all_changes(before.batches, (_, _, _) => is_editor)
    kept_by_editor = tx.keeps_rule("a viewer can't change a batch", by_editor)
    proved require kept_by_editor

    is_fixed = catalogs.all_changes(before.catalogs, (id, was, now) => {
      now is none or (was is none and not before.batches.has(id))
    })

    kept_is_fixed = tx.keeps_rule("a batch's catalog never changes", is_fixed)
    proved require kept_is_fixed

    tx.guard_rule(
      "there are at most 5,000 restaurants",
      restaurants.size() <= max_restaurants,
      message: "There can be at most 5,000 restaurants.",
    )

    // Checking every menu would take a minute, so these are proved of each route and never run.
    if not tx.skips_proof {
      proved require if before.is_valid() { after.is_valid() }

      // A draft that holds a restaurant back gives another something to sell.
      proved require if latest != before.latest and after.holds_any_back() { after.sells_latest() }
    }
  }
}

// What's always true of the saved data.
spec fn State.is_valid(self) -> Bool { @has_sound_menus() and @has_sound_history() }

// Each committed menu belongs to a restaurant, its catalog is still stored, and the two pass.
spec fn State.has_sound_menus(self) -> Bool {
  every id: Text {
    if @live.row(id) is some(batch) { @is_due(id, batch) and @is_committed(batch) }
  }
}

// Batches only build on committed ones, and a catalog is stored for each that's still open.
spec fn State.has_sound_history(self) -> Bool {
  (if @latest is some(id) { @is_committed(id) })
    and (every id: Text {
      if @batches.row(id)?.base is some(base) { @is_committed(base) }
    })
    and (every id: Text {
      if @is_open(id) { @catalogs.row(id) is not none }
    })
    and every id: Text {
      if @catalogs.row(id) is not none { @batches.row(id) is not none }
    }
}

spec fn State.is_committed(self, id: Text) -> Bool { @batches.row(id)?.committed is not none }

spec fn State.holds_any_back(self) -> Bool {
  any id: Text {
    @restaurants.row(id) is not none and @live.row(id) != @latest
  }
}

// Some restaurant shows the latest batch, and has something to sell.
spec fn State.sells_latest(self) -> Bool {
  @latest is some(batch) and any id: Text { @live.row(id) == batch and @would_sell(id, batch) }
}

spec fn State.would_sell(self, id: Text, batch: Text) -> Bool {
  @restaurants.row(id) is some(restaurant)
    and @catalogs.row(batch) is some(stored)
    and kiosk.sells_anything(stored.value, restaurant.setup.value)
}

pub proof fn new_state_is_valid() { claim State {}.is_valid() }

// The catalog that's stored for the batch passes with the restaurant's setup.
spec fn State.passes_with(self, batch: Text, restaurant: Restaurant) -> Bool {
  @catalogs.row(batch) is some(stored) and kiosk.passes(stored.value, restaurant.setup.value)
}

// The first 100 problems that a restaurant's committed menu would have with a new setup.
pub data WouldBreak { problems: List<Problem> }

pub fn State.put_restaurant(edit self, id: Id, take restaurant: Restaurant) {
  // A new setup is saved if the committed menu passes with it, and otherwise nothing changes.
  claim succeeds
    == ((old @live).row(id) is not some(batch) or (old self).passes_with(batch, old restaurant))
  claim if succeeds { @restaurants.row(id) == old restaurant } else { identical(self, old self) }
  claim identical(self, State { ..old self, restaurants: @restaurants })
    and @restaurants.differs_only_at(old @restaurants, id)

  if @live.get(id) is some(batch) {
    plan = @plan_of(batch)
    inspection = menu.inspect(plan, restaurant.setup.value)
    if inspection.found.count() > 0 {
      fail WouldBreak { problems: problems.list(inspection, 0, 100) }
    }
  }

  @restaurants.put(id, restaurant)
}

pub fn State.remove_restaurant(edit self, id: Id) {
  if not @restaurants.has(id) { fail error.not_found() }
  @restaurants.remove(id)
  @live.remove(id)
}

pub data Served is Json { batch: Text, menu: Menu }

// Returns what a restaurant's kiosks show.
pub fn State.menu_of(self, id: Id) -> Served {
  claim succeeds == (@restaurants.row(id) is not none and @live.row(id) is not none)
  claim if succeeds {
    @live.row(id) == result.batch
      and @catalogs.row(result.batch) is some(stored)
      and @restaurants.row(id) is some(restaurant)
      and result.menu.is_of(stored.value, restaurant.setup.value)
      and result.menu.is_whole()
  }

  claim if @is_valid() { broken_menu never called and lost_catalog never called }

  restaurant = error.found(@restaurants.get(id))
  batch = @live.get(id) else fail error.not_found("It has no committed menu yet.")
  plan = @plan_of(batch)
  Served { batch, menu: menu.inspect(plan, restaurant.setup.value).menu() else broken_menu() }
}

fn broken_menu() -> never {
  panic("a restaurant's setup and its committed catalog always pass together")
}

fn lost_catalog() -> never { panic("a catalog is kept for as long as it may be used") }

fn State.plan_of(self, batch: Str) -> Plan { Plan.of_saved(@catalog_of(batch)) }

// A stale batch was never committed, and now can't be, since that would undo the one that was.
pub type Status = draft | stale | latest | superseded

pub fn State.status(self, id: Str, batch: Batch) -> Status {
  if batch.committed is none {
    if batch.base == @latest { :draft } else { :stale }
  } else {
    if @latest == id { :latest } else { :superseded }
  }
}

// The batch is a draft that builds on the latest one, or is the latest itself.
spec fn State.is_open(self, id: Text) -> Bool {
  @batches.row(id) is some(batch)
    and if batch.committed is none { batch.base == @latest } else { @latest == id }
}

// Returns the catalog of a batch that can still be committed.
pub fn State.open_catalog(self, id: Str) -> Frozen<Catalog> {
  if @status(id, error.found(@batches.get(id))) is :stale | :superseded {
    fail error.conflict("Another batch has been committed since.", code: "out_of_date")
  }

  @catalog_of(id)
}

// Returns none if the restaurant has no menu yet.
pub fn State.shown_catalog(self, restaurant: Str) -> Frozen<Catalog>? {
  @catalog_of(try @live.get(restaurant))
}

fn State.catalog_of(self, batch: Str) -> Frozen<Catalog> {
  @catalogs.get(batch) else lost_catalog()
}

spec fn State.is_installed(self, kind: Id) -> Bool {
  any id: Text {
    @restaurants.row(id) is some(it) and it.setup.equipment.has(kind)
  }
}

// Equipment is known to a new batch if a restaurant has it, the catalog that the batch builds on
// needs it, or the batch declares it.
spec fn State.knows(self, declared: [Id], kind: Id) -> Bool {
  @is_installed(kind)
    or (@latest is some(id)
      and @catalogs.row(id) is some(base)
      and equipment.is_needed(base.value, kind))
    or declared.has(kind)
}

// Saves a draft, and returns its id. Fails with a Rejection if the changes can't be made, and
// otherwise with UnknownEquipment if an item would need a kind that isn't known to the batch.
pub fn State.upload(edit self, edit tx: Tx, title: Name, edits: [Change], declared: [Id]) -> Text {
  spec before = old self

  // A draft needs only equipment that was known to it.
  claim if succeeds {
    @catalogs.row(result) is some(saved) and every kind: Id {
      if equipment.is_needed(saved.value, kind) { before.knows(declared, kind) }
    }
  }

  // A batch is only refused for equipment that it would need, and that isn't known to it.
  claim if fails UnknownEquipment { needs } {
    any changes.apply(_, _) returned next {
      every need in needs {
        equipment.is_needed(next, need.equipment) and not before.knows(declared, need.equipment)
      }
    }
  }

  // A refusal saves nothing, and a declaration gives no restaurant anything.
  claim if fails { identical(self, before) } else { identical(@restaurants, before.restaurants) }

  if @drafts().size >= max_drafts {
    fail error.conflict("There can be at most {max_drafts} drafts.", code: "too_many_drafts")
  }

  base = if @latest is some(id) { @catalog_of(id) } else { Frozen.of(Catalog {}) }
  plan = Plan.of(Frozen.of(changes.apply(base.value, edits)))

  var unknown = equipment.new_needs(base.value, plan.catalog.value)
  equipment.remove_kinds(edit unknown, declared)
  @remove_installed(edit unknown)
  if not unknown.is_empty() { fail UnknownEquipment(unknown) }

  id = tx.new_id()
  @batches.insert(id, Batch {
    title,
    base: @latest,
    uploaded: Stamp { by: tx.user_id, at: tx.now },
  })

  @catalogs.insert(id, plan.catalog)
  id
}

// Removes each kind of equipment that some restaurant has.
fn State.remove_installed(self, edit needs: Map<Id, Id>) {
  claim every kind: Id {
    needs.has(kind) == ((old needs).has(kind) and not @is_installed(kind))
  }

  rows = @restaurants.all().values()
  for done, restaurant in rows {
    invariant every kind: Id {
      needs.has(kind)
        == ((old needs).has(kind) and every i in 0..done { not rows[i].setup.equipment.has(kind) })
    }

    equipment.remove_kinds(edit needs, restaurant.setup.equipment)
  }
}

fn State.drafts(self) -> List<Text> {
  @catalogs.all().keys().filter(id => @batches.get(id) is some(batch) and batch.committed is none)
}

pub fn State.discard(edit self, id: Str) {
  if error.found(@batches.get(id)).committed is not none {
    fail error.conflict("A committed batch can't be discarded.", code: "committed")
  }

  @batches.remove(id)
  @catalogs.remove(id)
}

// The slow half of a commit, which only reads.
pub fn State.prepare(self, batch: Str) -> Rollout {
  claim if succeeds {
    result.batch == batch
      and @catalogs.row(batch) is some(stored)
      and identical(result.plan.catalog, stored)
  }

  @catch_up(Rollout(batch, Plan.of_saved(@open_catalog(batch))))
}

// Checks each restaurant that hasn't been checked with the setup that it has now.
pub fn State.catch_up(self, take prepared: Rollout) -> Rollout {
  claim result.batch == (old prepared).batch and identical(result.plan, (old prepared).plan)

  for row in @restaurants.all() { prepared.check_early(row.key(), row.value().setup) }
  prepared
}

// So few restaurants are new or changed since they were checked that a change can check the rest.
pub fn State.is_ready(self, prepared: Rollout) -> Bool {
  late_count =
    @restaurants.all().to_list().count(((id, it)) => not prepared.has_checked(id, it.setup))
  late_count <= max_late_checks
}

pub data Held { restaurant: Text, problem_count: Int }
pub data Outcome is Json { committed: List<Text> = [], held: List<Held> = [] }

spec fn Outcome.holds(self, id: Text) -> Bool {
  any held in @held { held.restaurant == id }
}

spec fn State.is_due(self, id: Text, batch: Text) -> Bool {
  @restaurants.row(id) is some(restaurant) and @passes_with(batch, restaurant)
}

spec fn State.passes_everywhere(self, batch: Text) -> Bool {
  every id: Text { @restaurants.row(id) is none or @is_due(id, batch) }
}

spec fn State.would_sell_somewhere(self, batch: Text) -> Bool {
  any id: Text { @is_due(id, batch) and @would_sell(id, batch) }
}

// The latest batch can be committed again, for restaurants that are new or have been put right.
pub fn State.commit(edit self, tx: Tx, prepared: Rollout) -> Outcome {
  proved require @is_ready(prepared)
  spec before = old self

  // It's only refused if the batch is out of date, passes nowhere, or is a draft that fails
  // somewhere and gives no restaurant anything to sell.
  claim succeeds
    == (before.is_open(prepared.batch)
      and (any id: Text { before.is_due(id, prepared.batch) })
      and (before.latest == prepared.batch
        or before.passes_everywhere(prepared.batch)
        or before.would_sell_somewhere(prepared.batch)))

  // Each restaurant that passes with the stored catalog gets the batch, and every other keeps the
  // one that it had. The outcome says which are which.
  claim if succeeds {
    every id: Text {
      if before.is_due(id, prepared.batch) {
        @live.row(id) == prepared.batch and result.committed.has(id) and not result.holds(id)
      } else {
        @live.row(id) == before.live.row(id)
          and not result.committed.has(id)
          and result.holds(id) == (@restaurants.row(id) is not none)
      }
    }
  }

  claim identical(@restaurants, before.restaurants)
  claim if succeeds and before.is_valid() { @is_valid() }

  stored = @open_catalog(prepared.batch)
  if stored != prepared.plan.catalog { panic("a batch's catalog never changes once it's checked") }
  proof equal_catalogs.pass_alike(stored.value, prepared.plan.catalog.value)

  (outcome, any_sells) = move_those_that_pass(edit @live, @restaurants, prepared)

  // Later batches would otherwise build on a catalog that works nowhere.
  if outcome.committed.is_empty() {
    fail error.conflict("No restaurant passes with this batch.", code: "none_pass")
  }

  if @latest != prepared.batch {
    // An empty menu passes however broken the catalog is.
    if not any_sells and not outcome.held.is_empty() {
      prove outcome.holds(outcome.held[0].restaurant)
      fail error.conflict(
        "No restaurant that passes with this batch would have anything to sell on its front page.",
        code: "none_pass",
      )
    }

    @latest = prepared.batch
    stamp = Stamp { by: tx.user_id, at: tx.now }
    _ = @batches.update(prepared.batch, batch => { batch.committed = stamp })
  }

  @remove_unused_catalogs()
  outcome
}

spec fn passes(restaurants: store.Table<Text, Restaurant>, prepared: Rollout, id: Text) -> Bool {
  restaurants.row(id) is some(restaurant)
    and kiosk.passes(prepared.plan.catalog.value, restaurant.setup.value)
}

spec fn sells(restaurants: store.Table<Text, Restaurant>, prepared: Rollout, id: Text) -> Bool {
  restaurants.row(id) is some(restaurant)
    and kiosk.sells_anything(prepared.plan.catalog.value, restaurant.setup.value)
}

// Also returns whether any of them has something to sell.
fn move_those_that_pass(
  edit live: store.Table<Text, Text>,
  restaurants: store.Table<Text, Restaurant>,
  prepared: Rollout,
) -> (Outcome, Bool) {
  claim every id: Text {
    result.0.committed.has(id) == passes(restaurants, prepared, id)
      and result.0.holds(id)
        == (restaurants.row(id) is not none and not passes(restaurants, prepared, id))
      and live.row(id)
        == if result.0.committed.has(id) { some(prepared.batch) } else { (old live).row(id) }
  }

  claim result.1 == any id in result.0.committed { sells(restaurants, prepared, id) }

  var outcome = Outcome {}, any_sells = false
  ids = restaurants.all().keys()
  for done, id in ids {
    invariant every other: Text {
      outcome.committed.has(other)
        == (ids[..done].has(other) and passes(restaurants, prepared, other))
    }

    invariant every other: Text {
      outcome.holds(other) == (ids[..done].has(other) and not passes(restaurants, prepared, other))
    }

    invariant every other: Text {
      live.row(other)
        == if outcome.committed.has(other) { some(prepared.batch) } else { (old live).row(other) }
    }

    restaurant = restaurants.get(id) else panic("that's one of its keys")
    Verdict { problem_count, sells_anything } = prepared.verdict(id, restaurant.setup)
    if problem_count == 0 {
      live.put(id, prepared.batch)
      outcome.committed.push(id)
      if sells_anything { any_sells = true }
    } else {
      outcome.held.push(Held { restaurant: id, problem_count })
    }
  }

  (outcome, any_sells)
}

fn State.remove_unused_catalogs(edit self) {
  claim identical(self, State { ..old self, catalogs: @catalogs })
  claim @keeps_used_catalogs(old self)

  shown = Set.of(@live.all().values())
  for id in @catalogs.all().keys() {
    batch = @batches.get(id) else panic("a catalog is removed with its batch")
    if @status(id, batch) is :stale | :superseded and not shown.has(id) { @catalogs.remove(id) }
  }
}

spec fn State.keeps_used_catalogs(self, before: State) -> Bool {
  every id: Text {
    identical(@catalogs.row(id), before.catalogs.row(id))
      or (@catalogs.row(id) is none
        and not before.is_open(id)
        and every restaurant: Text { before.live.row(restaurant) != id })
  }
}
