// Committing a batch, which checks the restaurants first and then saves in one change.
part of state

// How many restaurants a commit may check while other writers wait. Each can take 20 ms, or twice
// that with a markup.
const max_late_checks = 20

// The slow half of a commit, which only reads.
pub fn State.prepare(self, batch: Str) -> Rollout {
  claim if succeeds {
    result.batch == batch
      and @catalogs.row(batch) is some(stored)
      and identical(result.plan.catalog, stored)
  }

  @catch_up(Rollout(batch, Plan.of_saved(@open_catalog(batch))))
}

// Checks each restaurant that hasn't been checked with the setup that it has now.
pub fn State.catch_up(self, take prepared: Rollout) -> Rollout {
  claim result.batch == (old prepared).batch and identical(result.plan, (old prepared).plan)

  for row in @restaurants.all() { prepared.check_early(row.key(), row.value().setup) }
  prepared
}

// So few restaurants are new or changed since they were checked that a change can check the rest.
pub fn State.is_ready(self, prepared: Rollout) -> Bool {
  late_count =
    @restaurants.all().to_list().count(((id, it)) => not prepared.has_checked(id, it.setup))
  late_count <= max_late_checks
}

pub data Held { restaurant: Text, problem_count: Int }
pub data Outcome is Json { committed: List<Text> = [], held: List<Held> = [] }

// The latest batch can be committed again, for restaurants that are new or have been put right.
pub fn State.commit(edit self, tx: Tx, prepared: Rollout) -> Outcome {
  proved require @is_ready(prepared)
  spec before = old self

  // It's only refused if the batch is out of date, passes nowhere, or is a draft that fails
  // somewhere and gives no restaurant anything to sell.
  claim succeeds
    == (before.is_open(prepared.batch)
      and (any id: Text { before.is_due(id, prepared.batch) })
      and (before.latest == prepared.batch
        or before.passes_everywhere(prepared.batch)
        or before.would_sell_somewhere(prepared.batch)))

  // Each restaurant that passes with the stored catalog gets the batch, and every other keeps the
  // one that it had. The outcome says which are which.
  claim if succeeds {
    every id: Text {
      if before.is_due(id, prepared.batch) {
        @live.row(id) == prepared.batch and result.committed.has(id) and not result.holds(id)
      } else {
        @live.row(id) == before.live.row(id)
          and not result.committed.has(id)
          and result.holds(id) == (@restaurants.row(id) is not none)
      }
    }
  }

  claim identical(@restaurants, before.restaurants)
  claim if succeeds and before.is_valid() { @is_valid() }

  stored = @open_catalog(prepared.batch)
  if stored != prepared.plan.catalog { panic("a batch's catalog never changes once it's checked") }

  tally = @tally(prepared)
  is_draft = @latest != prepared.batch
  refuse_if_works_nowhere(tally, is_draft)

  // Nothing has changed so far, and nothing refuses the commit from here on.
  @move_to(prepared.batch, tally.outcome.committed)
  if is_draft {
    @latest = prepared.batch
    stamp = Stamp { by: tx.user_id, at: tx.now }
    _ = @batches.update(prepared.batch, batch => { batch.committed = stamp })
  }

  @remove_unused_catalogs()
  tally.outcome
}

// What a commit would do. A seller is a restaurant that passes, with an item on its front page.
data Tally { outcome: Outcome, has_seller: Bool }

fn State.tally(self, prepared: Rollout) -> Tally {
  spec batch = prepared.batch
  proved require @catalogs.row(batch) == prepared.plan.catalog
  claim every id: Text {
    result.outcome.committed.has(id) == @is_due(id, batch)
      and result.outcome.holds(id) == (@restaurants.row(id) is not none and not @is_due(id, batch))
  }

  claim result.outcome.held.is_empty() == @passes_everywhere(batch)
  claim result.has_seller == @would_sell_somewhere(batch)

  spec stored = @catalogs.row(batch) else prepared.plan.catalog
  proof equal_catalogs.pass_alike(stored.value, prepared.plan.catalog.value)

  var outcome = Outcome {}, has_seller = false
  ids = @restaurants.all().keys()
  for done, id in ids {
    invariant every other: Text {
      outcome.committed.has(other) == (ids[..done].has(other) and @is_due(other, batch))
    }

    invariant every other: Text {
      outcome.holds(other) == (ids[..done].has(other) and not @is_due(other, batch))
    }

    invariant has_seller == any other in outcome.committed { @would_sell(other, batch) }

    restaurant = @restaurants.get(id) else panic("that's one of its keys")
    Verdict { problem_count, sells_anything } = prepared.verdict(id, restaurant.setup)
    prove (problem_count == 0) == @is_due(id, batch)
    prove sells_anything == @would_sell(id, batch)
    if problem_count == 0 {
      outcome.committed.push(id)
      if sells_anything { has_seller = true }
    } else {
      outcome.held.push(Held { restaurant: id, problem_count })
    }
  }

  prove outcome.held.is_empty() or outcome.holds(outcome.held[0].restaurant)
  Tally { outcome, has_seller }
}

// Later batches would otherwise build on a catalog that works nowhere.
fn refuse_if_works_nowhere(tally: Tally, is_draft: Bool) {
  if tally.outcome.committed.is_empty() {
    fail error.conflict("No restaurant passes with this batch.", code: "none_pass")
  }

  // An empty menu passes however broken the catalog is.
  if is_draft and not tally.has_seller and not tally.outcome.held.is_empty() {
    fail error.conflict(
      "No restaurant that passes with this batch would have anything to sell on its front page.",
      code: "none_pass",
    )
  }
}

fn State.move_to(edit self, batch: Text, ids: [Text]) {
  claim identical(self, State { ..old self, live: @live })
  claim every id: Text {
    @live.row(id) == if ids.has(id) { some(batch) } else { (old @live).row(id) }
  }

  for id in ids { @live.put(id, batch) }
}

fn State.remove_unused_catalogs(edit self) {
  claim identical(self, State { ..old self, catalogs: @catalogs })
  claim @keeps_used_catalogs(old self)

  shown = Set.of(@live.all().values())
  for id in @catalogs.all().keys() {
    batch = @batches.get(id) else panic("a catalog is removed with its batch")
    if @status(id, batch) is :stale | :superseded and not shown.has(id) { @catalogs.remove(id) }
  }
}
