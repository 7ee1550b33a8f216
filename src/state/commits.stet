// Committing a batch, which checks the restaurants first and then saves in one change.
part of state

// How many restaurants a commit may check while other writers wait. Each can take 20 ms, or twice
// that with a markup.
const max_late_checks = 20

// The slow half of a commit, which only reads.
pub fn State.prepare(self, batch: Str) -> Rollout {
  claim if succeeds {
    result.batch == batch
      and @catalogs.row(batch) is some(stored)
      and identical(result.plan.catalog, stored)
  }

  @catch_up(Rollout(batch, Plan.of_saved(@open_catalog(batch))))
}

// Checks each restaurant that hasn't been checked with the setup that it has now.
pub fn State.catch_up(self, take prepared: Rollout) -> Rollout {
  claim result.batch == (old prepared).batch and identical(result.plan, (old prepared).plan)

  for row in @restaurants.all() { prepared.check_early(row.key(), row.value().setup) }
  prepared
}

// So few restaurants are new or changed since they were checked that a change can check the rest.
pub fn State.is_ready(self, prepared: Rollout) -> Bool {
  late_count =
    @restaurants.all().to_list().count(((id, it)) => not prepared.has_checked(id, it.setup))
  late_count <= max_late_checks
}

pub data Held { restaurant: Text, problem_count: Int }
pub data Outcome is Json { committed: List<Text> = [], held: List<Held> = [] }

// The latest batch can be committed again, for restaurants that are new or have been put right.
pub fn State.commit(edit self, tx: Tx, prepared: Rollout) -> Outcome {
  proved require @is_ready(prepared)
  spec before = old self

  // It's only refused if the batch is out of date, passes nowhere, or is a draft that fails
  // somewhere and gives no restaurant anything to sell.
  claim succeeds
    == (before.is_open(prepared.batch)
      and (any id: Text { before.is_due(id, prepared.batch) })
      and (before.latest == prepared.batch
        or before.passes_everywhere(prepared.batch)
        or before.would_sell_somewhere(prepared.batch)))

  // Each restaurant that passes with the stored catalog gets the batch, and every other keeps the
  // one that it had. The outcome says which are which.
  claim if succeeds {
    every id: Text {
      if before.is_due(id, prepared.batch) {
        @live.row(id) == prepared.batch and result.committed.has(id) and not result.holds(id)
      } else {
        @live.row(id) == before.live.row(id)
          and not result.committed.has(id)
          and result.holds(id) == (@restaurants.row(id) is not none)
      }
    }
  }

  claim identical(@restaurants, before.restaurants)
  claim if succeeds and before.is_valid() { @is_valid() }

  stored = @open_catalog(prepared.batch)
  if stored != prepared.plan.catalog { panic("a batch's catalog never changes once it's checked") }
  proof equal_catalogs.pass_alike(stored.value, prepared.plan.catalog.value)

  (outcome, any_sells) = move_those_that_pass(edit @live, @restaurants, prepared)

  // Later batches would otherwise build on a catalog that works nowhere.
  if outcome.committed.is_empty() {
    fail error.conflict("No restaurant passes with this batch.", code: "none_pass")
  }

  if @latest != prepared.batch {
    // An empty menu passes however broken the catalog is.
    if not any_sells and not outcome.held.is_empty() {
      prove outcome.holds(outcome.held[0].restaurant)
      fail error.conflict(
        "No restaurant that passes with this batch would have anything to sell on its front page.",
        code: "none_pass",
      )
    }

    @latest = prepared.batch
    stamp = Stamp { by: tx.user_id, at: tx.now }
    _ = @batches.update(prepared.batch, batch => { batch.committed = stamp })
  }

  @remove_unused_catalogs()
  outcome
}

// Also returns whether any of them has something to sell.
fn move_those_that_pass(
  edit live: store.Table<Text, Text>,
  restaurants: store.Table<Text, Restaurant>,
  prepared: Rollout,
) -> (Outcome, Bool) {
  claim every id: Text {
    result.0.committed.has(id) == passes(restaurants, prepared, id)
      and result.0.holds(id)
        == (restaurants.row(id) is not none and not passes(restaurants, prepared, id))
      and live.row(id)
        == if result.0.committed.has(id) { some(prepared.batch) } else { (old live).row(id) }
  }

  claim result.1 == any id in result.0.committed { sells(restaurants, prepared, id) }

  var outcome = Outcome {}, any_sells = false
  ids = restaurants.all().keys()
  for done, id in ids {
    invariant every other: Text {
      outcome.committed.has(other)
        == (ids[..done].has(other) and passes(restaurants, prepared, other))
    }

    invariant every other: Text {
      outcome.holds(other) == (ids[..done].has(other) and not passes(restaurants, prepared, other))
    }

    invariant every other: Text {
      live.row(other)
        == if outcome.committed.has(other) { some(prepared.batch) } else { (old live).row(other) }
    }

    restaurant = restaurants.get(id) else panic("that's one of its keys")
    Verdict { problem_count, sells_anything } = prepared.verdict(id, restaurant.setup)
    if problem_count == 0 {
      live.put(id, prepared.batch)
      outcome.committed.push(id)
      if sells_anything { any_sells = true }
    } else {
      outcome.held.push(Held { restaurant: id, problem_count })
    }
  }

  (outcome, any_sells)
}

fn State.remove_unused_catalogs(edit self) {
  claim identical(self, State { ..old self, catalogs: @catalogs })
  claim @keeps_used_catalogs(old self)

  shown = Set.of(@live.all().values())
  for id in @catalogs.all().keys() {
    batch = @batches.get(id) else panic("a catalog is removed with its batch")
    if @status(id, batch) is :stale | :superseded and not shown.has(id) { @catalogs.remove(id) }
  }
}
