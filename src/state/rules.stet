// The rules that every change to the stored data follows.
part of state

pub const max_restaurants = 5_000

pub State is saved_state.Stored {
  keeps_members = true

  fn rules(before: State, after: State, edit tx: Tx) {
    // A new table won't compile until it's listed here.
    State { restaurants, batches, catalogs, live, latest } = after

    is_manager = tx.role >= Role.manager.rank
    by_manager = restaurants.all_changes(before.restaurants, (_, _, _) => is_manager)
      and live.all_changes(before.live, (_, _, _) => is_manager)
      and (is_manager or latest == before.latest)
    kept_by_manager = tx.keeps_rule("only a manager changes what a restaurant shows", by_manager)
    proved require kept_by_manager

    moves_to_latest = live.all_changes(before.live, (id, _, batch) => {
      if restaurants.has(id) { batch is not none and batch == latest } else { batch is none }
    })

    kept_moves_to_latest =
      tx.keeps_rule("a restaurant only ever moves to the latest batch", moves_to_latest)
    proved require kept_moves_to_latest

    moves_on = latest == before.latest
      or (latest is some(id)
        and before.batches.get(id) is some(batch)
        and before.status(id, batch) is :draft)
    kept_moves_on = tx.keeps_rule("only a draft becomes the latest batch", moves_on)
    proved require kept_moves_on

    keeps_history = batches.all_changes(before.batches, (_, was, now) => {
      was is none or (was?.committed is none and (now is none or now?.base == was?.base))
    })

    kept_history =
      tx.keeps_rule("a batch keeps its base, and a committed one is final", keeps_history)
    proved require kept_history

    is_editor = tx.role >= Role.editor.rank
    by_editor = batches.all_changes(before.batches, (_, _, _) => is_editor)
    kept_by_editor = tx.keeps_rule("a viewer can't change a batch", by_editor)
    proved require kept_by_editor

    is_fixed = catalogs.all_changes(before.catalogs, (id, was, now) => {
      now is none or (was is none and not before.batches.has(id))
    })

    kept_is_fixed = tx.keeps_rule("a batch's catalog never changes", is_fixed)
    proved require kept_is_fixed

    tx.guard_rule(
      "there are at most 5,000 restaurants",
      restaurants.size() <= max_restaurants,
      message: "There can be at most 5,000 restaurants.",
    )

    // Checking every menu would take a minute, so these are proved of each route and never run.
    if not tx.skips_proof {
      proved require if before.is_valid() { after.is_valid() }

      // A draft that holds a restaurant back gives another something to sell.
      proved require if latest != before.latest and after.holds_any_back() { after.sells_latest() }
    }
  }
}
