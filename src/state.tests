// These tests break each rule in `State.rules` on purpose. The routes never do, so nothing else
// would notice if a rule were weakened or removed.
import ./samples

fn is_allowed(before: State, role: Role, make_edit: fn(edit State)) -> Bool {
  var after = copy before, tx = saved_state.fake_tx("ann", Moment.epoch(), role: role.rank)
  make_edit(edit after)
  saved_state.run_rules(before, after, edit tx)
  tx.broken_rule is none
}

fn add_restaurants(edit state: State, count: Int) {
  for number in 0..count { state.put_restaurant("r{number}", restaurant([])) }
}

test "only a manager changes a restaurant" {
  expect is_allowed(State {}, :manager, state => add_restaurants(edit state, 1))
  expect not is_allowed(State {}, :editor, state => add_restaurants(edit state, 1))
}

test "there are at most 5,000 restaurants" {
  expect is_allowed(State {}, :manager, state => add_restaurants(edit state, 5_000))
  expect not is_allowed(State {}, :manager, state => add_restaurants(edit state, 5_001))
}

fn add_draft(edit state: State) {
  uploaded = Stamp { by: "ann", at: Moment.epoch() }
  state.batches.put("b", Batch { title: "B", base: none, uploaded })
  state.catalogs.put("b", Frozen.of(Catalog {}))
}

test "a viewer can't change a batch" {
  expect is_allowed(State {}, :editor, state => add_draft(edit state))
  expect not is_allowed(State {}, :viewer, state => add_draft(edit state))
}

test "a batch's catalog never changes" {
  var before = State {}
  add_draft(edit before)
  other = Frozen.of(samples.catalog_after([]))
  expect not is_allowed(before, :owner, state => state.catalogs.put("b", other))
  before.catalogs.remove("b")
  expect not is_allowed(before, :owner, state => state.catalogs.put("b", other))
}

// Restaurant r0 has no menu yet, and "b" is the latest batch.
fn before_first_menu() -> State {
  var state = State { latest: "b" }
  add_restaurants(edit state, 1)
  add_draft(edit state)
  state
}

test "only a manager changes a menu, and only to the latest batch" {
  before = before_first_menu()
  expect is_allowed(before, :manager, state => state.live.put("r0", "b"))
  expect not is_allowed(before, :editor, state => state.live.put("r0", "b"))
  expect not is_allowed(before, :editor, state => state.latest = none)
  expect not is_allowed(before, :manager, state => state.live.put("r0", "a"))
  expect not is_allowed(before, :manager, state => state.live.put("r1", "b"))
}

test "a restaurant keeps its menu, even if there's no latest batch" {
  var before = State { ..before_first_menu(), latest: none }
  before.live.put("r0", "b")
  expect not is_allowed(before, :owner, state => state.live.remove("r0"))
}

// Each batch is named after its status.
fn with_history() -> State {
  var state = State { latest: "latest" }
  stamp = Stamp { by: "ann", at: Moment.epoch() }
  first = Batch { title: "B", base: none, uploaded: stamp }
  state.batches.put("superseded", Batch { ..first, committed: stamp })
  state.batches.put("stale", first)
  state.batches.put("latest", Batch { ..first, base: "superseded", committed: stamp })
  state.batches.put("draft", Batch { ..first, base: "latest" })
  state
}

test "only a draft becomes the latest batch, and only by a manager" {
  id = each("draft", "stale", "superseded", "unknown")
  expect is_allowed(with_history(), :manager, state => state.latest = id) == (id == "draft")
  expect not is_allowed(with_history(), :editor, state => state.latest = id)
  expect not is_allowed(with_history(), :manager, state => state.latest = none)
}

test "a batch keeps its base, and a committed one is final" {
  before = with_history()
  expect is_allowed(before, :owner, state => state.batches.remove("stale"))
  expect not is_allowed(before, :owner, state => state.batches.remove("superseded"))
  expect not is_allowed(before, :owner, state => {
    _ = state.batches.update("stale", batch => { batch.base = "latest" })
  })

  expect not is_allowed(before, :owner, state => {
    _ = state.batches.update("superseded", batch => { batch.committed = none })
  })
}

fn restaurant(excluded: List<Id>) -> Restaurant {
  Restaurant { name: "R", setup: Frozen.of(Setup { equipment: ["fryer", "grill"], excluded }) }
}

fn upload_json(edit state: State, edit tx: Tx, text: Str) -> Text {
  state.upload(edit tx, "B", json.decode<List<Change>>(text), [])
}

test "a commit goes by the setups as they are when it's saved" {
  var state = State {}, tx = saved_state.fake_tx("ann", Moment.epoch())
  (sound, broken) = (restaurant([]), restaurant(["bbq", "mustard"]))
  for (id, row) in [("breaks", sound), ("closes", sound), ("mends", broken)] {
    state.put_restaurant(id, row)
  }

  prepared = state.prepare(upload_json(edit state, edit tx, samples.opening_changes))
  for (id, row) in [("breaks", broken), ("mends", sound), ("opens", sound)] {
    state.put_restaurant(id, row)
  }

  state.remove_restaurant("closes")
  held = Held { restaurant: "breaks", problem_count: 1 }
  expect state.commit(tx, prepared) == Outcome { committed: ["mends", "opens"], held: [held] }
  expect state.live.all().keys() == ["mends", "opens"]
}

test "whether a restaurant has anything to sell goes by its setup when the commit is saved" {
  var state = State {}, tx = saved_state.fake_tx("ann", Moment.epoch())
  (selling, empty) = (restaurant([]), restaurant(["meal", "fries"]))
  (early, late) = each((selling, empty), (empty, selling))
  state.put_restaurant("broken", restaurant(["bbq", "mustard"]))
  state.put_restaurant("main", early)
  prepared = state.prepare(upload_json(edit state, edit tx, samples.opening_changes))
  state.put_restaurant("main", late)
  if late == selling {
    expect state.commit(tx, prepared).committed == ["main"]
  } else {
    expect state.commit(tx, prepared) fails error.Error { code: "none_pass", .. }
  }
}

test "a commit is ready with 20 restaurants left to check, and catches up with any more" {
  var state = State {}, tx = saved_state.fake_tx("ann", Moment.epoch())
  state.put_restaurant("main", restaurant([]))
  prepared = state.prepare(upload_json(edit state, edit tx, samples.opening_changes))
  add_restaurants(edit state, 20)
  expect state.is_ready(prepared)
  state.put_restaurant("main", restaurant(["bbq", "mustard"]))
  expect not state.is_ready(prepared)

  caught_up = state.catch_up(prepared)
  expect state.is_ready(caught_up)
  outcome = state.commit(tx, caught_up)
  expect outcome.committed.size == 20 and outcome.held.map(it => it.restaurant) == ["main"]
}

test "a batch that's overtaken while it's being checked isn't committed" {
  var state = State {}, tx = saved_state.fake_tx("ann", Moment.epoch())
  state.put_restaurant("main", restaurant([]))
  slow = state.prepare(upload_json(edit state, edit tx, "[]"))
  quick = state.prepare(upload_json(edit state, edit tx, "[]"))
  _ = state.commit(tx, quick)
  expect state.commit(tx, slow) fails error.Error { status: 409, .. }
}

test "a catalog is kept only while it's shown or can be committed" {
  var state = State {}, tx = saved_state.fake_tx("ann", Moment.epoch())
  state.put_restaurant("main", restaurant([]))
  state.put_restaurant("airport", restaurant(["bbq"]))
  var ids = List<Text>()
  for text in [samples.opening_changes, `[{"op":"remove_item","id":"mustard"}]`, "[]"] {
    _ = upload_json(edit state, edit tx, "[]")
    id = upload_json(edit state, edit tx, text)
    _ = state.commit(tx, state.prepare(id))
    ids.push(id)
  }

  expect Set.of(state.catalogs.all().keys()) == Set.of([ids[0], ids[2]])
}
