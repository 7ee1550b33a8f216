// A whole chain of plain kiosks, written from NOTES.md. It keeps every catalog, gives each
// restaurant its own copy, and changes a batch's status when something happens to it.
import random
import ./catalog { Catalog, Item }
import ./changes { Change }
import ./local { Local }
import ./markup { Percent }
import ./model { Kiosk }
import ./names { Id }
import ./setup { Equipment, Exclusions, Setup }

pub const restaurant_ids: List<Id> = ["airport", "main", "mall"]

// A batch is named by its position among those that were accepted.
pub type Action =
  | upload(changes: List<Change>, new_equipment: List<Id>)
  | discard(Size)
  | commit(Size)
  | set_up(Id, Equipment, Exclusions, Local?, Percent?)
  | close(Id)

pub data PlainBatch { status: Text, catalog: Catalog }
pub data PlainRestaurant { kiosk: Kiosk, batch: Size? }
pub data Chain { batches: List<PlainBatch> = [], restaurants: Map<Id, PlainRestaurant> = Map() }

// What the server should reply. For a commit, that includes each restaurant's count of problems.
pub data Answer {
  status: Int,
  error: Text? = none,
  counts: List<(Id, Int)> = [],
  unknown_equipment: List<(Id, Id)> = [],  // Each kind, and an item that needs it.
}

pub fn Chain.act(edit self, action: Action) -> Answer {
  match action {
    :upload(batch, declared) => {
      base = @batches.first_where(it => it.status == "latest")?.catalog else Catalog {}
      after = model.catalog_after(base, batch)
        else return Answer { status: 422, error: "bad_batch" }
      unknown_equipment = @unknown_equipment(base, declared, after)
      if not unknown_equipment.is_empty() {
        return Answer { status: 422, error: "bad_batch", unknown_equipment }
      }

      @batches.push(PlainBatch { status: "draft", catalog: after })
      Answer { status: 201 }
    }
    :discard(at) => match @batches[at].status {
      "discarded" => Answer { status: 404 }
      "latest" | "superseded" => Answer { status: 409, error: "committed" }
      else => {
        @batches[at].status = "discarded"
        Answer { status: 204 }
      }
    }
    :commit(at) => @commit(at)
    :set_up(id, equipment, excluded, local, percent) => {
      if edit @restaurants.get(id) is some(known) {
        changed = Kiosk(known.kiosk.chain, Setup {
          equipment,
          excluded,
          local: local else known.kiosk.setup.local,
          markup_percent: percent else known.kiosk.setup.markup_percent,
        })

        if not changed.problems().is_empty() {
          return Answer { status: 409, error: "would_break_menu" }
        }

        known.kiosk = changed
        return Answer { status: 200 }
      }

      setup = Setup {
        equipment,
        excluded,
        local: local else Local {},
        markup_percent: percent else 0,
      }

      @restaurants[id] = PlainRestaurant { kiosk: Kiosk(Catalog {}, setup), batch: none }
      Answer { status: 201 }
    }
    :close(id) => Answer { status: if @restaurants.swap_remove(id) is none { 404 } else { 204 } }
  }
}

fn Chain.unknown_equipment(self, base: Catalog, declared: [Id], after: Catalog) -> List<(Id, Id)> {
  var found = List<(Id, Id)>()
  needs = after.items.values().flat_map(item => item.requires.map(kind => (kind, item.id)))
  for (kind, item) in needs.sorted() {
    is_known = @restaurants.any((_, it) => it.kiosk.setup.equipment.has(kind))
      or base.items.any((_, it) => it.requires.has(kind))
      or declared.has(kind)
    if not is_known and not found.any(it => it.0 == kind) { found.push((kind, item)) }
  }

  found.first_items(100)
}

// How many problems each restaurant would have with a batch.
pub fn Chain.counts(self, at: Size) -> List<(Id, Int)> {
  restaurant_ids.filter_map(id => {
    setup = (try @restaurants.get(id)).kiosk.setup
    (id, Kiosk(@batches[at].catalog, setup).problems().size)
  })
}

// Some restaurant would pass with a batch, and have an item on its front page.
fn Chain.has_seller(self, at: Size) -> Bool {
  @restaurants.any((_, it) => {
    kiosk = Kiosk(@batches[at].catalog, it.kiosk.setup)
    kiosk.problems().is_empty() and not kiosk.front_page().is_empty()
  })
}

fn Chain.commit(edit self, at: Size) -> Answer {
  status = @batches[at].status
  if status == "discarded" { return Answer { status: 404 } }
  if status is "stale" | "superseded" { return Answer { status: 409, error: "out_of_date" } }
  counts = @counts(at)
  if counts.all(((_, count)) => count > 0) { return Answer { status: 409, error: "none_pass" } }
  if status == "draft" and counts.any(((_, count)) => count > 0) and not @has_seller(at) {
    return Answer { status: 409, error: "none_pass" }
  }

  for (id, count) in counts {
    if count > 0 { continue }
    @restaurants[id].kiosk = Kiosk(@batches[at].catalog, @restaurants[id].kiosk.setup)
    @restaurants[id].batch = at
  }

  if status == "draft" {
    for edit batch in @batches {
      if batch.status == "latest" { batch.status = "superseded" }
      if batch.status == "draft" { batch.status = "stale" }
    }

    @batches[at].status = "latest"
  }

  Answer { status: 200, counts }
}

// Most actions on a batch are on a recent one, since the older ones are soon out of date.
pub fn Chain.random_action(self, edit rng: random.Rng) -> Action {
  id = restaurant_ids[rng.below(restaurant_ids.size)]
  kind = rng.below(20)
  if kind == 0 { return :close(id) }
  if kind < 7 or @restaurants.size < 2 {
    Setup { equipment, excluded, local, markup_percent } = model.random_setup(edit rng)
    sent_local = if rng.below(3) == 0 { none } else { some(local) }
    sent_percent = if rng.below(3) == 0 { none } else { some(markup_percent) }
    return :set_up(id, equipment, excluded, sent_local, sent_percent)
  }

  if kind < 13 or @batches.is_empty() {
    is_first = not @batches.any(it => it.status == "latest")
    is_whole = is_first or rng.below(4) == 0
    return random_upload(edit rng, is_whole)
  }

  at = Size(if rng.below(3) == 0 { rng.below(@batches.size) } else { @batches.size - 1 })
  if kind == 13 { :discard(at) } else { :commit(at) }
}

// Restaurants only ever have e0 and e1, so the other kinds are new machines, or typing errors.
fn random_upload(edit rng: random.Rng, is_whole: Bool) -> Action {
  var batch = model.random_batch(edit rng, is_whole)
  if rng.below(3) == 0 {
    for edit change in batch {
      :put_item(item) = change else continue
      change = :put_item(Item { ..item, requires: model.some_ids(edit rng, "e", 5, 4) })
    }
  }

  odds_of_declaring = 1 + rng.below(4)
  :upload(batch, model.some_ids(edit rng, "e", 5, odds_of_declaring))
}

fn Chain.has_old_menu(self) -> Bool {
  @restaurants.any((_, it) => it.batch is some(at) and @batches[at].status == "superseded")
}

fn Chain.has_masked_entry(self) -> Bool {
  newest = @batches.last() else return false
  newest.status == "draft"
    and @restaurants.any((_, it) => not it.kiosk.masked(newest.catalog).is_empty())
}

test "drawn histories have each kind of answer, and leave restaurants on old menus" {
  var seen = Map<Text, Int>()
  for seed in 0..100 {
    var rng = random.new(u64(seed)), chain = Chain {}
    for _ in 0..60 {
      action = chain.random_action(edit rng)
      answer = chain.act(action)
      if answer.error is some(code) { seen.increment(code) }
      if answer.error == "none_pass" and action is :commit(at) {
        if chain.counts(at).any(((_, count)) => count == 0) { seen.increment("nothing_to_sell") }
      }

      if answer.counts.any(((_, count)) => count > 0) { seen.increment("held") }
      if not answer.unknown_equipment.is_empty() { seen.increment("unknown_equipment") }
      if not answer.counts.is_empty() and chain.has_old_menu() { seen.increment("behind") }
      if chain.has_masked_entry() { seen.increment("masked") }
    }
  }

  expect seen.size == 10 and seen.all((_, count) => count >= 20)
}
