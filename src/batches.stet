// The routes for batches of changes.
import error
import json { Json }
import server/http { Body, Created, Reply, Request, Response, SignedIn }
import server/verbs { Verbs }
import ./access { Editor, Manager }
import ./catalog { Group, Item, Rejection }
import ./changes { Change }
import ./equipment { UnknownEquipment }
import ./names { Name }
import ./paging { Wanted }
import ./refusals
import ./rollout { Rollout }
import ./setup { Equipment }
import ./state { database, Batch, Stamp, State, Status }
import ./writes { Write }

pub fn add_routes(edit router: http.Router<Text>) {
  router.read("GET /batches", list)
  router.read("GET /batches/:id", show)
  router.read("GET /batches/:id/catalog", show_catalog)
  router.write("DELETE /batches/:id", discard)
  router.with(http.Options { max_body: 16 << 20, cpu: 3s }, group => {
    group.write("POST /batches", upload)
  })

  router.with(http.Options { time_limit: 5m, cpu: 3s }, group => {
    group.write("POST /batches/:id/commit", commit)
  })
}

data BatchView is Json {
  id: Text,
  title: Text,
  status: Status,
  base: Text?,
  uploaded: Stamp,
  committed: Stamp?,
}

fn view(state: State, id: Str, batch: Batch) -> BatchView {
  Batch { title, base, uploaded, committed } = batch
  BatchView { id, title, status: state.status(id, batch), base, uploaded, committed }
}

data BatchList is Json { batches: List<BatchView>, next: Text? }

fn list(_: SignedIn<Text>, request: Request, wanted: Wanted) -> BatchList {
  database.read(request, state => {
    newest_first = state.batches.all().reversed()
    page = newest_first.page(wanted.from, wanted.limit, (id, batch) => view(state, id, batch))
    BatchList { batches: page.items, next: page.next }
  })
}

fn show(_: SignedIn<Text>, request: Request, id: Str) -> BatchView {
  database.read(request, state => view(state, id, error.found(state.batches.get(id))))
}

data CatalogView is Json { items: List<Item>, groups: List<Group> }

fn show_catalog(_: SignedIn<Text>, request: Request, id: Str) -> Response {
  database.read(request, state => {
    whole = state.open_catalog(id)
    items = whole.items.values().sorted_by(item => item.id)
    groups = whole.groups.values().sorted_by(group => group.id)
    http.json_of(200, CatalogView { items, groups })
  })
}

type Changes = List<Change> where it.size <= 20_000, "can have at most 20,000 entries"
data NewBatch is Json { title: Name, changes: Changes, new_equipment: Equipment = [] }

fn upload(editor: Editor, request: Request, new: NewBatch) -> Response {
  Write.with_body(request, editor.caller).save((state, tx) => {
    access.check_role(tx, :editor)
    id = state.upload(edit tx, new.title, new.changes, new.new_equipment) catch failure {
      return match failure {
        Rejection(why) => refusals.bad_batch(why.message())
        UnknownEquipment(why) => refusals.bad_batch(why.message(), why.needs)
        error.Error(other) => fail other
      }
    }

    batch = state.batches.get(id) else panic("it has just been saved")
    Created(view(state, id, batch)).respond()
  })
}

fn discard(editor: Editor, request: Request, id: Str, body: Body) -> Response {
  Write.without_body(request, editor.caller, body).save((state, tx) => {
    access.check_role(tx, :editor)
    state.discard(id)
    http.empty(204)
  })
}

fn commit(manager: Manager, request: Request, id: Str, body: Body) -> Response {
  write = Write.without_body(request, manager.caller, body)
  var prepared = database.read(request, state => Frozen.of(state.prepare(id))) catch refusal {
    if refusal.status != 409 { fail refusal }

    // This may repeat a commit that landed, and then only a write can give its first reply.
    return write.save((_, _) => fail refusal)
  }

  // The route's time limit ends this, if setups keep changing faster than they can be checked.
  loop {
    if commit_if_ready(write, prepared.value) is some(response) { return response }
    prepared = database.read(request, state => Frozen.of(state.catch_up(prepared.value)))
  }
}

const too_early: u16 = 425

// Returns none, and saves nothing, if too many setups have changed since they were checked.
fn commit_if_ready(write: Write, prepared: Rollout) -> Response? {
  response = write.save((state, tx) => {
    access.check_role(tx, :manager)
    if state.is_ready(prepared) { return http.json_of(200, state.commit(tx, prepared)) }

    // A request may only write again after a change that has rolled back and returned a 4xx.
    tx.rollback()
    http.empty(too_early)
  })

  if response.status == too_early { none } else { some(response) }
}
