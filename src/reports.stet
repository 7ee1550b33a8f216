// The routes that check a batch. A report isn't stored, so it's always for each restaurant's setup
// as it is now.
import error
import format { Flat }
import json { Json }
import server/http { Request, SignedIn }
import server/slots
import server/verbs { Verbs }
import ./menu
import ./names { Id }
import ./notices { EntryName }
import ./paging { Wanted }
import ./plan { Plan }
import ./problems { Problem }
import ./state { database, Restaurant, State }

pub fn add_routes(edit router: http.Router<Text>) {
  router.read("GET /batches/:id/report", show_all)
  router.read("GET /batches/:id/report/:restaurant", show_one)
}

const problems_in_a_list = 5
const problems_on_a_page = 100

// `problems` is part of the `problem_count` that there are.
data Check is Json { restaurant: Text, passes: Bool, problem_count: Int, problems: List<Problem> }

fn check_at(plan: Plan, id: Str, restaurant: Restaurant, skip: Size, limit: Size) -> Check {
  inspection = menu.inspect(plan, restaurant.setup.value)
  problem_count = inspection.found.count()
  listed = problems.list(inspection, skip, limit)
  Check { restaurant: id, passes: problem_count == 0, problem_count, problems: listed }
}

// Each list is none if it would be empty.
data Notices is Json { idle: List<EntryName>? = none, masked: List<EntryName>? = none }

fn notices_for(state: State, plan: Plan, id: Str, restaurant: Restaurant) -> Notices {
  local = restaurant.setup.local
  idle = notices.unless_empty(notices.idle(local, plan.catalog.value))
  shown = state.shown_catalog(id) else return Notices { idle }
  masked = notices.unless_empty(notices.masked(local, shown.value, plan.catalog.value))
  Notices { idle, masked }
}

// The whole report counts each restaurant's idle and masked entries.
data Row {
  checked: Flat<Check>,
  idle_count: Int?,
  masked_count: Int?,

  // A page ends by its rows' size in memory, so removing this would move where long pages end.
  padding: Notices = Notices {},
}

Row is Json { skip padding }

data Rows is Json { restaurants: List<Row>, next: Text? }

// A page can take seconds, so callers take turns, and leave time for commits and menus.
fn show_all(_: SignedIn<Text>, request: Request, id: Str, wanted: Wanted) -> Rows {
  slots.run_when_free(
    "reports",
    () => 2,
    20s,
    max_per_tenant: 1,
    () => read_page(request, id, wanted),
  ) else fail error.new(429, "Too many reports are under way.", code: "busy")
}

fn read_page(request: Request, id: Str, wanted: Wanted) -> Rows {
  database.read(request, state => {
    plan = Plan.of_saved(state.open_catalog(id))
    page = state.restaurants.all().page(wanted.from, wanted.limit, (key, restaurant) => {
      Notices { idle, masked } = notices_for(state, plan, key, restaurant)
      checked = Flat(check_at(plan, key, restaurant, 0, problems_in_a_list))
      Row { checked, idle_count: idle?.size, masked_count: masked?.size }
    })

    Rows { restaurants: page.items, next: page.next }
  })
}

// One restaurant's report names its idle and masked entries.
data Report is Json { checked: Flat<Check>, notices: Flat<Notices> }

data Offset is http.Query { skip: Size = 0 }

fn show_one(
  _: SignedIn<Text>,
  request: Request,
  id: Str,
  restaurant: Id,
  offset: Offset,
) -> Report {
  database.read(request, state => {
    found = error.found(state.restaurants.get(restaurant))
    plan = Plan.of_saved(state.open_catalog(id))
    Report {
      checked: Flat(check_at(plan, restaurant, found, offset.skip, problems_on_a_page)),
      notices: Flat(notices_for(state, plan, restaurant, found)),
    }
  })
}
