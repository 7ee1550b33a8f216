// Checking thousands of restaurants takes too long to hold up other writers. So a commit checks
// them first, and its change only checks again the few whose setups have changed since.
import ./catalog { Catalog }
import ./kiosk
import ./menu
import ./plan { Plan }
import ./setup { Setup }

pub data Verdict { problem_count: Size, sells_anything: Bool }

spec fn Verdict.is_true(self, source: Catalog, setup: Setup) -> Bool {
  (@problem_count == 0) == kiosk.passes(source, setup)
    and @sells_anything == kiosk.sells_anything(source, setup)
}

fn judge(plan: Plan, setup: Setup) -> Verdict {
  claim result.is_true(plan.catalog.value, setup)

  inspection = menu.inspect(plan, setup)
  Verdict { problem_count: inspection.found.count(), sells_anything: inspection.sells_anything() }
}

data EarlyCheck { setup: Frozen<Setup>, verdict: Verdict }

pub type Rollout {
  pub readonly batch: Text,
  pub readonly plan: Frozen<Plan>,
  checks: Map<Text, EarlyCheck> = Map(),  // by restaurant
}
  claim every _, early in @checks {
    early.verdict == judge(@plan.value, early.setup.value)
      and early.verdict.is_true(@plan.catalog.value, early.setup.value)
  }

pub fn Rollout.new(batch: Str, take plan: Plan) -> Rollout {
  Rollout { batch, plan: Frozen.of(plan) }
}

pub fn Rollout.check_early(edit self, restaurant: Str, setup: Frozen<Setup>) {
  if @has_checked(restaurant, setup) { return }
  verdict = judge(@plan.value, setup.value)
  @checks[restaurant] = EarlyCheck { setup, verdict }
}

pub fn Rollout.has_checked(self, restaurant: Str, setup: Frozen<Setup>) -> Bool {
  @checks.get(restaurant) is some(early) and early.setup == setup
}

pub fn Rollout.verdict(self, restaurant: Str, setup: Frozen<Setup>) -> Verdict {
  // An early verdict is never out of date.
  claim result == judge(@plan.value, setup.value)
  claim result.is_true(@plan.catalog.value, setup.value)
  claim if @has_checked(restaurant, setup) { judge never called }

  if @has_checked(restaurant, setup) { return @checks[restaurant].verdict }
  judge(@plan.value, setup.value)
}
