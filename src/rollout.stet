// Checking thousands of restaurants takes too long to hold up other writers. So a commit checks
// them first, and its change only checks again the few whose setups have changed since.
import ./kiosk
import ./local_layout
import ./menu
import ./plan { Plan }
import ./setup { Setup }

pub fn count_problems(plan: Plan, setup: Setup) -> Size {
  claim result > 0 or menu.is_sound(local_layout.of(plan, setup).value, plan.offered(setup))
  claim (result == 0) == kiosk.passes(plan.catalog.value, setup)

  menu.inspect(plan, setup).found.count()
}

data Verdict { setup: Frozen<Setup>, problem_count: Size }

pub type Rollout {
  pub readonly batch: Text,
  pub readonly plan: Frozen<Plan>,
  verdicts: Map<Text, Verdict> = Map(),  // by restaurant
}
  claim every _, verdict in @verdicts {
    verdict.problem_count == count_problems(@plan.value, verdict.setup.value)
      and (verdict.problem_count == 0) == kiosk.passes(@plan.catalog.value, verdict.setup.value)
  }

pub fn Rollout.new(batch: Str, take plan: Plan) -> Rollout {
  Rollout { batch, plan: Frozen.of(plan) }
}

pub fn Rollout.check_early(edit self, restaurant: Str, setup: Frozen<Setup>) {
  if @has_checked(restaurant, setup) { return }
  problem_count = count_problems(@plan.value, setup.value)
  @verdicts[restaurant] = Verdict { setup, problem_count }
}

pub fn Rollout.has_checked(self, restaurant: Str, setup: Frozen<Setup>) -> Bool {
  @verdicts.get(restaurant) is some(verdict) and verdict.setup == setup
}

pub fn Rollout.problem_count(self, restaurant: Str, setup: Frozen<Setup>) -> Size {
  // An early verdict is never out of date.
  claim result == count_problems(@plan.value, setup.value)
  claim (result == 0) == kiosk.passes(@plan.catalog.value, setup.value)
  claim if @has_checked(restaurant, setup) { count_problems never called }

  if @has_checked(restaurant, setup) { return @verdicts[restaurant].problem_count }
  count_problems(@plan.value, setup.value)
}
