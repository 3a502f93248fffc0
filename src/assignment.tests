import random
import ./samples { all_plans, any_time, some_times }

test "the assignment is the cheapest of all, even with ties and gains" (
  table: [[i8; 4]; 3],
  seed: u32,
) {
  var rng = random.new(seed)
  crews: List<Size> = [2, 1, 2]
  costs = table.map(row => row.map(cost => F64(cost)))
  allowed = if each(false, true) { some_times(edit rng, 3, 4) } else { any_time(3, 4) }
  plans = all_plans(4, crews, allowed)
  if plans.is_empty() { return }

  best = cheapest_assignment(4, crews, allowed, costs)
  expect plans.has(best)
  for other in plans {
    expect [0, 1, 2, 3].sum(job => costs[other[job]][job] - costs[best[job]][job]) >= 0.0
  }
}
