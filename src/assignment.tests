import random
import ./samples { all_plans, any_time, some_times }

test "the assignment is the cheapest of all, even with ties and gains" (
  table: [[i8; 4]; 3],
  seed: u32,
) {
  var rng = random.new(seed)
  crews: List<Size> = [2, 1, 2]
  costs = table.map(row => row.map(cost => F64(cost)))
  allowed = if each(false, true) { some_times(edit rng, 3, 4) } else { any_time(3, 4) }
  plans = all_plans(4, crews, allowed)
  if plans.is_empty() { return }

  best = cheapest_assignment(4, crews, allowed, costs)
  expect plans.has(best)
  for other in plans {
    expect [0, 1, 2, 3].sum(job => costs[other[job]][job] - costs[best[job]][job]) >= 0.0
  }
}

// Returns the fewest jobs that any plan drops, by trying them all. One more shift takes those.
fn fewest_dropped(jobs: Size, crews: [Size], allowed: [List<Bool>]) -> Int {
  all_plans(jobs, crews + [jobs], allowed + any_time(1, jobs))
      .map(plan => plan.count(shift => shift == crews.size))
      .min()
    else panic("all can be dropped")
}

test "a shortage has the fewest to drop, and just the jobs whose removal lowers that" (seed: u32) {
  var rng = random.new(seed)
  jobs = Size(rng.below(7))
  crews = List.filled_by(rng.below(5), _ => Size([0, 1, 1, 1, 2, 3, 1 << 56][rng.below(7)]))
  allowed = if each(false, true) {
    some_times(edit rng, crews.size, jobs)
  } else {
    any_time(crews.size, jobs)
  }

  excess = fewest_dropped(jobs, crews, allowed)
  if excess == 0 {
    expect find_shortage(jobs, crews, allowed) is none
    return
  }

  is_crowded = List.filled_by(jobs, job => {
    rest = allowed.map(row => row[..job] + row[job + 1..])
    fewest_dropped(jobs - 1, crews, rest) < excess
  })

  expect find_shortage(jobs, crews, allowed) == Shortage { excess, is_crowded }
}

test "there's room even if making it moves every job of a long chain" {
  // Each job may have its own shift or the next, but the last may only have the first shift.
  allowed = List.filled_by(200, shift => List.filled_by(200, job => {
    if job == 199 { shift == 0 } else { job <= shift <= job + 1 }
  }))

  var crews = List.filled(200, Size(1))
  expect find_shortage(200, crews, allowed) is none

  crews[199] = 0
  expect find_shortage(200, crews, allowed)
    == Shortage { excess: 1, is_crowded: List.filled(200, true) }
}
