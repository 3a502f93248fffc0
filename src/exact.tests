import random
import ./plain
import ./samples {
  all_plans, any_time, farm_at, random_farm, random_row, random_shifts, same_cost, tied_shifts,
  times_with_room, tolerance, without_limits,
}
import ./wind { Wind }

test "by the plain version, no plan is cheaper than the exact search's" (seed: u32) {
  var rng = random.new(seed)
  farm = random_farm(edit rng, 5)
  shifts = random_shifts(edit rng, [3, 1, 2])
  turbines: List<Size> = [4, 0, 3, 2]
  allowed = if each(false, true) { times_with_room(edit rng, [3, 1, 2], 4) } else { any_time(3, 4) }
  costed = cheapest(Site.new(farm), Workload { shifts, turbines, allowed })
  cost = plain.plan_cost(farm, shifts, turbines, costed.plan.shift_of)
  slack = shifts.sum(shift => tolerance(shift.winds))
  expect costed.total().is_near(cost, slack)

  plans = all_plans(4, [3, 1, 2], allowed)
  expect plans.has(costed.plan.shift_of)
  for rival in plans {
    expect cost <= plain.plan_cost(farm, shifts, turbines, rival) + slack
  }
}

test "when shifts cost the same, the earliest are used" {
  calm = Shift { name: "day", crews: 2, winds: [Wind { direction: 0.0, speed: 0.0, hours: 8.0 }] }
  farm = farm_at([(0.0, 0.0), (800.0, 0.0), (1600.0, 0.0)])
  shifts = List.filled(4, calm)
  plan = cheapest(Site.new(farm), without_limits(shifts, [0, 1, 2])).plan
  expect plan.shift_of.sorted() == [0, 0, 1]
}

test "savings that are each too small to count aren't given up together" {
  // Each shift costs 0.06 kWh less than the one before.
  shifts = List.filled_by(50, at => Shift {
    name: "day",
    crews: 1,
    winds: [Wind { direction: 0.0, speed: 8.0, hours: 8.0 - 0.00006 * F64(at) }],
  })

  expect cheapest(Site.new(farm_at([(0.0, 0.0)])), without_limits(shifts, [0])).plan.shift_of
    == [48]
}

// In the last shift where the two plans differ, the first has fewer jobs.
fn is_sooner(plan: [Size], other: [Size]) -> Bool {
  differing = List.filled_by(plan.size, job => job).filter(job => plan[job] != other[job])
  last = differing.map(job => max(plan[job], other[job])).max() else return false
  plan.count(shift => shift == last) < other.count(shift => shift == last)
}

test "by the plain version, no plan that does the work sooner is as cheap" (seed: u32) {
  var rng = random.new(seed)
  (farm, turbines) = (random_row(edit rng), List.filled_by(4, index => Size(index)))
  shifts = tied_shifts(edit rng, List.filled_by(3, _ => Size(rng.between(2, 4))))
  crews = shifts.map(shift => shift.crews)
  allowed = if each(false, true) { times_with_room(edit rng, crews, 4) } else { any_time(3, 4) }
  plans = all_plans(4, crews, allowed)
  costs = plans.map(plan => plain.plan_cost(farm, shifts, turbines, plan))
  least = costs.min_by(cost => cost) else panic("the crews are enough")

  chosen = cheapest(Site.new(farm), Workload { shifts, turbines, allowed }).plan.shift_of
  expect plain.plan_cost(farm, shifts, turbines, chosen) <= least + 2.0 * tolerance(shifts[0].winds)
  for at, rival in plans {
    if costs[at] <= least + same_cost { expect not is_sooner(rival, chosen) }
  }
}

test "a tie leaves the fewest jobs to the last shift, and so on backward" (seed: u32) {
  var rng = random.new(seed)
  crews = List.filled_by(4, _ => Size(rng.between(1, 3)))
  allowed = if each(false, true) { times_with_room(edit rng, crews, 4) } else { any_time(4, 4) }
  plans = all_plans(4, crews, allowed)

  // Each set that some plan has in a shift costs 0 or 1 there, so that many plans tie.
  var costs = List.filled(4, List.filled(16, impossible))
  for plan in plans {
    for shift, set in sets_in(plan) { costs[shift][set] = F64(rng.below(2)) }
  }

  order = plans.map(plan => {
    sets = sets_in(plan)
    counts = sets.reversed().map(set => u64(set).count_ones())
    ([0, 1, 2, 3].sum(shift => costs[shift][sets[shift]]), counts)
  })

  chosen = plans.find(best_shifts(costs, 4)) else panic("it's one of the plans")
  expect order.all(other => order[chosen] <= other)
}

// Returns the set of jobs in each of four shifts.
fn sets_in(plan: [Size]) -> List<Int> {
  var sets = List.filled(4, 0)
  for job, shift in plan { sets[shift] += 1 << job }
  sets
}

test "the parts that are tried are all those that are small enough, in rising order" {
  (set, most) = (each(0..64), each(1..=6))
  var tried = List<Int>(), part = next_part(0, set, most)
  while part != 0 {
    tried.push(part)
    part = next_part(part, set, most)
  }

  all = List.filled_by(63, at => at + 1)
  expect tried == all.filter(own => own & set == own and u64(own).count_ones() <= most)
}

test "a stage has the least of all splits of each set" (seed: u32) {
  var rng = random.new(seed)
  count = 1 << rng.below(7)
  earlier =
    List.filled_by(count, _ => if rng.below(4) == 0 { impossible } else { rng.float() - 0.5 })
  costs = List.filled_by(count, _ => if rng.below(4) == 0 { impossible } else { rng.float() - 0.5 })
  stage = next_stage(earlier, costs)
  expect stage.size == count
  for set, least in stage {
    var expected = impossible
    for part in 0..count {
      if part & set == part { expected = min(expected, earlier[set - part] + costs[part]) }
    }

    expect least == expected
  }
}
