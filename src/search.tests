import random
import ./plain
import ./samples {
  all_rivals, any_time, farm_at, random_farm, random_shifts, some_times, steady, tolerance,
}

const turbines: List<Size> = [5, 0, 3, 2]
const crews: List<Size> = [2, 1, 2]

test "by the plain version, no move or swap would make an improved draft cheaper" (seed: u32) {
  var rng = random.new(seed)
  farm = random_farm(edit rng, 6)
  shifts = random_shifts(edit rng, crews)

  draft: List<Size> = [0, 0, 1, 2]
  var allowed = if each(false, true) { some_times(edit rng, 3, 4) } else { any_time(3, 4) }
  for job, shift in draft { allowed[shift][job] = true }
  first = Plan.checked(turbines, crews, allowed, draft) else panic("that fits")
  site = Site.new(farm)
  solo = solo_costs(site, shifts, turbines)
  costed = improve(first, farm, Pricer.new(site, shifts, solo))
  plan = costed.plan

  cost = plain.plan_cost(farm, shifts, turbines, plan.shift_of)
  slack = 0.01 + shifts.sum(shift => tolerance(shift.winds))
  expect [0, 1, 2, 3].all(job => allowed[plan.shift_of[job]][job])
  expect costed.total().is_near(cost, slack)
  rivals = all_rivals(plan.shift_of, crews, allowed).map(rival => rival.shift_of)
  for rival in rivals + [draft] {
    expect cost <= plain.plan_cost(farm, shifts, turbines, rival) + slack
  }
}

test "in a rehearsal, each stop costs what it does in the whole farm" {
  // Far to the east, a turbine gains from the first one's stop in a west wind, and the second's
  // stop gains nothing. The vicinity alone would take the two for the same.
  near = farm_at([(0.0, 0.0), (-900.0, 2000.0)])
  whole = Site.new(farm_at([(8000.0, 0.0), (0.0, 0.0), (-900.0, 2000.0)]))
  shifts = [steady(0.0, 8.0, 1), steady(270.0, 8.0, 1)]
  draft = Plan.checked([1, 2], [1, 1], any_time(2, 2), each([0, 1], [1, 0])) else panic("that fits")
  solo = solo_costs(whole, shifts, [1, 2])
  plan = rehearsed(draft, Site.new(near), Pricer.new(whole, shifts, solo))
  expect plan.turbines == [1, 2] and plan.shift_of == [1, 0]
}
