import random
import ./plain
import ./samples {
  all_rivals, any_time, curve_of, example_model, farm_at, random_cluster, random_farm,
  random_shifts, same_cost, steady, times_with_room, tolerance, without_limits,
}
import ./wind { Wind }
import ./shift { Shift }
import ./vicinity

type Crews = Int where 0 <= it <= 9
type Roster = List<Crews> where it.size <= 5

fn pick(edit rng: random.Rng, farm: Farm, count: Size) -> List<Size> {
  rng.sample(List.filled_by(farm.turbines.size, index => Size(index)), count)
}

fn plan_freely(farm: Farm, shifts: [Shift], turbines: [Size]) -> CostedPlan {
  make_plan(farm, without_limits(shifts, turbines))
}

test "each turbine is stopped once, within the crews, whenever there are enough" (
  seed: u32,
  roster: Roster,
) {
  var rng = random.new(seed)
  farm = random_farm(edit rng, 20)
  shifts = random_shifts(edit rng, roster.map(crews => Size(crews)))
  turbines = pick(edit rng, farm, rng.below(21))  // These are on both sides of exact.max_jobs.
  if turbines.size > roster.sum() {
    expect plan_freely(farm, shifts, turbines) fails NoRoom { .. }
    return
  }

  stops = plan_freely(farm, shifts, turbines).plan.stops()
  var stopped = List<Size>()
  for shift, crews in roster {
    expect stops[shift].size <= crews
    stopped.append(stops[shift])
  }

  expect stopped.sorted() == turbines.sorted()
}

test "a calm, with more crews than an Int can add up, still gets a plan" {
  calm = Shift {
    name: "day",
    crews: 1 << 56,
    winds: [Wind { direction: 0.0, speed: 0.0, hours: 8.0 }],
  }

  turbines = List.filled_by(each(1, exact.max_jobs + 1), index => Size(index))
  farm = farm_at(turbines.map(index => (800.0 * F64(index), 0.0)))
  expect plan_freely(farm, List.filled(200, calm), turbines).plan.turbines == turbines
}

test "two turbines in line are split up, though each alone is cheapest in the same shift" {
  // In the west wind either one costs 800 kWh, but both cost 1,800. In the north wind one
  // costs 900.
  pairs = each(1, exact.max_jobs)
  turbines = List.filled_by(2 * pairs, index => Size(index))
  farm = farm_at(turbines.map(index => (800.0 * F64(index), 2000.0 * F64(index / 2))))
  shifts = [
    Shift { name: "west", crews: 24, winds: [Wind { direction: 270.0, speed: 8.0, hours: 1.0 }] },
    Shift { name: "north", crews: 24, winds: [Wind { direction: 0.0, speed: 7.5, hours: 1.0 }] },
  ]
  plan = plan_freely(farm, shifts, turbines).plan
  for pair in plan.shift_of.chunks(2) { expect pair.sorted() == [0, 1] }
}

// Turbines of 2 MW or 15 MW, in threes that partly shade each other in a west or east wind.
fn farm_of_threes(edit rng: random.Rng) -> Farm {
  var farm = farm_at(List.filled_by(15, at => {
    aside = 65.0 * F64(at % 3) + 20.0 * rng.float()
    (500.0 * F64(at % 3) + 3000.0 * F64(at / 3), 3000.0 * F64(at / 3) + aside)
  }))

  rated = [2000.0, 15_000.0][rng.below(2)]
  farm.curves = [curve_of([(3.0, 0.0, 0.75), (13.0, rated, 0.75), (25.0, rated, 0.1)])]
  farm
}

// Shifts in most of which a turbine in the open costs the same, though by different sums.
fn shifts_of_one_speed(edit rng: random.Rng, roster: [Size]) -> List<Shift> {
  (usual, along) = (5.0 + 10.0 * rng.float(), [0.0, 90.0, 270.0][rng.below(3)])
  roster.map(crews => {
    direction = if rng.chance(0.4) { along } else { 0.0 }
    speed = usual + (if rng.chance(0.2) { 0.2 * rng.float() - 0.1 } else { 0.0 })
    gust = if rng.chance(0.5) { rng.float() } else { 0.0 }
    winds = [speed - gust, speed + gust].map(own => Wind { direction, speed: own, hours: 6.0 })
    Shift { name: "day", crews, winds }
  })
}

fn check_moves_and_swaps(seed: u32, has_limits: Bool) {
  var rng = random.new(seed)
  farm = farm_of_threes(edit rng)
  roster = rng.sample([0, 2, 5, 9, 14, 14].map(crews => Size(crews)), 4)
  shifts = shifts_of_one_speed(edit rng, roster)
  turbines = pick(edit rng, farm, each(exact.max_jobs, exact.max_jobs + 2))
  allowed = if has_limits {
    times_with_room(edit rng, roster, turbines.size)
  } else {
    any_time(roster.size, turbines.size)
  }

  expect_no_better_exchange(farm, Workload { shifts, turbines, allowed })
}

fn expect_no_better_exchange(farm: Farm, workload: Workload) {
  (shifts, turbines, allowed) = (workload.shifts, workload.turbines, workload.allowed)
  costed = make_plan(farm, workload)
  chosen = costed.plan.shift_of
  (cost, slack) = (plain.plan_cost(farm, shifts, turbines, chosen), tolerance(shifts[0].winds))
  expect costed.total().is_near(cost, F64(turbines.size) * slack)

  for job, shift in chosen { expect allowed[shift][job] }
  for rival in all_rivals(chosen, shifts.map(shift => shift.crews), allowed) {
    rise = plain.plan_cost(farm, shifts, turbines, rival.shift_of) - cost
    expect rise > if rival.is_earlier_move { same_cost } else { -slack }
  }
}

test "by the plain version, no turbine waits for nothing, and no move or swap saves" (seed: u32) {
  check_moves_and_swaps(seed, false)
}

test "a plan keeps its limits, and within them no move or swap saves, and none waits" (seed: u32) {
  check_moves_and_swaps(seed, true)
}

test "no move or swap saves for neighbors in a cluster, counting the far farms" (seed: u32) {
  var rng = random.new(seed)
  var farm = random_cluster(edit rng, 3, 13)
  for at, edit turbine in farm.turbines { turbine.x += 5000.0 * F64(at / 13) }

  first = 13 * rng.below(2)
  turbines = List.filled_by(13, at => Size(first + at))
  expect vicinity.around(farm, turbines) is not none

  shifts = List.filled_by(3, _ => {
    steady(264.0 + 12.0 * rng.float(), 7.0 + 2.0 * rng.float(), 5)
  })

  allowed = if rng.chance(0.3) { times_with_room(edit rng, [5, 5, 5], 13) } else { any_time(3, 13) }
  expect_no_better_exchange(farm, Workload { shifts, turbines, allowed })
}

test "a close row in a cluster is stopped by turns" {
  row = List.filled_by(13, at => (320.0 * F64(at), 0.0))
  var farm = farm_at(List.filled_by(30, at => (500.0 * F64(at), 9000.0)) + row)
  farm.curves = [example_model()]
  shifts = [steady(270.0, 8.0, 7), steady(270.0, 9.0, 7)]
  plan = plan_freely(farm, shifts, List.filled_by(13, at => Size(30 + at))).plan
  expect plan.shift_of == List.filled_by(13, at => Size(at % 2))
}

test "at any speed, a steady day isn't passed over for a gusty one that costs the same" {
  (speed, gust) = (F64(each(40..120)) / 10.0, each(0.1, 0.2))
  shifts = [0.0, gust].map(swing => Shift {
    name: "day",
    crews: 13,
    winds: [speed - swing, speed + swing].map(own => Wind {
      direction: 0.0,
      speed: own,
      hours: 6.0,
    }),
  })

  turbines = List.filled_by(each(exact.max_jobs, exact.max_jobs + 1), index => Size(index))
  var farm = farm_at(turbines.map(index => (800.0 * F64(index), 0.0)))
  farm.curves = [curve_of([(3.0, 0.0, 0.75), (13.0, 15_000.0, 0.75)])]
  expect plan_freely(farm, shifts, turbines).plan.shift_of.all(shift => shift == 0)
}

test "rises that are each too small to count don't add up to a real cost" {
  // In each shift a stop costs `step` kWh less than in the one before.
  step = each(0.004, 0.06, 0.1)
  shifts = List.filled_by(100, at => Shift {
    name: "day",
    crews: 13,
    winds: [Wind { direction: 0.0, speed: 8.0, hours: 8.0 - step / 1000.0 * F64(at) }],
  })

  turbines = List.filled_by(each(3, exact.max_jobs + 1), index => Size(index))
  farm = farm_at(turbines.map(index => (800.0 * F64(index), 0.0)))
  for shift in plan_freely(farm, shifts, turbines).plan.shift_of {
    expect step * F64(99 - shift) <= tolerance(shifts[0].winds)
  }
}

// Draws farms of close rows, with few spare crews and the wind along the rows, and requests every
// turbine. Returns how many of the plans are over 5% above the cheapest.
fn count_costly_plans(farms: Int, fewest: Int, most: Int, rows: Int) -> Int {
  var rng = random.new(fewest + rows), costly = 0
  for _ in 0..farms {
    (count, spacing) = (rng.between(fewest, most), 80.0 * (4.0 + 3.0 * rng.float()))
    all = List.filled_by(count, at => Size(at))
    var farm = farm_at(all.map(at => (spacing * F64(at / rows), 500.0 * F64(at % rows))))
    farm.curves = [example_model()]

    (days, crews) = (rng.between(2, 4), count + rng.below(4))
    shifts = List.filled_by(days, day => {
      direction = (if rng.chance(0.15) { 87.0 } else { 267.0 }) + 6.0 * rng.float()
      wind = Wind { direction, speed: 5.0 + 6.0 * rng.float(), hours: 8.0 }
      Shift { name: "day", crews: Size((crews + day) / days), winds: [wind] }
    })

    cost = plain.plan_cost(farm, shifts, all, plan_freely(farm, shifts, all).plan.shift_of)
    least = plain.least_cost(farm, shifts)
    expect cost > least - same_cost
    if cost > least + 0.05 * least.abs() + same_cost { costly += 1 }
  }

  costly
}

test "at most 1 in 100 plans for a close row of 13 or 14 is over 5% above the cheapest" {
  set_time_limit(480s)
  expect count_costly_plans(200, 13, 14, 1) <= 2
}

test "no sampled plan for 15 or 16, in one close row or two, is over 5% above the cheapest" {
  set_time_limit(120s)
  expect count_costly_plans(40, 15, 16, each(1, 2)) == 0
}
