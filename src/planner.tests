import random
import ./samples { farm_at, random_farm, random_shifts }
import ./wind { Wind }

type Crews = Int where 0 <= it <= 9
type Roster = List<Crews> where it.size <= 5

fn pick(edit rng: random.Rng, farm: Farm, count: Size) -> List<Size> {
  rng.sample(List.filled_by(farm.turbines.size, index => Size(index)), count)
}

test "each turbine is stopped once, within the crews, whenever there are enough" (
  seed: u32,
  roster: Roster,
) {
  var rng = random.new(seed)
  farm = random_farm(edit rng, 20)
  shifts = random_shifts(edit rng, roster.map(crews => Size(crews)))
  turbines = pick(edit rng, farm, rng.below(21))  // These are on both sides of exact.max_jobs.
  if turbines.size > roster.sum() {
    expect make_plan(farm, shifts, turbines) fails TooFewCrews { .. }
    return
  }

  stops = make_plan(farm, shifts, turbines).plan.stops()
  var stopped = List<Size>()
  for shift, crews in roster {
    expect stops[shift].size <= crews
    stopped.append(stops[shift])
  }

  expect stopped.sorted() == turbines.sorted()
}

test "the assignment is the cheapest of all, even with ties and gains" (table: [[i8; 4]; 3]) {
  crews: List<Size> = [2, 1, 2]
  costs = table.map(row => row.map(cost => F64(cost)))
  best = cheapest_assignment(4, crews, costs)
  for code in 0..81 {
    other = List.filled_by(4, job => Size(code / 3.pow(job) % 3))
    if [0, 1, 2].all(shift => other.count(each => each == shift) <= crews[shift]) {
      expect [0, 1, 2, 3].sum(job => costs[other[job]][job] - costs[best[job]][job]) >= 0.0
    }
  }
}

test "a calm, with more crews than an Int can add up, still gets a plan" {
  calm = Shift {
    name: "day",
    crews: 1 << 56,
    winds: [Wind { direction: 0.0, speed: 0.0, hours: 8.0 }],
  }

  turbines = List.filled_by(each(1, exact.max_jobs + 1), index => Size(index))
  farm = farm_at(turbines.map(index => (800.0 * F64(index), 0.0)))
  expect make_plan(farm, List.filled(200, calm), turbines).plan.turbines == turbines
}

test "two turbines in line are split up, though each alone is cheapest in the same shift" {
  // In the west wind either one costs 800 kWh, but both cost 1,800. In the north wind one
  // costs 900.
  pairs = each(1, exact.max_jobs)
  turbines = List.filled_by(2 * pairs, index => Size(index))
  farm = farm_at(turbines.map(index => (800.0 * F64(index), 2000.0 * F64(index / 2))))
  shifts = [
    Shift { name: "west", crews: 24, winds: [Wind { direction: 270.0, speed: 8.0, hours: 1.0 }] },
    Shift { name: "north", crews: 24, winds: [Wind { direction: 0.0, speed: 7.5, hours: 1.0 }] },
  ]
  plan = make_plan(farm, shifts, turbines).plan
  for pair in plan.shift_of.chunks(2) { expect pair.sorted() == [0, 1] }
}
