import random
import ./plain
import ./samples {
  any_time, farm_at, random_row, same_cost, some_times, steady, tied_shifts, tolerance,
  without_limits,
}
import ./wind { Wind, spread }

test "stops are ranked by cost, in their best shift that has a crew" {
  farm = farm_at([(0.0, 5000.0), (0.0, 0.0), (800.0, 0.0)])
  shifts = [steady(0.0, 0.0, 0), steady(270.0, 12.0, 1), steady(270.0, 8.0, 1)]
  expect cheapest_stops(farm, without_limits(shifts, [0, 1])).stops
    == [Stop { turbine: 1, shift: 2, cost: 8000.0 }, Stop { turbine: 0, shift: 2, cost: 10_000.0 }]
}

test "when shifts cost the same, the earliest is the best, however their winds are cut up" {
  gale = Wind { direction: 10.0, speed: 20.0, hours: 12.0 }
  shifts = [7.0, 15.0, 11.0, 33.0].map(width => Shift {
    name: "day",
    crews: 1,
    winds: spread([gale], width),
  })

  later = shifts[each(0..3)..]
  expect cheapest_stops(farm_at([(0.0, 0.0)]), without_limits(later, [0])).stops
    == [Stop { turbine: 0, shift: 0, cost: 24_000.0 }]
}

test "by the plain version, the best open shift is the cheapest, and no earlier one is as cheap" (
  seed: u32,
) {
  var rng = random.new(seed)
  (farm, shifts) = (random_row(edit rng), tied_shifts(edit rng, [1, 1, 1, 1]))
  allowed = if each(false, true) { some_times(edit rng, 4, 4) } else { any_time(4, 4) }
  all: List<Size> = [0, 1, 2, 3]
  ranked = cheapest_stops(farm, Workload { shifts, turbines: all, allowed })
  expect ranked.left_out == all.filter(turbine => allowed.all(row => not row[turbine]))
  expect (ranked.stops.map(stop => stop.turbine) + ranked.left_out).sorted() == all
  for stop in ranked.stops {
    costs = all.map(at => {
      if not allowed[at][stop.turbine] { return F64.infinity() }
      plain.stop_cost(farm, shifts[at].winds, [stop.turbine])
    })

    least = costs.min_by(cost => cost) else panic("there are shifts")
    expect costs[stop.shift] <= least + 2.0 * tolerance(shifts[0].winds)
    expect costs[..stop.shift].all(cost => cost > least + same_cost)
  }
}
