import random
import ./plain
import ./samples { farm_at, random_farm, random_winds, tolerance }

fn steady(direction: F64, speed: F64, crews: Size) -> Shift {
  Shift { name: "day", crews, winds: [Wind { direction, speed, hours: 10.0 }] }
}

test "stopping the front turbine gives its wake back, unless the one behind is stopped too" {
  farm = farm_at([(0.0, 0.0), (800.0, 0.0)])
  expect steady(270.0, 8.0, 1).costs(farm, [[], [0], [1], [0, 1]])
    == [0.0, 8000.0, 8000.0, 18_000.0]
}

test "stops are ranked by cost, in their best shift that has a crew" {
  farm = farm_at([(0.0, 5000.0), (0.0, 0.0), (800.0, 0.0)])
  shifts = [steady(0.0, 0.0, 0), steady(270.0, 12.0, 1), steady(270.0, 8.0, 1)]
  expect cheapest_stops(farm, shifts, [0, 1])
    == [Stop { turbine: 1, shift: 2, cost: 8000.0 }, Stop { turbine: 0, shift: 2, cost: 10_000.0 }]
}

test "a set's cost matches the plain version, and is the same in any lane" (seed: u32) {
  var rng = random.new(seed)
  farm = random_farm(edit rng, 8)
  shift = Shift { name: "day", crews: 1, winds: random_winds(edit rng, 3) }
  all: List<Size> = [0, 1, 2, 3, 4, 5, 6, 7]
  var sets = List<List<Size>>()
  for _ in 0..lanes + 3 { sets.push(rng.sample(all, rng.below(5))) }

  costs = shift.costs(farm, sets)
  for index, set in sets {
    expect costs[index].is_near(plain.stop_cost(farm, shift.winds, set), tolerance(shift.winds))
    expect shift.costs(farm, [set]) == [costs[index]]
  }
}
