import random
import ./input { find_turbines }
import ./plain
import ./planner { make_plan }
import ./samples {
  fading_line, farm_at, random_farm, random_winds, steady, tolerance, without_limits,
}
import ./shift { Shift, solo_costs }
import ./site { Site }
import ./wind { Wind }

// Returns what it costs to stop each of the requested turbines by itself, in the farm's order.
fn costs_of(whole: Farm, shift: Shift, down: [Text], requested: [Text]) -> List<F64> {
  farm = leave_out(whole, down, requested)
  solo_costs(Site.new(farm), [shift], find_turbines(farm, requested))[0]
}

test "a turbine that's down casts no wake, gains nothing, and costs nothing to stop" {
  (farm, west) = (farm_at([(0.0, 0.0), (800.0, 0.0)]), steady(270.0, 8.0, 1))
  expect costs_of(farm, west, [], ["T0", "T1"]) == [8000.0, 8000.0]
  expect costs_of(farm, west, ["T0"], ["T1"]) == [10_000.0]
  expect costs_of(farm, west, ["T1"], ["T0"]) == [10_000.0]
  expect costs_of(farm, west, ["T0"], ["T0", "T1"]) == [0.0, 10_000.0]
  expect costs_of(farm, west, ["T1"], ["T0", "T1"]) == [10_000.0, 0.0]
}

test "if all are down, nothing costs anything, in any wind" {
  (farm, shift) = (farm_at([(0.0, 0.0), (800.0, 0.0)]), steady(270.0, each(0.0, 8.0, 1000.0), 1))
  expect costs_of(farm, shift, ["T0", "T1"], ["T0", "T1"]) == [0.0, 0.0]
}

test "no trace of a wake is left to stall a turbine in a wind of exactly its first speed" {
  down: List<Text> = ["T1", "T2", "T3", "T4", "T5"]
  requested = down[..each(0..=5)] + ["T0"]
  expect costs_of(fading_line(400.0), steady(270.0, 4.0, 1), down, requested)[0] == 2000.0
}

test "with any turbines down, requested or not, costs match the plain version" (seed: u32) {
  var rng = random.new(seed)
  whole = random_farm(edit rng, 18)
  names = whole.turbines.map(turbine => turbine.name)
  (down, requested) = (rng.sample(names, rng.between(1, 9)), rng.sample(names, each(6, 15)))
  winds = random_winds(edit rng, 2)
  shifts = [5, 0, 6, 1, 6].map(crews => Shift {
    name: "day",
    crews,
    winds: winds.map(wind => Wind { ..wind, speed: 7.0 + rng.float() }),
  })

  farm = leave_out(whole, down, requested)
  turbines = find_turbines(farm, requested)
  for job, cost in solo_costs(Site.new(farm), shifts, turbines)[0] {
    name = farm.turbines[turbines[job]].name
    expect cost.is_near(
      plain.cost_with_down(whole, shifts[0].winds, down, [name]),
      tolerance(winds),
    )
    if down.has(name) { expect cost == 0.0 }
  }

  costed = make_plan(farm, without_limits(shifts, turbines))
  stops = costed.plan.stops().map(own => own.map(turbine => farm.turbines[turbine].name))
  expect stops.flat_map(own => own).sorted() == requested.sorted()
  for index, stopped in stops {
    cost = costed.costs[index].energy
    expected = plain.cost_with_down(whole, shifts[index].winds, down, stopped)
    expect cost.is_near(expected, tolerance(winds))
    if stopped.all(name => down.has(name)) { expect cost == 0.0 }
  }
}
