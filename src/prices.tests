import random
import ./plain
import ./samples {
  any_time, fading_line, farm_at, random_cluster, random_farm, random_winds, steady, tolerance,
  winds_along,
}
import ./shift { solo_costs }

// Returns the cost in each shift of stopping its set of turbines together.
fn costs_by_shift(site: Site, shifts: [Shift], sets: [List<Size>]) -> List<F64> {
  all = List.filled_by(shifts.size, shift => Size(shift))
  (turbines, crews) = (sets.flat_map(set => set), sets.map(set => Size(set.size)))
  shift_of = all.flat_map(shift => List.filled(crews[shift], shift))
  plan = Plan.checked(turbines, crews, any_time(crews.size, turbines.size), shift_of)
    else panic("that fits")
  solo = List.filled(shifts.size, List.filled(turbines.size, 0.0))
  Pricer.new(site, shifts, solo).price(plan).map(own => own.cost().energy)
}

test "stopping the front turbine gives its wake back, unless the one behind is stopped too" {
  farm = farm_at([(0.0, 0.0), (800.0, 0.0)])
  expect costs_by_shift(Site.new(farm), List.filled(4, steady(270.0, 8.0, 1)), [
    [],
    [0],
    [1],
    [0, 1],
  ]) == [0.0, 8000.0, 8000.0, 18_000.0]
}

test "stopping all that shade a turbine lets it start, in a wind of exactly its first speed" {
  (farm, shift) = (fading_line(F64(each(400..420))), steady(270.0, 4.0, 5))
  expect costs_by_shift(Site.new(farm), [shift], [[1, 2, 3, 4, 5]])[0]
    .is_near(plain.stop_cost(farm, shift.winds, [1, 2, 3, 4, 5]), tolerance(shift.winds))
}

fn check_sets(seed: u32) {
  var rng = random.new(seed)
  farm = random_farm(edit rng, 8)
  shift = Shift { name: "day", crews: 1, winds: random_winds(edit rng, 3) }
  all: List<Size> = [0, 1, 2, 3, 4, 5, 6, 7]
  var sets = List<List<Size>>()
  for _ in 0..19 { sets.push(rng.sample(all, rng.below(5))) }

  site = Site.new(farm)
  costs = costs_by_shift(site, List.filled(sets.size, shift), sets)
  for index, set in sets {
    expect costs[index].is_near(plain.stop_cost(farm, shift.winds, set), tolerance(shift.winds))
    expect costs_by_shift(site, [shift], [set]) == [costs[index]]
  }
}

test "a set's cost matches the plain version, and is the same in any shift" (seed: u32) {
  check_sets(seed)
}

test "a set costs the same in any shift, even where the order of adding its wakes matters" {
  check_sets(255)
}

test "the price of every change matches the plain version" (seed: u32) {
  var rng = random.new(seed)
  farm = random_cluster(edit rng, 2, 5)
  shifts = List.filled(2, Shift { name: "day", crews: 3, winds: winds_along(edit rng, 3) })
  turbines = rng.sample(List.filled_by(10, index => Size(index)), 6)
  plan = Plan.checked(turbines, [3, 3], any_time(2, 6), [0, 1, 1, 0, 1, 0]) else panic("that fits")
  site = Site.new(farm)
  solo = solo_costs(site, shifts, turbines)
  prices = Pricer.new(site, shifts, solo).price(plan)[0]

  for leaving in [none, some(Size(0)), some(1), some(2)] {
    for joining in [none, some(Size(1)), some(2), some(4)] {
      var jobs = copy prices.inside
      if leaving is some(place) { _ = jobs.remove(place) }
      if joining is some(job) { jobs.push(job) }
      cost = plain.stop_cost(farm, shifts[0].winds, jobs.map(job => turbines[job]))
      expect (prices.cost().energy + prices.rise(leaving, joining)).is_near(
        cost,
        tolerance(shifts[0].winds),
      )
    }
  }
}
