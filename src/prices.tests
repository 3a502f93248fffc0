import random
import ./plain
import ./samples { random_cluster, tolerance, winds_along }
import ./shift { solo_costs }

test "the price of every change matches the plain version" (seed: u32) {
  var rng = random.new(seed)
  farm = random_cluster(edit rng, 2, 5)
  shifts = List.filled(2, Shift { name: "day", crews: 3, winds: winds_along(edit rng, 3) })
  turbines = rng.sample(List.filled_by(10, index => Size(index)), 6)
  plan = Plan.checked(turbines, [3, 3], [0, 1, 1, 0, 1, 0]) else panic("that fits")
  site = Site.new(farm)
  unknown = List.filled(2, Prices.apart([], []))
  prices = reprice(site, shifts, plan, solo_costs(site, shifts, turbines), [0], unknown)[0]

  for leaving in [none, some(Size(0)), some(1), some(2)] {
    for joining in [none, some(Size(1)), some(2), some(4)] {
      var jobs = copy prices.inside
      if leaving is some(place) { _ = jobs.remove(place) }
      if joining is some(job) { jobs.push(job) }
      cost = plain.stop_cost(farm, shifts[0].winds, jobs.map(job => turbines[job]))
      expect (prices.cost + prices.rise(leaving, joining)).is_near(cost, tolerance(shifts[0].winds))
    }
  }
}
