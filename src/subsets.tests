import random
import ./batch { Batch, Spell, batches_of, energy_of }
import ./plain
import ./farm { Farm }
import ./samples { curve_of, fading_line, random_cluster, tolerance, winds_along, with_bare_towers }
import ./site { Site }
import ./wind { Wind }

fn batches_for(site: Site, winds: [Wind]) -> List<Batch> {
  batches_of(site, winds.map(wind => Spell { shift: 0, wind }))
}

// Returns what each set of the turbines costs, by its shares. It's only right for a set that the
// crews can do.
fn costs_by_shares(
  site: Site,
  batches: [Batch],
  turbines: [Size],
  crews: Size,
  most_variants: Size,
) -> List<F64> {
  var costs = List.filled(1 << turbines.size, 0.0), scene = Scene.new()
  for batch in batches {
    scene.load(site, batch, batch.fan(site), turbines)
    for set, share in subset_shares(scene, site.curves, crews, most_variants) {
      costs[set] += energy_of(share, batch.hours())
    }
  }

  add_subsets(edit costs)
  costs
}

fn jobs_of(set: Int) -> List<Size> {
  List.filled_by(32, job => Size(job)).filter(job => (set >> job) & 1 == 1)
}

test "every set's cost matches the plain version, however few variants are kept" (seed: u32) {
  var rng = random.new(seed)
  farm = random_cluster(edit rng, 2, 5)
  winds = winds_along(edit rng, 2)
  turbines = rng.sample(List.filled_by(10, index => Size(index)), 5)
  (site, crews, most_variants) = (Site.new(farm), rng.between(1, 5), rng.below(100))
  costs = costs_by_shares(site, batches_for(site, winds), turbines, crews, most_variants)
  for set, cost in costs {
    stopped = jobs_of(set).map(job => turbines[job])
    if stopped.size <= crews {
      expect cost.is_near(plain.stop_cost(farm, winds, stopped), tolerance(winds))
    }
  }
}

// Every power has to be a whole number, so that the shares add up without rounding.
fn expect_costs_of_bare_towers(edit rng: random.Rng, farm: Farm, winds: [Wind]) {
  site = Site.new(farm)
  batch = batches_for(site, winds)[0]
  all = List.filled_by(farm.turbines.size, index => Size(index))
  turbines = rng.sample(all, 5)
  costs = costs_by_shares(site, [batch], turbines, 5, rng.below(300))
  var scene = Scene.new()
  outputs = List.filled_by(32, set => {
    stopped = jobs_of(set).map(job => turbines[job])
    towers = Site.new(with_bare_towers(farm, stopped))
    scene.load(towers, batch, batch.fan(towers), all)
    scene.nodes.sum(node => energy_of(node.power, batch.hours()))
  })

  expect costs == outputs.map(output => outputs[0] - output)
}

test "at a table's first speed, a set costs exactly what bare towers would" (seed: u32) {
  var rng = random.new(seed), farm = random_cluster(edit rng, 2, 6)
  farm.curves[1] = curve_of([(4.0, 330.0, 1.1), (12.0, 5000.0, 0.7)])
  winds = winds_along(edit rng, 4).map(wind => Wind { ..wind, speed: 4.0, hours: 1.0 })
  expect_costs_of_bare_towers(edit rng, farm, winds)
}

// Returns what each set of the turbines costs by its shares, and by switching them one at a time.
fn by_shares_and_switches(
  farm: Farm,
  winds: [Wind],
  turbines: [Size],
  most_variants: Size,
) -> List<(F64, F64)> {
  site = Site.new(farm)
  batch = batches_for(site, winds)[0]
  costs = costs_by_shares(site, [batch], turbines, turbines.size, most_variants)
  var scene = Scene.new()
  List.filled_by(costs.size, set => {
    scene.load(site, batch, batch.fan(site), turbines)
    var switched = 0.0
    for job in jobs_of(set) {
      switched += energy_of(scene.switch(site, job), batch.hours())
    }

    (costs[set], switched)
  })
}

test "upwind of many farms, a set costs the same as when no wake is taken as steady" (seed: u32) {
  var rng = random.new(seed)
  farm = random_cluster(edit rng, 6, 16)
  wind = Wind { direction: 267.0 + 6.0 * rng.float(), speed: 5.0 + 9.0 * rng.float(), hours: 1.0 }
  turbines = rng.sample(List.filled_by(16, index => Size(index)), 3)
  for (cost, switched) in by_shares_and_switches(farm, [wind], turbines, rng.below(1000)) {
    expect cost.is_near(switched, tolerance([wind]))
  }
}

test "a wake that's faint beside the others counts in a set that stops them" {
  var farm = fading_line(400.0)
  farm.turbines[5].x = -200_000.0
  wind = Wind { direction: 270.0, speed: 4.0, hours: 1.0 }
  for (cost, switched) in by_shares_and_switches(farm, [wind], [1, 2, 3, 4, 5], each(0, 1000)) {
    expect cost.is_near(switched, tolerance([wind]))
  }
}
