import random
import ./batch { Spell, batches_of, energy_of }
import ./plain
import ./samples { random_cluster, tolerance, winds_along }
import ./site { Site }

test "every set's cost matches the plain version, however few variants are kept" (seed: u32) {
  var rng = random.new(seed)
  farm = random_cluster(edit rng, 2, 5)
  winds = winds_along(edit rng, 2)
  turbines = rng.sample(List.filled_by(10, index => Size(index)), 5)
  (site, crews, most_variants) = (Site.new(farm), rng.between(1, 5), rng.below(100))
  var costs = List.filled(32, 0.0), scene = Scene.new()
  for batch in batches_of(site, winds.map(wind => Spell { shift: 0, wind })) {
    scene.load(site, batch, batch.fan(site), turbines)
    for set, share in subset_shares(scene, site.curves, crews, most_variants) {
      costs[set] += energy_of(share, batch.hours())
    }
  }

  add_subsets(edit costs)
  for set, cost in costs {
    stopped = [0, 1, 2, 3, 4].filter(job => (set >> job) & 1 == 1).map(job => turbines[job])
    if stopped.size <= crews {
      expect cost.is_near(plain.stop_cost(farm, winds, stopped), tolerance(winds))
    }
  }
}
