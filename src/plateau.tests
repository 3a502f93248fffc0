import random
import ./plain
import ./samples { curve_of, large_model, random_model, small_model }

test "the stronger the wakes, the stronger a wind has to be before it's skipped" {
  // From 13 m/s the small model makes 2,000 kW, and its wake takes at most half of the wind.
  expect lossless([small_model()], 0.0).low.is_near(13.0, 0.02)
  expect lossless([small_model()], 0.25).low.is_near(13.0 / 0.75, 0.03)
  expect not lossless([small_model()], 1.0).has(25.0)
}

test "skipping ends where any model's power falls off, and never starts if one's keeps rising" {
  speeds = lossless([small_model(), large_model()], 0.0625)
  expect speeds.has(25.0) and not speeds.has(25.1)

  rising = curve_of([(3.0, 0.0, 0.1), (30.0, 9000.0, 0.1)])
  expect not lossless([small_model(), rising], 0.0).has(each(3.0, 20.0, 30.0))
}

// Returns whether any speed is skipped.
fn expect_no_loss_at_worst(seed: u32) -> Bool {
  var rng = random.new(seed)
  curves = List.filled_by(rng.between(1, 2), _ => random_model(edit rng, 3.0))
  weight = rng.float().powi(3)
  speeds = lossless(curves, weight)
  if speeds.low > speeds.high { return false }

  // All that's upwind has the highest thrust of any speed that's been reached so far.
  for free in [speeds.low, (speeds.low + speeds.high) / 2.0, speeds.high - 1e-5] {
    if free < speeds.low { continue }
    var slowest = free
    for _ in 0..20 {
      var thrust = 0.0
      for curve in curves {
        for speed in curve.points.map(point => point.speed) + [slowest, free] {
          if not slowest <= speed <= free { continue }
          expect plain.look_up(curve.points, speed).0 == plain.look_up(curve.points, free).0
          thrust = max(thrust, min(plain.look_up(curve.points, speed).1, 1.0))
        }
      }

      slowest = free * (1.0 - weight.sqrt() * (1.0 - (1.0 - thrust).sqrt()))
    }
  }

  true
}

test "whatever the tables, the worst wakes cost nothing at a speed that's skipped" (seed: u32) {
  _ = expect_no_loss_at_worst(seed)
}

test "many of a thousand tables have speeds to skip, at which the worst wakes cost nothing" {
  skips = List.filled_by(1000, seed => expect_no_loss_at_worst(u32(seed)))
  expect skips.count(has_some => has_some) > 150
}
