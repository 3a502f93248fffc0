import random
import ./plain
import ./samples { curve_of, large_model, random_model, small_model }

fn power_at(speed: F32) -> F32 { small_model().at([speed; lanes], speed).0[0] }

// It has a row for each 0.5 m/s from 3 to 31, which fills a grid.
fn fine_model() -> Curve {
  curve_of(List.filled_by(57, row => {
    (3.0 + F64(row) / 2.0, 3.0 * F64(min(row * row, 900)) + 7.0, 0.9 - F64(row % 13) / 20.0)
  }))
}

test "a table gets a grid only if all its rows fall on the edges of cells" {
  expect small_model().grid is not none and fine_model().grid is not none
  expect large_model().grid is none
  expect curve_of([(3.5, 1.0, 1.0), (31.5, 1.0, 1.0)]).grid is none
}

test "power is interpolated within the table, ends included, and is 0 outside it" {
  expect power_at(each(0.0, 3.999, 25.001)) == 0.0
  expect power_at(4.0) == 200.0
  expect power_at(8.5) == 1100.0
  expect power_at(25.0) == 2000.0
}

test "each lane's power and thrust match the plain version, whatever the others hold" (
  eighths: [u8; 16],
) {
  model = each(small_model(), large_model(), fine_model())
  var speeds = zeros
  scale: F32 = each(8.0, 16.0)
  for k in 0..lanes { speeds[k] = F32(eighths[k]) / scale }

  (power, thrust) = model.at(speeds, highest(speeds))
  for k in 0..lanes {
    (plain_power, plain_thrust) = plain.look_up(model.points, F64(speeds[k]))
    expect F64(power[k]).is_near(plain_power, 0.005)
    expect F64(thrust[k]).is_near(plain_thrust, 1e-6)
  }
}

test "a table of any shape matches the plain version, at its own speeds and between them" (
  seed: u32,
) {
  var rng = random.new(seed), speeds = zeros
  model = random_model(edit rng, [0.0, 3.0, 3.1][rng.below(3)])
  (first, last) = (model.points[0], model.points[model.points.size - 1])
  for edit speed in speeds { speed = F32(1.2 * last.speed * rng.float()) }

  (power, thrust) = model.at(speeds, highest(speeds))
  for k in 0..lanes {
    (plain_power, plain_thrust) = plain.look_up(model.points, F64(speeds[k]))
    expect F64(power[k]).is_near(plain_power, 0.005)
    expect F64(thrust[k]).is_near(plain_thrust, 1e-5)
  }

  for point in model.points {
    expect F64(model.at([F32(point.speed); lanes], F32(point.speed)).0[0]) == point.power
  }

  for speed in [F32(first.speed).nextafter(0.0), F32(last.speed).nextafter(1000.0)] {
    if speed > 0.0 { expect model.at([speed; lanes], speed) == (zeros, zeros) }
  }
}

test "a speed that doesn't rise, or rises too little to divide by, is refused" {
  (first, second) = each((5.0, 4.0), (5.0, 5.0), (0.0, 1e-40))
  var model = Curve.new()
  model.add(Point { speed: first, power: 0.0, thrust: 0.0 })
  expect model.add(Point { speed: second, power: 1e9, thrust: 1.0 }) fails SpeedNotRising {}
}
