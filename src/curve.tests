import ./plain
import ./samples { large_model, small_model }

fn power_at(speed: F32) -> F32 { small_model().at([speed; lanes]).0[0] }

test "power is interpolated within the table, ends included, and is 0 outside it" {
  expect power_at(each(0.0, 3.999, 25.001)) == 0.0
  expect power_at(4.0) == 200.0
  expect power_at(8.5) == 1100.0
  expect power_at(25.0) == 2000.0
}

test "each lane matches the plain version, whatever the others hold" (eighths: [u8; 16]) {
  model = large_model()
  var speeds = zeros
  for k in 0..lanes { speeds[k] = F32(eighths[k]) / 8.0 }

  (power, thrust) = model.at(speeds)
  for k in 0..lanes {
    (plain_power, plain_thrust) = plain.look_up(model.points, F64(speeds[k]))
    expect F64(power[k]).is_near(plain_power, 0.005)
    expect F64(thrust[k]).is_near(plain_thrust, 1e-6)
  }
}

test "a speed that doesn't rise, or rises too little to divide by, is refused" {
  (first, second) = each((5.0, 4.0), (5.0, 5.0), (0.0, 1e-40))
  var model = Curve.new()
  model.add(Point { speed: first, power: 0.0, thrust: 0.0 })
  expect model.add(Point { speed: second, power: 1e9, thrust: 1.0 }) fails SpeedNotRising {}
}
