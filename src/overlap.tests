import ./plain

test "the covered share is exact for disks that are apart, touching, nested or the same" {
  expect covered_fraction(40.0, 60.0, each(100.0, 500.0)) == 0.0
  expect covered_fraction(40.0, 60.0, each(0.0, 20.0)) == 1.0
  expect covered_fraction(64.0, 32.0, each(0.0, 32.0)) == 0.25
  expect covered_fraction(40.0, 40.0, 0.0) == 1.0
}

test "equal disks that pass through each other's centers share 39.1%" {
  expect covered_fraction(50.0, 50.0, 50.0).is_near(0.391002, 1e-6)
}

test "the covered share matches the plain version as a rotor crosses a wake's edge" {
  rotor = 64.0
  wake = each(2.0, 40.0, 63.875, 64.0, 64.125, 100.0, 1000.0, 20_000.0)
  for step in 0..=1100 {
    distance = max(wake + rotor + 1.0 - F64(step) / 8.0, 0.0)
    fast = covered_fraction(F32(rotor), F32(wake), F32(distance))
    expect F64(fast).is_near(plain.covered_fraction(rotor, wake, distance), 2e-6)
  }
}

test "a wide wake's share matches the plain version as a rotor crosses its edge" {
  (source, target) = each((64.0, 64.0), (64.0, 16.0), (20.0, 64.0))
  cone = each(wide_radii * 64.0, 1000.0, 20_000.0)
  for step in -1..=1100 {
    distance = if step < 0 { 0.0 } else { cone + 65.0 - F64(step) / 8.0 }
    offset = Offset {
      behind: F32((cone - source) / target),
      aside: F32(distance / target),
      above: 0.0,
      radius: F32(source / target),
    }

    fast = wide_weight(offset, 1.0)
    share = plain.covered_fraction(target, cone, distance) * (source / cone).powi(2)
    expect F64(fast).sqrt().is_near(share, 1e-6)
  }
}
