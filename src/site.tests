import ./samples { farm_at }

test "farms that stand apart are separate blocks" {
  site = Site.new(farm_at([(0.0, 0.0), (9000.0, 0.0), (500.0, 0.0), (9500.0, 0.0), (0.0, 9000.0)]))
  expect site.rotors.map(rotor => rotor.block) == [0, 2, 0, 2, 1]
}

test "directions don't share an order if any rotors are nearly tip to tip" {
  expect Site.new(farm_at([(0.0, 0.0), (500.0, 0.0), (500.0, 88.0)])).widest_fan == 0.0
  expect Site.new(farm_at([(0.0, 0.0), (500.0, 0.0), (500.0, 89.0)])).widest_fan == 10.0
}
