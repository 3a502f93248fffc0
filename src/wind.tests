test "winds are grouped by direction, whatever their order, without those that never blow" {
  north = Wind { direction: 0.0, speed: 7.0, hours: 1.0 }
  west = Wind { direction: 270.0, speed: 5.0, hours: 2.0 }
  gale = Wind { ..west, speed: 20.0 }
  expect by_direction([gale, north, Wind { ..north, hours: 0.0 }, west]) == [[north], [west, gale]]
}
