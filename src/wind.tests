test "winds are sorted by direction and then speed, whatever their order" {
  north = Wind { direction: 0.0, speed: 7.0, hours: 1.0 }
  west = Wind { direction: 270.0, speed: 5.0, hours: 2.0 }
  gale = Wind { ..west, speed: 20.0 }
  var winds: List<Wind> = [gale, north, west]
  expect sort_into_fans(edit winds, 10.0) == [0, 1, 3] and winds == [north, west, gale]
}

test "sorting keeps every wind" (rows: List<(u16, u8)>) {
  var winds = rows.map(((turn, speed)) => Wind {
    direction: F64(turn % 1441) / 4.0,
    speed: F64(speed),
    hours: 1.0,
  })

  expected = winds.sorted_by(wind => (wind.direction, wind.speed))
  _ = sort_into_fans(edit winds, 10.0)
  expect winds == expected
}

test "a fan is narrower where directions are closer, and never wider than is allowed" {
  (step, widest, size) = each((1.0, 10.0, 7), (0.125, 10.0, 19), (1.0, 2.0, 3), (0.125, 0.0, 1))
  var winds = List.filled_by(2 * size, at => {
    Wind { direction: step * F64(2 * size - at), speed: 7.0, hours: 1.0 }
  })

  expect sort_into_fans(edit winds, widest) == [0, size, 2 * size]
  expect winds[0].direction == step
}

test "a sector is centered on its direction, and wraps around north" {
  winds = spread([Wind { direction: 0.0, speed: 7.0, hours: 8.0 }], 4.0)
  expect winds.map(wind => wind.direction) == [358.5, 359.5, 0.5, 1.5]
  expect winds.all(wind => wind.speed == 7.0 and wind.hours == 2.0)
}

test "a sector of up to a degree is just its direction" {
  west = Wind { direction: 270.0, speed: 5.0, hours: 2.0 }
  expect spread([west], each(0.0, 0.5, 1.0)) == [west]
}

test "spreading keeps the hours" (width: Width) {
  winds = spread([Wind { direction: 10.0, speed: 7.0, hours: 8.0 }], width)
  expect winds.sum(wind => wind.hours).is_near(8.0, 1e-9)
}
