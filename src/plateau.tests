import ./samples { curve_of, large_model, small_model }

test "the stronger the wakes, the stronger the wind has to be" {
  // From 13 m/s the small model makes 2,000 kW, and its wake takes at most half of the wind.
  expect lossless([small_model()], 0.0).low.is_near(13.0, 0.02)
  expect lossless([small_model()], 0.25).low.is_near(13.0 / 0.75, 0.03)
  expect not lossless([small_model()], 1.0).has(25.0)
}

test "it ends where any model's power falls off, and there's none if one's never stops rising" {
  speeds = lossless([small_model(), large_model()], 0.0625)
  expect speeds.has(25.0) and not speeds.has(25.1)

  rising = curve_of([(3.0, 0.0, 0.1), (30.0, 9000.0, 0.1)])
  expect not lossless([small_model(), rising], 0.0).has(each(3.0, 20.0, 30.0))
}
