test "wakes never turn the wind around" {
  expect slowed([8.0; lanes], [each(1.0, 1.5); lanes]) == zeros
}
