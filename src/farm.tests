import ./samples { farm_at }

test "the first collision is the one that testing every pair finds" (places: List<(i8, i8)>) {
  var turbines = farm_at(places.map(((x, y)) => (4.0 * F64(x), 4.0 * F64(y)))).turbines
  for index, edit turbine in turbines { turbine.diameter = [80.0, 20.0, 160.0][index % 3] }

  var expected: (Size, Size)? = none
  for later, turbine in reverse turbines {
    if turbines[..later].find_where(other => other.collides_with(turbine)) is some(earlier) {
      expected = (Size(later), Size(earlier))
    }
  }

  expect first_collision(turbines) == expected
}
