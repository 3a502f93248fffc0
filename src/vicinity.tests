import ./samples { farm_at }

// The turbines are 10 diameters apart.
fn names_around(count: Size, turbines: [Size]) -> List<Text>? {
  farm = farm_at(List.filled_by(count, at => (800.0 * F64(at), 0.0)))
  (try around(farm, turbines)).turbines.map(turbine => turbine.name)
}

test "a vicinity has the requested turbines in their order, and then the others near them" {
  expect names_around(30, [2, 1]) == ["T2", "T1", "T0", "T3", "T4", "T5", "T6"]
}

test "there's no vicinity if it would be over a third of the farm" {
  expect names_around(20, [2, 1]) is none
}
