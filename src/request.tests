import ./samples { farm_at, steady }

// Returns a letter for each shift that T1 is allowed in. Their winds are 5, 12, 9 and 20 m/s.
fn allowed_days(rows: [Limits], max_wind: Speed?) -> Text {
  shifts = [5.0, 12.0, 9.0, 20.0].map(speed => steady(0.0, speed, 1))
  allowed = Request { names: ["T1"], rows, max_wind }.allowed(
    farm_at([(0.0, 0.0), (800.0, 0.0)]),
    shifts,
    [1],
  )
  List.filled_by(4, at => if allowed[at][0] { ["a", "b", "c", "d"][at] } else { "-" }).join("")
}

fn row(max_wind: Speed?, earliest: Size?, latest: Size?) -> Limits {
  Limits { turbine: "T1", max_wind, earliest, latest }
}

test "dates include their shifts, and a wind limit its speed" {
  expect allowed_days([row(none, none, none)], none) == "abcd"
  expect allowed_days([row(none, 1, 2)], none) == "-bc-"
  expect allowed_days([row(none, 3, 3)], none) == "---d"
  expect allowed_days([row(9.0, none, none)], none) == "a-c-"
  expect allowed_days([row(0.0, none, none)], none) == "----"
}

test "a turbine keeps the limits of all its rows and --max-wind, and of no other's" {
  expect allowed_days([row(30.0, 1, none), row(none, none, 2)], 10.0) == "--c-"
  expect allowed_days([row(9.0, none, none), row(none, none, none)], 30.0) == "a-c-"
  expect allowed_days([row(none, 2, none), row(none, none, 1)], none) == "----"
  expect allowed_days([Limits { ..row(0.0, 3, 3), turbine: "T0" }], none) == "abcd"
}
