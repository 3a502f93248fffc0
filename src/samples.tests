// Inputs that several modules' tests share.
import ./curve { Curve, Point }

pub fn curve_of(rows: [(F64, F64, F64)]) -> Curve {
  var built = Curve.new()
  for (speed, power, thrust) in rows {
    built.add(Point { speed, power, thrust }) catch _ { panic("a sample's speeds rise") }
  }

  built
}

// Power is 200 kW for each m/s above 3, up to 2,000 kW. A thrust of 0.75 halves the wind.
pub fn small_model() -> Curve {
  curve_of([(4.0, 200.0, 0.75), (13.0, 2000.0, 0.75), (25.0, 2000.0, 0.05)])
}

// Like some real tables, it has a thrust coefficient above 1 in light wind.
pub fn large_model() -> Curve {
  curve_of([
    (3.0, 40.0, 1.13),
    (5.0, 400.0, 0.9),
    (8.0, 1770.0, 0.8),
    (11.4, 5000.0, 0.7),
    (15.0, 5000.0, 0.25),
    (25.0, 5000.0, 0.06),
    (30.0, 2000.0, 0.03),
  ])
}
