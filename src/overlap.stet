// How much of a rotor a wake covers. There are no library calls here, so it runs in vector lanes.

// Where a target is from a source, and the source's radius, all in radii of the target.
pub data Offset { behind: F32, aside: F32, above: F32, radius: F32 }

// This pads a list of offsets, and has no weight.
pub const abreast = Offset { behind: 0.0, aside: 2.0, above: 0.0, radius: 1.0 }

// Returns the square of the share of a wake's first deficit that the target feels, after the cone
// has widened and perhaps partly missed.
pub inline fn weight(offset: Offset, expansion: F32) -> F32 {
  // A turbine never slows one that's upwind of it, or abreast of it.
  claim if offset.behind <= 0.0 { result == 0.0 }

  cone = expansion.mul_add(offset.behind, offset.radius)
  distance = offset.aside.mul_add(offset.aside, offset.above * offset.above).sqrt()
  narrowness = offset.radius * (1.0 / cone)
  share = covered_fraction(1.0, cone, distance) * narrowness * narrowness
  if offset.behind > 0.0 { share * share } else { 0.0 }
}

// Returns the fraction of the rotor's disk that's inside the wake's, from their radii and the
// distance between their centers.
pub inline fn covered_fraction(rotor: F32, wake: F32, distance: F32) -> F32 {
  // Where the circles cross, their common chord cuts a cap off each, and the overlap is those two
  // caps. Unlike the law of cosines, this stays accurate in F32 when the wake is very wide.
  depth = rotor + wake - distance
  margin = wake - rotor
  scale = depth / (2.0 * distance)
  rotor_cap = cap_fraction(scale * (distance + margin) * (1.0 / rotor))
  wake_cap = cap_fraction(scale * (distance - margin) * (1.0 / wake))
  area_ratio = (wake * wake) * (1.0 / (rotor * rotor))

  nested = if margin >= 0.0 { 1.0 } else { area_ratio }
  crossing = rotor_cap + wake_cap * area_ratio
  if depth <= 0.0 { 0.0 } else if distance <= margin.abs() { nested } else { crossing }
}

// Returns the fraction of a disk of radius 1 that's in a cap of this height, from 0 to 2.
inline fn cap_fraction(height: F32) -> F32 {
  // A cap of more than half the disk is what a smaller one leaves. Rounding can take a height just
  // past 2, which is why this needs `abs`.
  h = (if height > 1.0 { 2.0 - height } else { height }).abs()

  // The exact fraction is (acos(1 - h) - (1 - h) sqrt(2h - h^2)) / pi. That's h^1.5 times a smooth
  // function, which this polynomial interpolates at six Chebyshev points, to within 2e-7.
  high_terms = h.mul_add(h.mul_add(-0.000394187421, -0.0000170404746), -0.00177182441)
  smooth = h.mul_add(h.mul_add(h.mul_add(high_terms, -0.00799348444), -0.0900343407), 0.600210877)
  smaller = h * h.sqrt() * smooth
  if height > 1.0 { 1.0 - smaller } else { smaller }
}

// The same weight for a wake that covers the whole rotor.
pub inline fn full_weight(offset: Offset, expansion: F32) -> F32 {
  // A turbine never slows one that's upwind of it, or abreast of it.
  claim if offset.behind <= 0.0 { result == 0.0 }

  narrowness = offset.radius / expansion.mul_add(offset.behind, offset.radius)
  share = narrowness * narrowness
  if offset.behind > 0.0 { share * share } else { 0.0 }
}

// A wake is wide if its radius is this many times those of both rotors.
pub const wide_radii = 6.0

// The same weight for a wide wake, in about half the time. The share is within a millionth.
pub inline fn wide_weight(offset: Offset, expansion: F32) -> F32 {
  // A turbine never slows one that's upwind of it, or abreast of it.
  claim if offset.behind <= 0.0 { result == 0.0 }

  cone = expansion.mul_add(offset.behind, offset.radius)
  ratio = 1.0 / cone
  off_center = offset.aside.mul_add(offset.aside, offset.above.mul_add(offset.above, -1.0))

  // The circles cross at an angle whose cosine is 1 if the rotor is covered, and -1 if it's missed.
  exact = cone.mul_add(cone, -off_center) * (0.5 * ratio)
  at_most_1 = if exact < 1.0 { exact } else { 1.0 }
  cosine = if at_most_1 > -1.0 { at_most_1 } else { -1.0 }
  sine_squared = cosine.mul_add(-cosine, 1.0)

  // A straight edge would cut off (angle - sine * cosine) / pi, or leave that much. Here that's the
  // sine cubed times `cap`, which is fitted to within 1.4e-5.
  c = cosine.abs()
  high_terms = c.mul_add(c.mul_add(-0.137285090, 0.453193540), -0.695595997)
  cap = c.mul_add(c.mul_add(c.mul_add(high_terms, 0.726074839), -0.635209503), 0.499986494)

  // The edge's curve takes off the sine cubed times `bend`, a series in the ratio of the radii.
  (a, b) = (ratio * cosine, ratio * ratio)
  in_a = a.mul_add(a.mul_add(a.mul_add(1.69765273, 1.01859164), 0.636619772), 0.424413182)
  bend = ratio * b.mul_add(a.mul_add(-0.636619772, -0.169765273), in_a)

  part = sine_squared * sine_squared.sqrt() * ((if cosine > 0.0 { -cap } else { cap }) - bend)
  covered = if cosine > 0.0 { 1.0 + part } else { part }
  narrowness = offset.radius * ratio
  share = covered * narrowness * narrowness
  if offset.behind > 0.0 { share * share } else { 0.0 }
}
