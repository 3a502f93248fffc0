// A row is a vector of floats. In a `simd fn`, a loop over its lanes becomes vector instructions.

pub const lanes = 16

pub type Row = [F32; lanes]

pub const zeros: Row = [0.0; lanes]

pub inline fn minus(a: Row, b: Row) -> Row {
  var difference = zeros
  for k in 0..lanes { difference[k] = a[k] - b[k] }
  difference
}

// Floats are added in the order that's written, so this folds the row in halves to stay in vectors.
pub inline fn dot(a: Row, b: Row) -> F32 {
  var eight = [F32(0); 8], four = [F32(0); 4]
  for k in 0..8 { eight[k] = a[k] * b[k] + a[k + 8] * b[k + 8] }
  for k in 0..4 { four[k] = eight[k] + eight[k + 4] }
  (four[0] + four[2]) + (four[1] + four[3])
}
