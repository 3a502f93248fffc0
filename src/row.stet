// A row is a vector of floats. In a `simd fn`, a loop over its lanes becomes vector instructions.

pub const lanes = 16

pub type Row = [F32; lanes]

pub const zeros: Row = [0.0; lanes]

pub inline fn minus(a: Row, b: Row) -> Row {
  var difference = zeros
  for k in 0..lanes { difference[k] = a[k] - b[k] }
  difference
}

pub inline fn dot(a: Row, b: Row) -> F32 {
  var products = zeros
  for k in 0..lanes { products[k] = a[k] * b[k] }
  total(products)
}

pub inline fn total(row: Row) -> F32 { fold(row, (x, y) => x + y) }

pub inline fn lowest(row: Row) -> F32 {
  fold(row, (x, y) => if x < y { x } else { y })
}

pub inline fn highest(row: Row) -> F32 {
  fold(row, (x, y) => if x > y { x } else { y })
}

// Floats are combined in the order that's written, so this goes by halves to stay in vectors.
inline fn fold(row: Row, combine: fn(F32, F32) -> F32) -> F32 {
  var eight = [F32(0); 8], four = [F32(0); 4]
  for k in 0..8 { eight[k] = combine(row[k], row[k + 8]) }
  for k in 0..4 { four[k] = combine(eight[k], eight[k + 4]) }
  combine(combine(four[0], four[2]), combine(four[1], four[3]))
}
