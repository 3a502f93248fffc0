// A row is a vector of floats. In a `simd fn`, a loop over its lanes becomes vector instructions.

pub const lanes = 16

pub type Row = [F32; lanes]

pub const zeros: Row = [0.0; lanes]

// The most rows of speeds that a turbine is solved in at once. Its sums for this many stay in
// registers.
pub const max_rows = 4

const positions: Row = [
  0.0, 1.0, 2.0, 3.0, 4.0, 5.0, 6.0, 7.0, 8.0, 9.0, 10.0, 11.0, 12.0, 13.0, 14.0, 15.0,
]

pub inline fn plus(a: Row, b: Row) -> Row {
  var sum = zeros
  for k in 0..lanes { sum[k] = a[k] + b[k] }
  sum
}

pub inline fn minus(a: Row, b: Row) -> Row {
  var difference = zeros
  for k in 0..lanes { difference[k] = a[k] - b[k] }
  difference
}

pub inline fn lower(a: Row, b: Row) -> Row {
  var least = zeros
  for k in 0..lanes {
    least[k] = if a[k] < b[k] { a[k] } else { b[k] }
  }

  least
}

pub inline fn higher(a: Row, b: Row) -> Row {
  var most = zeros
  for k in 0..lanes {
    most[k] = if a[k] > b[k] { a[k] } else { b[k] }
  }

  most
}

pub inline fn scaled_onto(sum: Row, scale: F32, row: Row) -> Row {
  var more = zeros
  for k in 0..lanes { more[k] = scale.mul_add(row[k], sum[k]) }
  more
}

pub inline fn plus_product(sum: Row, a: Row, b: Row) -> Row {
  var more = zeros
  for k in 0..lanes { more[k] = a[k].mul_add(b[k], sum[k]) }
  more
}

pub inline fn total(row: Row) -> F32 { fold(row, (x, y) => x + y) }

pub inline fn lowest(row: Row) -> F32 {
  claim if (every k in 0..lanes { not row[k].is_nan() }) {
    every k in 0..lanes { result <= row[k] }
  }

  fold(row, (x, y) => if x < y { x } else { y })
}

pub inline fn highest(row: Row) -> F32 {
  fold(row, (x, y) => if x > y { x } else { y })
}

// Returns the lowest value among the first `count` items. The list needs room for a row more.
pub inline fn least_of<T>(items: [T], count: Size, value: fn(T) -> F32) -> F32 {
  claim every at in 0..count { not value(items[at]) < result }

  var least = [F32.infinity(); lanes]
  for at in 0..count by lanes {
    invariant every k in 0..lanes { not least[k].is_nan() }
    invariant every done in 0..min(at, count) { not value(items[done]) < least[done % lanes] }

    least = lower_of(least, items[at..at + lanes], min(count - at, lanes), value)
  }

  prove every at in 0..count { lowest(least) <= least[at % lanes] }
  lowest(least)
}

// Lowers each of the first `count` lanes to its item's value, if that's lower.
inline fn lower_of<T>(least: Row, items: [T], count: Int, value: fn(T) -> F32) -> Row {
  require items.size == lanes, 0 <= count <= lanes
  claim every k in 0..lanes { least[k].is_nan() or result[k] <= least[k] }
  claim every k in 0..count { not value(items[k]) < result[k] }

  var lowered = zeros
  for k in 0..lanes {
    own = value(items[k])
    next = if positions[k] < F32(count) { own } else { F32.infinity() }
    lowered[k] = if next < least[k] { next } else { least[k] }
  }

  lowered
}

// Floats are combined in the order that's written, so this goes by halves to stay in vectors.
inline fn fold(row: Row, combine: fn(F32, F32) -> F32) -> F32 {
  var eight = [F32(0); 8], four = [F32(0); 4]
  for k in 0..8 { eight[k] = combine(row[k], row[k + 8]) }
  for k in 0..4 { four[k] = combine(eight[k], eight[k + 4]) }
  combine(combine(four[0], four[2]), combine(four[1], four[3]))
}
