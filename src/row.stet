// A row is a vector of floats. In a `simd fn`, a loop over its lanes becomes vector instructions.

pub const lanes = 16

pub type Row = [F32; lanes]

pub const zeros: Row = [0.0; lanes]
