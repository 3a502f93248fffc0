// Shares out what a turbine loses among some of the wakes that it feels.
import ./fan { Fan }
import ./row { Row, lanes, scaled_onto, total, zeros }

// Some of a fan's wakes. Those on slot s are in `wakes`, from `starts[s]` up to `starts[s + 1]`.
pub data Watch { starts: List<u32>, wakes: List<u32> }

// Energy is in kWh. `taken` has what each watched wake takes. For each slot, `unexplained` has the
// sum over the winds of what the other wakes take or give.
pub type Blame { pub readonly taken: List<F32>, pub readonly unexplained: List<F32>, watch: Watch }

pub fn Blame.new(take watch: Watch) -> Blame {
  Blame {
    taken: List.filled(watch.wakes.size, F32(0)),
    unexplained: List.filled(watch.starts.size - 1, F32(0)),
    watch,
  }
}

// `felt` and `lost` have the slot's squared deficit and its loss in each wind. `weights` has a
// number for each of the fan's wakes, and `casts` has `n` rows for each slot.
pub inline fn Blame.share_out<n>(
  edit self,
  fan: Fan,
  weights: [F32],
  casts: [Row],
  slot: Size,
  felt: [Row; n],
  lost: [Row; n],
) {
  var per_felt = [zeros; n], rest = felt
  for row in 0..n {
    for k in 0..lanes {
      quotient = lost[row][k] / felt[row][k]
      per_felt[row][k] = if felt[row][k] > 0.0 { quotient } else { 0.0 }
    }
  }

  for at in @watch.starts[slot]..@watch.starts[slot + 1] {
    wake = @watch.wakes[at]
    (weight, first) = (weights[wake], Int(fan.sources[wake]) * n)
    cast = casts[first..first + n]
    var taken = zeros
    for row in 0..n {
      rest[row] = scaled_onto(rest[row], -weight, cast[row])
      for k in 0..lanes { taken[k] = per_felt[row][k].mul_add(cast[row][k], taken[k]) }
    }

    @taken[at] += weight * total(taken)
  }

  var unexplained = zeros
  for row in 0..n {
    for k in 0..lanes { unexplained[k] += (per_felt[row][k] * rest[row][k]).abs() }
  }

  @unexplained[slot] += total(unexplained)
}
