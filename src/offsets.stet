// Many wakes' offsets, with a list for each field so that they load as rows.
import ./overlap { Offset }

// Weighing is a long chain of steps, so two rows are worked on together.
const at_once = 32

// The lists go on past what's in use, so that whole rows can always be read and written.
pub type Offsets {
  behind: List<F32> = [],
  aside: List<F32> = [],
  above: List<F32> = [],
  radius: List<F32> = [],
}

pub fn Offsets.new() -> Offsets { Offsets {} }

pub inline fn Offsets.make_room(edit self, count: Size) {
  @behind.grow_to(count + at_once, 0.0)
  @aside.grow_to(count + at_once, 0.0)
  @above.grow_to(count + at_once, 0.0)
  @radius.grow_to(count + at_once, 1.0)
}

// Sets `n` offsets from `at` on.
pub inline fn Offsets.put_row<n>(edit self, at: Size, offset_of: fn(Int) -> Offset) {
  var behind = [F32(0); n], aside = [F32(0); n], above = [F32(0); n], radius = [F32(0); n]
  for k in 0..n {
    offset = offset_of(k)
    (behind[k], aside[k], above[k], radius[k]) =
      (offset.behind, offset.aside, offset.above, offset.radius)
  }

  @behind[at..at + n].copy_from(behind)
  @aside[at..at + n].copy_from(aside)
  @above[at..at + n].copy_from(above)
  @radius[at..at + n].copy_from(radius)
}

// Sets `n` offsets from `to` on, by changing those from `from` on in another list.
pub inline fn Offsets.copy_row<n>(
  edit self,
  to: Size,
  other: Offsets,
  from: Size,
  change: fn(Offset) -> Offset,
) {
  (behind, aside) = (other.behind[from..from + n], other.aside[from..from + n])
  (above, radius) = (other.above[from..from + n], other.radius[from..from + n])
  @put_row<n>(to, k => {
    change(Offset { behind: behind[k], aside: aside[k], above: above[k], radius: radius[k] })
  })
}

// Sets the first `count` weights from the first `count` offsets.
pub inline fn Offsets.weigh(
  self,
  count: Size,
  edit weights: List<F32>,
  weight_of: fn(Offset) -> F32,
) {
  weights.grow_to(count + at_once, 0.0)
  for at in 0..count by at_once {
    (behind, aside) = (@behind[at..at + at_once], @aside[at..at + at_once])
    (above, radius) = (@above[at..at + at_once], @radius[at..at + at_once])
    var found = [F32(0); at_once]
    for k in 0..at_once {
      found[k] =
        weight_of(Offset { behind: behind[k], aside: aside[k], above: above[k], radius: radius[k] })
    }

    weights[at..at + at_once].copy_from(found)
  }
}
