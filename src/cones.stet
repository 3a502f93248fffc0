// Wakes as seen from above, for quickly finding those that may reach a place.
//
// A cone whose sides have some slope reaches a point that's `along` the wind and `across` it if
// `slope * along + across` is past its left key, and `slope * along - across` is past its right.
import masks
import ./row { least_of }

// This many cones are tested at once.
const batch = 64

// The lists go on past the last cone, so that a whole batch can always be read.
pub type Cones { left: List<F32> = [], right: List<F32> = [] }

// The keys of one cone, or how far a rotor or a block reaches in them.
pub data Keys { left: F32, right: F32 }

pub const nowhere = Keys { left: -F32.infinity(), right: -F32.infinity() }

pub inline fn Keys.widened(self, by: F32) -> Keys { Keys { left: @left + by, right: @right + by } }

pub inline fn Keys.union(self, other: Keys) -> Keys {
  Keys {
    left: if @left > other.left { @left } else { other.left },
    right: if @right > other.right { @right } else { other.right },
  }
}

pub fn Cones.new() -> Cones { Cones {} }

// Replaces the cones with `count` others.
pub inline fn Cones.fill(edit self, count: Size, keys_of: fn(Size) -> Keys) {
  @left.grow_to(count + batch, 0.0)
  @right.grow_to(count + batch, 0.0)
  edit left = @left[..count]
  edit right = @right[..count]
  for index in 0..count {
    keys = keys_of(index)
    (left[index], right[index]) = (keys.left, keys.right)
  }
}

pub inline fn Cones.keys(self, index: Size) -> Keys {
  Keys { left: @left[index], right: @right[index] }
}

// Returns keys that are no higher than those of any cone from `from` up to `to`.
pub inline fn Cones.least(self, from: Size, to: Size) -> Keys {
  Keys {
    left: least_of(@left[from..], to - from, key => key),
    right: least_of(@right[from..], to - from, key => key),
  }
}

// Visits, in order, each cone from `from` up to `to` whose keys are both within the limits.
pub inline fn Cones.each_within(self, from: Size, to: Size, limits: Keys, visit: fn(Size)) {
  for at in from..to by batch {
    (left, right) = (@left[at..at + batch], @right[at..at + batch])
    var hits = masks.bitmask_x64(k => left[k] < limits.left)
      & masks.bitmask_x64(k => right[k] < limits.right)
    if to - at < batch { hits &= (u64(1) << (to - at)) - 1 }
    while hits != 0 {
      visit(at + masks.first_set_bit(hits))
      hits = masks.clear_first_set_bit(hits)
    }
  }
}
