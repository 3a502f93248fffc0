// The two ways to pass a change in one turbine's wake on to those behind it.
import ./flow { faint_share }
import ./reach { Reach, Wake }
import ./row { Row, higher, highest, minus, zeros }

// It's quicker to pass a change on through this many wakes than to pick out the strong ones.
pub const few_wakes = 64

pub trait Passing {
  // Visits the wakes from a slot that a change in its squared deficit has to go through.
  each_wake(self, reach: Reach, slot: Size, change: Row, visit: fn(Wake))

  // Once changes have been passed to a rotor that `felt` this much, its sum may be off by a tiny
  // share of what this returns.
  most_felt(self, reach: Reach, slot: Size, felt: Row) -> Row
}

// Passes on every change, and so is off only by rounding.
pub data AllChanges {}

pub AllChanges is Passing {
  inline fn each_wake(self, reach: Reach, slot: Size, _change: Row, visit: fn(Wake)) {
    for wake in reach.wakes_from(slot) { visit(wake) }
  }

  inline fn most_felt(self, _reach: Reach, _slot: Size, felt: Row) -> Row { felt }
}

// Leaves out the faint changes. The reach has to have its strengths.
pub data StrongChanges {}

pub StrongChanges is Passing {
  inline fn each_wake(self, reach: Reach, slot: Size, change: Row, visit: fn(Wake)) {
    if reach.wakes_from(slot).size <= few_wakes {
      for wake in reach.wakes_from(slot) { visit(wake) }
      return
    }

    size = highest(higher(change, minus(zeros, change)))
    if size > 0.0 { reach.each_stronger(slot, faint_share / size, visit) }
  }

  // A change is faint beside what the rotor felt when the strengths were found. Stops may have
  // taken most of that away since.
  inline fn most_felt(self, reach: Reach, slot: Size, felt: Row) -> Row {
    higher(felt, reach.felt_then[slot])
  }
}
