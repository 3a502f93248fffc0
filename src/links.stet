// The wakes that matter to some turbines' stops, weighed in each lane of a batch.
//
// A stop affects the turbines that its wake reaches, and those that theirs reach. Only those, and
// all that shade them, need to be solved.
import masks
import ./batch { Batch }
import ./fan { Fan, Turn }
import ./overlap { Offset, abreast, wide_radii }
import ./row { Row, lanes, zeros }

// Turbines are known by their slots in the fan, and `steady` and `affected` go from upwind to
// downwind. Steady turbines are solved only once, so the weights of the wakes on them aren't kept.
// The list of weights is used again for each batch, and may be longer than it needs.
pub type Links {
  pub readonly fan: Fan = Fan.empty(),
  pub readonly jobs: List<u32> = [],    // the turbines that may be stopped
  pub readonly steady: List<u32> = [],  // those that no stop affects, but that have to be solved
  pub readonly affected: List<u32> = [],
  pub readonly weights: List<Row> = [],
  pub readonly first_wakes: List<u32> = [],  // for each affected slot, where its weights start
}

// This many wakes are sorted at a time, by the way to weigh them.
const at_once = 32

// About this many wakes are weighed together. That's few enough to stay in the cache.
const window = 192

pub fn Links.new() -> Links { Links {} }

// `fan` has to be the batch's.
pub fn Links.find(edit self, take fan: Fan, turbines: [Size]) {
  claim @jobs == turbines.map(turbine => @fan.slots[turbine])

  var is_affected = fan.marks(turbines)
  for slot in fan.order {
    if is_affected[slot] == 0 and fan.sources_of(slot).any(source => is_affected[source] != 0) {
      is_affected[slot] = 1
    }
  }

  is_needed = if is_affected.has(0) { fan.upwind_of(is_affected) } else { copy is_affected }
  @jobs = turbines.map(turbine => fan.slots[turbine])
  @affected = fan.order.filter(slot => is_affected[slot] != 0)
  @steady = fan.order.filter(slot => is_affected[slot] == 0 and is_needed[slot] != 0)
  @fan = fan
}

// Returns how many wakes there are on the affected slots.
pub fn Links.kept_wakes(self) -> Size { Size(@affected.sum(slot => @fan.sources_of(slot).size)) }

// Returns the sources and the weights of the wakes on an affected slot.
pub inline fn Links.to(self, slot: Size) -> ([u32], [Row]) {
  sources = @fan.sources_of(slot)
  (sources, @weights[@first_wakes[slot]..][..sources.size])
}

// Weighs the wakes, and visits each steady or affected slot after all that shade it, with the
// sources and the weights of its wakes.
pub inline fn Links.weigh(edit self, batch: Batch, expansion: F32, visit: fn(Size, [u32], [Row])) {
  turns = Turns.new(@fan, batch, expansion)
  @first_wakes.grow_to(@fan.order.size, 0)
  if @weights.is_empty() { @weights.reserve(2 * @fan.sources.size) }

  var offsets = List<Offset>(), kept = 0
  for is_kept in [false, true] {
    slots = if is_kept { @affected[..] } else { @steady[..] }
    var next = 0
    while next < slots.size {
      var count = 0
      first = next
      while next < slots.size and count < window {
        offsets.grow_to(count + @fan.sources_of(slots[next]).size + at_once, abreast)
        @first_wakes[slots[next]] = u32(kept + count)
        count += @fan.write_offsets(slots[next], edit offsets[count..])
        next += 1
      }

      @weights.grow_to(kept + count, zeros)
      turns.weigh_all(offsets, edit @weights[kept..kept + count])
      for slot in slots[first..next] {
        (sources, weights) = @to(slot)
        visit(slot, sources, weights)
      }

      if is_kept { kept += count }
    }
  }
}

// Each lane's turn from the middle of the fan.
type Turns { cosines: Row = zeros, sines: Row = zeros, widest: Turn, expansion: F32 }

fn Turns.new(fan: Fan, batch: Batch, expansion: F32) -> Turns {
  var turns = Turns { widest: fan.widest_turn, expansion }
  for k, direction in batch.directions {
    turn = fan.turn_to(direction)
    (turns.cosines[k], turns.sines[k]) = (turn.cosine, turn.sine)
  }

  turns
}

inline fn Turns.of_lane(self, k: Int) -> Turn { Turn { cosine: @cosines[k], sine: @sines[k] } }

spec fn Turns.spares_upwind(self, offset: Offset, weights: Row) -> Bool {
  every k in 0..lanes {
    if @of_lane(k).apply(offset).behind <= 0.0 { weights[k] == 0.0 }
  }
}

// Each wake is weighed in the cheapest way that suits all its lanes. The offsets are padded.
simd fn Turns.weigh_all(self, all_offsets: [Offset], edit all_weights: [Row]) {
  // A turbine never slows one that's upwind of it in a lane's wind, whatever their ranks are.
  claim every wake, weights in all_weights { @spares_upwind(all_offsets[wake], weights) }

  (turns, count, expansion) = (self, all_weights.size, @expansion)
  for at in 0..count by at_once {
    offsets = all_offsets[at..at + at_once]
    edit weights = all_weights[at..min(at + at_once, count)]
    var rooms = [F32(0); at_once], widths = [F32(0); at_once]
    for k in 0..at_once {
      worst = turns.widest.worst(offsets[k])
      (rooms[k], widths[k]) = (room_in(worst, expansion), spare_width(worst, expansion))
    }

    all = (u64(1) << weights.size) - 1
    covering = all & u64(masks.bitmask_x32(k => rooms[k] > 0.0))
    wide = all & ~covering & u64(masks.bitmask_x32(k => widths[k] > 0.0))
    narrow = all & ~covering & ~wide
    turns.weigh(offsets, covering, edit weights, offset => overlap.full_weight(offset, expansion))
    turns.weigh(offsets, wide, edit weights, offset => overlap.wide_weight(offset, expansion))
    turns.weigh(offsets, narrow, edit weights, offset => overlap.weight(offset, expansion))
  }
}

// This is above 0 if the wake covers the whole rotor.
inline fn room_in(offset: Offset, expansion: F32) -> F32 {
  spare = expansion.mul_add(offset.behind, offset.radius) - 1.0
  spare * spare.abs() - offset.aside * offset.aside - offset.above * offset.above
}

// This is above 0 if the wake is wide.
inline fn spare_width(offset: Offset, expansion: F32) -> F32 {
  larger = if offset.radius > 1.0 { offset.radius } else { 1.0 }
  expansion.mul_add(offset.behind, offset.radius) - F32(wide_radii) * larger
}

// Weighs the offsets whose bits are set in `chosen`.
inline fn Turns.weigh(
  self,
  offsets: [Offset],
  chosen: u64,
  edit weights: [Row],
  weight_of: fn(Offset) -> F32,
) {
  proved require weights.size <= offsets.size <= at_once
  proved require every offset: Offset {
    if offset.behind <= 0.0 { weight_of(offset) == 0.0 }
  }

  claim every wake in 0..weights.size {
    if (chosen >> wake) & 1 == 1 {
      @spares_upwind(offsets[wake], weights[wake])
    } else {
      identical(weights[wake], old weights[wake])
    }
  }

  var left = chosen
  while left != 0 {
    invariant left & ~chosen == 0
    invariant every wake in 0..weights.size {
      if (chosen >> wake) & 1 == 1 and (left >> wake) & 1 == 0 {
        @spares_upwind(offsets[wake], weights[wake])
      } else {
        identical(weights[wake], old weights[wake])
      }
    }

    wake = masks.first_set_bit(left)
    left = masks.clear_first_set_bit(left)
    offset = offsets[wake]
    var row = zeros
    for k in 0..lanes { row[k] = weight_of(@of_lane(k).apply(offset)) }

    weights[wake] = row
  }
}
