// The wakes that matter to some turbines' stops, weighed in each lane of a batch.
//
// A stop affects the turbines that its wake reaches, and those that theirs reach. Only those, and
// all that shade them, need to be solved.
import masks
import ./batch { Batch }
import ./fan { Fan, Turn }
import ./overlap { Offset, abreast, wide_radii }
import ./row { Row, lanes, zeros }
import ./site { Site }
import ./workers { make_room }

// Turbines are known by their slots in the fan, and `needed` and `affected` go from upwind to
// downwind. The lists of wakes are used again for each batch, and may be longer than it needs.
pub type Links {
  pub readonly fan: Fan = Fan.empty(),
  pub readonly jobs: List<u32> = [],  // the turbines that may be stopped
  pub readonly needed: List<u32> = [],
  pub readonly affected: List<u32> = [],
  pub readonly weights: List<Row> = [],
  pub readonly first_wakes: List<u32> = [],  // for each needed slot, where its weights start
  offsets: List<Offset> = [],
}

// This many wakes are sorted at a time, by the way to weigh them.
const at_once = 32

pub fn Links.new() -> Links { Links {} }

// `fan` has to be the batch's.
pub fn Links.find(edit self, site: Site, batch: Batch, take fan: Fan, turbines: [Size]) {
  is_affected = fan.downwind_of(fan.marks(turbines))
  is_needed = fan.upwind_of(is_affected)
  @jobs = turbines.map(turbine => fan.slots[turbine])
  @affected = fan.order.filter(slot => is_affected[slot] != 0)
  @needed = fan.order.filter(slot => is_needed[slot] != 0)
  @fan = fan
  @weigh(@find_offsets(), batch, F32(site.expansion))
}

// Returns the sources and the weights of the wakes on a needed slot.
pub inline fn Links.to(self, slot: Size) -> ([u32], [Row]) {
  sources = @fan.sources_of(slot)
  (sources, @weights[@first_wakes[slot]..][..sources.size])
}

// Returns how many wakes there are.
simd fn Links.find_offsets(edit self) -> Size {
  @first_wakes.grow_to(@fan.spots.size, 0)
  make_room(edit @offsets, @fan.sources.size + at_once, abreast)
  var count = 0
  for slot in @needed {
    @first_wakes[slot] = u32(count)
    count += @fan.write_offsets(slot, edit @offsets[count..])
  }

  count
}

// Each wake is weighed in the cheapest way that suits all its lanes.
simd fn Links.weigh(edit self, count: Size, batch: Batch, expansion: F32) {
  var turns = Turns {}
  for k, direction in batch.directions {
    turn = @fan.turn_to(direction)
    (turns.cosines[k], turns.sines[k]) = (turn.cosine, turn.sine)
  }

  make_room(edit @weights, count, zeros)
  widest = @fan.widest_turn
  for at in 0..count by at_once {
    offsets = @offsets[at..at + at_once]
    edit weights = @weights[at..min(at + at_once, count)]
    var rooms = [F32(0); at_once], widths = [F32(0); at_once]
    for k in 0..at_once {
      worst = widest.worst(offsets[k])
      (rooms[k], widths[k]) = (room_in(worst, expansion), spare_width(worst, expansion))
    }

    all = (u64(1) << weights.size) - 1
    covering = all & u64(masks.bitmask_x32(k => rooms[k] > 0.0))
    wide = all & ~covering & u64(masks.bitmask_x32(k => widths[k] > 0.0))
    narrow = all & ~covering & ~wide
    turns.weigh(offsets, covering, edit weights, offset => overlap.full_weight(offset, expansion))
    turns.weigh(offsets, wide, edit weights, offset => overlap.wide_weight(offset, expansion))
    turns.weigh(offsets, narrow, edit weights, offset => overlap.weight(offset, expansion))
  }
}

// This is above 0 if the wake covers the whole rotor.
inline fn room_in(offset: Offset, expansion: F32) -> F32 {
  spare = expansion.mul_add(offset.behind, offset.radius) - 1.0
  spare * spare.abs() - offset.aside * offset.aside - offset.above * offset.above
}

// This is above 0 if the wake is wide.
inline fn spare_width(offset: Offset, expansion: F32) -> F32 {
  larger = if offset.radius > 1.0 { offset.radius } else { 1.0 }
  expansion.mul_add(offset.behind, offset.radius) - F32(wide_radii) * larger
}

// Each lane's turn from the middle of the fan.
type Turns { cosines: Row = zeros, sines: Row = zeros }

// Weighs the offsets whose bits are set in `chosen`.
inline fn Turns.weigh(
  self,
  offsets: [Offset],
  chosen: u64,
  edit weights: [Row],
  weight_of: fn(Offset) -> F32,
) {
  var left = chosen
  while left != 0 {
    wake = masks.first_set_bit(left)
    left = masks.clear_first_set_bit(left)
    offset = offsets[wake]
    var row = zeros
    for k in 0..lanes {
      row[k] = weight_of(Turn { cosine: @cosines[k], sine: @sines[k] }.apply(offset))
    }

    weights[wake] = row
  }
}
