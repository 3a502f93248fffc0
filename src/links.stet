// The wakes that matter to some turbines' stops, weighed in each lane of a batch.
//
// A stop affects the turbines that its wake reaches, and those that theirs reach. Only those, and
// all that shade them, need to be solved.
import masks
import ./batch { Batch }
import ./fan { Fan, Turn }
import ./overlap { Offset, abreast, wide_radii }
import ./row { Row, lanes, zeros }
import ./workers { make_room }

// Some of the wakes on each of some slots. Those on `targets[n]` are from `starts[n]` up to
// `starts[n + 1]`. `sources` is used again for each batch, and may be longer than it needs.
pub type Wakes {
  pub readonly targets: List<u32> = [],  // from upwind to downwind
  pub readonly starts: List<u32> = [],
  sources: List<u32> = [],
}

// Turbines are known by their slots in the fan. Only the wakes of affected turbines can change, so
// only their weights are kept. The other wakes are steady.
pub type Links {
  pub readonly fan: Fan = Fan.empty(),
  pub readonly jobs: List<u32> = [],        // the turbines that may be stopped
  pub readonly places: List<u32> = [],      // each slot's place among the affected, or `unaffected`
  pub readonly changing: Wakes = Wakes {},  // on all the affected turbines
  pub readonly weights: List<Row> = [],     // of the changing wakes, and perhaps more
  steady: Wakes = Wakes {},                 // on all that have to be solved
}

pub const unaffected = u32.max_value()

// This many wakes are sorted at a time, by the way to weigh them.
const at_once = 32

// About this many wakes are weighed together. That's few enough to stay in the cache.
const window = 192

pub fn Links.new() -> Links { Links {} }

// `fan` has to be the batch's.
pub fn Links.find(edit self, take fan: Fan, turbines: [Size]) {
  var is_affected = fan.marks(turbines)
  for slot in fan.order {
    if is_affected[slot] == 0 and fan.sources_of(slot).any(source => is_affected[source] != 0) {
      is_affected[slot] = 1
    }
  }

  is_needed = if is_affected.has(0) { fan.upwind_of(is_affected) } else { copy is_affected }
  @jobs = turbines.map(turbine => fan.slots[turbine])
  @changing.reset(fan.order.filter(slot => is_affected[slot] != 0), fan.sources.size)
  @steady.reset(fan.order.filter(slot => is_needed[slot] != 0), fan.sources.size)
  @places = List.filled(fan.order.size, unaffected)
  for place, slot in @changing.targets { @places[slot] = u32(place) }
  @fan = fan
  @sort_wakes()
}

// Lists each wake that matters as changing or as steady.
fn Links.sort_wakes(edit self) {
  (places, is_all_affected) = (@places[..], @changing.targets.size == @places.size)
  edit changing_sources = @changing.sources[..]
  edit steady_sources = @steady.sources[..]
  var changing = 0, steady = 0
  for slot in @steady.targets {
    sources = @fan.sources_of(slot)
    if places[slot] == unaffected {
      steady_sources[steady..][..sources.size].copy_from(sources)
      steady += sources.size
    } else if is_all_affected {
      changing_sources[changing..][..sources.size].copy_from(sources)
      changing += sources.size
    } else {
      // Each is written to both lists and counted in one, since a branch would be hard to predict.
      for source in sources {
        (changing_sources[changing], steady_sources[steady]) = (source, source)
        changes = if places[source] == unaffected { 0 } else { 1 }
        (changing, steady) = (changing + changes, steady + 1 - changes)
      }
    }

    @steady.starts.push(u32(steady))
    if places[slot] != unaffected { @changing.starts.push(u32(changing)) }
  }
}

// These go from upwind to downwind.
pub inline fn Links.affected(self) -> [u32] { @changing.targets }

// Returns the sources and the weights of the changing wakes on an affected slot.
pub inline fn Links.to(self, slot: Size) -> ([u32], [Row]) {
  place = @places[slot]
  sources = @changing.sources_on(place)
  (sources, @weights[@changing.starts[place]..][..sources.size])
}

// Weighs the steady wakes, and visits those on each slot, from upwind to downwind.
pub inline fn Links.weigh_steady(self, turns: Turns, visit: fn(Size, [u32], [Row])) {
  var weights = List<Row>()
  @steady.each_window(@fan, (from, to, offsets) => {
    (first, count) = (Int(@steady.starts[from]), offsets.size - at_once)
    weights.grow_to(count, zeros)
    turns.weigh_all(offsets, edit weights[..count])
    for place in from..to {
      sources = @steady.sources_on(place)
      visit(
        @steady.targets[place],
        sources,
        weights[@steady.starts[place] - first..][..sources.size],
      )
    }
  })
}

// The same for the changing wakes.
pub inline fn Links.weigh_changing(edit self, turns: Turns, visit: fn(Size, [u32], [Row])) {
  wakes = @changing
  if @weights.is_empty() { @weights.reserve(2 * @fan.sources.size) }
  @weights.grow_to(wakes.all_sources().size, zeros)
  edit weights = @weights[..]
  wakes.each_window(@fan, (from, to, offsets) => {
    turns.weigh_all(offsets, edit weights[wakes.starts[from]..wakes.starts[to]])
    for place in from..to {
      sources = wakes.sources_on(place)
      visit(wakes.targets[place], sources, weights[wakes.starts[place]..][..sources.size])
    }
  })
}

fn Wakes.reset(edit self, take targets: List<u32>, most: Size) {
  (@targets, @starts) = (targets, [0])
  make_room(edit @sources, most + 1, 0)
}

pub inline fn Wakes.all_sources(self) -> [u32] { @sources[..@starts[@targets.size]] }

pub inline fn Wakes.sources_on(self, place: Size) -> [u32] {
  @sources[@starts[place]..@starts[place + 1]]
}

// Visits runs of the targets, with the offsets of their wakes and then `at_once` spare ones.
inline fn Wakes.each_window(self, fan: Fan, visit: fn(Size, Size, [Offset])) {
  var offsets = List<Offset>(), from = 0, count = 0
  for place, slot in @targets {
    sources = @sources_on(place)
    offsets.grow_to(count + sources.size + at_once, abreast)
    fan.write_offsets(slot, sources, edit offsets[count..])
    count += sources.size
    if count >= window or place == @targets.size - 1 {
      visit(from, place + 1, offsets[..count + at_once])
      (from, count) = (place + 1, 0)
    }
  }
}

// Each lane's turn from the middle of the fan.
pub type Turns { cosines: Row = zeros, sines: Row = zeros, widest: Turn, expansion: F32 }

pub fn Turns.new(fan: Fan, batch: Batch, expansion: F32) -> Turns {
  var turns = Turns { widest: fan.widest_turn, expansion }
  for k, direction in batch.directions {
    turn = fan.turn_to(direction)
    (turns.cosines[k], turns.sines[k]) = (turn.cosine, turn.sine)
  }

  turns
}

// Each wake is weighed in the cheapest way that suits all its lanes. The offsets are padded.
simd fn Turns.weigh_all(self, all_offsets: [Offset], edit all_weights: [Row]) {
  (turns, count, expansion) = (self, all_weights.size, @expansion)
  for at in 0..count by at_once {
    offsets = all_offsets[at..at + at_once]
    edit weights = all_weights[at..min(at + at_once, count)]
    var rooms = [F32(0); at_once], widths = [F32(0); at_once]
    for k in 0..at_once {
      worst = turns.widest.worst(offsets[k])
      (rooms[k], widths[k]) = (room_in(worst, expansion), spare_width(worst, expansion))
    }

    all = (u64(1) << weights.size) - 1
    covering = all & u64(masks.bitmask_x32(k => rooms[k] > 0.0))
    wide = all & ~covering & u64(masks.bitmask_x32(k => widths[k] > 0.0))
    narrow = all & ~covering & ~wide
    turns.weigh(offsets, covering, edit weights, offset => overlap.full_weight(offset, expansion))
    turns.weigh(offsets, wide, edit weights, offset => overlap.wide_weight(offset, expansion))
    turns.weigh(offsets, narrow, edit weights, offset => overlap.weight(offset, expansion))
  }
}

// This is above 0 if the wake covers the whole rotor.
inline fn room_in(offset: Offset, expansion: F32) -> F32 {
  spare = expansion.mul_add(offset.behind, offset.radius) - 1.0
  spare * spare.abs() - offset.aside * offset.aside - offset.above * offset.above
}

// This is above 0 if the wake is wide.
inline fn spare_width(offset: Offset, expansion: F32) -> F32 {
  larger = if offset.radius > 1.0 { offset.radius } else { 1.0 }
  expansion.mul_add(offset.behind, offset.radius) - F32(wide_radii) * larger
}

// Weighs the offsets whose bits are set in `chosen`.
inline fn Turns.weigh(
  self,
  offsets: [Offset],
  chosen: u64,
  edit weights: [Row],
  weight_of: fn(Offset) -> F32,
) {
  var left = chosen
  while left != 0 {
    wake = masks.first_set_bit(left)
    left = masks.clear_first_set_bit(left)
    offset = offsets[wake]
    var row = zeros
    for k in 0..lanes {
      row[k] = weight_of(Turn { cosine: @cosines[k], sine: @sines[k] }.apply(offset))
    }

    weights[wake] = row
  }
}
