// Which wakes may reach which rotors, in a narrow fan of wind directions. Sorting and searching
// cost more than weighing a wake, so neighboring directions share them.
//
// A turbine's place in the order from upwind to downwind is its rank. Its place in memory is its
// slot. Slots go block by block, and by rank within a block, so that a wake's neighbors are at
// hand.
import sorted/numbers { sort_ints }
import ./cones { Cones, Keys, nowhere }
import ./overlap { Offset, wide_radii }
import ./site { Site, range_of }
import ./wind { Wind }

// A rotor, in coordinates that are turned to the middle of the fan. Positions stay in F64 until
// they're subtracted, since an F32 is too coarse for a large site.
pub data Spot { along: F64, across: F64, height: F64, radius: F64 }

// How far a direction is from the middle of the fan.
pub data Turn { cosine: F32, sine: F32 }

// A smaller block is quicker to reach one wake at a time.
const least_members = 16

// Distant wakes are placed in F32, which is too coarse for a site of more than this many radii.
const most_radii = 2e4

// A block has the slots from `start` up to `end`. The ranks before `horizon` are distant, and their
// wakes on it aren't listed. Each such cone has at least the radius `least_cone` when it arrives,
// and their weights on a rotor add up to no more than `distant_weight`.
pub data Block {
  start: Size,
  end: Size,
  horizon: Size = 0,
  least_cone: F64 = 0.0,
  distant_weight: F64 = 0.0,
}

// How a cone is widened to all that it covers as the wind turns through the fan. Its sides get this
// slope, and its rotor is stretched by this factor.
type Swing { sine: F64, cosine: F64, slope: F64, stretch: F64 }

fn Swing.new(expansion: F64, half_angle: F64) -> Swing {
  (sine, cosine) = (half_angle.sin(), half_angle.cos())
  stretch = 1.0 / (cosine - expansion * sine)
  Swing { sine, cosine, slope: (expansion * cosine + sine) * stretch, stretch }
}

pub type Fan {
  pub readonly spots: List<Spot> = [],
  pub readonly turbines: List<u32> = [],  // for each slot
  pub readonly models: List<u32> = [],  // for each slot
  pub readonly ranks: List<u32> = [],  // for each slot
  pub readonly slots: List<u32> = [],  // for each turbine
  pub readonly order: List<u32> = [],  // the slot of each rank
  pub readonly blocks: List<Block> = [],  // in the order of their first ranks
  pub readonly sources: List<u32> = [],  // a slot for each wake
  pub readonly starts: List<u32> = [],  // The wakes on slot s are from starts[s] to starts[s + 1].
  pub readonly widest_turn: Turn,
  middle: F64,
}
  // A wake is listed only from a turbine that's solved before the one that it reaches.
  claim every slot in 0..@starts.size - 1 {
    every wake in Int(@starts[slot])..Int(@starts[slot + 1]) {
      is_earlier(@ranks, @sources, wake, slot)
    }
  }
  claim every start in @starts { start <= @sources.size }

spec fn is_earlier(ranks: [u32], sources: [u32], wake: Int, slot: Int) -> Bool {
  0 <= wake < sources.size
    and 0 <= slot < ranks.size
    and sources[wake] < ranks.size
    and ranks[sources[wake]] < ranks[slot]
}

pub fn Fan.empty() -> Fan {
  Fan { widest_turn: Turn { cosine: 1.0, sine: 0.0 }, middle: 0.0 }
}

// The fan goes from one direction to another, in degrees clockwise from north. A direction is where
// the wind comes from. For each of the site's blocks, `listed` has a distance within which no wake
// counts as distant.
pub fn Fan.new(site: Site, first: F64, last: F64, listed: [F64]) -> Fan {
  require 0.0 <= last - first <= site.widest_fan

  swing = Swing.new(site.expansion, ((last - first) / 2.0).to_radians())
  widest_turn = Turn { cosine: F32(swing.cosine), sine: F32(swing.sine) }
  var fan = Fan { widest_turn, middle: (first + last) / 2.0 }
  for index, block in fan.lay_out(site) { fan.set_horizon(site, index, swing, listed[block]) }
  fan.find_wakes(site, swing)
  fan
}

// The winds are those of one fan, in order. Each direction is known by its first wind.
pub fn Fan.around(site: Site, winds: [Wind], listed: [F64]) -> Fan {
  bearing = winds[winds.size - 1].bearing()
  last = winds.partition_point(wind => wind.bearing() < bearing)
  Fan.new(site, winds[0].direction, winds[last].direction, listed)
}

pub fn Fan.turn_to(self, direction: F64) -> Turn {
  angle = (direction - @middle).to_radians()
  Turn { cosine: F32(angle.cos()), sine: F32(angle.sin()) }
}

pub inline fn Fan.sources_of(self, slot: Size) -> [u32] {
  @sources[@starts[slot]..@starts[slot + 1]]
}

// Returns a mark for each slot, with a bit for each of the turbines. Beyond 64 they share bits.
pub fn Fan.marks(self, turbines: [Size]) -> List<u64> {
  var marks = List.filled(@order.size, u64(0))
  for index, turbine in turbines { marks[@slots[turbine]] |= u64(1) << (index % 64) }
  marks
}

// Passes each slot's mark on to all that it may affect.
pub fn Fan.downwind_of(self, take marks: List<u64>) -> List<u64> {
  for slot in @order {
    var mark = marks[slot]
    for source in @sources_of(slot) { mark |= marks[source] }
    marks[slot] = mark
  }

  marks
}

// Passes each slot's mark on to all that may affect it.
pub fn Fan.upwind_of(self, take marks: List<u64>) -> List<u64> {
  for slot in reverse @order {
    mark = marks[slot]
    if mark == 0 { continue }
    for source in @sources_of(slot) { marks[source] |= mark }
  }

  marks
}

// In a wind that's turned this far, the target is upwind of the source. That's by at least a
// millionth of the way between them, since an offset is only an F32.
pub spec fn Spot.is_upwind_of(self, source: Spot, turn: Turn) -> Bool {
  (along, across) = (@along - source.along, @across - source.across)
  length = along.abs() + across.abs()
  0.005 <= @radius <= 5000.0
    and 1e-6 <= length <= 1e9
    and turn.cosine.abs() <= 1.0
    and turn.sine.abs() <= 1.0
    and along * F64(turn.cosine) - across * F64(turn.sine) <= -1e-6 * length
}

// Rounding never puts such a target behind the source, where a wake could have weight.
pub proof fn upwind_is_not_behind(target: Spot, source: Spot, turn: Turn) {
  claim if target.is_upwind_of(source, turn) {
    turn.apply(target.offset_from(source)).behind <= 0.0
  }
}

// The four fields are worked out as one vector.
pub inline fn Spot.offset_from(self, source: Spot) -> Offset {
  scale = 1.0 / @radius
  (own, scales) = ([@along, @across, @height, 0.0], [scale, scale, scale, -scale])
  theirs = [source.along, source.across, source.height, source.radius]
  var fields = [F32(0); 4]
  for k in 0..4 { fields[k] = F32((own[k] - theirs[k]) * scales[k]) }
  Offset { behind: fields[0], aside: fields[1], above: fields[2], radius: fields[3] }
}

// Writes the offsets of the wakes on a slot, and returns how many there are.
pub inline fn Fan.write_offsets(self, slot: Size, edit offsets: [Offset]) -> Size {
  claim result == @sources_of(slot).size
  claim every at, source in @sources_of(slot) {
    identical(offsets[at], @spots[slot].offset_from(@spots[source]))
  }

  (target, spots, sources) = (@spots[slot], @spots[..], @sources_of(slot))
  for at, edit offset in offsets[..sources.size] { offset = target.offset_from(spots[sources[at]]) }
  sources.size
}

pub inline fn Turn.apply(self, offset: Offset) -> Offset {
  Offset {
    ..offset,
    behind: offset.aside.mul_add(-@sine, offset.behind * @cosine),
    aside: offset.behind.mul_add(@sine, offset.aside * @cosine),
  }
}

// Returns an offset that's as near behind and as far aside as a turn this far either way can make
// it.
pub inline fn Turn.worst(self, offset: Offset) -> Offset {
  Offset {
    ..offset,
    behind: offset.behind * @cosine - offset.aside.abs() * @sine,
    aside: offset.aside.abs() + offset.behind.abs() * @sine,
  }
}

// Fills `corners` with the least keys of each block, so that a search can pass over most blocks.
pub inline fn Fan.find_corners(self, cones: Cones, edit corners: Cones) {
  corners.fill(@blocks.size, index => cones.least(@blocks[index].start, @blocks[index].end))
}

// Returns the first of a block's slots that has at least this rank, or else its end.
pub inline fn Fan.slot_from(self, block: Block, rank: Size) -> Size {
  if @ranks[block.end - 1] < rank { return block.end }
  if @ranks[block.start] >= rank { return block.start }
  block.start + @ranks[block.start..block.end].partition_point(each => each < rank)
}

// Gives each turbine its rank and its slot. Returns the site's number for each block.
fn Fan.lay_out(edit self, site: Site) -> List<Size> {
  proved require @starts.is_empty()
  claim @starts.is_empty() and identical(@sources, old @sources)

  (sine, cosine) = (@middle.to_radians().sin(), @middle.to_radians().cos())
  count = site.rotors.size
  @spots.grow_to(count, Spot { along: 0.0, across: 0.0, height: 0.0, radius: 0.0 })
  @turbines.grow_to(count, 0)
  @models.grow_to(count, 0)
  @ranks.grow_to(count, 0)
  @slots.grow_to(count, 0)

  var next_slots: List<Size?> = List.filled(site.block_sizes.size, none), numbers = List<Size>()
  for rank, turbine in upwind_first(site, sine, cosine) {
    rotor = site.rotors[turbine]
    slot = next_slots[rotor.block] else {
      start = @blocks.last()?.end else 0
      @blocks.push(Block { start, end: start + site.block_sizes[rotor.block] })
      numbers.push(rotor.block)
      start
    }

    next_slots[rotor.block] = slot + 1
    @order.push(u32(slot))
    @slots[turbine] = u32(slot)
    (@turbines[slot], @models[slot], @ranks[slot]) = (u32(turbine), rotor.model, u32(rank))
    @spots[slot] = Spot {
      along: -rotor.x * sine - rotor.y * cosine,
      across: rotor.x * cosine - rotor.y * sine,
      height: rotor.height,
      radius: rotor.radius,
    }
  }

  numbers
}

// Plain numbers sort fastest, so each holds a turbine's position above its index. That leaves the
// position nearly all the digits of an F64.
fn upwind_first(site: Site, sine: F64, cosine: F64) -> List<Int> {
  index_bits = 64 - u64(site.rotors.size).leading_zeros()
  scale = F64(1 << (62 - index_bits)) / (site.extent + 1.0)
  var keys = List.filled_by(site.rotors.size, index => {
    rotor = site.rotors[index]
    position = (-rotor.x * sine - rotor.y * cosine) * scale
    ((position.to_int() else panic("a site is finite")) << index_bits) + index
  })

  sort_ints(edit keys)
  for edit key in keys { key &= (1 << index_bits) - 1 }
  keys
}

// A wake is distant if it's wide when it reaches the block, and no more than doubles in
// crossing it.
fn Fan.set_horizon(edit self, site: Site, index: Size, swing: Swing, listed: F64) {
  edit block = @blocks[index]
  members = @spots[block.start..block.end]
  is_too_wide = site.extent + site.height_range > most_radii * site.smallest_radius
  if members.size < least_members or site.expansion == 0.0 or is_too_wide { return }

  front = members[0].along
  depth = members[members.size - 1].along - front
  width = range_of(members, spot => spot.across).length()
  block.least_cone = max(
    max(wide_radii * site.largest_radius, site.largest_radius + 2.0 * site.height_range),
    site.expansion * (depth + width * swing.sine),
  )

  // A source that's off to one side comes nearer as the wind turns.
  aside = width + 2.0 * swing.stretch * site.largest_radius + swing.slope * depth
  behind = (block.least_cone - site.smallest_radius) / site.expansion
  gap = (behind + aside * swing.sine) / (swing.cosine - swing.slope * swing.sine)
  block.horizon = @order.partition_point(slot => @spots[slot].along < front - max(gap, listed))
}

// Returns the most that the wakes of a run of another block's distant slots could weigh on a rotor.
fn Fan.most_weight(self, site: Site, swing: Swing, block: Block, from: Size, to: Size) -> F64 {
  if from == to { return 0.0 }
  beyond = @spots[@order[block.horizon - 1]].along - @spots[to - 1].along
  cone = block.least_cone + site.expansion * beyond * (swing.cosine - swing.slope * swing.sine)
  F64(to - from) * (site.largest_radius / cone).powi(4)
}

// The cones that reach a block are picked out first, and only those are tested against its members.
simd fn Fan.find_wakes(edit self, site: Site, swing: Swing) {
  proved require @starts.is_empty() and @sources.is_empty()

  var all = Cones.new(), corners = Cones.new(), picked = Cones.new()
  all.fill(@spots.size, slot => {
    spot = @spots[slot]
    ahead = swing.slope * spot.along - swing.stretch * spot.radius
    Keys { left: F32(ahead + spot.across), right: F32(ahead - spot.across) }
  })

  @find_corners(all, edit corners)
  @starts.push(0)
  rounding = F32(1e-6 * (site.extent + site.largest_radius))
  var slots = List<u32>(), limits = List<Keys>()
  for index in 0..@blocks.size {
    block = @blocks[index]
    var outline = nowhere, distant_weight = 0.0
    limits.clear()
    for slot in block.start..block.end {
      limit = all.keys(slot).widened(F32(2.0 * swing.stretch * @spots[slot].radius) + rounding)
      limits.push(limit)
      outline = outline.union(limit)
    }

    slots.clear()
    corners.each_within(0, @blocks.size, outline, other => {
      if other != index {
        from = @slot_from(@blocks[other], block.horizon)
        to = @slot_from(@blocks[other], @ranks[block.end - 1])
        all.each_within(from, to, outline, slot => slots.push(u32(slot)))
        distant_weight += @most_weight(site, swing, block, @blocks[other].start, from)
      }
    })

    @blocks[index].distant_weight = distant_weight
    outsiders = slots.size
    for slot in block.start..block.end { slots.push(u32(slot)) }
    picked.fill(slots.size, at => all.keys(slots[at]))
    for member, limit in limits { @list_next_slot(picked, slots[..outsiders + member], limit) }
  }
}

// Lists the wakes on the next slot, from among the slots whose cones these are.
inline fn Fan.list_next_slot(edit self, cones: Cones, slots: [u32], limit: Keys) {
  proved require @starts.last() is some(last) and last == @sources.size
  claim @starts.last() is some(last) and last == @sources.size

  target = @starts.size - 1
  rank = @ranks[target]
  cones.each_within(0, slots.size, limit, at => {
    if @ranks[slots[at]] < rank { @sources.push(slots[at]) }
  })

  @starts.push(u32(@sources.size))
}
