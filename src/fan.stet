// Which wakes may reach which rotors, in a narrow fan of wind directions. Sorting and searching
// cost more than weighing a wake, so neighboring directions share them.
//
// A turbine's place in the order from upwind to downwind is its slot.
import sorted/numbers
import ./cones { Cones, Keys, nowhere }
import ./overlap { Offset, wide_radii }
import ./site { Site, range_of }
import ./wind { Wind }

// A rotor, in coordinates that are turned to the middle of the fan. Positions stay in F64 until
// they're subtracted, since an F32 is too coarse for a large site.
pub data Spot { along: F64, across: F64, height: F64, radius: F64, turbine: u32, model: u32 }

// How far a direction is from the middle of the fan.
pub data Turn { cosine: F32, sine: F32 }

pub data Span { start: u32, end: u32 }

// A smaller block is quicker to reach one wake at a time.
const least_members = 16

// Distant wakes are placed in F32, which is too coarse for a site of more than this many radii.
const most_radii = 2e4

// `members` are a block's slots, in order. The slots before `horizon` are distant, and their wakes
// on the block aren't listed. Each such cone has at least the radius `least_cone` when it arrives.
pub data Block { members: List<u32> = [], horizon: Size = 0, least_cone: F64 = 0.0 }

// How a cone is widened to all that it covers as the wind turns through the fan. Its sides get this
// slope, and its rotor is stretched by this factor.
type Swing { sine: F64, cosine: F64, slope: F64, stretch: F64 }

fn Swing.new(expansion: F64, half_angle: F64) -> Swing {
  (sine, cosine) = (half_angle.sin(), half_angle.cos())
  stretch = 1.0 / (cosine - expansion * sine)
  Swing { sine, cosine, slope: (expansion * cosine + sine) * stretch, stretch }
}

pub type Fan {
  pub readonly spots: List<Spot>,
  pub readonly blocks: List<Block>,  // in the order of their first slots
  pub readonly sources: List<u32>,   // a slot for each wake
  pub readonly spans: List<Span>,    // for each slot, the wakes that may reach it
  middle: F64,
}

// The fan goes from one direction to another, in degrees clockwise from north. A direction is where
// the wind comes from. For each of the site's blocks, `listed` has a distance within which no wake
// counts as distant.
pub fn Fan.new(site: Site, first: F64, last: F64, listed: [F64]) -> Fan {
  require 0.0 <= last - first <= site.widest_fan

  middle = (first + last) / 2.0
  spots = upwind_first(site, middle.to_radians())
  var blocks = List.filled(site.blocks, Block {})
  for slot, spot in spots {
    blocks[site.rotors[spot.turbine].block].members.push(u32(slot))
  }

  blocks.retain(block => not block.members.is_empty())

  swing = Swing.new(site.expansion, ((last - first) / 2.0).to_radians())
  for index, edit block in blocks { block.set_horizon(site, spots, swing, listed[index]) }
  blocks.sort_by_int(block => block.members[0])

  spans = List.filled(spots.size, Span { start: 0, end: 0 })
  var fan = Fan { spots, blocks, sources: [], spans, middle }
  fan.find_wakes(site, swing)
  fan
}

// The winds are those of one fan, in order. Each direction is known by its first wind.
pub fn Fan.around(site: Site, winds: [Wind], listed: [F64]) -> Fan {
  bearing = winds[winds.size - 1].bearing()
  last = winds.partition_point(wind => wind.bearing() < bearing)
  Fan.new(site, winds[0].direction, winds[last].direction, listed)
}

pub fn Fan.turn_to(self, direction: F64) -> Turn {
  angle = (direction - @middle).to_radians()
  Turn { cosine: F32(angle.cos()), sine: F32(angle.sin()) }
}

pub inline fn Fan.sources_of(self, slot: Size) -> [u32] {
  @sources[@spans[slot].start..@spans[slot].end]
}

pub inline fn Spot.offset_from(self, source: Spot) -> Offset {
  scale = 1.0 / @radius
  Offset {
    behind: F32((@along - source.along) * scale),
    aside: F32((@across - source.across) * scale),
    above: F32((@height - source.height) * scale),
    radius: F32(source.radius * scale),
  }
}

pub inline fn Turn.apply(self, offset: Offset) -> Offset {
  Offset {
    ..offset,
    behind: offset.aside.mul_add(-@sine, offset.behind * @cosine),
    aside: offset.behind.mul_add(@sine, offset.aside * @cosine),
  }
}

// Plain numbers sort fastest, so each holds a turbine's position above its index. That leaves the
// position nearly all the digits of an F64.
fn upwind_first(site: Site, angle: F64) -> List<Spot> {
  (sine, cosine) = (angle.sin(), angle.cos())
  index_bits = 64 - u64(site.rotors.size).leading_zeros()
  scale = F64(1 << (62 - index_bits)) / (site.extent + 1.0)
  var keys = List.filled_by(site.rotors.size, index => {
    rotor = site.rotors[index]
    position = (-rotor.x * sine - rotor.y * cosine) * scale
    ((position.to_int() else panic("a site is finite")) << index_bits) + index
  })

  numbers.sort_ints(edit keys)
  keys.map(key => {
    turbine = key & ((1 << index_bits) - 1)
    rotor = site.rotors[turbine]
    Spot {
      along: -rotor.x * sine - rotor.y * cosine,
      across: rotor.x * cosine - rotor.y * sine,
      height: rotor.height,
      radius: rotor.radius,
      turbine: u32(turbine),
      model: rotor.model,
    }
  })
}

// A wake is distant if it's wide when it reaches the block, and no more than doubles in crossing
// it.
fn Block.set_horizon(edit self, site: Site, spots: [Spot], swing: Swing, listed: F64) {
  is_too_wide = site.extent + site.height_range > most_radii * site.smallest_radius
  if @members.size < least_members or site.expansion == 0.0 or is_too_wide { return }

  front = spots[@members[0]].along
  depth = spots[@members[@members.size - 1]].along - front
  width = range_of(@members, slot => spots[slot].across).length()
  @least_cone = max(
    max(wide_radii * site.largest_radius, site.largest_radius + 2.0 * site.height_range),
    site.expansion * (depth + width * swing.sine),
  )

  // A source that's off to one side comes nearer as the wind turns.
  aside = width + 2.0 * swing.stretch * site.largest_radius + swing.slope * depth
  behind = (@least_cone - site.smallest_radius) / site.expansion
  gap = (behind + aside * swing.sine) / (swing.cosine - swing.slope * swing.sine)
  @horizon = spots.partition_point(spot => spot.along < front - max(gap, listed))
}

// The cones that reach a block are picked out first, and only those are tested against its members.
simd fn Fan.find_wakes(edit self, site: Site, swing: Swing) {
  (slope, stretch) = (swing.slope, swing.stretch)
  rounding = F32(1e-6 * (site.extent + site.largest_radius))
  var all = Cones.new(), picked = Cones.new(), slots = List<u32>(), limits = List<Keys>()
  all.fill(@spots.size, slot => {
    spot = @spots[slot]
    ahead = slope * spot.along - stretch * spot.radius
    Keys { left: F32(ahead + spot.across), right: F32(ahead - spot.across) }
  })

  for block in @blocks {
    var outline = nowhere
    limits.clear()
    for slot in block.members {
      limit = all.keys(slot).widened(F32(2.0 * stretch * @spots[slot].radius) + rounding)
      limits.push(limit)
      outline = outline.union(limit)
    }

    slots.clear()
    all.each_within(block.horizon, block.members[block.members.size - 1], outline, slot => {
      slots.push(u32(slot))
    })

    picked.fill(slots.size, index => all.keys(slots[index]))
    for member, target in block.members {
      start = u32(@sources.size)
      upwind = slots.partition_point(slot => slot < target)
      picked.each_within(0, upwind, limits[member], index => @sources.push(slots[index]))
      @spans[target] = Span { start, end: u32(@sources.size) }
    }
  }
}
