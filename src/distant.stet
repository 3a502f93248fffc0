// The wakes that reach a block from far upwind. At sea there are hundreds on each rotor, so they
// aren't added one at a time.
//
// A wake that covers a whole rotor has a weight that depends only on how far downwind that is, and
// changes slowly. So it's enough to know the wakes' sum at a few depths in the block, and to
// interpolate. To find the sums, the block is crossed twice from one side to the other. The first
// time each wake is added where its cone starts, and the second time it's taken off where its cone
// ends. Only a wake whose edge is on a rotor is weighed for that rotor.
import masks
import ./buckets { Buckets, Sorter }
import ./cones { Cones, Keys }
import ./fan { Block, Fan, Turn }
import ./offsets { Offsets }
import ./overlap { Offset }
import ./row { Row, lanes, least_of, max_rows, scaled_onto, zeros }
import ./site { Site }

// The depths at which wakes are summed. A depth is how much a cone has widened since the front of
// the block, over the block's `least_cone`, and so is from 0 to 1. They're Chebyshev points in
// 1 / (1 + depth).
const depth_count = 5
const depths: [F32; depth_count] = [0.012387442, 0.11489393, 0.33333333, 0.65822716, 0.95222564]

// A weight falls as the fourth power of its cone's radius, which a polynomial fits poorly. What's
// interpolated is the weight times (depth + `pole`)^6. That puts the wind within a ten-millionth.
const pole: F32 = 1.16

// Cones are sorted into buckets of this width, in radii of the largest rotor.
const bucket_radii = 0.5

// A number for each depth, for each of 16 rotors.
type ByDepth = [Row; depth_count]

// A rotor, in coordinates that are turned to the wind.
type Place { along: F32, across: F32, height: F32, radius: F32 }

const nothing_there = Place { along: 0.0, across: 0.0, height: 0.0, radius: 1.0 }

inline fn Place.keys(self, expansion: F32) -> Keys {
  apex = expansion.mul_add(@along, -@radius)
  Keys { left: apex + @across, right: apex - @across }
}

// Returns where the middle of the site is from this rotor, in meters.
inline fn Place.to_middle(self) -> Offset {
  Offset { behind: -@along, aside: -@across, above: -@height, radius: @radius }
}

// Returns this rotor's offset from a source, given the middle's. `scale` is 1 over its radius.
inline fn Place.offset_from(self, middle: Offset, scale: F32) -> Offset {
  Offset {
    behind: (@along + middle.behind) * scale,
    aside: (@across + middle.aside) * scale,
    above: (@height + middle.above) * scale,
    radius: middle.radius * scale,
  }
}

// The edges of the cones that a crossing looks for.
type Edge = entering | leaving

// Both crossings go the way that left keys rise and right keys fall.
inline fn Edge.position(self, keys: Keys) -> F32 {
  if self is :entering { keys.left } else { -keys.right }
}

// A member of the block that a crossing comes to. By then it has summed the first `summed` cones,
// and those from `from` up to `to` may have their edge on the rotor.
type Step { member: u32, summed: u32, from: u32, to: u32 }

// One pass across the block. It meets the cones of `slots` in that order, and needs `count` of
// them.
type Crossing {
  count: Size = 0,
  slots: List<u32> = [],
  sources: List<Place> = [],
  to_middle: Offsets = Offsets.new(),
  at_depths: List<ByDepth> = [],
  steps: List<Step> = [],
  edge_weights: List<F32> = [],
}

// The offsets of this many cones are written at a time, whether or not they're all needed.
const edges_at_once = 8

// Its lists are kept from one block to the next, and may be longer than what's in use.
pub type Distant {
  expansion: F32,
  unturned: List<Place>,
  places: List<Place>,
  cones: Cones = Cones.new(),
  corners: Cones = Cones.new(),
  block: Block = Block { start: 0, end: 0 },
  crossings: [Crossing; 2] = [Crossing {}, Crossing {}],
  shares: List<ByDepth> = [],  // what each member takes of the sum at each depth
  covering: List<Int> = [],    // how many cones cover each member
  picked: List<u32>,           // the slots whose cones reach the block
  picked_places: List<Place>,
  edges: Offsets = Offsets.new(),
  sorter: Sorter = Sorter.new(),
  member_sorter: Sorter = Sorter.new(),
  lows: List<u32> = [],
  highs: List<u32> = [],
}

pub fn Distant.new(site: Site, fan: Fan) -> Distant {
  var unturned = fan.spots.map(spot => Place {
    along: F32(spot.along),
    across: F32(spot.across),
    height: F32(spot.height),
    radius: F32(spot.radius),
  })

  unturned.grow_by(lanes, nothing_there)
  Distant {
    expansion: F32(site.expansion),
    places: unturned,
    unturned,
    picked: [],
    picked_places: [],
  }
}

pub simd fn Distant.turn_to(edit self, fan: Fan, turn: Turn) {
  if fan.blocks.all(block => block.horizon == 0) { return }

  (unturned, expansion) = (@unturned[..], @expansion)
  edit places = @places[..unturned.size]
  for slot, place in unturned {
    places[slot] = Place {
      ..place,
      along: place.across.mul_add(-turn.sine, place.along * turn.cosine),
      across: place.along.mul_add(turn.sine, place.across * turn.cosine),
    }
  }

  @cones.fill(places.size, slot => places[slot].keys(expansion))
  fan.find_corners(@cones, edit @corners)
}

// In the wind that was last turned to, no member of the block is upwind of a slot or abreast of it.
spec fn Distant.is_upwind(self, slot: Int, block: Block) -> Bool {
  0 <= slot < @places.size
    and block.end <= @places.size
    and every member in block.start..block.end { not @places[member].along <= @places[slot].along }
}

// Lays out the crossings of a block. Returns false if no distant wake reaches it.
pub simd fn Distant.aim_at(edit self, site: Site, fan: Fan, block: Block) -> Bool {
  // A turbine never slows one upwind: all that's summed for a block is upwind of the whole of it.
  claim if result {
    identical(@block, block) and every crossing in @crossings {
      every slot in crossing.slots { @is_upwind(slot, block) }
    }
  }

  if block.horizon == 0 { return false }

  @block = block
  (members, expansion) = (@places[block.start..block.end + lanes], @expansion)
  count = block.end - block.start
  outline = Keys {
    left: -least_of(members, count, place => -place.keys(expansion).left - 2.0 * place.radius),
    right: -least_of(members, count, place => -place.keys(expansion).right - 2.0 * place.radius),
  }

  front = least_of(members, count, place => place.along)
  picked = @pick(fan, outline, front)
  if picked == 0 { return false }

  // A cone covers a rotor at any height if it has this much to spare.
  spare = F32(site.height_range.powi(2) / (block.least_cone - site.largest_radius))
  (inner, width) = (@cones.least(block.start, block.end), F32(bucket_radii * site.largest_radius))
  @covering.grow_to(count, 0)
  @cross(:entering, picked, Buckets.between(inner.left - spare, outline.left, width), spare, front)
  @cross(
    :leaving,
    picked,
    Buckets.between(-outline.right, spare - inner.right, width),
    spare,
    front,
  )
  @find_shares(front)
  true
}

// Returns how many distant cones reach the outline from upwind of the block's front. The horizon is
// meant to leave no others, but it's set for a whole fan, and this is the wind that blows.
inline fn Distant.pick(edit self, fan: Fan, outline: Keys, front: F32) -> Size {
  claim result <= @picked.size
  claim every slot in @picked[..result] { slot < @places.size and @places[slot].along < front }

  var count = 0
  @corners.each_within(0, fan.blocks.size, outline, index => {
    invariant 0 <= count <= @picked.size

    (from, to) = (fan.blocks[index].start, fan.slot_from(fan.blocks[index], @block.horizon))
    @picked.grow_to(count + to - from, 0)
    @picked_places.grow_to(count + to - from, nothing_there)
    edit slots = @picked[..]
    edit found = @picked_places[..]
    places = @places[..]
    @cones.each_within(from, to, outline, slot => {
      if places[slot].along < front {
        (slots[count], found[count]) = (u32(slot), places[slot])
        count += 1
      }
    })
  })

  count
}

inline fn Distant.cross(
  edit self,
  edge: Edge,
  picked: Size,
  buckets: Buckets,
  spare: F32,
  front: F32,
) {
  // The crossing has only cones that were picked.
  claim every slot in @crossings[Int(edge)].slots { @picked[..picked].has(slot) }
  claim identical(@crossings[1 - Int(edge)], old @crossings[1 - Int(edge)])

  is_entering = edge is :entering
  edit crossing = @crossings[Int(edge)]
  (slots, sources, expansion) = (@picked[..picked], @picked_places[..picked], @expansion)
  crossing.slots.clear()
  crossing.slots.extend(slots)
  crossing.sources.grow_to(picked + lanes, nothing_there)
  edit sorted_slots = crossing.slots[..]
  edit sorted = crossing.sources[..picked]
  buckets.find(sources, edit @lows, place => edge.position(place.keys(expansion)))
  @sorter.sort(buckets, @lows[..picked], (at, to) => {
    invariant every slot in sorted_slots { slots.has(slot) }

    (sorted_slots[to], sorted[to]) = (slots[at], sources[at])
  })

  members = @places[@block.start..@block.end]
  buckets.find(members, edit @lows, place => {
    edge.position(place.keys(expansion)) - (if is_entering { spare } else { 2.0 * place.radius })
  })

  buckets.find(members, edit @highs, place => {
    edge.position(place.keys(expansion)) + (if is_entering { 2.0 * place.radius } else { spare })
  })

  crossing.steps.grow_to(members.size, Step { member: 0, summed: 0, from: 0, to: 0 })
  crossing.steps.truncate(members.size)
  (lows, highs) = (@lows[..members.size], @highs[..members.size])
  edit steps = crossing.steps[..]
  edit covering = @covering[..members.size]
  var edge_count = 0, needed = 0
  @member_sorter.sort(buckets, if is_entering { lows } else { highs }, (member, at) => {
    (from, to) = (@sorter.start_of(lows[member]), @sorter.start_of(highs[member] + 1))
    steps[at] = Step { member: u32(member), summed: if is_entering { from } else { to }, from, to }
    covering[member] = if is_entering { from } else { covering[member] - to }
    edge_count += to - from
    needed = max(needed, to)
  })

  crossing.count = needed
  crossing.weigh_at_depths(front, F32(@block.least_cone), expansion, edge)
  @edges.make_room(edge_count)
  crossing.find_edges(members, edit @edges)
  @edges.weigh(
    edge_count,
    edit crossing.edge_weights,
    offset => overlap.wide_weight(offset, expansion),
  )
}

// A cone that's leaving has a negative weight.
inline fn Crossing.weigh_at_depths(
  edit self,
  front: F32,
  least_cone: F32,
  expansion: F32,
  edge: Edge,
) {
  @at_depths.grow_to(@count.ceil_div(lanes), [zeros; depth_count])
  @to_middle.make_room(@count)
  for at in 0..@count by lanes {
    sources = @sources[at..at + lanes]
    @to_middle.put_row<lanes>(at, k => sources[k].to_middle())
    var at_front = zeros, radius = zeros
    for k in 0..lanes {
      radius[k] = sources[k].radius
      at_front[k] = expansion.mul_add(front - sources[k].along, sources[k].radius)
    }

    edit weights = @at_depths[at / lanes]
    for depth in 0..depth_count {
      var row = zeros
      for k in 0..lanes {
        narrowness = radius[k] / depths[depth].mul_add(least_cone, at_front[k])
        share = narrowness * narrowness
        row[k] = if edge is :entering { share * share } else { -share * share }
      }

      weights[depth] = row
    }
  }
}

// Writes the offsets of each step's edges, one step after another.
inline fn Crossing.find_edges(self, members: [Place], edit edges: Offsets) {
  var done = 0
  for step in @steps {
    target = members[step.member]
    scale = 1.0 / target.radius
    var at = Int(step.from)
    loop {
      edges.copy_row<edges_at_once>(
        done,
        @to_middle,
        at,
        middle => target.offset_from(middle, scale),
      )
      done += min(step.to - at, edges_at_once)
      at += edges_at_once
      if at >= step.to { break }
    }
  }
}

inline fn Distant.find_shares(edit self, front: F32) {
  count = @block.end - @block.start
  @shares.grow_to(count.ceil_div(lanes), [zeros; depth_count])
  scale = @expansion / F32(@block.least_cone)
  for at in 0..count by lanes {
    members = @places[@block.start + at..][..lanes]
    var member_depths = zeros, fall = zeros
    for k in 0..lanes {
      member_depths[k] = (members[k].along - front) * scale
      fall[k] = sixth_power(1.0 / (member_depths[k] + pole))
    }

    edit shares = @shares[at / lanes]
    for depth in 0..depth_count {
      var row = zeros
      for k in 0..lanes { row[k] = fall[k] * share_of(depth, member_depths[k]) }
      shares[depth] = row
    }
  }

  // Where every cone has ended, the sums hold only rounding.
  for member, cones in @covering[..count] {
    if cones == 0 {
      for edit shares in @shares[member / lanes] { shares[member % lanes] = 0.0 }
    }
  }
}

// Lagrange's formula, for how much of the sum at one of the depths is felt at another.
inline fn share_of(index: Int, depth: F32) -> F32 {
  var share = sixth_power(depths[index] + pole)
  for other in 0..depth_count {
    if other != index { share /= depths[index] - depths[other] }
  }

  for other in 0..depth_count {
    if other != index { share *= depth - depths[other] }
  }

  share
}

inline fn sixth_power(x: F32) -> F32 { (x * x * x) * (x * x * x) }

// Sets the rows of the block that was last aimed at to the distant wakes that it feels. `casts` has
// `rows` rows for each slot, which for one beyond the horizon are the squared deficits that it
// casts.
pub fn Distant.sum_into(self, edit casts: [Row], rows: Size) {
  require 1 <= rows <= max_rows

  // No turbine outside the block is slowed.
  claim same_outside(casts, old casts, @block.start * rows, @block.end * rows)

  var doubtful = List<u32>()
  match rows {
    1 => @sum_rows<1>(edit casts, edit doubtful)
    2 => @sum_rows<2>(edit casts, edit doubtful)
    3 => @sum_rows<3>(edit casts, edit doubtful)
    else => @sum_rows<max_rows>(edit casts, edit doubtful)
  }

  for member in doubtful { @sum_one_by_one(member, edit casts, rows) }
}

spec fn same_outside(rows: [Row], others: [Row], from: Int, to: Int) -> Bool {
  rows.size == others.size
    and every at in 0..rows.size { from <= at < to or identical(rows[at], others[at]) }
}

// Less than this share of a sum could be nothing but the rounding of some thousands of wakes.
const least_left: F32 = 1.0 / 4096.0

// Wakes that were added and taken off again leave rounding in what's `left`, in proportion to all
// that `entered`. That matters in two cases:
// - Under `least_left` of `entered`, there may be no wake at all, and yet the rounding would stall
//   a turbine at its table's first speed.
// - The wind is slowed by the square root of `left`, which divides the rounding by that root. Under
//   the square of `entered`, that makes it more than the wind's own.
// One test against the sum of the two bounds covers both.
inline fn is_in_doubt(left: F32, entered: F32) -> Bool { left < entered * (entered + least_left) }

// Lists the members whose sums are in doubt, which is rare.
simd fn Distant.sum_rows<n>(self, edit casts: [Row], edit doubtful: List<u32>) {
  claim same_outside(casts, old casts, @block.start * n, @block.end * n)

  (from, to) = (@block.start * n, @block.end * n)
  @crossings[0].sum<n>(edit casts, @shares, (edit rows, member, felt) => {
    edit own = rows[from..to][Int(member) * n..][..n]
    for row in 0..n { own[row] = felt[row] }
  })

  @crossings[1].sum<n>(edit casts, @shares, (edit rows, member, felt) => {
    edit own = rows[from..to][Int(member) * n..][..n]
    var doubtful_lanes = u16(0)
    for row in 0..n {
      entered = own[row]
      var left = zeros
      for k in 0..lanes { left[k] = entered[k] + felt[row][k] }
      doubtful_lanes |= masks.bitmask_x16(k => is_in_doubt(left[k], entered[k]))
      own[row] = left
    }

    if doubtful_lanes != 0 { doubtful.push(member) }
  })
}

// Passes each member the wakes that it feels in this crossing.
inline fn Crossing.sum<n>(
  self,
  edit casts: [Row],
  shares: [ByDepth],
  give: fn(edit [Row], u32, [Row; n]),
) {
  (slots, at_depths) = (@slots[..], @at_depths[..])
  var sums = [[zeros; n]; depth_count], summed = 0, done = 0
  for step in @steps {
    for at in summed..Int(step.summed) {
      first = Int(slots[at]) * n
      (cast, weights) = (casts[first..first + n], at_depths[at >> 4])
      for depth in 0..depth_count {
        weight = weights[depth][at & 15]
        for row in 0..n {
          sums[depth][row] = scaled_onto(sums[depth][row], weight, cast[row])
        }
      }
    }

    summed = step.summed
    own_shares = shares[step.member >> 4]
    var felt = [zeros; n]
    for depth in 0..depth_count {
      share = own_shares[depth][step.member & 15]
      for row in 0..n { felt[row] = scaled_onto(felt[row], share, sums[depth][row]) }
    }

    sources = slots[step.from..step.to]
    weights = @edge_weights[done..done + sources.size]
    done += sources.size
    for at, source in sources {
      cast = casts[Int(source) * n..Int(source) * n + n]
      for row in 0..n { felt[row] = scaled_onto(felt[row], weights[at], cast[row]) }
    }

    give(edit casts, step.member, felt)
  }
}

simd fn Distant.sum_one_by_one(self, member: Size, edit casts: [Row], rows: Size) {
  claim same_outside(casts, old casts, @block.start * rows, @block.end * rows)

  (entering, target) = (@crossings[0], @places[@block.start + member])
  var felt = [zeros; max_rows]
  for at in 0..entering.count by lanes {
    sources = entering.sources[at..at + lanes]
    var weights = zeros
    for k in 0..lanes {
      weights[k] = overlap.wide_weight(
        target.offset_from(sources[k].to_middle(), 1.0 / target.radius),
        @expansion,
      )
    }

    for k, source in entering.slots[at..entering.count].first_items(lanes) {
      for row in 0..rows {
        felt[row] = scaled_onto(felt[row], weights[k], casts[Int(source) * rows + row])
      }
    }
  }

  casts[@block.start * rows..@block.end * rows][member * rows..][..rows].copy_from(felt[..rows])
}
