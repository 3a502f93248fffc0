// The wakes that reach a block from far upwind. At sea there are hundreds on each rotor, so they
// aren't added one at a time.
//
// A wake that covers a whole rotor has a weight that depends only on how far downwind that is, and
// changes slowly. So it's enough to know the wakes' sum at a few depths in the block, and to
// interpolate. To find the sums, the block is crossed twice from one side to the other. The first
// time each wake is added where its cone starts, and the second time it's taken off where its cone
// ends. Only a wake whose edge is on a rotor is weighed for that rotor.
import masks
import ./cones { Cones, Keys, nowhere }
import ./fan { Block, Fan, Turn }
import ./overlap
import ./row { Row, lanes, zeros }
import ./site { Site }

// The depths at which wakes are summed. A depth is how much a cone has widened since the front of
// the block, over the block's `least_cone`, and so is from 0 to 1. They're Chebyshev points in
// 1 / (1 + depth).
const depth_count = 5
const depths: [F32; depth_count] = [0.012387442, 0.11489393, 0.33333333, 0.65822716, 0.95222564]

// A weight falls as the fourth power of its cone's radius, which a polynomial fits poorly. What's
// interpolated is the weight times (depth + `pole`)^6. That puts the wind within a ten-millionth.
const pole: F32 = 1.16

// Cones are sorted into buckets of this width, in radii of the largest rotor.
const bucket_radii = 0.5

// A number for each depth, for each of 16 rotors.
type ByDepth = [Row; depth_count]

// A rotor, in coordinates that are turned to the middle of the fan.
type Place { along: F32, across: F32, height: F32, radius: F32 }

// Some rotors, turned to the wind, with a list for each field so that they load as rows. A cone's
// radius is `expansion * along - apex`.
type Columns {
  apex: List<F32> = [],
  across: List<F32> = [],
  height: List<F32> = [],
  radius: List<F32> = [],
}

// A rotor that a crossing comes to. By then it has summed the first `summed` cones, and those from
// `from` up to `to` may have their edge on the rotor.
type Step { slot: u32, member: u32, summed: u32, from: u32, to: u32 }

// One pass across the block. `slots` are the cones' sources, in the order that it meets their
// edges.
type Crossing {
  slots: List<u32> = [],
  sources: Columns = Columns {},
  at_depths: List<ByDepth> = [],
  steps: List<Step> = [],
  edge_weights: List<F32> = [],
}

// Its lists are kept from one block to the next, and may be longer than what's in use.
pub type Distant {
  places: List<Place>,
  expansion: F32,
  turn: Turn = Turn { cosine: 1.0, sine: 0.0 },
  cones: Cones = Cones.new(),
  picked: List<u32> = [],
  crossings: [Crossing; 2] = [Crossing {}, Crossing {}],
  shares: List<ByDepth> = [],  // what each member takes of the sum at each depth
  covering: List<Int> = [],    // how many cones cover each member
  members: Columns = Columns {},
  sorter: Sorter = Sorter {},
  member_sorter: Sorter = Sorter {},
}

pub fn Distant.new(site: Site, fan: Fan) -> Distant {
  places = fan.spots.map(spot => Place {
    along: F32(spot.along),
    across: F32(spot.across),
    height: F32(spot.height),
    radius: F32(spot.radius),
  })

  Distant { places, expansion: F32(site.expansion) }
}

pub simd fn Distant.turn_to(edit self, turn: Turn) {
  @turn = turn
  (places, expansion) = (@places[..], @expansion)
  @cones.fill(places.size, slot => {
    (apex, across) = places[slot].turned(turn, expansion)
    Keys { left: apex + across, right: apex - across }
  })
}

// Returns the apex of the rotor's cone, and how far it is across the wind.
inline fn Place.turned(self, turn: Turn, expansion: F32) -> (F32, F32) {
  along = @across.mul_add(-turn.sine, @along * turn.cosine)
  (expansion.mul_add(along, -@radius), @along.mul_add(turn.sine, @across * turn.cosine))
}

// Lays out the crossings of a block. Returns false if no distant wake reaches it.
pub simd fn Distant.aim_at(edit self, site: Site, block: Block) -> Bool {
  if block.horizon == 0 { return false }

  var outline = nowhere, inner = nowhere
  for slot in block.members {
    keys = @cones.keys(slot)
    outline = outline.union(keys.widened(2.0 * @places[slot].radius))
    inner = inner.union(Keys { left: -keys.left, right: -keys.right })
  }

  @picked.clear()
  @cones.each_within(0, block.horizon, outline, slot => @picked.push(u32(slot)))
  if @picked.is_empty() { return false }

  @members.gather(@places, block.members, @turn, @expansion)
  var front = F32.infinity()
  for member in 0..block.members.size {
    along = @members.apex[member] + @members.radius[member]
    front = if along < front { along } else { front }
  }

  // A cone covers a rotor at any height if it has this much to spare.
  spare = F32(site.height_range.powi(2) / (block.least_cone - site.largest_radius))
  width = F32(bucket_radii * site.largest_radius)
  @covering.grow_to(block.members.size, 0)
  @cross(block, :entering, Buckets.between(-inner.left - spare, outline.left, width), spare, front)
  @cross(block, :leaving, Buckets.between(-outline.right, inner.right + spare, width), spare, front)
  @find_shares(block, front)
  true
}

// The edges that a crossing looks for.
type Edge = entering | leaving

// Both crossings go the way that left keys rise and right keys fall.
inline fn Edge.position(self, keys: Keys) -> F32 {
  if self is :entering { keys.left } else { -keys.right }
}

inline fn Distant.cross(
  edit self,
  block: Block,
  edge: Edge,
  buckets: Buckets,
  spare: F32,
  front: F32,
) {
  is_entering = edge is :entering
  edit crossing = @crossings[if is_entering { 0 } else { 1 }]
  cones = @cones
  @sorter.sort(@picked, buckets, slot => edge.position(cones.keys(slot)))
  @member_sorter.sort(block.members, buckets, slot => {
    edge.position(cones.keys(slot)) + (if is_entering { -spare } else { spare })
  })

  crossing.steps.clear()
  var edge_count = 0, needed = 0
  for member in @member_sorter.order[..block.members.size] {
    slot = block.members[member]
    (position, diameter) = (edge.position(cones.keys(slot)), 2.0 * @places[slot].radius)
    from = @sorter.starts[buckets.of(position - (if is_entering { spare } else { diameter }))]
    to = @sorter.starts[buckets.of(position + (if is_entering { diameter } else { spare })) + 1]
    crossing.steps.push(Step {
      slot,
      member,
      summed: if is_entering { from } else { to },
      from,
      to,
    })

    @covering[member] = if is_entering { from } else { @covering[member] - to }
    edge_count += to - from
    needed = max(needed, to)
  }

  crossing.slots.grow_to(needed, 0)
  for at, index in @sorter.order[..needed] { crossing.slots[at] = @picked[index] }
  crossing.sources.gather(@places, crossing.slots[..needed], @turn, @expansion)
  crossing.weigh_at_depths(needed, front, F32(block.least_cone), edge)
  crossing.weigh_edges(@members, edge_count)
}

inline fn Columns.gather(edit self, places: [Place], slots: [u32], turn: Turn, expansion: F32) {
  count = slots.size
  @apex.grow_to(count + lanes, 0.0)
  @across.grow_to(count + lanes, 0.0)
  @height.grow_to(count + lanes, 0.0)
  @radius.grow_to(count + lanes, 0.0)
  edit apex = @apex[..count]
  edit across = @across[..count]
  edit height = @height[..count]
  edit radius = @radius[..count]
  for at, slot in slots {
    place = places[slot]
    (apex[at], across[at]) = (place.along, place.across)
    (height[at], radius[at]) = (place.height, place.radius)
  }

  for at in 0..count {
    place = Place { along: apex[at], across: across[at], height: 0.0, radius: radius[at] }
    (apex[at], across[at]) = place.turned(turn, expansion)
  }
}

inline fn Crossing.weigh_at_depths(
  edit self,
  count: Size,
  front: F32,
  least_cone: F32,
  edge: Edge,
) {
  @at_depths.grow_to(count.ceil_div(lanes), [zeros; depth_count])
  for at in 0..count by lanes {
    (apex, radius) = (@sources.apex[at..at + lanes], @sources.radius[at..at + lanes])
    edit weights = @at_depths[at / lanes]
    for depth in 0..depth_count {
      along = depths[depth].mul_add(least_cone, front)
      var row = zeros
      for k in 0..lanes {
        narrowness = radius[k] / (along - apex[k])
        share = narrowness * narrowness
        row[k] = if edge is :entering { share * share } else { -share * share }
      }

      weights[depth] = row
    }
  }
}

inline fn Crossing.weigh_edges(edit self, members: Columns, count: Size) {
  @edge_weights.grow_to(count + lanes, 0.0)
  var done = 0
  for step in @steps {
    for at in Int(step.from)..Int(step.to) by lanes {
      weights = @sources.weights_on(members, step.member, at)
      @edge_weights[done..done + lanes].copy_from(weights)
      done += min(step.to - at, lanes)
    }
  }
}

// Returns the weights on one of the members of a row of these rotors' wakes.
inline fn Columns.weights_on(self, members: Columns, member: Size, at: Size) -> Row {
  (target, across) = (members.radius[member], members.across[member])
  (along, height) = (members.apex[member] + target, members.height[member])
  (apex, radius) = (@apex[at..at + lanes], @radius[at..at + lanes])
  (sides, heights) = (@across[at..at + lanes], @height[at..at + lanes])
  var weights = zeros
  for k in 0..lanes {
    (aside, above) = (across - sides[k], height - heights[k])
    off_center = aside.mul_add(aside, above * above)
    weights[k] = overlap.wide_weight(along - apex[k], off_center, radius[k], target)
  }

  weights
}

inline fn Distant.find_shares(edit self, block: Block, front: F32) {
  count = block.members.size
  @shares.grow_to(count.ceil_div(lanes), [zeros; depth_count])
  scale = F32(1.0 / block.least_cone)
  for at in 0..count by lanes {
    (apex, radius) = (@members.apex[at..at + lanes], @members.radius[at..at + lanes])
    edit shares = @shares[at / lanes]
    for depth in 0..depth_count {
      var row = zeros
      for k in 0..lanes {
        row[k] = share_of(depth, (apex[k] + radius[k] - front) * scale)
      }

      shares[depth] = row
    }
  }

  // Where every cone has ended, the sums hold only rounding.
  for member, cones in @covering[..count] {
    if cones == 0 {
      for edit shares in @shares[member / lanes] { shares[member % lanes] = 0.0 }
    }
  }
}

// Returns how much of the sum at one of the depths is felt at another, by Lagrange's formula.
inline fn share_of(index: Int, depth: F32) -> F32 {
  ratio = (depths[index] + pole) * (1.0 / (depth + pole))
  cube = ratio * ratio * ratio
  var share = cube * cube
  for other in 0..depth_count {
    if other != index {
      share *= (depth - depths[other]) * (1.0 / (depths[index] - depths[other]))
    }
  }

  share
}

// Adds the distant wakes to the rows of the block that was last aimed at. `casts` has `rows` rows
// for each slot, which for one beyond the horizon are the squared deficits that it casts.
pub fn Distant.add_to(self, edit casts: [Row], rows: Size) {
  match rows {
    1 => @add_rows<1>(edit casts)
    2 => @add_rows<2>(edit casts)
    3 => @add_rows<3>(edit casts)
    else => @add_rows<4>(edit casts)
  }
}

fn Distant.add_rows<n>(self, edit casts: [Row]) {
  var faint = List<Step>()
  for crossing in @crossings { crossing.add_to<n>(edit casts, @shares, edit faint) }
  for step in faint { @add_one_by_one(edit casts, n, step) }
}

simd fn Distant.add_one_by_one(self, edit casts: [Row], rows: Size, step: Step) {
  entering = @crossings[0]
  count = entering.steps.max_by(each => each.to)?.to else 0
  first = Int(step.slot) * rows
  casts[first..first + rows].fill(zeros)
  for at in 0..Int(count) by lanes {
    weights = entering.sources.weights_on(@members, step.member, at)
    for index, source in entering.slots[at..count].first_items(lanes) {
      for row in 0..rows {
        (weight, cast) = (weights[index], casts[Int(source) * rows + row])
        var felt = casts[first + row]
        for k in 0..lanes { felt[k] = weight.mul_add(cast[k], felt[k]) }
        casts[first + row] = felt
      }
    }
  }
}

// Wakes that were added and taken off again leave some rounding, which the square root of a faint
// sum would magnify. That's rare, and the steps where it could matter are listed in `faint`.
simd fn Crossing.add_to<n>(self, edit casts: [Row], shares: [ByDepth], edit faint: List<Step>) {
  var sums = [[zeros; n]; depth_count], summed = 0, done = 0
  for step in @steps {
    for at in summed..Int(step.summed) {
      cast = casts[Int(@slots[at]) * n..Int(@slots[at]) * n + n]
      for depth in 0..depth_count {
        weight = @at_depths[at >> 4][depth][at & 15]
        for row in 0..n {
          for k in 0..lanes {
            sums[depth][row][k] = weight.mul_add(cast[row][k], sums[depth][row][k])
          }
        }
      }
    }

    summed = step.summed
    var felt = [zeros; n]
    for row in 0..n { felt[row] = casts[Int(step.slot) * n + row] }
    for depth in 0..depth_count {
      share = shares[step.member / lanes][depth][step.member % lanes]
      for row in 0..n {
        for k in 0..lanes {
          felt[row][k] = share.mul_add(sums[depth][row][k], felt[row][k])
        }
      }
    }

    for source in @slots[step.from..step.to] {
      (weight, cast) = (@edge_weights[done], casts[Int(source) * n..Int(source) * n + n])
      for row in 0..n {
        for k in 0..lanes { felt[row][k] = weight.mul_add(cast[row][k], felt[row][k]) }
      }

      done += 1
    }

    var faint_lanes = u16(0)
    for row in 0..n {
      before = casts[Int(step.slot) * n + row]
      faint_lanes |= masks.bitmask_x16(k => felt[row][k] < before[k] * before[k])
      casts[Int(step.slot) * n + row] = felt[row]
    }

    if faint_lanes != 0 { faint.push(step) }
  }
}

// Equal stretches across the wind. The first and the last also hold all that's beyond them.
type Buckets { start: F32, per_meter: F32, count: Size }

fn Buckets.between(low: F32, high: F32, width: F32) -> Buckets {
  count = ((high - low) / width).to_int() else panic("a block is small")
  Buckets { start: low - 1.5 * width, per_meter: 1.0 / width, count: count + 4 }
}

inline fn Buckets.of(self, position: F32) -> Int {
  place = (position - @start) * @per_meter
  (if place < F32(@count - 1) { place } else { F32(@count - 1) }).to_int_clamped(0, 1 << 20)
}

// A counting sort. Those in bucket b are `order[starts[b]..starts[b + 1]]`.
type Sorter { buckets: List<u32> = [], starts: List<u32> = [], order: List<u32> = [] }

// Orders the indexes of the slots by the buckets that their positions fall in.
inline fn Sorter.sort(edit self, slots: [u32], buckets: Buckets, position: fn(u32) -> F32) {
  @buckets.grow_to(slots.size, 0)
  @order.grow_to(slots.size, 0)
  @starts.grow_to(buckets.count + 2, 0)
  edit found = @buckets[..slots.size]
  edit starts = @starts[..buckets.count + 2]
  edit order = @order[..slots.size]
  starts.fill(0)
  for at, slot in slots { found[at] = u32(buckets.of(position(slot))) }
  for bucket in found { starts[Int(bucket) + 2] += 1 }

  var total = u32(0)
  for edit start in starts {
    total += start
    start = total
  }

  for at, bucket in found {
    order[starts[Int(bucket) + 1]] = u32(at)
    starts[Int(bucket) + 1] += 1
  }
}
