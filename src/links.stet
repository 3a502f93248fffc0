// The wakes that matter to some turbines' stops, weighed in each lane of a batch.
//
// A stop affects the turbines that its wake reaches, and those that theirs reach. Those, and all
// that shade them, each get a number called a node. Every wake goes from a lower node to a higher
// one.
import masks
import ./batch { Batch }
import ./fan { Fan, Turn }
import ./overlap { Offset, wide_radii }
import ./row { Row, lanes, zeros }
import ./site { Site }

// A wake on some node, with the node that it comes from and its place in `weights`.
pub data Link { source: u32, wake: u32 }

// The wakes from node n are those from `out_starts[n]` up to `out_starts[n + 1]`, and the links to
// it are placed in the same way by `in_starts`. The lists of wakes are used again for each batch,
// and may be longer than it needs.
pub type Links {
  pub readonly models: List<u32> = [],    // for each node
  pub readonly first_affected: Size = 0,  // The nodes before this one never change.
  pub readonly jobs: List<Size> = [],     // the node of each turbine that may be stopped
  pub readonly out_starts: List<u32> = [],
  pub readonly targets: List<u32> = [],
  pub readonly weights: List<Row> = [],
  offsets: List<Offset> = [],
  in_starts: List<u32> = [],
  links: List<Link> = [],
}

// This many wakes are sorted at a time, by the way to weigh them.
const at_once = 32

pub fn Links.new() -> Links { Links {} }

pub fn Links.find(edit self, site: Site, batch: Batch, fan: Fan, turbines: [Size]) {
  is_affected = fan.downwind_of(fan.marks(turbines))
  is_needed = fan.upwind_of(is_affected)
  var slots = fan.order.filter(slot => is_needed[slot] != 0 and is_affected[slot] == 0)
  @first_affected = slots.size
  slots.append(fan.order.filter(slot => is_affected[slot] != 0))

  var nodes = List.filled(fan.order.size, u32(0)), next_wake = List.filled(fan.order.size, u32(0))
  for node, slot in slots {
    nodes[slot] = u32(node)
    for source in fan.sources_of(slot) { next_wake[source] += 1 }
  }

  @models = slots.map(slot => fan.models[slot])
  @jobs = turbines.map(turbine => Size(nodes[fan.slots[turbine]]))
  (@out_starts, @in_starts) = ([0], [0])
  for node, slot in slots {
    @in_starts.push(@in_starts[node] + u32(fan.sources_of(slot).size))
    @out_starts.push(@out_starts[node] + next_wake[slot])
    next_wake[slot] = @out_starts[node]
  }

  count = Size(@out_starts[slots.size])
  @targets.grow_to(count, 0)
  @links.grow_to(count, Link { source: 0, wake: 0 })
  @offsets.grow_to(count + at_once, Offset { behind: 0.0, aside: 0.0, above: 0.0, radius: 1.0 })
  edit targets = @targets[..count]
  edit offsets = @offsets[..count]
  spots = fan.spots[..nodes.size]
  for node, slot in slots {
    (target, sources) = (spots[slot], fan.sources_of(slot))
    edit own = @links[@in_starts[node]..][..sources.size]
    for at, source in sources {
      wake = next_wake[source]
      next_wake[source] = wake + 1
      own[at] = Link { source: nodes[source], wake }
      (targets[wake], offsets[wake]) = (u32(node), target.offset_from(spots[source]))
    }
  }

  @weigh(count, batch, fan, F32(site.expansion))
}

pub inline fn Links.to(self, node: Size) -> [Link] {
  @links[@in_starts[node]..@in_starts[node + 1]]
}

// Each wake is weighed in the cheapest way that suits all its lanes.
simd fn Links.weigh(edit self, count: Size, batch: Batch, fan: Fan, expansion: F32) {
  var turns = Turns {}
  for k, direction in batch.directions {
    turn = fan.turn_to(direction)
    (turns.cosines[k], turns.sines[k]) = (turn.cosine, turn.sine)
  }

  @weights.grow_to(count, zeros)
  widest = fan.widest_turn
  for at in 0..count by at_once {
    offsets = @offsets[at..at + at_once]
    edit weights = @weights[at..min(at + at_once, count)]
    var rooms = [F32(0); at_once], widths = [F32(0); at_once]
    for k in 0..at_once {
      worst = widest.worst(offsets[k])
      (rooms[k], widths[k]) = (room_in(worst, expansion), spare_width(worst, expansion))
    }

    all = (u64(1) << weights.size) - 1
    covering = all & u64(masks.bitmask_x32(k => rooms[k] > 0.0))
    wide = all & ~covering & u64(masks.bitmask_x32(k => widths[k] > 0.0))
    narrow = all & ~covering & ~wide
    turns.weigh(offsets, covering, edit weights, offset => overlap.full_weight(offset, expansion))
    turns.weigh(offsets, wide, edit weights, offset => overlap.wide_weight(offset, expansion))
    turns.weigh(offsets, narrow, edit weights, offset => overlap.weight(offset, expansion))
  }
}

// This is above 0 if the wake covers the whole rotor.
inline fn room_in(offset: Offset, expansion: F32) -> F32 {
  spare = expansion.mul_add(offset.behind, offset.radius) - 1.0
  spare * spare.abs() - offset.aside * offset.aside - offset.above * offset.above
}

// This is above 0 if the wake is wide.
inline fn spare_width(offset: Offset, expansion: F32) -> F32 {
  larger = if offset.radius > 1.0 { offset.radius } else { 1.0 }
  expansion.mul_add(offset.behind, offset.radius) - F32(wide_radii) * larger
}

// Each lane's turn from the middle of the fan.
type Turns { cosines: Row = zeros, sines: Row = zeros }

// Weighs the offsets whose bits are set in `chosen`.
inline fn Turns.weigh(
  self,
  offsets: [Offset],
  chosen: u64,
  edit weights: [Row],
  weight_of: fn(Offset) -> F32,
) {
  var left = chosen
  while left != 0 {
    wake = masks.first_set_bit(left)
    left = masks.clear_first_set_bit(left)
    offset = offsets[wake]
    var row = zeros
    for k in 0..lanes {
      row[k] = weight_of(Turn { cosine: @cosines[k], sine: @sines[k] }.apply(offset))
    }

    weights[wake] = row
  }
}
