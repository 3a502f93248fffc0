// The wind through the farm in each lane of a batch, as turbines are stopped and started.
//
// A stop only affects a few turbines, so only those are solved again. Each passes the change in its
// wake on to those behind it.
import cores
import masks
import ./batch { Batch }
import ./curve { Curve }
import ./fan { Fan }
import ./flow { operate, slowed }
import ./links { Links }
import ./row { Row, highest, lanes, zeros }
import ./site { Site }

// A deficit is the fraction of the free wind that's lost, and it's kept squared because that's how
// wakes add up.
pub data Node {
  felt: Row = zeros,   // the squared deficit at the rotor
  cast: Row = zeros,   // the squared deficit that its own wake starts with
  power: Row = zeros,  // in kW
  trial: Row = zeros,  // what it casts in the switch that's being tried
}

// A set of affected nodes has a bit for each, in chunks of one vector.
const words_in_chunk = 8
const chunk_bits = 64 * words_in_chunk

type Chunk = [u64; words_in_chunk]

// If a change leaves less than this share of a sum, the sum's rounding could matter.
const least_left: F32 = 0.015625

// A job is a turbine that may be stopped, and is known by its place in the list that was given.
pub type Scene {
  pub readonly links: Links = Links.new(),
  pub readonly nodes: List<Node> = [],
  pub readonly free: Row = zeros,
  pub readonly fastest: F32 = 0.0,
  changes: List<Row> = [],  // in what each node feels. They're all 0 between switches.
  is_stopped: List<Bool> = [],
  chunks: Size = 0,
  reached: List<Chunk> = [],  // for each affected node, the set of those that it affects
}

pub fn Scene.new() -> Scene { Scene {} }

// Solves a batch with every turbine running. `fan` has to be the batch's.
pub fn Scene.load(edit self, site: Site, batch: Batch, fan: Fan, turbines: [Size]) {
  @links.find(site, batch, fan, turbines)
  count = @links.models.size
  (@free, @fastest) = (batch.speeds, highest(batch.speeds))
  @nodes.grow_to(count, Node {})
  @nodes.truncate(count)
  @changes.grow_to(count, zeros)
  @is_stopped = List.filled(count, false)
  @solve(site.curves)
  @find_reached()
}

// Stops a job's turbine, or starts it if it's stopped. Returns the kW by which the farm's power
// falls.
pub fn Scene.switch(edit self, site: Site, job: Size) -> Row { @follow(site.curves, job, true) }

// Returns the same, but leaves the scene as it was.
pub fn Scene.try_switch(edit self, site: Site, job: Size) -> Row {
  @follow(site.curves, job, false)
}

simd fn Scene.solve(edit self, curves: [Curve]) {
  for index, edit node in @nodes {
    node.felt = replace(edit @changes[index], zeros)
    curve = curves[@links.models[index]]
    (node.power, node.cast) = operate(curve, slowed(@free, node.felt), @fastest, false)
    pass_on(@links, index, node.cast, edit @changes)
  }
}

inline fn pass_on(links: Links, node: Size, change: Row, edit changes: [Row]) {
  (from, to) = (links.out_starts[node], links.out_starts[node + 1])
  weights = links.weights[from..to]
  for at, target in links.targets[from..to] {
    var sum = changes[target]
    for k in 0..lanes { sum[k] = weights[at][k].mul_add(change[k], sum[k]) }
    changes[target] = sum
  }
}

simd fn Scene.find_reached(edit self) {
  first = @links.first_affected
  count = @nodes.size - first
  @chunks = count.ceil_div(chunk_bits)
  @reached.grow_to(count * @chunks, [0; words_in_chunk])
  for bit in reverse 0..count {
    own = bit / chunk_bits
    @reached[bit * @chunks..][..own].fill([0; words_in_chunk])
    targets = @links.targets[@links.out_starts[first + bit]..@links.out_starts[first + bit + 1]]
    for chunk in own..@chunks {
      var set: Chunk = [0; words_in_chunk]
      for target in targets {
        theirs = @reached[(target - first) * @chunks + chunk]
        for word in 0..words_in_chunk { set[word] |= theirs[word] }
      }

      @reached[bit * @chunks + chunk] = set
    }

    @reached[bit * @chunks + own][bit / 64 % words_in_chunk] |= u64(1) << (bit % 64)
  }
}

simd fn Scene.follow(edit self, curves: [Curve], job: Size, is_kept: Bool) -> Row {
  (start, first) = (@links.jobs[job], @links.first_affected)
  reached = @reached[(start - first) * @chunks..][..@chunks]
  (free, fastest) = (@free, @fastest)
  edit nodes = @nodes[..]
  edit changes = @changes[..nodes.size]
  @is_stopped[start] = not @is_stopped[start]

  var lost = zeros
  for word in (start - first) / 64..(nodes.size - first).ceil_div(64) {
    var left = reached[word / words_in_chunk][word % words_in_chunk]
    while left != 0 {
      index = first + 64 * word + masks.first_set_bit(left)
      left = masks.clear_first_set_bit(left)

      var felt = zeros
      (before, change) = (nodes[index].felt, replace(edit changes[index], zeros))
      for k in 0..lanes { felt[k] = before[k] + change[k] }
      if masks.bitmask_x16(k => felt[k] < least_left * before[k]) != 0 {
        felt = add_up(@links, nodes, reached, index)
      }

      is_stopped = @is_stopped[index]
      (power, cast) = operate(curves[@links.models[index]], slowed(free, felt), fastest, is_stopped)
      edit node = nodes[index]
      var more = zeros
      for k in 0..lanes {
        lost[k] += node.power[k] - power[k]
        more[k] = cast[k] - node.cast[k]
      }

      node.trial = cast
      if is_kept { (node.felt, node.cast, node.power) = (felt, cast, power) }
      pass_on(@links, index, more, edit changes)
    }
  }

  if not is_kept { @is_stopped[start] = not @is_stopped[start] }
  lost
}

// Adds up the wakes on a node from the start, during a switch that affects the `reached` nodes.
inline fn add_up(links: Links, nodes: [Node], reached: [Chunk], index: Size) -> Row {
  var felt = zeros
  for link in links.to(index) {
    bit = link.source - links.first_affected
    is_reached =
      bit >= 0 and (reached[bit / chunk_bits][bit / 64 % words_in_chunk] >> (bit % 64)) & 1 == 1
    cast = if is_reached { nodes[link.source].trial } else { nodes[link.source].cast }
    weights = links.weights[link.wake]
    for k in 0..lanes { felt[k] = weights[k].mul_add(cast[k], felt[k]) }
  }

  felt
}

// Batches are shared out in about this many runs, each of which uses one scene for all of its own.
const runs = 48

// Does some work on each batch, on all cores, and adds up the results in order.
pub inline fn fold_batches<S: Owned, R: Copy + Owned>(
  batches: [Batch],
  take initial: S,
  work: concurrent fn(edit Scene, Batch) -> R,
  add: concurrent fn(edit S, Batch, R),
) -> S {
  size = batches.size / runs + 1
  cores.fold(
    List.filled_by(batches.size.ceil_div(size), run => run * size),
    :in_order,
    initial,
    start => {
      var scene = Scene.new()
      (start, batches[start..].first_items(size).map(batch => work(edit scene, batch)))
    },
    (edit sum, take run) => {
      for at, found in run.1 { add(edit sum, batches[run.0 + at], found) }
    },
  )
}
