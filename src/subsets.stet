// What each set of a few jobs costs in one batch. A set is a number, in which bit j stands for job
// j.
//
// A turbine is affected by only some of the jobs, its causes. So it's solved once for each set of
// those, which is called a variant, however many sets there are of all the jobs.
import masks
import ./batch { energy_of }
import ./curve { Curve }
import ./flow { operate, slowed }
import ./row { Row, lanes, plus_product, zeros }
import ./scene { Scene }

// A node's variants are at `first` and on in a list. They're numbered like sets, with a bit for
// each of its causes. `own` is the bit of its own job, or 0.
type Variants { causes: u32 = 0, own: u32 = 0, first: Size = 0 }

// Returns the cost of each set of the scene's jobs. That of a set of more than `crews` means
// nothing. To keep within `most_variants`, the last jobs' sets are taken one at a time.
pub fn subset_costs(
  scene: Scene,
  curves: [Curve],
  hours: [F64; lanes],
  crews: Size,
  most_variants: Size,
) -> List<F64> {
  var nodes = List.filled(scene.nodes.size, Variants {})
  for job, node in scene.links.jobs { nodes[node].own = u32(1) << job }
  for node in scene.links.affected {
    var causes = nodes[node].own
    for source in scene.links.to(node).0 { causes |= nodes[source].causes }
    nodes[node].causes = causes
  }

  var varied = scene.links.jobs.size
  while varied > 0
      and nodes.sum(node => 1 << (node.causes % (u32(1) << varied)).count_ones()) > most_variants {
    varied -= 1
  }

  var casts = List<Row>()
  for index, edit node in nodes {
    (node.causes, node.first) = (node.causes % (u32(1) << varied), casts.size)
    casts.grow_by(1 << node.causes.count_ones(), scene.nodes[index].cast)
  }

  var costs = List.filled(1 << scene.links.jobs.size, 0.0)
  for fixed in 0..costs.size by 1 << varied {
    if u32(fixed).count_ones() > crews { continue }
    edit some_costs = costs[fixed..][..1 << varied]
    solve_variants(scene, curves, hours, nodes, u32(fixed), crews, edit casts, edit some_costs)
    add_subsets(edit some_costs)
  }

  costs
}

// Adds to each set's share what it costs beyond the shares of its own subsets. The jobs in `fixed`
// are stopped throughout.
simd fn solve_variants(
  scene: Scene,
  curves: [Curve],
  hours: [F64; lanes],
  nodes: [Variants],
  fixed: u32,
  crews: Size,
  edit casts: [Row],
  edit shares: [F64],
) {
  var felt = List<Row>(), sums = List<Row>(), lost = List<F64>()
  for index in scene.links.affected {
    node = nodes[index]
    count = 1 << node.causes.count_ones()
    felt.clear()
    felt.grow_to(count, zeros)

    // Wakes whose sources have the same causes are added up together, and then spread out.
    var causes = u32(0)
    while causes != no_more {
      next = add_wakes(scene, nodes, casts, index, causes, edit sums)
      spread_out(sums, causes, node.causes, edit felt)
      causes = next
    }

    (curve, before) = (curves[scene.links.fan.models[index]], scene.nodes[index].power)
    lost.clear()
    lost.grow_to(count, 0.0)
    each_variant(node.causes, (variant, set) => {
      if (set | fixed).count_ones() > crews { return }
      is_stopped = (set | fixed) & node.own != 0
      (power, cast) = operate(curve, slowed(scene.free, felt[variant]), scene.fastest, is_stopped)
      var less = zeros
      for k in 0..lanes { less[k] = before[k] - power[k] }
      casts[node.first + variant] = cast
      lost[variant] = energy_of(less, hours)
    })

    subtract_subsets(edit lost)
    each_variant(node.causes, (variant, set) => { shares[set] += lost[variant] })
  }
}

const no_more = u32.max_value()

// Sets `sums` to each variant of the wakes on a node from sources that have these causes. Returns
// the next higher causes that any of its sources has.
inline fn add_wakes(
  scene: Scene,
  nodes: [Variants],
  casts: [Row],
  index: Size,
  causes: u32,
  edit sums: List<Row>,
) -> u32 {
  count = 1 << causes.count_ones()
  sums.clear()
  sums.grow_to(count, zeros)
  var next = no_more
  (sources, all_weights) = scene.links.to(index)
  for at, slot in sources {
    source = nodes[slot]
    next = min(next, if source.causes > causes { source.causes } else { no_more })
    if source.causes != causes { continue }
    weights = all_weights[at]
    for variant, cast in casts[source.first..][..count] {
      sums[variant] = plus_product(sums[variant], weights, cast)
    }
  }

  next
}

// Adds to each variant of `all` the one of `sums` that has the same jobs of `some`.
inline fn spread_out(sums: [Row], some_causes: u32, all: u32, edit felt: [Row]) {
  // These are the bits of a variant of `all` that stand for the causes in `some`.
  var bits = u32(0), left = u64(some_causes)
  while left != 0 {
    bits |= u32(1) << (all & ((u32(1) << masks.first_set_bit(left)) - 1)).count_ones()
    left = masks.clear_first_set_bit(left)
  }

  each_variant(bits, (variant, own) => {
    sum = sums[variant]
    each_variant(u32(felt.size - 1) & ~bits, (_, other) => {
      var more = felt[own | other]
      for k in 0..lanes { more[k] += sum[k] }
      felt[own | other] = more
    })
  })
}

// Visits the subsets of a set in rising order, with the number of each.
inline fn each_variant(set: u32, visit: fn(Int, u32)) {
  var subset = u32(0)
  for variant in 0..1 << set.count_ones() {
    visit(variant, subset)
    subset = (subset -% set) & set
  }
}

// Turns each set's value into the sum of those of its subsets.
simd fn add_subsets(edit values: [F64]) {
  each_pair(edit values, (smaller, larger) => larger + smaller)
}

// Undoes `add_subsets`.
inline fn subtract_subsets(edit values: [F64]) {
  each_pair(edit values, (smaller, larger) => larger - smaller)
}

// For each job in turn, changes the value of each set that has it by that of the set without it.
inline fn each_pair(edit values: [F64], change: fn(F64, F64) -> F64) {
  for job in 0..u64(values.size).trailing_zeros() {
    bit = 1 << job
    for start in 0..values.size by 2 * bit {
      for set in start..start + bit { values[set + bit] = change(values[set], values[set + bit]) }
    }
  }
}
