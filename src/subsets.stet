// What each set of a few jobs costs in one batch. A set is a number, in which bit j stands for
// job j.
//
// A turbine is affected by only some of the jobs, its causes. So it's solved once for each set of
// those, which is called a variant, however many sets there are of all the jobs. In a cluster most
// of its wakes are from far away, and differ too little between variants to be added to each.
import masks
import ./curve { Curve }
import ./flow { faint_share, operate, slowed }
import ./row { Row, higher, lanes, lower, minus, plus, plus_product, scaled_onto, zeros }
import ./scene { Scene }

// A turbine's variants are at `first` and on in a list. They're numbered like sets, with a bit for
// each of its causes that's `varied`.
type Variants { causes: u32 = 0, varied: u32 = 0, first: Size = 0 }

// The least and the most of a turbine's wake, in the variants that were last solved.
type Swing { low: Row, high: Row }

// A wake that differs between variants: its place among those on a rotor, and its source's
// variants.
type Varying { at: u32, varied: u32, first: Size }

// This many variants' sums stay in registers.
const at_once = 8

// The kW lost by the turbines that have some causes, for each set of those.
type Losses = Map<u32, List<Row>>

// Returns each set's share, which is the kW that it loses beyond the shares of its own subsets.
// Most have none, and those of more than `crews` are left out. To keep within `most_variants`, the
// last jobs' sets are taken one at a time.
pub fn subset_shares(
  scene: Scene,
  curves: [Curve],
  crews: Size,
  most_variants: Size,
) -> Map<u32, Row> {
  claim never uses operate except [run_in_set]

  links = scene.links
  var slots = List.filled(links.fan.order.size, Variants {})
  for slot in links.affected {
    var causes = jobs_at(links.jobs, slot)
    for source in links.to(slot).0 { causes |= slots[source].causes }
    slots[slot].causes = causes
  }

  all = (u32(1) << links.jobs.size) - 1
  var varied = all
  while varied > 0 and slots.sum(slot => count_sets(slot.causes & varied)) > most_variants {
    varied >>= 1
  }

  var casts = List<Row>()
  for slot in links.steady + links.affected {
    (slots[slot].varied, slots[slot].first) = (slots[slot].causes & varied, casts.size)
    casts.grow_by(count_sets(slots[slot].varied), scene.nodes[slot].cast)
  }

  casts.grow_by(at_once, zeros)

  var swings = scene.nodes.map(node => Swing { low: node.cast, high: node.cast })
  var losses = Losses(), shares = Map<u32, Row>()
  each_variant(all - varied, (_, fixed) => {
    if fixed.count_ones() <= crews {
      solve_variants(scene, curves, slots, fixed, crews, edit casts, edit swings, edit losses)
    }
  })

  for causes, edit lost in losses {
    subtract_subsets(edit lost)
    each_variant(causes, (variant, set) => {
      if set == 0 or set.count_ones() > crews { return }
      edit share = shares.get_or_insert(set, zeros)
      share = plus(share, lost[variant])
    })
  }

  shares
}

// The jobs in `fixed` are stopped throughout.
simd fn solve_variants(
  scene: Scene,
  curves: [Curve],
  slots: [Variants],
  fixed: u32,
  crews: Size,
  edit casts: [Row],
  edit swings: [Swing],
  edit losses: Losses,
) {
  var felt = List<Row>(), sums = List<Row>(), varying = List<Varying>()
  for slot in scene.links.affected {
    own = slots[slot]
    felt.clear()
    felt.push(sum_steady(scene, slots, swings, slot, edit varying))

    // Wakes whose sources have the same causes are added up together, and then spread out.
    varying.sort_by_int(wake => Int(wake.varied))
    for alike in varying.chunks_by(wake => wake.varied) {
      add_wakes(alike, scene.links.to(slot).1, casts, edit sums)
      spread_out(sums, variant_of(alike[0].varied, own.varied), edit felt)
    }

    // Its own job may be the last cause, and changes nothing that it feels.
    (curve, before) = (curves[scene.links.fan.models[slot]], scene.nodes[slot].power)
    own_jobs = jobs_at(scene.links.jobs, slot)
    place: ProofOnly<Size> = proof_only(slot)
    edit lost =
      losses.get_or_insert_by(own.causes, () => List.filled(count_sets(own.causes), zeros))
    (first, is_new) = (Int(variant_of(fixed, own.causes)), fixed & ~own.causes == 0)
    var low = [F32.infinity(); lanes], high = zeros
    each_variant(own.varied, (variant, set) => {
      if (set | fixed).count_ones() > crews { return }
      speeds = slowed(scene.free, felt[variant & (felt.size - 1)])
      (power, cast) = run_in_set(scene, curve, speeds, place, own_jobs, set | fixed)
      casts[own.first + variant] = cast
      (low, high) = (lower(low, cast), higher(high, cast))
      if is_new {
        lost[first + variant] = plus(lost[first + variant], minus(before, power))
      }
    })

    swings[slot] = Swing { low, high }
  }
}

// One of the set's jobs is that of the turbine in this slot.
spec fn stops(set: u32, jobs: [u32], slot: Int) -> Bool {
  any job, its_slot in jobs { its_slot == slot and job < 32 and (set >> job) & 1 == 1 }
}

// Returns the set of the jobs that stop a slot's turbine.
inline fn jobs_at(jobs: [u32], slot: Size) -> u32 {
  claim every set: u32 { (set & result != 0) == stops(set, jobs, slot) }

  var found = u32(0)
  for job, its_slot in jobs {
    invariant every set: u32 { (set & found != 0) == stops(set, jobs[..job], slot) }

    if its_slot == slot { found |= u32(1) << job }
  }

  found
}

// Returns a turbine's power and its wake, when a set of jobs is stopped.
inline fn run_in_set(
  scene: Scene,
  curve: Curve,
  speeds: Row,
  slot: ProofOnly<Size>,
  own_jobs: u32,
  set: u32,
) -> (Row, Row) {
  proved require (set & own_jobs != 0) == stops(set, scene.links.jobs, slot)

  // A turbine that the set stops makes neither power nor wake, and any other runs.
  claim if stops(set, scene.links.jobs, slot) {
    every k in 0..lanes { result.0[k] == 0.0 and result.1[k] == 0.0 }
  } else {
    identical(result, operate(curve, speeds, scene.fastest, false))
  }

  operate(curve, speeds, scene.fastest, set & own_jobs != 0)
}

// Returns the sum of the wakes on a slot that differ only faintly between variants, and lists the
// others. They're measured against the least that it can feel, so where that's nothing, any
// difference counts.
inline fn sum_steady(
  scene: Scene,
  slots: [Variants],
  swings: [Swing],
  slot: Size,
  edit varying: List<Varying>,
) -> Row {
  (sources, weights) = scene.links.to(slot)
  var least = zeros, steady = zeros
  for at, source in sources { least = plus_product(least, weights[at], swings[source].low) }

  limit = scaled_onto(zeros, faint_share, least)
  varying.clear()
  for at, source in sources {
    (weight, swing) = (weights[at], minus(swings[source].high, swings[source].low))
    if masks.bitmask_x16(k => weight[k] * swing[k] > limit[k]) == 0 {
      steady = plus_product(steady, weight, swings[source].low)
    } else {
      varying.push(Varying {
        at: u32(at),
        varied: slots[source].varied,
        first: slots[source].first,
      })
    }
  }

  steady
}

// Sets `sums` to each variant of some wakes whose sources have the same causes. It may go on past
// the last, so `casts` has to be padded.
inline fn add_wakes(wakes: [Varying], weights: [Row], casts: [Row], edit sums: List<Row>) {
  count = count_sets(wakes[0].varied)
  sums.grow_to(count + at_once, zeros)
  for start in 0..count by at_once {
    var totals = [zeros; at_once]
    for wake in wakes {
      (weight, own) = (weights[wake.at], casts[wake.first + start..][..at_once])
      for row in 0..at_once { totals[row] = plus_product(totals[row], weight, own[row]) }
    }

    edit rows = sums[start..][..at_once]
    for row in 0..at_once { rows[row] = totals[row] }
  }
}

// Adds `sums`, which vary only with some bits of a variant, to each variant of `felt`. That has
// only as many variants as its bits so far call for, so it's doubled until it has these too.
inline fn spread_out(sums: [Row], bits: u32, edit felt: List<Row>) {
  while felt.size <= bits {
    for variant in 0..felt.size { felt.push(felt[variant]) }
  }

  edit rows = felt[..]
  each_variant(bits, (variant, own) => {
    sum = sums[variant]
    each_variant(u32(rows.size - 1) & ~bits, (_, other) => {
      rows[own | other] = plus(rows[own | other], sum)
    })
  })
}

inline fn count_sets(causes: u32) -> Size { 1 << causes.count_ones() }

// Returns the number of the variant that has the causes that are in a set.
inline fn variant_of(set: u32, causes: u32) -> u32 {
  var variant = u32(0), left = u64(set & causes)
  while left != 0 {
    variant |= u32(1) << (causes & ((u32(1) << masks.first_set_bit(left)) - 1)).count_ones()
    left = masks.clear_first_set_bit(left)
  }

  variant
}

// Visits the subsets of a set in rising order, with the number of each.
inline fn each_variant(set: u32, visit: fn(Int, u32)) {
  var subset = u32(0)
  for variant in 0..count_sets(set) {
    visit(variant, subset)
    subset = (subset -% set) & set
  }
}

// Turns each set's share into its cost, which is the sum of the shares of all its subsets.
pub fn add_subsets(edit shares: [F64]) {
  each_pair(edit shares, (smaller, larger) => larger + smaller)
}

// Turns each set's cost into its share.
simd fn subtract_subsets(edit costs: [Row]) {
  each_pair(edit costs, (smaller, larger) => minus(larger, smaller))
}

// For each job in turn, changes the value of each set that has it by that of the set without it.
inline fn each_pair<T: Plain>(edit values: [T], change: fn(T, T) -> T) {
  for job in 0..u64(values.size).trailing_zeros() {
    bit = 1 << job
    for start in 0..values.size by 2 * bit {
      for set in start..start + bit { values[set + bit] = change(values[set], values[set + bit]) }
    }
  }
}
