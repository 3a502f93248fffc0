// The wind through the farm in each lane of a batch, as turbines are stopped and started.
//
// A stop only affects a few turbines, so only those are solved again. There are three ways to price
// one, from the slowest to the quickest:
// - `switch` keeps the stop. It adds up their wakes afresh, so that rounding can't pile up from one
//   stop to the next.
// - `try_switch` leaves the scene as it was. Each of them just passes the change in its wake on to
//   those behind it, which rounds a little.
// - `estimate_switch` does the same, but doesn't pass on the changes that are faint.
import masks
import ./batch { Batch }
import ./curve { Curve }
import ./fan { Fan }
import ./flow { operate, slowed }
import ./links { Links }
import ./passing { AllChanges, Passing, StrongChanges }
import ./reach { Reach }
import ./row { Row, highest, lanes, minus, plus, plus_product, zeros }
import ./site { Site }
import ./workers

// What one turbine feels and does.
pub data Node {
  felt: Row = zeros,   // the squared deficit at the rotor
  cast: Row = zeros,   // the squared deficit that its own wake starts with
  power: Row = zeros,  // in kW
}

spec fn Node.is_still(self) -> Bool {
  every k in 0..lanes { @power[k] == 0.0 and @cast[k] == 0.0 }
}

// All that it takes to run a turbine, once its wakes are added up. `models` is by slot.
type Conditions { curves: [Curve], models: [u32], free: Row, fastest: F32 }

inline fn Conditions.run(self, slot: Size, felt: Row, is_stopped: Bool) -> Node {
  claim if is_stopped { result.is_still() }

  (power, cast) = operate(@curves[@models[slot]], slowed(@free, felt), @fastest, is_stopped)
  Node { felt, cast, power }
}

// What differs at a turbine in the switch that's being tried.
type Trial {
  change: Row = zeros,  // in what it feels. This is 0 between switches.
  cast: Row = zeros,
}

// If a change leaves less than this share of a sum, the sum's error could matter, and so what's
// left is added up afresh.
const least_left: F32 = 0.015625

// How much of the reach has been worked out since the scene was loaded. Each part is left until a
// switch needs it.
type Known = nothing | wakes | wakes_and_strengths

// A job is a turbine that may be stopped, and is known by its place in the list that was given. The
// other lists are by slot, and may be longer than the batch needs.
pub type Scene {
  pub readonly links: Links = Links.new(),
  pub readonly nodes: List<Node> = [],
  pub readonly free: Row = zeros,
  pub readonly fastest: F32 = 0.0,
  trials: List<Trial> = [],
  is_stopped: List<Bool> = [],
  reach: Reach = Reach.new(),
  known: Known = :nothing,
}
  // A stopped turbine makes neither power nor wake.
  claim every slot, is_off in @is_stopped {
    if is_off { slot < @nodes.size and @nodes[slot].is_still() }
  }

pub fn Scene.new() -> Scene { Scene {} }

// Solves a batch with every turbine running. `fan` has to be the batch's.
pub fn Scene.load(edit self, site: Site, batch: Batch, take fan: Fan, turbines: [Size]) {
  claim not @is_stopped.has(true)
  claim @links.jobs == turbines.map(turbine => @links.fan.slots[turbine])

  @links.find(fan, turbines)
  (@free, @fastest) = (batch.speeds, highest(batch.speeds))
  @nodes.grow_to(site.rotors.size, Node {})
  @is_stopped = List.filled(@nodes.size, false)
  @known = :nothing
  @solve(site, batch)
}

// Stops a job's turbine, or starts it if it's stopped. Returns the kW by which the farm's
// power falls.
pub fn Scene.switch(edit self, site: Site, job: Size) -> Row {
  // It's that job's turbine that's switched, and no other.
  claim @is_stopped
    == (old @is_stopped).with_item_at(old @links.jobs[job], not old @is_stopped[@links.jobs[job]])

  @find_reach()
  @keep_switch(site.curves, job)
}

// Returns the same apart from rounding, but leaves the scene as it was.
pub simd fn Scene.try_switch(edit self, site: Site, job: Size) -> Row {
  claim identical(@nodes, old @nodes) and @is_stopped == old @is_stopped
  claim identical(@links, old @links)

  @find_reach()
  @follow(site.curves, job, AllChanges {})
}

// Returns nearly the same, without passing on the faint changes. In a cluster that's far quicker.
// What it leaves out is much the same whatever else is stopped, and so hardly shows in a
// difference.
pub simd fn Scene.estimate_switch(edit self, site: Site, job: Size) -> Row {
  claim identical(@nodes, old @nodes) and @is_stopped == old @is_stopped
  claim identical(@links, old @links)

  @find_strengths()
  @follow(site.curves, job, StrongChanges {})
}

fn Scene.find_reach(edit self) {
  if @known is not :nothing { return }
  @reach.find(@links)
  @trials.grow_to(@nodes.size, Trial {})
  @known = :wakes
}

fn Scene.find_strengths(edit self) {
  if @known is :wakes_and_strengths { return }
  @find_reach()
  @reach.find_strengths(@links, @nodes.map(node => node.felt))
  @known = :wakes_and_strengths
}

// Returns how many turbines each job affects, added up over the jobs. One has to have been
// switched.
pub fn Scene.count_affected(self) -> Int { @links.jobs.sum(slot => @reach.count_affected(slot)) }

// A rotor's wakes are added in the same order whatever the jobs are, so that a stop's cost doesn't
// depend even by rounding on what else might be stopped.
simd fn Scene.solve(edit self, site: Site, batch: Batch) {
  proved require not @is_stopped.has(true)

  models = copy @links.fan.models
  conditions = Conditions { curves: site.curves, models, free: @free, fastest: @fastest }
  edit nodes = @nodes[..]
  @links.weigh(batch, F32(site.expansion), (slot, sources, weights) => {
    nodes[slot] = conditions.run(slot, felt_from(nodes, sources, weights), false)
  })
}

inline fn felt_from(nodes: [Node], sources: [u32], weights: [Row]) -> Row {
  var felt = zeros
  for at, source in sources { felt = plus_product(felt, weights[at], nodes[source].cast) }
  felt
}

// A stopped turbine adds exactly 0 to each sum, so the rest run just as if it weren't there.
simd fn Scene.keep_switch(edit self, curves: [Curve], job: Size) -> Row {
  claim before Conditions.run(_, slot, _, is_off) { is_off == (old self).is_off_after(job, slot) }

  (start, links) = (@links.jobs[job], @links)
  conditions = Conditions { curves, models: links.fan.models, free: @free, fastest: @fastest }
  @is_stopped[start] = not @is_stopped[start]
  edit nodes = @nodes[..]
  var lost = zeros
  @reach.each_affected(links, start, slot => {
    (sources, weights) = links.to(slot)
    node = conditions.run(slot, felt_from(nodes, sources, weights), @is_stopped[slot])
    lost = plus(lost, minus(nodes[slot].power, node.power))
    nodes[slot] = node
  })

  lost
}

// Whether a slot's turbine is stopped once a job has been switched.
spec fn Scene.is_off_after(self, job: Int, slot: Int) -> Bool {
  was_off = @is_stopped.get(slot) == true
  if @links.jobs.get(job) is some(own) and own == slot { not was_off } else { was_off }
}

// Follows a switch downwind without making it, and returns the kW that it would lose.
inline fn Scene.follow(edit self, curves: [Curve], job: Size, passing: any Passing) -> Row {
  // The job's turbine is run, and each that's run is stopped or not just as after the switch.
  claim any Conditions.run(_, slot, _, _) returned _ { slot == @links.jobs[job] }
  claim before Conditions.run(_, slot, _, is_off) { is_off == (old self).is_off_after(job, slot) }
  claim never uses operate except [Conditions.run]

  (start, links, reach) = (@links.jobs[job], @links, @reach)
  (models, weights) = (links.fan.models[..], links.weights[..])
  conditions = Conditions { curves, models, free: @free, fastest: @fastest }
  nodes = @nodes[..models.size]
  edit trials = @trials[..models.size]
  is_stopped = @is_stopped[..models.size]

  var lost = zeros
  reach.each_affected(links, start, slot => {
    var felt = zeros
    (before, change) = (nodes[slot].felt, replace(edit trials[slot].change, zeros))
    for k in 0..lanes { felt[k] = before[k] + change[k] }

    most = passing.most_felt(reach, slot, before)
    if masks.bitmask_x16(k => felt[k] < least_left * most[k]) != 0 {
      felt = zeros
      (sources, own_weights) = links.to(slot)
      for at, source in sources {
        cast = if reach.affects(start, source) { trials[source].cast } else { nodes[source].cast }
        felt = plus_product(felt, own_weights[at], cast)
      }
    }

    (node, tried) = (nodes[slot], conditions.run(slot, felt, is_stopped[slot] != (slot == start)))
    var more = zeros
    for k in 0..lanes {
      lost[k] += node.power[k] - tried.power[k]
      more[k] = tried.cast[k] - node.cast[k]
    }

    trials[slot].cast = tried.cast
    passing.each_wake(reach, slot, more, wake => {
      edit trial = trials[wake.target]
      trial.change = plus_product(trial.change, weights[wake.index], more)
    })
  })

  lost
}

// Does some work on each batch, on all cores, and adds up the results in order.
pub inline fn fold_batches<S: Owned, R: Owned>(
  batches: [Batch],
  take initial: S,
  work: pure fn(edit Scene, Batch) -> R,
  add: pure fn(edit S, Batch, R),
) -> S {
  workers.fold(
    batches.size,
    Scene.new(),
    initial,
    (edit scene, at) => work(edit scene, batches[at]),
    (edit sum, at, found) => add(edit sum, batches[at], found),
  )
}
