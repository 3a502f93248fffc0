// What a shift would cost if one job were to leave it, or join it, or both.
//
// Two stops cost the sum of their own costs, unless some turbine is affected by both. In any one
// wind that's rare, so only those stops are solved together.
import ./batch { Batch, energy_of }
import ./plan { Cost, Plan }
import ./scene { Scene, fold_batches }
import ./shift { Shift, batches_in }
import ./site { Site }
import ./work

// A shift's prices hold for as long as its jobs are those `inside`.
pub type Prices { pub readonly inside: List<Size>, totals: Totals }

// Costs are in kWh. The shift's jobs cost `cost`, and `leaving` has how much each one's leaving
// adds to that. For each job of the plan, `joining` has how much its joining adds, and
// `swapping[place][job]` has how much more it adds if the one at that place inside has left.
type Totals {
  cost: F64,
  leaving: List<F64>,
  joining: List<F64>,
  swapping: List<List<F64>>,
  work: F64 = 0.0,
}

// What one batch adds to a shift's prices. `joining` has a job and how much more it adds than it
// would alone, and `swapping` has a place, a job and how much more it adds then.
type Found {
  cost: F64 = 0.0,
  leaving: List<F64> = [],
  joining: List<(Size, F64)> = [],
  swapping: List<(Size, Size, F64)> = [],
  work: F64 = 0.0,
}

pub fn Prices.cost(self) -> Cost { Cost { jobs: @inside, energy: @totals.cost } }

// Returns how much work it took to find these prices, as work.stet counts it.
pub fn Prices.work(self) -> F64 { @totals.work }

// Returns how much the cost rises if the job at one place inside leaves, and a job from outside
// joins. The limits have to let it.
pub fn Prices.rise(self, leaving: Size?, joining: Size?) -> F64 {
  match (leaving, joining) {
    (none, none) => 0.0
    (some(place), none) => @totals.leaving[place]
    (none, some(job)) => @totals.joining[job]
    (some(place), some(job)) =>
      @totals.leaving[place] + @totals.joining[job] + @totals.swapping[place][job]
  }
}

// Prices plans in a site, which may be just a part of the farm. `in_farm` and `in_site` have what
// each job costs by itself in each of those, by shift and then by job.
pub type Pricer {
  pub readonly site: read Site,
  pub readonly shifts: [Shift],
  in_farm: [List<F64>],
  in_site: [List<F64>],
}

// The site is the whole farm, and `solo` has what each job costs by itself there.
pub fn Pricer.new(site: Site, shifts: [Shift], solo: [List<F64>]) -> Pricer {
  Pricer { site, shifts, in_farm: solo, in_site: solo }
}

// Returns a pricer for a part of the farm, given what each job costs by itself there. A stop still
// costs what it does in the whole farm, and only the stops' effects on each other are judged in the
// part.
pub fn Pricer.for_part(self, part: Site, solo: [List<F64>]) -> Pricer {
  Pricer { site: part, shifts: @shifts, in_farm: @in_farm, in_site: solo }
}

// Returns each shift's prices.
pub fn Pricer.price(self, plan: Plan) -> List<Prices> {
  claim result.size == plan.crews.size
  claim every shift, own in result { plan.has_just(own.inside, shift) }

  empty = List.filled_by(@in_farm.size, shift => {
    Prices { inside: [], totals: @before_batches(shift, []) }
  })

  @reprice(plan, empty)
}

// Works out the prices again for each shift whose jobs have changed.
pub fn Pricer.reprice(self, plan: Plan, take prices: List<Prices>) -> List<Prices> {
  require prices.size == plan.crews.size

  // No shift is left with the prices of jobs that it no longer has.
  claim result.size == plan.crews.size
  claim every shift, own in result { plan.has_just(own.inside, shift) }

  insides = List.filled_by(prices.size, shift => plan.jobs_in(shift))
  var blank = Map<Size, Totals>(), batches = List<Batch>()
  for shift, inside in insides {
    if inside == prices[shift].inside { continue }
    blank[shift] = @before_batches(shift, inside)
    if not inside.is_empty() { batches.append(batches_in(@site, @shifts, [shift])) }
  }

  var fresh = fold_batches(
    batches,
    blank,
    (edit scene, batch) => in_one_batch(@site, batch, plan, insides[batch.shift()], edit scene),
    (edit all, batch, found) => {
      edit totals = all.get(batch.shift()) else panic("only stale shifts have batches")
      totals.add(found)
    },
  )

  for shift, inside in insides {
    invariant every done in 0..shift { prices[done].inside == insides[done] }

    if inside == prices[shift].inside { continue }
    totals = fresh.swap_remove(shift) else panic("each stale shift has totals")
    prices[shift] = Prices { inside, totals }
  }

  prices
}

// Returns the totals that a shift's batches are added to. Those inside cost only what's lost beyond
// the site, which is nothing if that's the whole farm, and no stops affect each other.
fn Pricer.before_batches(self, shift: Size, inside: [Size]) -> Totals {
  beyond = inside.map(job => @in_farm[shift][job] - @in_site[shift][job])
  Totals {
    cost: beyond.sum(cost => cost),
    leaving: beyond.map(cost => -cost),
    joining: @in_farm[shift],
    swapping: List.filled(inside.size, List.filled(@in_farm[shift].size, 0.0)),
  }
}

fn Totals.add(edit self, found: Found) {
  @cost += found.cost
  @work += found.work
  for place, cost in found.leaving { @leaving[place] += cost }
  for (job, cost) in found.joining { @joining[job] += cost }
  for (place, job, cost) in found.swapping { @swapping[place][job] += cost }
}

fn in_one_batch(site: Site, batch: Batch, plan: Plan, inside: [Size], edit scene: Scene) -> Found {
  (fan, hours) = (batch.fan(site), batch.hours())

  // A slot's mark has the bits of those inside that affect some turbine that it affects too.
  var turbines = inside.map(job => plan.turbines[job])
  marks = fan.upwind_of(fan.downwind_of(fan.marks(turbines)))
  var outside = List<(Size, u64)>()
  for job, turbine in plan.turbines {
    mark = marks[fan.slots[turbine]]
    if mark != 0 and plan.shift_of[job] != batch.shift() and plan.allowed[batch.shift()][job] {
      outside.push((job, mark))
      turbines.push(turbine)
    }
  }

  // The scene's jobs are those inside, and then those outside. Only the differences in what those
  // outside cost are used, so estimates will do.
  scene.load(site, batch, fan, turbines)
  alone = List.filled_by(
    outside.size,
    at => energy_of(scene.estimate_switch(site, inside.size + at), hours),
  )
  var found = Found {}
  for place in 0..inside.size { found.cost += energy_of(scene.switch(site, place), hours) }

  joining = List.filled_by(
    outside.size,
    at => energy_of(scene.estimate_switch(site, inside.size + at), hours),
  )
  for at, (job, _) in outside { found.joining.push((job, joining[at] - alone[at])) }

  for place in 0..inside.size {
    bit = u64(1) << (place % 64)
    if outside.all(((_, mark)) => mark & bit == 0) {
      found.leaving.push(energy_of(scene.try_switch(site, place), hours))
      continue
    }

    found.leaving.push(energy_of(scene.switch(site, place), hours))
    for at, (job, mark) in outside {
      if mark & bit == 0 { continue }
      cost = energy_of(scene.estimate_switch(site, inside.size + at), hours)
      found.swapping.push((place, job, cost - joining[at]))
    }

    _ = scene.switch(site, place)
  }

  found.work = work.to_price(scene, inside.size)
  found
}
