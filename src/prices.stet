// What a shift would cost if one job were to leave it, or join it, or both.
//
// Two stops cost the sum of their own costs, unless some turbine is affected by both. In any one
// wind that's rare, so only those stops are solved together.
import ./batch { Batch, energy_of }
import ./plan { Plan }
import ./scene { Scene, fold_batches }
import ./shift { Shift, batches_in }
import ./site { Site }

// Costs are in kWh. `inside` has the shift's jobs, which cost `cost`, and `leaving` has how much
// each one's leaving adds to that. For each job of the plan, `joining` has how much its joining
// adds, and `swapping[place][job]` has how much more it adds if the one at that place inside has
// left.
pub type Prices {
  pub readonly inside: List<Size>,
  pub readonly cost: F64 = 0.0,
  leaving: List<F64>,
  joining: List<F64>,
  swapping: List<List<F64>>,
}

// What one batch adds to a shift's prices. `joining` has a job and how much more it adds than it
// would alone, and `swapping` has a place, a job and how much more it adds then.
type Found {
  cost: F64 = 0.0,
  leaving: List<F64> = [],
  joining: List<(Size, F64)> = [],
  swapping: List<(Size, Size, F64)> = [],
}

// `solo` has each job's cost by itself. These are the prices if no stops affect each other.
pub fn Prices.apart(take inside: List<Size>, solo: [F64]) -> Prices {
  Prices {
    leaving: List.filled(inside.size, 0.0),
    joining: solo,
    swapping: List.filled(inside.size, List.filled(solo.size, 0.0)),
    inside,
  }
}

// Returns how much the cost rises if the job at one place inside leaves, and a job from outside
// joins.
pub fn Prices.rise(self, leaving: Size?, joining: Size?) -> F64 {
  match (leaving, joining) {
    (none, none) => 0.0
    (some(place), none) => @leaving[place]
    (none, some(job)) => @joining[job]
    (some(place), some(job)) => @leaving[place] + @joining[job] + @swapping[place][job]
  }
}

// Works out the prices of some of the shifts again. `solo` is by shift and then by job.
pub fn reprice(
  site: Site,
  shifts: [Shift],
  plan: Plan,
  solo: [List<F64>],
  stale: [Size],
  take prices: List<Prices>,
) -> List<Prices> {
  for shift in stale {
    prices[shift] = Prices.apart(plan.jobs_in(shift), solo[shift])
  }

  insides = prices.map(own => own.inside)
  busy = stale.filter(shift => not insides[shift].is_empty())
  fold_batches(
    busy.flat_map(shift => batches_in(site, shifts, [shift])),
    prices,
    (edit scene, batch) => in_one_batch(site, batch, plan, insides[batch.shift()], edit scene),
    (edit all, batch, found) => all[batch.shift()].add(found),
  )
}

fn Prices.add(edit self, found: Found) {
  @cost += found.cost
  for place, cost in found.leaving { @leaving[place] += cost }
  for (job, cost) in found.joining { @joining[job] += cost }
  for (place, job, cost) in found.swapping { @swapping[place][job] += cost }
}

fn in_one_batch(site: Site, batch: Batch, plan: Plan, inside: [Size], edit scene: Scene) -> Found {
  (fan, hours) = (batch.fan(site), batch.hours())

  // A slot's mark has the bits of those inside that affect some turbine that it affects too.
  var turbines = inside.map(job => plan.turbines[job])
  marks = fan.upwind_of(fan.downwind_of(fan.marks(turbines)))
  var outside = List<(Size, u64)>()
  for job, turbine in plan.turbines {
    mark = marks[fan.slots[turbine]]
    if mark != 0 and plan.shift_of[job] != batch.shift() {
      outside.push((job, mark))
      turbines.push(turbine)
    }
  }

  // The scene's jobs are those inside, and then those outside.
  scene.load(site, batch, fan, turbines)
  alone =
    List.filled_by(outside.size, at => energy_of(scene.try_switch(site, inside.size + at), hours))
  var found = Found {}
  for place in 0..inside.size { found.cost += energy_of(scene.switch(site, place), hours) }

  joining =
    List.filled_by(outside.size, at => energy_of(scene.try_switch(site, inside.size + at), hours))
  for at, (job, _) in outside { found.joining.push((job, joining[at] - alone[at])) }

  for place in 0..inside.size {
    bit = u64(1) << (place % 64)
    if outside.all(((_, mark)) => mark & bit == 0) {
      found.leaving.push(energy_of(scene.try_switch(site, place), hours))
      continue
    }

    found.leaving.push(energy_of(scene.switch(site, place), hours))
    for at, (job, mark) in outside {
      if mark & bit == 0 { continue }
      cost = energy_of(scene.try_switch(site, inside.size + at), hours)
      found.swapping.push((place, job, cost - joining[at]))
    }

    _ = scene.switch(site, place)
  }

  found
}
