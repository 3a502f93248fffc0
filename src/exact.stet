// Finds the cheapest of all plans for a few jobs, by dynamic programming over sets of jobs. A set
// is a number, in which bit j stands for job j.
import ./plan { Cost, CostedPlan, Plan }
import ./scene { fold_batches }
import ./shift { Shift, batches_in, staffed, tie_margin }
import ./site { Site, range_of }
import ./subsets { add_subsets, subset_shares }
import ./workload { Workload }

// The work triples with each job.
pub const max_jobs = 12

// This keeps a core's variants to 4 MB. Each time that fewer are kept, all the wakes are read
// again, so where those take more room than that, the variants may take twice as much.
const usual_variants = 1 << 16

// The cost of what the crews can't do, or the limits rule out.
const impossible = F64.infinity()

// Rounding changes a stop's cost by less than this share of the most that a turbine could make.
const rounding_share = 1e-6

// There has to be room for all the jobs.
pub fn cheapest(site: Site, workload: Workload) -> CostedPlan {
  require workload.turbines.size <= max_jobs
  claim workload.is_planned_by(result.plan)

  costs = set_costs(site, workload)
  plan = workload.checked_plan(best_shifts(costs, workload.turbines.size))
    else panic("the exact search keeps within the crews and limits")
  look_up_costs(brought_forward(plan, costs, stop_rounding(site, workload.shifts)), costs)
}

// Returns how many kWh of one stop's cost may be put down to rounding.
fn stop_rounding(site: Site, shifts: [Shift]) -> F64 {
  power = range_of(site.curves.flat_map(curve => curve.points), point => point.power)
  hours = range_of(staffed(shifts), shift => shifts[shift].winds.sum(wind => wind.hours))
  min(rounding_share * power.high * hours.high, tie_margin)
}

// The rounding of several stops can use up the whole plan's margin, and hide the next tie. So each
// job has a margin of its own too, which it may spend on moves to earlier free crews.
fn brought_forward(take plan: Plan, costs: [List<F64>], rounding: F64) -> Plan {
  require plan.turbines.size <= max_jobs
  claim result.is_like(old plan)

  var margins = List.filled(plan.turbines.size, rounding)
  while earliest_tie(plan, costs, margins) is some(tie) {
    // allow(slow-guard): there are few moves, and finding each costs far more.
    plan.move_job(tie.job, tie.to)
    margins[tie.job] -= tie.rise
  }

  plan
}

type Tie { job: Size, to: Size, rise: F64 }

fn earliest_tie(plan: Plan, costs: [List<F64>], margins: [F64]) -> Tie? {
  require plan.turbines.size <= max_jobs

  sets = List.filled_by(plan.crews.size, shift => set_of(plan.jobs_in(shift)))
  for to, set in sets {
    for job, from in plan.shift_of {
      if from <= to or not plan.allowed[to][job] or not plan.has_free_crew(to) { continue }
      rise = (costs[to][set + (1 << job)] - costs[to][set])
        - (costs[from][sets[from]] - costs[from][sets[from] - (1 << job)])
      if rise <= margins[job] { return Tie { job, to, rise } }
    }
  }

  none
}

// The set has a bit for each of the jobs, and for no other.
spec fn is_set_of(set: Int, jobs: [Size]) -> Bool {
  0 <= set < 1 << max_jobs and every job in 0..max_jobs { ((set >> job) & 1 == 1) == jobs.has(job) }
}

fn set_of(jobs: [Size]) -> Int {
  proved require every job in jobs { job < max_jobs }
  claim is_set_of(result, jobs)

  var set = 0
  for job in jobs { set |= 1 << job }

  set
}

// `costs` has the cost of each set in each shift.
fn look_up_costs(plan: Plan, costs: [List<F64>]) -> CostedPlan {
  require costs.size == plan.crews.size, plan.turbines.size <= max_jobs
  claim identical(result.plan, plan)
  claim every shift, cost in result.costs {
    identical(cost.energy, costs[shift][set_of(cost.jobs)])
  }

  CostedPlan.new(plan, List.filled_by(costs.size, shift => {
    jobs = plan.jobs_in(shift)
    Cost { jobs, energy: costs[shift][set_of(jobs)] }
  }))
}

// A plan's last shifts. The jobs that are `left` come before them. The whole plan has one margin,
// which each shift may use up a part of.
type Ending { shift_of: [u32; max_jobs], left: Size, margin: F64 }

// Returns each job's shift in the plan whose sets cost least. A tie goes to doing the work sooner.
fn best_shifts(costs: [List<F64>], jobs: Size) -> List<Size> {
  // Stage s has the least that each set can cost in the first s shifts.
  var stages: List<List<F64>> = [List.filled(1 << jobs, impossible)]
  stages[0][0] = 0.0
  for shift, own in costs {
    stages.push(if shift == 0 { copy own } else { next_stage(stages[shift], own) })
  }

  // Which of two tied jobs goes in a shift decides how soon the other can be done, so all the
  // choices are kept.
  var endings: List<Ending> = [
    Ending { shift_of: [0; max_jobs], left: (1 << jobs) - 1, margin: tie_margin },
  ]
  for shift in reverse 0..costs.size {
    step = Step { shift, own: costs[shift], earlier: stages[shift], least: stages[shift + 1] }
    if not step.leave_empty(edit endings) { endings = step.longer_endings(endings) }
  }

  best = endings.first() else panic("there's room for all the jobs")
  best.shift_of[..jobs].map(shift => Size(shift))
}

// A shift to put in front of the endings. `own` has its costs, and `earlier` and `least` are the
// stages before and after it.
type Step { shift: Size, own: [F64], earlier: [F64], least: [F64] }

// Returns how much more than the least the plan costs, if the shift takes this part of what's left.
inline fn Step.rise(self, ending: Ending, part: Size) -> F64 {
  @earlier[ending.left - part] + @own[part] - @least[ending.left]
}

// If any endings can do without the shift, keeps just those and returns true. There may be hundreds
// of endings, and all but 12 shifts are empty, so this works in place.
fn Step.leave_empty(self, edit endings: List<Ending>) -> Bool {
  if not endings.any(ending => @rise(ending, 0) <= ending.margin) { return false }

  var are_all_kept = true
  for edit ending in endings {
    ending.margin -= @rise(ending, 0)
    if ending.margin < 0.0 { are_all_kept = false }
  }

  if not are_all_kept { endings.retain(ending => ending.margin >= 0.0) }
  true
}

// Puts the shift in front of the endings, in each way that gives it the fewest jobs for no more
// cost.
fn Step.longer_endings(self, endings: [Ending]) -> List<Ending> {
  var longer = List<Ending>(), is_found = List.filled(@own.size, false), fewest = max_jobs
  for ending in endings {
    var part = 0
    loop {
      part = next_part(part, ending.left, fewest)
      if part == 0 { break }

      (count, rise) = (u64(part).count_ones(), @rise(ending, part))
      if rise <= ending.margin and not replace(edit is_found[ending.left - part], true) {
        if count < fewest { (longer, fewest) = ([], count) }
        longer.push(ending.with_part(part, @shift, rise))
      }
    }
  }

  longer
}

// Returns the next higher subset that has no more than `most` jobs, or 0 after the last. `part`
// can't have more than that itself, and `most` can't be 0.
inline fn next_part(part: Int, set: Int, most: Int) -> Int {
  // A full part can only give up its first job for a later one.
  step = if u64(part).count_ones() < most { 1 } else { part & -part }
  ((part | ~set) + step) & set
}

fn Ending.with_part(self, part: Size, shift: Size, rise: F64) -> Ending {
  var shift_of = @shift_of
  for job, edit its_shift in shift_of {
    if (part >> job) & 1 == 1 { its_shift = u32(shift) }
  }

  Ending { shift_of, left: @left - part, margin: @margin - rise }
}

// Returns the cost of each set in each shift.
fn set_costs(site: Site, workload: Workload) -> List<List<F64>> {
  (shifts, turbines, allowed) = (workload.shifts, workload.turbines, workload.allowed)

  // The most jobs that each shift could take.
  room = List.filled_by(shifts.size, shift => {
    Size(min(shifts[shift].crews, allowed[shift].count(is_allowed => is_allowed)))
  })

  var costs = fold_batches(
    batches_in(site, shifts, staffed(shifts).filter(shift => room[shift] > 0)),
    List.filled(shifts.size, List.filled(1 << turbines.size, 0.0)),
    (edit scene, batch) => {
      scene.load(site, batch, batch.fan(site), turbines)
      crews = batch.uses.map(use => room[use.shift]).max() else panic("a batch has a wind")
      most_variants = max(usual_variants, 2 * scene.links.kept_wakes())
      subset_shares(scene, site.curves, crews, most_variants).entry_list()
    },
    (edit totals, batch, shares) => {
      for use in batch.uses {
        edit own = totals[use.shift]
        for share in shares { own[share.key] += use.hours * F64(share.value[use.lane]) }
      }
    },
  )

  for shift, edit own in costs {
    add_subsets(edit own)
    var ruled_out = 0
    for job, is_allowed in allowed[shift] {
      if not is_allowed { ruled_out |= 1 << job }
    }

    for set, edit cost in own {
      if u64(set).count_ones() > shifts[shift].crews or set & ruled_out != 0 { cost = impossible }
    }
  }

  costs
}

// The sets that differ only in the first three jobs are one vector.
const width = 8

// Returns the least that each set can cost, once a shift with these costs is added.
simd fn next_stage(earlier: [F64], costs: [F64]) -> List<F64> {
  var before = copy earlier, own = copy costs
  before.grow_to(width, impossible)
  own.grow_to(width, impossible)

  // `joined[row][low]` is what each set of a row cost before, without the jobs in `low`.
  rows = before.size / width
  var joined = List.filled(rows, [[impossible; width]; width])
  for row, edit by_low in joined {
    for low in 0..width {
      for k in 0..width {
        if k & low == low { by_low[low][k] = before[row * width + k - low] }
      }
    }
  }

  var best = List<F64>()
  for row in 0..rows {
    var least = [[impossible; width]; width], high = row
    loop {
      (rests, parts) = (joined[row - high], own[high * width..][..width])
      for low in 0..width {
        for k in 0..width {
          sum = rests[low][k] + parts[low]
          least[low][k] = if sum < least[low][k] { sum } else { least[low][k] }
        }
      }

      if high == 0 { break }
      high = (high - 1) & row
    }

    var all = copy least[0]
    for low in 1..width {
      for k in 0..width {
        all[k] = if least[low][k] < all[k] { least[low][k] } else { all[k] }
      }
    }

    best.extend(all)
  }

  best.truncate(earlier.size)
  best
}
