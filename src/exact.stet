// Finds the cheapest of all plans for a few jobs, by dynamic programming over sets of jobs. A set
// is a number, in which bit j stands for job j.
import parallel
import ./farm { Farm }
import ./shift { Shift }

// The work triples with each job.
pub const max_jobs = 12

// The cheapest way to do a set of jobs in the shifts so far. `last` is the set for the latest one.
type Best { cost: F64, last: Size }

// Returns each job's shift. The crews have to be enough.
pub fn cheapest(farm: Farm, shifts: [Shift], turbines: [Size]) -> List<Size> {
  require turbines.size <= max_jobs

  var before_any: List<Best?> = List.filled(1 << turbines.size, none)
  before_any[0] = Best { cost: 0.0, last: 0 }
  var stages: List<List<Best?>> = [before_any]
  for shift, costs in parallel.map(shifts, each => set_costs(farm, each, turbines)) {
    stages.push(List.filled_by(costs.size, set => best_split(set, stages[shift], costs)))
  }

  var shift_of = List.filled(turbines.size, Size(0)), left = (1 << turbines.size) - 1
  for shift in reverse 0..shifts.size {
    best = stages[shift + 1][left] else panic("the crews are enough")
    for job in jobs_of(best.last) { shift_of[job] = shift }
    left -= best.last
  }

  shift_of
}

// Returns the cost of each set in the shift, or none for a set that needs too many crews.
fn set_costs(farm: Farm, shift: Shift, turbines: [Size]) -> List<F64?> {
  count = 1 << turbines.size
  allowed = List.filled_by(count, set => set).filter(set => jobs_of(set).size <= shift.crews)
  stopped = allowed.map(set => jobs_of(set).map(job => turbines[job]))
  var costs: List<F64?> = List.filled(count, none)
  for index, cost in shift.costs(farm, stopped) { costs[allowed[index]] = cost }
  costs
}

// Tries each part of the set in the latest shift, with the rest in the earlier ones.
fn best_split(set: Size, earlier: [Best?], costs: [F64?]) -> Best? {
  var best: Best? = none, last = set
  loop {
    if costs[last] is some(own) and earlier[set - last] is some(rest) {
      cost = rest.cost + own

      // The parts shrink toward the empty one, so a tie goes to doing the work sooner.
      if cost <= (best?.cost else F64.infinity()) { best = Best { cost, last } }
    }

    if last == 0 { return best }
    last = (last - 1) & set
  }
}

fn jobs_of(set: Size) -> List<Int> {
  List.filled_by(max_jobs, job => job).filter(job => (set >> job) & 1 == 1)
}
