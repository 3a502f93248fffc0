// Chooses a shift for each turbine that's awaiting service.
import ./assignment { find_shortage }
import ./exact
import ./farm { Farm }
import ./plan { CostedPlan, has_no_limits, is_workable }
import ./search
import ./site { Site }
import ./workload { Workload }

// At least `excess` turbines have to be dropped, and dropping any one of these lowers that number.
pub data NoRoom { excess: Size, turbines: List<Size> }

pub fn make_plan(farm: Farm, workload: Workload) -> CostedPlan {
  // A plan is refused only if no plan can keep the crews and the limits.
  claim if fails {
    every shift_of: List<Size> {
      not is_workable(
        shift_of,
        workload.turbines.size,
        workload.shifts.map(shift => shift.crews),
        workload.allowed,
      )
    }
  }

  // With no limits, a plan is refused only if the crews can't do all the work.
  claim if has_no_limits(workload.allowed) {
    fails == (workload.turbines.size > workload.shifts.sum(shift => shift.crews))
  }

  claim if succeeds { workload.is_planned_by(result.plan) }

  jobs = workload.turbines.size
  if find_shortage(jobs, workload.crews(), workload.allowed) is some(shortage) {
    var crowded = List<Size>()
    for job, turbine in workload.turbines {
      if shortage.is_crowded[job] { crowded.push(turbine) }
    }

    fail NoRoom { excess: shortage.excess, turbines: crowded }
  }

  if jobs <= exact.max_jobs { return exact.cheapest(Site.new(farm), workload) }
  search.find_plan(farm, workload)
}
