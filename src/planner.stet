// Chooses a shift for each turbine that's awaiting service.
import ./assignment { cheapest_assignment, find_shortage }
import ./exact
import ./farm { Farm }
import ./plan { CostedPlan, Plan, is_workable }
import ./prices { Pricer }
import ./search
import ./shift { Shift, solo_costs }
import ./site { Site }

// At least `excess` turbines have to be dropped, and dropping any one of these lowers that number.
pub data NoRoom { excess: Size, turbines: List<Size> }

// `allowed[shift][job]` says where the limits let each of the turbines stop.
pub fn make_plan(
  farm: Farm,
  shifts: [Shift],
  turbines: [Size],
  allowed: [List<Bool>],
) -> CostedPlan {
  // A plan is refused only if no plan can keep the crews and the limits.
  claim if fails {
    every shift_of: List<Size> {
      not is_workable(shift_of, turbines.size, shifts.map(shift => shift.crews), allowed)
    }
  }

  // With no limits, a plan is refused only if the crews can't do all the work.
  claim if allowed.all(row => row.all(is_allowed => is_allowed)) {
    fails == (turbines.size > shifts.sum(shift => shift.crews))
  }

  claim if succeeds {
    result.plan.turbines == turbines
      and result.plan.crews == shifts.map(shift => shift.crews)
      and result.plan.allowed == allowed
  }

  crews = shifts.map(shift => shift.crews)
  if find_shortage(turbines.size, crews, allowed) is some(shortage) {
    var crowded = List<Size>()
    for job, turbine in turbines {
      if shortage.is_crowded[job] { crowded.push(turbine) }
    }

    fail NoRoom { excess: shortage.excess, turbines: crowded }
  }

  site = Site.new(farm)
  if turbines.size <= exact.max_jobs { return exact.cheapest(site, shifts, turbines, allowed) }

  // This draft would be the best plan if stops didn't affect each other.
  solo = solo_costs(site, shifts, turbines)
  proposal = cheapest_assignment(turbines.size, crews, allowed, solo)
  draft = Plan.checked(turbines, crews, allowed, proposal)
    else panic("a full flow gives each job one crew")
  search.improve(draft, farm, Pricer.new(site, shifts, solo))
}
