// Chooses a shift for each turbine that's awaiting service.
import ./assignment { cheapest_assignment }
import ./exact
import ./exchange
import ./farm { Farm }
import ./plan { CostedPlan, Plan }
import ./shift { Shift, solo_costs }
import ./site { Site }

pub data TooFewCrews { needed: Size, available: i128 }

pub fn make_plan(farm: Farm, shifts: [Shift], turbines: [Size]) -> CostedPlan {
  // A plan is refused only if the crews can't do all the work.
  claim fails == (turbines.size > shifts.sum(shift => shift.crews))
  claim if succeeds {
    result.plan.turbines == turbines and result.plan.crews == shifts.map(shift => shift.crews)
  }

  available = shifts.sum(shift => i128(shift.crews))
  if turbines.size > available { fail TooFewCrews { needed: turbines.size, available } }

  site = Site.new(farm)
  if turbines.size <= exact.max_jobs { return exact.cheapest(site, shifts, turbines) }

  // This draft would be the best plan if stops didn't affect each other.
  (crews, solo) = (shifts.map(shift => shift.crews), solo_costs(site, shifts, turbines))
  allowed = List.filled(shifts.size, List.filled(turbines.size, true))
  draft = Plan.checked(turbines, crews, cheapest_assignment(turbines.size, crews, allowed, solo))
    else panic("a full flow gives each job one crew")
  exchange.improve(draft, site, shifts, solo)
}
