// Ranks the turbines that await service by what it costs to stop each by itself.
import ./farm { Farm }
import ./plan { is_allowed }
import ./shift { Shift, solo_costs, staffed, tie_margin }
import ./site { Site }
import ./workload { Workload }

pub data Stop { turbine: Size, shift: Size, cost: F64 }

pub spec fn Stop.is_open(self, workload: Workload) -> Bool {
  @shift < workload.shifts.size
    and workload.shifts[@shift].crews > 0
    and any job, turbine in workload.turbines {
      turbine == @turbine and is_allowed(workload.allowed, @shift, job)
    }
}

// `stops` has the cheapest first, and `left_out` has the turbines that have no open shift.
pub data Ranking { stops: List<Stop>, left_out: List<Size> }

// Ranks each turbine by its cheapest stop by itself, in a shift that has a crew and that its limits
// allow. A tie goes to the earliest shift.
pub fn cheapest_stops(farm: Farm, workload: Workload) -> Ranking {
  // A turbine is only ranked in a shift that's open to it, and only left out if there's none.
  claim every stop in result.stops { stop.is_open(workload) }
  claim every left in result.left_out {
    any job, turbine in workload.turbines {
      turbine == left and every index, shift in workload.shifts {
        shift.crews == 0 or not workload.allowed[index][job]
      }
    }
  }

  claim result.stops.size + result.left_out.size == workload.turbines.size

  (shifts, turbines) = (workload.shifts, workload.turbines)
  (with_crews, costs) = (staffed(shifts), solo_costs(Site.new(farm), shifts, turbines))
  var stops = List<Stop>(), left_out = List<Size>()
  for job, turbine in turbines {
    open = with_crews.filter(shift => workload.allowed[shift][job])
    cheapest = open.min_by(shift => costs[shift][job]) else {
      left_out.push(turbine)
      continue
    }

    best = open.first_where(shift => costs[shift][job] <= costs[cheapest][job] + tie_margin)
      else panic("the cheapest is within the margin")
    stops.push(Stop { turbine, shift: best, cost: costs[best][job] })
  }

  Ranking { stops: stops.sorted_by(stop => stop.cost), left_out }
}
