// What it costs to stop turbines during a shift of the forecast.
//
// The cost is the kWh by which the whole farm's output falls. That's what the stopped turbines
// would have made, less what those behind them gain. So it depends on which are stopped together,
// and it can be negative.
import ./batch { Batch, Spell, batches_of }
import ./farm { Farm }
import ./plan { is_allowed }
import ./scene { fold_batches }
import ./site { Site }
import ./wind { Wind }

// Each crew can service one turbine, which is stopped for the whole shift.
pub data Shift { name: Text, crews: Size, winds: List<Wind> }

// In kWh. Equal costs can round differently, so any within this of the least counts as the least.
pub const tie_margin = 0.1

// Returns the batches of some of the shifts, with their winds mixed.
pub fn batches_in(site: Site, shifts: [Shift], chosen: [Size]) -> List<Batch> {
  batches_of(site, chosen.flat_map(shift => shifts[shift].winds.map(wind => Spell { shift, wind })))
}

// Returns `[shift][job]`, the cost of stopping each of the turbines while all the others run. It's
// left at 0 for a shift with no crew.
pub fn solo_costs(site: Site, shifts: [Shift], turbines: [Size]) -> List<List<F64>> {
  var costs = fold_batches(
    batches_in(site, shifts, staffed(shifts)),
    List.filled(shifts.size, List.filled(turbines.size, 0.0)),
    (edit scene, batch) => {
      scene.load(site, batch, batch.fan(site), turbines)
      List.filled_by(turbines.size, job => scene.try_switch(site, job))
    },
    (edit totals, batch, lost) => {
      for use in batch.uses {
        for job, edit total in totals[use.shift] { total += use.hours * F64(lost[job][use.lane]) }
      }
    },
  )

  for edit row in costs {
    for edit cost in row { cost = settled(cost) }
  }

  costs
}

pub fn staffed(shifts: [Shift]) -> List<Size> {
  List.filled_by(shifts.size, index => Size(index)).filter(index => shifts[index].crews > 0)
}

// Drops a cost's last 16 bits, which depend on the order that it was added up in. When all run at
// their rated power, those bits would be all that a large plan's first draft had to go by.
fn settled(cost: F64) -> F64 {
  scaled = cost * 65_537.0
  scaled - (scaled - cost)
}

pub data Stop { turbine: Size, shift: Size, cost: F64 }

pub spec fn Stop.is_open(self, shifts: [Shift], turbines: [Size], allowed: [List<Bool>]) -> Bool {
  @shift < shifts.size
    and shifts[@shift].crews > 0
    and any job, turbine in turbines { turbine == @turbine and is_allowed(allowed, @shift, job) }
}

// `stops` has the cheapest first, and `left_out` has the turbines that have no open shift.
pub data Ranking { stops: List<Stop>, left_out: List<Size> }

// Ranks each turbine by its cheapest stop by itself, in a shift that has a crew and is
// `allowed[shift][job]`. A tie goes to the earliest shift.
pub fn cheapest_stops(
  farm: Farm,
  shifts: [Shift],
  turbines: [Size],
  allowed: [List<Bool>],
) -> Ranking {
  // A turbine is only ranked in a shift that's open to it, and only left out if there's none.
  claim every stop in result.stops { stop.is_open(shifts, turbines, allowed) }
  claim every left in result.left_out {
    any job, turbine in turbines {
      turbine == left
        and every index, shift in shifts { shift.crews == 0 or not allowed[index][job] }
    }
  }

  claim result.stops.size + result.left_out.size == turbines.size

  (with_crews, costs) = (staffed(shifts), solo_costs(Site.new(farm), shifts, turbines))
  var stops = List<Stop>(), left_out = List<Size>()
  for job, turbine in turbines {
    open = with_crews.filter(shift => allowed[shift][job])
    cheapest = open.min_by(shift => costs[shift][job]) else {
      left_out.push(turbine)
      continue
    }

    best = open.first_where(shift => costs[shift][job] <= costs[cheapest][job] + tie_margin)
      else panic("the cheapest is within the margin")
    stops.push(Stop { turbine, shift: best, cost: costs[best][job] })
  }

  Ranking { stops: stops.sorted_by(stop => stop.cost), left_out }
}
