// What it costs to stop turbines during a shift of the forecast.
//
// The cost is the kWh by which the whole farm's output falls. That's what the stopped turbines
// would have made, less what those behind them gain. So it depends on which are stopped together,
// and it can be negative.
import ./batch { Batch, Spell, batches_of }
import ./scene { fold_batches }
import ./site { Site }
import ./wind { Wind }

// Each crew can service one turbine, which is stopped for the whole shift.
pub data Shift { name: Text, crews: Size, winds: List<Wind> }

// In kWh. Equal costs can round differently, so any within this of the least counts as the least.
pub const tie_margin = 0.1

// Returns the batches of some of the shifts, with their winds mixed.
pub fn batches_in(site: Site, shifts: [Shift], chosen: [Size]) -> List<Batch> {
  batches_of(site, chosen.flat_map(shift => shifts[shift].winds.map(wind => Spell { shift, wind })))
}

// Returns `[shift][job]`, the cost of stopping each of the turbines while all the others run. It's
// left at 0 for a shift with no crew.
pub fn solo_costs(site: Site, shifts: [Shift], turbines: [Size]) -> List<List<F64>> {
  var costs = fold_batches(
    batches_in(site, shifts, staffed(shifts)),
    List.filled(shifts.size, List.filled(turbines.size, 0.0)),
    (edit scene, batch) => {
      scene.load(site, batch, batch.fan(site), turbines)
      List.filled_by(turbines.size, job => scene.try_switch(site, job))
    },
    (edit totals, batch, lost) => {
      for use in batch.uses {
        for job, edit total in totals[use.shift] { total += use.hours * F64(lost[job][use.lane]) }
      }
    },
  )

  for edit row in costs {
    for edit cost in row { cost = settled(cost) }
  }

  costs
}

pub fn staffed(shifts: [Shift]) -> List<Size> {
  List.filled_by(shifts.size, index => Size(index)).filter(index => shifts[index].crews > 0)
}

// A cost's last bits depend on the order that it was added up in. When all run at their rated
// power, those bits would be all that a large plan's first draft had to go by.
const unsettled_bits = 16

// Rounds those bits away, by Veltkamp's split. The cost times 2^16 + 1 is too large to hold them,
// so taking the cost times 2^16 off it again leaves the cost without them.
fn settled(cost: F64) -> F64 {
  scaled = cost * F64((1 << unsettled_bits) + 1)
  scaled - (scaled - cost)
}
