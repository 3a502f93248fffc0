// The turbines that are to be serviced, and the limits on when.
import ./curve { Speed }
import ./farm { Farm }
import ./shift { Shift }

// A row of the jobs file. Its dates are indexes of the forecast's shifts, and include them.
pub data Limits { turbine: Text, max_wind: Speed?, earliest: Size?, latest: Size? }

// `names` and `max_wind` are from the command line.
pub data Request { names: List<Text>, rows: List<Limits> = [], max_wind: Speed? = none }

pub fn Request.all_names(self) -> List<Text> { @names + @rows.map(row => row.turbine) }

// The operator gave a jobs file or --max-wind, whether or not that closes any shift. A jobs file
// always has a row.
pub fn Request.mentions_limits(self) -> Bool { not @rows.is_empty() or @max_wind is not none }

// No limit is broken if the turbine with this name stops in the shift, which has this index.
pub spec fn Request.is_kept_by(self, name: Str, index: Int, shift: Shift) -> Bool {
  (every wind in shift.winds {
    if @max_wind is some(limit) { wind.speed <= limit }
  })
    and every row in @rows {
      if row.turbine == name {
        (every wind in shift.winds {
          if row.max_wind is some(limit) { wind.speed <= limit }
        }) and (row.earliest else index) <= index <= (row.latest else index)
      }
    }
}

// Stopping each of the turbines in its shift keeps the crews and the limits.
pub spec fn Request.is_met_by(
  self,
  farm: Farm,
  shifts: [Shift],
  turbines: [Size],
  shift_of: [Size],
) -> Bool {
  shift_of.size == turbines.size
    and (every index, shift in shifts { shift_of.count(each => each == index) <= shift.crews })
    and every job, index in shift_of {
      index < shifts.size
        and turbines[job] < farm.turbines.size
        and @is_kept_by(farm.turbines[turbines[job]].name, index, shifts[index])
    }
}

// Returns `[shift][job]`, whether the limits let each of the turbines stop in each shift. The shift
// is open to it if it also has a crew.
pub fn Request.allowed(self, farm: Farm, shifts: [Shift], turbines: [Size]) -> List<List<Bool>> {
  claim result.size == shifts.size and every row in result { row.size == turbines.size }
  claim every index, shift in shifts {
    every job, turbine in turbines {
      result[index][job] == @is_kept_by(farm.turbines[turbine].name, index, shift)
    }
  }

  names = turbines.map(turbine => farm.turbines[turbine].name)
  own_rows = names.map(name => @rows.filter(row => row.turbine == name))
  List.filled_by(shifts.size, index => {
    is_calm = is_calm_enough(shifts[index], @max_wind)
    own_rows.map(rows => is_calm and rows.all(row => row.allows(index, shifts[index])))
  })
}

fn Limits.allows(self, index: Int, shift: Shift) -> Bool {
  if @earliest is some(first) and index < first { return false }
  if @latest is some(last) and index > last { return false }
  is_calm_enough(shift, @max_wind)
}

fn is_calm_enough(shift: Shift, max_wind: Speed?) -> Bool {
  limit = max_wind else return true
  shift.winds.all(wind => wind.speed <= limit)
}
