// The turbines that are to be serviced, and the limits on when.
import ./curve { Speed }
import ./farm { Farm }
import ./shift { Shift }

// A row of the jobs file. Its dates are indexes of the forecast's shifts, and include them.
pub data Limits { turbine: Text, max_wind: Speed?, earliest: Size?, latest: Size? }

// `names` and `max_wind` are from the command line.
pub data Request { names: List<Text>, rows: List<Limits> = [], max_wind: Speed? = none }

pub fn Request.all_names(self) -> List<Text> { @names + @rows.map(row => row.turbine) }

// Returns `[shift][job]`, whether the limits let each of the turbines stop in each shift. The shift
// is open to it if it also has a crew.
pub fn Request.allowed(self, farm: Farm, shifts: [Shift], turbines: [Size]) -> List<List<Bool>> {
  own_rows =
    turbines.map(turbine => @rows.filter(row => row.turbine == farm.turbines[turbine].name))
  List.filled_by(shifts.size, index => {
    is_calm = is_calm_enough(shifts[index], @max_wind)
    own_rows.map(rows => is_calm and rows.all(row => row.allows(index, shifts[index])))
  })
}

fn Limits.allows(self, index: Int, shift: Shift) -> Bool {
  if @earliest is some(first) and index < first { return false }
  if @latest is some(last) and index > last { return false }
  is_calm_enough(shift, @max_wind)
}

fn is_calm_enough(shift: Shift, max_wind: Speed?) -> Bool {
  limit = max_wind else return true
  shift.winds.all(wind => wind.speed <= limit)
}
