// The turbines that are to be serviced, and the limits on when.
import ./curve { Speed }
import ./shift { Shift }

pub data Request { names: List<Text>, max_wind: Speed? = none }

// Returns `[shift][job]`, whether the limits let each of the turbines stop in each shift. The shift
// is open to it if it also has a crew.
pub fn Request.allowed(self, shifts: [Shift], turbines: [Size]) -> List<List<Bool>> {
  shifts.map(shift => List.filled(turbines.size, is_calm_enough(shift, @max_wind)))
}

fn is_calm_enough(shift: Shift, max_wind: Speed?) -> Bool {
  limit = max_wind else return true
  shift.winds.all(wind => wind.speed <= limit)
}
