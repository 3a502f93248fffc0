// Reads the operator's CSV files, and checks everything that the other modules rely on.
import csv
import ./curve { Curve, Kilowatts, Point, Speed, Thrust }
import ./farm { Coordinate, Diameter, Expansion, Farm, Turbine, first_collision }
import ./request { Limits }
import ./shift { Shift }
import ./simple_csv { read_numbers }
import ./wind { Wind }

const hours_per_year = 8760.0

const line_breaks = ascii_set("\r\n")

// What's wrong with an input, in words for the operator.
pub data Invalid { message: Text }

type Name = Text where not it.is_empty(), "can't be blank"
type Direction = F64 where 0.0 <= it <= 360.0, "must be from 0 to 360"
type Frequency = F64 where it >= 0.0, "can't be negative"
type Hours = F64 where 0.0 < it <= 1e6, "must be above 0, and at most 1,000,000"

data CurveRow { model: Name, speed_mps: Speed, power_kw: Kilowatts, thrust_coefficient: Thrust }

data TurbineRow {
  name: Name,
  x_m: Coordinate,
  y_m: Coordinate,
  hub_height_m: Coordinate,
  diameter_m: Diameter,
  model: Name,
}

data RoseRow { direction_deg: Direction, speed_mps: Speed, frequency: Frequency }

data ForecastRow {
  shift: Name,
  crews: Size,
  hours: Hours,
  direction_deg: Direction,
  speed_mps: Speed,
}

data JobRow { turbine: Name, max_wind_mps: Speed?, earliest: Text?, latest: Text? }

CurveRow is csv.Csv
TurbineRow is csv.Csv
RoseRow is csv.Csv
ForecastRow is csv.Csv
JobRow is csv.Csv

// Returns each model's curve, by its name.
pub fn read_curves(text: Str) -> Map<Text, Curve> {
  var curves = Map<Text, Curve>()
  for (line, row) in numbered_rows<CurveRow>(text) {
    point = Point { speed: row.speed_mps, power: row.power_kw, thrust: row.thrust_coefficient }
    curves.get_or_insert(row.model, Curve.new()).add(point) catch _ {
      fail on_line(line, "the speeds of model {row.model} must rise from row to row")
    }
  }

  for model, curve in curves {
    if curve.points.size < 2 {
      fail Invalid { message: "model {model} needs at least two rows" }
    }
  }

  curves
}

pub fn read_farm(text: Str, curves: Map<Text, Curve>, expansion: Expansion) -> Farm {
  models = curves.keys()
  rows = numbered_rows<TurbineRow>(text)
  turbines = rows.map(((_, row)) => Turbine {
    name: row.name,
    x: row.x_m,
    y: row.y_m,
    hub_height: row.hub_height_m,
    diameter: row.diameter_m,
    model: models.find(row.model) else models.size,
  })

  // This also catches positions that were given in degrees or kilometers.
  collision = first_collision(turbines)
  var names = Set<Str>()
  for index, (line, row) in rows {
    if not names.add(row.name) {
      fail on_line(line, "there's already a turbine named {row.name}")
    }

    if turbines[index].model == models.size {
      fail on_line(line, "there's no curve for model {row.model}")
    }

    if collision is some((later, earlier)) and later == index {
      fail on_line(line, "the rotors of {turbines[earlier].name} and {row.name} would collide")
    }
  }

  Farm { turbines, curves: curves.values(), expansion }
}

// Returns a year's winds. The frequencies may be in any unit, since only their shares count.
pub fn read_rose(text: Str) -> List<Wind> {
  var winds = simple_frequencies(text) else any_frequencies(text)
  total = winds.sum(wind => wind.hours)
  if total == 0.0 { fail Invalid { message: "the frequencies are all 0" } }
  if not total.is_finite() {
    fail Invalid { message: "the frequencies are too large to add up" }
  }

  for edit wind in winds { wind.hours = wind.hours / total * hours_per_year }
  winds
}

// Returns a wind for each row of a rose, with its frequency as its hours.
fn any_frequencies(text: Str) -> List<Wind> {
  numbered_rows<RoseRow>(text).map(((_, row)) => {
    Wind { direction: row.direction_deg, speed: row.speed_mps, hours: row.frequency }
  })
}

// Returns the same much sooner, or none if the file is unusual or has a mistake.
fn simple_frequencies(text: Str) -> List<Wind>? {
  blank = Wind { direction: 0.0, speed: 0.0, hours: 0.0 }
  winds = try read_numbers(text, ["direction_deg", "speed_mps", "frequency"], blank, row => {
    some(Wind {
      direction: try Direction.of(row[0]),
      speed: try Speed.of(row[1]),
      hours: try Frequency.of(row[2]),
    })
  })

  if winds.is_empty() { none } else { winds }
}

// Returns the shifts in order. A shift has a row for each of its winds, and those must be together.
pub fn read_forecast(text: Str) -> List<Shift> {
  var shifts = List<Shift>(), names = Set<Text>()
  for (line, row) in numbered_rows<ForecastRow>(text) {
    if shifts.last()?.name != row.shift {
      if not names.add(row.shift) {
        fail on_line(line, "shift {row.shift} comes back after another shift")
      }

      shifts.push(Shift { name: row.shift, crews: row.crews, winds: [] })
    }

    edit shift = shifts[shifts.size - 1]
    if row.crews != shift.crews {
      fail on_line(line, "shift {row.shift} must have the same crews in every row")
    }

    shift.winds.push(Wind { direction: row.direction_deg, speed: row.speed_mps, hours: row.hours })
  }

  if shifts.all(shift => shift.crews == 0) { fail Invalid { message: "no shift has a crew" } }
  shifts
}

pub fn read_jobs(text: Str, farm: Farm, shifts: [Shift]) -> List<Limits> {
  numbered_rows<JobRow>(text).map(((line, row)) => {
    if not farm.turbines.any(turbine => turbine.name == row.turbine) {
      fail on_line(line, "there's no turbine named {row.turbine}")
    }

    earliest = find_shift(shifts, row.earliest, line)
    latest = find_shift(shifts, row.latest, line)
    if earliest is some(first) and latest is some(last) and first > last {
      fail on_line(line, "earliest {shifts[first].name} comes after latest {shifts[last].name}")
    }

    Limits { turbine: row.turbine, max_wind: row.max_wind_mps, earliest, latest }
  })
}

// Returns none for a blank cell.
fn find_shift(shifts: [Shift], cell: Text?, line: Size) -> Size? {
  name = try cell
  found = shifts.find_where(shift => shift.name == name)
    else fail on_line(line, "there's no shift named {name}")
  Size(found)
}

// Returns the turbines that have these names, in the farm's order.
pub fn find_turbines(farm: Farm, names: [Text]) -> List<Size> {
  // Each turbine that's named is there once, however often it's named, and no other is.
  claim if succeeds {
    every index, turbine in farm.turbines {
      result.count(found => found == index) == Int(names.has(turbine.name))
    }
  }

  // A name is never passed over.
  claim succeeds == names.all(name => farm.turbines.any(turbine => turbine.name == name))

  for name in names {
    if not farm.turbines.any(turbine => turbine.name == name) {
      fail Invalid { message: "there's no turbine named {name}" }
    }
  }

  var named = List<Size>()
  for index, turbine in farm.turbines {
    invariant every other, each in farm.turbines {
      named.count(found => found == other) == Int(other < index and names.has(each.name))
    }

    if names.has(turbine.name) { named.push(index) }
  }

  named
}

// Returns each row after the header, with its line number. There has to be at least one.
fn numbered_rows<T: csv.Csv + Owned>(text: Str) -> List<(Size, T)> {
  var rows = List<(Size, T)>()
  {
    var header = csv.reader(text, ',')
    _ = next_row(edit header)

    var reader = csv.named_reader(text, ',')
    while next_row(edit reader) {
      if reader.row.all(cell => cell.is_blank()) { continue }  // A spreadsheet's empty row.
      rows.push((reader.line, reader.decode<T>(csv.RecordOptions { trim_cells: true })))
    }
  } catch problem {
    fail match problem {
      Invalid(invalid) => invalid
      else => Invalid { message: "{problem}" }
    }
  }

  if rows.is_empty() { fail Invalid { message: "it has no rows of data" } }
  rows
}

fn next_row(edit reader: csv.Reader) -> Bool {
  has_row = reader.next() catch problem {
    // A cell that runs over may be why its row makes no sense.
    keep_to_one_line(reader.row, reader.line)
    fail problem
  }

  keep_to_one_line(reader.row, reader.line)
  has_row
}

// CSV allows a line break between quotes, but two stray ones would swallow the rows between them.
fn keep_to_one_line(cells: [Text], line: Size) {
  if cells.any(cell => cell.find_in(line_breaks) is not none) {
    fail on_line(line, "a cell runs over several lines")
  }
}

fn on_line(line: Size, problem: Str) -> Invalid { Invalid { message: "{problem}, on line {line}" } }
