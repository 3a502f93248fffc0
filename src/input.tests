import random
import sim
import ./sample_files { curves_header, forecast_header, jobs_header, rose_header, turbines_header }

fn farm_from(text: Str) -> Farm {
  curves = read_curves(curves_header + "a,4,200,0.8\nb,3,0,1.1\na,25,2000,0.1\nb,30,5000,0.1\n")
  read_farm(text, curves, 0.05)
}

fn complaint(read: fn() fails Invalid) -> Text {
  read() catch invalid { return invalid.message }
  "accepted"
}

fn curves_complaint(rows: Str) -> Text {
  complaint(() => { _ = read_curves(curves_header + rows) })
}

fn farm_complaint(rows: Str) -> Text {
  complaint(() => { _ = farm_from(turbines_header + rows) })
}

fn rose_complaint(rows: Str) -> Text {
  complaint(() => { _ = read_rose(rose_header + rows) })
}

fn forecast_complaint(rows: Str) -> Text {
  complaint(() => { _ = read_forecast(forecast_header + rows) })
}

test "columns are found by name, and spaces, other columns and empty rows are ignored" {
  farm = farm_from(
    "model, name,note,y_m,x_m,diameter_m,hub_height_m\r\nb, T1 ,new,2,1,126,90\r\n,,,,,,\r\n"
  )
  expect farm.turbines
    == [Turbine { name: "T1", x: 1.0, y: 2.0, hub_height: 90.0, diameter: 126.0, model: 1 }]
  expect farm.curves[1].points[0] == Point { speed: 3.0, power: 0.0, thrust: 1.1 }
}

test "frequencies are scaled to a year" {
  expect read_rose(rose_header + "270,8,3\n90,5.5,1\n") == [
    Wind { direction: 270.0, speed: 8.0, hours: 6570.0 },
    Wind { direction: 90.0, speed: 5.5, hours: 2190.0 },
  ]
}

test "a usual rose is read the quick way, with other columns and either line ending" {
  text = "\u{feff}frequency,time,speed_mps,direction_deg\n1.5e-05,2027-01-08 12:00,7.25,359.9\n2,,0.1234567890123456789,0"
  rose = text.replace("\n", each("\n", "\r\n")) + each("", "\n")
  expect simple_frequencies(rose) == any_frequencies(rose)
}

test "a long rose is read in pieces, with no row lost or repeated" {
  rose = rose_header
    + List.filled_by(9000, row => "{row % 360}.{row % 7},{row % 29}.25,{row}").join("\n")
  expect simple_frequencies(rose) == any_frequencies(rose)
}

test "what's read the quick way is just what the full reader gives" (rows: u8) {
  usual = [
    "0",
    "8",
    "12.5",
    "0.1",
    "359.9",
    "007.50",
    "1.500",
    "3e1",
    "0.30000000000000004",
    "{Sim.below(360)}.{Sim.below(1 << 40)}",
  ]
  odd = [
    "", " 8", "8 ", "-0", "+1", "5.", ".5", "1.2.3", "1e999", "1e", "361", "1001", "\"8\"", "8\"",
    "8,8", "8\r", "8\n", "1_0", "0x1", "é",
  ]
  var text = sim.one_of(["", "\u{feff}", "\u{feff}\u{feff}", "\n"]) + rose_header.trim_end()
  extra = sim.one_of(["", "", ",note", ",", ",frequency", ", frequency", ",\"a", ",a\rb"])
  text.add(extra)
  for _ in 0..rows % 4 {
    cells = List.filled_by(if extra.is_empty() { 3 } else { 4 }, _ => {
      if Sim.below(8) == 0 { Text(sim.one_of(odd)) } else { Text(sim.one_of(usual)) }
    })

    text.add(sim.one_of(["\n", "\n", "\r\n", "\n\n"]) + cells.join(","))
  }

  text.add(sim.one_of(["", "\n", "\r\n", "\r"]))
  if simple_frequencies(text) is some(winds) { expect winds == any_frequencies(text) }
}

test curves_complaint {
  ""                 => "it has no rows of data"
  "a,4,1,1"          => "model a needs at least two rows"
  "a,4,1,1\na,4,2,1" => "the speeds of model a must rise from row to row, on line 3"
  "a,4,-1,1"         => "power_kw: must be from 0 to 1,000,000,000, on line 2"
  "a,4,1,80"         => "thrust_coefficient: must be from 0 to 10, on line 2"
  "a,4,1"            => "a row has a different number of cells than the header, on line 2"
}

test farm_complaint {
  "T1,0,0,70,80,a\nT2,80,0,70,80,a"  => "accepted"
  "T1,0,0,70,80,a\nT2,79,0,70,80,a"  => "the rotors of T1 and T2 would collide, on line 3"
  "T1,0,0,70,80,a\nT1,500,0,70,80,a" => "there's already a turbine named T1, on line 3"
  "T1,0,0,70,80,c"                   => "there's no curve for model c, on line 2"
  "T1,0,0,70,0,a"                    => "diameter_m: must be from 0.01 to 10,000, on line 2"
  "T1,NaN,0,70,80,a"                 => "x_m: must be within 100,000,000 of 0, on line 2"
  ",0,0,70,80,a"                     => "name: can't be blank, on line 2"
}

test rose_complaint {
  "360,0,1"              => "accepted"
  "361,8,1"              => "direction_deg: must be from 0 to 360, on line 2"
  "0,8,-1"               => "frequency: can't be negative, on line 2"
  "0,8,0"                => "the frequencies are all 0"
  "0,8,1e308\n0,9,1e308" => "the frequencies are too large to add up"
}

test "neighboring rows with one name are one shift" {
  shifts = read_forecast(forecast_header + "tue,2,3,270,8\ntue,2,5,280,9\nmon,0,8,0,5")
  expect shifts.map(shift => "{shift.name} {shift.crews}") == ["tue 2", "mon 0"]
  expect shifts[0].winds == [
    Wind { direction: 270.0, speed: 8.0, hours: 3.0 },
    Wind { direction: 280.0, speed: 9.0, hours: 5.0 },
  ]
}

type Day = mon | tue | wed
data DrawnRow { day: Day, has_other_crews: Bool, follows_blank: Bool }

test "a forecast's shifts are its rows in order, or it's refused at its first bad row" (
  drawn: List<DrawnRow>,
) {
  var text = "first,1,1,0,8", rows: List<(Text, Int, F64)> = [("first", 1, 1.0)]
  for row in drawn {
    // Each row has its own hours, so that it can be told from the others.
    (name, crews, hours) =
      (row.day.name, Int(row.day) + Int(row.has_other_crews), F64(rows.size + 1))
    if row.follows_blank { text.add("\n,,,,") }
    text.add("\n{name},{crews},{hours},0,8")

    (last_name, last_crews, _) = rows[rows.size - 1]
    if name != last_name and rows.any(earlier => earlier.0 == name) {
      expect forecast_complaint(text + "\nfirst,1,1,0,8")
        == "shift {name} comes back after another shift, on line {text.lines().size + 1}"
      return
    }

    if name == last_name and crews != last_crews {
      expect forecast_complaint(text + "\nfirst,1,1,0,8")
        == "shift {name} must have the same crews in every row, on line {text.lines().size + 1}"
      return
    }

    rows.push((name, crews, hours))
    shifts = read_forecast(forecast_header + text)
    expect shifts.map(shift => shift.winds.map(wind => (shift.name, Int(shift.crews), wind.hours)))
      == rows.chunks_by(each => each.0).map(run => copy run)
  }
}

test forecast_complaint {
  "mon,2,4,0,8\nmon,3,4,0,8" => "shift mon must have the same crews in every row, on line 3"
  "mon,2,0,0,8"              => "hours: must be above 0, and at most 1,000,000, on line 2"
  "mon,0,4,0,8"              => "no shift has a crew"
}

fn jobs_from(text: Str) -> List<Limits> {
  shifts = read_forecast(forecast_header + "tue,1,4,0,8\ntue,1,4,0,8\nsun,0,8,0,8\nmon,1,8,0,8")
  read_jobs(text, farm_from(turbines_header + "T1,0,0,70,80,a"), shifts)
}

fn jobs_complaint(rows: Str) -> Text {
  complaint(() => { _ = jobs_from(jobs_header + rows) })
}

test "a job's dates are the forecast's shifts, and a blank cell sets no limit" {
  expect jobs_from(jobs_header + "T1,12.5,sun,mon\n,,,\n T1 , , tue ,  \nT1,\"\",\"\",\"\"") == [
    Limits { turbine: "T1", max_wind: 12.5, earliest: 1, latest: 2 },
    Limits { turbine: "T1", max_wind: none, earliest: 0, latest: none },
    Limits { turbine: "T1", max_wind: none, earliest: none, latest: none },
  ]
}

test jobs_complaint {
  "T1,0,tue,tue\nT1,1000,mon," => "accepted"
  ""                           => "it has no rows of data"
  "T1,,,\n\nT2,,,"             => "there's no turbine named T2, on line 4"
  ",12,,"                      => "turbine: can't be blank, on line 2"
  "T1,,fri,"                   => "there's no shift named fri, on line 2"
  "T1,,,Mon"                   => "there's no shift named Mon, on line 2"
  "T1,,mon,tue"                => "earliest mon comes after latest tue, on line 2"
  "T1,-1,,"                    => "max_wind_mps: must be from 0 to 1,000, on line 2"
  "T1,1000.1,,"                => "max_wind_mps: must be from 0 to 1,000, on line 2"
  "T1,NaN,,"                   => "max_wind_mps: must be from 0 to 1,000, on line 2"
  "T1,calm,,"                  => "max_wind_mps: must be a number, on line 2"
}

test "a jobs file needs all four columns" {
  columns = ["turbine", "max_wind_mps", "earliest", "latest"]
  missing = each(0..4)
  text = jobs_header.replace(columns[missing], "note") + "T1,,,"
  expect complaint(() => { _ = jobs_from(text) })
    == "{columns[missing]}: there's no column with this name (no field matches 'note'), on line 2"
}

type Kind = curves | turbines | rose | forecast | jobs

// Returns the header's cells, and a valid row's.
fn Kind.cells(self, number: Int) -> (List<Text>, List<Text>) {
  (header, row): (Str, Text) = match self {
    :curves => (curves_header, "a,{number},100,0.8")
    :turbines => (turbines_header, "T{number},{500 * number},0,70,80,a")
    :rose => (rose_header, "{number},8,1")
    :forecast => (forecast_header, "day,1,4,{number},8")
    :jobs => (jobs_header, "T1,{number},,")
  }

  (header.trim().split(',').map(cell => Text(cell)), row.split(',').map(cell => Text(cell)))
}

fn Kind.rows_read(self, text: Str) -> Int {
  match self {
    :curves => read_curves(text).values()[0].points.size
    :turbines => farm_from(text).turbines.size
    :rose => read_rose(text).size
    :forecast => read_forecast(text)[0].winds.size
    :jobs => jobs_from(text).size
  }
}

test "each line of any file is a row, or it's refused at the first cell that runs over" (
  seed: u32,
) {
  var rng = random.new(seed)
  (kind, count) = (each(Kind.all), rng.between(2, 6))
  var lines = List.filled_by(count, number => kind.cells(number).1)
  lines.insert(0, kind.cells(0).0)
  for at, edit cells in lines {
    for edit cell in cells {
      if rng.chance(0.1) { cell = "\"{cell}\"" }
    }

    cells.push(if at == 0 { "note" } else { ["", "new", `"a, b"`, `"2"" bolts"`][rng.below(4)] })
  }

  (above, ending) = (rng.below(3), ["\n", "\r\n"][rng.below(2)])
  expect kind.rows_read(ending.repeat(above) + lines.map(cells => cells.join(",")).join(ending))
    == count

  // A cell holds a line break, or its quote is closed in any column of a later line, or a row has
  // nothing but a line break.
  (first, width) = (rng.below(lines.size), lines[0].size)
  if first < count and rng.chance(0.5) {
    for edit cells in lines[first..] { cells = cells.map(cell => cell.replace("\"", "")) }
    lines[first][rng.below(width)] = "\""
    lines[rng.between(first + 1, count)][rng.below(width)] = "\""
  } else {
    if rng.chance(0.3) { lines[first] = List.filled(width, "") }
    lines[first][rng.below(width)] = "\"{["\n", "\r\n", "\r", "a\nb"][rng.below(4)]}\""
  }

  text = ending.repeat(above) + lines.map(cells => cells.join(",")).join(ending)
  expect complaint(() => { _ = kind.rows_read(text) })
    == "a cell runs over several lines, on line {above + first + 1}"
}
