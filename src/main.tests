// The tests of the whole command are in commands/, with a file for each group of rules. They use
// these helpers to run the real main on a simulated machine.
import random
import server/scenarios { CommandResult, run_command, write_file }
import ./plain
import ./sample_files { curves_header, forecast_header, jobs_header, rose_header, turbines_header }
import ./samples { random_farm, random_winds, tolerance, with_random_models }

// In a wind of 8 m/s each makes 1,000 kW, or 800 kW when it's behind the other.
pub const west_and_east: List<Text> = [turbine_at("West", 0, 0), turbine_at("East", 800, 0)]

// Tables for model a. With either, a turbine makes 200 kW for each m/s above 3, up to 2,000 kW.
pub const up_to_rated = "a,4,200,0.75\na,13,2000,0.75"
pub const up_to_storm = "a,3,0,0.75\na,13,2000,0.75\na,25,2000,0.1"

// Returns a row of the turbines file.
pub fn turbine_at(name: Str, x: Int, y: Int, model: Str = "a") -> Text {
  "{name},{x},{y},70,80,{model}"
}

// Returns the rows of T1 to T`count`, each so far east and north of the one before.
pub fn in_line(count: Size, east: Int, north: Int, model: Str = "a") -> List<Text> {
  List.filled_by(count, at => turbine_at("T{at + 1}", east * at, north * at, model))
}

// Returns T1 to T`count`, for a command line.
pub fn first_names(count: Size) -> Text { List.filled_by(count, at => "T{at + 1}").join(" ") }

pub fn write_turbines(rows: [Text]) { write_file("turbines", turbines_header + rows.join("\n")) }
pub fn write_curves(rows: Str) { write_file("curves", curves_header + rows) }
pub fn write_rose(rows: Str) { write_file("rose", rose_header + rows) }
pub fn write_forecast(rows: Str) { write_file("forecast", forecast_header + rows) }
pub fn write_jobs(rows: Str) { write_file("jobs", jobs_header + rows) }

// Starts a scene with West and East, a rose and a forecast.
pub fn with_files(scene: fn()) {
  scenarios.run(main, autostart: false, () => {
    write_turbines(west_and_east)
    write_curves(up_to_rated)
    write_rose("270,8,30\n90,8,10\n0,8,60")
    write_forecast("sun,0,10,0,2\nmon,2,10,0,8\ntue,1,4,270,8\ntue,1,6,90,8")
    scene()
  })
}

// Starts one with A, B and so on, which stand 800 m apart from west to east and run up to 25 m/s.
pub fn with_row(count: Size, scene: fn()) {
  with_files(() => {
    write_turbines(List.filled_by(count, at => turbine_at("ABCDEF"[at..at + 1], 800 * at, 0)))
    write_curves(up_to_storm)
    scene()
  })
}

pub fn wakes(arguments: Str) -> CommandResult { run_command("{arguments} -t turbines -c curves") }

pub fn printed(lines: [Str]) -> CommandResult { CommandResult { stdout: lines.join("\n") + "\n" } }

pub fn refused(message: Str) -> CommandResult {
  CommandResult { exit_code: 2, stderr: "wakes: {message}\n" }
}

pub fn no_room(excess: Int, names: Str) -> CommandResult {
  stderr = "wakes: the crews and limits leave no room for {excess} of these: {names}\n"
  CommandResult { exit_code: 1, stderr }
}

pub fn cells_of(row: Str) -> List<Str> {
  row.split_text("  ").map(cell => cell.trim()).filter(cell => not cell.is_empty())
}

fn kwh_in(cell: Str) -> F64 { cell.replace(",", "").to_float() else panic("it's a number") }

test "each printed row costs what the plain version says of the turbines that it names" (
  seed: u32,
) {
  var rng = random.new(seed), farm = random_farm(edit rng, 18)
  if rng.chance(0.5) { farm = with_random_models(edit rng, farm) }

  // Shifts with much the same winds give the search for more than 12 something to exchange.
  winds = random_winds(edit rng, 2)
  shifts = List.filled_by(5, index => Shift {
    name: "S{index}",
    crews: [5, 0, 6, 1, 6][index],
    winds: winds.map(wind => Wind { ..wind, speed: 7.0 + rng.float() }),
  })

  names = rng.sample(farm.turbines.map(turbine => turbine.name), each(6, 16))
  output = service_plan(farm, shifts, Request { names: names + names[..2] })
  rows = output.lines().map(row => cells_of(row))
  expect rows.size == shifts.size + 2

  var named = List<Text>(), total = 0.0
  for index, shift in shifts {
    [name, crews, cost, list] = rows[index + 1] else panic("a shift's row has four cells")
    own: List<Text> = if list == "-" { [] } else { list.split_text(", ").map(each => "{each}") }
    expect name == shift.name and crews == "{own.size} of {shift.crews}" and own.size <= shift.crews

    stopped = own.map(each => {
      Size(farm.turbines.find_where(turbine => turbine.name == each) else panic("it's in the farm"))
    })

    expected = plain.stop_cost(farm, shift.winds, stopped)
    expect kwh_in(cost).is_near(expected, 0.5 + tolerance(winds))
    named.append(own)
    total += expected
  }

  expect named.sorted() == names.sorted()
  expect kwh_in(rows[shifts.size + 1][1]).is_near(total, 0.5 + 4.0 * tolerance(winds))
}
