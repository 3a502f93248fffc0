// These run the real main on a simulated machine, with figures that were worked by hand. In a wind
// of 8 m/s each turbine makes 1,000 kW, or 800 kW when it's behind the other.
import random
import server/scenarios { CommandResult, run_command, write_file }
import ./plain
import ./sample_files {
  curves_header, example_curves, forecast_header, jobs_header, rose_header, turbines_header,
}
import ./samples { all_plans, random_farm, random_winds, tolerance, with_random_models }

const west_and_east: List<Text> = [turbine_at("West", 0, 0), turbine_at("East", 800, 0)]

// Tables for model a. With either, a turbine makes 200 kW for each m/s above 3, up to 2,000 kW.
const up_to_rated = "a,4,200,0.75\na,13,2000,0.75"
const up_to_storm = "a,3,0,0.75\na,13,2000,0.75\na,25,2000,0.1"

// Returns a row of the turbines file.
fn turbine_at(name: Str, x: Int, y: Int, model: Str = "a") -> Text {
  "{name},{x},{y},70,80,{model}"
}

// Returns the rows of T1 to T`count`, each so far east and north of the one before.
fn in_line(count: Size, east: Int, north: Int, model: Str = "a") -> List<Text> {
  List.filled_by(count, at => turbine_at("T{at + 1}", east * at, north * at, model))
}

// Returns T1 to T`count`, for a command line.
fn first_names(count: Size) -> Text { List.filled_by(count, at => "T{at + 1}").join(" ") }

fn write_turbines(rows: [Text]) { write_file("turbines", turbines_header + rows.join("\n")) }
fn write_curves(rows: Str) { write_file("curves", curves_header + rows) }
fn write_rose(rows: Str) { write_file("rose", rose_header + rows) }
fn write_forecast(rows: Str) { write_file("forecast", forecast_header + rows) }
fn write_jobs(rows: Str) { write_file("jobs", jobs_header + rows) }

// Starts a scene with West and East, a rose and a forecast.
fn with_files(scene: fn()) {
  scenarios.run(main, autostart: false, () => {
    write_turbines(west_and_east)
    write_curves(up_to_rated)
    write_rose("270,8,30\n90,8,10\n0,8,60")
    write_forecast("sun,0,10,0,2\nmon,2,10,0,8\ntue,1,4,270,8\ntue,1,6,90,8")
    scene()
  })
}

// Starts one with A, B and so on, which stand 800 m apart from west to east and run up to 25 m/s.
fn with_row(count: Size, scene: fn()) {
  with_files(() => {
    write_turbines(List.filled_by(count, at => turbine_at("ABCDEF"[at..at + 1], 800 * at, 0)))
    write_curves(up_to_storm)
    scene()
  })
}

fn wakes(arguments: Str) -> CommandResult { run_command("{arguments} -t turbines -c curves") }

fn printed(lines: [Str]) -> CommandResult { CommandResult { stdout: lines.join("\n") + "\n" } }

fn warning(directions: Int) -> Text {
  "wakes: the rose has only {directions} directions; "
    + "if they stand for sectors, give their width as --spread\n"
}

fn warned(directions: Int, lines: [Str]) -> CommandResult {
  CommandResult { ..printed(lines), stderr: warning(directions) }
}

fn refused(message: Str) -> CommandResult {
  CommandResult { exit_code: 2, stderr: "wakes: {message}\n" }
}

test "losses lists each turbine's year, and the farm's" with scenarios {
  with_files(() => {
    expect wakes("losses rose") == warned(3, [
      "turbine     gross MWh   net MWh  lost MWh   lost",
      "West          8,760.0   8,584.8     175.2  2.00%",
      "East          8,760.0   8,234.4     525.6  6.00%",
      "whole farm   17,520.0  16,819.2     700.8  4.00%",
    ])
  })
}

test "a wake that widens faster takes less" with scenarios {
  // The cone is four times as wide as the rotor, so the wind is slowed by a 32nd, or 50 kW.
  with_files(() => {
    expect wakes("losses rose --expansion 0.15").stdout.ends_with("175.2  1.00%\n")
  })
}

test "a wind that's spread all round costs both turbines the same" with scenarios {
  with_files(() => {
    output = wakes("losses rose --spread 360").stdout
    lines = output.lines()
    expect lines[1].trim_prefix("West") == lines[2].trim_prefix("East")
    expect not lines[1].ends_with("0.00%")
  })
}

test "a year of calm has no percentage lost" with scenarios {
  with_files(() => {
    write_rose("0,0,1")
    expect wakes("losses rose").stdout.ends_with("whole farm        0.0      0.0       0.0     -\n")
  })
}

test "shading lists the costliest pairs first" with scenarios {
  with_files(() => {
    lines = ["turbine  shades  lost MWh", "West     East       525.6", "East     West       175.2"]
    expect wakes("shading rose") == warned(3, lines)
    expect wakes("shading rose --top 1") == warned(3, lines[..2])
    expect wakes("shading rose --top 0") == warned(3, lines[..1])
  })
}

test "a wake that shelters a turbine from a storm is a negative loss" with scenarios {
  with_files(() => {
    write_curves(up_to_rated + "\na,23,1000,0.75")
    write_rose("270,16,1")
    expect wakes("shading rose").stdout.ends_with("West     East    -1,752.0\n")
  })
}

test "losses warns of a coarse rose, counting a frequency of 0, and 360 as 0" with scenarios {
  with_files(() => {
    write_rose("0,8,1\n90,8,1\n180,8,0\n270,8,2\n360,8,1")
    expect wakes("losses rose") == warned(4, [
      "turbine     gross MWh   net MWh  lost MWh   lost",
      "West          8,760.0   8,409.6     350.4  4.00%",
      "East          8,760.0   8,059.2     700.8  8.00%",
      "whole farm   17,520.0  16,468.8   1,051.2  6.00%",
    ])
  })
}

test "shading warns of a rose with 36 directions" with scenarios {
  with_files(() => {
    rows = List.filled_by(36, at => "{10 * at},8,{if at < 18 { 1 } else { 3 }}")
    write_rose(rows.join("\n"))
    lines = ["turbine  shades  lost MWh", "West     East        73.0", "East     West        24.3"]
    expect wakes("shading rose") == warned(36, lines)
  })
}

// The rows of a rose with this many directions, each in several rows and in no order.
fn random_rose(edit rng: random.Rng, directions: Size) -> Text {
  step = [0.01, 1.0, 360.0 / F64(directions)][rng.below(3)]
  var rows: List<Text> = ["0,8,1"]
  for at in 0..directions {
    for _ in 0..rng.between(1, 3) {
      direction: Text = if at == 0 {
        ["0.0", "-0", "360"][rng.below(3)]
      } else {
        "{step * F64(at)}"
      }

      rows.push("{direction},{rng.below(20)},{rng.below(3)}")
    }
  }

  rng.shuffle(edit rows)
  rows.join("\n")
}

test "just a rose of 2 to 36 directions with no spread warns, and that changes nothing else" (
  seed: u32,
) with scenarios {
  var rng = random.new(seed)
  (command, directions) = (["losses", "shading"][rng.below(2)], each(1, 2, 12, 36, 37, 72))
  rows = random_rose(edit rng, directions)
  with_files(() => {
    write_rose(rows)
    quiet = wakes("{command} rose --spread 0")
    expect quiet == CommandResult { stdout: quiet.stdout }
    expect wakes("{command} rose --spread 3").stderr == ""

    stderr = if 2 <= directions <= 36 { warning(directions) } else { "" }
    expect wakes("{command} rose") == CommandResult { ..quiet, stderr }
  })
}

test "refused input gets only its error, though the rose is coarse" with scenarios {
  with_files(() => {
    command = each("losses", "shading")
    write_file("still", rose_header + "0,8,0\n90,8,0")
    expect wakes("{command} still") == refused("still: the frequencies are all 0")

    write_turbines(west_and_east + [turbine_at("Far", 3000, 3000, "b")])
    expect wakes("{command} rose") == refused("turbines: there's no curve for model b, on line 4")
  })
}

test "rank lists each named turbine once, with its cheapest shift" with scenarios {
  with_files(() => {
    expect wakes("rank forecast East West East") == printed([
      "turbine  best shift  cost kWh",
      "West     tue            8,000",
      "East     tue            8,000",
    ])
    expect wakes("rank forecast West North") == refused("there's no turbine named North")
    expect wakes("{each("rank", "plan")} forecast {each("", "--max-wind 12")}")
      == refused("too few arguments for FORECAST NAMES...: expected at least 2 (see --help)")
  })
}

test "rank passes over a shift with any row above --max-wind, however brief" with scenarios {
  with_files(() => {
    // The wake leaves East only 7.1 m/s of the gust, but it's the forecast's speed that counts.
    write_forecast("mon,1,8,0,4\nmon,1,0.001,270,8.1\ntue,1,8,0,8")
    rank = "rank forecast East --spread {each(0, 5)} --max-wind"
    heading = "turbine  best shift  cost kWh"
    expect wakes("{rank} 8.1") == printed([heading, "East     mon            1,601"])
    expect wakes("{rank} 8") == printed([heading, "East     tue            8,000"])
    expect wakes("{rank} 7.9999999") == printed([heading, "East     -                  -"])
  })
}

test "--max-wind is from 0 to 1,000, and limits aren't for losses or shading" with scenarios {
  with_files(() => {
    for limit in ["0", "1000"] {
      expect wakes("rank forecast West --max-wind {limit}").exit_code == 0
    }

    for limit in ["-1", "1000.1", "NaN", "inf", "calm"] {
      expect wakes("rank forecast West --max-wind {limit}").exit_code == 2
      expect wakes("plan forecast West --max-wind {limit}").exit_code == 2
    }

    option = each("--max-wind", "--jobs")
    expect wakes("{each("losses", "shading")} rose {option} 12")
      == refused("unknown option {option} (see --help)")
  })
}

test "rank takes jobs and names, and lists last those that have no open shift" with scenarios {
  with_row(5, () => {
    write_forecast("Mon,1,8,270,8\nTue,0,8,270,2\nWed,1,8,270,27\nThu,1,8,0,6")
    write_jobs("E,5,,\nB,12,,Wed\nA,,Tue,Tue\nC,12,,")
    expect wakes("rank forecast D --jobs jobs") == printed([
      "turbine  best shift  cost kWh",
      "D        Wed                0",
      "C        Thu            4,800",
      "B        Mon            5,169",
      "A        -                  -",
      "E        -                  -",
    ])
  })
}

test "a mistake in the jobs is refused with its file and line" with scenarios {
  with_row(2, () => {
    command = "{each("rank", "plan")} forecast --jobs jobs"
    write_forecast("Mon,1,8,0,8\nTue,1,8,0,8")
    write_jobs("A,12,,Tue\nB,12,,Fri")
    expect wakes(command) == refused("jobs: there's no shift named Fri, on line 3")
  })
}

test "plan keeps out of a storm, though a stop there costs nothing" with scenarios {
  with_row(3, () => {
    write_forecast("Mon,1,8,270,6\nTue,2,8,270,27\nWed,1,8,0,7")
    expect wakes("plan forecast A B --max-wind 12") == printed([
      "shift        crews  cost kWh  stop",
      "Mon         1 of 1     2,820  B",
      "Tue         0 of 2         0  -",
      "Wed         1 of 1     6,400  A",
      "whole plan             9,220",
    ])
  })
}

test "plan keeps each job's wind limit and dates" with scenarios {
  with_row(4, () => {
    write_forecast(
      "Mon,2,7,270,4\nMon,2,1,270,12.5\nTue,2,4,270,8\nTue,2,4,270,12\nWed,1,8,0,5\nThu,2,10,90,8"
    )
    write_jobs("A,12,,Tue\nB,,,\nC,8,Thu,\nD,10,Tue,Thu")
    expect wakes("plan forecast --jobs jobs") == printed([
      "shift        crews  cost kWh  stop",
      "Mon         1 of 2     1,537  B",
      "Tue         1 of 2     8,955  A",
      "Wed         1 of 1     3,200  D",
      "Thu         1 of 2     6,517  C",
      "whole plan            20,208",
    ])
  })
}

test "a turbine that's requested several times keeps all its limits" with scenarios {
  with_row(3, () => {
    write_forecast("Mon,2,8,0,4\nTue,2,8,0,27\nWed,2,8,0,9\nThu,2,8,0,7\nFri,2,8,0,5")
    write_jobs("A,30,Tue,\nB,,Tue,\nA,,,Thu")
    expect wakes("plan forecast A C --jobs jobs --max-wind 15") == printed([
      "shift        crews  cost kWh  stop",
      "Mon         1 of 2     1,600  C",
      "Tue         0 of 2         0  -",
      "Wed         0 of 2         0  -",
      "Thu         1 of 2     6,400  A",
      "Fri         1 of 2     3,200  B",
      "whole plan            11,200",
    ])
  })
}

test "a tie goes to the earliest shift that's open" with scenarios {
  with_row(2, () => {
    write_forecast("Mon,2,8,0,8\nTue,2,4,0,3\nTue,2,4,0,13\nWed,2,8,0,8\nThu,2,8,0,8")
    write_jobs("A,12,Tue,\nB,,Tue,")
    expect wakes("plan forecast --jobs jobs") == printed([
      "shift        crews  cost kWh  stop",
      "Mon         0 of 2         0  -",
      "Tue         1 of 2     8,000  B",
      "Wed         1 of 2     8,000  A",
      "Thu         0 of 2         0  -",
      "whole plan            16,000",
    ])
  })
}

test "of two that tie for a cheap shift, the one that can't come sooner gets it" with scenarios {
  with_row(2, () => {
    (early, late) = each(("A", "B"), ("B", "A"))
    write_forecast("Mon,1,8,0,8\nTue,1,8,0,8\nWed,1,8,0,5")
    write_jobs("{late},,Tue,")
    expect wakes("plan forecast {early} --jobs jobs") == printed([
      "shift        crews  cost kWh  stop",
      "Mon         1 of 1     8,000  {early}",
      "Tue         0 of 1         0  -",
      "Wed         1 of 1     3,200  {late}",
      "whole plan            11,200",
    ])
  })
}

test "without limits too, a tie leaves as few as it can to each later shift" with scenarios {
  with_row(4, () => {
    write_forecast("Mon,2,12,90,8\nTue,2,12,270,8\nWed,1,12,90,5")
    expect wakes("plan forecast A B C D") == printed([
      "shift        crews  cost kWh  stop",
      "Mon         2 of 2    17,346  A, C",
      "Tue         1 of 2     7,820  B",
      "Wed         1 of 1     3,116  D",
      "whole plan            28,283",
    ])
  })
}

test "a plan for 13 leaves the cheap shift to those that can have no other" with scenarios {
  with_files(() => {
    write_turbines(in_line(13, 1000, 1000))
    write_curves(up_to_storm)
    write_forecast("Mon,5,8,0,9\nTue,4,8,0,5\nWed,13,8,0,27\nThu,13,8,0,11\nFri,13,8,0,10")
    write_jobs(
      "T1,,,\nT2,12,,\nT3,12,,Thu\nT4,,Thu,\nT5,,,Tue\nT6,,,Tue\nT7,,,Tue\nT8,,,Tue\n"
        + "T9,,,Tue\nT10,6,,\nT11,6,,\nT12,6,,\nT13,6,,"
    )

    expect wakes("plan forecast --jobs jobs") == printed([
      "shift         crews  cost kWh  stop",
      "Mon          5 of 5    48,000  T5, T6, T7, T8, T9",
      "Tue          4 of 4    12,800  T10, T11, T12, T13",
      "Wed         1 of 13         0  T1",
      "Thu         1 of 13    12,800  T3",
      "Fri         2 of 13    22,400  T2, T4",
      "whole plan             96,000",
    ])
  })
}

fn no_room(excess: Int, names: Str) -> CommandResult {
  stderr = "wakes: the crews and limits leave no room for {excess} of these: {names}\n"
  CommandResult { exit_code: 1, stderr }
}

test "when the limits leave no room, plan says what could be dropped" with scenarios {
  with_row(5, () => {
    write_forecast("Mon,1,8,270,6\nTue,1,8,270,7\nWed,1,8,270,11\nThu,4,8,270,14")
    write_jobs("D,8,,\nA,,,Mon\nB,12,,Tue\nC,12,,\nE,,,")
    expect wakes("plan forecast --jobs jobs") == no_room(1, "A, B, D")
  })
}

test "with either option that's the message, even if the crews alone are too few" with scenarios {
  with_files(() => {
    write_forecast("mon,1,8,0,8")
    write_jobs("East,,,")
    limit = each("--max-wind 1000", "--jobs jobs")
    expect wakes("plan forecast East West {limit}") == no_room(1, "West, East")
    expect wakes("plan forecast East West --max-wind 0") == no_room(2, "West, East")
  })
}

test "rows that together leave a turbine no shift aren't bad input" with scenarios {
  with_files(() => {
    write_jobs("East,,tue,\nEast,,,mon")
    expect wakes("plan forecast West --jobs jobs") == no_room(1, "East")
  })
}

test "plan lists every shift, and stops each named turbine once" with scenarios {
  with_files(() => {
    write_turbines(west_and_east + [turbine_at("Far", 3000, 3000)])
    expect wakes("plan forecast Far West Far") == printed([
      "shift        crews  cost kWh  stop",
      "sun         0 of 0         0  -",
      "mon         1 of 2    10,000  Far",
      "tue         1 of 1     8,000  West",
      "whole plan            18,000",
    ])
  })
}

test "of two days with the same forecast, plan uses the first" with scenarios {
  with_files(() => {
    write_turbines(west_and_east + [turbine_at("Far", 3000, 3000)])
    write_forecast("mon,3,7.2,0,7.3\ntue,3,7.2,0,7.3")
    expect wakes("plan forecast West East Far") == printed([
      "shift        crews  cost kWh  stop",
      "mon         3 of 3    18,576  West, East, Far",
      "tue         0 of 3         0  -",
      "whole plan            18,576",
    ])
  })
}

// Of T1 to T13, only T1 shades another in a west wind, and that's T2. T2 shades T14.
fn write_one_shaded_pair() {
  pair: List<Text> = [turbine_at("T1", 0, 0), turbine_at("T2", 500, 60)]
  write_turbines(pair + in_line(13, 1000, 1000)[2..] + [turbine_at("T14", 1000, 135)])
}

test "a plan for 13 puts work off for a saving, and not for a tie" with scenarios {
  with_files(() => {
    write_one_shaded_pair()
    write_curves(up_to_storm)
    write_forecast("Mon,13,8,0,8.01\nTue,13,8,0,8")
    expect wakes("plan forecast {first_names(13)}") == printed([
      "shift          crews  cost kWh  stop",
      "Mon          0 of 13         0  -",
      "Tue         13 of 13   104,000  T1, T2, T3, T4, T5, T6, T7, T8, T9, T10, T11, T12, T13",
      "whole plan             104,000",
    ])

    write_forecast("Mon,13,8,0,8\nTue,13,8,270,8")
    expect wakes("plan forecast {first_names(13)}") == printed([
      "shift          crews  cost kWh  stop",
      "Mon         12 of 13    96,000  T1, T3, T4, T5, T6, T7, T8, T9, T10, T11, T12, T13",
      "Tue          1 of 13     6,061  T2",
      "whole plan             102,061",
    ])
  })
}

test "the rounding of 12 large turbines' costs doesn't add up to a saving" with scenarios {
  // Power is a straight line here, so both days cost the same.
  with_files(() => {
    write_curves("a,4,1500,0.75\na,13,15000,0.75")
    write_one_shaded_pair()
    write_forecast("Mon,12,12,0,7.3\nTue,12,6,0,7.2\nTue,12,6,0,7.4")
    expect wakes("plan forecast {first_names(12)}") == printed([
      "shift          crews  cost kWh  stop",
      "Mon         12 of 12   928,800  T1, T2, T3, T4, T5, T6, T7, T8, T9, T10, T11, T12",
      "Tue          0 of 12         0  -",
      "whole plan             928,800",
    ])
  })
}

test "of two days whose winds mirror each other along a row, rank takes the first" with scenarios {
  with_files(() => {
    (first, second) = each((262, 278), (278, 262))
    write_forecast("mon,1,8,{first},8\ntue,1,8,{second},8")

    output = wakes("rank forecast West East --spread 15").stdout
    expect output.lines()[1..].map(row => cells_of(row)[1]) == ["mon", "mon"]
  })
}

test "a shift's name that comes back is refused, whatever the crews" with scenarios {
  with_files(() => {
    command = each("rank", "plan")
    write_file("weeks", forecast_header + "Mon,1,8,270,5\nTue,1,8,270,9\nMon,1,8,270,12")
    expect wakes("{command} weeks West")
      == refused("weeks: shift Mon comes back after another shift, on line 4")

    write_file(
      "weeks",
      forecast_header + "Mon,1,4,270,5\nMon,1,4,270,6\nSun,0,8,270,9\nMon,2,8,270,12",
    )
    expect wakes("{command} weeks West")
      == refused("weeks: shift Mon comes back after another shift, on line 5")
  })
}

test "a blank row doesn't end a shift" with scenarios {
  with_files(() => {
    blank = each(",,,,", "")
    write_forecast("Mon,1,4,0,5\n{blank}\nMon,1,4,0,6\nTue,1,8,0,9")
    expect wakes("plan forecast West") == printed([
      "shift        crews  cost kWh  stop",
      "Mon         1 of 1     4,000  West",
      "Tue         0 of 1         0  -",
      "whole plan             4,000",
    ])
  })
}

fn cells_of(row: Str) -> List<Str> {
  row.split_text("  ").map(cell => cell.trim()).filter(cell => not cell.is_empty())
}

fn kwh_in(cell: Str) -> F64 { cell.replace(",", "").to_float() else panic("it's a number") }

test "each printed row costs what the plain version says of the turbines that it names" (
  seed: u32,
) {
  var rng = random.new(seed), farm = random_farm(edit rng, 18)
  if rng.chance(0.5) { farm = with_random_models(edit rng, farm) }

  // Shifts with much the same winds give the search for more than 12 something to exchange.
  winds = random_winds(edit rng, 2)
  shifts = List.filled_by(5, index => Shift {
    name: "S{index}",
    crews: [5, 0, 6, 1, 6][index],
    winds: winds.map(wind => Wind { ..wind, speed: 7.0 + rng.float() }),
  })

  names = rng.sample(farm.turbines.map(turbine => turbine.name), each(6, 16))
  output = service_plan(farm, shifts, Request { names: names + names[..2] })
  rows = output.lines().map(row => cells_of(row))
  expect rows.size == shifts.size + 2

  var named = List<Text>(), total = 0.0
  for index, shift in shifts {
    [name, crews, cost, list] = rows[index + 1] else panic("a shift's row has four cells")
    own: List<Text> = if list == "-" { [] } else { list.split_text(", ").map(each => "{each}") }
    expect name == shift.name and crews == "{own.size} of {shift.crews}" and own.size <= shift.crews

    stopped = own.map(each => {
      Size(farm.turbines.find_where(turbine => turbine.name == each) else panic("it's in the farm"))
    })

    expected = plain.stop_cost(farm, shift.winds, stopped)
    expect kwh_in(cost).is_near(expected, 0.5 + tolerance(winds))
    named.append(own)
    total += expected
  }

  expect named.sorted() == names.sorted()
  expect kwh_in(rows[shifts.size + 1][1]).is_near(total, 0.5 + 4.0 * tolerance(winds))
}

// A forecast and jobs for A to D, with `open[shift][turbine]` as README.md defines it. Each
// shift has an hour of wind from the north at each of its speeds.
data Week {
  forecast: Text,
  jobs: Text,
  crews: List<Size>,
  speeds: List<List<Int>>,
  open: List<List<Bool>>,
}

const letters: List<Text> = ["A", "B", "C", "D"]

fn random_week(edit rng: random.Rng, max_wind: Int) -> Week {
  crews = List.filled_by(4, shift => Size(rng.between(Int(shift == 2), 3)))
  speeds = List.filled_by(4, _ => List.filled_by(2, _ => rng.between(4, 9)))
  var rows = "", jobs = ""
  for shift, own in speeds {
    for speed in own { rows.add("S{shift},{crews[shift]},1,0,{speed}\n") }
  }

  var open = List.filled_by(4, shift => {
    List.filled(4, crews[shift] > 0 and speeds[shift].all(speed => speed <= max_wind))
  })

  for _ in 0..rng.between(1, 5) {
    // The values that limit nothing are left blank.
    (turbine, limit, first) = (rng.below(4), rng.between(6, 10), max(rng.between(-3, 3), -1))
    last = min(rng.between(max(first, 0), 6), 4)
    dates = [first, last].map(shift => if 0 <= shift < 4 { "S{shift}" } else { "" })
    jobs.add("{letters[turbine]},{if limit < 10 { "{limit}" } else { "" }},{dates.join(",")}\n")
    for shift, own in speeds {
      if shift < first or shift > last or own.any(speed => speed > limit) {
        open[shift][turbine] = false
      }
    }
  }

  Week { forecast: rows, jobs, crews, speeds, open }
}

// No turbine shades another, and each makes 200 kW for each m/s above 3.
fn Week.cost(self, shift: Int) -> Int { @speeds[shift].sum(speed => 200 * (speed - 3)) }

test "from drawn files, rank and plan use just open shifts, and plan is refused only if it must be" (
  seed: u32,
) with scenarios {
  var rng = random.new(seed)
  max_wind = rng.between(8, 10)
  week = random_week(edit rng, max_wind)
  options = "forecast D C B A --jobs jobs --max-wind {max_wind} --spread {rng.below(4)}"
  with_row(4, () => {
    write_forecast(week.forecast)
    write_jobs(week.jobs)
    ranked = wakes("rank {options}").stdout
    for turbine, letter in letters {
      best =
        [0, 1, 2, 3].filter(shift => week.open[shift][turbine]).min_by(shift => week.cost(shift))
      cell: Text = if best is some(shift) { "S{shift}" } else { "-" }
      expect ranked.lines().count(row => cells_of(row)[..2] == [letter[..], cell[..]]) == 1
    }

    (planned, plans) = (wakes("plan {options}"), all_plans(4, week.crews, week.open))
    least = plans.map(plan => plan.sum(shift => week.cost(shift))).min() else {
      expect planned.exit_code == 1 and planned.stdout == ""
      return
    }

    stops = planned.stdout.lines()[1..5].map(row => cells_of(row)[3])
    chosen = letters.map(letter => {
      Size(stops.find_where(names => names.contains(letter)) else panic("each turbine is stopped"))
    })

    expect plans.has(chosen) and chosen.sum(shift => week.cost(shift)) == least
  })
}

test "rank counts no wake from a turbine that's down" with scenarios {
  with_row(4, () => {
    write_forecast("Mon,1,8,270,8")
    expect wakes("rank forecast A C D --down B") == printed([
      "turbine  best shift  cost kWh",
      "C        Mon            6,040",
      "D        Mon            6,351",
      "A        Mon            7,240",
    ])
  })
}

test "rank counts no gain at a turbine that's down, wherever --down comes" with scenarios {
  with_row(2, () => {
    command = "rank forecast {each("A --down B", "--down B A")}"
    write_forecast("Mon,1,8,270,8\nTue,1,8,0,7.5")
    expect wakes(command)
      == printed(["turbine  best shift  cost kWh", "A        Tue            7,200"])
  })
}

test "what a turbine that's down is losing is no part of a plan's costs" with scenarios {
  with_row(4, () => {
    write_forecast("Mon,1,8,270,8\nTue,1,8,90,7\nWed,2,8,0,9")
    expect wakes("plan forecast B C --down A") == printed([
      "shift        crews  cost kWh  stop",
      "Mon         1 of 1     5,360  C",
      "Tue         1 of 1     4,868  B",
      "Wed         0 of 2         0  -",
      "whole plan            10,228",
    ])
  })
}

test "--down may be repeated, and works with the other options" with scenarios {
  with_row(6, () => {
    write_forecast("Mon,2,7,270,6\nMon,2,1,270,13\nTue,2,8,268,9\nWed,1,8,90,7\nThu,2,8,0,27")
    write_jobs("A,12,,\nC,,Tue,Wed\nD,,,Tue")
    expect wakes("plan forecast F --jobs jobs --max-wind 15 --spread 4 --down E --down B --down E")
      == printed([
        "shift        crews  cost kWh  stop",
        "Mon         2 of 2    10,265  D, F",
        "Tue         1 of 2     7,335  C",
        "Wed         1 of 1     5,669  A",
        "Thu         0 of 2         0  -",
        "whole plan            23,268",
      ])
  })
}

test "a plan for 13 allows for turbines that are down too" with scenarios {
  with_files(() => {
    jobs = [2, 3, 5, 7, 10, 12, 14].map(number => "T{number},,,Mon")
      + [4, 6, 8, 11, 13, 16].map(number => "T{number},,,")
    write_turbines(in_line(16, 800, 0))
    write_curves(up_to_storm)
    write_forecast("Mon,7,8,270,8\nTue,6,8,90,7")
    write_jobs(jobs.join("\n"))
    expect wakes("plan forecast --jobs jobs --down T1 --down T9") == printed([
      "shift        crews  cost kWh  stop",
      "Mon         7 of 7    38,798  T2, T3, T5, T7, T10, T12, T14",
      "Tue         6 of 6    24,867  T4, T6, T8, T11, T13, T16",
      "whole plan            63,665",
    ])
  })
}

test "--down has to name a turbine, and isn't for losses or shading" with scenarios {
  with_files(() => {
    expect wakes("{each("losses", "shading")} rose --down East")
      == refused("unknown option --down (see --help)")

    command = "{each("rank", "plan")} forecast"
    expect wakes("{command} West --down Z9 --down East") == refused("there's no turbine named Z9")
    expect wakes("{command} Z9 --down East") == refused("there's no turbine named Z9")
    expect wakes("{command} --down East")
      == refused("too few arguments for FORECAST NAMES...: expected at least 2 (see --help)")
  })
}

test "one that's down and requested is serviced within its limits, at no cost" with scenarios {
  with_row(2, () => {
    // A stays down after its service, so it takes nothing from B on Wednesday.
    write_forecast("Mon,1,8,0,9\nTue,1,8,0,10\nWed,1,8,270,8")
    write_jobs("A,,Tue,")
    expect wakes("plan forecast B --jobs jobs --down A") == printed([
      "shift        crews  cost kWh  stop",
      "Mon         0 of 1         0  -",
      "Tue         1 of 1         0  A",
      "Wed         1 of 1     8,000  B",
      "whole plan             8,000",
    ])
    expect wakes("rank forecast B --jobs jobs --down A") == printed([
      "turbine  best shift  cost kWh",
      "A        Tue                0",
      "B        Wed            8,000",
    ])
  })
}

test "it needs a crew, and one that's only down doesn't" with scenarios {
  with_row(3, () => {
    write_forecast("Mon,1,8,0,8")
    expect wakes("plan forecast B C --down A --down B") == CommandResult {
      exit_code: 1,
      stderr: "wakes: 2 turbines await service, but the crews can only do 1\n",
    }

    expect wakes("plan forecast B C --down A --down B --max-wind 12") == no_room(1, "B, C")
    expect wakes("plan forecast C --down A --down B").exit_code == 0
  })
}

test "--down prints just what a turbines file without those rows does" (seed: u32) with scenarios {
  // A regular grid is full of ties, which the least change in rounding could settle otherwise.
  var rng = random.new(seed), numbers = List.filled_by(20, at => at)
  rng.shuffle(edit numbers)
  (down, requested) = (numbers[..rng.between(1, 5)], numbers[5..][..each(4, 14)])
  rows = List.filled_by(20, at => (at, turbine_at("T{at}", 500 * (at % 5), 500 * (at / 5))))
  shifts = List.filled_by(4, at => "S{at},4,8,{45 * rng.below(8)},{rng.between(4, 9)}")
  names = requested.map(number => "T{number}").join(" ")
  option = ["", "--spread 3", "--max-wind 8"][rng.below(3)]
  command = "{each("rank", "plan")} forecast {names} {option}"
  with_files(() => {
    write_forecast(shifts.join("\n"))
    kept = rows.filter(row => not down.has(row.0))
    write_turbines(kept.map(row => row.1))
    expected = wakes(command)
    expect expected.exit_code != 2

    write_turbines(rows.map(row => row.1))
    expect wakes(command + down.map(number => " --down T{number}").join("")) == expected
  })
}

test "with too few crews there's no plan, and the exit code is 1" with scenarios {
  with_files(() => {
    write_forecast("mon,1,8,0,8")
    expect wakes("plan forecast West East") == CommandResult {
      exit_code: 1,
      stderr: "wakes: 2 turbines await service, but the crews can only do 1\n",
    }
  })
}

test "a missing file, a wrong file and a bad option all exit with 2" with scenarios {
  with_files(() => {
    write_file("bad", rose_header + "400,8,1")
    expect wakes("losses bad") == refused("bad: direction_deg: must be from 0 to 360, on line 2")
    expect wakes("losses missing") == refused("missing: no such file or folder")
    expect wakes("losses rose --expansion 2").exit_code == 2
  })
}

test "an option that's given twice is refused, so that neither value is dropped" with scenarios {
  with_files(() => {
    write_file("west", jobs_header + "West,12,,mon")
    write_file("east", jobs_header + "East,,,")
    (arguments, option) = each(
      ("plan forecast --jobs west --jobs east", "--jobs"),
      ("rank forecast --jobs=west --jobs west", "--jobs"),
      ("rank forecast West --max-wind 3 --max-wind 20", "--max-wind"),
      ("plan forecast --max-wind 9 West --max-wind=9", "--max-wind"),
      ("--spread 30 losses rose --spread 30", "--spread"),
      ("losses rose --expansion 0.05 --expansion 0.1", "--expansion"),
      ("shading rose --top 1 --top 2", "--top"),
      ("losses rose -t turbines", "--turbines"),
      ("--turbines turbines losses rose", "--turbines"),
      ("losses rose -c curves", "--curves"),
      ("losses rose --curves=curves", "--curves"),
    )
    expect wakes(arguments) == refused("{option} was given twice (see --help)")
  })
}

test "ditto marks in a column of notes are refused, and don't swallow a row" with scenarios {
  with_files(() => {
    write_file(
      "jobs",
      """
        turbine,max_wind_mps,earliest,latest,note
        West,,,,gearbox
        West,,,,"
        East,,,,"
        """,
    )
    expect wakes("plan forecast --jobs jobs")
      == refused("jobs: a cell runs over several lines, on line 3")

    write_file(
      "gusty",
      """
        shift,crews,hours,direction_deg,speed_mps,source
        Mon,1,2,0,4,mast
        Mon,1,2,0,5,buoy
        Mon,1,3,0,6,"
        Mon,1,1,0,20,"
        Tue,1,8,0,9,
        """,
    )
    expect wakes("plan gusty West --max-wind 12")
      == refused("gusty: a cell runs over several lines, on line 4")
  })
}

test "quoted cells on one line are read" with scenarios {
  with_row(5, () => {
    write_forecast("Mon,2,8,270,8\nTue,2,8,0,7")
    rows = [
      `turbine,max_wind_mps,earliest,latest,note`,
      `A,,,,"gearbox, oil"`,
      `"B",,,,"2"" bolts"`,
      `D,,,,""""`,
    ]
    write_file("jobs", rows.join("\r\n") + "\r\n")
    expect wakes("plan forecast --jobs jobs --down C --down E --down C") == printed([
      "shift        crews  cost kWh  stop",
      "Mon         1 of 2     5,984  B",
      "Tue         2 of 2    12,800  A, D",
      "whole plan            18,784",
    ])
  })
}

test "a close row of 13 is stopped by turns, which no single swap leads to" with scenarios {
  with_files(() => {
    write_file("curves", example_curves)
    write_turbines(in_line(13, 320, 0, "2MW"))
    write_forecast("Mon,7,8,270,8\nTue,7,8,270,9")
    expect wakes("plan forecast {first_names(13)}") == printed([
      "shift        crews  cost kWh  stop",
      "Mon         7 of 7     1,552  T1, T3, T5, T7, T9, T11, T13",
      "Tue         6 of 7      -769  T2, T4, T6, T8, T10, T12",
      "whole plan               783",
    ])

    write_turbines(in_line(13, 400, 0, "2MW"))
    write_forecast("Mon,7,10,270,8\nTue,7,10,270,5")
    expect wakes("plan forecast {first_names(13)} --spread 15") == printed([
      "shift        crews  cost kWh  stop",
      "Mon         6 of 7     5,302  T2, T4, T6, T8, T10, T12",
      "Tue         7 of 7     1,319  T1, T3, T5, T7, T9, T11, T13",
      "whole plan             6,621",
    ])
  })
}

test "losses allows for mixed models and heights, with --expansion and --spread" with scenarios {
  with_files(() => {
    write_turbines(["A,0,0,70,80,s", "B,600,40,120,126,l", "C,1300,-30,70,80,s"])
    write_curves(
      "s,4,200,0.75\ns,13,2000,0.75\ns,25,2000,0.05\n"
        + "l,3,40,1.13\nl,8,1770,0.8\nl,11.4,5000,0.7\nl,25,5000,0.06"
    )
    write_rose("270,9,7\n270,3.5,1\n90,7,2\n0,0,1")
    expect wakes("--expansion 0.075 --spread 10 losses rose") == printed([
      "turbine     gross MWh   net MWh  lost MWh    lost",
      "A             7,963.6   7,498.0     465.7   5.85%",
      "B            17,600.4  14,351.4   3,249.1  18.46%",
      "C             7,963.6   6,685.5   1,278.2  16.05%",
      "whole farm   33,527.7  28,534.8   4,992.9  14.89%",
    ])
  })
}

test "shading orders gains and losses together, by their size" with scenarios {
  with_row(3, () => {
    write_curves("a,3,0,0.75\na,13,2000,0.75\na,20,2000,0.75\na,30,0,0.75")
    write_rose("270,26,2\n90,8,3")
    expect wakes("--spread 0 shading rose --top 3") == printed([
      "turbine  shades  lost MWh",
      "A        B       -2,277.6",
      "B        C       -2,081.3",
      "C        B        1,051.2",
    ])
  })
}

test "a turbine that's named twice counts once when the crews are too few" with scenarios {
  with_row(3, () => {
    write_forecast("Mon,1,8,270,8\nTue,0,8,0,5\nWed,1,8,0,7")
    expect wakes("plan forecast A B C A") == CommandResult {
      exit_code: 1,
      stderr: "wakes: 3 turbines await service, but the crews can only do 2\n",
    }
  })
}

test "a turbine that's down keeps its wind limit, and takes that shift's crew" with scenarios {
  with_row(4, () => {
    write_forecast("Mon,1,8,0,9\nTue,1,8,270,6\nWed,1,8,270,8")
    write_jobs("A,7,,")
    expect wakes("plan forecast B C --jobs jobs --down A") == printed([
      "shift        crews  cost kWh  stop",
      "Mon         1 of 1     9,600  B",
      "Tue         1 of 1         0  A",
      "Wed         1 of 1     5,360  C",
      "whole plan            14,960",
    ])
  })
}

test "--down takes one name, and a name after that is a request for service" with scenarios {
  with_row(4, () => {
    write_forecast("Mon,1,8,270,8\nTue,1,8,0,7.5")
    expect wakes("rank forecast A --down B C") == printed([
      "turbine  best shift  cost kWh",
      "C        Mon            6,040",
      "A        Tue            7,200",
    ])
  })
}

test "a plan for a close row of 13 counts a farm that's far behind it" with scenarios {
  with_files(() => {
    far = List.filled_by(30, at => {
      turbine_at("F{at + 1}", 12_000 + 500 * (at / 5), 400 * (at % 5) - 800, "2MW")
    })

    write_turbines(in_line(13, 360, 0, "2MW") + far)
    write_file("curves", example_curves)
    write_forecast("Mon,7,8,270,8\nTue,7,8,271,9")
    expect wakes("plan forecast {first_names(13)}") == printed([
      "shift        crews  cost kWh  stop",
      "Mon         7 of 7     3,209  T1, T3, T5, T7, T9, T11, T13",
      "Tue         6 of 7       537  T2, T4, T6, T8, T10, T12",
      "whole plan             3,746",
    ])
  })
}

test "positions in kilometers are refused, since the rotors would collide" with scenarios {
  with_files(() => {
    write_turbines(["A,0,0,70,80,a", "B,0.8,0,70,80,a"])
    expect wakes("losses rose")
      == refused("turbines: the rotors of A and B would collide, on line 3")
  })
}
