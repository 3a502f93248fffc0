// Turbines that --down says are out for the whole forecast.
import random
import server/scenarios { CommandResult }
import ../main {
  in_line, no_room, printed, refused, turbine_at, up_to_storm, wakes, with_files, with_row,
  write_curves, write_forecast, write_jobs, write_turbines,
}

test "rank counts no wake from a turbine that's down" with scenarios {
  with_row(4, () => {
    write_forecast("Mon,1,8,270,8")
    expect wakes("rank forecast A C D --down B") == printed([
      "turbine  best shift  cost kWh",
      "C        Mon            6,040",
      "D        Mon            6,351",
      "A        Mon            7,240",
    ])
  })
}

test "rank counts no gain at a turbine that's down, wherever --down comes" with scenarios {
  with_row(2, () => {
    command = "rank forecast {each("A --down B", "--down B A")}"
    write_forecast("Mon,1,8,270,8\nTue,1,8,0,7.5")
    expect wakes(command)
      == printed(["turbine  best shift  cost kWh", "A        Tue            7,200"])
  })
}

test "what a turbine that's down is losing is no part of a plan's costs" with scenarios {
  with_row(4, () => {
    write_forecast("Mon,1,8,270,8\nTue,1,8,90,7\nWed,2,8,0,9")
    expect wakes("plan forecast B C --down A") == printed([
      "shift        crews  cost kWh  stop",
      "Mon         1 of 1     5,360  C",
      "Tue         1 of 1     4,868  B",
      "Wed         0 of 2         0  -",
      "whole plan            10,228",
    ])
  })
}

test "--down may be repeated, and works with the other options" with scenarios {
  with_row(6, () => {
    write_forecast("Mon,2,7,270,6\nMon,2,1,270,13\nTue,2,8,268,9\nWed,1,8,90,7\nThu,2,8,0,27")
    write_jobs("A,12,,\nC,,Tue,Wed\nD,,,Tue")
    expect wakes("plan forecast F --jobs jobs --max-wind 15 --spread 4 --down E --down B --down E")
      == printed([
        "shift        crews  cost kWh  stop",
        "Mon         2 of 2    10,265  D, F",
        "Tue         1 of 2     7,335  C",
        "Wed         1 of 1     5,669  A",
        "Thu         0 of 2         0  -",
        "whole plan            23,268",
      ])
  })
}

test "--down takes one name, and a name after that is a request for service" with scenarios {
  with_row(4, () => {
    write_forecast("Mon,1,8,270,8\nTue,1,8,0,7.5")
    expect wakes("rank forecast A --down B C") == printed([
      "turbine  best shift  cost kWh",
      "C        Mon            6,040",
      "A        Tue            7,200",
    ])
  })
}

test "a plan for 13 allows for turbines that are down" with scenarios {
  with_files(() => {
    jobs = [2, 3, 5, 7, 10, 12, 14].map(number => "T{number},,,Mon")
      + [4, 6, 8, 11, 13, 16].map(number => "T{number},,,")
    write_turbines(in_line(16, 800, 0))
    write_curves(up_to_storm)
    write_forecast("Mon,7,8,270,8\nTue,6,8,90,7")
    write_jobs(jobs.join("\n"))
    expect wakes("plan forecast --jobs jobs --down T1 --down T9") == printed([
      "shift        crews  cost kWh  stop",
      "Mon         7 of 7    38,798  T2, T3, T5, T7, T10, T12, T14",
      "Tue         6 of 6    24,867  T4, T6, T8, T11, T13, T16",
      "whole plan            63,665",
    ])
  })
}

test "--down prints just what a turbines file without those rows does" (seed: u32) with scenarios {
  // A regular grid is full of ties, which the least change in rounding could settle otherwise.
  var rng = random.new(seed), numbers = List.filled_by(20, at => at)
  rng.shuffle(edit numbers)
  (down, requested) = (numbers[..rng.between(1, 5)], numbers[5..][..each(4, 14)])
  rows = List.filled_by(20, at => (at, turbine_at("T{at}", 500 * (at % 5), 500 * (at / 5))))
  shifts = List.filled_by(4, at => "S{at},4,8,{45 * rng.below(8)},{rng.between(4, 9)}")
  names = requested.map(number => "T{number}").join(" ")
  option = ["", "--spread 3", "--max-wind 8"][rng.below(3)]
  command = "{each("rank", "plan")} forecast {names} {option}"
  with_files(() => {
    write_forecast(shifts.join("\n"))
    kept = rows.filter(row => not down.has(row.0))
    write_turbines(kept.map(row => row.1))
    expected = wakes(command)
    expect expected.exit_code != 2

    write_turbines(rows.map(row => row.1))
    expect wakes(command + down.map(number => " --down T{number}").join("")) == expected
  })
}

test "a turbine that's down and requested is serviced within its limits, for nothing"
    with scenarios {
  with_row(2, () => {
    // A stays down after its service, so it takes nothing from B on Wednesday.
    write_forecast("Mon,1,8,0,9\nTue,1,8,0,10\nWed,1,8,270,8")
    write_jobs("A,,Tue,")
    expect wakes("plan forecast B --jobs jobs --down A") == printed([
      "shift        crews  cost kWh  stop",
      "Mon         0 of 1         0  -",
      "Tue         1 of 1         0  A",
      "Wed         1 of 1     8,000  B",
      "whole plan             8,000",
    ])
    expect wakes("rank forecast B --jobs jobs --down A") == printed([
      "turbine  best shift  cost kWh",
      "A        Tue                0",
      "B        Wed            8,000",
    ])
  })
}

test "a turbine that's down keeps its wind limit, and takes that shift's crew" with scenarios {
  with_row(4, () => {
    write_forecast("Mon,1,8,0,9\nTue,1,8,270,6\nWed,1,8,270,8")
    write_jobs("A,7,,")
    expect wakes("plan forecast B C --jobs jobs --down A") == printed([
      "shift        crews  cost kWh  stop",
      "Mon         1 of 1     9,600  B",
      "Tue         1 of 1         0  A",
      "Wed         1 of 1     5,360  C",
      "whole plan            14,960",
    ])
  })
}

test "a turbine that's down needs a crew only if it's requested" with scenarios {
  with_row(3, () => {
    write_forecast("Mon,1,8,0,8")
    expect wakes("plan forecast B C --down A --down B") == CommandResult {
      exit_code: 1,
      stderr: "wakes: 2 turbines await service, but the crews can only do 1\n",
    }

    expect wakes("plan forecast B C --down A --down B --max-wind 12") == no_room(1, "B, C")
    expect wakes("plan forecast C --down A --down B").exit_code == 0
  })
}

test "--down has to name a turbine, and isn't for losses or shading" with scenarios {
  with_files(() => {
    expect wakes("{each("losses", "shading")} rose --down East")
      == refused("unknown option --down (see --help)")

    command = "{each("rank", "plan")} forecast"
    expect wakes("{command} West --down Z9 --down East") == refused("there's no turbine named Z9")
    expect wakes("{command} Z9 --down East") == refused("there's no turbine named Z9")
    expect wakes("{command} --down East")
      == refused("too few arguments for FORECAST NAMES...: expected at least 2 (see --help)")
  })
}
