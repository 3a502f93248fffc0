// Which options and files are refused, and the odd ones that aren't.
import server/scenarios { write_file }
import ../main {
  printed, refused, wakes, with_files, with_row, write_forecast, write_jobs, write_turbines,
}
import ../sample_files { forecast_header, jobs_header, rose_header }

test "a missing file, a wrong file and a bad option all exit with 2" with scenarios {
  with_files(() => {
    write_file("bad", rose_header + "400,8,1")
    expect wakes("losses bad") == refused("bad: direction_deg: must be from 0 to 360, on line 2")
    expect wakes("losses missing") == refused("missing: no such file or folder")
    expect wakes("losses rose --expansion 2").exit_code == 2
  })
}

test "an option that's given twice is refused, so that neither value is dropped" with scenarios {
  with_files(() => {
    write_file("west", jobs_header + "West,12,,mon")
    write_file("east", jobs_header + "East,,,")
    (arguments, option) = each(
      ("plan forecast --jobs west --jobs east", "--jobs"),
      ("rank forecast --jobs=west --jobs west", "--jobs"),
      ("rank forecast West --max-wind 3 --max-wind 20", "--max-wind"),
      ("plan forecast --max-wind 9 West --max-wind=9", "--max-wind"),
      ("--spread 30 losses rose --spread 30", "--spread"),
      ("losses rose --expansion 0.05 --expansion 0.1", "--expansion"),
      ("shading rose --top 1 --top 2", "--top"),
      ("losses rose -t turbines", "--turbines"),
      ("--turbines turbines losses rose", "--turbines"),
      ("losses rose -c curves", "--curves"),
      ("losses rose --curves=curves", "--curves"),
    )
    expect wakes(arguments) == refused("{option} was given twice (see --help)")
  })
}

test "--max-wind is from 0 to 1,000, and limits aren't for losses or shading" with scenarios {
  with_files(() => {
    for limit in ["0", "1000"] {
      expect wakes("rank forecast West --max-wind {limit}").exit_code == 0
    }

    for limit in ["-1", "1000.1", "NaN", "inf", "calm"] {
      expect wakes("rank forecast West --max-wind {limit}").exit_code == 2
      expect wakes("plan forecast West --max-wind {limit}").exit_code == 2
    }

    option = each("--max-wind", "--jobs")
    expect wakes("{each("losses", "shading")} rose {option} 12")
      == refused("unknown option {option} (see --help)")
  })
}

test "positions in kilometers are refused, since the rotors would collide" with scenarios {
  with_files(() => {
    write_turbines(["A,0,0,70,80,a", "B,0.8,0,70,80,a"])
    expect wakes("losses rose")
      == refused("turbines: the rotors of A and B would collide, on line 3")
  })
}

test "a mistake in the jobs is refused with its file and line" with scenarios {
  with_row(2, () => {
    command = "{each("rank", "plan")} forecast --jobs jobs"
    write_forecast("Mon,1,8,0,8\nTue,1,8,0,8")
    write_jobs("A,12,,Tue\nB,12,,Fri")
    expect wakes(command) == refused("jobs: there's no shift named Fri, on line 3")
  })
}

test "a shift's name that comes back is refused, whatever the crews" with scenarios {
  with_files(() => {
    command = each("rank", "plan")
    write_file("weeks", forecast_header + "Mon,1,8,270,5\nTue,1,8,270,9\nMon,1,8,270,12")
    expect wakes("{command} weeks West")
      == refused("weeks: shift Mon comes back after another shift, on line 4")

    write_file(
      "weeks",
      forecast_header + "Mon,1,4,270,5\nMon,1,4,270,6\nSun,0,8,270,9\nMon,2,8,270,12",
    )
    expect wakes("{command} weeks West")
      == refused("weeks: shift Mon comes back after another shift, on line 5")
  })
}

test "a blank row doesn't end a shift" with scenarios {
  with_files(() => {
    blank = each(",,,,", "")
    write_forecast("Mon,1,4,0,5\n{blank}\nMon,1,4,0,6\nTue,1,8,0,9")
    expect wakes("plan forecast West") == printed([
      "shift        crews  cost kWh  stop",
      "Mon         1 of 1     4,000  West",
      "Tue         0 of 1         0  -",
      "whole plan             4,000",
    ])
  })
}

test "ditto marks in a column of notes are refused, and don't swallow a row" with scenarios {
  with_files(() => {
    write_file(
      "jobs",
      """
        turbine,max_wind_mps,earliest,latest,note
        West,,,,gearbox
        West,,,,"
        East,,,,"
        """,
    )
    expect wakes("plan forecast --jobs jobs")
      == refused("jobs: a cell runs over several lines, on line 3")

    write_file(
      "gusty",
      """
        shift,crews,hours,direction_deg,speed_mps,source
        Mon,1,2,0,4,mast
        Mon,1,2,0,5,buoy
        Mon,1,3,0,6,"
        Mon,1,1,0,20,"
        Tue,1,8,0,9,
        """,
    )
    expect wakes("plan gusty West --max-wind 12")
      == refused("gusty: a cell runs over several lines, on line 4")
  })
}

test "quoted cells on one line are read" with scenarios {
  with_row(5, () => {
    write_forecast("Mon,2,8,270,8\nTue,2,8,0,7")
    rows = [
      `turbine,max_wind_mps,earliest,latest,note`,
      `A,,,,"gearbox, oil"`,
      `"B",,,,"2"" bolts"`,
      `D,,,,""""`,
    ]
    write_file("jobs", rows.join("\r\n") + "\r\n")
    expect wakes("plan forecast --jobs jobs --down C --down E --down C") == printed([
      "shift        crews  cost kWh  stop",
      "Mon         1 of 2     5,984  B",
      "Tue         2 of 2    12,800  A, D",
      "whole plan            18,784",
    ])
  })
}
