// What `rank` and `plan` print when there are no limits.
import server/scenarios { CommandResult, write_file }
import ../main {
  first_names, in_line, printed, refused, turbine_at, wakes, west_and_east, with_files, with_row,
  write_forecast, write_turbines,
}
import ../sample_files { example_curves }

test "rank lists each named turbine once, with its cheapest shift" with scenarios {
  with_files(() => {
    expect wakes("rank forecast East West East") == printed([
      "turbine  best shift  cost kWh",
      "West     tue            8,000",
      "East     tue            8,000",
    ])
    expect wakes("rank forecast West North") == refused("there's no turbine named North")
    expect wakes("{each("rank", "plan")} forecast {each("", "--max-wind 12")}")
      == refused("too few arguments for FORECAST NAMES...: expected at least 2 (see --help)")
  })
}

test "plan lists every shift, and stops each named turbine once" with scenarios {
  with_files(() => {
    write_turbines(west_and_east + [turbine_at("Far", 3000, 3000)])
    expect wakes("plan forecast Far West Far") == printed([
      "shift        crews  cost kWh  stop",
      "sun         0 of 0         0  -",
      "mon         1 of 2    10,000  Far",
      "tue         1 of 1     8,000  West",
      "whole plan            18,000",
    ])
  })
}

test "with too few crews there's no plan, and the exit code is 1" with scenarios {
  with_files(() => {
    write_forecast("mon,1,8,0,8")
    expect wakes("plan forecast West East") == CommandResult {
      exit_code: 1,
      stderr: "wakes: 2 turbines await service, but the crews can only do 1\n",
    }
  })
}

test "a turbine that's named twice counts once when the crews are too few" with scenarios {
  with_row(3, () => {
    write_forecast("Mon,1,8,270,8\nTue,0,8,0,5\nWed,1,8,0,7")
    expect wakes("plan forecast A B C A") == CommandResult {
      exit_code: 1,
      stderr: "wakes: 3 turbines await service, but the crews can only do 2\n",
    }
  })
}

test "a close row of 13 is stopped by turns, which no single swap leads to" with scenarios {
  with_files(() => {
    write_file("curves", example_curves)
    write_turbines(in_line(13, 320, 0, "2MW"))
    write_forecast("Mon,7,8,270,8\nTue,7,8,270,9")
    expect wakes("plan forecast {first_names(13)}") == printed([
      "shift        crews  cost kWh  stop",
      "Mon         7 of 7     1,552  T1, T3, T5, T7, T9, T11, T13",
      "Tue         6 of 7      -769  T2, T4, T6, T8, T10, T12",
      "whole plan               783",
    ])

    write_turbines(in_line(13, 400, 0, "2MW"))
    write_forecast("Mon,7,10,270,8\nTue,7,10,270,5")
    expect wakes("plan forecast {first_names(13)} --spread 15") == printed([
      "shift        crews  cost kWh  stop",
      "Mon         6 of 7     5,302  T2, T4, T6, T8, T10, T12",
      "Tue         7 of 7     1,319  T1, T3, T5, T7, T9, T11, T13",
      "whole plan             6,621",
    ])
  })
}

test "a plan for a close row of 13 counts a farm that's far behind it" with scenarios {
  with_files(() => {
    far = List.filled_by(30, at => {
      turbine_at("F{at + 1}", 12_000 + 500 * (at / 5), 400 * (at % 5) - 800, "2MW")
    })

    write_turbines(in_line(13, 360, 0, "2MW") + far)
    write_file("curves", example_curves)
    write_forecast("Mon,7,8,270,8\nTue,7,8,271,9")
    expect wakes("plan forecast {first_names(13)}") == printed([
      "shift        crews  cost kWh  stop",
      "Mon         7 of 7     3,209  T1, T3, T5, T7, T9, T11, T13",
      "Tue         6 of 7       537  T2, T4, T6, T8, T10, T12",
      "whole plan             3,746",
    ])
  })
}
