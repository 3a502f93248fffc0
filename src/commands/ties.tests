// Of shifts that cost the same, `rank` and `plan` take the earliest.
import server/scenarios
import ../main {
  cells_of, first_names, in_line, printed, turbine_at, up_to_storm, wakes, west_and_east,
  with_files, with_row, write_curves, write_forecast, write_jobs, write_turbines,
}

test "of two days whose winds mirror each other along a row, rank takes the first" with scenarios {
  with_files(() => {
    (first, second) = each((262, 278), (278, 262))
    write_forecast("mon,1,8,{first},8\ntue,1,8,{second},8")

    output = wakes("rank forecast West East --spread 15").stdout
    expect output.lines()[1..].map(row => cells_of(row)[1]) == ["mon", "mon"]
  })
}

test "of two days with the same forecast, plan uses the first" with scenarios {
  with_files(() => {
    write_turbines(west_and_east + [turbine_at("Far", 3000, 3000)])
    write_forecast("mon,3,7.2,0,7.3\ntue,3,7.2,0,7.3")
    expect wakes("plan forecast West East Far") == printed([
      "shift        crews  cost kWh  stop",
      "mon         3 of 3    18,576  West, East, Far",
      "tue         0 of 3         0  -",
      "whole plan            18,576",
    ])
  })
}

test "a tie leaves as few turbines as it can to each later shift" with scenarios {
  with_row(4, () => {
    write_forecast("Mon,2,12,90,8\nTue,2,12,270,8\nWed,1,12,90,5")
    expect wakes("plan forecast A B C D") == printed([
      "shift        crews  cost kWh  stop",
      "Mon         2 of 2    17,346  A, C",
      "Tue         1 of 2     7,820  B",
      "Wed         1 of 1     3,116  D",
      "whole plan            28,283",
    ])
  })
}

test "a tie goes to the earliest shift that's open" with scenarios {
  with_row(2, () => {
    write_forecast("Mon,2,8,0,8\nTue,2,4,0,3\nTue,2,4,0,13\nWed,2,8,0,8\nThu,2,8,0,8")
    write_jobs("A,12,Tue,\nB,,Tue,")
    expect wakes("plan forecast --jobs jobs") == printed([
      "shift        crews  cost kWh  stop",
      "Mon         0 of 2         0  -",
      "Tue         1 of 2     8,000  B",
      "Wed         1 of 2     8,000  A",
      "Thu         0 of 2         0  -",
      "whole plan            16,000",
    ])
  })
}

test "of two that tie for a cheap shift, the one that can't come sooner gets it" with scenarios {
  with_row(2, () => {
    (early, late) = each(("A", "B"), ("B", "A"))
    write_forecast("Mon,1,8,0,8\nTue,1,8,0,8\nWed,1,8,0,5")
    write_jobs("{late},,Tue,")
    expect wakes("plan forecast {early} --jobs jobs") == printed([
      "shift        crews  cost kWh  stop",
      "Mon         1 of 1     8,000  {early}",
      "Tue         0 of 1         0  -",
      "Wed         1 of 1     3,200  {late}",
      "whole plan            11,200",
    ])
  })
}

// Of T1 to T13, only T1 shades another in a west wind, and that's T2. T2 shades T14.
fn write_one_shaded_pair() {
  pair: List<Text> = [turbine_at("T1", 0, 0), turbine_at("T2", 500, 60)]
  write_turbines(pair + in_line(13, 1000, 1000)[2..] + [turbine_at("T14", 1000, 135)])
}

test "a plan for 13 puts work off for a saving, and not for a tie" with scenarios {
  with_files(() => {
    write_one_shaded_pair()
    write_curves(up_to_storm)
    write_forecast("Mon,13,8,0,8.01\nTue,13,8,0,8")
    expect wakes("plan forecast {first_names(13)}") == printed([
      "shift          crews  cost kWh  stop",
      "Mon          0 of 13         0  -",
      "Tue         13 of 13   104,000  T1, T2, T3, T4, T5, T6, T7, T8, T9, T10, T11, T12, T13",
      "whole plan             104,000",
    ])

    write_forecast("Mon,13,8,0,8\nTue,13,8,270,8")
    expect wakes("plan forecast {first_names(13)}") == printed([
      "shift          crews  cost kWh  stop",
      "Mon         12 of 13    96,000  T1, T3, T4, T5, T6, T7, T8, T9, T10, T11, T12, T13",
      "Tue          1 of 13     6,061  T2",
      "whole plan             102,061",
    ])
  })
}

test "the rounding of 12 large turbines' costs doesn't add up to a saving" with scenarios {
  // Power is a straight line here, so both days cost the same.
  with_files(() => {
    write_curves("a,4,1500,0.75\na,13,15000,0.75")
    write_one_shaded_pair()
    write_forecast("Mon,12,12,0,7.3\nTue,12,6,0,7.2\nTue,12,6,0,7.4")
    expect wakes("plan forecast {first_names(12)}") == printed([
      "shift          crews  cost kWh  stop",
      "Mon         12 of 12   928,800  T1, T2, T3, T4, T5, T6, T7, T8, T9, T10, T11, T12",
      "Tue          0 of 12         0  -",
      "whole plan             928,800",
    ])
  })
}
