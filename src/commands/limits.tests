// The wind limits and dates of --max-wind and --jobs, and what's said if they leave no room.
import random
import server/scenarios
import ../main {
  cells_of, in_line, no_room, printed, up_to_storm, wakes, with_files, with_row, write_curves,
  write_forecast, write_jobs, write_turbines,
}
import ../samples { all_plans }

test "rank passes over a shift with any row above --max-wind, however brief" with scenarios {
  with_files(() => {
    // The wake leaves East only 7.1 m/s of the gust, but it's the forecast's speed that counts.
    write_forecast("mon,1,8,0,4\nmon,1,0.001,270,8.1\ntue,1,8,0,8")
    rank = "rank forecast East --spread {each(0, 5)} --max-wind"
    heading = "turbine  best shift  cost kWh"
    expect wakes("{rank} 8.1") == printed([heading, "East     mon            1,601"])
    expect wakes("{rank} 8") == printed([heading, "East     tue            8,000"])
    expect wakes("{rank} 7.9999999") == printed([heading, "East     -                  -"])
  })
}

test "rank takes jobs and names, and lists last those that have no open shift" with scenarios {
  with_row(5, () => {
    write_forecast("Mon,1,8,270,8\nTue,0,8,270,2\nWed,1,8,270,27\nThu,1,8,0,6")
    write_jobs("E,5,,\nB,12,,Wed\nA,,Tue,Tue\nC,12,,")
    expect wakes("rank forecast D --jobs jobs") == printed([
      "turbine  best shift  cost kWh",
      "D        Wed                0",
      "C        Thu            4,800",
      "B        Mon            5,169",
      "A        -                  -",
      "E        -                  -",
    ])
  })
}

test "plan keeps out of a storm, though a stop there costs nothing" with scenarios {
  with_row(3, () => {
    write_forecast("Mon,1,8,270,6\nTue,2,8,270,27\nWed,1,8,0,7")
    expect wakes("plan forecast A B --max-wind 12") == printed([
      "shift        crews  cost kWh  stop",
      "Mon         1 of 1     2,820  B",
      "Tue         0 of 2         0  -",
      "Wed         1 of 1     6,400  A",
      "whole plan             9,220",
    ])
  })
}

test "plan keeps each job's wind limit and dates" with scenarios {
  with_row(4, () => {
    write_forecast(
      "Mon,2,7,270,4\nMon,2,1,270,12.5\nTue,2,4,270,8\nTue,2,4,270,12\nWed,1,8,0,5\nThu,2,10,90,8"
    )
    write_jobs("A,12,,Tue\nB,,,\nC,8,Thu,\nD,10,Tue,Thu")
    expect wakes("plan forecast --jobs jobs") == printed([
      "shift        crews  cost kWh  stop",
      "Mon         1 of 2     1,537  B",
      "Tue         1 of 2     8,955  A",
      "Wed         1 of 1     3,200  D",
      "Thu         1 of 2     6,517  C",
      "whole plan            20,208",
    ])
  })
}

test "a turbine that's requested several times keeps all its limits" with scenarios {
  with_row(3, () => {
    write_forecast("Mon,2,8,0,4\nTue,2,8,0,27\nWed,2,8,0,9\nThu,2,8,0,7\nFri,2,8,0,5")
    write_jobs("A,30,Tue,\nB,,Tue,\nA,,,Thu")
    expect wakes("plan forecast A C --jobs jobs --max-wind 15") == printed([
      "shift        crews  cost kWh  stop",
      "Mon         1 of 2     1,600  C",
      "Tue         0 of 2         0  -",
      "Wed         0 of 2         0  -",
      "Thu         1 of 2     6,400  A",
      "Fri         1 of 2     3,200  B",
      "whole plan            11,200",
    ])
  })
}

test "a plan for 13 leaves the cheap shift to those that can have no other" with scenarios {
  with_files(() => {
    write_turbines(in_line(13, 1000, 1000))
    write_curves(up_to_storm)
    write_forecast("Mon,5,8,0,9\nTue,4,8,0,5\nWed,13,8,0,27\nThu,13,8,0,11\nFri,13,8,0,10")
    write_jobs(
      "T1,,,\nT2,12,,\nT3,12,,Thu\nT4,,Thu,\nT5,,,Tue\nT6,,,Tue\nT7,,,Tue\nT8,,,Tue\n"
        + "T9,,,Tue\nT10,6,,\nT11,6,,\nT12,6,,\nT13,6,,"
    )

    expect wakes("plan forecast --jobs jobs") == printed([
      "shift         crews  cost kWh  stop",
      "Mon          5 of 5    48,000  T5, T6, T7, T8, T9",
      "Tue          4 of 4    12,800  T10, T11, T12, T13",
      "Wed         1 of 13         0  T1",
      "Thu         1 of 13    12,800  T3",
      "Fri         2 of 13    22,400  T2, T4",
      "whole plan             96,000",
    ])
  })
}

test "when the limits leave no room, plan says what could be dropped" with scenarios {
  with_row(5, () => {
    write_forecast("Mon,1,8,270,6\nTue,1,8,270,7\nWed,1,8,270,11\nThu,4,8,270,14")
    write_jobs("D,8,,\nA,,,Mon\nB,12,,Tue\nC,12,,\nE,,,")
    expect wakes("plan forecast --jobs jobs") == no_room(1, "A, B, D")
  })
}

test "with --jobs or --max-wind, plan says what to drop even if crews are just too few"
    with scenarios {
  with_files(() => {
    write_forecast("mon,1,8,0,8")
    write_jobs("East,,,")
    limit = each("--max-wind 1000", "--jobs jobs")
    expect wakes("plan forecast East West {limit}") == no_room(1, "West, East")
    expect wakes("plan forecast East West --max-wind 0") == no_room(2, "West, East")
  })
}

test "rows that together leave a turbine no shift aren't bad input" with scenarios {
  with_files(() => {
    write_jobs("East,,tue,\nEast,,,mon")
    expect wakes("plan forecast West --jobs jobs") == no_room(1, "East")
  })
}

// A forecast and jobs for A to D, with `open[shift][turbine]` as README.md defines it. Each
// shift has an hour of wind from the north at each of its speeds.
data Week {
  forecast: Text,
  jobs: Text,
  crews: List<Size>,
  speeds: List<List<Int>>,
  open: List<List<Bool>>,
}

const letters: List<Text> = ["A", "B", "C", "D"]

fn random_week(edit rng: random.Rng, max_wind: Int) -> Week {
  crews = List.filled_by(4, shift => Size(rng.between(Int(shift == 2), 3)))
  speeds = List.filled_by(4, _ => List.filled_by(2, _ => rng.between(4, 9)))
  var rows = "", jobs = ""
  for shift, own in speeds {
    for speed in own { rows.add("S{shift},{crews[shift]},1,0,{speed}\n") }
  }

  var open = List.filled_by(4, shift => {
    List.filled(4, crews[shift] > 0 and speeds[shift].all(speed => speed <= max_wind))
  })

  for _ in 0..rng.between(1, 5) {
    // The values that limit nothing are left blank.
    (turbine, limit, first) = (rng.below(4), rng.between(6, 10), max(rng.between(-3, 3), -1))
    last = min(rng.between(max(first, 0), 6), 4)
    dates = [first, last].map(shift => if 0 <= shift < 4 { "S{shift}" } else { "" })
    jobs.add("{letters[turbine]},{if limit < 10 { "{limit}" } else { "" }},{dates.join(",")}\n")
    for shift, own in speeds {
      if shift < first or shift > last or own.any(speed => speed > limit) {
        open[shift][turbine] = false
      }
    }
  }

  Week { forecast: rows, jobs, crews, speeds, open }
}

// No turbine shades another, and each makes 200 kW for each m/s above 3.
fn Week.cost(self, shift: Int) -> Int { @speeds[shift].sum(speed => 200 * (speed - 3)) }

test "from drawn files, rank and plan use just open shifts, and plan is refused only if it must be" (
  seed: u32,
) with scenarios {
  var rng = random.new(seed)
  max_wind = rng.between(8, 10)
  week = random_week(edit rng, max_wind)
  options = "forecast D C B A --jobs jobs --max-wind {max_wind} --spread {rng.below(4)}"
  with_row(4, () => {
    write_forecast(week.forecast)
    write_jobs(week.jobs)
    ranked = wakes("rank {options}").stdout
    for turbine, letter in letters {
      best =
        [0, 1, 2, 3].filter(shift => week.open[shift][turbine]).min_by(shift => week.cost(shift))
      cell: Text = if best is some(shift) { "S{shift}" } else { "-" }
      expect ranked.lines().count(row => cells_of(row)[..2] == [letter[..], cell[..]]) == 1
    }

    (planned, plans) = (wakes("plan {options}"), all_plans(4, week.crews, week.open))
    least = plans.map(plan => plan.sum(shift => week.cost(shift))).min() else {
      expect planned.exit_code == 1 and planned.stdout == ""
      return
    }

    stops = planned.stdout.lines()[1..5].map(row => cells_of(row)[3])
    chosen = letters.map(letter => {
      Size(stops.find_where(names => names.contains(letter)) else panic("each turbine is stopped"))
    })

    expect plans.has(chosen) and chosen.sum(shift => week.cost(shift)) == least
  })
}
