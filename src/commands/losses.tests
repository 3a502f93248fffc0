// What `losses` and `shading` print, and when they warn of a coarse rose.
import random
import server/scenarios { CommandResult, write_file }
import ../main {
  printed, refused, turbine_at, up_to_rated, wakes, west_and_east, with_files, with_row,
  write_curves, write_rose, write_turbines,
}
import ../sample_files { rose_header }

fn warning(directions: Int) -> Text {
  "wakes: the rose has only {directions} directions; "
    + "if they stand for sectors, give their width as --spread\n"
}

fn warned(directions: Int, lines: [Str]) -> CommandResult {
  CommandResult { ..printed(lines), stderr: warning(directions) }
}

test "losses lists each turbine's year, and the farm's" with scenarios {
  with_files(() => {
    expect wakes("losses rose") == warned(3, [
      "turbine     gross MWh   net MWh  lost MWh   lost",
      "West          8,760.0   8,584.8     175.2  2.00%",
      "East          8,760.0   8,234.4     525.6  6.00%",
      "whole farm   17,520.0  16,819.2     700.8  4.00%",
    ])
  })
}

test "a wake that widens faster takes less" with scenarios {
  // The cone is four times as wide as the rotor, so the wind is slowed by a 32nd, or 50 kW.
  with_files(() => {
    expect wakes("losses rose --expansion 0.15").stdout.ends_with("175.2  1.00%\n")
  })
}

test "a wind that's spread all round costs both turbines the same" with scenarios {
  with_files(() => {
    output = wakes("losses rose --spread 360").stdout
    lines = output.lines()
    expect lines[1].trim_prefix("West") == lines[2].trim_prefix("East")
    expect not lines[1].ends_with("0.00%")
  })
}

test "losses allows for mixed models and heights, with --expansion and --spread" with scenarios {
  with_files(() => {
    write_turbines(["A,0,0,70,80,s", "B,600,40,120,126,l", "C,1300,-30,70,80,s"])
    write_curves(
      "s,4,200,0.75\ns,13,2000,0.75\ns,25,2000,0.05\n"
        + "l,3,40,1.13\nl,8,1770,0.8\nl,11.4,5000,0.7\nl,25,5000,0.06"
    )
    write_rose("270,9,7\n270,3.5,1\n90,7,2\n0,0,1")
    expect wakes("--expansion 0.075 --spread 10 losses rose") == printed([
      "turbine     gross MWh   net MWh  lost MWh    lost",
      "A             7,963.6   7,498.0     465.7   5.85%",
      "B            17,600.4  14,351.4   3,249.1  18.46%",
      "C             7,963.6   6,685.5   1,278.2  16.05%",
      "whole farm   33,527.7  28,534.8   4,992.9  14.89%",
    ])
  })
}

test "a year of calm has no percentage lost" with scenarios {
  with_files(() => {
    write_rose("0,0,1")
    expect wakes("losses rose").stdout.ends_with("whole farm        0.0      0.0       0.0     -\n")
  })
}

test "shading lists the costliest pairs first" with scenarios {
  with_files(() => {
    lines = ["turbine  shades  lost MWh", "West     East       525.6", "East     West       175.2"]
    expect wakes("shading rose") == warned(3, lines)
    expect wakes("shading rose --top 1") == warned(3, lines[..2])
    expect wakes("shading rose --top 0") == warned(3, lines[..1])
  })
}

test "a wake that shelters a turbine from a storm is a negative loss" with scenarios {
  with_files(() => {
    write_curves(up_to_rated + "\na,23,1000,0.75")
    write_rose("270,16,1")
    expect wakes("shading rose").stdout.ends_with("West     East    -1,752.0\n")
  })
}

test "shading orders gains and losses together, by their size" with scenarios {
  with_row(3, () => {
    write_curves("a,3,0,0.75\na,13,2000,0.75\na,20,2000,0.75\na,30,0,0.75")
    write_rose("270,26,2\n90,8,3")
    expect wakes("--spread 0 shading rose --top 3") == printed([
      "turbine  shades  lost MWh",
      "A        B       -2,277.6",
      "B        C       -2,081.3",
      "C        B        1,051.2",
    ])
  })
}

test "losses warns of a coarse rose, counting a frequency of 0, and 360 as 0" with scenarios {
  with_files(() => {
    write_rose("0,8,1\n90,8,1\n180,8,0\n270,8,2\n360,8,1")
    expect wakes("losses rose") == warned(4, [
      "turbine     gross MWh   net MWh  lost MWh   lost",
      "West          8,760.0   8,409.6     350.4  4.00%",
      "East          8,760.0   8,059.2     700.8  8.00%",
      "whole farm   17,520.0  16,468.8   1,051.2  6.00%",
    ])
  })
}

test "shading warns of a rose with 36 directions" with scenarios {
  with_files(() => {
    rows = List.filled_by(36, at => "{10 * at},8,{if at < 18 { 1 } else { 3 }}")
    write_rose(rows.join("\n"))
    lines = ["turbine  shades  lost MWh", "West     East        73.0", "East     West        24.3"]
    expect wakes("shading rose") == warned(36, lines)
  })
}

// The rows of a rose with this many directions, each in several rows and in no order.
fn random_rose(edit rng: random.Rng, directions: Size) -> Text {
  step = [0.01, 1.0, 360.0 / F64(directions)][rng.below(3)]
  var rows: List<Text> = ["0,8,1"]
  for at in 0..directions {
    for _ in 0..rng.between(1, 3) {
      direction: Text = if at == 0 {
        ["0.0", "-0", "360"][rng.below(3)]
      } else {
        "{step * F64(at)}"
      }

      rows.push("{direction},{rng.below(20)},{rng.below(3)}")
    }
  }

  rng.shuffle(edit rows)
  rows.join("\n")
}

test "just a rose of 2 to 36 directions with no spread warns, and that changes nothing else" (
  seed: u32,
) with scenarios {
  var rng = random.new(seed)
  (command, directions) = (["losses", "shading"][rng.below(2)], each(1, 2, 12, 36, 37, 72))
  rows = random_rose(edit rng, directions)
  with_files(() => {
    write_rose(rows)
    quiet = wakes("{command} rose --spread 0")
    expect quiet == CommandResult { stdout: quiet.stdout }
    expect wakes("{command} rose --spread 3").stderr == ""

    stderr = if 2 <= directions <= 36 { warning(directions) } else { "" }
    expect wakes("{command} rose") == CommandResult { ..quiet, stderr }
  })
}

test "refused input gets only its error, though the rose is coarse" with scenarios {
  with_files(() => {
    command = each("losses", "shading")
    write_file("still", rose_header + "0,8,0\n90,8,0")
    expect wakes("{command} still") == refused("still: the frequencies are all 0")

    write_turbines(west_and_east + [turbine_at("Far", 3000, 3000, "b")])
    expect wakes("{command} rose") == refused("turbines: there's no curve for model b, on line 4")
  })
}
