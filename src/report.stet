// The tables that the commands print.
import unicode
import ./energy { Energy }
import ./farm { Farm }
import ./plan { CostedPlan }
import ./planner { NoRoom }
import ./ranking { Ranking }
import ./request { Request }
import ./shading { Pair }
import ./shift { Shift }

pub fn losses(farm: Farm, energies: [Energy]) -> Text {
  var rows: List<List<Text>> = [["turbine", "gross MWh", "net MWh", "lost MWh", "lost"]]
  var total = Energy {}
  for turbine, energy in energies {
    rows.push(loss_row(farm.turbines[turbine].name, energy))
    total.add(energy)
  }

  rows.push(loss_row("whole farm", total))
  unicode.format_table(rows, [:left, :right, :right, :right, :right])
}

fn loss_row(name: Str, energy: Energy) -> List<Text> {
  net = energy.gross - energy.lost
  [name, mwh(energy.gross), mwh(net), mwh(energy.lost), percent(energy.lost, energy.gross)]
}

pub fn shading(farm: Farm, pairs: [Pair]) -> Text {
  var rows: List<List<Text>> = [["turbine", "shades", "lost MWh"]]
  for pair in pairs {
    rows.push([farm.turbines[pair.source].name, farm.turbines[pair.target].name, mwh(pair.lost)])
  }

  unicode.format_table(rows, [:left, :left, :right])
}

pub fn ranking(farm: Farm, shifts: [Shift], ranked: Ranking) -> Text {
  // Each stop's row has its own turbine and shift, and no row after those has a shift.
  claim before unicode.format_table(rows, _) {
    rows.size == 1 + ranked.stops.size + ranked.left_out.size
      and (every index, stop in ranked.stops {
        rows[1 + index][..2] == [farm.turbines[stop.turbine].name, shifts[stop.shift].name]
      })
      and every index, turbine in ranked.left_out {
        rows[1 + ranked.stops.size + index] == [farm.turbines[turbine].name, "-", "-"]
      }
  }

  claim last unicode.format_table returned table and result == table

  var rows: List<List<Text>> = [["turbine", "best shift", "cost kWh"]]
  for stop in ranked.stops {
    rows.push([farm.turbines[stop.turbine].name, shifts[stop.shift].name, number(stop.cost, 0)])
  }

  for turbine in ranked.left_out { rows.push([farm.turbines[turbine].name, "-", "-"]) }

  unicode.format_table(rows, [:left, :left, :right])
}

pub fn schedule(farm: Farm, shifts: [Shift], costed: CostedPlan) -> Text {
  // Between the heading and the total there's a row for each shift, with its own stops and cost.
  claim before unicode.format_table(rows, _) {
    rows.size == shifts.size + 2
      and rows[shifts.size + 1] == ["whole plan", "", number(costed.total(), 0)]
      and every index, shift in shifts {
        rows[index + 1]
          == shift_row(farm, shift, costed.plan.stops()[index], costed.costs[index].energy)
      }
  }

  claim last unicode.format_table returned table and result == table

  stops = costed.plan.stops()
  var rows: List<List<Text>> = [["shift", "crews", "cost kWh", "stop"]]
  for index, shift in shifts {
    rows.push(shift_row(farm, shift, stops[index], costed.costs[index].energy))
  }

  rows.push(["whole plan", "", number(costed.total(), 0)])
  unicode.format_table(rows, [:left, :right, :right, :left])
}

fn shift_row(farm: Farm, shift: Shift, stopped: [Size], cost: F64) -> List<Text> {
  claim result.size == 4 and result[0] == shift.name and result[2] == number(cost, 0)
  claim result[1] == "{stopped.size} of {shift.crews}"

  // It names each turbine that's stopped, and no other.
  claim if stopped.size > 0 {
    result[3] == stopped.map(turbine => farm.turbines[turbine].name).join(", ")
  } else {
    result[3] == "-"
  }

  names = stopped.map(turbine => farm.turbines[turbine].name)
  listed = if names.is_empty() { "-" } else { names.join(", ") }
  [shift.name, "{names.size} of {shift.crews}", number(cost, 0), listed]
}

// Says why there's no plan.
pub fn refusal(farm: Farm, request: Request, no_room: NoRoom) -> Text {
  if request.mentions_limits() { what_to_drop(farm, no_room) } else { too_few_crews(no_room) }
}

fn what_to_drop(farm: Farm, no_room: NoRoom) -> Text {
  names = no_room.turbines.map(turbine => farm.turbines[turbine].name)
  "the crews and limits leave no room for {no_room.excess} of these: {names.join(", ")}"
}

// This is for a request with no limits, where any of its turbines could be the one to drop.
fn too_few_crews(no_room: NoRoom) -> Text {
  needed = no_room.turbines.size
  "{needed} turbines await service, but the crews can only do {needed - no_room.excess}"
}

fn mwh(kwh: F64) -> Text { number(kwh / 1000.0, 1) }

fn percent(part: F64, whole: F64) -> Text {
  if whole > 0.0 { "{number(100.0 * part / whole, 2)}%" } else { "-" }
}

// Rounding first keeps a tiny gain from printing as -0.
fn number(value: F64, places: Int) -> Text { value.round_to(places).to_fixed(places).with_commas() }
