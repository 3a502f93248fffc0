// The tables that the commands print.
import unicode
import ./energy { Energy }
import ./farm { Farm }
import ./plan { Plan }
import ./shading { Pair }
import ./shift { Shift, Stop }

pub fn losses(farm: Farm, energies: [Energy]) -> Text {
  var rows: List<List<Text>> = [["turbine", "gross MWh", "net MWh", "lost MWh", "lost"]]
  var total = Energy {}
  for turbine, energy in energies {
    rows.push(loss_row(farm.turbines[turbine].name, energy))
    total.add(energy)
  }

  rows.push(loss_row("whole farm", total))
  unicode.format_table(rows, [:left, :right, :right, :right, :right])
}

fn loss_row(name: Str, energy: Energy) -> List<Text> {
  net = energy.gross - energy.lost
  [name, mwh(energy.gross), mwh(net), mwh(energy.lost), percent(energy.lost, energy.gross)]
}

pub fn shading(farm: Farm, pairs: [Pair]) -> Text {
  var rows: List<List<Text>> = [["turbine", "shades", "lost MWh"]]
  for pair in pairs {
    rows.push([farm.turbines[pair.source].name, farm.turbines[pair.target].name, mwh(pair.lost)])
  }

  unicode.format_table(rows, [:left, :left, :right])
}

pub fn ranking(farm: Farm, shifts: [Shift], stops: [Stop]) -> Text {
  var rows: List<List<Text>> = [["turbine", "best shift", "cost kWh"]]
  for stop in stops {
    rows.push([farm.turbines[stop.turbine].name, shifts[stop.shift].name, number(stop.cost, 0)])
  }

  unicode.format_table(rows, [:left, :left, :right])
}

pub fn schedule(farm: Farm, shifts: [Shift], plan: Plan, costs: [F64]) -> Text {
  var rows: List<List<Text>> = [["shift", "crews", "cost kWh", "stop"]]
  for index, shift in shifts {
    names = plan.stopped_in(index).map(turbine => farm.turbines[turbine].name)
    listed = if names.is_empty() { "-" } else { names.join(", ") }
    rows.push([shift.name, "{names.size} of {shift.crews}", number(costs[index], 0), listed])
  }

  rows.push(["whole plan", "", number(costs.sum(), 0)])
  unicode.format_table(rows, [:left, :right, :right, :left])
}

fn mwh(kwh: F64) -> Text { number(kwh / 1000.0, 1) }

fn percent(part: F64, whole: F64) -> Text {
  if whole > 0.0 { "{number(100.0 * part / whole, 2)}%" } else { "-" }
}

// Rounding first keeps a tiny gain from printing as -0.
fn number(value: F64, places: Int) -> Text { value.round_to(places).to_fixed(places).with_commas() }
