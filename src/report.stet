// The tables that the commands print.
import unicode
import ./energy { Energy }
import ./farm { Farm }

pub fn losses(farm: Farm, energies: [Energy]) -> Text {
  var rows: List<List<Text>> = [["turbine", "gross MWh", "net MWh", "lost MWh", "lost"]]
  var total = Energy {}
  for turbine, energy in energies {
    rows.push(loss_row(farm.turbines[turbine].name, energy))
    total.add(energy)
  }

  rows.push(loss_row("whole farm", total))
  unicode.format_table(rows, [:left, :right, :right, :right, :right])
}

fn loss_row(name: Str, energy: Energy) -> List<Text> {
  net = energy.gross - energy.lost
  [name, mwh(energy.gross), mwh(net), mwh(energy.lost), percent(energy.lost, energy.gross)]
}

fn mwh(kwh: F64) -> Text { number(kwh / 1000.0, 1) }

fn percent(part: F64, whole: F64) -> Text {
  if whole > 0.0 { "{number(100.0 * part / whole, 2)}%" } else { "-" }
}

// Rounding first keeps a tiny gain from printing as -0.
fn number(value: F64, places: Int) -> Text { value.round_to(places).to_fixed(places).with_commas() }
