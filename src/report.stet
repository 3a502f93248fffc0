// The tables that the commands print.
import unicode
import ./energy { Energy }
import ./farm { Farm }
import ./plan { Plan }
import ./shift { Shift, Stop }

pub fn losses(farm: Farm, energies: [Energy]) -> Text {
  var rows: List<List<Text>> = [["turbine", "gross MWh", "net MWh", "lost MWh", "lost"]]
  var total = Energy {}
  for turbine, energy in energies {
    rows.push(loss_row(farm.turbines[turbine].name, energy))
    total.add(energy)
  }

  rows.push(loss_row("whole farm", total))
  unicode.format_table(rows, [:left, :right, :right, :right, :right])
}

fn loss_row(name: Str, energy: Energy) -> List<Text> {
  net = energy.gross - energy.lost
  [name, mwh(energy.gross), mwh(net), mwh(energy.lost), percent(energy.lost, energy.gross)]
}

type Pair { source: Size, target: Size, lost: F32 }

// Lists the `top` pairs with the largest effect. A pair may gain, if a wake shelters a turbine from
// a storm, and then its loss is negative.
pub fn shading(farm: Farm, taken: [List<F32>], top: Size) -> Text {
  var rows: List<List<Text>> = [["turbine", "shades", "lost MWh"]]
  for pair in largest_pairs(taken, top) {
    rows.push([farm.turbines[pair.source].name, farm.turbines[pair.target].name, mwh(pair.lost)])
  }

  unicode.format_table(rows, [:left, :left, :right])
}

// A large farm has millions of pairs, so this keeps only the largest so far, in a heap.
fn largest_pairs(taken: [List<F32>], top: Size) -> List<Pair> {
  var kept = Heap<Pair>()
  for target, sources in taken {
    for source, lost in sources {
      if lost == 0.0 { continue }
      pair = Pair { source, target, lost }
      if kept.size < top {
        kept.push(pair, is_listed_later)
      } else if kept.peek() is some(last) and is_listed_later(last, pair) {
        kept.replace_first(pair, is_listed_later)
      }
    }
  }

  kept.into_list().sorted_by(pair => pair.sort_key())
}

fn Pair.sort_key(self) -> (F32, Size, Size) { (-@lost.abs(), @source, @target) }

fn is_listed_later(a: Pair, b: Pair) -> Bool { a.sort_key() > b.sort_key() }

pub fn ranking(farm: Farm, shifts: [Shift], stops: [Stop]) -> Text {
  var rows: List<List<Text>> = [["turbine", "best shift", "cost kWh"]]
  for stop in stops {
    rows.push([farm.turbines[stop.turbine].name, shifts[stop.shift].name, number(stop.cost, 0)])
  }

  unicode.format_table(rows, [:left, :left, :right])
}

pub fn schedule(farm: Farm, shifts: [Shift], plan: Plan, costs: [F64]) -> Text {
  var rows: List<List<Text>> = [["shift", "crews", "cost kWh", "stop"]]
  for index, shift in shifts {
    names = plan.stopped_in(index).map(turbine => farm.turbines[turbine].name)
    listed = if names.is_empty() { "-" } else { names.join(", ") }
    rows.push([shift.name, "{names.size} of {shift.crews}", number(costs[index], 0), listed])
  }

  rows.push(["whole plan", "", number(costs.sum(), 0)])
  unicode.format_table(rows, [:left, :right, :right, :left])
}

fn mwh(kwh: F64) -> Text { number(kwh / 1000.0, 1) }

fn percent(part: F64, whole: F64) -> Text {
  if whole > 0.0 { "{number(100.0 * part / whole, 2)}%" } else { "-" }
}

// Rounding first keeps a tiny gain from printing as -0.
fn number(value: F64, places: Int) -> Text { value.round_to(places).to_fixed(places).with_commas() }
