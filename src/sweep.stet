// The wind through the farm with every turbine running, worked out from upwind to downwind.
import ./band { Band, Gust, max_rows }
import ./distant { Distant }
import ./fan { Fan, Turn }
import ./overlap { Offset }
import ./row { Row, lanes, zeros }
import ./site { Site }
import ./wind { Wind }

// This many bands share the weighing of a direction's wakes. Each needs its own memory.
const bands_at_once = 2

// The offsets of 16 wakes.
type Offsets { behind: Row = zeros, aside: Row = zeros, above: Row = zeros, radius: Row = zeros }

// Energy is in kWh. `gross` has each model's in the free wind, and `lost` has what wakes take from
// each slot.
pub type Sweep {
  pub readonly gross: List<F64>,
  pub readonly lost: List<F64>,
  offsets: List<Offsets>,
  weights: List<F32>,
  bands: List<Band>,
  distant: Distant,
}

// Solves the farm for all the winds of a fan, which are in order.
pub fn Sweep.through(site: Site, fan: Fan, winds: [Wind]) -> Sweep {
  offsets = offsets_of(fan)
  var sweep = Sweep {
    gross: List.filled(site.curves.size, 0.0),
    lost: List.filled(fan.spots.size, 0.0),
    weights: List.filled(offsets.size * lanes, F32(0)),
    offsets,
    bands: List.filled(bands_at_once, Band.new()),
    distant: Distant.new(site, fan),
  }

  for alike in winds.chunks_by(wind => wind.bearing()) {
    gusts = gusts_of(site, alike)
    if gusts.is_empty() { continue }
    turn = fan.turn_to(alike[0].direction)
    sweep.weigh(turn, F32(site.expansion))
    sweep.distant.turn_to(turn)
    for some_gusts in gusts.chunks(bands_at_once * max_rows * lanes) {
      sweep.solve(site, fan, some_gusts)
    }
  }

  sweep
}

// Each speed takes one lane, however often it blows, and none if no turbine runs in it.
fn gusts_of(site: Site, winds: [Wind]) -> List<Gust> {
  var gusts = List<Gust>()
  for wind in winds {
    speed = F32(wind.speed)
    if wind.hours == 0.0 or site.is_idle_at(speed) { continue }
    if not gusts.is_empty() and gusts[gusts.size - 1].speed == speed {
      gusts[gusts.size - 1].hours += wind.hours
    } else {
      gusts.push(Gust { speed, hours: wind.hours })
    }
  }

  gusts
}

fn offsets_of(fan: Fan) -> List<Offsets> {
  var offsets = List.filled(fan.sources.size.ceil_div(lanes), Offsets {})
  for slot, span in fan.spans {
    target = fan.spots[slot]
    for wake in span.start..span.end {
      offset = target.offset_from(fan.spots[fan.sources[wake]])
      edit rows = offsets[wake / lanes]
      k = wake % lanes
      (rows.behind[k], rows.aside[k]) = (offset.behind, offset.aside)
      (rows.above[k], rows.radius[k]) = (offset.above, offset.radius)
    }
  }

  offsets
}

simd fn Sweep.weigh(edit self, turn: Turn, expansion: F32) {
  for index, rows in @offsets {
    var weights = zeros
    for k in 0..lanes {
      offset = Offset {
        behind: rows.behind[k],
        aside: rows.aside[k],
        above: rows.above[k],
        radius: rows.radius[k],
      }

      weights[k] = overlap.weight(turn.apply(offset), expansion)
    }

    @weights[index * lanes..index * lanes + lanes].copy_from(weights)
  }
}

// When the sweep comes to a block's first slot, all that's beyond its horizon has been solved.
fn Sweep.solve(edit self, site: Site, fan: Fan, gusts: [Gust]) {
  edit bands = @bands[..gusts.size.ceil_div(max_rows * lanes)]
  for index, edit band in bands {
    band.load(site, gusts[index * max_rows * lanes..].first_items(max_rows * lanes))
    for model, edit energy in @gross { energy += band.gross(model) }
  }

  for index, block in fan.blocks {
    is_reached = @distant.aim_at(site, block)
    end = if fan.blocks.get(index + 1) is some(next) {
      Int(next.members[0])
    } else {
      fan.spots.size
    }

    for edit band in bands {
      band.open(block, @distant, is_reached)
      band.solve(site, fan, @weights, block.members[0], end, edit @lost)
    }
  }
}
