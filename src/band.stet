// Up to 64 wind speeds from one direction, which go through the farm together, one to a lane.
import ./blame { Blame }
import ./distant { Distant }
import ./fan { Block, Fan }
import ./flow { operate, slowed }
import ./row { Row, lanes, max_rows, scaled_onto, total, zeros }
import ./site { Site }
import ./workers { make_room }

pub const band_lanes = max_rows * lanes

// This many turbines' rows stay in the fastest cache.
pub const longest_tier = 32

// The free wind's speed, and how long it lasts.
pub data Gust { speed: F32, hours: F64 }

// `speeds` and `hours` have `rows` rows. `free_power` has that many for each model, and `cast` for
// each slot. A deficit is the fraction of the free wind that's lost, and it's kept squared because
// that's how wakes add up.
pub type Band {
  pub readonly rows: Size = 0,
  speeds: List<Row> = [],
  hours: List<Row> = [],
  free_power: List<Row> = [],  // in kW
  cast: List<Row> = [],        // the squared deficit that a turbine's own wake starts with
  felt: List<Row> = [],        // These two are only for the tier that's being solved.
  lost: List<Row> = [],
}

pub fn Band.new() -> Band { Band {} }

// The gusts go from slowest to fastest. Spare lanes last for no time. They repeat a speed, which
// keeps the search of a curve short.
pub simd fn Band.load(edit self, site: Site, gusts: [Gust]) {
  require 0 < gusts.size <= band_lanes

  @rows = gusts.size.ceil_div(lanes)
  @speeds = List.filled(@rows, [gusts[gusts.size - 1].speed; lanes])
  @hours = List.filled(@rows, zeros)
  for at, gust in gusts {
    @speeds[at / lanes][at % lanes] = gust.speed
    @hours[at / lanes][at % lanes] = F32(gust.hours)
  }

  @free_power.clear()
  for curve in site.curves {
    for speeds in @speeds { @free_power.push(curve.at(speeds, speeds[lanes - 1]).0) }
  }

  make_room(edit @felt, longest_tier * @rows, zeros)
  make_room(edit @lost, longest_tier * @rows, zeros)
  make_room(edit @cast, site.rotors.size * @rows, zeros)
}

// Until a slot is solved, its rows hold the distant wakes that it feels. This sets them for the
// block that was last aimed at, or to nothing.
pub fn Band.open(edit self, block: Block, distant: Distant, is_reached: Bool) {
  if is_reached {
    distant.sum_into(edit @cast, @rows)
  } else {
    @cast[block.start * @rows..block.end * @rows].fill(zeros)
  }
}

// What the sweeps have found so far. `lost` has the kWh that wakes take from each slot.
pub data Losses { lost: List<F64>, blame: Blame? }

// Solves the ranks between some bounds, and adds up what they lose. Those in one tier can't shade
// each other, and all before it have to be solved. `weights` has one for each of the fan's wakes.
pub fn Band.solve(
  edit self,
  site: Site,
  fan: Fan,
  weights: [F32],
  tiers: [u32],
  edit losses: Losses,
) {
  match @rows {
    1 => @solve_tiers<1>(site, fan, weights, tiers, edit losses)
    2 => @solve_tiers<2>(site, fan, weights, tiers, edit losses)
    3 => @solve_tiers<3>(site, fan, weights, tiers, edit losses)
    else => @solve_tiers<max_rows>(site, fan, weights, tiers, edit losses)
  }
}

simd fn Band.solve_tiers<n>(
  edit self,
  site: Site,
  fan: Fan,
  weights: [F32],
  tiers: [u32],
  edit losses: Losses,
) {
  for tier in 1..tiers.size {
    @solve_tier<n>(site, fan, weights, fan.order[tiers[tier - 1]..tiers[tier]], edit losses)
  }
}

// Each loop takes one root or quotient for a row, which the rest of its work then hides.
inline fn Band.solve_tier<n>(
  edit self,
  site: Site,
  fan: Fan,
  weights: [F32],
  slots: [u32],
  edit losses: Losses,
) {
  (speeds, hours) = (@speeds[..n], @hours[..n])
  edit casts = @cast[..]
  edit all_felt = @felt[..slots.size * n]
  edit all_lost = @lost[..slots.size * n]
  for index, slot in slots {
    own = Int(slot) * n
    var felt = [zeros; n]
    for row in 0..n { felt[row] = casts[own..own + n][row] }

    shares = weights[fan.starts[slot]..fan.starts[Int(slot) + 1]]
    for wake, source in fan.sources_of(slot) {
      cast = casts[Int(source) * n..Int(source) * n + n]
      for row in 0..n { felt[row] = scaled_onto(felt[row], shares[wake], cast[row]) }
    }

    for row in 0..n {
      all_felt[index * n + row] = felt[row]
      casts[own..own + n][row] = slowed(speeds[row], felt[row])
    }
  }

  for index, slot in slots {
    model = Int(fan.models[slot])
    (curve, free_power) = (site.curves[model], @free_power[model * n..model * n + n])
    edit own = casts[Int(slot) * n..Int(slot) * n + n]
    var sum = zeros
    for row in 0..n {
      (power, cast) = operate(curve, own[row], speeds[row][lanes - 1], false)
      var lost = zeros
      for k in 0..lanes {
        lost[k] = hours[row][k] * (free_power[row][k] - power[k])
        sum[k] += lost[k]
      }

      (own[row], all_lost[index * n + row]) = (cast, lost)
    }

    losses.lost[slot] += total(sum)
  }

  edit blame = losses.blame else return
  for index, slot in slots {
    var felt = [zeros; n], lost = [zeros; n]
    for row in 0..n {
      (felt[row], lost[row]) = (all_felt[index * n + row], all_lost[index * n + row])
    }

    blame.share_out<n>(fan, weights, casts, slot, felt, lost)
  }
}
