// The wind through the farm with every turbine running, worked out from upwind to downwind.
import ./band { Band, Gust, Losses, band_lanes, longest_tier }
import ./blame { Blame }
import ./distant { Distant }
import ./fan { Fan, Turn }
import ./overlap { Offset, abreast }
import ./plateau { Speeds }
import ./row { lanes }
import ./site { Site }
import ./wind { Wind }
import ./workers { make_room }

// This many bands share the weighing of a direction's wakes. Each needs its own memory.
const bands_at_once = 2

// Weighing is a long chain of steps, so two rows are worked on together.
const at_once = 2 * lanes

// Its lists are kept from one fan to the next, and may be longer than what's in use.
pub type Sweep {
  offsets: List<Offset> = [],  // for each of the fan's wakes
  weights: List<F32> = [],
  bands: List<Band> = List.filled(bands_at_once, Band.new()),
}

pub fn Sweep.new() -> Sweep { Sweep {} }

// Solves the farm for all the winds of a fan, which are in order.
pub fn Sweep.losses(
  edit self,
  site: Site,
  fan: Fan,
  winds: [Wind],
  take blame: Blame? = none,
) -> Losses {
  @find_offsets(fan)
  (tiers, expansion) = (tiers_of(fan), F32(site.expansion))
  lossless = plateau.lossless(site.curves, @most_weight(fan, expansion))
  var distant = Distant.new(site, fan)
  var losses = Losses { lost: List.filled(fan.spots.size, 0.0), blame }
  for alike in winds.chunks_by(wind => wind.bearing()) {
    gusts = gusts_of(site, alike, lossless)
    if gusts.is_empty() { continue }
    turn = fan.turn_to(alike[0].direction)
    @weigh(fan, turn, expansion)
    distant.turn_to(fan, turn)
    for some_gusts in gusts.chunks(bands_at_once * band_lanes) {
      @solve(site, fan, tiers, some_gusts, edit distant, edit losses)
    }
  }

  losses
}

// Each speed takes one lane, however often it blows, and none if nothing can be lost in it.
fn gusts_of(site: Site, winds: [Wind], lossless: Speeds) -> List<Gust> {
  var gusts = List<Gust>()
  for wind in winds {
    speed = F32(wind.speed)
    if wind.hours == 0.0 or site.is_idle_at(speed) or lossless.has(speed) { continue }
    if not gusts.is_empty() and gusts[gusts.size - 1].speed == speed {
      gusts[gusts.size - 1].hours += wind.hours
    } else {
      gusts.push(Gust { speed, hours: wind.hours })
    }
  }

  gusts
}

// The offsets of the wakes on a slot are in their places.
spec fn has_offsets(offsets: [Offset], fan: Fan, slot: Int) -> Bool {
  0 <= slot < min(fan.spots.size, fan.starts.size - 1)
    and every wake in Int(fan.starts[slot])..Int(fan.starts[slot + 1]) {
      wake < min(offsets.size, fan.sources.size)
        and fan.sources[wake] < fan.spots.size
        and identical(offsets[wake], fan.spots[slot].offset_from(fan.spots[fan.sources[wake]]))
    }
}

simd fn Sweep.find_offsets(edit self, fan: Fan) {
  claim every slot in 0..fan.spots.size { has_offsets(@offsets, fan, slot) }

  make_room(edit @offsets, fan.sources.size + at_once, abreast)
  make_room(edit @weights, fan.sources.size + at_once, 0.0)
  for slot in 0..fan.spots.size {
    invariant every done in 0..slot {
      has_offsets(@offsets, fan, done) and fan.starts[done + 1] <= fan.starts[slot]
    }

    _ = fan.write_offsets(slot, edit @offsets[fan.starts[slot]..])
  }
}

// A tier is a run of ranks that don't shade each other. For each block, this returns the bounds of
// the tiers from its first turbine up to the next block's.
fn tiers_of(fan: Fan) -> List<List<u32>> {
  var latest = List.filled(fan.spots.size, -1)
  for slot, edit rank in latest {
    for source in fan.sources_of(slot) { rank = max(rank, fan.ranks[source]) }
  }

  List.filled_by(fan.blocks.size, index => {
    var start = fan.ranks[fan.blocks[index].start]
    end = if fan.blocks.get(index + 1) is some(next) {
      fan.ranks[next.start]
    } else {
      u32(latest.size)
    }

    var bounds: List<u32> = [start]
    for rank in start..end {
      if latest[fan.order[rank]] >= start or rank - start == longest_tier {
        bounds.push(rank)
        start = rank
      }
    }

    bounds.push(end)
    bounds
  })
}

// Returns the most that the wakes on any rotor could weigh, if each were to cover it.
simd fn Sweep.most_weight(edit self, fan: Fan, expansion: F32) -> F64 {
  turn = fan.widest_turn
  @weigh_by(fan, offset => {
    behind = turn.worst(offset).behind
    narrowness =
      offset.radius / (offset.radius + expansion * (if behind > 0.0 { behind } else { 0.0 }))
    narrowness * narrowness * narrowness * narrowness
  })

  var most = 0.0
  for block in fan.blocks {
    for slot in block.start..block.end {
      listed = @weights[fan.starts[slot]..fan.starts[slot + 1]].sum()
      most = max(most, F64(listed) + block.distant_weight)
    }
  }

  most
}

simd fn Sweep.weigh(edit self, fan: Fan, turn: Turn, expansion: F32) {
  // A turbine never slows one that's upwind of it in this wind, whatever their ranks are.
  claim every wake in 0..fan.sources.size {
    if turn.apply(@offsets[wake]).behind <= 0.0 { @weights[wake] == 0.0 }
  }

  @weigh_by(fan, offset => overlap.weight(turn.apply(offset), expansion))
}

inline fn Sweep.weigh_by(edit self, fan: Fan, weight_of: fn(Offset) -> F32) {
  claim identical(@offsets, old @offsets)
  claim every wake in 0..fan.sources.size { identical(@weights[wake], weight_of(@offsets[wake])) }

  for at in 0..fan.sources.size by at_once {
    offsets = @offsets[at..at + at_once]
    var weights = [F32(0); at_once]
    for k in 0..at_once { weights[k] = weight_of(offsets[k]) }
    @weights[at..at + at_once].copy_from(weights)
  }
}

// When the sweep comes to a block's first slot, all that's beyond its horizon has been solved.
fn Sweep.solve(
  edit self,
  site: Site,
  fan: Fan,
  tiers: [List<u32>],
  gusts: [Gust],
  edit distant: Distant,
  edit losses: Losses,
) {
  edit bands = @bands[..gusts.size.ceil_div(band_lanes)]
  for index, edit band in bands {
    band.load(site, gusts[index * band_lanes..].first_items(band_lanes))
  }

  for index, block in fan.blocks {
    is_reached = distant.aim_at(site, fan, block)
    for edit band in bands {
      band.open(block, distant, is_reached)
      band.solve(site, fan, @weights, tiers[index], edit losses)
    }
  }
}
