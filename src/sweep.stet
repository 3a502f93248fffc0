// The wind through the farm with every turbine running, worked out from upwind to downwind.
import ./band { Band, Gust, Losses, max_rows }
import ./blame { Blame }
import ./distant { Distant }
import ./fan { Fan, Turn }
import ./offsets { Offsets }
import ./overlap
import ./plateau { Speeds }
import ./row { lanes }
import ./site { Site }
import ./wind { Wind }

// This many bands share the weighing of a direction's wakes. Each needs its own memory.
const bands_at_once = 2

// A tier is a run of ranks that don't shade each other, and so can be solved a stage at a time.
// `opens` is the block whose first turbine it starts with.
type Tier { start: Size, end: Size, opens: Size? }

// This many turbines' rows stay in the fastest cache.
const longest_tier = 32

type Sweep {
  losses: Losses,
  offsets: Offsets,
  tiers: List<Tier>,
  weights: List<F32>,
  bands: List<Band>,
  distant: Distant,
}

// Solves the farm for all the winds of a fan, which are in order.
pub fn losses_in(site: Site, fan: Fan, winds: [Wind], take blame: Blame? = none) -> Losses {
  var sweep = Sweep {
    losses: Losses { lost: List.filled(fan.spots.size, 0.0), blame },
    weights: [],
    offsets: offsets_of(fan),
    tiers: tiers_of(fan),
    bands: List.filled(bands_at_once, Band.new()),
    distant: Distant.new(site, fan),
  }

  lossless = plateau.lossless(site.curves, sweep.most_weight(fan, F32(site.expansion)))
  for alike in winds.chunks_by(wind => wind.bearing()) {
    gusts = gusts_of(site, alike, lossless)
    if gusts.is_empty() { continue }
    turn = fan.turn_to(alike[0].direction)
    sweep.weigh(fan.sources.size, turn, F32(site.expansion))
    sweep.distant.turn_to(fan, turn)
    for some_gusts in gusts.chunks(bands_at_once * max_rows * lanes) {
      sweep.solve(site, fan, some_gusts)
    }
  }

  sweep.losses
}

// Each speed takes one lane, however often it blows, and none if nothing can be lost in it.
fn gusts_of(site: Site, winds: [Wind], lossless: Speeds) -> List<Gust> {
  var gusts = List<Gust>()
  for wind in winds {
    speed = F32(wind.speed)
    if wind.hours == 0.0 or site.is_idle_at(speed) or lossless.has(speed) { continue }
    if not gusts.is_empty() and gusts[gusts.size - 1].speed == speed {
      gusts[gusts.size - 1].hours += wind.hours
    } else {
      gusts.push(Gust { speed, hours: wind.hours })
    }
  }

  gusts
}

fn offsets_of(fan: Fan) -> Offsets {
  var offsets = Offsets.new()
  offsets.make_room(fan.sources.size)
  for slot, target in fan.spots {
    for wake in Int(fan.starts[slot])..Int(fan.starts[slot + 1]) {
      offsets.put(wake, target.offset_from(fan.spots[fan.sources[wake]]))
    }
  }

  offsets
}

fn tiers_of(fan: Fan) -> List<Tier> {
  var tiers = List<Tier>(), start = 0, opened = 0
  for rank, slot in fan.order {
    opens = fan.blocks.get(opened) is some(block) and block.start == slot
    is_shaded = fan.sources_of(slot).any(source => fan.ranks[source] >= start)
    if opens or is_shaded or rank - start == longest_tier {
      tiers.push(Tier { start: rank, end: rank, opens: if opens { some(opened) } else { none } })
      start = rank
      opened += Int(opens)
    }

    tiers[tiers.size - 1].end = rank + 1
  }

  tiers
}

// Returns the most that the wakes on any rotor could weigh, if each were to cover it.
simd fn Sweep.most_weight(edit self, fan: Fan, expansion: F32) -> F64 {
  turn = fan.widest_turn
  @offsets.weigh(fan.sources.size, edit @weights, offset => {
    behind = turn.worst(offset).behind
    narrowness =
      offset.radius / (offset.radius + expansion * (if behind > 0.0 { behind } else { 0.0 }))
    narrowness * narrowness * narrowness * narrowness
  })

  var most = 0.0
  for block in fan.blocks {
    for slot in block.start..block.end {
      listed = @weights[fan.starts[slot]..fan.starts[slot + 1]].sum()
      most = max(most, F64(listed) + block.distant_weight)
    }
  }

  most
}

simd fn Sweep.weigh(edit self, count: Size, turn: Turn, expansion: F32) {
  @offsets.weigh(count, edit @weights, offset => overlap.weight(turn.apply(offset), expansion))
}

// When the sweep comes to a block's first slot, all that's beyond its horizon has been solved.
fn Sweep.solve(edit self, site: Site, fan: Fan, gusts: [Gust]) {
  edit bands = @bands[..gusts.size.ceil_div(max_rows * lanes)]
  for index, edit band in bands {
    band.load(site, gusts[index * max_rows * lanes..].first_items(max_rows * lanes))
  }

  for tier in @tiers {
    if tier.opens is some(index) {
      is_reached = @distant.aim_at(site, fan, fan.blocks[index])
      for edit band in bands { band.open(fan.blocks[index], @distant, is_reached) }
    }

    for edit band in bands {
      band.solve(site, fan, @weights, fan.order[tier.start..tier.end], edit @losses)
    }
  }
}
