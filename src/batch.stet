// Up to 16 winds of a forecast that go through the farm together, one to a lane. Their directions
// are close, so that a stop affects much the same turbines in every lane.
import ./fan { Fan }
import ./row { Row, lanes }
import ./site { Site }
import ./wind { Wind }

// A wind that blows during a shift.
pub data Spell { shift: Size, wind: Wind }

// A lane's wind blows for this many hours of this shift.
pub data Use { lane: Size, shift: Size, hours: F64 }

// The directions rise, and spare lanes repeat the last wind.
pub data Batch { directions: [F64; lanes], speeds: Row, uses: List<Use> }

// A wind takes one lane however often it blows, and none if no turbine runs in it.
pub fn batches_of(site: Site, spells: [Spell]) -> List<Batch> {
  var blowing =
    spells.filter(spell => spell.wind.hours > 0.0 and not site.is_idle_at(F32(spell.wind.speed)))
  blowing.sort_by_int(spell => spell.wind.key())

  var batches = List<Batch>(), lane = lanes, direction = -1.0
  for alike in blowing.chunks_by(spell => spell.wind.key()) {
    wind = alike[0].wind
    direction = max(direction, wind.direction)
    if lane == lanes or direction - batches[batches.size - 1].directions[0] > site.widest_fan {
      batches.push(Batch { directions: [0.0; lanes], speeds: [0.0; lanes], uses: [] })
      lane = 0
    }

    edit batch = batches[batches.size - 1]
    batch.directions[lane..].fill(direction)
    batch.speeds[lane..].fill(F32(wind.speed))
    for spell in alike {
      batch.uses.push(Use { lane, shift: spell.shift, hours: spell.wind.hours })
    }

    lane += 1
  }

  batches
}

pub fn Batch.fan(self, site: Site) -> Fan {
  Fan.new(site, @directions[0], @directions[lanes - 1], site.for_each_block(F64.infinity()))
}

// This is for a batch that has only one shift's winds.
pub fn Batch.shift(self) -> Size { @uses[0].shift }

// Returns how long each lane's wind blows, in all shifts together.
pub fn Batch.hours(self) -> [F64; lanes] {
  var hours = [0.0; lanes]
  for use in @uses { hours[use.lane] += use.hours }
  hours
}

// Returns the kWh in these kW.
pub inline fn energy_of(power: Row, hours: [F64; lanes]) -> F64 {
  var eight = [0.0; 8], four = [0.0; 4]
  for k in 0..8 {
    eight[k] = hours[k] * F64(power[k]) + hours[k + 8] * F64(power[k + 8])
  }

  for k in 0..4 { four[k] = eight[k] + eight[k + 4] }
  (four[0] + four[2]) + (four[1] + four[3])
}
