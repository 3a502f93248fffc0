import ./samples { farm_at }

fn spell(shift: Size, direction: F64, speed: F64) -> Spell {
  Spell { shift, wind: Wind { direction, speed, hours: 2.0 } }
}

test "a repeated wind shares a lane, a calm gets none, and a far direction starts a new batch" {
  site = Site.new(farm_at([(0.0, 0.0)]))
  spells = [
    spell(0, 45.0, 8.0),
    spell(0, 12.0, 9.0),
    spell(1, 11.0, 2.0),
    spell(1, 12.0, 9.0),
    spell(1, 10.0, 7.0),
  ]
  [first, second] = batches_of(site, spells) else panic("there are two")
  expect first.directions[..3] == [10.0, 12.0, 12.0] and first.speeds[..3] == [7.0, 9.0, 9.0]
  expect first.uses.map(use => (use.lane, use.shift)) == [(0, 1), (1, 0), (1, 1)]
  expect energy_of([10.0; lanes], first.hours()) == 60.0
  expect second.directions == [45.0; lanes]
}

test "a full batch starts a new one" {
  spells = List.filled_by(lanes + 1, at => spell(0, 10.0, 5.0 + F64(at)))
  expect batches_of(Site.new(farm_at([(0.0, 0.0)])), spells).map(batch => batch.uses.size)
    == [lanes, 1]
}
