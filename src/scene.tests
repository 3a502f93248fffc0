import random
import ./batch { Spell, batches_of }
import ./farm { Farm, Turbine }
import ./passing { few_wakes }
import ./plain
import ./samples {
  fading_line, farm_at, random_cluster, random_farm, random_model, small_model, unrounded_farm,
  with_bare_towers, with_random_models,
}
import ./wind { Wind }

// One batch of winds, in which every turbine may be stopped.
data Case { farm: Farm, site: Site, batch: Batch }

fn Case.of(farm: Farm, winds: [Wind]) -> Case {
  site = Site.new(farm)
  Case { farm, batch: batches_of(site, winds.map(wind => Spell { shift: 0, wind }))[0], site }
}

fn Case.in_west_wind(places: [(F64, F64)], speed: F64) -> Case {
  Case.of(farm_at(places), [Wind { direction: 270.0, speed, hours: 1.0 }])
}

// There's one for each lane, from up to 8 degrees apart.
fn random_winds_from(edit rng: random.Rng, first: F64) -> List<Wind> {
  width = 8.0 * rng.float()
  List.filled_by(lanes, k => {
    speed = if k == 0 { 10.0 } else { F64(F32(32.0 * rng.float())) }
    Wind { direction: first + width * rng.float(), speed, hours: 1.0 }
  })
}

// Its winds blow along a cluster if it has one.
fn random_case(edit rng: random.Rng) -> Case {
  is_cluster = rng.below(2) == 0
  farm = if is_cluster {
    random_cluster(edit rng, 3, rng.between(1, 8))
  } else {
    random_farm(edit rng, rng.between(1, 24))
  }

  first = if is_cluster { 262.0 } else { 350.0 * rng.float() }
  Case.of(farm, random_winds_from(edit rng, first))
}

fn Case.load(self, edit scene: Scene) {
  all = List.filled_by(@farm.turbines.size, index => Size(index))
  scene.load(@site, @batch, @batch.fan(@site), all)
}

fn Case.scene(self, stopped: [Size]) -> Scene {
  var scene = Scene.new()
  @load(edit scene)
  for turbine in stopped { _ = scene.switch(@site, turbine) }
  scene
}

fn Scene.of(self, turbine: Size) -> Node { @nodes[@links.jobs[turbine]] }

fn Scene.powers(self) -> List<F32> { @links.jobs.map(node => @nodes[node].power[0]) }

test "two turbines in line make what was worked by hand, with each one stopped in turn" {
  case = Case.in_west_wind([(800.0, 0.0), (0.0, 0.0)], 8.0)
  expect case.scene([]).powers() == [800.0, 1000.0]
  expect case.scene([0]).powers() == [0.0, 1000.0]
  expect case.scene([1]).powers() == [1000.0, 0.0]
}

test "a turbine that a wake holds below its cut-in speed casts no wake" {
  powers = Case.in_west_wind([(0.0, 0.0), (800.0, 0.0), (1600.0, 0.0)], 4.5).scene([]).powers()
  expect powers[1] == 0.0
  expect powers[2].is_near(250.0, 0.001)  // It loses an 18th of the wind to the first.
}

test "after any switches, every lane matches the plain version, within 0.01% of rated power" (
  seed: u32,
) {
  var rng = random.new(seed)
  case = random_case(edit rng)
  switches = List.filled_by(rng.below(12), _ => Size(rng.below(case.farm.turbines.size)))
  scene = case.scene(switches)
  stopped = switches.filter(turbine => switches.count(each => each == turbine) % 2 == 1)
  for k, direction in case.batch.directions {
    for turbine, power in plain.solve(
      case.farm,
      direction,
      F64(case.batch.speeds[k]),
      stopped,
    ).power {
      expect F64(scene.of(turbine).power[k]).is_near(power, 0.2)
    }
  }
}

test "stopping a turbine changes nothing at all upwind of it" (seed: u32) {
  var rng = random.new(seed)
  case = random_case(edit rng)
  chosen = rng.below(case.farm.turbines.size)
  (before, after) = (case.scene([]), case.scene([chosen]))
  for other in 0..case.farm.turbines.size {
    for k, direction in case.batch.directions {
      if plain.offsets(case.farm, direction, chosen, other).0 < 0.0 {
        expect after.of(other).felt[k] == before.of(other).felt[k]
        expect after.of(other).power[k] == before.of(other).power[k]
      }
    }
  }
}

test "a stopped turbine makes no power or wake, and the rest run as if it weren't there" (
  seed: u32,
) {
  var rng = random.new(seed)
  case = random_case(edit rng)
  last = case.farm.turbines.size - 1
  with_it = case.scene([last])
  expect with_it.of(last).power == zeros and with_it.of(last).cast == zeros

  var smaller = case.farm
  smaller.turbines.truncate(last)
  without_it = Case { farm: smaller, site: Site.new(smaller), batch: case.batch }.scene([])
  for other in 0..last {
    for k in 0..lanes {
      expect with_it.of(other).felt[k].sqrt().is_near(without_it.of(other).felt[k].sqrt(), 1e-6)
      expect with_it.of(other).power[k].is_near(without_it.of(other).power[k], 0.02)
    }
  }
}

// Returns the turbines that some random switches leave stopped.
fn Case.switch_some(self, edit rng: random.Rng, edit scene: Scene, first: Size = 0) -> List<Size> {
  switches =
    List.filled_by(rng.between(1, 30), _ => Size(rng.between(first, @farm.turbines.size - 1)))
  @load(edit scene)
  for turbine in switches { _ = scene.switch(@site, turbine) }
  Set.of(switches).keys().filter(turbine => switches.count(each => each == turbine) % 2 == 1)
}

// Gives every other lane a wind of exactly a table's first speed.
fn Case.at_first_speeds(take self) -> Case {
  for k in 0..lanes by 2 {
    @batch.speeds[k] = F32(@farm.curves[k / 2 % @farm.curves.size].points[0].speed)
  }

  self
}

fn Case.on(self, farm: Farm) -> Case { Case { farm, site: Site.new(farm), batch: @batch } }

test "after any switches, the rest run exactly as if those stopped were taken away" (seed: u32) {
  var rng = random.new(seed), scene = Scene.new()
  var farm = random_farm(edit rng, rng.between(1, 24))

  // Two that never stop mark the site's corners, so that positions round the same way in both.
  corner = Turbine { ..farm.turbines[0], hub_height: 70.0, diameter: 126.0 }
  farm.turbines.insert(0, Turbine { ..corner, x: 422_700.0, y: 6_149_700.0 })
  farm.turbines.insert(0, Turbine { ..corner, x: 425_700.0, y: 6_157_500.0 })
  case = Case.of(farm, random_winds_from(edit rng, 350.0 * rng.float())).at_first_speeds()
  stopped = case.switch_some(edit rng, edit scene, first: 2)

  rest = List.filled_by(farm.turbines.size, at => Size(at)).filter(at => not stopped.has(at))
  without = case.on(Farm { ..farm, turbines: rest.map(at => farm.turbines[at]) }).scene([])
  for at, turbine in rest { expect scene.of(turbine) == without.of(at) }
}

test "stopped turbines act exactly as bare towers, in a cluster and with any tables" (seed: u32) {
  var rng = random.new(seed), scene = Scene.new(), case = random_case(edit rng)
  if rng.chance(0.5) { case = case.on(with_random_models(edit rng, case.farm)) }
  case = case.at_first_speeds()
  stopped = case.switch_some(edit rng, edit scene)
  towers = case.on(with_bare_towers(case.farm, stopped)).scene([])
  for turbine in 0..case.farm.turbines.size { expect scene.of(turbine) == towers.of(turbine) }
}

test "stops that each leave a 50th of the wakes on a turbine leave nothing in the end" {
  farm = fading_line(F64(each(400..420)))
  case = Case.of(farm, [Wind { direction: 270.0, speed: 4.0, hours: 1.0 }])
  var all_but_one = case.scene([1, 2, 3, 4])
  expect all_but_one.powers() == [0.0, 0.0, 0.0, 0.0, 0.0, 300.0]
  expect all_but_one.try_switch(case.site, 5)[0] == 300.0 - 200.0
  expect case.scene([1, 2, 3, 4, 5]).powers() == [200.0, 0.0, 0.0, 0.0, 0.0, 0.0]
}

// Returns the kW that a switch should cost, from two farms that have no stopped turbine.
fn Case.loss_with_towers(self, stopped: [Size], chosen: Size) -> Row {
  next = if stopped.has(chosen) {
    stopped.filter(each => each != chosen)
  } else {
    stopped + [chosen]
  }

  before = @on(with_bare_towers(@farm, stopped)).scene([])
  after = @on(with_bare_towers(@farm, next)).scene([])
  var lost = zeros
  for slot in before.links.affected {
    lost = plus(lost, minus(before.nodes[slot].power, after.nodes[slot].power))
  }

  lost
}

test "a switch's price is exact at a table's first speed, and else within 0.02 kW" (seed: u32) {
  var rng = random.new(seed), scene = Scene.new(), case = random_case(edit rng)
  case.farm.curves = [small_model(), random_model(edit rng, 4.0)]
  case = case.on(case.farm).at_first_speeds()
  stopped = case.switch_some(edit rng, edit scene)
  chosen = Size(rng.below(case.farm.turbines.size))
  (lost, expected) = (scene.try_switch(case.site, chosen), case.loss_with_towers(stopped, chosen))
  for k in 0..lanes {
    expect if k % 2 == 0 { lost[k] == expected[k] } else { lost[k].is_near(expected[k], 0.02) }
  }
}

test "a switch's price is exact at any speed, if the wakes add up without rounding" (seed: u32) {
  var rng = random.new(seed), scene = Scene.new()
  farm = unrounded_farm(edit rng, rng.between(1, 24))
  case = Case.of(farm, List.filled_by(lanes, k => {
    Wind { direction: 270.0, speed: 4.0 + F64(k) * rng.float(), hours: 1.0 }
  }))

  stopped = case.switch_some(edit rng, edit scene)
  chosen = Size(rng.below(case.farm.turbines.size))
  expect scene.try_switch(case.site, chosen) == case.loss_with_towers(stopped, chosen)
}

test "a switch that's made loses exactly what a bare tower would" (seed: u32) {
  var rng = random.new(seed), scene = Scene.new()
  case = random_case(edit rng).at_first_speeds()
  stopped = case.switch_some(edit rng, edit scene)
  chosen = Size(rng.below(case.farm.turbines.size))
  expect scene.switch(case.site, chosen) == case.loss_with_towers(stopped, chosen)
}

test "trying a switch changes nothing" (seed: u32) {
  var rng = random.new(seed)
  case = random_case(edit rng)
  (tried, chosen) = (rng.below(case.farm.turbines.size), rng.below(case.farm.turbines.size))
  var scene = case.scene([]), fresh = case.scene([])
  _ = scene.try_switch(case.site, tried)
  expect scene.try_switch(case.site, chosen) == fresh.try_switch(case.site, chosen)
  expect scene.switch(case.site, chosen) == fresh.switch(case.site, chosen)
}

test "a scene that's used again keeps nothing from before" (seed: u32) {
  var rng = random.new(seed), scene = random_case(edit rng).scene([0])
  case = random_case(edit rng)
  case.load(edit scene)
  var fresh = case.scene([])
  for turbine in 0..case.farm.turbines.size {
    expect scene.switch(case.site, turbine) == fresh.switch(case.site, turbine)
    expect scene.powers() == fresh.powers()
  }
}

test "a stop reaches the end of a line of more than 512" {
  set_time_limit(120s)
  var farm = farm_at(List.filled_by(552, at => (800.0 * F64(at), 60.0 * F64(at))))
  farm.expansion = 0.0
  case = Case.of(farm, [Wind { direction: 270.0, speed: 4.1, hours: 1.0 }])

  // Each one's wake stalls the next, so stopping the first changes which half of them run.
  for turbine, power in case.scene([0]).powers() { expect (power > 0.0) == (turbine % 2 == 1) }
}

test "upwind of many farms, an estimate is within 0.02 kW, also at a table's first speed" (
  seed: u32,
) {
  var rng = random.new(seed), farm = random_cluster(edit rng, 7, 24)
  farm.expansion = [0.04, 0.075, 0.3][rng.below(3)]

  // A lane in which turbines stand still makes most wakes strong, so only some cases have one.
  winds =
    random_winds_from(edit rng, 266.0).map(wind => Wind { ..wind, speed: 8.0 + wind.speed / 4.0 })
  var case = Case.of(farm, winds)
  if rng.chance(0.3) { case = case.at_first_speeds() }

  // Other stops are made after the first estimate, so the wakes' strengths are out of date.
  var scene = case.scene([])
  _ = scene.estimate_switch(case.site, 0)
  for _ in 0..rng.below(30) { _ = scene.switch(case.site, Size(rng.below(72))) }

  for chosen in 0..24 {
    (estimate, lost) =
      (scene.estimate_switch(case.site, chosen), scene.try_switch(case.site, chosen))
    for k in 0..lanes { expect estimate[k].is_near(lost[k], 0.02) }
  }
}

test "a wake that was faint beside others counts in an estimate once those have stopped" {
  var farm = fading_line(400.0)
  farm.turbines[5].x = -200_000.0

  // The far one shades enough others for its strong wakes to be picked out.
  for at in 1..=few_wakes {
    farm.turbines.push(Turbine { ..farm.turbines[0], y: 100.0 * F64(at) })
  }

  case = Case.of(farm, [Wind { direction: 270.0, speed: 4.0, hours: 1.0 }])
  var scene = case.scene([])
  _ = scene.estimate_switch(case.site, 5)
  for turbine in 1..5 { _ = scene.switch(case.site, turbine) }
  expect scene.estimate_switch(case.site, 5) == scene.switch(case.site, 5)
  expect scene.powers()[0] == 200.0
}
