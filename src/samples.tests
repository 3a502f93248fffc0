// Inputs that several modules' tests share.
import random
import ./curve { Curve, Point }
import ./farm { Farm, Turbine }
import ./input { read_curves }
import ./sample_files { example_curves }
import ./shift { Shift }
import ./wind { Wind, spread }
import ./workload { Workload }

pub fn curve_of(rows: [(F64, F64, F64)]) -> Curve {
  var built = Curve.new()
  for (speed, power, thrust) in rows {
    built.add(Point { speed, power, thrust }) catch _ { panic("a sample's speeds rise") }
  }

  built
}

// Power is 200 kW for each m/s above 3, up to 2,000 kW. A thrust of 0.75 halves the wind.
pub fn small_model() -> Curve {
  curve_of([(4.0, 200.0, 0.75), (13.0, 2000.0, 0.75), (25.0, 2000.0, 0.05)])
}

// Like some real tables, it has a thrust coefficient above 1 in light wind.
pub fn large_model() -> Curve {
  curve_of([
    (3.0, 40.0, 1.13),
    (5.0, 400.0, 0.9),
    (8.0, 1770.0, 0.8),
    (11.4, 5000.0, 0.7),
    (15.0, 5000.0, 0.25),
    (25.0, 5000.0, 0.06),
    (30.0, 2000.0, 0.03),
  ])
}

// A table of any shape, on a grid or off it. Its power may stay flat more than once, also at 0, and
// may dip, and its thrust may be high in any wind. It's no steeper than the large model.
pub fn random_model(edit rng: random.Rng, first_speed: F64) -> Curve {
  (is_on_grid, flatness, most_thrust) = (rng.chance(0.5), rng.float(), 1.2 * rng.float())
  var rows = List<(F64, F64, F64)>(), speed = first_speed, power = 200.0 * F64(rng.below(3))
  for _ in 0..rng.between(2, 16) {
    rows.push((speed, power, if rng.chance(0.1) { 0.95 } else { most_thrust * rng.float() }))
    step = 0.5 * F64(rng.between(1, 8)) + (if is_on_grid { 0.0 } else { 0.4 * rng.float() })
    speed += step
    if not rng.chance(flatness) {
      power = (power + (step * (900.0 * rng.float() - 300.0)).round()).clamp(0.0, 5000.0)
    }
  }

  curve_of(rows)
}

// The same turbines, with one to three random tables among them.
pub fn with_random_models(edit rng: random.Rng, take farm: Farm) -> Farm {
  farm.curves = List.filled_by(rng.between(1, 3), _ => {
    first_speed = 0.5 * F64(rng.below(10))
    random_model(edit rng, first_speed)
  })

  for edit turbine in farm.turbines { turbine.model = rng.below(farm.curves.size) }
  farm
}

// Small turbines at these places. 800 m behind one, its wake is twice as wide, and so slows the
// wind by an eighth.
pub fn farm_at(places: [(F64, F64)]) -> Farm {
  var turbines = List<Turbine>()
  for index, (x, y) in places {
    turbines.push(Turbine { name: "T{index}", x, y, hub_height: 70.0, diameter: 80.0, model: 0 })
  }

  Farm { turbines, curves: [small_model()], expansion: 0.05 }
}

// A crowded, uneven grid of both models, in no order and far from the map's origin.
pub fn random_farm(edit rng: random.Rng, count: Size) -> Farm {
  columns = rng.between(1, 8)
  var turbines = List<Turbine>()
  for index in 0..count {
    model = rng.below(2)
    turbines.push(Turbine {
      name: "T{index}",
      x: 423_000.0 + 300.0 * F64(index % columns) + 150.0 * rng.float(),
      y: 6_150_000.0 + 300.0 * F64(index / columns) + 150.0 * rng.float(),
      hub_height: 70.0 + 50.0 * rng.float(),
      diameter: if model == 0 { 80.0 } else { 126.0 },
      model,
    })
  }

  rng.shuffle(edit turbines)
  expansion = [0.0, 0.04, 0.075, 0.3][rng.below(4)]
  Farm { turbines, curves: [small_model(), large_model()], expansion }
}

// Farms of `count` turbines each, strung out from west to east with a few kilometers to a hundred
// between them, so that in a wind from near either they stand in each other's wakes.
pub fn random_cluster(edit rng: random.Rng, farms: Size, count: Size) -> Farm {
  var cluster = Farm { ..farm_at([]), curves: [small_model(), large_model()] }, east = 0.0
  for _ in 0..farms {
    farm = random_farm(edit rng, count)
    (stretch, north) = (1.0 + 2.0 * rng.float(), 3000.0 * rng.float())
    for turbine in farm.turbines {
      cluster.turbines.push(Turbine {
        ..turbine,
        x: east + stretch * (turbine.x - 423_000.0),
        y: north + stretch * (turbine.y - 6_150_000.0),
      })
    }

    cluster.expansion = farm.expansion
    east += 8000.0 + 100_000.0 * rng.float().powi(3)
  }

  cluster
}

// Long, thin farms that lie at any angle and on every side of each other, with wakes of any width.
// As the wind turns, one that's off to the side can go from upwind to downwind.
pub fn random_sea(edit rng: random.Rng, farms: Size) -> Farm {
  var sea = Farm { ..farm_at([]), curves: [small_model(), large_model()] }
  sea.expansion = [0.02, 0.075, 0.3, 1.0][rng.below(4)]
  for farm in 0..farms {
    (angle, spacing) = (6.3 * rng.float(), 150.0 + 450.0 * rng.float())
    (east, north) = (12_000.0 * F64(farm % 2), 12_000.0 * F64(farm / 2))
    for at in -9..9 {
      model = rng.below(2)
      sea.turbines.push(Turbine {
        name: "T{sea.turbines.size}",
        x: east + spacing * F64(at) * angle.cos(),
        y: north + spacing * F64(at) * angle.sin(),
        hub_height: 70.0 + 50.0 * rng.float(),
        diameter: if model == 0 { 80.0 } else { 126.0 },
        model,
      })
    }
  }

  sea
}

// The same farm, with a bare tower for each of these turbines. It has no power or thrust, but
// leaves the site as it was, so that all else rounds in the same way.
pub fn with_bare_towers(take farm: Farm, turbines: [Size]) -> Farm {
  for turbine in turbines { farm.turbines[turbine].model = farm.curves.size }
  farm.curves.push(curve_of([(4.0, 0.0, 0.0), (25.0, 0.0, 0.0)]))
  farm
}

// In a west wind of 4 m/s, turbine 0 runs only if no wake at all reaches it. The five others run
// from 3 m/s, and each one's wake on it is about a 50th of the one before, if `nearest` is
// about 400.
pub fn fading_line(nearest: F64) -> Farm {
  var farm = farm_at([0.0, nearest, 2400.0, 7700.0, 21_800.0, 59_000.0].map(x => (-x, 0.0)))
  farm.curves.push(curve_of([(3.0, 100.0, 0.8), (13.0, 2100.0, 0.8)]))
  for edit turbine in farm.turbines[1..] { turbine.model = 1 }
  farm
}

// Three rows from west to east, in which a wake keeps its width and takes a half, a quarter or a
// 16th of the wind. In a west wind the squares of those add up exactly, in any order.
pub fn unrounded_farm(edit rng: random.Rng, count: Size) -> Farm {
  var farm = farm_at(List.filled_by(count, at => (500.0 * F64(at), 500.0 * F64(rng.below(3)))))
  farm.expansion = 0.0
  farm.curves = [3.0 / 4.0, 7.0 / 16.0, 31.0 / 256.0].map(thrust => {
    curve_of([(4.0, 200.0, thrust), (20.0, 3400.0, thrust)])
  })

  for edit turbine in farm.turbines {
    (turbine.model, turbine.diameter) = (rng.below(3), [64.0, 128.0][rng.below(2)])
  }

  rng.shuffle(edit farm.turbines)
  farm
}

pub const three_winds = [
  Wind { direction: 270.0, speed: 8.0, hours: 30.0 },
  Wind { direction: 90.0, speed: 8.0, hours: 10.0 },
  Wind { direction: 0.0, speed: 8.0, hours: 60.0 },
]

// There are only two directions, so that one often has more speeds than a row can hold.
pub fn random_winds(edit rng: random.Rng, count: Size) -> List<Wind> {
  directions = [360.0 * rng.float(), 360.0 * rng.float()]
  var winds = List<Wind>()
  for _ in 0..count {
    direction = directions[rng.below(2)]
    winds.push(Wind { direction, speed: 32.0 * rng.float(), hours: 8.0 * rng.float() })
  }

  winds
}

// Winds along a cluster, from directions that are close enough to share fans.
pub fn winds_along(edit rng: random.Rng, count: Size) -> List<Wind> {
  middle = [90.0, 270.0][rng.below(2)]
  var winds = random_winds(edit rng, count)
  for edit wind in winds { wind.direction = middle + 1.7 * F64(rng.between(-4, 4)) }
  winds
}

pub fn steady(direction: F64, speed: F64, crews: Size) -> Shift {
  Shift { name: "day", crews, winds: [Wind { direction, speed, hours: 10.0 }] }
}

pub fn random_shifts(edit rng: random.Rng, roster: [Size]) -> List<Shift> {
  var shifts = List<Shift>()
  for crews in roster {
    shifts.push(Shift { name: "day", crews, winds: random_winds(edit rng, 2) })
  }

  shifts
}

// Lets every job into every shift.
pub fn any_time(shifts: Size, jobs: Size) -> List<List<Bool>> {
  List.filled(shifts, List.filled(jobs, true))
}

pub fn without_limits(shifts: [Shift], turbines: [Size]) -> Workload {
  Workload { shifts, turbines, allowed: any_time(shifts.size, turbines.size) }
}

// Keeps a few of the jobs out of each shift, or most of them.
pub fn some_times(edit rng: random.Rng, shifts: Size, jobs: Size) -> List<List<Bool>> {
  share = [0.3, 0.6, 0.9][rng.below(3)]
  List.filled_by(shifts, _ => List.filled_by(jobs, _ => rng.chance(share)))
}

// Random limits that leave room for all the jobs, if the crews are enough.
pub fn times_with_room(edit rng: random.Rng, crews: [Size], jobs: Size) -> List<List<Bool>> {
  var allowed = some_times(edit rng, crews.size, jobs), places = List<Size>()
  for shift, available in crews { places.grow_by(available, shift) }
  for job, shift in rng.sample(places, jobs) { allowed[shift][job] = true }
  allowed
}

// Returns each job's shift, in every plan that keeps the crews and the limits.
pub fn all_plans(jobs: Size, crews: [Size], allowed: [List<Bool>]) -> List<List<Size>> {
  var plans: List<List<Size>> = [[]]
  for job in 0..jobs {
    var longer = List<List<Size>>()
    for plan in plans {
      for shift, available in crews {
        if allowed[shift][job] and plan.count(each => each == shift) < available {
          longer.push(plan + [Size(shift)])
        }
      }
    }

    plans = longer
  }

  plans
}

// A plan that differs from another by one move or swap.
pub data Rival { shift_of: List<Size>, is_earlier_move: Bool = false }

// Returns every one that keeps the crews and the limits.
pub fn all_rivals(shift_of: [Size], crews: [Size], allowed: [List<Bool>]) -> List<Rival> {
  var rivals = List<Rival>()
  for job, from in shift_of {
    for to, available in crews {
      if to == from or not allowed[to][job] { continue }
      if shift_of.count(each => each == to) < available {
        var moved = copy shift_of
        moved[job] = to
        rivals.push(Rival { shift_of: moved, is_earlier_move: to < from })
      }

      for other in 0..job {
        if shift_of[other] != to or not allowed[from][other] { continue }
        var swapped = copy shift_of
        swapped.swap(job, other)
        rivals.push(Rival { shift_of: swapped })
      }
    }
  }

  rivals
}

// Four turbines in a row from west to east. Some are too far apart to matter much to each other.
pub fn random_row(edit rng: random.Rng) -> Farm {
  gaps = List.filled_by(4, _ => [500.0, 900.0, 20_000.0][rng.below(3)])
  farm_at(List.filled_by(4, at => (gaps[..at].sum(), 0.0)))
}

// Shifts of which several cost such a row just the same, by different sums. Each has one of two
// winds or its mirror image, and may have it in two spells.
pub fn tied_shifts(edit rng: random.Rng, roster: [Size]) -> List<Shift> {
  (hours, width) = (4.0 + 8.0 * rng.float(), [0.0, 3.0, 7.0][rng.below(3)])
  winds = List.filled_by(2, _ => {
    Wind { direction: 270.0 + 30.0 * rng.float().powi(2), speed: 5.0 + 12.0 * rng.float(), hours }
  })

  roster.map(crews => {
    var wind = copy winds[Int(rng.chance(0.3))]
    if rng.chance(0.5) { wind.direction = 540.0 - wind.direction }
    parts: List<F64> = if rng.chance(0.5) { [1.0] } else { [0.3, 0.7] }
    spells = parts.map(part => Wind { ..wind, hours: part * hours })
    Shift { name: "day", crews, winds: spread(spells, width) }
  })
}

// In kWh. Costs that the plain version puts this close together have to count as the same.
pub const same_cost = 0.01

// How far one turbine's energy may be from the plain version's: 0.001% of 2,000 kW, for that long.
pub fn tolerance(winds: [Wind]) -> F64 { 0.02 * winds.sum(wind => wind.hours) }

// The turbine of example/curves.csv.
pub fn example_model() -> Curve {
  curves = read_curves(example_curves) catch _ { panic("the example is valid") }
  curves.values()[0]
}
