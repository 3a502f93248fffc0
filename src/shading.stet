// Who shades whom. Wakes add up as squares, so in each wind a turbine's loss is shared out by those
// squares.
//
// A large farm has millions of pairs, and only a few are listed. So each turbine's loss is shared
// out only among its neighbors, and the rest is added up by the direction that it comes from. If
// that could hide a pair that should be listed, it's all done again with more neighbors.
import parallel
import ./blame { Blame, Watch }
import ./fan { Fan }
import ./farm { Farm }
import ./site { Site }
import ./sweep { Sweep }
import ./wind { Wind, sort_into_fans }
import ./workers

// `lost` is the kWh that the source takes from the target. It's negative if the wake shelters the
// target from a storm.
pub data Pair { source: Size, target: Size, lost: F32 }

// How far a turbine's neighbors are at first, in radii of the largest rotor.
const first_reach = 30.0
const reach_growth = 4.0

const sectors = 36

// It's far more than any rounding.
const margin: F32 = 1.01

// The neighbors of turbine t are those within `reaches[t]`. They're in `sources`, in order, from
// `starts[t]` up to `starts[t + 1]`, and a place there stands for that pair.
type Neighbors { reaches: List<F64>, starts: List<Size>, sources: List<u32> }

// `taken` has the kWh for each pair of neighbors. For each sector and turbine, `unexplained` has
// the most that another turbine in that direction could have taken or given.
type Tally { taken: List<F32>, unexplained: List<List<F32>> }

// What a fan adds to a tally. `unexplained` has a number for each turbine.
type Found { pairs: List<Size>, taken: List<F32>, unexplained: List<F32>, first: F64, last: F64 }

// Returns the `top` pairs with the largest effect, largest first.
pub fn largest_pairs(farm: Farm, take winds: List<Wind>, top: Size) -> List<Pair> {
  if top == 0 { return [] }

  site = Site.new(farm)
  bounds = sort_into_fans(edit winds, site.widest_fan)
  var reaches = List.filled(site.rotors.size, first_reach * site.largest_radius)
  loop {
    neighbors = Neighbors.within(site, reaches)
    tally = Tally.of(site, neighbors, winds, bounds)
    pairs = tally.largest(neighbors, top)
    least = if pairs.size == top { pairs[top - 1].lost.abs() } else { 0.0 }

    var is_sure = true
    for turbine, edit reach in reaches {
      could_hide = tally.unexplained.any(sector => margin * sector[turbine] > least)
      if could_hide and reach <= 3.0 * site.extent {
        reach *= reach_growth
        is_sure = false
      }
    }

    if is_sure { return pairs }
  }
}

fn Neighbors.within(site: Site, reaches: [F64]) -> Neighbors {
  var west_first = List.filled_by(site.rotors.size, index => {
    (site.rotors[index].x, site.rotors[index].y, u32(index))
  })

  west_first.sort_by(place => place.0)
  found = parallel.filled_by(site.rotors.size, target => {
    (rotor, reach) = (site.rotors[target], reaches[target])
    var near = List<u32>()
    for (x, y, source) in west_first[
      west_first.partition_point(place => place.0 < rotor.x - reach)..
    ] {
      if x > rotor.x + reach { break }
      if (x - rotor.x).powi(2) + (y - rotor.y).powi(2) <= reach * reach { near.push(source) }
    }

    near.sort()
    near
  })

  var neighbors = Neighbors { reaches, starts: [0], sources: [] }
  neighbors.sources.reserve(found.sum(near => near.size))
  for near in take found {
    neighbors.sources.extend(near)
    neighbors.starts.push(neighbors.sources.size)
  }

  neighbors
}

fn Neighbors.find_pair(self, source: u32, target: Size) -> Size? {
  near = @sources[@starts[target]..@starts[target + 1]]
  at = near.partition_point(each => each < source)
  if near.get(at) == source { @starts[target] + at } else { none }
}

fn Tally.of(site: Site, neighbors: Neighbors, winds: [Wind], bounds: [Size]) -> Tally {
  var listed = site.for_each_block(0.0)
  for turbine, rotor in site.rotors {
    listed[rotor.block] = max(listed[rotor.block], neighbors.reaches[turbine])
  }

  // A turbine that's no neighbor can only shade from this near to straight upwind.
  slack = (site.expansion.atan() + (2.0 / first_reach).asin()).to_degrees()
  workers.fold(
    bounds.size - 1,
    Sweep.new(),
    Tally {
      taken: List.filled(neighbors.sources.size, F32(0)),
      unexplained: List.filled(sectors, List.filled(site.rotors.size, F32(0))),
    },
    (edit sweep, fan) => in_one_fan(
      site,
      neighbors,
      listed,
      winds[bounds[fan]..bounds[fan + 1]],
      edit sweep,
    ),
    (edit tally, _, found) => tally.add(found, slack),
  )
}

fn in_one_fan(
  site: Site,
  neighbors: Neighbors,
  listed: [F64],
  winds: [Wind],
  edit sweep: Sweep,
) -> Found {
  fan = Fan.around(site, winds, listed)
  var watch = Watch { starts: [0], wakes: [] }, pairs = List<Size>()
  for slot, target in fan.turbines {
    (spot, reach) = (fan.spots[slot], F64(margin) * neighbors.reaches[target])
    for wake in fan.starts[slot]..fan.starts[slot + 1] {
      source = fan.sources[wake]
      if spot.along - fan.spots[source].along > reach { continue }
      if neighbors.find_pair(fan.turbines[source], target) is some(pair) {
        watch.wakes.push(wake)
        pairs.push(pair)
      }
    }

    watch.starts.push(u32(pairs.size))
  }

  blame = sweep.losses(site, fan, winds, Blame.new(watch)).blame else panic("it was passed in")
  var unexplained = List.filled(fan.turbines.size, F32(0))
  for slot, turbine in fan.turbines { unexplained[turbine] = blame.unexplained[slot] }
  (first, last) = (winds[0].direction, winds[winds.size - 1].direction)
  Found { pairs, taken: blame.taken, unexplained, first, last }
}

fn Tally.add(edit self, found: Found, slack: F64) {
  for at, pair in found.pairs { @taken[pair] += found.taken[at] }
  for sector in sector_of(found.first - slack)..=sector_of(found.last + slack) {
    for turbine, edit energy in @unexplained[sector.floor_mod(sectors)] {
      energy += found.unexplained[turbine]
    }
  }
}

fn sector_of(direction: F64) -> Int {
  (direction / 360.0 * F64(sectors)).floor().to_int() else panic("a direction is finite")
}

fn Tally.largest(self, neighbors: Neighbors, top: Size) -> List<Pair> {
  var kept = Heap<Pair>()
  for target in 0..neighbors.reaches.size {
    for at in neighbors.starts[target]..neighbors.starts[target + 1] {
      if @taken[at] == 0.0 { continue }
      pair = Pair { source: neighbors.sources[at], target, lost: @taken[at] }
      if kept.size < top {
        kept.push(pair, is_listed_later)
      } else if kept.peek() is some(last) and is_listed_later(last, pair) {
        kept.replace_first(pair, is_listed_later)
      }
    }
  }

  kept.into_list().sorted_by(pair => pair.sort_key())
}

fn Pair.sort_key(self) -> (F32, Size, Size) { (-@lost.abs(), @source, @target) }

fn is_listed_later(a: Pair, b: Pair) -> Bool { a.sort_key() > b.sort_key() }
