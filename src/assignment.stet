// Gives each job a shift, as a flow of one unit through each job, and at most its crews through
// each shift. A job may only go where it's `allowed[shift][job]`.
import graph
import ./plan { has_no_limits, is_allowed, is_workable }

// The flow solver takes whole numbers, so the range of the costs is cut into this many steps.
const cost_steps = 1e9

// Its nodes are the jobs, the shifts, the source and the sink. Its edges begin with one from each
// job to each shift, by shift and then by job.
type Routes { network: graph.Network, source: Size, sink: Size, capacities: List<u32> }

fn Routes.new(jobs: Size, crews: [Size], allowed: [List<Bool>]) -> Routes {
  (source, sink) = (jobs + crews.size, jobs + crews.size + 1)
  var edges = List<(Int, Int)>(), capacities = List<u32>()
  for shift in 0..crews.size {
    for job in 0..jobs {
      edges.push((job, jobs + shift))
      capacities.push(u32(Int(allowed[shift][job])))
    }
  }

  for job in 0..jobs { edges.push((source, job)) }

  capacities.grow_to(edges.size, 1)
  for shift, available in crews {
    edges.push((jobs + shift, sink))
    capacities.push(u32(min(available, jobs)))
  }

  network = graph.Network.from_edges(sink + 1, edges) else panic("every edge joins two nodes")
  Routes { network, source, sink, capacities }
}

// At least `excess` jobs have to be dropped. Dropping a job lowers that just if it `is_crowded`.
pub data Shortage { excess: Size, is_crowded: List<Bool> }

// Returns none if there's room for all the jobs.
pub fn find_shortage(jobs: Size, crews: [Size], allowed: [List<Bool>]) -> Shortage? {
  // Whatever the flow solver does, a shortage is real.
  claim if result is not none {
    every shift_of: List<Size> { not is_workable(shift_of, jobs, crews, allowed) }
  }

  claim if result is not none and has_no_limits(allowed) { jobs > crews.sum() }

  is_crowded = most_crowded(jobs, crews, allowed)
  excess = is_crowded.count(crowded => crowded) - room_for(is_crowded, crews, allowed)
  prove every shift_of: List<Size> {
    if is_workable(shift_of, jobs, crews, allowed) { excess <= 0 }
  } by {
    chosen_jobs_fit(shift_of, is_crowded, crews, allowed)
  }

  if excess > 0 { Shortage { excess: Size(excess), is_crowded } } else { none }
}

// If there's a shortage, returns which jobs are in it. They fill every shift that they may use.
fn most_crowded(jobs: Size, crews: [Size], allowed: [List<Bool>]) -> List<Bool> {
  // With no limits, it's all of them. The claims check this test against `has_no_limits`.
  if not allowed.any(row => row.has(false)) { return List.filled(jobs, true) }

  // The source still reaches the jobs that the largest flow leaves out, and all whose place one of
  // them could take, directly or by moving others.
  routes = Routes.new(jobs, crews, allowed)
  copy routes.network.max_flow(routes.source, routes.sink, routes.capacities).is_source_side[..jobs]
}

// Returns the crews of all the shifts that any of the chosen jobs is allowed in.
fn room_for(is_chosen: [Bool], crews: [Size], allowed: [List<Bool>]) -> i128 {
  claim result == room(is_chosen, crews, allowed, crews.size)

  claim if is_chosen.has(true) and has_no_limits(allowed) { result == crews.sum() }

  var total = i128(0)
  for shift, available in crews {
    if has_any(allowed[shift], is_chosen) { total += available }
  }

  total
}

fn has_any(is_let_in: [Bool], is_chosen: [Bool]) -> Bool {
  for job, chosen in is_chosen {
    if chosen and is_let_in[job] { return true }
  }

  false
}

// Returns each job's shift in the assignment with the lowest sum of `costs[shift][job]`. There has
// to be room for them all.
pub fn cheapest_assignment(
  jobs: Size,
  crews: [Size],
  allowed: [List<Bool>],
  costs: [List<F64>],
) -> List<Size> {
  routes = Routes.new(jobs, crews, allowed)
  var edge_costs = whole_costs(costs.flat_map(row => row))
  edge_costs.grow_to(routes.capacities.size, 0)
  flow =
    routes.network.min_cost_flow(routes.source, routes.sink, routes.capacities, edge_costs, jobs)

  var shift_of = List<Size>()
  for job in 0..jobs {
    for shift in 0..crews.size {
      if flow.edge_flows[shift * jobs + job] > 0 { shift_of.push(shift) }
    }
  }

  shift_of
}

// Every plan has the same number of jobs, so moving all the costs up or down favors none of them.
fn whole_costs(costs: [F64]) -> List<u32> {
  (some(lowest), some(highest)) =
    (costs.min_by(cost => cost), costs.max_by(cost => cost)) else return []
  costs.map(cost => {
    share = if highest > lowest { (cost - lowest) / (highest - lowest) } else { 0.0 }
    u32((share * cost_steps).round().to_int() else panic("costs are finite"))
  })
}

spec fn is_usable(is_chosen: [Bool], allowed: [List<Bool>], shift: Int) -> Bool {
  any job, chosen in is_chosen { chosen and is_allowed(allowed, shift, job) }
}

// The crews that the chosen jobs may use, in the shifts before `end`.
spec fn room(is_chosen: [Bool], crews: [Size], allowed: [List<Bool>], end: Int) -> Int {
  if end <= 0 or end > crews.size { return 0 }
  room(is_chosen, crews, allowed, end - 1)
    + if is_usable(is_chosen, allowed, end - 1) { crews[end - 1] } else { 0 }
}

// In any plan, some chosen jobs are no more than the crews that they may use.
proof fn chosen_jobs_fit(
  shift_of: [Size],
  is_chosen: [Bool],
  crews: [Size],
  allowed: [List<Bool>],
) {
  require is_workable(shift_of, is_chosen.size, crews, allowed)
  claim is_chosen.count(chosen => chosen) <= room(is_chosen, crews, allowed, crews.size)

  // Each chosen job is in a shift that they may use.
  prove every end in 0..=is_chosen.size {
    is_chosen[..end].count(chosen => chosen)
      <= shift_of[..end].count(shift => shift < crews.size and is_usable(is_chosen, allowed, shift))
  }

  // Those shifts have no more jobs than crews.
  prove every end in 0..=crews.size {
    shift_of.count(shift => shift < end and is_usable(is_chosen, allowed, shift))
      <= room(is_chosen, crews, allowed, end)
  }
}
