// Gives each job a shift, as a flow of one unit through each job, and at most its crews through
// each shift. A job may only go where it's `allowed[shift][job]`.
import graph

// The flow solver takes whole numbers, so the range of the costs is cut into this many steps.
const cost_steps = 1e9

// Its nodes are the jobs, the shifts, the source and the sink. Its edges begin with one from each
// job to each shift, by shift and then by job.
type Routes { network: graph.Network, source: Size, sink: Size, capacities: List<u32> }

fn Routes.new(jobs: Size, crews: [Size], allowed: [List<Bool>]) -> Routes {
  (source, sink) = (jobs + crews.size, jobs + crews.size + 1)
  var edges = List<(Int, Int)>(), capacities = List<u32>()
  for shift in 0..crews.size {
    for job in 0..jobs {
      edges.push((job, jobs + shift))
      capacities.push(u32(Int(allowed[shift][job])))
    }
  }

  for job in 0..jobs { edges.push((source, job)) }

  capacities.grow_to(edges.size, 1)
  for shift, available in crews {
    edges.push((jobs + shift, sink))
    capacities.push(u32(min(available, jobs)))
  }

  network = graph.Network.from_edges(sink + 1, edges) else panic("every edge joins two nodes")
  Routes { network, source, sink, capacities }
}

// At least `excess` jobs have to be dropped. Dropping a job lowers that just if it `is_crowded`.
pub data Shortage { excess: Size, is_crowded: List<Bool> }

// Returns none if there's room for all the jobs.
pub fn find_shortage(jobs: Size, crews: [Size], allowed: [List<Bool>]) -> Shortage? {
  // The source still reaches the jobs that the largest flow leaves out, and all whose place one of
  // them could take, directly or by moving others. Together they fill every shift that they may
  // use.
  routes = Routes.new(jobs, crews, allowed)
  flow = routes.network.max_flow(routes.source, routes.sink, routes.capacities)
  is_crowded = flow.is_source_side[..jobs]
  excess = is_crowded.count(crowded => crowded) - room_for(is_crowded, crews, allowed)
  if excess > 0 { Shortage { excess: Size(excess), is_crowded } } else { none }
}

// Returns the crews of all the shifts that any of the chosen jobs is allowed in.
fn room_for(is_chosen: [Bool], crews: [Size], allowed: [List<Bool>]) -> i128 {
  var room = i128(0)
  for shift, available in crews {
    if has_any(allowed[shift], is_chosen) { room += available }
  }

  room
}

fn has_any(is_allowed: [Bool], is_chosen: [Bool]) -> Bool {
  for job, chosen in is_chosen {
    if chosen and is_allowed[job] { return true }
  }

  false
}

// Returns each job's shift in the assignment with the lowest sum of `costs[shift][job]`. There has
// to be room for them all.
pub fn cheapest_assignment(
  jobs: Size,
  crews: [Size],
  allowed: [List<Bool>],
  costs: [List<F64>],
) -> List<Size> {
  routes = Routes.new(jobs, crews, allowed)
  var edge_costs = whole_costs(costs.flat_map(row => row))
  edge_costs.grow_to(routes.capacities.size, 0)
  flow =
    routes.network.min_cost_flow(routes.source, routes.sink, routes.capacities, edge_costs, jobs)

  var shift_of = List<Size>()
  for job in 0..jobs {
    for shift in 0..crews.size {
      if flow.edge_flows[shift * jobs + job] > 0 { shift_of.push(shift) }
    }
  }

  shift_of
}

// Every plan has the same number of jobs, so moving all the costs up or down favors none of them.
fn whole_costs(costs: [F64]) -> List<u32> {
  (some(lowest), some(highest)) =
    (costs.min_by(cost => cost), costs.max_by(cost => cost)) else return []
  costs.map(cost => {
    share = if highest > lowest { (cost - lowest) / (highest - lowest) } else { 0.0 }
    u32((share * cost_steps).round().to_int() else panic("costs are finite"))
  })
}
