// Chooses a shift for each turbine that's awaiting service.
import graph
import ./exact
import ./exchange
import ./farm { Farm }
import ./plan { CostedPlan, Plan }
import ./shift { Shift, solo_costs }
import ./site { Site }

pub data TooFewCrews { needed: Size, available: i128 }

// The flow solver takes whole numbers, so the range of the costs is cut into this many steps.
const cost_steps = 1e9

pub fn make_plan(farm: Farm, shifts: [Shift], turbines: [Size]) -> CostedPlan {
  // A plan is refused only if the crews can't do all the work.
  claim fails == (turbines.size > shifts.sum(shift => shift.crews))
  claim if succeeds {
    result.plan.turbines == turbines and result.plan.crews == shifts.map(shift => shift.crews)
  }

  available = shifts.sum(shift => i128(shift.crews))
  if turbines.size > available { fail TooFewCrews { needed: turbines.size, available } }

  site = Site.new(farm)
  if turbines.size <= exact.max_jobs { return exact.cheapest(site, shifts, turbines) }

  // This draft would be the best plan if stops didn't affect each other.
  (crews, solo) = (shifts.map(shift => shift.crews), solo_costs(site, shifts, turbines))
  draft = Plan.checked(turbines, crews, cheapest_assignment(turbines.size, crews, solo))
    else panic("a full flow gives each job one crew")
  exchange.improve(draft, site, shifts, solo)
}

// Returns each job's shift in the assignment with the lowest sum of `costs[shift][job]`. It's a
// flow of one unit through each job, and at most its crews through each shift.
fn cheapest_assignment(jobs: Size, crews: [Size], costs: [List<F64>]) -> List<Size> {
  (source, sink) = (jobs + crews.size, jobs + crews.size + 1)
  var edges = List<(Int, Int)>()
  for shift in 0..crews.size {
    for job in 0..jobs { edges.push((job, jobs + shift)) }
  }

  for job in 0..jobs { edges.push((source, job)) }

  var capacities = List.filled(edges.size, u32(1))
  for shift, available in crews {
    edges.push((jobs + shift, sink))
    capacities.push(u32(min(available, jobs)))
  }

  var edge_costs = whole_costs(costs.flat_map(row => row))
  edge_costs.grow_to(edges.size, 0)
  network = graph.Network.from_edges(sink + 1, edges) else panic("every edge joins two nodes")
  flow = network.min_cost_flow(source, sink, capacities, edge_costs, jobs)

  var shift_of = List<Size>()
  for job in 0..jobs {
    for shift in 0..crews.size {
      if flow.edge_flows[shift * jobs + job] > 0 { shift_of.push(shift) }
    }
  }

  shift_of
}

// Every plan has the same number of jobs, so moving all the costs up or down favors none of them.
fn whole_costs(costs: [F64]) -> List<u32> {
  (some(lowest), some(highest)) =
    (costs.min_by(cost => cost), costs.max_by(cost => cost)) else return []
  costs.map(cost => {
    share = if highest > lowest { (cost - lowest) / (highest - lowest) } else { 0.0 }
    u32((share * cost_steps).round().to_int() else panic("costs are finite"))
  })
}
