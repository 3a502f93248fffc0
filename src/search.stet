// Finds a cheap plan for more jobs than exact.stet can take. The search has these stages:
// 1. It drafts the plan that would be cheapest if stops didn't affect each other (assignment.stet).
//    They do, since those behind a stop only make more if they aren't stopped too.
// 2. It makes moves and swaps, by what the stops cost together, until none saves (exchange.stet).
// 3. It shakes the plan up many times, and keeps what turns out cheaper (shake.stet).
// 4. It brings jobs forward to shifts that cost the same (ties.stet).
//
// In a cluster, pricing a plan is too slow for shaking. So stages 2 and 3 are rehearsed among the
// turbines near the jobs (vicinity.stet), and the whole farm has the last word, in stages 2 and 4.
import ./assignment { cheapest_assignment }
import ./exchange { make_exchanges }
import ./farm { Farm }
import ./plan { CostedPlan, Plan }
import ./priced_plan { PricedPlan }
import ./prices { Pricer }
import ./shake { shake_up }
import ./shift { solo_costs }
import ./site { Site }
import ./ties { settle_ties }
import ./vicinity
import ./workload { Workload }

// There has to be room for all the jobs.
pub fn find_plan(farm: Farm, workload: Workload) -> CostedPlan {
  claim workload.is_planned_by(result.plan)

  site = Site.new(farm)
  solo = solo_costs(site, workload.shifts, workload.turbines)
  improve(drafted(workload, solo), farm, Pricer.new(site, workload.shifts, solo))
}

// Runs stage 1. `solo` has what each job costs by itself, by shift and then by job.
fn drafted(workload: Workload, solo: [List<F64>]) -> Plan {
  proposal = cheapest_assignment(workload.turbines.size, workload.crews(), workload.allowed, solo)
  workload.checked_plan(proposal) else panic("a full flow gives each job one crew")
}

// Runs stages 2 to 4. The pricer is the whole farm's.
fn improve(draft: Plan, farm: Farm, pricer: Pricer) -> CostedPlan {
  claim result.plan.is_like(draft)

  var best = match vicinity.around(farm, draft.turbines) {
    none => explored(draft, pricer)
    some(near) => exchanged(rehearsed(draft, Site.new(near), pricer), pricer)
  }

  settle_ties(edit best)
  best.costed()
}

// Runs stage 2.
fn exchanged(plan: Plan, pricer: Pricer) -> PricedPlan {
  claim result.plan.is_like(plan)

  var priced = PricedPlan.new(plan, pricer)
  _ = make_exchanges(edit priced)
  priced
}

// Runs stages 2 and 3.
fn explored(plan: Plan, pricer: Pricer) -> PricedPlan {
  claim result.plan.is_like(plan)

  var priced = exchanged(plan, pricer)
  shake_up(edit priced)
  priced
}

// Explores in a vicinity, whose first turbines are the jobs'.
fn rehearsed(plan: Plan, near: Site, whole: Pricer) -> Plan {
  claim result.is_like(plan)

  turbines = List.filled_by(plan.turbines.size, job => Size(job))
  solo = solo_costs(near, whole.shifts, turbines)
  best = explored(plan.for_turbines(turbines), whole.for_part(near, solo))
  best.plan.for_turbines(plan.turbines)
}
