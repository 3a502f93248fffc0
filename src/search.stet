// Improves a plan by what its stops cost together. Stopping a turbine lets those behind it make
// more, but only if they aren't stopped too, and costs that are taken one at a time miss that.
//
// The search has these stages:
// 1. It makes moves and swaps until none saves anything (exchange.stet).
// 2. It shakes the plan up many times, and keeps what turns out cheaper (shake.stet).
// 3. It brings jobs forward to shifts that cost the same (ties.stet).
//
// In a cluster, pricing a plan is too slow for the second. So the first two are rehearsed among the
// turbines near the jobs (vicinity.stet), and the whole farm then has the last word, in the first
// and the third.
import ./exchange { make_exchanges }
import ./farm { Farm }
import ./plan { CostedPlan, Plan }
import ./priced_plan { PricedPlan }
import ./prices { Pricer }
import ./shake { shake_up }
import ./shift { solo_costs }
import ./site { Site }
import ./ties { settle_ties }
import ./vicinity

// Returns a plan that no exchange improves, and in which no job waits for a shift that's no
// cheaper. The pricer is the whole farm's.
pub fn improve(draft: Plan, farm: Farm, pricer: Pricer) -> CostedPlan {
  claim result.plan.is_like(draft)

  var best = match vicinity.around(farm, draft.turbines) {
    none => explored(draft, pricer)
    some(near) => exchanged(rehearsed(draft, Site.new(near), pricer), pricer)
  }

  settle_ties(edit best)
  best.costed()
}

// Runs the first stage.
fn exchanged(plan: Plan, pricer: Pricer) -> PricedPlan {
  claim result.plan.is_like(plan)

  var priced = PricedPlan.new(plan, pricer)
  _ = make_exchanges(edit priced)
  priced
}

// Runs the first two stages.
fn explored(plan: Plan, pricer: Pricer) -> PricedPlan {
  claim result.plan.is_like(plan)

  var priced = exchanged(plan, pricer)
  shake_up(edit priced)
  priced
}

// Explores in a vicinity, whose first turbines are the jobs'.
fn rehearsed(plan: Plan, near: Site, whole: Pricer) -> Plan {
  claim result.is_like(plan)

  turbines = List.filled_by(plan.turbines.size, job => Size(job))
  solo = solo_costs(near, whole.shifts, turbines)
  best = explored(plan.for_turbines(turbines), whole.for_part(near, solo))
  best.plan.for_turbines(plan.turbines)
}
