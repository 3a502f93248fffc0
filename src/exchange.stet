// Improves a plan by what its stops cost together. Stopping a turbine lets those behind it make
// more, but only if they aren't stopped too, and costs that are taken one at a time miss that.
import ./plan { CostedPlan, Plan }
import ./prices { Prices, reprice }
import ./shift { Shift }
import ./site { Site }

// In kWh. A smaller saving is only rounding.
const least_saving = 0.01

// A job goes to another shift. It either takes a free crew, or trades places with a partner.
type Exchange { job: Size, from: Size, to: Size, partner: Size?, saving: F64 }

// Makes exchanges until none saves anything. `solo` has what each job costs by itself, by shift and
// then by job.
pub fn improve(take plan: Plan, site: Site, shifts: [Shift], solo: [List<F64>]) -> CostedPlan {
  claim result.plan.turbines == old plan.turbines and result.plan.crews == old plan.crews

  var prices = reprice(site, shifts, plan, solo, solo.map(own => Prices.empty(own)))
  loop {
    // A shift's prices only hold until it changes, so it gets one exchange in each round.
    var next = plan, stale = List<Size>()
    for exchange in worthwhile_exchanges(plan, prices) {
      if stale.has(exchange.from) or stale.has(exchange.to) { continue }
      match exchange.partner {
        some(partner) => next.swap_jobs(exchange.job, partner)
        // allow(slow-guard): a round has few moves, and pricing each costs far more.
        none => next.move_job(exchange.job, exchange.to)
      }

      stale.extend([exchange.from, exchange.to])
    }

    // A saving may turn out to have been rounding. Only a round that lowers the total is kept, so
    // no plan comes up twice.
    costs = prices.map(own => own.cost())
    prices = reprice(site, shifts, next, solo, prices)
    if prices.sum(own => own.cost().energy) >= costs.sum(cost => cost.energy) {
      return CostedPlan.new(plan, costs)
    }

    plan = next
  }
}

// Returns the exchanges that save something, best first.
fn worthwhile_exchanges(plan: Plan, prices: [Prices]) -> List<Exchange> {
  var places = List.filled(plan.shift_of.size, Size(0)), exchanges = List<Exchange>()
  for own in prices {
    for place, job in own.inside { places[job] = place }
  }

  for to in 0..prices.size {
    partners = partners_in(plan, to)
    for job, from in plan.shift_of {
      if from == to { continue }
      for partner in partners {
        saving = -prices[from].rise(places[job], partner)
          - prices[to].rise(partner.map(other => places[other]), job)
        if saving > least_saving { exchanges.push(Exchange { job, from, to, partner, saving }) }
      }
    }
  }

  exchanges.sorted_by(exchange => -exchange.saving)
}

// Returns the jobs that a newcomer to the shift could replace, and a none if it has a free crew.
fn partners_in(plan: Plan, shift: Size) -> List<Size?> {
  var partners: List<Size?> = plan.jobs_in(shift).map(job => some(job))
  if plan.has_free_crew(shift) { partners.push(none) }
  partners
}
