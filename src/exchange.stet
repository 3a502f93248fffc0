// Improves a plan by moving one job, or swapping two.
import ./plan { Plan }
import ./priced_plan { PricedPlan }

// In kWh. A smaller saving is only rounding.
const least_saving = 0.01

// A job goes to another shift. It either takes a free crew, or trades places with a partner.
type Exchange { job: Size, from: Size, to: Size, partner: Size?, saving: F64 }

// Makes exchanges until none saves more than `least` kWh, or the work passes a limit. Returns
// whether it made any.
pub fn make_exchanges(
  edit priced: PricedPlan,
  least: F64 = least_saving,
  most_work: F64 = F64.infinity(),
) -> Bool {
  claim priced.plan.is_like(old priced.plan)

  var has_saved = false
  while priced.work <= most_work {
    // A shift's prices only hold until it changes, so it gets one exchange in each round.
    var next = priced.plan, stale = List<Size>()
    for exchange in worthwhile_exchanges(priced, least) {
      if stale.has(exchange.from) or stale.has(exchange.to) { continue }
      match exchange.partner {
        some(partner) => next.swap_jobs(exchange.job, partner)
        // allow(slow-guard): a round has few moves, and pricing each costs far more.
        none => next.move_job(exchange.job, exchange.to)
      }

      stale.extend([exchange.from, exchange.to])
    }

    // A saving may turn out to have been rounding. Only a round that lowers the total is kept, so
    // no plan comes up twice.
    (before, total) = (priced.plan, priced.total())
    priced.adopt(next)
    if priced.total() >= total {
      priced.adopt(before)
      return has_saved
    }

    has_saved = true
  }

  has_saved
}

// Returns the exchanges that save more than `least`, best first.
fn worthwhile_exchanges(priced: PricedPlan, least: F64) -> List<Exchange> {
  (plan, prices, places) = (priced.plan, priced.prices, priced.places())
  var exchanges = List<Exchange>()
  for to in 0..prices.size {
    partners = partners_in(plan, to)
    for job, from in plan.shift_of {
      if from == to or not plan.allowed[to][job] { continue }
      for partner in partners {
        if partner is some(other) and not plan.can_swap(job, other) { continue }
        saving = -prices[from].rise(places[job], partner)
          - prices[to].rise(partner.map(other => places[other]), job)
        if saving > least { exchanges.push(Exchange { job, from, to, partner, saving }) }
      }
    }
  }

  exchanges.sorted_by(exchange => -exchange.saving)
}

// Returns the jobs that a newcomer to the shift could replace, and a none if it has a free crew.
fn partners_in(plan: Plan, shift: Size) -> List<Size?> {
  var partners: List<Size?> = plan.jobs_in(shift).map(job => some(job))
  if plan.has_free_crew(shift) { partners.push(none) }
  partners
}
