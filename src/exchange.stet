// Improves a plan by what its stops cost together. Stopping a turbine lets those behind it make
// more, but only if they aren't stopped too, and costs that are taken one at a time miss that.
import ./farm { Farm }
import ./plan { Plan }
import ./shift { Shift }

// In kWh. A smaller saving is only rounding.
const least_saving = 0.01

// A job goes to another shift. It either takes a free crew, or trades places with a partner.
type Exchange { job: Size, from: Size, to: Size, partner: Size?, saving: F64 }

// What an exchange does to one shift.
type Change { leaving: Size? = none, joining: Size? = none }

// What a shift would cost after each change, including the one that changes nothing.
type Prices = Map<Change, F64>

// Makes exchanges until none saves anything. Each lowers the total cost, so that has to happen.
pub fn improve(edit plan: Plan, farm: Farm, shifts: [Shift]) {
  claim plan.turbines == old plan.turbines and plan.crews == old plan.crews

  var prices = List.filled(shifts.size, Prices()), is_stale = List.filled(shifts.size, true)
  while is_stale.has(true) {
    prices.parallel_each((shift, edit own) => {
      if is_stale[shift] { own = price_changes(plan, farm, shifts, shift) }
    })

    // A shift's prices only hold until it changes, so it gets one exchange in each round.
    is_stale.fill(false)
    for exchange in worthwhile_exchanges(plan, prices) {
      if is_stale[exchange.from] or is_stale[exchange.to] { continue }
      match exchange.partner {
        some(partner) => plan.swap_jobs(exchange.job, partner)
        none => plan.move_job(exchange.job, exchange.to)
      }

      is_stale[exchange.from] = true
      is_stale[exchange.to] = true
    }
  }
}

fn price_changes(plan: Plan, farm: Farm, shifts: [Shift], shift: Size) -> Prices {
  inside = plan.jobs_in(shift)
  var changes: List<Change> = [Change {}]
  for job in inside { changes.push(Change { leaving: job }) }

  partners = partners_in(plan, shift)
  for job, its_shift in plan.shift_of {
    if its_shift == shift { continue }
    for partner in partners { changes.push(Change { leaving: partner, joining: job }) }
  }

  sets = changes.map(change => change.applied_to(inside).map(job => plan.turbines[job]))
  var prices = Prices()
  for index, cost in shifts[shift].costs(farm, sets) { prices[changes[index]] = cost }
  prices
}

fn Change.applied_to(self, jobs: [Size]) -> List<Size> {
  var after = jobs.filter(job => job != @leaving)
  if @joining is some(job) { after.push(job) }
  after
}

// Returns the jobs that a newcomer to the shift could replace, and a none if it has a free crew.
fn partners_in(plan: Plan, shift: Size) -> List<Size?> {
  var partners: List<Size?> = plan.jobs_in(shift).map(job => some(job))
  if plan.has_free_crew(shift) { partners.push(none) }
  partners
}

// Returns the exchanges that save something, best first.
fn worthwhile_exchanges(plan: Plan, prices: [Prices]) -> List<Exchange> {
  var exchanges = List<Exchange>()
  for to in 0..prices.size {
    partners = partners_in(plan, to)
    for job, from in plan.shift_of {
      if from == to { continue }
      before = price(prices[from], Change {}) + price(prices[to], Change {})
      for partner in partners {
        after = price(prices[from], Change { leaving: job, joining: partner })
          + price(prices[to], Change { leaving: partner, joining: job })
        saving = before - after
        if saving > least_saving { exchanges.push(Exchange { job, from, to, partner, saving }) }
      }
    }
  }

  exchanges.sorted_by(exchange => -exchange.saving)
}

fn price(prices: Prices, change: Change) -> F64 {
  prices.get(change) else panic("every change that a shift has room for is priced")
}
