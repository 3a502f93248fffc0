// Improves a plan by what its stops cost together. Stopping a turbine lets those behind it make
// more, but only if they aren't stopped too, and costs that are taken one at a time miss that.
import random
import ./farm { Farm }
import ./plan { CostedPlan, Plan }
import ./prices { Pricer, Prices }
import ./shake { shaken }
import ./shift { Shift, solo_costs, tie_margin }
import ./site { Site }

// In kWh. A smaller saving is only rounding.
const least_saving = 0.01

// In kWh. If ties this close still add up to a saving, then that saving is only rounding too.
const least_margin = 1e-5

// A plan is shaken up this many times, unless that takes more than this much work. Work is counted
// and not timed, so that the plan is the same on any machine. A unit takes about a nanosecond.
const shakes = 100
const shaking_work = 4e8

// Weighing one exchange takes this much work.
const exchange_work = 8.0

// A job goes to another shift. It either takes a free crew, or trades places with a partner.
type Exchange { job: Size, from: Size, to: Size, partner: Size?, saving: F64 }

// A plan and its prices, with all that it takes to work them out again.
type Search {
  plan: Plan,
  prices: List<Prices>,
  pricer: Pricer,
  work: F64 = 0.0,  // so far
}
  claim @prices.size == @plan.crews.size
  claim every shift, own in @prices { @plan.has_just(own.inside, shift) }

// Makes exchanges until none saves anything, and no job waits for a shift that's no cheaper. `solo`
// has what each job costs by itself, by shift and then by job. If the jobs have a `vicinity`, most
// of the search is done there, but the whole site has the last word.
pub fn improve(
  take plan: Plan,
  site: Site,
  shifts: [Shift],
  solo: [List<F64>],
  vicinity: Farm? = none,
) -> CostedPlan {
  claim result.plan.is_like(old plan)

  pricer = Pricer.new(site, shifts, solo)
  if vicinity is some(farm) { plan = rehearsed(plan, Site.new(farm), pricer) }
  var search = Search.new(plan, pricer)
  _ = search.save_more_than(least_saving)
  if vicinity is none { search.shake_up() }

  // Bringing a job forward frees a crew and changes prices, which may open up a saving.
  var margin = tie_margin, lowest = F64.infinity()
  loop {
    search.bring_forward(margin)

    // Several ties can add up to a real rise, which the next saving only undoes. A narrower margin
    // keeps that from going on forever.
    if search.total() < lowest { lowest = search.total() } else { margin /= 2.0 }
    if margin < least_margin or not search.save_more_than(tie_margin) { break }
  }

  CostedPlan.new(search.plan, search.prices.map(own => own.cost()))
}

// Improves a plan in a site whose first turbines are its jobs'. Each still costs what it does in
// the whole farm, and only their effects on each other are judged here.
fn rehearsed(plan: Plan, near: Site, whole: Pricer) -> Plan {
  claim result.is_like(plan)

  turbines = List.filled_by(plan.turbines.size, job => Size(job))
  solo = solo_costs(near, whole.shifts, turbines)
  var search = Search.new(plan.for_turbines(turbines), whole.for_part(near, solo))
  _ = search.save_more_than(least_saving)
  search.shake_up()
  search.plan.for_turbines(plan.turbines)
}

fn Search.new(take plan: Plan, pricer: Pricer) -> Search {
  claim identical(result.plan, old plan)

  prices = pricer.price(plan)
  Search { plan, prices, pricer }
}

fn Search.total(self) -> F64 { @prices.sum(own => own.cost().energy) }

fn Search.adopt(edit self, take next: Plan) {
  insides = @prices.map(own => own.inside)
  @prices = @pricer.reprice(next, replace(edit @prices, []))
  @plan = next

  @work += exchange_work * F64(@plan.turbines.size) * F64(@plan.turbines.size + @prices.size)
  for shift, own in @prices {
    if own.inside != insides[shift] { @work += own.work() }
  }
}

// A plan that no exchange improves may still be far from the cheapest. So this shakes it up, makes
// exchanges from there, and keeps the result if it's cheaper.
fn Search.shake_up(edit self) {
  claim @plan.is_like(old @plan)

  if @prices.sum(own => own.work()) > shaking_work { return }
  most_work = @work + shaking_work
  var rng = random.new(0)
  for _ in 0..shakes {
    if @work > most_work { break }
    (plan, prices, total) = (@plan, @prices, @total())
    @adopt(shaken(@plan, @pricer.site, edit rng))
    _ = @save_more_than(least_saving, most_work)
    if @total() >= total - tie_margin { (@plan, @prices) = (plan, prices) }
  }

  // The last try may have been cut short.
  _ = @save_more_than(least_saving)
}

// Makes exchanges until none saves more than this many kWh, or the work passes a limit. Returns
// whether it made any.
fn Search.save_more_than(edit self, least: F64, most_work: F64 = F64.infinity()) -> Bool {
  claim @plan.is_like(old @plan)

  var has_saved = false
  while @work <= most_work {
    // A shift's prices only hold until it changes, so it gets one exchange in each round.
    var next = @plan, stale = List<Size>()
    for exchange in @worthwhile_exchanges(least) {
      if stale.has(exchange.from) or stale.has(exchange.to) { continue }
      match exchange.partner {
        some(partner) => next.swap_jobs(exchange.job, partner)
        // allow(slow-guard): a round has few moves, and pricing each costs far more.
        none => next.move_job(exchange.job, exchange.to)
      }

      stale.extend([exchange.from, exchange.to])
    }

    // A saving may turn out to have been rounding. Only a round that lowers the total is kept, so
    // no plan comes up twice.
    (before, total) = (@plan, @total())
    @adopt(next)
    if @total() >= total {
      @adopt(before)
      return has_saved
    }

    has_saved = true
  }

  has_saved
}

// Moves jobs to free crews in earlier shifts, until each such move costs more than the margin.
fn Search.bring_forward(edit self, margin: F64) {
  claim @plan.is_like(old @plan)

  // Hundreds of jobs may tie, and few affect each other, so each round tries twice as many in a
  // shift. Prices only hold for one, so a round with more is undone if its moves weren't ties.
  var most = 1
  loop {
    (before, total) = (@plan, @total())
    (next, moves) = @with_ties_moved(margin, most)
    if moves == 0 { return }

    @adopt(next)
    if most > 1 and @total() - total > margin * F64(moves) {
      @adopt(before)
      most = 1
    } else {
      most = 2 * min(most, moves)
    }
  }
}

// Fills the earliest free crews with the latest jobs that would cost the same there, moving at most
// `most` into or out of each shift. Returns the new plan, and how many jobs were moved.
fn Search.with_ties_moved(self, margin: F64, most: Int) -> (Plan, Int) {
  claim result.0.is_like(@plan)

  places = @places()
  latest_first =
    List.filled_by(places.size, job => Size(job)).sorted_by(job => -@plan.shift_of[job])
  var next = @plan, changes = List.filled(@prices.size, 0), moves = 0
  for to, early in @prices {
    if not next.has_free_crew(to) { continue }
    for job in latest_first {
      from = @plan.shift_of[job]
      if next.shift_of[job] <= to or changes[from] == most or changes[to] == most { continue }
      if not next.allowed[to][job] { continue }
      if @prices[from].rise(places[job], none) + early.rise(none, job) > margin { continue }
      if not next.has_free_crew(to) { break }

      // allow(slow-guard): pricing a move costs far more.
      next.move_job(job, to)
      changes[from] += 1
      changes[to] += 1
      moves += 1
    }
  }

  (next, moves)
}

// Returns the exchanges that save more than `least`, best first.
fn Search.worthwhile_exchanges(self, least: F64) -> List<Exchange> {
  places = @places()
  var exchanges = List<Exchange>()
  for to in 0..@prices.size {
    partners = partners_in(@plan, to)
    for job, from in @plan.shift_of {
      if from == to or not @plan.allowed[to][job] { continue }
      for partner in partners {
        if partner is some(other) and not @plan.can_swap(job, other) { continue }
        saving = -@prices[from].rise(places[job], partner)
          - @prices[to].rise(partner.map(other => places[other]), job)
        if saving > least { exchanges.push(Exchange { job, from, to, partner, saving }) }
      }
    }
  }

  exchanges.sorted_by(exchange => -exchange.saving)
}

// Returns each job's place among those inside its shift.
fn Search.places(self) -> List<Size> {
  var places = List.filled(@plan.shift_of.size, Size(0))
  for own in @prices {
    for place, job in own.inside { places[job] = place }
  }

  places
}

// Returns the jobs that a newcomer to the shift could replace, and a none if it has a free crew.
fn partners_in(plan: Plan, shift: Size) -> List<Size?> {
  var partners: List<Size?> = plan.jobs_in(shift).map(job => some(job))
  if plan.has_free_crew(shift) { partners.push(none) }
  partners
}
