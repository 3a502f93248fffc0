// Changes a plan by more than one move or swap. Along a close row it's cheapest to stop turbines by
// turns, and a stretch that's out of step can only be mended all at once.
import random
import ./exchange { make_exchanges }
import ./plan { Plan }
import ./priced_plan { PricedPlan }
import ./shift { tie_margin }
import ./site { Site }
import ./work

// A plan is shaken up this many times, unless the budget of work runs out first.
const shakes = 100

// With fewer, three or four shifts seldom all trade their jobs.
const most_trades = 3

// A plan that no exchange improves may still be far from the cheapest. So this shakes it up, makes
// exchanges from there, and keeps the result if it's cheaper.
pub fn shake_up(edit priced: PricedPlan) {
  claim priced.plan.is_like(old priced.plan)

  pricing_once = priced.prices.sum(own => own.work())
  most_work = work.limit_for_shaking(priced.work, pricing_once) else return
  var rng = random.new(0)
  for _ in 0..shakes {
    if priced.work > most_work { break }
    before = copy priced
    priced.adopt(shaken(priced.plan, priced.pricer.site, edit rng))
    _ = make_exchanges(edit priced, most_work: most_work)
    if priced.total() >= before.total() - tie_margin { priced.go_back_to(before) }
  }

  // The last try may have been cut short.
  _ = make_exchanges(edit priced)
}

fn shaken(take plan: Plan, site: Site, edit rng: random.Rng) -> Plan {
  require plan.turbines.size > 0
  claim result.is_like(old plan)

  for _ in 0..rng.between(1, most_trades) {
    job = Size(rng.below(plan.turbines.size))

    // The other shift is usually one that has jobs, since most of a long forecast may be too dear.
    var other = plan.shift_of[rng.below(plan.turbines.size)]
    if other == plan.shift_of[job] { other = Size(rng.below(plan.crews.size)) }
    if other == plan.shift_of[job] { continue }

    // About one time in five, it's all of them.
    nearest = nearest_first(plan, site, job, other)
    count = rng.between(1, nearest.size + nearest.size / 4) + 1
    trade(edit plan, nearest.first_items(count), plan.shift_of[job], other)
  }

  plan
}

// Returns the jobs in a job's own shift and in another, by their distance from it.
fn nearest_first(plan: Plan, site: Site, job: Size, other: Size) -> List<Size> {
  middle = site.rotors[plan.turbines[job]]
  (plan.jobs_in(plan.shift_of[job]) + plan.jobs_in(other)).sorted_by(each => {
    rotor = site.rotors[plan.turbines[each]]
    (rotor.x - middle.x).hypot(rotor.y - middle.y)
  })
}

// Sends each of the jobs from one of two shifts to the other, as far as the crews and limits allow.
fn trade(edit plan: Plan, jobs: [Size], one: Size, other: Size) {
  claim plan.is_like(old plan)

  going = jobs.filter(job => plan.shift_of[job] == one and plan.allowed[other][job])
  coming = jobs.filter(job => plan.shift_of[job] == other and plan.allowed[one][job])
  pairs = min(going.size, coming.size)
  for at in 0..pairs { plan.swap_jobs(going[at], coming[at]) }

  (rest, to) = if going.size > pairs { (going[pairs..], other) } else { (coming[pairs..], one) }
  for job in rest {
    if plan.has_free_crew(to) { plan.move_job(job, to) }
  }
}
