// Does the work as early as it can be done for the same cost.
import ./exchange { make_exchanges }
import ./plan { Plan }
import ./priced_plan { PricedPlan }
import ./shift { tie_margin }

// In kWh. If ties this close still add up to a saving, then that saving is only rounding.
const least_margin = 1e-5

// Bringing a job forward frees a crew and changes prices, which may open up a saving. So the two
// take turns, until there's neither.
pub fn settle_ties(edit priced: PricedPlan) {
  claim priced.plan.is_like(old priced.plan)

  var margin = tie_margin, lowest = F64.infinity()
  loop {
    bring_forward(edit priced, margin)

    // Several ties can add up to a real rise, which the next saving only undoes. A narrower margin
    // keeps that from going on forever.
    if priced.total() < lowest { lowest = priced.total() } else { margin /= 2.0 }
    if margin < least_margin or not make_exchanges(edit priced, least: tie_margin) { break }
  }
}

// Moves jobs to free crews in earlier shifts, until each such move costs more than the margin.
fn bring_forward(edit priced: PricedPlan, margin: F64) {
  claim priced.plan.is_like(old priced.plan)

  // Hundreds of jobs may tie, and few affect each other, so each round tries twice as many in a
  // shift. Prices only hold for one, so a round with more is undone if its moves weren't ties.
  var most = 1
  loop {
    (before, total) = (priced.plan, priced.total())
    (next, moves) = with_ties_moved(priced, margin, most)
    if moves == 0 { return }

    priced.adopt(next)
    if most > 1 and priced.total() - total > margin * F64(moves) {
      priced.adopt(before)
      most = 1
    } else {
      most = 2 * min(most, moves)
    }
  }
}

// Fills the earliest free crews with the latest jobs that would cost the same there, moving at most
// `most` into or out of each shift. Returns the new plan, and how many jobs were moved.
fn with_ties_moved(priced: PricedPlan, margin: F64, most: Int) -> (Plan, Int) {
  claim result.0.is_like(priced.plan)

  places = priced.places()
  latest_first =
    List.filled_by(places.size, job => Size(job)).sorted_by(job => -priced.plan.shift_of[job])
  var next = priced.plan, changes = List.filled(priced.prices.size, 0), moves = 0
  for to, early in priced.prices {
    if not next.has_free_crew(to) { continue }
    for job in latest_first {
      from = priced.plan.shift_of[job]
      if next.shift_of[job] <= to or changes[from] == most or changes[to] == most { continue }
      if not next.allowed[to][job] { continue }
      if priced.prices[from].rise(places[job], none) + early.rise(none, job) > margin { continue }
      if not next.has_free_crew(to) { break }

      // allow(slow-guard): pricing a move costs far more.
      next.move_job(job, to)
      changes[from] += 1
      changes[to] += 1
      moves += 1
    }
  }

  (next, moves)
}
