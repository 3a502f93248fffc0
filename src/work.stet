// The budget for shaking up a plan. Work is counted and not timed, so that the plan is the same on
// any machine.
//
// The figures are rough estimates of one core's nanoseconds, and aren't derived from anything. As a
// check, the shaking was timed for 13 to 300 jobs among 13 to 400 turbines, on one core with
// AVX-512, and a unit took from 0.25 to 0.5 ns. They decide when the shaking stops, so changing any
// of them can change which plan is chosen.
import ./scene { Scene }

// The most that all of a search's shakes may take.
const shaking_budget = 4e8

// Loading a scene takes this much to begin with, and more for each turbine, for each wake that's
// found, and for each wake whose weights are kept.
const per_scene = 5000.0
const per_turbine = 100.0
const per_wake_found = 2.0
const per_wake_kept = 25.0

// A switch solves each turbine that it affects, and adds up that one's wakes.
const per_turbine_solved = 20.0
const per_wake_added = 1.0

// Pricing a batch is counted as switching each job once for each stop in the shift, and this many
// times more: with none of those stopped, and with all.
const other_switches = 2

const per_exchange_weighed = 8.0

// Returns the work of pricing one batch of a shift that has this many stops. The scene is the one
// that it was priced in.
pub fn to_price(scene: Scene, stops: Size) -> F64 {
  (fan, kept) = (scene.links.fan, F64(scene.links.kept_wakes()))
  loading = per_scene
    + per_turbine * F64(fan.order.size)
    + per_wake_found * F64(fan.sources.size)
    + per_wake_kept * kept
  solving_one = per_turbine_solved + per_wake_added * kept / F64(scene.links.affected.size)
  loading + F64(stops + other_switches) * F64(scene.count_affected()) * solving_one
}

// Returns the work of weighing a swap of each job with each other, and its move to each shift.
pub fn to_weigh_exchanges(jobs: Size, shifts: Size) -> F64 {
  per_exchange_weighed * F64(jobs) * F64(jobs + shifts)
}

// Returns the count at which a search that has `done` this much has to stop shaking. It's none if
// pricing the plan just once would take more than the budget.
pub fn limit_for_shaking(done: F64, pricing_once: F64) -> F64? {
  if pricing_once > shaking_budget { none } else { done + shaking_budget }
}
