import random
import ./assignment
import ./samples { any_time, farm_at, times_with_room }

const row: List<Size> = [0, 1, 2, 3, 4, 5, 6]

fn site_of_row() -> Site { Site.new(farm_at(row.map(at => (400.0 * F64(at), 0.0)))) }

test "a stretch of a row changes step, and a job with no partner needs a free crew" {
  crews: Size = each(3, 4)
  var plan =
    Plan.checked(row, [4, crews], any_time(2, 7), [0, 1, 0, 1, 0, 1, 0]) else panic("that fits")
  trade(edit plan, nearest_first(plan, site_of_row(), 6, 1).first_items(5), 0, 1)
  expect plan.shift_of == [0, 1, Size(crews - 3), 0, 1, 0, 1]
}

test "however often a plan is shaken, it keeps the crews and the limits" (seed: u32) {
  var rng = random.new(seed)
  crews = List.filled_by(rng.between(1, 4), at => Size(if at == 0 { 7 } else { rng.below(4) }))
  allowed = times_with_room(edit rng, crews, 7)
  first = assignment.cheapest_assignment(7, crews, allowed, crews.map(_ => List.filled(7, 0.0)))
  var plan = Plan.checked(row, crews, allowed, first) else panic("there's room")
  for _ in 0..20 {
    plan = shaken(plan, site_of_row(), edit rng)
    expect Plan.checked(row, crews, allowed, plan.shift_of) is not none
  }
}
