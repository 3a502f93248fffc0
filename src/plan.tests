import ./samples { any_time }

test "a proposal is refused if it drops a job, adds one, invents a shift or overloads one" {
  expect Plan.checked([7, 8, 9], [2, 2], any_time(2, 3), [0, 1]) is none
  expect Plan.checked([7, 8, 9], [2, 2], any_time(2, 3), [0, 1, 0, 1]) is none
  expect Plan.checked([7, 8, 9], [2, 2], any_time(2, 3), [0, 1, 2]) is none
  expect Plan.checked([7, 8, 9], [2, 2], any_time(2, 3), [1, 1, 1]) is none
}

test "jobs can be moved to a free crew, or swapped" {
  var plan = Plan.checked([7, 8, 9], [2, 2], any_time(2, 3), [0, 1, 0]) else panic("that fits")
  expect not plan.has_free_crew(0) and plan.has_free_crew(1)

  plan.move_job(0, 1)
  expect plan.jobs_in(0) == [2] and plan.jobs_in(1) == [0, 1]

  plan.swap_jobs(1, 2)
  expect plan.jobs_in(0) == [1] and plan.jobs_in(1) == [0, 2]
}

test "a job can't be proposed for a shift that it isn't allowed in, or swapped into one" {
  allowed: List<List<Bool>> = [[true, true, true], [false, true, true]]
  expect Plan.checked([7, 8, 9], [2, 2], allowed, [1, 1, 0]) is none

  plan = Plan.checked([7, 8, 9], [2, 2], allowed, [0, 1, 0]) else panic("that fits")
  expect plan.can_swap(1, 2) and not plan.can_swap(0, 1) and not plan.can_swap(1, 0)
}
