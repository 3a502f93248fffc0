test "a proposal is refused if it drops a job, adds one, invents a shift or overloads one" {
  expect Plan.checked([7, 8, 9], [2, 2], [0, 1]) is none
  expect Plan.checked([7, 8, 9], [2, 2], [0, 1, 0, 1]) is none
  expect Plan.checked([7, 8, 9], [2, 2], [0, 1, 2]) is none
  expect Plan.checked([7, 8, 9], [2, 2], [1, 1, 1]) is none
}

test "jobs can be moved to a free crew, or swapped" {
  var plan = Plan.checked([7, 8, 9], [2, 2], [0, 1, 0]) else panic("that fits")
  expect not plan.has_free_crew(0) and plan.has_free_crew(1)

  plan.move_job(0, 1)
  expect plan.jobs_in(0) == [2] and plan.jobs_in(1) == [0, 1]

  plan.swap_jobs(1, 2)
  expect plan.jobs_in(0) == [1] and plan.jobs_in(1) == [0, 2]
}
