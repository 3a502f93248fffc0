test "every job's result is added once, in order" (count: u8) {
  added = fold(
    count,
    0,
    List<(Size, Int)>(),
    (edit used, job) => {
      used += 1
      job * job
    },
    (edit all, job, square) => all.push((job, square)),
  )
  expect added == List.filled_by(count, job => (Size(job), job * job))
}
