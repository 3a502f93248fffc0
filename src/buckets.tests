test "items come out in order of their buckets, and those out of range go at the ends" {
  buckets = Buckets.between(0.0, 10.0, 2.0)
  positions: List<F32> = [9.9, -50.0, 4.5, 1e30, 0.0, 4.0]
  var found = List<u32>(), sorter = Sorter.new(), sorted = copy positions
  buckets.find(positions, edit found, position => position)
  sorter.sort(buckets, found, (at, to) => { sorted[to] = positions[at] })
  expect sorted == [-50.0, 0.0, 4.5, 4.0, 9.9, 1e30]
  expect sorter.start_of(found[2]) == 2 and sorter.start_of(found[2] + 1) == 4
}
