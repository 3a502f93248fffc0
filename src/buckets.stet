// A counting sort of positions on a line, for when it's enough to have them roughly in order.

// Equal stretches of the line. The first and the last also hold all that's beyond them.
pub type Buckets { start: F32, per_unit: F32, count: Size }

// No position from `low` to `high` falls in the first bucket or the last.
pub fn Buckets.between(low: F32, high: F32, width: F32) -> Buckets {
  count = ((high - low) / width).to_int() else panic("the line is finite")
  Buckets { start: low - 1.5 * width, per_unit: 1.0 / width, count: count + 4 }
}

// Writes each item's bucket at the start of `found`.
pub inline fn Buckets.find<T>(self, items: [T], edit found: List<u32>, position: fn(T) -> F32) {
  found.grow_to(items.size, 0)
  edit buckets = found[..items.size]
  (start, per_unit, last) = (@start, @per_unit, F32(@count - 1))
  for at, item in items {
    place = (position(item) - start) * per_unit
    buckets[at] = u32((if place < last { place } else { last }).to_int_clamped(0, 1 << 24))
  }
}

pub type Sorter { starts: List<u32> = [] }

pub fn Sorter.new() -> Sorter { Sorter {} }

// Calls `move` with the index of each item that was found, and its place once they're sorted.
pub inline fn Sorter.sort(edit self, buckets: Buckets, found: [u32], move: fn(Size, Size)) {
  @starts.grow_to(buckets.count + 2, 0)
  edit starts = @starts[..buckets.count + 2]
  starts.fill(0)
  for bucket in found { starts[Int(bucket) + 2] += 1 }

  var total = u32(0)
  for edit start in starts {
    total += start
    start = total
  }

  for at, bucket in found {
    place = starts[Int(bucket) + 1]
    starts[Int(bucket) + 1] = place + 1
    move(at, place)
  }
}

// Returns how many items the last sort put in earlier buckets.
pub inline fn Sorter.start_of(self, bucket: Size) -> u32 { @starts[bucket] }
