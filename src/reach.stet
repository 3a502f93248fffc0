// The wakes from each turbine that a stop may affect, and all that they affect in turn.
import masks
import ./links { Links }
import ./row { Row, highest, lanes, zeros }
import ./workers { make_room }

// `index` is the wake's place among the links' weights.
pub data Wake { target: u32, index: u32 }

// A set of turbines has a bit for each of the links' affected ones, in chunks of one vector.
const words_in_chunk = 8
const chunk_bits = 64 * words_in_chunk

type Chunk = [u64; words_in_chunk]

const no_bit = u32.max_value()

// This many strengths are tested at once. Their list is padded.
const at_once = 64

// This is added to what a rotor feels, so that a wake with no weight has no strength even there.
const next_to_nothing: F32 = 1e-30

// The wakes from slot s are those from `starts[s]` up to `starts[s + 1]`.
pub type Reach {
  starts: List<u32> = [],
  wakes: List<Wake> = [],
  strengths: List<F32> = [],               // for each wake, once they've been found
  pub readonly felt_then: List<Row> = [],  // for each slot, when they were found
  bits: List<u32> = [],                    // for each slot
  chunks: Size = 0,
  sets: List<Chunk> = [],  // for each bit, the set of those that it affects, itself included
}

pub fn Reach.new() -> Reach { Reach {} }

pub simd fn Reach.find(edit self, links: Links) {
  count = links.fan.order.size
  @bits = List.filled(count, no_bit)
  @starts = List.filled(count + 2, u32(0))
  edit starts = @starts[..]
  for bit, slot in links.affected {
    @bits[slot] = u32(bit)
    for source in links.fan.sources_of(slot) { starts[Int(source) + 2] += 1 }
  }

  for at in 1..starts.size { starts[at] += starts[at - 1] }
  make_room(edit @wakes, starts[count + 1], Wake { target: 0, index: 0 })
  edit wakes = @wakes[..]
  for target in links.affected {
    first = links.first_wakes[target]
    for at, source in links.fan.sources_of(target) {
      place = starts[Int(source) + 1]
      starts[Int(source) + 1] = place + 1
      wakes[place] = Wake { target, index: first + u32(at) }
    }
  }

  @chunks = links.affected.size.ceil_div(chunk_bits)
  make_room(edit @sets, links.affected.size * @chunks, [0; words_in_chunk])
  for bit, slot in reverse links.affected {
    own = bit / chunk_bits
    @sets[bit * @chunks..][..own].fill([0; words_in_chunk])
    for chunk in own..@chunks {
      var set: Chunk = [0; words_in_chunk]
      for wake in @wakes_from(slot) {
        theirs = @sets[@bits[wake.target] * @chunks + chunk]
        for word in 0..words_in_chunk { set[word] |= theirs[word] }
      }

      @sets[bit * @chunks + chunk] = set
    }

    @sets[bit * @chunks + own][bit / 64 % words_in_chunk] |= u64(1) << (bit % 64)
  }
}

pub inline fn Reach.wakes_from(self, slot: Size) -> [Wake] {
  @wakes[@starts[slot]..@starts[slot + 1]]
}

// A wake's strength is its weight over all that its rotor feels, in the lane where that's most.
pub simd fn Reach.find_strengths(edit self, links: Links, take felt: List<Row>) {
  var by_index = List<F32>()
  for slot in links.affected {
    var scale = zeros
    for k in 0..lanes { scale[k] = 1.0 / (felt[slot][k] + next_to_nothing) }
    for weight in links.to(slot).1 {
      var shares = zeros
      for k in 0..lanes { shares[k] = weight[k] * scale[k] }
      by_index.push(highest(shares))
    }
  }

  @strengths.grow_to(by_index.size + at_once, 0.0)
  for at, edit strength in @strengths[..by_index.size] { strength = by_index[@wakes[at].index] }
  @felt_then = felt
}

// Visits the wakes from a slot that have more than this strength.
pub inline fn Reach.each_stronger(self, slot: Size, least: F32, visit: fn(Wake)) {
  (from, to) = (Int(@starts[slot]), Int(@starts[slot + 1]))
  for at in from..to by at_once {
    strengths = @strengths[at..at + at_once]
    var hits = masks.bitmask_x64(k => strengths[k] > least)
    if to - at < at_once { hits &= (u64(1) << (to - at)) - 1 }
    while hits != 0 {
      visit(@wakes[at + masks.first_set_bit(hits)])
      hits = masks.clear_first_set_bit(hits)
    }
  }
}

pub inline fn Reach.affects(self, slot: Size, other: Size) -> Bool {
  bit = Int(@bits[other])
  bit != no_bit and (@word(slot, bit / 64) >> (bit % 64)) & 1 == 1
}

// It includes the slot itself.
pub fn Reach.count_affected(self, slot: Size) -> Int {
  @sets[@bits[slot] * @chunks..][..@chunks].sum(chunk => chunk.sum(word => word.count_ones()))
}

// Visits a slot, and then the others that it affects, from upwind to downwind.
pub inline fn Reach.each_affected(self, links: Links, slot: Size, visit: fn(Size)) {
  visit(slot)
  own = Int(@bits[slot])
  for word in own / 64..links.affected.size.ceil_div(64) {
    var left = @word(slot, word)
    if word == own / 64 { left &= ~(u64(1) << (own % 64)) }
    while left != 0 {
      visit(links.affected[64 * word + masks.first_set_bit(left)])
      left = masks.clear_first_set_bit(left)
    }
  }
}

inline fn Reach.word(self, slot: Size, word: Size) -> u64 {
  @sets[@bits[slot] * @chunks + word / words_in_chunk][word % words_in_chunk]
}
