// Where a series of bytes lay in the stream. The series may be endless, so only the positions of
// its latest bytes can be looked up.

pub type Positions {
  pub readonly reach: Size,  // how far back a lookup may go
  latest: List<Int> = [],
  pub readonly all: ProofOnly<List<Int>> = proof_only([]),
}
  claim min(@all.size, @reach) <= @latest.size <= @all.size
  claim @latest == @all[@all.size - @latest.size..]

// Old positions are forgotten in batches of at least this many.
const batch_size = 64

pub fn Positions.new(reach: Size) -> Positions {
  claim result.reach == reach and result.all == []

  Positions { reach }
}

// The position of the byte that's `count` from the end, where the last one is 1.
pub fn Positions.back(self, count: Int) -> Int {
  proved require 1 <= count <= min(@all.size, @reach)
  claim result == @all[@all.size - count]

  @latest[@latest.size - count]
}

pub fn Positions.push(edit self, position: Int) {
  claim @all == old @all + [position] and @reach == old @reach

  @latest.push(position)
  @all = proof_only(@all + [position])
  @forget_oldest()
}

pub fn Positions.extend(edit self, later: Positions) {
  proved require later.reach == @reach
  claim @all == old @all + later.all and @reach == old @reach

  // If the later series has forgotten its start, what came before it no longer joins up.
  if later.latest.size >= @reach { @latest.clear() }
  @latest.extend(later.latest)
  @all = proof_only(@all + later.all)
  @forget_oldest()
}

pub fn Positions.clear(edit self) {
  claim @all == [] and @reach == old @reach

  @latest.clear()
  @all = proof_only([])
}

inline fn Positions.forget_oldest(edit self) {
  spare = @latest.size - @reach
  if spare > @reach + batch_size { @latest.remove_range(0, spare) }
}

test "the latest positions are kept, and not many more" (reach: u8, sizes: List<u8>) {
  var series = Positions.new(reach), end = 0
  for size in sizes {
    var later = Positions.new(reach)
    for position in end..end + size { later.push(position) }
    series.extend(later)
    end += size

    for count in 1..=min(end, reach) { expect series.back(count) == end - count }
    expect max(series.latest.size, later.latest.size) <= 2 * Int(reach) + batch_size
  }
}
