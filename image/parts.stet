// Long jobs are cut into parts, which run on all cores. No result depends on the cuts.

// Roughly how many facts a part has. It's a parameter so that small tests can have many parts.
pub type PartSize = Int where 1 <= it <= usual_size

pub const usual_size = 1 << 16

// Returns where each part of `0..size` starts, and then where the last one ends.
pub fn cuts(size: Int, step: Int) -> List<Int> {
  require 0 <= size <= 1 << 56, 0 < step <= 1 << 60
  claim never panics
  claim result.size > 0 and result[0] == 0 and result[result.size - 1] == size
  claim every k in 0..result.size { 0 <= result[k] <= size }
  claim every k in 0..result.size - 1 { result[k] < result[k + 1] }

  List.filled_by(size.ceil_div(step) + 1, k => min(k * step, size))
}

// The part that has a position, which shows that the parts leave none out.
pub spec fn part_with(cuts: [Int], position: Int) -> Int {
  require cuts.size > 0, cuts[0] <= position < cuts[cuts.size - 1]
  claim 0 <= result < cuts.size - 1 and cuts[result] <= position < cuts[result + 1]

  last = cuts.size - 2
  if cuts[last] <= position { last } else { part_with(cuts[..last + 1], position) }
}

expect cuts(0, 3) == [0] and cuts(6, 3) == [0, 3, 6] and cuts(7, 3) == [0, 3, 6, 7]
