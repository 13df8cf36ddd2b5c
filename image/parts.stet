// Long jobs are cut into parts, which run on all cores. No result depends on the cuts.

// Roughly how many facts a part has. It's a parameter so that small tests can have many parts.
pub type PartSize = Int where 1 <= it <= usual_size

pub const usual_size = 1 << 16

// Returns where each part of `0..size` starts, and then where the last one ends.
pub fn cuts(size: Int, step: Int) -> List<Int> {
  require size >= 0, step > 0

  List.filled_by(size.ceil_div(step) + 1, k => min(k * step, size))
}

expect cuts(0, 3) == [0] and cuts(6, 3) == [0, 3, 6] and cuts(7, 3) == [0, 3, 6, 7]
