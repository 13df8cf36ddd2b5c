// The positions from start up to end, not including end.
pub data Span { start: Int, end: Int }

pub inline fn Span.size(self) -> Int { @end - @start }

// These two only say what to fetch early, so it doesn't matter if they wrap.
pub inline fn Span.moved(self, by: Int) -> Span { Span { start: @start +% by, end: @end +% by } }
pub inline fn Span.widened(self, by: Int) -> Span { Span { start: @start -% by, end: @end +% by } }

const cache_line = 64
const most_lines = 6

// Starts to fetch a span's first few lines. It always takes the same steps, as a branch on the
// span's size would often be mispredicted.
pub inline fn Span.prefetch_in(self, bytes: [u8]) {
  claim never panics

  for line in 0..most_lines { bytes.prefetch(min(@start +% (line * cache_line), @end)) }
}

// Returns the first position that doesn't pass a test, or the end. Those that pass have to come
// first.
pub inline fn Span.partition_point(self, passes: fn(Int) -> Bool) -> Int {
  claim @start <= result <= max(@start, @end)
  claim result == @start or passes(result - 1)
  claim result >= @end or not passes(result)

  var low = @start, high = @end
  while low < high {
    invariant @start <= low <= max(@start, high) and high <= @end

    // What's just before the range passes, and what's just after it doesn't.
    invariant (low == @start or passes(low - 1))
      and (high == @end or low <= high and not passes(high))

    middle = low + ((high - low) >> 1)
    if passes(middle) { low = middle + 1 } else { high = middle }
  }

  low
}
