// The positions from start up to end, not including end.
pub data Span { start: Int, end: Int }

pub inline fn Span.size(self) -> Int { @end - @start }

// Returns the first position that doesn't pass a test, or the end. Those that pass have to come
// first.
pub inline fn Span.partition_point(self, passes: fn(Int) -> Bool) -> Int {
  claim result >= @start

  var low = @start, high = @end
  while low < high {
    middle = low + ((high - low) >> 1)
    if passes(middle) { low = middle + 1 } else { high = middle }
  }

  low
}
