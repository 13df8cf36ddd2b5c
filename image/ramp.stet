// A rough outline of a long list of rising numbers, which is small enough to stay in the cache.
//
// A query follows a chain of positions through the image, and each link would miss the cache. A
// ramp guesses the links, so that they can all be fetched at once. No answer depends on a guess.

pub type Ramp { step_bits: StepBits, points: List<Size> }

pub type StepBits = Int where 0 <= it <= 12

// Outlines the numbers at 0 to `last`, inclusive.
pub fn Ramp.new<E>(last: Size, step_bits: StepBits, number_at: fn(Size) -> Size fails E) -> Ramp
    fails E {
  var points = List<Size>()
  for i in 0..=last by 1 << step_bits { points.push(number_at(i)) }
  points.push(number_at(last))
  Ramp { step_bits, points }
}

pub inline fn Ramp.guess(self, i: Int) -> Int {
  before = @points[i >> @step_bits]
  after = @points[(i >> @step_bits) + 1]
  before + (((after - before) * (i & ((1 << @step_bits) - 1))) >> @step_bits)
}

pub inline fn Ramp.prefetch_near(self, i: Int) {
  @points.prefetch((i >> @step_bits) - 3)
  @points.prefetch((i >> @step_bits) + 5)
}

test "guesses lie on lines between the points, and never pass the last number" {
  squares = Ramp.new(9, 2, i => i * i)
  expect List.filled_by(10, i => squares.guess(i)) == [0, 4, 8, 12, 16, 28, 40, 52, 64, 68]
}
