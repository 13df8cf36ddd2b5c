// A rough outline of a long list of rising numbers, which is small enough to stay in the cache.
//
// A query follows a chain of positions through the image, and each link would miss the cache. A
// ramp guesses the links, so that they can all be fetched at once. No answer depends on a guess,
// so the code that makes and uses guesses takes any number, and never panics.

pub type Ramp { step_bits: StepBits, points: List<Guess> }

pub type Guess = Int where 0 <= it <= max_guess

// No list is longer than this.
const max_guess = 1 << 48

pub type StepBits = Int where 0 <= it <= 12

// Outlines the numbers at 0 to `last`, inclusive.
pub fn Ramp.new<E>(last: Size, step_bits: StepBits, number_at: fn(Size) -> Size fails E) -> Ramp
    fails E {
  var points = List<Guess>()
  for i in 0..=last by 1 << step_bits { points.push(min(number_at(i), max_guess)) }
  points.push(min(number_at(last), max_guess))
  Ramp { step_bits, points }
}

pub inline fn Ramp.guess(self, i: Int) -> Int {
  claim -(1 << 61) <= result <= 1 << 61
  claim never panics

  step = i >> @step_bits
  if step < 0 or step >= @points.size - 1 { return 0 }
  (before, after) = (@points[step], @points[step + 1])
  before + (((after - before) * (i & ((1 << @step_bits) - 1))) >> @step_bits)
}

pub inline fn Ramp.prefetch_near(self, i: Int) {
  claim never panics

  @points.prefetch((i >> @step_bits) -% 3)
  @points.prefetch((i >> @step_bits) +% 5)
}

test "guesses lie on lines between the points, and never pass the last number" {
  squares = Ramp.new(9, 2, i => i * i)
  expect List.filled_by(10, i => squares.guess(i)) == [0, 4, 8, 12, 16, 28, 40, 52, 64, 68]
}
