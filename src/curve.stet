// A polynomial of degree 5 that rises from about 0 to about 1, and never dips.
//
// In floats, a rising polynomial does dip, since neighboring inputs round differently. So this one
// is worked out in fixed point, where one step of the input gains more than rounding can lose.

import math { pi }

const degree = 5

// A height or a coefficient of 1.
pub const unit = 1 << 60

// How many different inputs there are.
pub const steps = 1 << 52

// Where a curve is pinned to its heights. Chebyshev points keep the error between them even.
pub const knots = List.filled_by(degree + 1, i => (1.0 - (pi * F64(i) / F64(degree)).cos()) / 2.0)

pub type Step = Int where 0 <= it < steps

// Within these ranges the slope outweighs all the higher terms, so every Curve rises.
type Middle = Int where 0 <= it <= unit
type Slope = Int where unit / 4 * 3 <= it <= unit / 4 * 5
type Bend = Int where -unit / 8 * 3 <= it <= unit / 8 * 3
type Ripple = Int where -unit / 5 <= it <= unit / 5

// The coefficients are for powers of the offset from the middle, which runs from -1/2 to 1/2.
pub type Curve { c0: Middle, c1: Slope, c2: Bend, c3: Ripple, c4: Ripple, c5: Ripple }

pub const straight = Curve { c0: unit / 2, c1: unit, c2: 0, c3: 0, c4: 0, c5: 0 }

// Returns the curve with these heights at the knots, or none if it would bend too much.
pub fn Curve.through(heights: [F64]) -> Curve? {
  require heights.size == degree + 1

  // These become Newton's divided differences, and then plain coefficients.
  var terms = [0.0; degree + 1]
  terms.copy_from(heights)
  for order in 1..=degree {
    for i in reverse order..degree + 1 {
      terms[i] = (terms[i] - terms[i - 1]) / (knots[i] - knots[i - order])
    }
  }

  for knot in reverse 0..degree {
    for i in knot..degree { terms[i] -= (knots[knot] - 0.5) * terms[i + 1] }
  }

  Curve {
    c0: try Middle.of(try to_fixed_point(terms[0])),
    c1: try Slope.of(try to_fixed_point(terms[1])),
    c2: try Bend.of(try to_fixed_point(terms[2])),
    c3: try Ripple.of(try to_fixed_point(terms[3])),
    c4: try Ripple.of(try to_fixed_point(terms[4])),
    c5: try Ripple.of(try to_fixed_point(terms[5])),
  }
}

// Returns the curve turned half a turn about its middle, so that it begins as this one ends.
pub fn Curve.mirrored(self) -> Curve { Curve { ..self, c0: unit - @c0, c2: -@c2, c4: -@c4 } }

pub fn Curve.height(self, step: Step) -> Int {
  claim -4 * unit <= result <= 4 * unit

  s = offset_of(step)
  @c0 + times(s, @c1 + times(s, @c2 + times(s, @c3 + times(s, @c4 + times(s, @c5)))))
}

// Vectors have no such multiplication, so this loop is kept apart from those that are vectorized.
pub fn Curve.find_heights(self, inputs: [Step], edit heights: [Int]) {
  require heights.size == inputs.size

  claim every i in 0..inputs.size { heights[i] == @height(inputs[i]) }

  for i, step in inputs { heights[i] = @height(step) }
}

fn to_fixed_point(number: F64) -> Int? { (number * F64(unit)).to_int() }

// An offset counts in 2^-64ths, so that a product with one is the high half of one multiplication.
fn offset_of(step: Step) -> Int { (step - steps / 2) * (1 << 12) }

fn times(offset: Int, value: Int) -> Int { Int((i128(value) * i128(offset)) >> 64) }

// This follows Horner's rule outward, with a bound on each partial sum.
pub proof fn height_rises(curve: Curve, a: Step, b: Step) {
  require a <= b

  claim curve.height(a) <= curve.height(b)

  (s, t) = (offset_of(a), offset_of(b))
  product_change(s, t, curve.c5, curve.c5, -unit / 5, unit / 5)
  (x4, y4) = (curve.c4 + times(s, curve.c5), curve.c4 + times(t, curve.c5))
  product_change(s, t, x4, y4, -unit / 100 * 31, unit / 100 * 31)
  (x3, y3) = (curve.c3 + times(s, x4), curve.c3 + times(t, y4))
  product_change(s, t, x3, y3, -unit / 100 * 36, unit / 100 * 36)
  (x2, y2) = (curve.c2 + times(s, x3), curve.c2 + times(t, y3))
  product_change(s, t, x2, y2, -unit / 100 * 56, unit / 100 * 56)
  (x1, y1) = (curve.c1 + times(s, x2), curve.c1 + times(t, y2))
  product_change(s, t, x1, y1, unit / 100 * 47, 2 * unit)
}

// The product rule, with rounding: how a product changes as its offset goes from s to t, and its
// value from x to y.
proof fn product_change(s: Int, t: Int, x: Int, y: Int, least: Int, most: Int) {
  require Int.min_value() <= s <= t <= Int.max_value()
  require x.abs() <= 2 * unit, y.abs() <= 2 * unit, least <= x <= most

  spec change = (times(t, y) - times(s, x)) * (1 << 64)
  spec slack = ((y - x).abs() + 2) * (1 << 63)
  claim least * (t - s) - slack <= change <= most * (t - s) + slack

  // The change has one part from the offset and one from the value, which are bounded in turn.
  prove t * y - s * x == (t - s) * x + t * (y - x)
  prove least * (t - s) <= (t - s) * x <= most * (t - s)
  prove (t * (y - x)).abs() <= (y - x).abs() * (1 << 63)
}
