// The plain model of src/curve.stet.
// plain.tests says what the model is for.

import math { pi }

const degree = 5

const unit = 1 << 60

const steps = 1 << 52

pub const knots = List.filled_by(degree + 1, i => (1.0 - (pi * F64(i) / F64(degree)).cos()) / 2.0)

type Step = Int where 0 <= it < steps

type Middle = Int where 0 <= it <= unit
type Slope = Int where unit / 4 * 3 <= it <= unit / 4 * 5
type Bend = Int where -unit / 8 * 3 <= it <= unit / 8 * 3
type Ripple = Int where -unit / 5 <= it <= unit / 5

pub type Curve { c0: Middle, c1: Slope, c2: Bend, c3: Ripple, c4: Ripple, c5: Ripple }

pub const straight = Curve { c0: unit / 2, c1: unit, c2: 0, c3: 0, c4: 0, c5: 0 }

pub fn Curve.through(heights: [F64]) -> Curve? {
  require heights.size == degree + 1

  var terms = copy heights
  for order in 1..=degree {
    for i in reverse order..degree + 1 {
      terms[i] = (terms[i] - terms[i - 1]) / (knots[i] - knots[i - order])
    }
  }

  for knot in reverse 0..degree {
    for i in knot..degree { terms[i] -= (knots[knot] - 0.5) * terms[i + 1] }
  }

  Curve {
    c0: try Middle.of(try to_fixed_point(terms[0])),
    c1: try Slope.of(try to_fixed_point(terms[1])),
    c2: try Bend.of(try to_fixed_point(terms[2])),
    c3: try Ripple.of(try to_fixed_point(terms[3])),
    c4: try Ripple.of(try to_fixed_point(terms[4])),
    c5: try Ripple.of(try to_fixed_point(terms[5])),
  }
}

pub fn Curve.at(self, fraction: F64) -> F64 { F64(@height(step_at(fraction))) / F64(unit) }

fn Curve.height(self, step: Step) -> Int {
  s = offset_of(step)
  @c0 + times(s, @c1 + times(s, @c2 + times(s, @c3 + times(s, @c4 + times(s, @c5)))))
}

fn to_fixed_point(number: F64) -> Int? { (number * F64(unit)).to_int() }

fn step_at(fraction: F64) -> Step { (fraction * F64(steps)).to_int_clamped(0, steps - 1) }

fn offset_of(step: Step) -> Int { (step - steps / 2) * (1 << 12) }

fn times(offset: Int, value: Int) -> Int { Int((i128(offset) * i128(value)) >> 64) }
