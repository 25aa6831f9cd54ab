// What the tests build their generated inputs from.

import random { Rng }
import ./known { bell }

// The two bounds are on the exponent.
pub fn power_of_ten(edit rng: Rng, least: F64, most: F64) -> F64 {
  10.0.pow(least + (most - least) * rng.float())
}

// These are meant to be given any two numbers, however absurd a density that makes.
pub type Formula = level | bell | power | wave | noise | step

pub fn Formula.at(self, x: F64, a: F64, b: F64) -> F64 {
  match self {
    :level => a.abs()
    :bell => bell((x - a) / b)
    :power => (x - a).abs().pow(b)
    :wave => (x * a).sin().abs() * bell(x / b)
    :noise => F64((x.bits() *% 0x9e37_79b9_7f4a_7c15) >> 62) * a.abs()
    :step => if x < a { 0.0 } else { b.abs() }
  }
}
