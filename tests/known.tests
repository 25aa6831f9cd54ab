// Distributions whose shares are known exactly, so that a table is judged without its own integral.

import math { pi }

const infinity = F64.infinity()

// The standard normal, with a height of 1.
pub fn bell(x: F64) -> F64 { log_bell(x).exp() }
pub fn log_bell(x: F64) -> F64 { -x * x / 2.0 }
pub fn bell_cdf(x: F64) -> F64 { (-x / 2.0.sqrt()).erfc() / 2.0 }

pub table Known | low: F64  | high: F64 {
  normal        | -infinity | infinity
  exponential   | 0.0       | infinity
  cauchy        | -infinity | infinity
  pole          | 0.0       | 1.0
  touching_zero | -1.0      | 2.0
  gapped        | 0.0       | 1.0
}

pub fn Known.density(self, x: F64) -> F64 {
  match self {
    :normal => bell(x)
    :exponential => (-x).exp()
    :cauchy => 1.0 / (1.0 + x * x)
    :pole => 1.0 / x.sqrt()
    :touching_zero => x * x
    :gapped => if 0.3 < x < 0.8 { 0.0 } else { 1.0 }
  }
}

pub fn Known.share_below(self, x: F64) -> F64 {
  match self {
    :normal => bell_cdf(x)
    :exponential => -(-x).expm1()
    :cauchy => 0.5 + x.atan() / pi
    :pole => x.sqrt()
    :touching_zero => (x * x * x + 1.0) / 9.0
    :gapped => 2.0 * (min(x, 0.3) + max(x - 0.8, 0.0))
  }
}
