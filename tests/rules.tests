// The rules in README.md and NOTES.md that no claim covers.

import random
import samplers { fit }
import sim
import tasks
import /src/helpers { refusal_of }
import ./fits { Kind, Limits }

const infinity = F64.infinity()

fn step(x: F64) -> F64 {
  if x < 0.3 { 1.0 } else { 2.0 }
}

test "the density is only called inside the range, and never at a break or at 0" (
  ends: (F64, F64),
  breaks: [F64; 2],
  jump: F64,
) {
  (low, high) = (min(ends.0, ends.1), max(ends.0, ends.1))
  _ = fit(
    x => {
      expect low < x < high and x != 0.0 and not breaks.has(x)
      (if x < jump { 1.0 } else { 2.0 }) / (1.0 + x * x)
    },
    low,
    high,
    breaks,
    tolerance: 1e-20,
    max_pieces: 4,
    max_splits: 100,
  ) catch _ {}
}

test "the integration subdivides no more often than it may" {
  calls = [0, 100].map(max_splits => {
    limits = Limits { max_pieces: 1, max_splits }
    Kind.plain.count_calls(x => 1.0 + (x * 1e9).sin(), 0.0, 1.0, limits)
  })

  expect 100 * 34 <= calls[1] - calls[0] <= 100 * 51
}

test "if the integral misses the tolerance, every piece is listed" {
  rough = fit(step, 0.0, 1.0, max_splits: 3)
  expect rough.piece_count() > 1 and rough.misses().size == rough.piece_count()
}

test "a NaN in a tail is forgiven only where next to no mass is left" {
  expect fit(x => if x > 40.0 { F64.nan() } else { (-x).exp() }, 0.0, infinity).misses() == []
  refusal =
    refusal_of(() => fit(x => if x > 40.0 { F64.nan() } else { (-0.9 * x).exp() }, 0.0, infinity))
  expect refusal is some(:density_not_finite(found)) and found.at > 40.0
}

test "a thin tail is cut where a hundredth of the tolerance is left" {
  tolerance = each(1e-3, 1e-6, 1e-9)
  waits = fit(x => (-x).exp(), 0.0, infinity, tolerance: tolerance)
  expect ((-waits.quantile(1.0)).exp() / tolerance).is_near(0.01, 1e-4)
}

test "no draw lands in a gap between breaks, even if a restriction ends there" {
  gapped = fit(x => if 1.0 < x < 2.0 { 0.0 } else { 1.0 }, 0.0, 3.0, breaks: [1.0, 2.0])
  for i in -100..=100 {
    expect not 1.0 < gapped.quantile(0.5 + F64(i) * F64.epsilon() / 4.0) < 2.0
  }

  expect gapped.restrict(1.5, 3.0).quantile(0.0) >= 2.0
  expect gapped.restrict(0.0, 1.5).quantile(1.0) <= 1.0

  var rng = random.new(1)
  expect gapped.sorted_draws(1000, edit rng).all(x => not 1.0 < x < 2.0)
}

fn jagged(x: F64) -> F64 { F64(1 + (x.bits() & 1)) }

test "a density that changes from one float to the next keeps all of its mass" {
  fitted = fit(
    x => if 10.0 < x - 1e15 < 90.0 { jagged(x) } else { 1.5 },
    1e15,
    1e15 + 100.0,
    max_pieces: 10,
  )
  expect fitted.mass.is_near(150.0, 1.0)
}

// On the two floats beside the low end, this reads just as a pole with infinite mass would.
test "divergence isn't judged by only the two readings that are closest to an end" {
  expect fit(jagged, 1e15, 1e15 + 100.0).mass.is_near(150.0, 1.0)
}

test "quantile panics on a number outside 0 to 1" {
  level = fit(_ => 1.0, 0.0, 1.0)
  u = each(-1e-300, 1.0.nextafter(2.0), F64.nan())
  sim.allow_panics(1)
  expect tasks.isolated(() => level.quantile(u)) fails tasks.StopReport { .. }
}
