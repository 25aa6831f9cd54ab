// Stretches where a density is 0, and whose ends aren't listed as breaks.

import random
import samplers { Table, fit, fit_log }

const infinity = F64.infinity()

type Kind = plain | log

fn Kind.fit(self, density: fn(F64) -> F64, low: F64, high: F64) -> Table {
  match self {
    :plain => fit(density, low, high)
    :log => fit_log(x => density(x).ln(), low, high)
  }
}

fn paused_wait(x: F64, pause: F64) -> F64 {
  if pause < x < pause + 5.0 { 0.0 } else { (-x / 100.0).exp() }
}

// Returns the share of all the uniform numbers whose draws are strictly between two places.
fn share_drawn(fitted: Table, low: F64, high: F64) -> F64 {
  count = 1 << 53
  first = count.partition_point(i => fitted.quantile(F64(i) / F64(count)) <= low)
  end = count.partition_point(i => fitted.quantile(F64(i) / F64(count)) < high)
  F64(end - first) / F64(count)
}

test "a wait never ends during a pause" {
  waits = each(Kind.all).fit(x => paused_wait(x, 90.0), 0.0, infinity)
  expect waits.misses() == [] and waits.mass.is_near(98.017136, 6e-7)
  expect waits.quantile(0.5).is_near(67.351257, 6e-7)

  var rng = random.new(1)
  for _ in 0..1_000_000 { expect not 90.0 < waits.draw(edit rng) < 95.0 }
}

test "a pause is found wherever it begins" {
  pause = 5.0 * F64(each(1..=30))
  waits = each(Kind.all).fit(x => paused_wait(x, pause), 0.0, infinity)
  expect waits.misses() == [] and share_drawn(waits, pause, pause + 5.0) < 2e-10
}
