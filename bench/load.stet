// The load that the package is tuned on, written as an ordinary caller would. It fits and keeps
// 1,000 tables, and draws from each in every way. The totals go to standard output, so that two
// builds can be compared, and the times go to the log.

import random { Rng }
import samplers { Table, fit }

const infinity = F64.infinity()

type Family = normal | gamma | lognormal | beta | cauchy | two_peaks | piecewise

fn uniform(edit rng: Rng, low: F64, high: F64) -> F64 { low + (high - low) * rng.float() }

fn bell(z: F64) -> F64 { (-z * z / 2.0).exp() }

fn fit_one(family: Family, edit rng: Rng) -> Table {
  (center, spread) = (uniform(edit rng, -5.0, 5.0), uniform(edit rng, 0.5, 3.0))
  (a, b) = (uniform(edit rng, 0.7, 8.0), uniform(edit rng, 1.0, 6.0))
  match family {
    :normal => fit(x => bell((x - center) / spread), -infinity, infinity)
    :gamma => fit(x => x.pow(a - 1.0) * (-x / spread).exp(), 0.0, infinity)
    :lognormal => fit(x => bell((x.ln() - center / 3.0) / (spread / 2.0)) / x, 0.0, infinity)
    :beta => fit(x => x.pow(a - 1.0) * (1.0 - x).pow(b - 1.0), 0.0, 1.0)
    :cauchy => fit(x => 1.0 / (1.0 + ((x - center) / spread).powi(2)), -infinity, infinity)
    :two_peaks => {
      fit(x => bell((x - center) / spread) + bell(x - center - 2.0 * a) / b, -infinity, infinity)
    }
    :piecewise => fit(x => ramp_shelf_tail(x, a, a + b, spread), 0.0, 30.0, breaks: [a, a + b])
  }
}

fn ramp_shelf_tail(x: F64, shelf: F64, tail: F64, spread: F64) -> F64 {
  if x < shelf { 0.2 + x / shelf } else if x < tail { 0.8 } else { ((tail - x) / spread).exp() }
}

fn plain_draws(fitted: Table, edit rng: Rng) -> F64 {
  var total = 0.0
  for _ in 0..200_000 { total += fitted.draw(edit rng) }
  total
}

fn quantiles(fitted: Table, edit rng: Rng) -> F64 {
  var total = 0.0
  for _ in 0..50_000 { total += fitted.quantile(rng.float()) }
  total
}

fn antithetic_pairs(fitted: Table, edit rng: Rng) -> F64 {
  var total = 0.0
  for _ in 0..25_000 {
    (x, opposite) = fitted.draw_pair(edit rng)
    total += (x + opposite) / 2.0
  }

  total
}

fn paired_draws(fitted: Table, other: Table, edit rng: Rng) -> F64 {
  var total = 0.0
  for _ in 0..25_000 {
    (x, y) = fitted.draw_with(other, edit rng)
    total += x - y
  }

  total
}

fn sorted_draws(fitted: Table, edit rng: Rng) -> F64 {
  var total = 0.0
  for x in fitted.sorted_draws(50_000, edit rng) { total += x }
  total
}

fn restrictions(fitted: Table, edit rng: Rng) -> F64 {
  var total = 0.0
  for _ in 0..20 {
    from = uniform(edit rng, 0.0, 0.9)
    to = uniform(edit rng, from + 0.05, 1.0)
    part = fitted.restrict(fitted.quantile(from), fitted.quantile(to))
    for _ in 0..1000 { total += part.draw(edit rng) }
  }

  total
}

fn timed<E>(name: Str, work: fn(Int) -> F64 fails E) fails E {
  start = Clock.monotonic()
  var total = 0.0
  for i in 0..1000 { total += work(i) }
  Console.print("{name}: {total}")
  Log.line("{name} took {(Clock.monotonic() - start).ms()} ms")
}

fn main() {
  var rng = random.new(2027), tables = List<Table>()
  timed("fits", i => {
    tables.push(fit_one(Family.all[i % Family.all.size], edit rng))
    F64(tables[i].piece_count())
  })

  timed("draws", i => plain_draws(tables[i], edit rng))
  timed("quantiles", i => quantiles(tables[i], edit rng))
  timed("antithetic", i => antithetic_pairs(tables[i], edit rng))
  timed("paired", i => paired_draws(tables[i], tables[(i + 1) % tables.size], edit rng))
  timed("sorted", i => sorted_draws(tables[i], edit rng))
  timed("restricted", i => restrictions(tables[i], edit rng))
}
