// Times tiny and unusual uses, which tuning for load.stet could otherwise make slower unnoticed.

import random { Rng }
import samplers { Table, fit }

const infinity = F64.infinity()

fn bell(x: F64) -> F64 { (-x * x / 2.0).exp() }

fn timed<E>(name: Str, count: Int, work: fn() -> F64 fails E) fails E {
  start = Clock.monotonic()
  var total = 0.0
  for _ in 0..count { total += work() }
  Console.print("{name}: {total}")
  Log.line("{name} took {(Clock.monotonic() - start).micros() * 1000 / count} ns each")
}

fn time_table<E>(name: Str, fits: Int, edit rng: Rng, make: fn() -> Table fails E) {
  timed("{name}, fit", fits, () => make().error())
  fitted = make()
  timed("{name}, draw", 2_000_000, () => fitted.draw(edit rng))
  for size in [1, 3, 100] {
    timed(
      "{name}, stream of {size}",
      20_000,
      () => fitted.sorted_draws(size, edit rng).last() else 0.0,
    )
  }

  timed("{name}, restriction", 2000, () => {
    u = 0.9 * rng.float()
    fitted.restrict(fitted.quantile(u), fitted.quantile(u + 0.01)).draw(edit rng)
  })
}

fn main() {
  var rng = random.new(1)
  edges = List.filled_by(10_000, i => F64(i))
  time_table("one piece", 1000, edit rng, () => fit(_ => 1.0, 0.0, 1.0))
  time_table("rough", 1000, edit rng, () => fit(bell, -4.0, 4.0, tolerance: 1e-3))
  time_table("tiny scale", 10, edit rng, () => fit(x => bell(x / 1e-300), -infinity, infinity))
  time_table(
    "10,000 bars",
    1,
    edit rng,
    () => fit(x => 1.0 + x.floor().floor_mod(4.0), 0.0, 10_000.0, edges),
  )
  time_table(
    "300,000 pieces",
    1,
    edit rng,
    () => fit(bell, -infinity, infinity, tolerance: 1e-20, max_pieces: 300_000),
  )
}
