// Compares the package with its plain model in plain/. Every answer has to match to the last bit.

import random { Rng }
import samplers { Refusal, Table, fit }
import /src/helpers { refusal_of }
import ./fits { Calls, Limits }
import ./generated { Formula }
import ./known { bell }
import ./plain/plain

const infinity = F64.infinity()

fn expect_same(found: [F64], wanted: [F64]) {
  expect found.size == wanted.size
  for i, x in found { expect x.bits() == wanted[i].bits() }
}

// Both versions read the density at the same places, and give the same refusal or the same table.
fn expect_same_fit(
  density: fn(F64) -> F64,
  low: F64,
  high: F64,
  breaks: [F64] = [],
  limits: Limits = Limits {},
) {
  Limits { tolerance, max_pieces, max_splits } = limits
  var calls = Calls {}, plain_calls = Calls {}
  model = plain.fit(
    x => plain_calls.make(density, x),
    low,
    high,
    breaks,
    tolerance,
    max_pieces,
    max_splits,
  ) catch refusal {
    found = refusal_of(() => fit(density, low, high, breaks, tolerance, max_pieces, max_splits))
    expect found.map(reason => "{reason}") == "{refusal}"
    return
  }

  fitted = fit(x => calls.make(density, x), low, high, breaks, tolerance, max_pieces, max_splits)
  expect_same(calls.places, plain_calls.places)

  var rng = random.new(calls.count())
  expect_same_table(fitted, model, edit rng)
  expect_same_parts(fitted, model, edit rng, depth: 2)
}

fn expect_same_table(fitted: Table, model: plain.Table, edit rng: Rng) {
  expect fitted.piece_count() == model.piece_count()
  expect_same(
    [fitted.low(), fitted.high(), fitted.mass, fitted.log_mass, fitted.error()],
    [model.low(), model.high(), model.mass, model.log_mass, model.error()],
  )
  expect_same(
    fitted.misses().flat_map(miss => [miss.low, miss.high, miss.error]),
    model.misses().flat_map(miss => [miss.low, miss.high, miss.error]),
  )

  for join in model.joins() + [0.0, 1.0] {
    for u in [join - 1e-9, join.nextafter(0.0), join, join.nextafter(1.0), join + 1e-9] {
      if 0.0 <= u <= 1.0 { expect_same([fitted.quantile(u)], [model.quantile(u)]) }
    }
  }

  expect_same_draws(fitted, model, rng.below(200), edit rng)
}

fn expect_same_draws(fitted: Table, model: plain.Table, count: Size, edit rng: Rng) {
  var twin = copy rng
  for _ in 0..count {
    expect_same([fitted.quantile(rng.float())], [model.quantile(twin.float())])
    expect_same([fitted.draw(edit rng)], [model.draw(edit twin)])
    expect fitted.draw_pair(edit rng) == model.draw_pair(edit twin)
    expect fitted.draw_with(fitted, edit rng) == model.draw_with(model, edit twin)
  }

  var stream = fitted.sorted_draws(count, edit rng)
  var plain_stream = model.sorted_draws(count, edit twin)
  for _ in 0..count + 2 {
    expect stream.remaining == plain_stream.remaining
    expect stream.least_next() == plain_stream.least_next()
    expect stream.next() == plain_stream.next()
  }

  expect rng.next() == twin.next()
}

// Restricts both tables, at ordinary places and at awkward ones, and then restricts the results.
fn expect_same_parts(fitted: Table, model: plain.Table, edit rng: Rng, depth: Int) fails Refusal {
  if depth == 0 { return }
  for _ in 0..3 {
    (a, b) = (any_cut(model, edit rng), any_cut(model, edit rng))
    (low, high) = (min(a, b), max(a, b))

    // With this tolerance every piece is listed, so all their errors are compared.
    plain_part = model.restrict(low, high, 1e-30) catch refusal {
      expect refusal_of(() => fitted.restrict(low, high, 1e-30)) == refusal
      continue
    }

    part = fitted.restrict(low, high, 1e-30)
    expect_same_table(part, plain_part, edit rng)
    expect_same_parts(part, plain_part, edit rng, depth - 1)
  }
}

fn any_cut(model: plain.Table, edit rng: Rng) -> F64 {
  match rng.below(8) {
    0 => [-infinity, model.low(), model.quantile(0.0), -0.0][rng.below(4)]
    1 => [infinity, model.high(), model.quantile(1.0), 0.0][rng.below(4)]
    2 | 3 => model.quantile(model.joins()[rng.below(model.piece_count())].clamp(0.0, 1.0))
    4 => model.quantile(rng.float()) / 2.0 + model.quantile(rng.float()) / 2.0
    else => model.quantile(rng.float())
  }
}

test "everyday densities" {
  expect_same_fit(x => bell((x - 3.0) / 0.7), -infinity, infinity)
  expect_same_fit(x => x.pow(2.5) * (-x).exp(), 0.0, infinity)
  expect_same_fit(x => bell(x.ln()) / x, 0.0, infinity)
  expect_same_fit(x => x.pow(-0.3) * (1.0 - x).pow(1.2), 0.0, 1.0)
  expect_same_fit(x => 1.0 / (1.0 + x * x), -infinity, infinity)
  expect_same_fit(x => bell(x) + bell(x - 14.0) / 3.0, -infinity, infinity)
  expect_same_fit(x => if x < 2.0 { x } else { (-x).exp() }, 0.0, 30.0, [2.0, 5.0])
}

test "awkward densities" {
  expect_same_fit(_ => 1.0, -1.0, 1.0)
  expect_same_fit(_ => 1e-300, -F64.max_value(), F64.max_value())
  expect_same_fit(x => bell(x / 1e-300), -infinity, infinity)
  expect_same_fit(x => bell(x - 1e12), 1e12 - 9.0, 1e12 + 9.0, [], Limits {
    max_splits: 50,
    max_pieces: 300,
  })

  expect_same_fit(x => 1.0 / (x * (1.0 - x)).sqrt(), 0.0, 1.0, [], Limits {
    max_splits: 500,
    max_pieces: 300,
  })

  for breaks in [List<F64>(), [0.3, 0.8]] {
    expect_same_fit(x => if 0.3 < x < 0.8 { 0.0 } else { 1.0 }, 0.0, 1.0, breaks)
  }
}

test "gaps and rounding" {
  limits = each(Limits {}, Limits { tolerance: 0.15 }, Limits { max_splits: 3 })
  expect_same_fit(x => if 0.4 < x < 0.6 { 0.0 } else { 1.0 }, 0.0, 1.0, [], Limits {
    ..limits,
    max_pieces: 1,
  })

  expect_same_fit(
    x => if 90.0 < x < 95.0 { 0.0 } else { (-x / 100.0).exp() },
    0.0,
    infinity,
    [],
    limits,
  )
  expect_same_fit(
    x => if 0.63 < x - 1e6 < 0.67 { 0.0 } else { bell(x - 1e6) },
    1e6 - 20.0,
    1e6 + 20.0,
    [],
    limits,
  )
}

test "the piece limit stops at the same piece, even among ties" {
  limits = Limits { tolerance: each(1e-10, 1e-20), max_pieces: each(1, 2, 3, 10, 65, 180) }
  expect_same_fit(bell, -5.0, 5.0, [], limits)
  expect_same_fit(_ => 1.0, 0.0, 1.0, [], limits)
}

// Whether such a piece is split comes down to the last bit of `PieceError.incurable`.
test "a piece whose error is exactly the tolerance" {
  (jump, max_pieces) = each((0.0025, 9), (0.025, 8), (0.085, 7))
  tolerance = fit(x => step_up(x, jump), 0.0, 1.0, max_pieces: max_pieces, max_splits: 0).error()
  expect_same_fit(x => step_up(x, jump), 0.0, 1.0, [], Limits { tolerance, max_splits: 0 })
}

fn step_up(x: F64, jump: F64) -> F64 {
  if x < jump { 1.0 } else { 2.0 }
}

test "many draws" {
  var rng = random.new(1)
  (fitted, model) = (fit(bell, -infinity, infinity), plain.fit(bell, -infinity, infinity))
  expect_same_draws(fitted, model, 30_000, edit rng)
}

test "generated densities of ordinary sizes" (formula: Formula, seed: u32) {
  var rng = random.new(seed)
  [a, b, cut] = List.filled_by(3, _ => rng.float() * 6.0 - 3.0) else panic("there are three")
  low = if rng.chance(0.3) { -infinity } else { -8.0 * rng.float() }
  high = if rng.chance(0.3) { infinity } else { 8.0 * rng.float() }
  expect_same_fit(x => formula.at(x, a, b), low, high, [cut], Limits {
    tolerance: 10.0.pow(-1.0 - 16.0 * rng.float()),
    max_pieces: rng.between(1, 300),
    max_splits: rng.below(200),
  })
}

test "any arguments" (
  formula: Formula,
  a: F64,
  b: F64,
  ends: (F64, F64),
  breaks: [F64; 2],
  digits: u8,
) {
  (low, high) = (min(ends.0, ends.1), max(ends.0, ends.1))
  limits = Limits { tolerance: 0.5.powi(Int(digits) + 1), max_pieces: 60, max_splits: 60 }
  expect_same_fit(x => formula.at(x, a, b), low, high, breaks, limits)
}
