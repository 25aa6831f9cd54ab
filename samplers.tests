import ./src/helpers { points_of, refusal_of, refusal_text }
import ./tests/fits { Calls }
import ./tests/known { Known, bell }

const infinity = F64.infinity()

test "a bell curve has the quantiles in the books" {
  normal = fit(bell, -infinity, infinity)
  expect normal.misses().is_empty() and normal.error() <= 1e-10
  expect normal.mass.is_near(2.5066282746310002, 1e-11)
  expect normal.quantile(0.5).is_near(0.0, 1e-9)
  expect normal.quantile(0.975).is_near(1.959963984540054, 1e-8)
  expect -8.0 < normal.quantile(0.0) < -6.3 and 6.3 < normal.quantile(1.0) < 8.0
}

test "draws have the density's mean and variance" {
  gamma = fit(x => x * x * (-x).exp(), 0.0, infinity)
  var rng = random.new(1)
  draws = List.filled_by(40_000, _ => gamma.draw(edit rng))
  expect (draws.sum() / 40_000.0).is_near(3.0, 0.04)
  expect (draws.sum(x => (x - 3.0).powi(2)) / 40_000.0).is_near(3.0, 0.15)
}

test "the index finds the piece that a plain search does, even at the joins" {
  normal = fit(bell, -infinity, infinity)
  pieces = normal.inverse.pieces
  for piece in pieces {
    join = piece.start / ticks
    for u in [join.nextafter(0.0), join, join.nextafter(1.0)] {
      expect pieces.last_where(other => other.start <= u * ticks)?.at(u * ticks)
        == normal.quantile(u)
    }
  }
}

test "breaks may be unsorted, repeated or outside the range" {
  stairs = fit(x => x.ceil(), 0.0, 3.0, breaks: [2.0, 7.0, 1.0, 2.0, 0.0, -infinity])
  expect stairs.piece_count() == 3 and stairs.quantile(0.75).is_near(2.5, 1e-13)
}

test "with too few pieces, the ones that miss are listed" {
  table_of_two =
    fit(x => if x < 1.0 { 1.0 } else { bell(x) }, 0.0, 4.0, breaks: [1.0], max_pieces: 2)
  expect table_of_two.piece_count() == 2
  expect table_of_two.misses() == [Miss { low: 1.0, high: 4.0, error: table_of_two.error() }]
}

test "a miss prints its range and its whole error" {
  expect fit(x => x, 0.0, 1.0, max_pieces: 1).misses() is [miss]
    and miss.error.to_fixed(6) == "0.250000"
    and "{miss}" == "draws from 0 to 1 may be off by {miss.error} in probability"
}

test "too few pieces for the breaks are refused, with the number that's needed" {
  expect refusal_text(() => fit(_ => 1.0, 0.0, 3.0, breaks: [1.0, 2.0], max_pieces: 2))
    == "max_pieces has to be at least 3"
}

test "a negative density is refused, with the place" {
  refused = refusal_of(() => fit(x => x.sin(), 0.0, 3.2))
  expect refused is some(:negative_density(found))
    and 3.14 < found.at < 3.2
    and found.value == found.at.sin()
  expect "{Refusal.negative_density(Reading { at: 2.5, value: -1.0 })}"
    == "the density is negative at 2.5, where it's -1"
}

test "arguments that make no sense are refused" {
  expect fit(bell, 1.0, each(1.0, 0.0, F64.nan())) fails :bad_range
  expect fit(bell, 0.0, 1.0, breaks: [F64.nan()]) fails :bad_break
  expect fit(bell, 0.0, 1.0, tolerance: each(0.0, -1.0, 1.0, F64.nan())) fails :bad_tolerance
  expect fit(bell, 0.0, 1.0, max_pieces: each(0, -1)) fails :needs_more_pieces(1)
}

data OffTheChart {}

fn charted(x: F64) -> F64 {
  if x > 0.9 { fail OffTheChart {} } else { 1.0 }
}

test "the density's own failure is passed on" { expect fit(charted, 0.0, 1.0) fails OffTheChart {} }

test "a restricted table has its own range and mass" {
  half = fit(bell, -infinity, 30.0).restrict(0.0, infinity, tolerance: 1e-9)
  expect half.low() == 0.0 and half.high() == 30.0 and half.misses().is_empty()
  expect half.mass.is_near(2.5066282746310002 / 2.0, 1e-9)
  expect half.quantile(0.95).is_near(1.959963984540054, 1e-8)
}

test "a table and its parts have the logarithms of their masses" {
  height = each(1e-300, 1.0, 1e300)
  normal = fit(x => height * bell(x), -infinity, infinity)
  expect normal.log_mass.is_near(height.ln() + 0.9189385332046727, 1e-10)
  expect normal.restrict(0.0, infinity).log_mass.is_near(normal.log_mass - 2.0.ln(), 1e-9)
  expect normal.restrict(-infinity, infinity).log_mass == normal.log_mass
}

test "restricting to a rare tail lists what no longer meets the tolerance" {
  tail = fit(bell, -infinity, infinity).restrict(4.0, infinity)
  expect tail.tolerance == 1e-10 and tail.misses().size == tail.piece_count()
}

test "restricting to the whole range changes no draw" {
  normal = fit(bell, -infinity, infinity)
  same = normal.restrict(-infinity, infinity)
  expect same.misses().is_empty()
  for u in [0.0, 0.3, 1.0] { expect same.quantile(u) == normal.quantile(u) }
}

test "a subrange with no mass to speak of is refused" {
  gapped = fit(x => if 1.0 < x < 2.0 { 0.0 } else { bell(x) }, 0.0, infinity, breaks: [1.0, 2.0])
  (low, high) =
    each((-2.0, -1.0), (-1.0, 0.0), (1.0, 2.0), (1.2, 1.3), (6.6, infinity), (9.0, 10.0))
  expect gapped.restrict(low, high) fails :subrange_too_rare
  expect gapped.restrict(high, low) fails :bad_range
}

test "a restriction that makes no sense is refused" {
  cost = fit(x => (-x).exp(), 0.0, infinity)
  tolerance = each(0.0, 1.0, F64.nan())
  expect refusal_text(() => cost.restrict(1.0, 2.0, tolerance))
    == "the tolerance has to be above 0 and below 1"
  expect refusal_text(() => cost.restrict(F64.nan(), 2.0))
    == "the range's low end has to be below its high end"
}

test "a table can be cut down a little at a time" {
  var waits = fit(x => (-x).exp(), 0.0, infinity)
  for step in 1..=100 {
    waits = waits.restrict(F64(step) / 1000.0, infinity, tolerance: 1e-9)
  }

  expect waits.misses() == [] and waits.quantile(0.5).is_near(0.1 + 2.0.ln(), 1e-9)
}

// Each restriction stretches the ticks, and would panic if they overflowed.
test "restricting again and again ends in a refusal" {
  var part = fit(_ => 1.0, 0.0, each(1e-280, 1.0, F64.max_value()))
  (fraction, low) = (each(0.9, 0.5, 1e-3, 1e-13), each(-infinity, 0.0))
  whole_mass = part.mass
  loop {
    part = part.restrict(low, part.high() * fraction) catch refused {
      expect refused == :subrange_too_rare and part.mass / whole_mass * fraction < 0.1
      return
    }

    expect part.mass / whole_mass > F64.epsilon() and part.error() < 1.0
  }
}

// The claims say this in ticks. The prover can't see that scaling by 2^53 is exact.
test "each kind of draw is the quantile of the generator's next float" (seed: u64) {
  (normal, ramp) = (fit(bell, -5.0, 5.0, tolerance: 1e-6), fit(x => x, 0.0, 1.0, tolerance: 1e-6))
  var rng = random.new(seed), twin = random.new(seed)
  for _ in 0..200 {
    (u, v, w) = (twin.float(), twin.float(), twin.float())
    expect normal.draw(edit rng) == normal.quantile(u)
    expect normal.draw_pair(edit rng) == (normal.quantile(v), normal.quantile(1.0 - v))
    expect normal.draw_with(ramp, edit rng) == (normal.quantile(w), ramp.quantile(w))
  }
}

test "a pair is an ordinary draw and its opposite" {
  waits = fit(x => (-x).exp(), 0.0, infinity)
  var rng = random.new(2), twin = random.new(2)
  for _ in 0..1000 {
    (first, second) = waits.draw_pair(edit rng)
    expect first == waits.draw(edit twin)
    expect ((-first).exp() + (-second).exp()).is_near(1.0, 2e-10)
  }
}

test "two tables can be drawn from with the same luck" {
  (level, ramp) = (fit(_ => 1.0, 0.0, 1.0), fit(x => x, 0.0, 1.0))
  var rng = random.new(3), twin = random.new(3)
  for _ in 0..1000 {
    (first, second) = level.draw_with(ramp, edit rng)
    expect first == level.draw(edit twin) and first.is_near(second * second, 2e-10)
  }
}

test "a sorted stream has the size that was asked for, in order and in range" {
  count = each(0, 1, 2, 5000)
  middle = fit(bell, -infinity, infinity).restrict(-1.0, 2.0)
  var rng = random.new(4)
  draws = middle.sorted_draws(count, edit rng).list()
  expect draws.size == count and draws == draws.sorted_by(x => x)
  expect draws.all(x => -1.0 <= x <= 2.0)
}

test "no sorted draw is stale or held back, on either side of a batch's end" {
  count = each(1, 63, 64, 65, 128, 129, 20_000)
  ramp = fit(x => x, 0.0, 1.0)
  var rng = random.new(count), twin = random.new(count)
  var own = random.new(twin.next()), above = 1.0, previous = 0.0
  for rank, x in ramp.sorted_draws(count, edit rng).list() {
    // This is the textbook's recurrence, with no logarithms.
    above *= (1.0 - own.float()).pow(1.0 / F64(count - rank))
    expect (x * x).is_near(1.0 - above, 1e-10) and x > previous
    previous = x
  }
}

test "a sorted stream follows the density" {
  ramp = fit(x => x, 0.0, 1.0)
  var rng = random.new(5)

  // This is the Kolmogorov-Smirnov test, at a level of one in a thousand.
  for rank, x in ramp.sorted_draws(40_000, edit rng).list() {
    expect (x * x).is_near(F64(rank) / 40_000.0, 1.95 / 200.0)
  }
}

test "each rank of a short stream varies as it would in a sample that was sorted" {
  level = fit(_ => 1.0, 0.0, 1.0)
  var rng = random.new(6)
  samples = List.filled_by(10_000, _ => level.sorted_draws(3, edit rng).list())
  for rank in 0..3 {
    mean = F64(rank + 1) / 4.0
    variance = samples.sum(sample => (sample[rank] - mean).powi(2)) / 10_000.0
    expect (samples.sum(sample => sample[rank]) / 10_000.0).is_near(mean, 0.008)
    expect variance.is_near(mean * (1.0 - mean) / 5.0, 0.002)
  }
}

test "a stream of a trillion draws starts at once" {
  level = fit(_ => 1.0, 0.0, 1.0)
  var rng = random.new(7)
  expect level.sorted_draws(1_000_000_000_000, edit rng).get(999) is some(x)
    and x.is_near(1e-9, 1e-10)
}

test "a cut at the range's own end allows for the draws that were rounded onto it" {
  breaks = [-1e9 + 1.0, 0.0]
  boxes = fit(x => if breaks[0] < x < 0.0 { 0.0 } else { 1.0 }, -1e9, 1.0, breaks, max_pieces: 2)
  same = boxes.restrict(-1e9, 1.0)
  expect same.quantile(0.75).is_near(0.5, 2e-10) or same.misses().any(miss => miss.low == 0.0)
}

fn cusp(x: F64) -> F64 { (-(x - 0.3).abs()).exp() }

test "one negative value is enough for a refusal, whichever call returns it" {
  var calls = Calls {}
  _ = fit(x => calls.make(cusp, x), -1.0, infinity)
  for call in 0..calls.count() by 7 {
    at = calls.places[call]
    refused = refusal_of(() => fit(x => if x == at { -1e-300 } else { cusp(x) }, -1.0, infinity))
    expect refused == :negative_density(Reading { at, value: -1e-300 })
  }
}

fn true_error(fitted: Table, known: Known, u: F64, x: F64) -> F64 {
  (from, to) = (known.share_below(fitted.low()), known.share_below(fitted.high()))
  ((known.share_below(x) - from) / (to - from) - u).abs()
}

// A restricted piece was tested in the whole table. Its points are carried over as steps, since
// across a gap, rounding a uniform number by one bit can give quite another draw.
fn error_at_test_points(fitted: Table, whole: Table, piece: Piece, known: Known) -> F64 {
  tested = whole.inverse.pieces.first_where(other => other.low == piece.low) else panic("it's lost")
  var worst = 0.0
  for point in points_of(tested, 20) {
    x = tested.at(point * ticks)
    u = (piece.start + F64(tested.step_at(point * ticks)) / piece.rate) / ticks
    if fitted.low() <= x <= fitted.high() { worst = max(worst, true_error(fitted, known, u, x)) }
  }

  worst
}

// Unlike those in tests/checks.tests, this looks inside the table. It holds each piece to its own
// recorded error, and has it listed if it's truly over the tolerance.
fn expect_true_piece_errors(fitted: Table, whole: Table, known: Known) {
  misses = fitted.misses()
  for piece in fitted.inverse.pieces {
    error = error_at_test_points(fitted, whole, piece, known)
    expect error <= piece.error
    expect error <= fitted.tolerance
      or misses.any(
        miss => piece.low <= miss.low and miss.high <= piece.high and error <= miss.error
      )

    // A piece aims for half of the tolerance, to leave this much room between its test points.
    for point in points_of(piece, 101) {
      u = point.clamp(0.0, 1.0)  // A restriction may have cut the piece short.
      x = piece.within(u * ticks, fitted.low(), fitted.high())
      expect true_error(fitted, known, u, x) <= 2.0 * piece.error
    }
  }
}

test "after fit, each piece that's truly over the tolerance is listed" {
  (known, tolerance) = (each(Known.all), each(1e-3, 1e-7, 1e-11))
  (max_pieces, max_splits) = (each(1, 5, 30, 100, 1000), each(0, 10, 1000))
  fitted = fit(x => known.density(x), known.low, known.high, [], tolerance, max_pieces, max_splits)
  expect_true_piece_errors(fitted, fitted, known)
}

test "after restrict, each piece that's truly over the tolerance is listed" {
  (known, tolerance, max_pieces) = (each(Known.all), each(1e-5, 1e-10), each(30, 1000))
  whole = fit(x => known.density(x), known.low, known.high, [], tolerance, max_pieces)
  for (from, to) in [(0.0, 0.03), (0.1, 0.9), (0.25, 0.5), (0.55, 0.65), (0.9, 1.0)] {
    part = whole.restrict(whole.quantile(from), whole.quantile(to))
    expect_true_piece_errors(part, whole, known)
    expect_true_piece_errors(part.restrict(part.quantile(0.1), part.quantile(0.8)), whole, known)

    // The errors aren't inflated either, which would list every piece.
    expect part.error() <= 2.01 * whole.error() / (to - from - 2.0 * whole.error())
  }
}

test "a chain of restrictions is as accurate as a single one, and says so" (
  known: Known,
  seed: u32,
) {
  var rng = random.new(seed)
  tolerance = [1e-5, 1e-10, 1e-13][rng.below(3)]
  whole = fit(x => known.density(x), known.low, known.high, [], tolerance)
  var part = copy whole
  for _ in 0..rng.between(1, 80) {
    low = [-infinity, part.low(), part.quantile(0.05 * rng.float())][rng.below(3)]
    high = [infinity, part.high(), part.quantile(1.0 - 0.05 * rng.float())][rng.below(3)]
    part = part.restrict(low, high)
  }

  expect part.error() <= 2.1 * (whole.error() + 1e-13) / (part.mass / whole.mass)
  expect_true_piece_errors(part, whole, known)
}

test "the rounding in a long chain of restrictions is counted" {
  var part = fit(_ => 1.0, 0.0, 1.0).restrict(0.9, 0.9001)
  for step in 1..=20_000 { part = part.restrict(0.9 + F64(step) * 1e-9, 0.9001) }
  expect ((part.quantile(0.5) - part.low()) / (part.high() - part.low())).is_near(0.5, part.error())
}

test "no tolerance finer than rounding is ever met" {
  level = fit(_ => 1.0, 0.0, 1.0, tolerance: 4.0 * F64.epsilon(), max_pieces: 8, max_splits: 0)
  expect level.misses().size == level.piece_count()
}
