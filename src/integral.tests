import math { pi }
import ./helpers { refusal_of }

const infinity = F64.infinity()

fn integrate(density: fn(F64) -> F64, cuts: [F64]) -> Integral {
  Integral.of(density, cuts, 1e-13, 1000)
}

test "shares and places match a heavy-tailed distribution" {
  cauchy = integrate(x => 1.0 / (1.0 + x * x), [-infinity, infinity])
  expect cauchy.mass.is_near(pi, 1e-13) and cauchy.error < 2e-13
  for step in 0..=100 {
    share = F64(step) / 100.0
    x = cauchy.places_of([share])[0]
    expect (0.5 + x.atan() / pi).is_near(share, cauchy.error)
    expect cauchy.share_below(x).is_near(share, 1e-15)
  }
}

test "a jump that wasn't listed is found" {
  stairs = integrate(x => if x < 0.3 { 1.0 } else { 2.0 }, [0.0, 1.0])
  expect stairs.error < 2e-13 and stairs.share_below(0.3).is_near(0.3 / 1.7, stairs.error)
}

test "a narrow peak is measured from a glimpse of its foot" {
  peaks = integrate(x => (-x * x).exp() + (-(x - 100.0).powi(2)).exp(), [-infinity, infinity])
  expect peaks.share_below(50.0).is_near(0.5, 1e-13)
}

test "running out of splits shows in the error" {
  rough = Integral.of(x => if x < 0.3 { 1.0 } else { 2.0 }, [0.0, 1.0], 1e-13, 3)
  expect rough.error > 1e-9 and rough.share_below(0.3).is_near(0.3 / 1.7, rough.error)
}

test "a density whose integral is infinite is refused" {
  expect refusal_of(() => integrate(x => 1.0 / x, [0.0, 1.0])) == :infinite_mass(0.0)
  expect refusal_of(() => integrate(x => 1.0 / (1.0 - x), [0.0, 1.0])) == :infinite_mass(1.0)
  expect refusal_of(() => integrate(x => 1.0 / x, [1.0, infinity])) == :infinite_mass(infinity)
  expect integrate(_ => 1.0, [each(-infinity, 0.0), infinity]) fails :infinite_mass(_)
}

test "a density with no mass is refused" {
  expect integrate(_ => 0.0, [0.0, each(1.0, infinity)]) fails :no_mass
}
