import ./helpers { refusal_of }

const infinity = F64.infinity()

test "the cells cover a finite range with no gap or overlap" {
  cells = Mesh.lay(_ => 1.0, [-1.0, 0.3, 2.0]).cells.sorted_by(cell => cell.low)
  expect cells[0].low == -1.0 and cells[cells.size - 1].high == 2.0
  for i in 1..cells.size { expect cells[i - 1].high == cells[i].low }
}

test "the density isn't read at an end, at a break or at zero" {
  cuts = [-1.0, 0.3, 0.1 + 0.2, 2.0]
  mesh = Mesh.lay(x => if x == 0.0 or cuts.has(x) { -1.0 } else { 1.0 }, cuts)
  expect mesh.rough_mass().is_near(3.0, 1e-13)
}

test "a ladder finds the mass at any scale" {
  scale = each(1e-200, 1e-9, 1.0, 1e9, 1e200)
  mesh = Mesh.lay(x => (-x.abs() / scale).exp(), [-infinity, infinity])
  expect (mesh.rough_mass() / scale).is_near(2.0, 1e-4)
}

test "a formula may overflow where it has died away" {
  logistic = Mesh.lay(x => (-x).exp() / (1.0 + (-x).exp()).powi(2), [-infinity, infinity])
  expect logistic.rough_mass().is_near(1.0, 1e-9)
}

test "mass beyond a forgiven NaN is still found" {
  mesh = Mesh.lay(
    x => if x == 64.0 { F64.nan() } else { (-x).exp() + (-(x - 512.0).abs()).exp() },
    [0.0, infinity],
  )
  expect mesh.rough_mass() > 2.5
}

test "a NaN beside real mass is refused" {
  refusal = refusal_of(() => Mesh.lay(x => (3.0 - x).sqrt(), [0.0, infinity]))
  expect refusal is some(:density_not_finite(found)) and found.at > 3.0
}

test "a negative value is refused even in a quiet tail" {
  value = each(-1e-300, -infinity)
  refusal =
    refusal_of(() => Mesh.lay(x => if x > 1e6 { value } else { (-x).exp() }, [0.0, infinity]))
  expect refusal is some(:negative_density(found)) and found.at > 1e6
}

test "the mass that's closer to a pole than any float is in doubt" {
  mesh = Mesh.lay(x => 1.0 / (1.0 - x).sqrt(), [0.0, 1.0])
  expect mesh.doubts.max_by(doubt => doubt.mass) is some(worst)
    and worst.near == 1.0
    and worst.mass.is_near(1e-8, 1e-9)
}

// The proof that a ladder ends rests on a check of each rung, which would panic.
test "a ladder never stalls, between any two awkward anchors" {
  sizes = [
    0.0,
    5e-324,
    F64.smallest_normal(),
    1.0,
    1.0.nextafter(2.0),
    1e308,
    F64.max_value(),
    infinity,
  ]
  (near, far, sign) = (each(sizes), each(sizes), each(1.0, -1.0))
  if near >= far { return }

  // With no mass, a ladder is never idle, so it runs to its last float.
  (low, high) = (min(near * sign, far * sign), max(near * sign, far * sign))
  expect Mesh.lay(_ => 0.0, [low, high]).cells.all(cell => low <= cell.low <= cell.high <= high)
}
