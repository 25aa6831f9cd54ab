import ./helpers { refusal_of }

test "a smooth density is integrated to the last few bits" {
  cell = Cell.measure(x => x.exp(), 1.0, 2.0)
  expect cell.error < 1e-14
  for step in 0..=20 {
    x = 1.0 + F64(step) / 20.0
    expect cell.mass_below(x).is_near(x.exp() - 1.0.exp(), 1e-14)
  }
}

test "the error covers a jump, wherever it is" {
  for step in 1..1000 {
    jump = F64(step) / 1000.0
    cell = Cell.measure(x => if x < jump { 1.0 } else { 0.0 }, 0.0, 1.0)
    expect cell.mass.is_near(jump, cell.error)
    expect cell.mass_below(jump).is_near(jump, cell.error)
  }
}

test "a peak that only one point saw is on an edge of the finer cells" {
  peak = point(0.0, 1.0, each(0..point_count))
  cell = Cell.measure(x => if x == peak { x + 0.001 } else { x }, 0.0, 1.0)
  expect cell.finer_edges() is some(edges) and edges.has(peak)
}

test "a cell between neighboring floats can't be made finer" {
  expect Cell.measure(x => x, 1.0, 1.0.nextafter(2.0)).finer_edges() is none
}

test "a bad value is refused, with its place" {
  expect refusal_of(() => Cell.measure(x => x - 0.001, 0.0, 1.0))
    == :negative_density(Reading { at: 0.0, value: -0.001 })
  expect refusal_of(() => Cell.measure(x => 1.0 / x, 0.0, 1.0))
    == :density_not_finite(Reading { at: 0.0, value: F64.infinity() })
  expect Cell.measure(_ => 1e300, 0.0, 1e300) fails :infinite_mass(_)
}
