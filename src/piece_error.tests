import ./curve { steps, straight }
import ./piece { grain_of }
import ./span { Mark }

test "a piece is tested at both of its ends" {
  integral = Integral.of(_ => 1.0, [0.0, 1.0], 1e-13, 10)

  // This is inside one cell, so no cell's edge can stand in for an end.
  span = Span.between(Mark.of(integral, 0.26), Mark.of(integral, 0.28)) else panic("it has mass")
  (low, high) = each((0.27, 0.28), (0.26, 0.27))
  piece = Piece {
    start: 0.26 * ticks,
    rate: F64(steps) / ticks / 0.02,
    curve: straight,
    low,
    high,
    grain: grain_of(high - low),
    own_error: 0.0,
    error: 0.0,
  }

  expect misfits_of([piece], [span], integral)[0].is_near(0.01, 1e-14)
}
