test "a mark that steps back is passed over" {
  marks = [(0.0, 0.0), (1.0, 0.5), (2.0, each(0.4, F64.nan())), (3.0, 1.0)]
  spans = spans_along(marks.map(((at, share)) => Mark { at, share }))
  expect spans.map(span => (span.from.at, span.to.at)) == [(0.0, 1.0), (1.0, 3.0)]
}
