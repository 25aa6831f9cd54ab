// What a search of a log density has learned, for the integration to use. A plain fit has none.

import ./refusal { Reading }

// Each list runs from left to right.
pub data Hints {
  // Places where a cell has to end, so that the mass around them can't go unseen. None is an
  // anchor.
  edges: List<F64> = [],
  // The NaNs and infinities that the search met. They're judged as if the mesh had met them.
  broken: List<Reading> = [],
  // The last float before each finite end that the density rises to so steeply that it could pass
  // for a pole, though it has a top.
  cliffs: List<F64> = [],
  // The infinite ends whose tails have died away. Where those drop to 0, they haven't overflowed.
  dead_tails: List<F64> = [],
  // How far the rounding of the function's values can put a share off, however well it's
  // integrated.
  least_error: F64 = 0.0,
}

// Returns the first edge that's passed on the way from one place to another, or that's at the
// second.
pub fn Hints.next_edge(self, from: F64, to: F64) -> F64? {
  if from < to {
    @edges_between(from, to).first_where(at => at != from)
  } else {
    @edges_between(to, from).last_where(at => at != from)
  }
}

pub fn Hints.has_cliff(self, last: F64) -> Bool {
  @cliffs.get(@cliffs.partition_point(at => at < last)) == last
}

pub fn Hints.broken_between(self, low: F64, high: F64) -> Reading? {
  first = try @broken.get(@broken.partition_point(reading => reading.at < low))
  if first.at <= high { first } else { none }
}

pub fn Hints.edges_between(self, low: F64, high: F64) -> [F64] {
  rest = @edges[@edges.partition_point(at => at < low)..]
  rest[..rest.partition_point(at => at <= high)]
}
