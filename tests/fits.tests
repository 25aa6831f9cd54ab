// Runs either kind of fit, and counts its calls of the function.

import samplers { Table, fit, fit_log }

pub type Kind = plain | log

// These have the package's own defaults.
pub data Limits { tolerance: F64 = 1e-10, max_pieces: Int = 10_000, max_splits: Size = 50_000 }

// The function is a density or its logarithm, as the kind requires.
pub fn Kind.fit(
  self,
  function: fn(F64) -> F64,
  low: F64,
  high: F64,
  limits: Limits = Limits {},
) -> Table {
  Limits { tolerance, max_pieces, max_splits } = limits
  match self {
    :plain => fit(function, low, high, [], tolerance, max_pieces, max_splits)
    :log => fit_log(function, low, high, [], tolerance, max_pieces, max_splits)
  }
}

// These two return what this kind's function would, where the density has this value or logarithm.
pub fn Kind.for_density(self, density: F64) -> F64 {
  match self {
    :plain => density
    :log => density.ln()
  }
}

pub fn Kind.for_log(self, log: F64) -> F64 {
  match self {
    :plain => log.exp()
    :log => log
  }
}

pub fn Kind.count_calls(
  self,
  function: fn(F64) -> F64,
  low: F64,
  high: F64,
  limits: Limits = Limits {},
) -> Int {
  var calls = Calls {}
  _ = @fit(x => calls.make(function, x), low, high, limits)
  calls.count()
}

// The places at which a function has been called, in order.
pub data Calls { places: List<F64> = [] }

pub fn Calls.make(edit self, function: fn(F64) -> F64, x: F64) -> F64 {
  @places.push(x)
  function(x)
}

pub fn Calls.count(self) -> Int { @places.size }
