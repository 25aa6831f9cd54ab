// Searches a log density before it's integrated, to learn its height and where its mass is.
//
// In each stretch between two anchors, profile.stet finds the peak and ends.stet judges the ends.
// If neither this nor the integration comes upon any mass, comb.stet is the last resort.

import ../anchors { stretches }
import ../hints { Hints }
import ../refusal { Reading, Refusal }
import ./ends { Ends }
import ./profile { Profile, height_of }
import ./strides { stride_of }

// What was found in one stretch.
type Finding { profile: Profile, ends: Ends }

pub type Search {
  findings: List<Finding>,
  // The highest value that's known.
  pub readonly height: F64,
}

pub fn Search.of<E>(log_density: fn(F64) -> F64 fails E, cuts: [F64], clue: Reading?) -> Search
    fails E {
  stride = stride_of(cuts)
  findings = stretches(cuts).map(((low, high)) => {
    profile = Profile.of(log_density, low, high, clue, stride)
    ends = Ends.of(log_density, profile)
    Finding { profile, ends }
  })

  var height = height_of(clue)
  for found in findings {
    if found.profile.peak.value > height { height = found.profile.peak.value }
  }

  Search { findings, height }
}

// Returns roughly the logarithm of the mass, once the height is taken off each value.
pub fn Search.rough_log_mass(self) -> F64 {
  var most = -F64.infinity()
  for found in @findings {
    most = most.max_ignoring_nan(found.profile.rough_log_mass(@height))
  }

  most
}

// Returns a refusal if the stretch with the most mass diverges.
pub fn Search.divergence(self) -> Refusal? {
  claim result is not some(:negative_density(_))

  heaviest = try @findings.max_by(found => found.profile.rough_log_mass(@height))
  heaviest.ends.divergence(heaviest.profile)
}

pub fn Search.is_level(self) -> Bool { @findings.all(found => found.profile.is_level_at(@height)) }

pub fn Search.hints(self, least_error: F64) -> Hints {
  Hints {
    edges: @findings.flat_map(found => found.profile.edges()).sorted_by(at => at),
    broken: @findings.flat_map(found => found.profile.broken).sorted_by(reading => reading.at),
    cliffs: @findings.flat_map(found => found.ends.cliffs()),
    dead_tails: @findings.flat_map(found => found.ends.dead_tails()),
    least_error,
  }
}
