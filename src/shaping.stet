// Shapes a piece for a span, from a survey of where the span's mass lies.

import ./curve { Curve, knots, steps, straight }
import ./integral { Integral }
import ./piece { Piece, grain_of, is_sound, ticks }
import ./span { Span }

// A piece may leave out a thin end whose mass is this part of the tolerance.
const thin_end = 0.01

// The places in a span that its piece and its split depend on. `first` and `last` are where it
// would begin and end without its thin ends.
pub type Landmark = first | last | median | knot1 | knot2 | knot3 | knot4

const landmark_count = Landmark.all.size

// Returns the fraction of a span's mass that's below it, given the fraction in each thin end.
fn Landmark.fraction(self, thin: F64) -> F64 {
  match self {
    :first => thin
    :last => 1.0 - thin
    :median => 0.5
    :knot1 => knots[1]
    :knot2 => knots[2]
    :knot3 => knots[3]
    :knot4 => knots[4]
  }
}

pub type Survey { places: [F64; landmark_count] }

pub fn Survey.at(self, landmark: Landmark) -> F64 { @places[Int(landmark)] }

// A NaN passes, and is left to the check in `shape_piece`.
pub spec fn covers(span: Span, survey: Survey) -> Bool {
  (first, last) = (survey.at(:first), survey.at(:last))
  not (first < span.from.at or last < span.from.at or last > span.to.at)
}

pub fn surveys_of(spans: [Span], integral: Integral, tolerance: F64) -> List<Survey> {
  claim result.size == spans.size and every i, span in spans { covers(span, result[i]) }

  var shares = List<F64>()
  shares.reserve(spans.size * landmark_count)
  for span in spans { shares.extend(landmark_shares(span, tolerance)) }
  places = integral.places_of(shares)
  List.filled_by(
    spans.size,
    i => Survey.of(spans[i], places[i * landmark_count..][..landmark_count]),
  )
}

fn landmark_shares(span: Span, tolerance: F64) -> [F64; landmark_count] {
  thin = min(tolerance * thin_end / span.share(), 0.125)
  var shares = [0.0; landmark_count]
  for i, landmark in Landmark.all { shares[i] = span.share_at(landmark.fraction(thin)) }
  shares
}

fn Survey.of(span: Span, places: [F64]) -> Survey {
  require places.size == landmark_count

  claim covers(span, result)

  // Where the density is 0, many places have the same share, and some may be outside the span.
  var inside = [0.0; landmark_count]
  for i, place in places { inside[i] = place.clamp(span.from.at, span.to.at) }
  Survey { places: inside }
}

// Returns the span's piece, whose error has yet to be measured.
pub fn shape_piece(span: Span, survey: Survey) -> Piece {
  claim if covers(span, survey) { span.holds(result) }

  (low, high) = trimmed_ends(span, survey)
  width = high - low
  var heights = [0.0, 0.0, 0.0, 0.0, 0.0, 1.0]
  for i, knot in [Landmark.knot1, :knot2, :knot3, :knot4] {
    heights[i + 1] = (survey.at(knot) - low) / width
  }

  // A straight line always rises, and if it fits badly then the piece is split.
  curve = Curve.through(heights) else straight
  (start, rate) = (span.from.share * ticks, F64(steps) / ticks / span.share())
  grain = grain_of(width)
  if not is_sound(start, rate, low, high, grain) { panic("a span's places and shares are finite") }
  Piece { start, rate, curve, low, high, grain, own_error: 0.0, error: 0.0 }
}

// Returns the span's ends, without any long stretch that has next to no mass. The last piece of a
// tail would meet the tolerance with it, but its rare draws would be wild enough to spoil a mean.
fn trimmed_ends(span: Span, survey: Survey) -> (F64, F64) {
  claim if covers(span, survey) { not result.0 > result.1 }

  (first, last) = (survey.at(:first), survey.at(:last))
  long = (span.to.at - span.from.at) / 16.0
  low = if first - span.from.at > long { min(first, last) } else { span.from.at }
  high = if span.to.at - last > long { last } else { span.to.at }
  (low, high)
}
