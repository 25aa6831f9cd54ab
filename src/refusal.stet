// The reasons for which a table isn't made.

// What the density returned at one place.
pub data Reading { at: F64, value: F64 }

pub type Refusal =
  | negative_density(Reading)
  | density_not_finite(Reading)
  | infinite_mass(F64)
  | no_mass
  | needs_more_pieces(Int)
  | bad_range
  | bad_break
  | bad_tolerance
  | subrange_too_rare
  | bad_factor
  | bad_offset
  | conversion_overflows

pub Refusal is Shown {
  fn text(self) -> Text {
    match self {
      :negative_density(found) => "the density is negative at {found.at}, where it's {found.value}"
      :density_not_finite(found) => {
        "the density is {found.value} at {found.at}; if only that point is bad, list it as a break"
      }
      :infinite_mass(near) => "the density's integral is infinite or too large, near {near}"
      :no_mass => "no mass was found; if the density has a narrow peak, list its place as a break"
      :needs_more_pieces(count) => "max_pieces has to be at least {count}"
      :bad_range => "the range's low end has to be below its high end"
      :bad_break => "a break is NaN"
      :bad_tolerance => "the tolerance has to be above 0 and below 1"
      :subrange_too_rare => "the subrange's mass is lost in the table's error; fit a table to it"
      :bad_factor => "the factor has to be a finite number other than 0"
      :bad_offset => "the offset has to be a finite number"
      :conversion_overflows => "in the new units, a piece of the table is too large for a float"
    }
  }
}

// Returns what's wrong with a reading, if a density can't have that value.
pub fn Reading.refusal(self) -> Refusal? {
  claim (result is none) == (0.0 <= @value <= F64.max_value())
  claim (result is some(:negative_density(_))) == (@value < 0.0)
  claim if result is some(:negative_density(found)) { identical(found, self) }

  if @value < 0.0 { return :negative_density(self) }
  if not @value.is_finite() { return :density_not_finite(self) }
  none
}
