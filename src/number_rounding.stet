// Prints Numbers to a fixed count of decimal places, for reports.

part of number

const max_places = 100

pub data BadPlaces { places: Int }

pub BadPlaces is Shown {
  fn text(self) -> Text {
    "decimal places run from 0 to {max_places}, so {@places} won't do"
  }
}

// Rounds to the nearest, with an exact half going to the even digit. A negative number keeps its
// sign even if it rounds to zero, so that a margin still shows its side.
pub fn Number.rounded_text(self, places: Int) -> Text fails BadPlaces {
  check_places(places)
  figure = with_point(@abs().units(places, :half_even).decimal(), places)
  if @sign() < 0 { "-{figure}" } else { figure }
}

// Returns the largest number that fits in these places and is no more than this one.
internal fn Number.rounded_down(self, places: Int) -> Number fails BadPlaces {
  check_places(places)
  reduced(@units(places, :floor), power_of_ten(places))
}

fn check_places(places: Int) fails BadPlaces {
  if not 0 <= places <= max_places { fail BadPlaces { places } }
}

// How many units of the last place this number comes to.
fn Number.units(self, places: Size, rounding: Round) -> Integer {
  @numerator.mul(power_of_ten(places)).div_rounded(@denominator, rounding)
    else panic("a denominator isn't 0")
}

fn with_point(digits: Str, places: Size) -> Text {
  if places == 0 { return digits }
  padded = digits.pad_start(places + 1, '0')
  point = padded.size - places
  "{padded[..point]}.{padded[point..]}"
}
