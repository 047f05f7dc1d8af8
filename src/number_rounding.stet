// Prints Numbers to a fixed count of decimal places, for reports.

part of number

const max_places = 100

pub data BadPlaces { places: Int }

pub BadPlaces is Shown {
  fn text(self) -> Text {
    "decimal places run from 0 to {max_places}, so {@places} won't do"
  }
}

// No other count of units of the last place is nearer to this number, or as near and even.
pub spec fn Number.is_nearest(self, units: Int, places: Int) -> Bool {
  twice = 2 * max(@overshoot(units, places), -@overshoot(units, places))
  twice < @denominator.value() or (twice == @denominator.value() and units % 2 == 0)
}

// How many units of the last place a count of them is above this number, times the denominator.
pub spec fn Number.overshoot(self, units: Int, places: Int) -> Int {
  units * @denominator.value() - @numerator.value() * Int(10).power(places)
}

// Rounds to the nearest, with an exact half going to the even digit. A negative number keeps its
// sign even if it rounds to zero, so that a margin still shows its side.
pub fn Number.rounded_text(self, places: Int) -> Text fails BadPlaces {
  claim succeeds == (0 <= places <= 100)
  claim if succeeds { is_faithful(result, @value(), places) }
  claim if succeeds { @is_nearest(units_shown(result), places) }
  claim if succeeds { has_minus(result) == @value().below(whole(0)) }

  check_places(places)
  @text_to(places)
}

// The same, with no limit on the places.
internal fn Number.text_to(self, places: Size) -> Text {
  claim is_faithful(result, @value(), places) and @is_nearest(units_shown(result), places)
  claim has_minus(result) == @value().below(whole(0))

  units = @units(places, :half_even)
  proof reading_a_decimal(units.magnitude.value())
  figure = with_point(units.magnitude.decimal(), places)
  proof adding_a_minus(figure)
  if @sign() < 0 { "-{figure}" } else { figure }
}

// Returns the largest number that fits in these places and is no more than this one.
internal fn Number.rounded_down(self, places: Size) -> Number {
  spec scale = Int(10).power(places)
  claim result.value().fits(scale) and result.value().at_most(@value())
  claim is_close(result.value(), @value(), scale)
  claim vanishes(@value(), places) or (result.value() == whole(0)) == (@value() == whole(0))

  units = @units(places, :floor)
  proof comparing_ratios(units.value(), scale, @numerator.value(), @denominator.value())
  proof comparing_ratios(0, 1, @numerator.value(), @denominator.value())
  proof comparing_ratios(0, 1, units.value(), scale)
  proof ratio_fits(units.value(), scale)
  reduced(units, power_of_ten(places))
}

// Returns the places asked for, or more if rounding down to them would make this number vanish.
internal fn Number.places_to_show_a_digit(self, asked: Int) -> Size fails BadPlaces {
  claim succeeds == (0 <= asked <= 100)
  claim if succeeds { are_just_enough(result, asked, @value()) }

  check_places(asked)
  var places: Size = asked, scaled = @numerator.mul(power_of_ten(asked))
  while @sign() > 0 and scaled.compare(@denominator) < 0 {
    invariant scaled.value() == @numerator.value() * Int(10).power(places)
    invariant places == asked or (places > asked and vanishes(@value(), places - 1))

    proof comparing_ratios(1, Int(10).power(places), @numerator.value(), @denominator.value())
    (places, scaled) = (places + 1, scaled.mul_int(10))
  }

  proof comparing_ratios(1, Int(10).power(places), @numerator.value(), @denominator.value())
  places
}

fn check_places(places: Int) fails BadPlaces {
  if not 0 <= places <= max_places { fail BadPlaces { places } }
}

// How many units of the last place this number comes to.
fn Number.units(self, places: Size, rounding: Round) -> Integer {
  spec scale = Int(10).power(places)
  claim is_close(quotient(result.value(), scale), @value(), scale)
  claim if rounding == :half_even { @is_nearest(result.value(), places) }
  claim if rounding == :floor { @overshoot(result.value(), places) <= 0 }
  claim if @numerator.value() < 0 { result.value() <= 0 } else { result.value() >= 0 }

  units = @numerator.mul(power_of_ten(places)).div_rounded(@denominator, rounding)
    else panic("a denominator isn't 0")
  proof missing_by_under_a_unit(units.value(), scale, @numerator.value(), @denominator.value())
  units
}
