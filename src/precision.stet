// Advice on how precisely to measure, and its text.
import ./figure { are_just_enough, is_faithful, places_shown, value_shown }
import ./fraction { Fraction, whole }
import ./number { BadPlaces, Number }

// How small an uncertainty has to be. `at_most(0)` means that only an exact value will do.
pub type Precision = under(Number) | at_most(Number)

pub spec fn Precision.admits(self, uncertainty: Fraction) -> Bool {
  match self {
    :under(threshold) => uncertainty.below(threshold.value())
    :at_most(threshold) => uncertainty.at_most(threshold.value())
  }
}

pub spec fn Precision.threshold(self) -> Fraction {
  match self {
    :under(threshold) | :at_most(threshold) => threshold.value()
  }
}

pub fn precision_up_to(threshold: Number, is_included: Bool) -> Precision {
  if is_included { :at_most(threshold) } else { :under(threshold) }
}

pub Precision is Shown {
  fn text(self) -> Text { @worded("{@figure()}") }
}

// Advice rounds down, and not to the nearest, since measuring to a larger figure wouldn't settle
// the matter. It gets more places if it would otherwise vanish.
pub fn Precision.rounded_text(self, places: Int) -> Text fails BadPlaces {
  claim succeeds == (0 <= places <= 100)
  claim if succeeds { are_just_enough(places_in(result), places, @threshold()) }
  claim if succeeds {
    is_faithful(figure_in(result), @threshold(), places_in(result))
  }

  // Whoever follows the text meets the exact advice too, and isn't asked for the impossible.
  claim if succeeds {
    every uncertainty: Fraction {
      if allows(result, uncertainty) { @admits(uncertainty) }
    }
  }

  claim if succeeds and @admits(whole(0)) { allows(result, whole(0)) }

  // It only asks for an exact value if nothing else would do, and it keeps its wording.
  claim if succeeds {
    (value_shown(figure_in(result)) == whole(0)) == (@threshold() == whole(0))
  }

  claim if succeeds { says_under(result) == (self is :under(_)) }

  shown = @figure().places_to_show_a_digit(places)
  @worded(@figure().rounded_down(shown).text_to(shown))
}

fn Precision.figure(self) -> read Number {
  match self {
    :under(threshold) | :at_most(threshold) => threshold
  }
}

fn Precision.worded(self, figure: Str) -> Text {
  claim figure_in(result) == figure and says_under(result) == (self is :under(_))

  match self {
    :under(_) => "under {figure}"
    :at_most(_) => "at most {figure}"
  }
}

// Whether someone who reads this advice would take the uncertainty to be small enough.
pub spec fn allows(advice: [u8], uncertainty: Fraction) -> Bool {
  shown = value_shown(figure_in(advice))
  if says_under(advice) { uncertainty.below(shown) } else { uncertainty.at_most(shown) }
}

pub spec fn says_under(advice: [u8]) -> Bool { advice.starts_with("under ") }

pub spec fn figure_in(advice: [u8]) -> [u8] {
  advice.strip_prefix(if says_under(advice) { "under " } else { "at most " }) else []
}

pub spec fn places_in(advice: [u8]) -> Int { places_shown(figure_in(advice)) }
