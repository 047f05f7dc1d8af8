// The simplest thing that a plan can need.

// The positions of some methods, of which any one would do.
pub type Choice = List<Int>

pub spec fn meets(picks: [Int], choice: [Int]) -> Bool {
  any at in choice { picks.has(at) }
}

// The picks apart from those that a search has taken already.
pub spec fn rest_of(picks: [Int], taken: [Int]) -> [Int] { picks.filter(at => not taken.has(at)) }

// Each of the picks is taken, or else is in the rest and isn't banned.
pub spec fn is_rest(rest: [Int], picks: [Int], taken: Set<Int>, banned: Set<Int>) -> Bool {
  every at in picks { taken.has(at) or (rest.has(at) and not banned.has(at)) }
}

pub spec fn is_choice_left(open: [Int], choice: [Int], taken: Set<Int>, banned: Set<Int>) -> Bool {
  every at in choice { not taken.has(at) and (banned.has(at) or open.has(at)) }
}

pub fn is_met(choice: Choice, picks: Set<Int>) -> Bool { choice.any(at => picks.has(at)) }

// Returns the methods that are still to choose from, or none if one has been taken.
pub fn open_choice(choice: Choice, taken: Set<Int>, banned: Set<Int>) -> Choice? {
  claim if result is some(open) { is_choice_left(open, choice, taken, banned) }

  if is_met(choice, taken) { return none }
  choice.filter(at => not banned.has(at))
}

pub proof fn nothing_taken(picks: [Int]) { claim identical(rest_of(picks, []), picks) }
