// The simplest thing that a plan can need.

// The positions of some methods, of which any one would do.
pub type Choice = List<Int>

pub spec fn meets(picks: [Int], choice: [Int]) -> Bool {
  any at in choice { picks.has(at) }
}

// What a plan has apart from these picks.
pub spec fn rest_of(plan: [Int], picks: [Int]) -> [Int] { plan.filter(at => not picks.has(at)) }

// Each of the plan's methods is picked, or else is in the rest and isn't banned.
pub spec fn is_rest(rest: [Int], plan: [Int], picked: Set<Int>, banned: Set<Int>) -> Bool {
  every at in plan { picked.has(at) or (rest.has(at) and not banned.has(at)) }
}

pub spec fn is_choice_left(open: [Int], choice: [Int], picked: Set<Int>, banned: Set<Int>) -> Bool {
  every at in choice { not picked.has(at) and (banned.has(at) or open.has(at)) }
}

pub fn is_met(choice: Choice, picked: Set<Int>) -> Bool { choice.any(at => picked.has(at)) }

// Returns the methods that are still to choose from, or none if one has been picked.
pub fn open_choice(choice: Choice, picked: Set<Int>, banned: Set<Int>) -> Choice? {
  claim if result is some(open) { is_choice_left(open, choice, picked, banned) }

  if is_met(choice, picked) { return none }
  choice.filter(at => not banned.has(at))
}

pub proof fn nothing_picked(plan: [Int]) { claim identical(rest_of(plan, []), plan) }
