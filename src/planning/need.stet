// What a plan has to have, in terms of its methods alone.
import ./choice { Choice, is_choice_left, is_met, is_rest, meets, open_choice, rest_of }
import ./stack { Stack, methods_for }

pub type Need = one_of(Choice) | stack(Stack)

pub spec fn Need.is_met_by(self, picks: [Int]) -> Bool {
  match self {
    :one_of(choice) => meets(picks, choice)
    :stack(stack) => stack.is_met_by(picks)
  }
}

pub spec fn meets_all(picks: [Int], needs: [Need]) -> Bool {
  every need in needs { need.is_met_by(picks) }
}

pub fn Need.is_met(self, picks: Set<Int>) -> Bool {
  match self {
    :one_of(choice) => is_met(choice, picks)
    :stack(stack) => stack.is_met(picks)
  }
}

pub spec fn are_left_of(open: [Need], needs: [Need], taken: [Int], banned: [Int]) -> Bool {
  opaque
  every picks: [Int] {
    if meets_all(picks, needs) and not meets(rest_of(picks, taken), banned) {
      meets_all(rest_of(picks, taken), open)
    }
  }
}

// Returns what the rest of a plan needs, if it may use the taken methods, and has no banned method.
pub fn open_needs(needs: [Need], taken: [Int], banned: [Int]) -> List<Need> {
  claim are_left_of(result, needs, taken, banned)

  (taken_set, banned_set) = (Set.of(taken), Set.of(banned))
  prove every picks: [Int] {
    meets(rest_of(picks, taken), banned)
      or is_rest(rest_of(picks, taken), picks, taken_set, banned_set)
  }

  needs.filter_map(need => need.open(taken_set, banned_set))
}

spec fn Need.is_left_of(self, need: Need, taken: Set<Int>, banned: Set<Int>) -> Bool {
  opaque
  every picks: [Int] {
    every rest: [Int] {
      if need.is_met_by(picks) and is_rest(rest, picks, taken, banned) { @is_met_by(rest) }
    }
  }
}

fn Need.open(self, taken: Set<Int>, banned: Set<Int>) -> Need? {
  claim if result is some(open) { open.is_left_of(self, taken, banned) }

  match self {
    :one_of(choice) => :one_of(try open_choice(choice, taken, banned))
    :stack(stack) => :stack(try stack.open(taken, banned))
  }
}

// Visits each method that could help, and in a stack, once for each term that it would lower.
pub fn Need.for_each_use(self, visit: fn(Int)) {
  match self {
    :one_of(choice) => for at in choice { visit(at) }
    :stack(stack) => for term in stack.terms {
      for at in methods_for(term) { visit(at) }
    }
  }
}

pub fn count_uses(needs: [Need], methods: Size) -> List<Int> {
  var uses = List.filled(methods, 0)
  for need in needs {
    need.for_each_use(at => { uses[at] += 1 })
  }

  uses
}
