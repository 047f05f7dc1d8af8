// What a plan has to have, in terms of its methods alone.
import ./choice { Choice, is_choice_left, is_met, is_rest, meets, open_choice, rest_of }
import ./stack { Stack, methods_for }

pub type Need = one_of(Choice) | stack(Stack)

pub spec fn Need.is_met_by(self, plan: [Int]) -> Bool {
  match self {
    :one_of(choice) => meets(plan, choice)
    :stack(stack) => stack.is_met_by(plan)
  }
}

pub spec fn meets_all(plan: [Int], needs: [Need]) -> Bool {
  every need in needs { need.is_met_by(plan) }
}

pub fn Need.is_met(self, picked: Set<Int>) -> Bool {
  match self {
    :one_of(choice) => is_met(choice, picked)
    :stack(stack) => stack.is_met(picked)
  }
}

pub spec fn are_left_of(open: [Need], needs: [Need], picks: [Int], banned: [Int]) -> Bool {
  opaque
  every plan: [Int] {
    if meets_all(plan, needs) and not meets(rest_of(plan, picks), banned) {
      meets_all(rest_of(plan, picks), open)
    }
  }
}

// Returns what the rest of a plan needs, if it may use the picks, and has no banned method.
pub fn open_needs(needs: [Need], picks: [Int], banned: [Int]) -> List<Need> {
  claim are_left_of(result, needs, picks, banned)

  (picked, left_out) = (Set.of(picks), Set.of(banned))
  prove every plan: [Int] {
    meets(rest_of(plan, picks), banned) or is_rest(rest_of(plan, picks), plan, picked, left_out)
  }

  needs.filter_map(need => need.open(picked, left_out))
}

spec fn Need.is_left_of(self, need: Need, picked: Set<Int>, banned: Set<Int>) -> Bool {
  opaque
  every plan: [Int] {
    every rest: [Int] {
      if need.is_met_by(plan) and is_rest(rest, plan, picked, banned) { @is_met_by(rest) }
    }
  }
}

fn Need.open(self, picked: Set<Int>, banned: Set<Int>) -> Need? {
  claim if result is some(open) { open.is_left_of(self, picked, banned) }

  match self {
    :one_of(choice) => :one_of(try open_choice(choice, picked, banned))
    :stack(stack) => :stack(try stack.open(picked, banned))
  }
}

// Visits each method that could help, and in a stack, once for each term that it would lower.
pub fn Need.for_each_use(self, visit: fn(Int)) {
  match self {
    :one_of(choice) => for at in choice { visit(at) }
    :stack(stack) => for term in stack.terms {
      for at in methods_for(term) { visit(at) }
    }
  }
}

pub fn count_uses(needs: [Need], methods: Size) -> List<Int> {
  var uses = List.filled(methods, 0)
  for need in needs {
    need.for_each_use(at => { uses[at] += 1 })
  }

  uses
}
