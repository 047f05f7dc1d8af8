// What a plan has to have, in terms of its methods alone.
import ./choice { Choice, is_met, meets, open_choice, rest_of }
import ./stack { Stack, methods_for }

pub type Need = one_of(Choice) | stack(Stack)

pub spec fn Need.is_met_by(self, plan: [Int]) -> Bool {
  match self {
    :one_of(choice) => meets(plan, choice)
    :stack(stack) => stack.is_met_by(plan)
  }
}

pub spec fn meets_all(plan: [Int], needs: [Need]) -> Bool {
  every need in needs { need.is_met_by(plan) }
}

pub fn Need.is_met(self, picked: Set<Int>) -> Bool {
  match self {
    :one_of(choice) => is_met(choice, picked)
    :stack(stack) => stack.is_met(picked)
  }
}

// Returns what the rest of a plan needs, if it may use the picks, and has no banned method.
pub fn open_needs(needs: [Need], picks: [Int], banned: [Int]) -> List<Need> {
  claim every plan: [Int] {
    if meets_all(plan, needs) and not meets(rest_of(plan, picks), banned) {
      meets_all(rest_of(plan, picks), result)
    }
  }

  (picked, left_out) = (Set.of(picks), Set.of(banned))
  needs.filter_map(need => need.open(picked, left_out))
}

fn Need.open(self, picked: Set<Int>, banned: Set<Int>) -> Need? {
  match self {
    :one_of(choice) => :one_of(try open_choice(choice, picked, banned))
    :stack(stack) => :stack(try stack.open(picked, banned))
  }
}

// Visits each method that could help, and in a stack, once for each term that it would lower.
pub fn Need.for_each_use(self, visit: fn(Int)) {
  match self {
    :one_of(choice) => for at in choice { visit(at) }
    :stack(stack) => for term in stack.terms {
      for at in methods_for(term) { visit(at) }
    }
  }
}

pub fn count_uses(needs: [Need], methods: Size) -> List<Int> {
  var uses = List.filled(methods, 0)
  for need in needs {
    need.for_each_use(at => { uses[at] += 1 })
  }

  uses
}
