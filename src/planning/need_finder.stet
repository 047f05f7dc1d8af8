// Finds what some picks still lack. Any values that miss the goal have to be ruled out, so every
// plan needs a choice of the methods that would do that. But a limit on a sum can take a great many
// choices to describe, so one stack stands in for them where it can.
import ../grade { Grade }
import ../limit { Limit }
import ../readings { Values }
import ../search { all_met }
import ../sum { Sum }
import ./choice { Choice }
import ./goal { Goal }
import ./need { Need }
import ./outlook { Outlook }
import ./stack { Stack }
import ./stacking { stack_for }

// These two only affect the speed, since choices alone would lead to the same plan.
//
// A limit on one quantity is a single choice, and a limit on two takes at most one for each
// uncertainty that the first can be given. From three on, those counts multiply.
const fewest_terms = 3

// A sum of three or four still takes few choices, and where sums overlap, choices give closer
// estimates than stacks do.
const fewest_overlapping_terms = 5

// `tried` has the limits that have had their one chance to become stacks.
pub type NeedFinder { tried: List<Limit> }

pub fn NeedFinder.new() -> NeedFinder { NeedFinder { tried: [] } }

// Returns something that every plan needs, or none if the picks reach the goal.
pub fn NeedFinder.unmet_need(edit self, picks: [Int], outlook: Outlook) -> Need? {
  claim match result {
    some(need) => outlook.has_need(need) and not outlook.is_reached_by(picks)
    none => outlook.is_reached_by(picks)
  }

  miss = try outlook.hard_miss(picks)
  choice = outlook.ruling_out(miss)
  stack = @stack_against(miss, choice, outlook) else return :one_of(choice)
  :stack(stack)
}

// A miss is either too good for the goal or too poor, which decides the limits to try.
fn NeedFinder.stack_against(edit self, miss: Values, choice: Choice, outlook: Outlook) -> Stack? {
  claim if result is some(stack) { outlook.has_need(:stack(stack)) }

  match outlook.goal.better.last_where(grade => all_met(grade.limits, miss)) {
    // It meets a better grade, which is ruled out if the opposite of one of its limits is certain.
    some(grade) => {
      opposites = grade.limits.map(limit => limit.negated())
      @stack_among(opposites, grade.limits, choice, outlook)
    }
    // It breaks a limit of each accepted grade.
    none => @stack_among(limits_broken_by(miss, outlook.goal.accepted), [], choice, outlook)
  }
}

fn limits_broken_by(values: Values, grades: [Grade]) -> List<Limit> {
  grades.flat_map(grade => grade.limits.filter(limit => not all_met([limit], values)))
}

// Returns a stack for one of the limits, if there's one that asks more than the choice does.
fn NeedFinder.stack_among(
  edit self,
  limits: [Limit],
  within: [Limit],
  choice: Choice,
  outlook: Outlook,
) -> Stack? {
  claim if result is some(stack) { outlook.has_need(:stack(stack)) }

  // The last grade that's accepted is usually the widest, so its limits are the ones to keep.
  for limit in reverse limits {
    if not @admit(limit, outlook.goal) { continue }
    stack = stack_for(limit, within, outlook) else continue
    if asks_more(stack, choice) { return stack }
  }

  none
}

// Returns whether to try a stack for this limit. Trying takes a search, so it's only done once.
fn NeedFinder.admit(edit self, limit: Limit, goal: Goal) -> Bool {
  terms = limit.sum.weights.size
  if terms < fewest_terms or @tried.has(limit) { return false }

  @tried.push(limit)
  terms >= fewest_overlapping_terms
    or not (overlaps(limit.sum, goal.better) or overlaps(limit.sum, goal.accepted))
}

// Whether a grade limits another sum of several quantities, which has one of this sum's.
fn overlaps(sum: Sum, grades: [Grade]) -> Bool {
  grades.any(grade => grade.limits.any(limit => {
    limit.sum.weights.size > 1
      and limit.sum != sum
      and sum.weights.any((quantity, _) => limit.sum.weights.has(quantity))
  }))
}

// If any one of the choice's methods would meet the stack, the choice says it all.
fn asks_more(stack: Stack, choice: Choice) -> Bool {
  choice.any(at => not stack.is_met(Set.of([at])))
}
