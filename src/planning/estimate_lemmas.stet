// Why an estimate is never too high.

part of estimate

proof fn paying_a_share(
  picks: [Int],
  choice: [Int],
  share: Int,
  before: [Integer],
  after: [Integer],
) {
  require share >= 0 and after.size == before.size
  require share == 0 or are_positions(choice, before.size)
  require every at, price in before {
    after[at].value() <= price.value() - if choice.has(at) { share } else { 0 }
  }

  claim price_of(picks, after) + (if meets(picks, choice) { share } else { 0 })
    <= price_of(picks, before)

  if picks.size > 0 {
    paying_a_share(picks[..picks.size - 1], choice, share, before, after)
  }
}

// One of the ways leaves room for the plan's other terms, at no more than the plan has paid.
spec fn keep_up_with(ways: [Way], picks: [Int], stack: Stack, done: Int, paid: Int) -> Bool {
  0 <= done <= stack.terms.size
    and offer(ways, stack.room.value() - total_rise(stack.terms[done..], picks), paid)
}

proof fn keeping_up(
  ways: [Way],
  earlier: [Way],
  next: [Way],
  picks: [Int],
  stack: Stack,
  done: Int,
  paid: Int,
  extra: Int,
  budget: Int,
) {
  require 0 <= done < stack.terms.size and paid + extra < budget
  require are_combined(
    ways,
    earlier,
    next,
    stack.room.value() - total_rise(stack.terms[done + 1..], []),
    stack.room.value(),
    budget,
  )
  require keep_up_with(earlier, picks, stack, done, paid)
    and offer(next, rise_left(stack.terms[done], picks), extra)
  claim keep_up_with(ways, picks, stack, done + 1, paid + extra)

  taking_the_next_term(stack.terms, done, picks)
}
