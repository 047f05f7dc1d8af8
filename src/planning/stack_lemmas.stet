// Why a plan that meets a stack still does once it's been narrowed or merged.

part of stack

proof fn open_terms_rise_no_more(open: [Term], terms: [Term], picked: Set<Int>, banned: Set<Int>) {
  require open.size == terms.size
  require every at, term in terms { are_levels_left(open[at], term, picked, banned) }
  claim every plan: [Int] {
    every rest: [Int] {
      if is_rest(rest, plan, picked, banned) { total_rise(open, rest) <= total_rise(terms, plan) }
    }
  } by {
    prove every at, term in terms { rise_left(open[at], rest) <= rise_left(term, plan) } by {
      an_open_term_rises_no_more(open[at], term, plan, rest, picked, banned)
    }
  }
}

proof fn an_open_term_rises_no_more(
  open: [Level<Integer>],
  term: [Level<Integer>],
  plan: [Int],
  rest: [Int],
  picked: Set<Int>,
  banned: Set<Int>,
) {
  require are_levels_left(open, term, picked, banned) and is_rest(rest, plan, picked, banned)
  claim rise_left(open, rest) <= rise_left(term, plan)
}

pub proof fn taking_the_next_term(terms: [Term], done: Int, plan: [Int]) {
  require 0 <= done < terms.size
  claim total_rise(terms[done..], plan)
    == rise_left(terms[done], plan) + total_rise(terms[done + 1..], plan)
  claim 0 <= total_rise(terms[done + 1..], plan) <= total_rise(terms[done + 1..], [])

  prove identical(terms[done..], [terms[done]] + terms[done + 1..])
}
