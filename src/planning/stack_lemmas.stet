// Why a plan that meets a stack still does once it's been narrowed or merged.

part of stack

proof fn open_terms_rise_no_more(open: [Term], terms: [Term], taken: Set<Int>, banned: Set<Int>) {
  require open.size == terms.size
  require every at, term in terms { are_levels_left(open[at], term, taken, banned) }
  claim every picks: [Int] {
    every rest: [Int] {
      if is_rest(rest, picks, taken, banned) { total_rise(open, rest) <= total_rise(terms, picks) }
    }
  } by {
    prove every at, term in terms { rise_left(open[at], rest) <= rise_left(term, picks) } by {
      an_open_term_rises_no_more(open[at], term, picks, rest, taken, banned)
    }
  }
}

proof fn an_open_term_rises_no_more(
  open: [Level<Integer>],
  term: [Level<Integer>],
  picks: [Int],
  rest: [Int],
  taken: Set<Int>,
  banned: Set<Int>,
) {
  require are_levels_left(open, term, taken, banned) and is_rest(rest, picks, taken, banned)
  claim rise_left(open, rest) <= rise_left(term, picks)
}

pub proof fn taking_the_next_term(terms: [Term], done: Int, picks: [Int]) {
  require 0 <= done < terms.size
  claim total_rise(terms[done..], picks)
    == rise_left(terms[done], picks) + total_rise(terms[done + 1..], picks)
  claim 0 <= total_rise(terms[done + 1..], picks) <= total_rise(terms[done + 1..], [])

  prove identical(terms[done..], [terms[done]] + terms[done + 1..])
}
