// What a limit on a sum needs of a plan. It could take a great many choices to say the same.

part stack_lemmas

import big { Integer }
import ./choice { Choice, is_choice_left, is_met, is_rest, meets, open_choice }

// A plan meets a stack if the most that it lets each term rise adds up to no more than the room.
pub data Stack { terms: List<Term>, room: Integer }

// The highest level is first, and each has only methods that the one before it has.
pub type Term = List<Level<Integer>>

// A term could be this far above its center, unless the plan has one of these methods. A
// stack's rises are whole numbers, which are much quicker to add than the exact ones they came
// from.
pub data Level<Rise> { rise: Rise, ruled_out_by: Choice }

pub spec fn Stack.is_met_by(self, picks: [Int]) -> Bool {
  total_rise(@terms, picks) <= @room.value()
}

pub spec fn total_rise(terms: [Term], picks: [Int]) -> Int {
  terms.sum(term => rise_left(term, picks))
}

// The highest level that the picks don't rule out, or else 0.
pub spec fn rise_left(term: [Level<Integer>], picks: [Int]) -> Int {
  opaque

  claim result >= 0
  claim every level in term {
    meets(picks, level.ruled_out_by) or level.rise.value() <= result
  }

  claim result == 0 or any level in term {
    not meets(picks, level.ruled_out_by) and level.rise.value() == result
  }

  last = term.last() else return 0
  rest = rise_left(term[..term.size - 1], picks)
  if meets(picks, last.ruled_out_by) { rest } else { max(rest, last.rise.value()) }
}

pub fn highest_total(terms: [Term]) -> Integer {
  claim result.value() == total_rise(terms, [])

  var total = Integer.from_int(0)
  for term in terms { total = total.add(highest_rise(term)) }
  total
}

pub fn highest_rise(term: Term) -> Integer {
  claim result.value() == rise_left(term, [])

  var highest = Integer.from_int(0)
  for level in term {
    if level.rise.compare(highest) > 0 { highest = level.rise }
  }

  highest
}

pub fn Stack.is_met(self, picks: Set<Int>) -> Bool {
  var total = Integer.from_int(0)
  for term in @terms {
    level = term.first_where(each => not is_met(each.ruled_out_by, picks)) else continue
    total = total.add(level.rise)
  }

  total.compare(@room) <= 0
}

spec fn are_levels_left(
  open: [Level<Integer>],
  term: [Level<Integer>],
  taken: Set<Int>,
  banned: Set<Int>,
) -> Bool {
  opaque
  every left in open {
    any level in term {
      left.rise == level.rise
        and is_choice_left(left.ruled_out_by, level.ruled_out_by, taken, banned)
    }
  }
}

// Returns the levels that are still to rule out, or none if the taken methods are enough.
pub fn Stack.open(self, taken: Set<Int>, banned: Set<Int>) -> Stack? {
  claim if result is some(open) {
    every picks: [Int] {
      every rest: [Int] {
        if @is_met_by(picks) and is_rest(rest, picks, taken, banned) { open.is_met_by(rest) }
      }
    }
  }

  if @is_met(taken) { return none }
  terms = @terms.map(term => open_levels(term, taken, banned))
  proof open_terms_rise_no_more(terms, @terms, taken, banned)
  Stack { terms, room: @room }
}

fn open_levels(term: Term, taken: Set<Int>, banned: Set<Int>) -> Term {
  claim are_levels_left(result, term, taken, banned)

  term.filter_map(level => Level {
    rise: level.rise,
    ruled_out_by: try open_choice(level.ruled_out_by, taken, banned),
  })
}

// Returns the methods that would lower a term at all.
pub fn methods_for(term: Term) -> [Int] {
  if term.first() is some(level) { level.ruled_out_by } else { [] }
}

// Adds together the terms that have the same methods at each level, so that a machine's price isn't
// shared among terms that it can only measure together.
pub fn merged(terms: [Term]) -> List<Term> {
  claim every picks: [Int] { total_rise(result, picks) <= total_rise(terms, picks) }

  var distinct = List<Term>()
  for done, term in terms {
    invariant every picks: [Int] {
      total_rise(distinct, picks) <= total_rise(terms[..done], picks)
    }

    match distinct.find_where(other => are_alike(other, term)) {
      some(at) => distinct[at] = added(distinct[at], term)
      none => distinct.push(term)
    }
  }

  distinct
}

fn are_alike(one: Term, other: Term) -> Bool {
  if one.size != other.size { return false }
  for at, level in one {
    if level.ruled_out_by != other[at].ruled_out_by { return false }
  }

  true
}

fn added(one: Term, other: Term) -> Term {
  proved require are_alike(one, other)
  claim every picks: [Int] {
    rise_left(result, picks) <= rise_left(one, picks) + rise_left(other, picks)
  }

  List.filled_by(one.size, at => Level { ..one[at], rise: one[at].rise.add(other[at].rise) })
}
