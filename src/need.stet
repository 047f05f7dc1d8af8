// What a plan has to have, in terms of its methods alone.

// The positions of some methods, of which every plan has at least one.
pub type Need = List<Int>

pub spec fn meets(picks: [Int], need: [Int]) -> Bool {
  any at in need { picks.has(at) }
}

pub spec fn meets_all(picks: [Int], needs: [Need]) -> Bool {
  every need in needs { meets(picks, need) }
}

// What a plan has apart from these picks.
pub spec fn rest_of(plan: [Int], picks: [Int]) -> [Int] { plan.filter(at => not picks.has(at)) }

// Returns what the rest of a plan needs, if it may use the picks, and has no banned method.
pub fn open_needs(needs: [Need], picks: [Int], banned: [Int]) -> List<Need> {
  claim every plan: [Int] {
    if meets_all(plan, needs) and not meets(rest_of(plan, picks), banned) {
      meets_all(rest_of(plan, picks), result)
    }
  }

  (picked, left_out) = (Set.of(picks), Set.of(banned))
  needs.filter_map(need => open_need(need, picked, left_out))
}

fn open_need(need: Need, picked: Set<Int>, banned: Set<Int>) -> Need? {
  if need.any(at => picked.has(at)) { return none }
  need.filter(at => not banned.has(at))
}

// Returns how many of the needs each method could meet.
pub fn count_uses(needs: [Need], methods: Size) -> List<Int> {
  var uses = List.filled(methods, 0)
  for need in needs {
    for at in need { uses[at] += 1 }
  }

  uses
}
