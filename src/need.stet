// What a plan has to have, in terms of its methods alone.

// The positions of some methods, of which every plan has at least one.
pub type Need = List<Int>

pub spec fn meets(picks: [Int], need: [Int]) -> Bool {
  any at in need { picks.has(at) }
}

pub spec fn meets_all(picks: [Int], needs: [Need]) -> Bool {
  every need in needs { meets(picks, need) }
}
