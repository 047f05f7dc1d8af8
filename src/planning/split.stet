// Finds needs that have no method in common with the others, so that they can be met separately.
import graph { UnionFind }
import ./need { Need }

// Each method is on one side, and no need has methods on both.
pub data Split { smaller: List<Int> = [], larger: List<Int> = [] }

pub spec fn Split.has_all(self, methods: Int) -> Bool {
  every at in 0..methods { @smaller.has(at) or @larger.has(at) }
}

// Returns none if the needs are all linked, or if one has no methods.
pub fn split(needs: [Need], methods: Size) -> Split? {
  claim if result is some(sides) { sides.has_all(methods) }

  is_smaller = try smaller_side(needs, methods)
  var sides = Split {}
  for at in 0..methods {
    if is_smaller[at] { sides.smaller.push(at) } else { sides.larger.push(at) }
  }

  sides
}

// Marks the smallest groups of linked methods, up to half of the needs, so that a few splits are
// enough for any number of groups.
fn smaller_side(needs: [Need], methods: Size) -> List<Bool>? {
  var links = UnionFind(), firsts = List<Int>()
  for need in needs {
    var first: Int? = none
    need.for_each_use(at => {
      if first is some(other) { _ = links.union(other, at) } else { first = at }
    })

    firsts.push(try first)
  }

  groups = links.labels(methods)
  var sizes = Map<Int, Int>()
  for first in firsts { sizes.increment(groups[first]) }

  var chosen = Set<Int>(), total = 0
  for group in sizes.keys().sorted_by(each => sizes[each]) {
    total += sizes[group]
    if 2 * total <= needs.size { _ = chosen.add(group) }
  }

  if chosen.is_empty() { none } else { groups.map(group => chosen.has(group)) }
}
