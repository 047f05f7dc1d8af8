// Why an estimate is never too high.

part of estimate

proof fn paying_a_share(
  picks: [Int],
  need: [Int],
  share: Int,
  before: [Integer],
  after: [Integer],
) {
  require share >= 0 and after.size == before.size
  require are_positions(need, before.size)
  require every at, price in before {
    after[at].value() == price.value() - if need.has(at) { share } else { 0 }
  }

  claim price_of(picks, after) + (if meets(picks, need) { share } else { 0 })
    <= price_of(picks, before)

  if picks.size > 0 {
    paying_a_share(picks[..picks.size - 1], need, share, before, after)
  }
}
