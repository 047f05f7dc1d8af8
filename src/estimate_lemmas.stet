// Why an estimate is never too high.

part of estimate

proof fn paying_a_share(
  picks: [Int],
  choice: [Int],
  share: Int,
  before: [Integer],
  after: [Integer],
) {
  require share >= 0 and after.size == before.size
  require are_positions(choice, before.size)
  require every at, price in before {
    after[at].value() == price.value() - if choice.has(at) { share } else { 0 }
  }

  claim price_of(picks, after) + (if meets(picks, choice) { share } else { 0 })
    <= price_of(picks, before)

  if picks.size > 0 {
    paying_a_share(picks[..picks.size - 1], choice, share, before, after)
  }
}
