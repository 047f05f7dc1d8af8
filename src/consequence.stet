// Adds limits together. Several limits may each be possible and yet never hold at once, and then
// some sum of their multiples is a single limit that's plainly excluded (Farkas' lemma).
import ./fraction { adding_keeps_order, over_one_bottom, scaling_keeps_order, whole }
import ./limit { Limit, all_hold }
import ./number { Number }
import ./readings { Values }
import ./sum { Sum }

// Returns the sum of each limit times its multiplier, leaving out those that aren't positive.
pub fn consequence_of(limits: [Limit], multipliers: [Number]) -> Limit {
  require multipliers.size == limits.size
  claim result.relation.is_upper
  claim every values: Values {
    if all_hold(limits, values) { result.holds(values) }
  }

  var combined = Limit(Sum(), :at_most, Number.from_int(0))
  for at, limit in limits {
    // This starts as 0 <= 0, and each step only adds an inequality that the values meet.
    invariant every values: Values {
      if all_hold(limits, values) { combined.holds(values) }
    }

    if multipliers[at].sign() > 0 { add_multiple(edit combined, limit, multipliers[at]) }
  }

  combined
}

fn add_multiple(edit combined: Limit, limit: Limit, multiplier: Number) {
  proved require combined.relation.is_upper and whole(0).below(multiplier.value())
  claim combined.relation.is_upper
  claim every values: Values {
    if (old combined).holds(values) and limit.holds(values) { combined.holds(values) }
  }

  // A negative factor turns a lower limit into an upper one.
  factor = if limit.relation.is_upper { multiplier } else { multiplier.neg() }
  extra = factor.mul(limit.bound)
  combined.sum.add_multiple(limit.sum, factor)
  combined.bound = combined.bound.add(extra)
  if limit.relation.is_strict { combined.relation = :under }

  prove limit.relation.is_upper or factor.value().below(whole(0)) by {
    over_one_bottom([multiplier.value()])
  }

  prove every values: Values {
    if (old combined).holds(values) and limit.holds(values) { combined.holds(values) }
  } by {
    scaling_keeps_order(factor.value(), limit.sum.at(values), limit.bound.value())
    scaling_keeps_order(factor.value(), limit.bound.value(), limit.sum.at(values))
    adding_keeps_order(
      (old combined).sum.at(values),
      (old combined).bound.value(),
      factor.value().times(limit.sum.at(values)),
      extra.value(),
    )
  }
}
