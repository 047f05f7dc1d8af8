import ../shorthand { grades_of, measured }

fn goal_of(best: Size, worst: Size) -> Goal {
  Goal(grades_of(["s >= 50", "s >= 40, s < 50"]), best, worst)
}

test "values meet a goal just when their outcome is among its ranks" {
  (rank, reading) = each((0, "s 50 50"), (1, "s 40 40"), (2, "s 39 39"))
  best = each(0..3)
  worst = each(best..3)
  expect goal_of(best, worst).is_met(measured(reading).centers()) == (best <= rank <= worst)
}

test "a miss may be better or worse than the goal" {
  (goal, readings) = (goal_of(1, 1), measured(each("s 45 50", "s 39 45")))
  miss = goal.find_miss(readings) else panic("there's a miss")
  expect readings.has(miss) and not goal.is_met(miss)
}

test "there's no miss if the accepted grades cover the readings between them" {
  expect goal_of(0, 1).find_miss(measured("s 40 60")) is none
  expect goal_of(1, 2).find_miss(measured("s 0 49")) is none
}
