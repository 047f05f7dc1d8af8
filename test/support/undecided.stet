// Times the calls on a scale where each grade could be the outcome, and so could none.
import grading { Readings, Scale }
import ./timing { check_answer, timed }

// Returns how many limits are borderline. The time limit is about ten times what the slowest scale
// needs.
pub fn check_undecided(title: Str, scale: Scale, readings: Readings) -> Size {
  timed(title, 60s, () => check_each_call(title, scale, readings))
}

fn check_each_call(title: Str, scale: Scale, readings: Readings) -> Size {
  started = Clock.monotonic()
  assessment = scale.assess(readings)
  assessed = Clock.monotonic()
  (borderline, factor) = (assessment.borderline(), assessment.factor_to_settle())
  advised = Clock.monotonic()
  outcomes = scale.outcomes(readings)
  times =
    [assessed - started, advised - assessed, Clock.monotonic() - advised].map(time => time.ms())
  Console.print("{title}: assess {times[0]} ms, precision {times[1]} ms, outcomes {times[2]} ms")

  is_right = assessment.grades(:possible).size == scale.grades.size
    and not borderline.is_empty()
    and factor is not none
    and outcomes.grades.size == scale.grades.size
    and outcomes.may_miss_all
    and assessment.verdict(:cautious) is none
  check_answer(title, is_right)
  borderline.size
}
