// Times a script's work, and fails the script if it's slow or wrong.
import tasks

pub data WrongAnswer { title: Text }
pub data TooSlow { title: Text }

// Stops the work if it takes more CPU time than the limit. Otherwise it prints the time.
pub fn timed<R: Copy + Owned, E: Copy>(
  title: Str,
  limit: Duration,
  work: concurrent fn() -> R fails E,
) -> R {
  started = Clock.monotonic()
  answer = tasks.isolated(
    limits: tasks.Limits { cpu: :total(limit) },
    work,
  ) catch tasks.StopReport(_) {
    fail TooSlow { title }
  }

  Console.print("{title}: {(Clock.monotonic() - started).ms()} ms")
  answer
}

pub fn check_answer(title: Str, is_right: Bool) {
  if not is_right { fail WrongAnswer { title } }
}
