import ../shorthand { grades_of, measured, methods_of }

// The goal is to meet these limits.
fn outlook_of(limits: Str, methods: Str) -> Outlook {
  Outlook(Goal(grades_of([limits]), 0, 0), measured("x -9 9, y -9 9"), methods_of(methods))
}

fn Outlook.first_need(self, picks: [Int]) -> Need? {
  var finder = NeedFinder()
  finder.unmet_need(picks, self)
}

test "a need leaves out the methods that are too coarse" {
  outlook = outlook_of("x <= 2", "coarse 1: x 3; fine 2: x 2; other 1: y 0; finest 3: x 1")
  expect outlook.first_need([]) == :one_of([1, 3])
  expect outlook.first_need([0, 2]) == :one_of([1, 3])
  expect outlook.first_need([1]) is none
}

test "a sum needs a dear method if the cheap ones aren't enough together" {
  outlook = outlook_of("x + y <= 4", "a 1: x 3; b 1: y 3; c 5: x 1")
  expect outlook.first_need([]) == :one_of([2])
  expect outlook.first_need([2]) == :one_of([1])
  expect outlook.first_need([1, 2]) is none
}

test "a need is empty if no method would help" {
  expect outlook_of("x < 1", "a 1: x 1").first_need([]) == :one_of([])
}

test "a long sum is a stack, unless any one of some methods would settle it" {
  (bound, is_stack) = each((4, false), (3, true))
  goal = Goal(grades_of(["v + w + x + y + z <= {bound}"]), 0, 0)
  readings = measured("v -1 1, w -1 1, x -1 1, y -1 1, z -1 1")
  outlook = Outlook(goal, readings, methods_of("a 1: x 0; b 1: y 0; c 1: z 0"))
  expect (outlook.first_need([]) is some(:stack(_))) == is_stack
}

test "a sum of three is a stack, unless another sum overlaps it" {
  (other, is_stack) = each(("z <= 9", true), ("v + w <= 9", true), ("w + x <= 9", false))
  goal = Goal(grades_of(["x + y + z <= 1, {other}"]), 0, 0)
  readings = measured("v -1 1, w -1 1, x -1 1, y -1 1, z -1 1")
  outlook = Outlook(goal, readings, methods_of("a 1: x 0; b 1: y 0; c 1: z 0"))
  expect (outlook.first_need([]) is some(:stack(_))) == is_stack
}

test "a limit only has one chance to become a stack" {
  goal = Goal(grades_of(["x + y + z <= 1"]), 0, 0)
  readings = measured("x -1 1, y -1 1, z -1 1")
  outlook = Outlook(goal, readings, methods_of("a 1: x 0; b 1: y 0; c 1: z 0"))
  var finder = NeedFinder()
  expect finder.unmet_need([], outlook) is some(:stack(_))
  expect finder.unmet_need([], outlook) is some(:one_of(_))
}
