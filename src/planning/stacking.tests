import ../shorthand { grades_of, limit_of, limits_of, measured, methods_of }
import ./goal { Goal }

const gauges = "a 1: x 3; b 1: x 0.5, y 1; c 1: x 3, y 20"

// The goal is to meet the grade's limits, or at rank 1, to miss them.
fn stacked(limit: Str, grade: Str, rank: Size) -> Text {
  (goal, readings) = (Goal(grades_of([grade]), rank, rank), measured("x -4 4, y -4 4, z -4 4"))
  grades_of([grade])[0].check_measured(readings)
  stack = stack_for(
    limit_of(limit),
    if rank == 1 { limits_of(grade) } else { [] },
    Outlook(goal, readings, methods_of(gauges)),
  ) else return "none"
  "{stack.terms.map(term => term.map(level => (level.rise, level.ruled_out_by)))} in {stack.room}"
}

test "a stack has a level for each uncertainty, in whole units" {
  terms = "[[(8, [0, 1, 2]), (6, [1]), (1, [])], [(16, [1]), (4, [])]]"
  expect stacked("x + -2 y <= 5", "x + -2 y <= 5", 0) == "{terms} in 10"
  expect stacked("x + -2 y > -5", "x + -2 y > -5", 0) == "{terms} in 9"
  expect stacked("x + -2 y < 5", "x + -2 y >= 5, z <= 1", 1) == "{terms} in 9"
}

test "there's no stack if another limit could rule the grade out" {
  expect stacked("x + y < 5", "x + y >= 5, z >= 1", 1) == "none"
}

test "there's no stack if the centers miss the limit" {
  expect stacked("x + y > 5", "x + y <= 5, z >= 1", 1) == "none"
}

test "to rule a grade out, a term only counts as far as the grade's own tolerance" {
  terms = "[[(7, [0, 1, 2]), (6, [1]), (1, [])], [(8, [1]), (2, [])]]"
  expect stacked("x + y < 5", "x + y >= 5, -2 x >= -7", 1) == "{terms} in 9"
  expect stacked("x + y < 5", "x + y >= 5, x < 2", 1) != "none"
}
