import ../shorthand { grades_of, measured, methods_of }
import ./goal { Goal }
import ./price { prices_of }

fn cheapest(limits: Str, listed: Str) -> List<Int>? {
  (grades, methods) = (grades_of([limits]), methods_of(listed))
  readings = measured("x -9 9, y -9 9, z -9 9")
  grades[0].check_measured(readings)
  find_cheapest(Outlook(Goal(grades, 0, 0), readings, methods), prices_of(methods))
}

test "one method for several quantities can beat the cheapest for each" {
  methods = "a 2: x 1; b 2: y 1; c 2: z 1; d 3: x 1, z 1"
  expect cheapest("x <= 1, y <= 1, z <= 1", methods) == [1, 3]
}

test "the method that gives the most for its cost needn't be in the plan" {
  expect cheapest("x + y + z <= 17", "a 5: x 3; b 4.5: y 4; c 4.5: z 4") == [1, 2]
}

test "a free method is left out unless it's needed" {
  expect cheapest("x <= 1", "a 0: x 2; b 1: x 1") == [1]
  expect cheapest("x <= 9", "a 0: x 2; b 1: x 1") == []
}

test "there's no plan if all of the methods together fall short" {
  expect cheapest("x + y < 2", "a 1: x 1; b 1: y 1") is none
}
