const standard: List<Text> = ["Blue", "Orange", "Green", "Brown", "Slate", "White"]

fn code_for(fiber_count: Int, per_tube: Int) -> ColorCode {
  colors = Frozen.of(Sequence(standard))
  ColorCode(fiber_count, per_tube, colors, colors)
}

test "the same fiber number has other colors when the tubes are another size" {
  expect code_for(12, 6).colors(5) == Colors { tube: "Blue", fiber: "Slate" }
  expect code_for(12, 4).colors(5) == Colors { tube: "Orange", fiber: "Blue" }
  expect code_for(12, 4).colors(4) == Colors { tube: "Blue", fiber: "Brown" }
}

test "tubes and fibers can follow different sequences" {
  code = ColorCode(4, 2, Frozen.of(Sequence(["Red", "Green"])), Frozen.of(Sequence(standard)))
  expect code.colors(3) == Colors { tube: "Green", fiber: "Blue" }
  expect code.find_fiber("Green", "Blue") == 3
}

test "every fiber is found again by its colors" {
  per_tube = each(1..=6)
  code = code_for(each(1..=6 * per_tube), per_tube)
  for number in 1..=code.fiber_count {
    colors = code.colors(number)
    expect code.find_fiber(colors.tube, colors.fiber) == number
  }
}

test "a color that the cable doesn't reach finds nothing" {
  code = code_for(10, 4)
  expect code.find_tube("GREEN") == (9, 10)
  expect code.find_tube("Brown") is none
  expect code.find_fiber("Blue", "Slate") is none
  expect code.find_fiber("Green", "Green") is none
  expect code.find_fiber("Blue", "Pink") is none
}

test "colors are never reused" {
  expect Sequence(["Blue", "Red", "blue"]) fails RepeatedColor { name: "blue" }
  expect code_for(7, 7) fails :for_fibers(7)
  expect code_for(13, 2) fails :for_tubes(7)
}
