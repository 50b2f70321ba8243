const six = "Blue Orange Green Brown Slate White"
const twelve = "Blue Orange Green Brown Slate White Red Black Yellow Violet Rose Aqua"

fn sequence_of(names: Str) -> Frozen<Sequence> {
  Frozen.of(Sequence(names.words().map(name => "{name}")))
}

// A cable whose tubes and fibers follow one sequence.
fn code_with(names: Str, fiber_count: Int, per_tube: Int) -> ColorCode {
  ColorCode(fiber_count, per_tube, sequence_of(names), sequence_of(names))
}

test "the same fiber number has other colors when the tubes are another size" {
  expect code_with(six, 12, 6).colors(5) == Colors { tube: "Blue", fiber: "Slate" }
  expect code_with(six, 12, 4).colors(5) == Colors { tube: "Orange", fiber: "Blue" }
  expect code_with(six, 12, 4).colors(4) == Colors { tube: "Blue", fiber: "Brown" }
}

test "tubes and fibers can follow different sequences" {
  code = ColorCode(4, 2, sequence_of("Red Green"), sequence_of(six))
  expect code.colors(3) == Colors { tube: "Green", fiber: "Blue" }
  expect code.find_fiber("Green", "Blue") == 3
}

test "every fiber is found again by its colors" {
  per_tube = each(1..=6)
  code = code_with(six, each(1..=6 * per_tube), per_tube)
  for number in 1..=code.fiber_count {
    colors = code.colors(number)
    expect code.find_fiber(colors.tube, colors.fiber) == number
  }
}

test "a color that the cable doesn't reach finds nothing" {
  code = code_with(six, 10, 4)
  expect code.find_tube("GREEN") == (9, 10)
  expect code.find_tube("Brown") is none
  expect code.find_fiber("Blue", "Slate") is none
  expect code.find_fiber("Green", "Green") is none
  expect code.find_fiber("Blue", "Pink") is none
}

test "colors are never reused" {
  expect Sequence(["Blue", "Red", "blue"]) fails RepeatedColor { name: "blue" }
  expect code_with(six, 7, 7) fails :for_fibers(7)
  expect code_with(six, 13, 2) fails :for_tubes(7)
}

test "a color's code is its first two letters, in capitals" {
  (name, code) = each(
    ("Blue", "BL"),
    ("rouge", "RO"),
    ("Écru", "ÉC"),
    ("e\u{301}cru", "ÉC"),
    ("\u{200b} B\u{ad}lue", "BL"),
    ("синий", "СИ"),
    ("नीलाभ", "नीला"),
    ("x", "X"),
    ("ß", "ß"),
    ("青", "青"),
    ("B-W", "BW"),
    ("L Blue", "LB"),
    ("t1", "T1"),
    ("***", "***"),
  )
  expect code_of(name) == code
}

fn ColorCode.short_colors(self, number: Int) -> Colors {
  colors = @cell_colors(number)
  Colors { tube: colors.tube.short_name(), fiber: colors.fiber.short_name() }
}

// The short colors of the fibers in a cable's first tube.
fn short_fibers(names: Str, fiber_count: Int, per_tube: Int) -> Text {
  code = code_with(names, fiber_count, per_tube)
  List
    .filled_by(min(fiber_count, per_tube), before => code.short_colors(before + 1).fiber)
    .join(" ")
}

test "Blue and Black keep their names, but only in a cable that has both" {
  expect short_fibers(twelve, 12, 12) == "Blue OR GR BR SL WH RE Black YE VI RO AQ"
  expect short_fibers(twelve, 8, 12) == "Blue OR GR BR SL WH RE Black"
  expect short_fibers(twelve, 7, 12) == "BL OR GR BR SL WH RE"
  expect short_fibers(twelve, 14, 7) == "BL OR GR BR SL WH RE"
}

test "tubes only have to be told from tubes, and fibers from fibers" {
  expect code_with(twelve, 84, 12).short_colors(1) == Colors { tube: "BL", fiber: "Blue" }
  expect code_with(twelve, 85, 12).short_colors(1) == Colors { tube: "Blue", fiber: "Blue" }
  expect code_with(twelve, 15, 2).short_colors(1) == Colors { tube: "Blue", fiber: "BL" }
  expect code_with(twelve, 15, 2).short_colors(15) == Colors { tube: "Black", fiber: "BL" }
}

test "codes that only read alike clash too, and so does a code that reads like a name" {
  (names, shown) = each(
    ("Green Red grey Grün", "Green RE grey Grün"),
    ("Blue Blue-Black B", "Blue Blue-Black B"),
    ("Or Orange Ocre", "Or Orange OC"),
    ("Écru e\u{301}carlate Ecume", "Écru e\u{301}carlate EC"),
    ("ßab ssa ssb", "ßab ssa ssb"),
  )
  count = names.words().count()
  expect short_fibers(names, count, count) == shown
}

test "no two fibers of a cable have the same short colors" {
  per_tube = each(1..=12)
  code = code_with(twelve, each(1..=12 * per_tube), per_tube)
  shown = List.filled_by(code.fiber_count, before => code.short_colors(before + 1))
  expect Set.of(shown).size == code.fiber_count
}
