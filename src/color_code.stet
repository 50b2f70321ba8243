// How a cable's fibers are told apart: by the color of the tube, and then of the fiber in it.
import unicode
import ./appearance

// Names that look alike, or differ only in case, are the same color to a technician.
fn color_key(name: Str) -> Text { unicode.name_key(appearance.of(name)) }

// The first two letters or digits of a color's name, in capitals, as on a splice tray.
fn code_of(name: Str) -> Text {
  var code = "", letters = 0
  shown = appearance.of(name)
  for letter in unicode.graphemes(shown) {
    if not letter.chars.any(c => unicode.is_letter(c) or unicode.is_digit(c)) { continue }
    for c in letter.chars { code.push_char(unicode.upper_char(c)) }
    letters += 1
    if letters == 2 { break }
  }

  if letters == 0 { name } else { code }
}

// A color as one cable uses it. Its code is its own if that fits no other of the cable's tubes or,
// for a fiber's color, no other of its fibers.
pub data Color { name: Text, has_own_code: Bool }

// What a sheet of short codes calls a color. Blue and Black are both BL, so a color keeps its full
// name unless its code is its own.
pub fn Color.short_name(self) -> Text {
  if @has_own_code { code_of(@name) } else { @name }
}

fn code_key(name: Str) -> Text { color_key(code_of(name)) }

// The first color's code reads like the other's code, or like its full name.
spec fn code_also_fits(name: Text, other: Text) -> Bool {
  code_key(name) returns _
    and (code_key(other) returns _ and code_key(other) == code_key(name)
      or color_key(other) returns _ and color_key(other) == code_key(name))
}

spec fn are_first_rivals(names: [Text], rivals: [Size]) -> Bool {
  rivals.size == names.size and every i, rival in rivals {
    (rival == names.size
        or rival < names.size and rival != i and code_also_fits(names[i], names[rival]))
      and every j in 0..min(rival, names.size) { j == i or not code_also_fits(names[i], names[j]) }
  }
}

// For each color, returns the position of the first other one that its code would fit too, or else
// the number of colors.
fn find_rivals(names: [Text], positions: Map<Text, Size>) -> List<Size> {
  proved require every position, name in names {
    if color_key(name) returns key { positions.get(key) == position }
  }

  proved require every key, position in positions {
    position < names.size
      and color_key(names[position]) returns _
      and color_key(names[position]) == key
  }

  claim are_first_rivals(names, result)

  var rivals = List<Size>(), firsts = Map<Text, Size>()
  for position, name in names {
    invariant rivals.size == position
    invariant every key, first in firsts {
      first < position and code_key(names[first]) returns _ and code_key(names[first]) == key
    }

    invariant every i in 0..position {
      code_key(names[i]) returns _
        and firsts.get(code_key(names[i])) is some(first)
        and first <= i
        and (first == i or rivals[i] <= first and rivals[first] <= i)
        and if positions.get(code_key(names[i])) is some(named) { named == i or rivals[i] <= named }
    }

    invariant every i, rival in rivals {
      rival == names.size
        or rival < names.size and rival != i and code_also_fits(names[i], names[rival])
    }

    key = code_key(name)
    var rival: Size = names.size
    if positions.get(key) is some(named) and named != position { rival = named }
    if firsts.get(key) is some(first) {
      rival = min(rival, first)
      rivals[first] = min(rivals[first], position)
    } else {
      firsts[key] = position
    }

    rivals.push(rival)
  }

  rivals
}

// Colors in the order that a manufacturer uses them.
pub type Sequence { pub readonly names: List<Text>, positions: Map<Text, Size>, rivals: List<Size> }
  // No color comes twice.
  claim every i in 0..@names.size {
    every j in 0..i { @names[j] != @names[i] }
  }
  // `positions` finds each color, and nothing else.
  claim every position, name in @names {
    if color_key(name) returns key { @positions.get(key) == position }
  }
  claim every key, position in @positions {
    position < @names.size and if color_key(@names[position]) returns own { own == key }
  }
  claim are_first_rivals(@names, @rivals)

pub data RepeatedColor { name: Text }

pub fn Sequence.new(names: [Text]) -> Sequence {
  claim if succeeds { result.names == names }

  var positions = Map<Text, Size>()
  for position, name in names {
    key = color_key(name)
    if positions.has(key) { fail RepeatedColor { name } }
    positions[key] = position
  }

  Sequence { names: copy names, rivals: find_rivals(names, positions), positions }
}

fn Sequence.position(self, color: Str) -> Size? { @positions.get(color_key(color)) }

pub data Colors { tube: Text, fiber: Text }

// Fibers are numbered from 1, and fill one tube after another. The last tube may be partly full.
pub type ColorCode {
  pub readonly fiber_count: Int,
  pub readonly per_tube: Int,
  tube_colors: Frozen<Sequence>,
  fiber_colors: Frozen<Sequence>,
}
  // There's a color for every tube, and for every fiber in a tube.
  claim 1 <= @per_tube <= @fiber_colors.names.size
  claim 1 <= @fiber_count <= @per_tube * @tube_colors.names.size

pub type TooFewColors = for_tubes(needed: Int) | for_fibers(needed: Int)

pub fn ColorCode.new(
  fiber_count: Int,
  per_tube: Int,
  take tube_colors: Frozen<Sequence>,
  take fiber_colors: Frozen<Sequence>,
) -> ColorCode {
  require fiber_count >= 1, per_tube >= 1
  claim fails
    == (per_tube > (old fiber_colors).names.size
      or fiber_count > per_tube * (old tube_colors).names.size)
  claim if succeeds {
    result.fiber_count == fiber_count and result.per_tube == per_tube
  }

  claim if succeeds { result.tube_colors.names == (old tube_colors).names }
  claim if succeeds { result.fiber_colors.names == (old fiber_colors).names }

  tube_count = fiber_count.ceil_div(per_tube)
  if per_tube > fiber_colors.names.size { fail TooFewColors.for_fibers(per_tube) }
  if tube_count > tube_colors.names.size { fail TooFewColors.for_tubes(tube_count) }
  ColorCode { fiber_count, per_tube, tube_colors, fiber_colors }
}

pub fn ColorCode.has(self, number: Int) -> Bool { 1 <= number <= @fiber_count }

// Counting through the tubes of this cable comes to fiber `number` at these two colors.
pub spec fn ColorCode.counts_to(self, number: Int, tube_color: Text, fiber_color: Text) -> Bool {
  @has(number) and any tube, name in @tube_colors.names {
    spec place = number - 1 - tube * @per_tube
    name == tube_color and 0 <= place < @per_tube and @fiber_colors.names[place] == fiber_color
  }
}

pub fn ColorCode.colors(self, number: Int) -> Colors {
  require @has(number)
  claim @counts_to(number, result.tube, result.fiber)

  Colors {
    tube: @tube_colors.names[(number - 1) / @per_tube],
    fiber: @fiber_colors.names[(number - 1) % @per_tube],
  }
}

// The code of the color at `position` fits no other of the first `used`.
spec fn Sequence.stands_out(self, position: Int, used: Int) -> Bool {
  0 <= position < @names.size and every other in 0..min(used, @names.size) {
    other == position or not code_also_fits(@names[position], @names[other])
  }
}

// These are the colors of fiber `number`. Its tube is shown by a code exactly if that fits no other
// tube of this cable, and its own color exactly if that fits no other in a tube.
pub spec fn ColorCode.shows(self, number: Int, tube: Color, fiber: Color) -> Bool {
  @counts_to(number, tube.name, fiber.name)
    and tube.has_own_code
      == @tube_colors.stands_out((number - 1) / @per_tube, (@fiber_count - 1) / @per_tube + 1)
    and fiber.has_own_code
      == @fiber_colors.stands_out((number - 1) % @per_tube, min(@per_tube, @fiber_count))
}

// What a table needs to show a fiber's two colors, in full or by their codes.
pub data CellColors { tube: Color, fiber: Color }

// Colors that the cable doesn't reach don't count against a code.
pub fn ColorCode.cell_colors(self, number: Int) -> CellColors {
  require @has(number)
  claim @shows(number, result.tube, result.fiber)

  full = @colors(number)
  tube_rival = @tube_colors.rivals[(number - 1) / @per_tube]
  fiber_rival = @fiber_colors.rivals[(number - 1) % @per_tube]
  tube_count = @fiber_count.ceil_div(@per_tube)
  fibers_in_a_tube = min(@per_tube, @fiber_count)
  CellColors {
    tube: Color { name: take full.tube, has_own_code: tube_rival >= tube_count },
    fiber: Color { name: take full.fiber, has_own_code: fiber_rival >= fibers_in_a_tube },
  }
}

// Someone who counts past `tube` full tubes, and then past `place` fibers, sees the colors we give.
pub proof fn colors_follow_the_count(code: ColorCode, number: Int, tube: Size, place: Size) {
  require code.has(number), place < code.per_tube, number == tube * code.per_tube + place + 1
  claim code.colors(number).tube == code.tube_colors.names[tube]
  claim code.colors(number).fiber == code.fiber_colors.names[place]
}

// A technician who follows the colors can't pick up some other fiber of the cable.
pub proof fn colors_fit_one_fiber(code: ColorCode, a: Int, b: Int) {
  require code.has(a), code.has(b), a != b
  claim code.colors(a) != code.colors(b)
}

// Nor can one who follows a sheet of short codes, even without minding case.
pub proof fn short_colors_fit_one_fiber(code: ColorCode, a: Int, b: Int) {
  require code.has(a), code.has(b), a != b
  claim color_key(code.cell_colors(a).tube.short_name())
      != color_key(code.cell_colors(b).tube.short_name())
    or color_key(code.cell_colors(a).fiber.short_name())
      != color_key(code.cell_colors(b).fiber.short_name())
}

// Returns the numbers of the first and last fibers in the tube of this color.
pub fn ColorCode.find_tube(self, color: Str) -> (Int, Int)? {
  claim if result is some((first, last)) { @has(first) and first <= last and @has(last) }
  claim every number in 1..=@fiber_count {
    if color_key(@colors(number).tube) returns tube {
      (result is some((first, last)) and first <= number <= last) == (tube == color_key(color))
    }
  }

  before = (try @tube_colors.position(color)) * @per_tube
  if before >= @fiber_count { return none }
  (before + 1, min(before + @per_tube, @fiber_count))
}

pub fn ColorCode.find_fiber(self, tube_color: Str, fiber_color: Str) -> Int? {
  // A plan that names a fiber by its colors gets the one that a sheet shows with those colors.
  claim if result is some(found) { @has(found) }
  claim every wanted in 1..=@fiber_count {
    if color_key(@colors(wanted).tube) returns tube
        and color_key(@colors(wanted).fiber) returns fiber {
      (result == wanted) == (tube == color_key(tube_color) and fiber == color_key(fiber_color))
    }
  }

  (first, last) = try @find_tube(tube_color)
  number = first + try @fiber_colors.position(fiber_color)
  if number <= last { number } else { none }
}
