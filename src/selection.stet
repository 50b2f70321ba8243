// Reads words that select fibers or splitter outputs, such as F1:1-4,9 or F1:Blue/Green.
import ./network { Cable, Splitter }
import ./statement { Invalid }
import ./units

// After a cable's name at an opening, this selects the ends toward its `to` place, as in D1:far:3.
pub const far_suffix = ":far"

// Returns the name of the cable or splitter, and the items after the colon.
pub fn split(word: Str) -> (Str, Str) {
  (name, some(items)) = word.cut_last(':') else fail Invalid {
    message: "`{word}` doesn't say which fibers, as F1:1-12 or F1:Blue/Green does",
  }

  (name, items)
}

// An item is a number, a range, a tube's color, or a tube's color and a fiber's.
pub fn fibers(cable: Cable, items: Str) -> List<Int> {
  select(items, item => {
    found = match item.cut('/') {
      (tube, some(fiber)) => cable.code.find_fiber(tube, fiber).map(number => (number, number))
      (_, none) => read_range(item, cable.code.fiber_count) else cable.code.find_tube(item)
    }

    found else fail Invalid {
      message: "cable `{cable.name.written}` has no `{item}`: its fibers are "
        + "1-{cable.code.fiber_count}, {cable.code.per_tube} to a tube",
    }
  })
}

pub fn outputs(splitter: Splitter, items: Str) -> List<Int> {
  select(items, item => {
    read_range(item, splitter.output_count) else fail Invalid {
      message: "splitter `{splitter.name.written}` has no output `{item}`: its ports are "
        + "`in` and 1-{splitter.output_count}",
    }
  })
}

// Lists the numbers in the order that they're written. `bounds` gives an item's first and last.
fn select(items: Str, bounds: fn(Str) -> (Int, Int) fails Invalid) -> List<Int> {
  var numbers = List<Int>()
  for item in items.split(',') {
    (first, last) = bounds(item)
    for number in first..=last { numbers.push(number) }
  }

  numbers
}

// Reads "7", or a rising range such as "7-12".
fn read_range(item: Str, highest: Int) -> (Int, Int)? {
  claim if result is some((first, last)) { 1 <= first <= last <= highest }

  (before, after) = item.cut('-')
  first = try units.read_count(before)
  last = try units.read_count(after else before)
  if first <= last <= highest { (first, last) } else { none }
}
