// Keeps a right-to-left name in its place. A viewer that follows Unicode's rules would otherwise
// swap it with the names and numbers beside it.
import unicode

// It has no width, and a plan's words can't have one.
const left_to_right_mark = "\u{200e}"

// Whether the character's bidirectional class is R, AL or AN, as of Unicode 15. The library has no
// table of those. The first list is the blocks that are set aside for such scripts. The second is
// what in them is drawn as in Latin text, such as the Arabic comma and the Persian digits.
fn is_right_to_left(c: Char) -> Bool {
  code = Int(c)
  code is 0x590..=0x8ff | 0xfb1d..=0xfdff | 0xfe70..=0xfefe | 0x10800..=0x10fff | 0x1e800..=0x1efff
    and code is not 0x606 | 0x607 | 0x609 | 0x60a | 0x60c | 0x60e | 0x60f | 0x66a | 0x6de | 0x6e9
      | 0x6f0..=0x6f9 | 0x7f6..=0x7f9 | 0xfb29 | 0xfd3e..=0xfd4f | 0xfdcf..=0xfdef | 0xfdfd..=0xfdff
      | 0x1091f | 0x10b39..=0x10b3f | 0x1eef0 | 0x1eef1
    and unicode.category(c) != :nonspacing_mark
}

// Returns a name, a color or a code as a report prints it. Each is stored as the plan has it, which
// is how options and errors use it, and only gets its marks on the way into a report.
pub fn marked(word: Str) -> Text {
  if word.is_ascii() or not word.chars.any(c => is_right_to_left(c)) { return word }
  "{left_to_right_mark}{word}{left_to_right_mark}"
}

// The name of a place, a part or a customer. It's a type so that each use has to choose its form.
pub type Name { pub readonly written: Text }

pub fn Name.new(written: Str) -> Name { Name { written } }

pub fn Name.printed(self) -> Text {
  // The claims on reports call this, and rely on its returning.
  claim never panics
  claim terminates

  marked(@written)
}

test "one right-to-left character or Arabic-Indic digit gets the whole name a pair of marks" {
  name = "{each("", "Unit ")}{each("א", "ع", "٣", "؟", "ﻻ", "שׁ", "𞤀")}{each("", " (4)")}"
  expect Name(name).printed() == "\u{200e}{name}\u{200e}" and Name(name).written == name
}

test "no other name gets marks" {
  name = each("Oak 3", "Grün", "青", "Синий", "३", "۳", "A،B", "A\u{5b0}", "A\u{feff}")
  expect Name(name).printed() == name and Name(name).written == name
}
