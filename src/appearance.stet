// How a name looks on paper, where a technician can't see how it was typed.
import unicode

// Leaves out invisible characters, puts one space between words, and joins each accent to its
// letter. Names that differ only in those ways look the same.
pub fn of(name: Str) -> Text {
  if name.is_ascii() { return name.words().list().join(" ") }
  var visible = ""
  for c in name.chars {
    if not unicode.is_default_ignorable(c) { visible.push_char(c) }
  }

  unicode.nfc(unicode.words(visible).join(" "))
}
