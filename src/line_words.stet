// Splits a line of a plan into words, and refuses a line that could be misread.
import unicode
import ./appearance
import ./statement { Invalid }

// Returns the words of a line without their quotes. If the line has several faults, the error is
// for the first that this tests.
pub fn read(line: Str) -> List<Text> {
  refuse_other_breaks(line)
  split_line = split(line)
  for typed in split_line.words { refuse_misleading_characters(typed) }

  words = split_line.words.map(typed => without_quotes(typed))
  refuse_unclear_ending(words, split_line.ending)
  if words.any(word => appearance.of(word).is_empty()) {
    fail Invalid { message: "a name can't be blank" }
  }

  words
}

// What comes after a line's last word. A comment holds the text after its #.
type Ending = nothing | comment(Str) | touching_hash | open_quote

// The words are as they were typed, with their quotes.
type SplitLine { words: List<Str>, ending: Ending }

// Double quotes keep spaces and # in a word. Outside them, the words stop at a #.
fn split(line: Str) -> SplitLine {
  var words = List<Str>(), start = 0, is_quoted = false
  for (at, c) in unicode.char_indices(line) {
    if c == '"' { is_quoted = not is_quoted }
    if is_quoted or not (c.is_space() or c == '#') { continue }
    if start < at { words.push(line[start..at]) }
    if c == '#' {
      return SplitLine {
        words,
        ending: if start < at { :touching_hash } else { :comment(line[at + 1..]) },
      }
    }

    start = at + c.utf8_size()
  }

  if start < line.size { words.push(line[start..]) }
  SplitLine { words, ending: if is_quoted { :open_quote } else { :nothing } }
}

// Most words have none, and looking first is quicker than `replace` alone.
fn without_quotes(typed: Str) -> Text {
  if typed.has('"') { typed.replace(`"`, "") } else { typed }
}

// Some editors show two lines where there's one of these and others don't, so there's no telling
// whether what follows is a statement of its own or more of a comment.
fn refuse_other_breaks(line: Str) {
  for c in unicode.trim(line).chars {
    if c is '\r' | '\u{b}' | '\u{c}' | '\u{85}' | '\u{2028}' | '\u{2029}' {
      fail Invalid {
        message: "U+{Int(c).hex(4)} splits this line in two: end each line with LF or CR LF",
      }
    }
  }
}

fn refuse_misleading_characters(typed: Str) {
  first = first_visible(typed)
  for c in typed.chars {
    // Names are printed on sheets, where such a character could hide or move a color.
    if c.is_unsafe_to_print() {
      fail Invalid { message: "the control character U+{Int(c).hex(4)} can't be in a word" }
    }

    // It wouldn't hold a name together, and an extra word in a sequence shifts the later colors.
    if first == c and is_other_quote(c) {
      fail Invalid { message: "a word can't begin with {c}: use straight double quotes (\")" }
    }
  }
}

fn refuse_unclear_ending(words: [Text], ending: Ending) {
  last = words.last() else return
  match ending {
    :nothing => {}
    :open_quote => fail Invalid { message: "a quote isn't closed" }

    // Unit#4 may be a name and Red#new a comment, and a wrong guess would change the plan.
    :touching_hash => {
      hint = "put quotes around a name that has one, or a space before a comment"
      fail Invalid { message: "`{last}` runs into a #: {hint}" }
    }

    // In `at Unit #4 limit 1dB`, what looks like a comment is the rest of the statement.
    :comment(text) => if first_visible(text) is some(c) and unicode.is_digit(c) {
      hint = "quote the name, or put a space after the #"
      fail Invalid { message: "a # before a digit may be part of a name: {hint}" }
    }
  }
}

fn first_visible(text: Str) -> Char? {
  text.chars.first_where(c => not unicode.is_default_ignorable(c))
}

// Unicode's quotation marks, and the ornaments that are named as such, but not the straight double.
fn is_other_quote(c: Char) -> Bool {
  c is '\'' | '«' | '»' | '\u{2018}'..='\u{201f}' | '‹' | '›' | '\u{275b}'..='\u{2760}' | '❮' | '❯'
    | '⹂' | '「'..='』' | '\u{301d}'..='\u{301f}' | '﹁'..='﹄' | '\u{ff02}' | '\u{ff07}' | '｢'
    | '｣' | '\u{1f676}'..='\u{1f678}'
}
