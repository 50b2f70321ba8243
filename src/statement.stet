// Splits a plan's text into statements, one for each line. A statement is a keyword, its operands,
// and then fields in any order, as in `splitter S1 at Oak outputs 8 loss 10.5dB`.
import unicode
import ./appearance
import ./units

pub data Location { file: Text, line: Int }

pub Location is Shown {
  fn text(self) -> Text { "{@file}:{@line}" }
}

// Something wrong with a statement. Whoever knows its location turns it into a Mistake.
pub data Invalid { message: Text }

// `location` is none if the mistake is in the plan as a whole.
pub data Mistake { location: Location?, message: Text }

pub Mistake is Shown {
  fn text(self) -> Text {
    if @location is some(location) { "{location}: {@message}" } else { @message }
  }
}

pub table Keyword | fields: Str {
  colors          | ""
  office          | ""
  closure         | ""
  premises        | ""
  defaults        | "attenuation splice-loss limit"
  cable           | "from to length fibers per-tube colors tube-colors attenuation"
  opening         | "at distance"
  splitter        | "at outputs loss"
  splice          | "to at loss"
  customer        | "on at limit"
  spare           | ""
}

pub type Statement {
  pub readonly location: Location,
  pub readonly keyword: Keyword,
  pub readonly operands: List<Text>,
  fields: List<(Text, Text)>,
}

// The first operand, which every statement but `defaults` has.
pub fn Statement.subject(self) -> Str { @operands[0] }

pub fn Statement.optional(self, field: Str) -> Str? {
  (try @fields.first_where(((name, _)) => name == field)).1
}

pub fn Statement.required(self, field: Str) -> Str {
  @optional(field) else fail Invalid { message: "this {@keyword.name} needs `{field}`" }
}

// Unicode's quotation marks, and the ornaments that are named as such, but not the straight double.
fn is_other_quote(c: Char) -> Bool {
  c is '\'' | '«' | '»' | '\u{2018}'..='\u{201f}' | '‹' | '›' | '\u{275b}'..='\u{2760}' | '❮' | '❯'
    | '⹂' | '「'..='』' | '\u{301d}'..='\u{301f}' | '﹁'..='﹄' | '\u{ff02}' | '\u{ff07}' | '｢'
    | '｣' | '\u{1f676}'..='\u{1f678}'
}

// In `at Unit #4 limit 1dB`, what looks like a comment is the rest of the statement.
fn refuse_number(comment: Str) {
  first = comment.chars.first_where(c => not unicode.is_default_ignorable(c)) else return
  if unicode.is_digit(first) {
    hint = "quote the name, or put a space after the #"
    fail Invalid { message: "a # before a digit may be part of a name: {hint}" }
  }
}

// Double quotes keep spaces and # in a word. Between words, # begins a comment.
fn split_words(line: Str) -> List<Text> {
  var words = List<Text>(), word: Text? = none, is_quoted = false
  var has_begun = false  // Whether anything that can be seen has been typed in this word.
  for (at, c) in unicode.char_indices(line) {
    if not is_quoted and c == '#' {
      // Unit#4 may be a name and Red#new a comment, and a wrong guess would change the plan.
      touching = word else {
        if not words.is_empty() { refuse_number(line[at + 1..]) }
        break
      }

      hint = "put quotes around a name that has one, or a space before a comment"
      fail Invalid { message: "`{touching}` runs into a #: {hint}" }
    }

    if not is_quoted and c.is_space() {
      if word.take() is some(finished) { words.push(finished) }
      has_begun = false
      continue
    }

    // Names are printed on sheets, where such a character could hide or move a color.
    if c.is_unsafe_to_print() {
      fail Invalid { message: "the control character U+{Int(c).hex(4)} can't be in a word" }
    }

    // It wouldn't hold a name together, and an extra word in a sequence shifts the later colors.
    if not has_begun and is_other_quote(c) {
      fail Invalid { message: "a word can't begin with {c}: use straight double quotes (\")" }
    }

    has_begun = has_begun or not unicode.is_default_ignorable(c)
    var longer = word.take() else ""
    if c == '"' { is_quoted = not is_quoted } else { longer.push_char(c) }
    word = longer
  }

  if is_quoted { fail Invalid { message: "a quote isn't closed" } }
  if word is some(finished) { words.push(finished) }
  if words.any(each => appearance.of(each).is_empty()) {
    fail Invalid { message: "a name can't be blank" }
  }

  words
}

fn read_fields(keyword: Keyword, words: [Text]) -> List<(Text, Text)> {
  var fields = List<(Text, Text)>()
  for pair in words.chunks(2) {
    name = pair[0]
    if not keyword.fields.words().has(name) {
      hint = if keyword.fields.is_empty() {
        "put quotes around a name that has spaces"
      } else {
        "the fields of `{keyword.name}` are {keyword.fields.replace(" ", ", ")}"
      }

      fail Invalid { message: "unexpected `{name}`: {hint}" }
    }

    value = pair.get(1) else fail Invalid { message: "`{name}` needs a value" }
    if fields.any(field => field.0 == name) { fail Invalid { message: "`{name}` is given twice" } }
    if name is "length" | "distance" and units.has_two_readings(value) {
      hint = "write it in `km`, or without the dot"
      fail Invalid {
        message: "`{value}` can be read two ways, as a dot may separate thousands: {hint}",
      }
    }

    fields.push((name, value))
  }

  fields
}

// Some editors show two lines where there's one of these and others don't, so there's no telling
// whether what follows is a statement of its own or more of a comment.
fn refuse_other_breaks(line: Str) {
  for c in unicode.trim(line).chars {
    if c is '\r' | '\u{b}' | '\u{c}' | '\u{85}' | '\u{2028}' | '\u{2029}' {
      fail Invalid {
        message: "U+{Int(c).hex(4)} splits this line in two: end each line with LF or CR LF",
      }
    }
  }
}

// Returns none for a blank line or a comment.
fn read_line(line: Str, location: Location) -> Statement? {
  refuse_other_breaks(line)
  words = split_words(line)
  first = try words.first()
  keyword = Keyword.from_name(first) else {
    known = Keyword.all.map(each => each.name).join(", ")
    fail Invalid { message: "unexpected `{first}`: a line begins with one of {known}" }
  }

  if words.size == 1 {
    fail Invalid { message: "`{first}` needs something after it" }
  }

  fields_start = match keyword {
    :defaults => 1
    :colors => words.size
    :office | :closure | :premises | :cable | :opening | :splitter | :splice | :customer | :spare =>
      2
  }

  fields = read_fields(keyword, words[fields_start..])
  Statement { location, keyword, operands: copy words[1..fields_start], fields }
}

// Returns the statements that are well formed, and adds a mistake for each other line.
pub fn read_file(file: Str, text: Str, edit mistakes: List<Mistake>) -> List<Statement> {
  var statements = List<Statement>()
  for index, line in text.trim_prefix("\u{feff}").lines() {
    location = Location { file, line: index + 1 }
    found = read_line(line, location) catch invalid {
      mistakes.push(Mistake { location, message: invalid.message })
      continue
    }

    if found is some(statement) { statements.push(statement) }
  }

  statements
}
