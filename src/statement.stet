// Splits a plan's text into statements, one for each line. A statement is a keyword, its operands,
// and then fields in any order, as in `splitter S1 at Oak outputs 8 loss 10.5dB`.
import ./line_words
import ./units

pub data Location { file: Text, line: Int }

pub Location is Shown {
  fn text(self) -> Text { "{@file}:{@line}" }
}

// Something wrong with a statement. Whoever knows its location turns it into a Mistake.
pub data Invalid { message: Text }

// `location` is none if the mistake is in the plan as a whole.
pub data Mistake { location: Location?, message: Text }

pub Mistake is Shown {
  fn text(self) -> Text {
    if @location is some(location) { "{location}: {@message}" } else { @message }
  }
}

pub table Keyword | fields: Str {
  colors          | ""
  office          | ""
  closure         | ""
  premises        | ""
  defaults        | "attenuation splice-loss limit"
  cable           | "from to length fibers per-tube colors tube-colors attenuation"
  opening         | "at distance"
  splitter        | "at outputs loss"
  splice          | "to at loss"
  customer        | "on at limit"
  spare           | ""
}

pub type Statement {
  pub readonly location: Location,
  pub readonly keyword: Keyword,
  pub readonly operands: List<Text>,
  fields: List<(Text, Text)>,
}

// The first operand, which every statement but `defaults` has.
pub fn Statement.subject(self) -> Str { @operands[0] }

pub fn Statement.optional(self, field: Str) -> Str? {
  (try @fields.first_where(((name, _)) => name == field)).1
}

pub fn Statement.required(self, field: Str) -> Str {
  @optional(field) else fail Invalid { message: "this {@keyword.name} needs `{field}`" }
}

// A length's other checks are in plan.stet, in the round of its cable or opening. This one is here
// because it belongs to the first round of errors, with the other forms that could be misread.
fn refuse_two_readings(field: Str, value: Str) {
  if field is "length" | "distance" and units.has_two_readings(value) {
    hint = "write it in `km`, or without the dot"
    fail Invalid {
      message: "`{value}` can be read two ways, as a dot may separate thousands: {hint}",
    }
  }
}

fn read_fields(keyword: Keyword, words: [Text]) -> List<(Text, Text)> {
  var fields = List<(Text, Text)>()
  for pair in words.chunks(2) {
    name = pair[0]
    if not keyword.fields.words().has(name) {
      hint = if keyword.fields.is_empty() {
        "put quotes around a name that has spaces"
      } else {
        "the fields of `{keyword.name}` are {keyword.fields.replace(" ", ", ")}"
      }

      fail Invalid { message: "unexpected `{name}`: {hint}" }
    }

    value = pair.get(1) else fail Invalid { message: "`{name}` needs a value" }
    if fields.any(field => field.0 == name) { fail Invalid { message: "`{name}` is given twice" } }
    refuse_two_readings(name, value)
    fields.push((name, value))
  }

  fields
}

// Returns none for a blank line or a comment.
fn read_line(line: Str, location: Location) -> Statement? {
  words = line_words.read(line)
  first = try words.first()
  keyword = Keyword.from_name(first) else {
    known = Keyword.all.map(each => each.name).join(", ")
    fail Invalid { message: "unexpected `{first}`: a line begins with one of {known}" }
  }

  if words.size == 1 {
    fail Invalid { message: "`{first}` needs something after it" }
  }

  fields_start = match keyword {
    :defaults => 1
    :colors => words.size
    :office | :closure | :premises | :cable | :opening | :splitter | :splice | :customer | :spare =>
      2
  }

  fields = read_fields(keyword, words[fields_start..])
  Statement { location, keyword, operands: copy words[1..fields_start], fields }
}

// Returns the statements that are well formed, and adds a mistake for each other line.
pub fn read_file(file: Str, text: Str, edit mistakes: List<Mistake>) -> List<Statement> {
  var statements = List<Statement>()
  for index, line in text.trim_prefix("\u{feff}").lines() {
    location = Location { file, line: index + 1 }
    found = read_line(line, location) catch invalid {
      mistakes.push(Mistake { location, message: invalid.message })
      continue
    }

    if found is some(statement) { statements.push(statement) }
  }

  statements
}
