import unicode

// The errors in the form of lines, which is all that this module checks.
fn form_errors_in(text: Str) -> List<Text> {
  var mistakes = List<Mistake>()
  _ = read_file("plan", text, edit mistakes)
  mistakes.map(mistake => mistake.text())
}

expect line_words.read(`  spare   F1:1 # not "this`) == ["spare", "F1:1"]
expect line_words.read(`on "Main St #2":4`) == ["on", "Main St #2:4"]

test "fields come in any order, after a byte-order mark, comments and CR LF" {
  var mistakes = List<Mistake>()
  text = "\u{feff}# Oak\r\n\r\nsplitter S1\tloss 7dB at Oak\r\n"
  [splitter] = read_file("plan", text, edit mistakes) else panic("there's one statement")
  expect mistakes.is_empty()
  expect splitter.location.text() == "plan:3" and splitter.subject() == "S1"
  expect splitter.required("at") == "Oak" and splitter.optional("loss") == "7dB"
  expect splitter.required("outputs") fails Invalid { message: "this splitter needs `outputs`" }
}

test "every malformed line is reported" {
  text = """
    closure Oak Street
    closure "Oak
    closure " "
    closure
    splitter S1 at
    splitter S1 at Oak at Elm
    splitter S1 in Oak
    closure O\u{1b}ak
    """
  expect form_errors_in(text) == [
    "plan:1: unexpected `Street`: put quotes around a name that has spaces",
    "plan:2: a quote isn't closed",
    "plan:3: a name can't be blank",
    "plan:4: `closure` needs something after it",
    "plan:5: `at` needs a value",
    "plan:6: `at` is given twice",
    "plan:7: unexpected `in`: the fields of `splitter` are at, outputs, loss",
    "plan:8: the control character U+001b can't be in a word",
  ]
  expect form_errors_in("tube T1")[0].starts_with("plan:1: unexpected `tube`: a line begins with")
}

test "a line with several faults gets the error for its leftmost, and a blank name comes last" {
  (line, error) = each(
    ("closure \u{200e}“Oak", "the control character U+200e"),
    ("closure \u{200b}“O\u{1b}ak", "a word can't begin with “"),
    ("closure \"O\u{1b}ak", "the control character U+001b"),
    ("closure “Oak #4", "a word can't begin with “"),
    ("closure \"\" \"O k\"#4", "`O k` runs into a #"),
    ("closure \"\" #4", "a # before a digit"),
    ("closure \"\" \"Oak", "a quote isn't closed"),
    ("cable F length 2.000m size 1", "`2.000m` can be read two ways"),
    ("cable F size 1 length 2.000m", "unexpected `size`"),
  )
  expect form_errors_in(line) is [mistake] and mistake.starts_with("plan:1: {error}")
}

// The words of each statement, or none if the text is refused.
fn statements_in(text: Str) -> List<List<Text>>? {
  var mistakes = List<Mistake>()
  statements = read_file("plan", text, edit mistakes)
  if not mistakes.is_empty() { return none }
  statements.map(line => {
    [Text(line.keyword.name)]
      + line.operands
      + line.fields.flat_map(((name, value)) => [name, value])
  })
}

// Everything at which Unicode says that a line has to break, and LF with a stray CR.
table Ending | text: Str {
  lf         | "\n"
  cr_lf      | "\r\n"
  cr_cr_lf   | "\r\r\n"
  lf_cr      | "\n\r"
  cr         | "\r"
  vertical   | "\u{b}"
  form_feed  | "\u{c}"
  next_line  | "\u{85}"
  line       | "\u{2028}"
  paragraph  | "\u{2029}"
}

table Sample | text: Str              | words: Str {
  blank      | ""                     | ""
  comment    | "# Oak"                | ""
  place      | "closure Oak"          | "closure Oak"
  commented  | "closure Elm # is new" | "closure Elm"
  colors     | "colors T Red Black"   | "colors T Red Black"
}

test "however lines end, each is read by itself or the file is refused" (
  lines: List<(Sample, Ending)>,
) {
  text = lines.map(((sample, ending)) => "{sample.text}{ending.text}").join("")
  statements = statements_in(text) else {
    expect lines.any(((_, ending)) => not ending.text.has('\n'))
    return
  }

  expect statements.map(words => words.join(" "))
    == lines.map(((sample, _)) => "{sample.words}").filter(words => not words.is_empty())
}

test "whatever is typed in or after a word, the line is read whole or refused" {
  var words: List<Text> = ["customer", "Ann", "on", "D:1", "at", "Unit", "limit", "12dB"]
  typed = Char(u8(each(33..=126)))
  words[each(1, 3, 5, 7)].add("{typed}{each("", "4")}")

  // A quote that isn't closed is always refused.
  statements = statements_in(words.join(" ")) else {
    expect typed is '"' | '#'
    return
  }

  expect statements == [words]
}

// Every character that Unicode calls a quotation mark, and the ornaments that are named as one.
fn any_quotation_mark() -> Char {
  ranges = unicode.property_ranges("Quotation_Mark") else panic("Unicode has that property")
  var marks = "❛❜\u{275d}\u{275e}❟❠❮❯🙶🙷🙸".char_list()
  for range in ranges.chunks(2) {
    for code in range[0]..=range[1] { marks.push(Char.of(u32(code)) else panic("it's assigned")) }
  }

  each(marks)
}

test "whatever it's quoted with, a name is read as one word or the line is refused" {
  mark = any_quotation_mark()
  var words: List<Text> = ["colors", "X", "Orange", "Green"]
  at = each(0..words.size)
  quoted = "{each("", "\u{200b}")}{mark}Light Blue{mark}"
  line = (words[..at] + [quoted] + words[at..]).join(each(" ", "\t", "\u{a0}"))
  if mark == '"' {
    words.insert(at, quoted.replace(`"`, ""))
    expect line_words.read(line) == words
  } else {
    expect form_errors_in(line)
      == ["plan:1: a word can't begin with {mark}: use straight double quotes (\")"]
  }
}

test "another quotation mark is kept inside a word or straight quotes, and skipped in a comment" {
  mark = any_quotation_mark()
  if mark == '"' { return }
  expect line_words.read("O{mark}Brien Jones{mark} \"{mark}s {mark}t\" # {mark}old{mark}")
    == ["O{mark}Brien", "Jones{mark}", "{mark}s {mark}t"]
}

// The zero of each script that has digits.
fn any_zero() -> Int {
  ranges = unicode.category_ranges("Nd") else panic("Unicode has that category")
  each(ranges.chunks(2).map(range => range[0]))
}

test "a number after any word, in any script, never hides the rest of the line" {
  digit = Char.of(u32(any_zero() + each(0, 9))) else panic("digits come in tens")
  var words: List<Text> = ["customer", "Kim", "on", "U:1", "at", "Unit", "limit", "1dB"]
  words[each(0..words.size)].add(" #{each("", "\u{200f}")}{digit}")
  [mistake] = form_errors_in(words.join(" ")) else panic("the line was cut short without a word")
  expect mistake.starts_with("plan:1: a # before a digit")
}

test "any other # after a space, and any that begins a line, is still a comment" {
  typed = Char(u8(each(32..=126)))
  expect statements_in("{each("", " \t")}#{typed}4 #4") == List<List<Text>>()
  if typed.is_digit() { return }
  expect line_words.read(`premises "Unit #4" #` + "{typed}4 #4") == ["premises", "Unit #4"]
}

expect line_words.read("closure Oak #") == ["closure", "Oak"]
