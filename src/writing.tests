// Respells the names of a plan in other scripts, and models a viewer that draws them.

// The code point that stands for A or for 0, with the other letters or digits after it.
pub table Script | letter: Int? | digit: Int? | is_right_to_left: Bool {
  latin          | none         | none        | false
  cyrillic       | 0x410        | none        | false
  hebrew         | 0x5d0        | none        | true
  arabic         | 0x621        | 0x660       | true
  nko            | 0x7ca        | 0x7c0       | true
  old_turkic     | 0x10c00      | none        | true
  arabic_digits  | none         | 0x660       | true
}

// Each character stays one column wide, so the layout doesn't change.
pub fn Script.spell(self, word: Str) -> Text {
  var spelled = ""
  for c in word.chars {
    code = if c.is_digit() {
      @digit.map(zero => zero + Int(c) - 0x30)
    } else {
      @letter.map(a => a + Int(c.upper_ascii()) - 0x41)
    }

    spelled.push_char(Char.of(u32(code else Int(c))) else panic("each script has enough"))
  }

  spelled
}

// Respells each whole word that has a script, and puts `edge` around those that are then
// right-to-left.
pub fn respell(text: Str, scripts: Map<Text, Script>, edge: Str) -> Text {
  var out = "", word = ""
  for c in "{text}\n".chars {
    if c is 'A'..='Z' | 'a'..='z' | '0'..='9' {
      word.push_char(c)
      continue
    }

    script = scripts.get(word) else :latin
    spelled = script.spell(word)
    out.add(
      if script.is_right_to_left and spelled != word { "{edge}{spelled}{edge}" } else { spelled }
    )
    out.push_char(c)
    word = ""
  }

  out.trim_suffix("\n")
}

// By Unicode's rules, a right-to-left character can take with it all that lies between the nearest
// left-to-right ones, and turns the whole line round if none comes before it. Two spaces part
// the columns, so a value stays under its heading if no such stretch has them.
pub fn keeps_columns(line: Str) -> Bool {
  var stretches: List<Text> = [""]
  for c in line.chars {
    if c is 'A'..='Z' | 'a'..='z' | '\u{410}'..='\u{42f}' | '\u{200e}' {
      stretches.push("")
    } else {
      stretches[stretches.size - 1].push_char(c)
    }
  }

  stretches[0].is_ascii() and stretches.all(each => each.is_ascii() or not each.contains("  "))
}

expect not keeps_columns("  F1  2  \u{5d0}  \u{5d1}  <->  D1")
expect not keeps_columns("\u{5d0} and Oak")
expect keeps_columns("  F1  2  \u{200e}\u{5d0}\u{200e}  \u{200e}\u{5d1}\u{200e}  <->  D1")
