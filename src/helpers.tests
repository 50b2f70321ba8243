import ./network { Network }
import ./page { Page }
import ./plan

pub const places = """
  colors Std Blue Orange Green Brown Slate White
  defaults attenuation 0.4dB/km splice-loss 0.1dB limit 28dB
  office CO
  closure Oak
  closure Elm
  premises Home
  """

// Reads `text` as a file named "plan", with `beside` in another file.
pub fn network_of(text: Str, beside: Str = places) -> Network {
  plan.read_network([plan.File { name: "plan", text }, plan.File { name: "places", text: beside }])
}

// The errors that `network_of` would fail with.
pub fn mistakes_in(text: Str, beside: Str = places) -> List<Text> {
  _ = network_of(text, beside) catch rejected {
    return rejected.mistakes.map(mistake => mistake.text())
  }

  []
}

// The lines of a report, with single spaces between their words.
pub fn squeezed_lines(text: Str) -> List<Text> {
  text.lines().map(line => line.words().list().join(" "))
}

// The squeezed rows of the tables whose headings begin with `heading`.
pub fn lines_under(out: Page, heading: Str) -> List<Text> {
  var rows = List<Text>()
  for paragraph in out.text.split_text("\n\n") {
    if paragraph.starts_with(heading) { rows.extend(squeezed_lines(paragraph)[2..]) }
  }

  rows
}
