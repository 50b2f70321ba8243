import ./network { Network }
import ./plan

pub const places = """
  colors Std Blue Orange Green Brown Slate White
  defaults attenuation 0.4dB/km splice-loss 0.1dB limit 28dB
  office CO
  closure Oak
  closure Elm
  premises Home
  """

// Reads `text` as a file named "plan", with the colors, defaults and places above in another file.
pub fn network_of(text: Str) -> Network {
  plan.read_network([plan.File { name: "plan", text }, plan.File { name: "places", text: places }])
}

pub fn mistakes_in(text: Str) -> List<Text> {
  _ = network_of(text) catch rejected { return rejected.mistakes.map(mistake => mistake.text()) }
  []
}
