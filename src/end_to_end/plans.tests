// The plans that the end-to-end tests share.
import ../plan { File }

pub const example_network: Str = embed "../../examples/network.plan"
pub const example_customers: Str = embed "../../examples/customers.plan"
pub const example_faults: Str = embed "../../examples/faults.plan"

// The example's network and customers, with `extra` as a third file.
pub fn example(extra: Str = "") -> List<File> {
  [
    File { name: "customers", text: example_customers },
    File { name: "network", text: example_network },
    File { name: "extra", text: extra },
  ]
}

// Each of these gives the example plan one problem, and they're in the order of the summary.
pub const problem_lines: List<(Str, Str)> = [
  (
    "customer Mill on S2:1 at Oak\nsplitter S2 at Oak outputs 2 loss 3dB",
    "customer without a path",
  ),
  ("customer Kiosk on S1:8 at Elm limit 12dB", "customer over the limit"),
  ("splice D1:5 to D1:6 at Elm", "splicing loop"),
  ("spare F1:11", "spare in use"),
  ("cable X from Oak to Elm length 1m fibers 1 per-tube 1 colors TIA", "stranded fiber"),
]

// A street whose cable is opened in mid-span.
pub const example_street: Str = embed "../../examples/street.plan"

// The street, with `more` as a second file.
pub fn street(more: Str = "") -> List<File> {
  [File { name: "street.plan", text: example_street }, File { name: "more.plan", text: more }]
}

// More lines for the street. One far end is fed from a splitter, and one fiber is cut and rejoined.
pub const far_ends = """
  splice S1:2 to D1:far:Blue/Orange at Ash
  customer Bo on D1:2 at Birch limit 9.145dB
  splice D1:3 to D1:far:3 at Ash loss 0.05dB
  customer Cy on D1:3 at End
  """

// A shorter street, with one opening, and with colors that all have their own codes.
pub const tapped_street = """
  colors Six Blue Orange Green Brown Slate White
  defaults attenuation 0.35dB/km splice-loss 0.1dB limit 28dB
  office CO
  closure Hub
  closure Ash
  closure End
  cable F1 from CO to Hub length 4km fibers 12 per-tube 6 colors Six
  cable D1 from Hub to End length 1km fibers 8 per-tube 4 colors Six
  opening D1 at Ash distance 250m
  splitter S1 at Ash outputs 4 loss 7.2dB
  splice F1:3-8 to D1:1-6 at Hub
  splice D1:Blue/Orange to S1:in at Ash
  customer Ann on S1:1 at Ash
  customer Eve on D1:1 at End
  spare F1:9-12
  spare D1:7-8
  """

// Puts `text` in a.plan, and `more` in b.plan if it's given.
pub fn files_of(text: Str, more: Str? = none) -> List<File> {
  var files: List<File> = [File { name: "a.plan", text }]
  if more is some(second) { files.push(File { name: "b.plan", text: second }) }
  files
}

// Ann is exactly at her limit, Bo is a millimeter farther away, and Cy's fiber isn't spliced.
pub const farm_and_mill = """
  colors TIA Blue Orange Green Brown Slate White Red Black Yellow Violet Rose Aqua
  defaults attenuation 0.35dB/km splice-loss 0.1dB limit 28dB
  office CO
  closure Hub
  premises Farm
  premises Mill
  cable F1 from CO to Hub length 2km fibers 2 per-tube 2 colors TIA
  cable A from Hub to Farm length 1km fibers 2 per-tube 2 colors TIA
  cable B from Mill to Hub length 1.000001km fibers 1 per-tube 1 colors TIA
  splitter S1 at Hub outputs 4 loss 7dB
  splice F1:1 to S1:in at Hub
  splice S1:1 to A:1 at Hub loss 0.05dB
  splice B:1 to S1:2 at Hub loss 0.05dB
  customer Ann on A:1 at Farm limit 8.2dB
  customer Bo on B:1 at Mill limit 8.2dB
  customer Cy on A:2 at Farm
  """
