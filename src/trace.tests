import ./helpers { network_of }
import ./network { Network }

const parts = """
  cable F from Oak to CO length 2km fibers 2 per-tube 2 colors Std
  cable D from Oak to Elm length 1km fibers 4 per-tube 2 colors Std
  splitter S at Oak outputs 2 loss 3dB
  customer Ann on D:1 at Elm
  """

fn ann_origin(net: Network) -> Origin {
  end = net.customers[0].end
  find_origins(net.wiring, [end])[end]
}

test "a route runs from the office, through a splitter, whichever way the cables are written" {
  net = network_of("{parts}\nsplice F:2 to S:in at Oak\nsplice D:1 to S:2 at Oak")
  expect ann_origin(net) == :office
  expect route(net.wiring, net.customers[0].end).map(end => net.label(end))
    == ["F:2 (Blue/Orange)", "S:2", "D:1 (Blue/Blue)"]
}

test "light doesn't pass from an output to another output, or back to the input" {
  net = network_of("{parts}\nsplice F:1 to S:1 at Oak\nsplice D:1 to S:{each("2", "in")} at Oak")
  expect ann_origin(net) is :dead_end(_)
}

test "a splitter that feeds itself is a ring" {
  net = network_of("{parts}\nsplice S:1 to S:in at Oak\nsplice D:1 to S:2 at Oak")
  expect ann_origin(net) is :ring(end) and net.label(end) == "S:1"
}
