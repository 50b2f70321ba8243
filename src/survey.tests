import ./helpers { network_of }

fn statuses(text: Str) -> List<Status> {
  found = Survey(network_of(text))
  found.network.pieces().map(piece => found.status(piece))
}

const cables = """
  cable F from CO to Oak length 2km fibers 2 per-tube 2 colors Std
  cable D from Oak to Elm length 1km fibers 3 per-tube 2 colors Std
  customer Ann on D:1 at Elm
  """

test "a fiber without a path is stranded, unless it's declared spare" {
  expect statuses("{cables}\nsplice F:1 to D:1 at Oak\nspare D:3")
    == [:in_service, :idle, :in_service, :stranded, :spare]
}

test "a spare may be spliced, but not on a customer's way back, even a broken one" {
  expect statuses("{cables}\nsplice F:1-2 to D:1-2 at Oak\nspare F:1-2")
    is [:spare_in_use(_), :spare, :in_service, :idle, :stranded]
  expect statuses("{cables}\nsplice D:1 to D:2 at Oak\nspare D:2")
    is [:idle, :idle, :stranded, :spare_in_use(_), :stranded]
}
