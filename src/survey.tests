import ./helpers { network_of }

fn statuses(text: Str) -> List<Status> {
  found = Survey(network_of(text))
  found.network.pieces().map(piece => found.status(piece))
}

const cables = """
  cable F from CO to Oak length 2km fibers 2 per-tube 2 colors Std
  cable D from Oak to Elm length 1km fibers 3 per-tube 2 colors Std
  customer Ann on D:1 at Elm
  """

test "a fiber without a path is stranded, unless it's declared spare" {
  expect statuses("{cables}\nsplice F:1 to D:1 at Oak\nspare D:3")
    == [:in_service, :idle, :in_service, :stranded, :spare]
}

test "a spare may be spliced, but not on a customer's way back, even a broken one" {
  expect statuses("{cables}\nsplice F:1-2 to D:1-2 at Oak\nspare F:1-2")
    is [:spare_in_use(_), :spare, :in_service, :idle, :stranded]
  expect statuses("{cables}\nsplice D:1 to D:2 at Oak\nspare D:2")
    is [:idle, :idle, :stranded, :spare_in_use(_), :stranded]
}

const street = """
  cable F from CO to Home length 1km fibers 1 per-tube 1 colors Std
  opening F at Oak distance 100m
  opening F at Elm distance 200m
  """

test "a piece without a path is dead if nothing is on either end, and otherwise stranded" {
  tapped = "{street}\ncustomer Ann on F:1 at Oak"
  expect statuses(tapped) == [:in_service, :dead]
  expect statuses("{tapped}\ncustomer Bo on F:1 at Home") == [:in_service, :stranded]
  expect statuses("{tapped}\nsplice F:1 to F:far:1 at Elm") == [:in_service, :stranded, :stranded]
  expect statuses("{tapped}\ncustomer Bo on F:far:1 at Elm") == [:in_service, :dead, :stranded]
  expect statuses("{street}\ncustomer Bo on F:far:1 at Oak") == [:idle, :stranded]
}

test "a fiber that isn't cut is never dead, even if its cable is opened" {
  expect statuses(street.replace("from CO", "from Ash") + "\nclosure Ash") == [:stranded]
}

test "a spare covers all of its pieces" {
  expect statuses("{street}\ncustomer Ann on F:1 at Oak\nspare F:1") is [:spare_in_use(_), :spare]
}
