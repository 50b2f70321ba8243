import ./helpers { lines_under, network_of }

const parts = """
  cable F from CO to Oak length 2km fibers 2 per-tube 2 colors Std
  cable D from Oak to Elm length 1km fibers 4 per-tube 2 colors Std
  """

// The squeezed rows of one table on Oak's sheet.
fn rows_at_oak(extra: Str, heading: Str) -> List<Text> {
  var out = Page()
  found = Survey(network_of("{parts}\n{extra}"))
  add(edit out, found, Findings(found), "Oak")
  lines_under(out, heading)
}

test "a splice says what it carries, whichever side the office is written on" {
  splice = each("splice F:1-2 to D:1-2 at Oak", "splice D:1-2 to F:1-2 at Oak")
  rows = rows_at_oak("{splice}\nsplice D:3 to D:4 at Oak\ncustomer Ann on D:1 at Elm", "Splices")
  expect rows.map(row => row.words().list()[9..].join(" ")) == ["Ann", "(no customer)", "(dark)"]
}

test "a fiber that a customer is on isn't listed as one to leave unspliced" {
  extra = "customer Ann on F:1 at Oak\ncustomer Bo on D:2 at Elm"
  expect rows_at_oak(extra, "Customers connected here") == ["F 1 Blue Blue Ann"]
  expect rows_at_oak(extra, "Leave unspliced")
    == ["F 2 Blue Orange no", "D 1-2 Blue Blue Orange no", "D 3-4 Orange Blue Orange no"]
}

test "fibers of two cables never share a row, even if their numbers run on" {
  expect rows_at_oak("splice F:2 to D:1 at Oak\nsplice D:3 to D:4 at Oak", "Leave unspliced")
    == ["F 1 Blue Blue no", "D 2 Blue Orange no"]
}

// What the sheet says that the splice to this customer carries.
fn carried_for(name: Str) -> Text {
  rows = rows_at_oak("splice F:1 to D:1 at Oak\ncustomer \"{name}\" on D:1 at Elm", "Splices")
  rows[0].words().list()[9..].join(" ")
}

test "a customer's name can't pass for the sheet's own words" {
  name = each("(dark)", "(no customer)", "(Dark)", "\u{200b}(dark)", "0 customers", "3 customers")
  expect carried_for(name) == "1 customer: {name}"
}

test "any other customer is just named" {
  name = each("Ann", "12 Elm St", "Ann (upstairs)")
  expect carried_for(name) == name
}

// P runs past Oak, with light going against its direction.
const passing = """
  cable P from Elm to CO length 3km fibers 6 per-tube 4 colors Std
  opening P at Oak distance 1.2km
  """

test "an opened cable has a row for each direction, with its `from` place first" {
  expect rows_at_oak(passing, "Cables")
    == ["F CO 2000 m 2 2", "D Elm 1000 m 4 2", "P Elm 1200 m 6 4", "P CO 1800 m 6 4"]
}

test "the fibers that pass through are listed in runs, and aren't ends to leave" {
  extra = "{passing}\ncustomer Ann on P:2 at Elm"
  expect rows_at_oak(extra, "Pass through, do not cut") == [
    "P 1 Blue Blue no",
    "P 2 Blue Orange yes",
    "P 3-4 Blue Green Brown no",
    "P 5-6 Orange Blue Orange no",
  ]
  expect rows_at_oak(extra, "Leave unspliced") == rows_at_oak("", "Leave unspliced")
}

test "each end of a cut is named by the cable's own end on that side" {
  extra = """
    {passing}
    closure Ash
    opening P at Ash distance 2km
    splice P:1 to P:far:1 at Ash
    splice P:far:1 to P:5 at Oak
    customer Ann on P:far:2 at Oak
    """
  expect rows_at_oak(extra, "Splices")
    == ["P toward CO 1 Blue Blue <-> P toward Elm 5 Orange Blue (no customer)"]
  expect rows_at_oak(extra, "Customers connected here") == ["P toward CO 2 Blue Orange Ann"]
  expect rows_at_oak(extra, "Leave unspliced")[3..]
    == ["P toward Elm 1-2 Blue Blue Orange no", "P toward CO 5 Orange Blue no"]
  expect rows_at_oak(extra, "Pass through") == ["P 3-4 Blue Green Brown no", "P 6 Orange Orange no"]
}

test "the two sides of an opening never share a row, even if their numbers run on" {
  expect rows_at_oak("{passing}\nsplice P:far:1 to P:2 at Oak", "Leave unspliced")[3..]
    == ["P toward Elm 1 Blue Blue no", "P toward CO 2 Blue Orange no"]
}

test "a fiber that passes through is only in use if a customer's light gets this far along it" {
  (lines, in_use) = each(
    ("customer Ann on P:far:1 at Ash", "no"),
    ("customer Ann on P:1 at Elm\nsplice P:1 to P:far:1 at Ash", "yes"),
    ("customer Ann on P:1 at Elm\nsplice P:2 to P:far:1 at Ash", "no"),
    ("customer Ann on P:far:1 at Ash\ncustomer Bo on P:1 at Ash\nsplice P:1 to P:3 at Elm", "yes"),
  )
  extra = "{passing}\nclosure Ash\nopening P at Ash distance 2km\n{lines}"
  row = rows_at_oak(extra, "Pass through")[0]
  expect row.starts_with("P 1") and row.ends_with(" {in_use}")
}

test "a sheet warns of each customer whose way back stops at a cut there, in their order" {
  extra = """
    {passing}
    splitter S at Elm outputs 2 loss 3dB
    splice P:1 to S:in at Elm
    customer Cy on P:2 at Elm
    customer Bo on S:2 at Elm
    customer Ann on S:1 at Elm
    customer Tap1 on P:far:1 at Oak
    customer Tap2 on P:far:2 at Oak
    """
  expect rows_at_oak(extra, "Warning: a cut here leaves a customer without a path") == [
    "P toward Elm 2 Blue Orange Cy",
    "P toward Elm 1 Blue Blue Bo",
    "P toward Elm 1 Blue Blue Ann",
  ]
}

test "a cut end with a customer on it is unspliced for the warning, but isn't one to leave" {
  extra = "{passing}\ncustomer Ann on P:1 at Elm\ncustomer Bo on P:1 at Oak"
  expect rows_at_oak(extra, "Warning: a cut") == ["P toward Elm 1 Blue Blue Ann"]
  expect rows_at_oak(extra, "Leave unspliced")[3..] == ["P toward CO 1 Blue Blue no"]
}

test "if a piece has a customer on each cut end, a sheet warns of the one at the other end" {
  extra = """
    {passing}
    closure Ash
    opening P at Ash distance 2km
    customer Ann on P:far:1 at Oak
    customer Bo on P:1 at Ash
    """
  expect rows_at_oak(extra, "Warning: a cut") == ["P toward CO 1 Blue Blue Bo"]
}

test "there's no warning if the way back stops anywhere but at an unspliced end of a cut here" {
  lines = each(
    "customer Ann on D:1 at Elm",  // It stops here, at the end of a cable.
    "customer Ann on P:1 at Oak",  // It starts at a cut here, and stops at Elm.
    "customer Ann on P:1 at Elm\nsplice P:1 to D:1 at Oak",
    "customer Ann on P:1 at Elm\ncustomer Bo on P:far:1 at Ash",
  )
  expect rows_at_oak(
    "{passing}\nclosure Ash\nopening P at Ash distance 2km\n{lines}",
    "Warning: a cut",
  ).is_empty()
}
