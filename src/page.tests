fn color_cell(name: Str) -> Cell { :color(Color { name, has_own_code: true }) }

test "columns line up by their width on screen, and an empty table is left out" {
  var page = Page()
  page.table("Nothing", ["Name"], [])
  page.table(
    "Tubes",
    ["Color", "No."],
    [[color_cell("青"), :number("1")], [color_cell("Grün"), :number("1000")]],
  )
  expect page.text == "Tubes\n  Color   No.\n  青        1\n  Grün   1000\n"
}

test "no two of the twelve standard colors have the same swatch" {
  standard = "Blue Orange Green Brown Slate White Red Black Yellow Violet Rose Aqua"
  swatches = Set.of(standard.words().map(color => swatch(color)))
  expect swatches.size == 12 and not swatches.has(swatch("Unknown"))
}

test "a swatch goes before each known color, and the columns still line up" {
  var page = Page(has_swatches: true)
  page.table(
    "Tubes",
    ["Color", "No."],
    [[color_cell("RED"), :number("1")], [color_cell("Grün"), :number("2")]],
  )
  expect page.text.lines()[1..]
    == ["  Color    No.", "  \u{1b}[38;5;196m██\u{1b}[0m RED     1", "     Grün    2"]
}

test "a code gets marks by its own letters, after the room for a swatch" {
  var page = Page(has_swatches: true, has_short_colors: true)
  page.table(
    "Tubes",
    ["Color", "No."],
    [[color_cell("כחול"), :number("1")], [color_cell("Red-אדום"), :number("2")]],
  )
  expect page.text.lines()[1..] == ["  Color  No.", "     \u{200e}כח\u{200e}    1", "     RE    2"]
}
