// Lays out a report's headings and tables as text.
import unicode
import ./color_code
import ./right_to_left

// A color has its full name, and whether its code fits no other color in its cable.
pub type Cell = text(Text) | number(Text) | color(Text, Bool)

fn Cell.content(self) -> Str {
  match self {
    :text(content) | :number(content) | :color(content, _) => content
  }
}

// The usual fiber colors, in a terminal's 256. Other names are the planner's own, and get a blank.
table Swatch | code: Int {
  blue       | 27
  orange     | 208
  green      | 34
  brown      | 94
  slate      | 245
  gray       | 245
  grey       | 245
  white      | 231
  red        | 196
  black      | 16
  yellow     | 226
  violet     | 93
  rose       | 218
  pink       | 218
  aqua       | 51
  turquoise  | 44
}

const swatch_width = 3

fn swatch(color: Str) -> Text {
  known = Swatch.from_name(color.lower_ascii()) else return " ".repeat(swatch_width)
  "\u{1b}[38;5;{known.code}m██\u{1b}[0m "
}

// A swatch only ever goes beside its color's name or code, so nothing is lost on paper or in a
// pipe.
pub type Page { pub readonly text: Text = "", has_swatches: Bool, has_short_colors: Bool }

pub fn Page.new(has_swatches: Bool = false, has_short_colors: Bool = false) -> Page {
  Page { has_swatches, has_short_colors }
}

// Returns what's printed in place of the cell's content, if this is a page of short codes.
fn Page.shortened(self, cell: Cell) -> Text? {
  if @has_short_colors and cell is :color(name, has_own_code) {
    color_code.short_name(name, has_own_code)
  } else {
    none
  }
}

fn Page.width(self, cell: Cell) -> Int {
  short = @shortened(cell)
  unicode.display_width(short else cell.content())
    + if @has_swatches and cell is :color(_, _) { swatch_width } else { 0 }
}

pub fn Page.line(edit self, line: Str) { @text.add("{line}\n") }

fn Page.start_paragraph(edit self) {
  if not @text.is_empty() { @line("") }
}

pub fn Page.title(edit self, title: Str) {
  @start_paragraph()
  @line(title)
  @line("=".repeat(unicode.display_width(title)))
}

pub fn Page.paragraph(edit self, first_line: Str) {
  @start_paragraph()
  @line(first_line)
}

// Adds a table under a heading, unless it has no rows. Numbers and their titles align right.
pub fn Page.table(edit self, heading: Str, titles: [Str], rows: [List<Cell>]) {
  require every row in rows { row.size == titles.size }

  first = rows.first() else return
  var header = List<Cell>(), widths = List<Int>()
  for column, title in titles {
    header.push(if first[column] is :number(_) { :number(title) } else { :text(title) })
    widths.push(@width(header[column]))
    for row in rows { widths[column] = max(widths[column], @width(row[column])) }
  }

  @paragraph(heading)
  @row(header, widths)
  for row in rows { @row(row, widths) }
}

fn Page.row(edit self, cells: [Cell], widths: [Int]) {
  var line = ""
  for column, cell in cells {
    padding = " ".repeat(widths[column] - @width(cell))
    short = @shortened(cell)
    content: Str = short else cell.content()
    line.add(match cell {
      :number(_) => "  {padding}{content}"
      :color(name, _) if @has_swatches => "  {swatch(name)}{right_to_left.marked(content)}{padding}"
      :color(_, _) => "  {right_to_left.marked(content)}{padding}"
      :text(_) => "  {content}{padding}"
    })
  }

  @line(line.trim_end())
}

test "columns line up by their width on screen, and an empty table is left out" {
  var page = Page()
  page.table("Nothing", ["Name"], [])
  page.table(
    "Tubes",
    ["Color", "No."],
    [[:color("青", true), :number("1")], [:color("Grün", true), :number("1000")]],
  )
  expect page.text == "Tubes\n  Color   No.\n  青        1\n  Grün   1000\n"
}

test "no two of the twelve standard colors have the same swatch" {
  standard = "Blue Orange Green Brown Slate White Red Black Yellow Violet Rose Aqua"
  swatches = Set.of(standard.words().map(color => swatch(color)))
  expect swatches.size == 12 and not swatches.has(swatch("Unknown"))
}

test "a swatch goes before each known color, and the columns still line up" {
  var page = Page(has_swatches: true)
  page.table(
    "Tubes",
    ["Color", "No."],
    [[:color("RED", true), :number("1")], [:color("Grün", true), :number("2")]],
  )
  expect page.text.lines()[1..]
    == ["  Color    No.", "  \u{1b}[38;5;196m██\u{1b}[0m RED     1", "     Grün    2"]
}

test "a code gets marks by its own letters, after the room for a swatch" {
  var page = Page(has_swatches: true, has_short_colors: true)
  page.table(
    "Tubes",
    ["Color", "No."],
    [[:color("כחול", true), :number("1")], [:color("Red-אדום", true), :number("2")]],
  )
  expect page.text.lines()[1..] == ["  Color  No.", "     \u{200e}כח\u{200e}    1", "     RE    2"]
}
