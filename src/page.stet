// Lays out a report's headings and tables as text.
import unicode

pub type Cell = text(Text) | number(Text) | color(Text)

fn Cell.content(self) -> Str {
  match self {
    :text(content) | :number(content) | :color(content) => content
  }
}

fn Cell.width(self) -> Int { unicode.display_width(@content()) }

pub type Page { pub readonly text: Text = "" }

pub fn Page.new() -> Page { Page {} }

pub fn Page.line(edit self, line: Str) { @text.add("{line}\n") }

fn Page.start_paragraph(edit self) {
  if not @text.is_empty() { @line("") }
}

pub fn Page.title(edit self, title: Str) {
  @start_paragraph()
  @line(title)
  @line("=".repeat(unicode.display_width(title)))
}

pub fn Page.paragraph(edit self, first_line: Str) {
  @start_paragraph()
  @line(first_line)
}

// Adds a table under a heading, unless it has no rows. Numbers and their titles align right.
pub fn Page.table(edit self, heading: Str, titles: [Str], rows: [List<Cell>]) {
  require every row in rows { row.size == titles.size }

  first = rows.first() else return
  var header = List<Cell>(), widths = List<Int>()
  for column, title in titles {
    header.push(if first[column] is :number(_) { :number(title) } else { :text(title) })
    widths.push(header[column].width())
    for row in rows { widths[column] = max(widths[column], row[column].width()) }
  }

  @paragraph(heading)
  @row(header, widths)
  for row in rows { @row(row, widths) }
}

fn Page.row(edit self, cells: [Cell], widths: [Int]) {
  var line = ""
  for column, cell in cells {
    padding = " ".repeat(widths[column] - cell.width())
    line.add(match cell {
      :number(content) => "  {padding}{content}"
      :text(content) | :color(content) => "  {content}{padding}"
    })
  }

  @line(line.trim_end())
}

test "columns line up by their width on screen, and an empty table is left out" {
  var page = Page()
  page.table("Nothing", ["Name"], [])
  page.table(
    "Tubes",
    ["Color", "No."],
    [[:color("青"), :number("1")], [:color("Grün"), :number("1000")]],
  )
  expect page.text == "Tubes\n  Color   No.\n  青        1\n  Grün   1000\n"
}
