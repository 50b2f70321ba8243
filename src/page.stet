// Lays out a report's headings and tables as text.
import unicode
import ./color_code { Color }
import ./right_to_left

// A name in a text cell is already in its printed form. A color gets its own in `Page.show`.
pub type Cell = text(Text) | number(Text) | color(Color)

// What a cell looks like on the page. `width` is in columns, which marks and escapes don't take.
type ShownCell { text: Text, width: Int, aligns_right: Bool = false }

// The usual fiber colors, in a terminal's 256. Other names are the planner's own, and get a blank.
table Swatch | code: Int {
  blue       | 27
  orange     | 208
  green      | 34
  brown      | 94
  slate      | 245
  gray       | 245
  grey       | 245
  white      | 231
  red        | 196
  black      | 16
  yellow     | 226
  violet     | 93
  rose       | 218
  pink       | 218
  aqua       | 51
  turquoise  | 44
}

const swatch_width = 3

fn swatch(color: Str) -> Text {
  known = Swatch.from_name(color.lower_ascii()) else return " ".repeat(swatch_width)
  "\u{1b}[38;5;{known.code}m██\u{1b}[0m "
}

// A swatch only ever goes beside its color's name or code, so nothing is lost on paper or in a
// pipe.
pub type Page { pub readonly text: Text = "", has_swatches: Bool, has_short_colors: Bool }

pub fn Page.new(has_swatches: Bool = false, has_short_colors: Bool = false) -> Page {
  Page { has_swatches, has_short_colors }
}

fn Page.show(self, take cell: Cell) -> ShownCell {
  match take cell {
    :text(text) => ShownCell { width: unicode.display_width(text), text }
    :number(text) => ShownCell { width: unicode.display_width(text), text, aligns_right: true }
    :color(color) => @show_color(color)
  }
}

// A color is shown by its name or its code, with any marks, after any swatch.
fn Page.show_color(self, color: Color) -> ShownCell {
  word: Str = if @has_short_colors { color.short_name() } else { color.name }
  text = right_to_left.marked(word)
  width = unicode.display_width(word)
  if not @has_swatches { return ShownCell { text, width } }
  ShownCell { text: swatch(color.name) + text, width: swatch_width + width }
}

pub fn Page.line(edit self, line: Str) { @text.add("{line}\n") }

fn Page.start_paragraph(edit self) {
  if not @text.is_empty() { @line("") }
}

pub fn Page.title(edit self, title: Str) {
  @start_paragraph()
  @line(title)
  @line("=".repeat(unicode.display_width(title)))
}

pub fn Page.paragraph(edit self, first_line: Str) {
  @start_paragraph()
  @line(first_line)
}

// Adds a table under a heading, unless it has no rows. Numbers and their titles align right.
pub fn Page.table(edit self, heading: Str, titles: [Str], take rows: List<List<Cell>>) {
  require every row in rows { row.size == titles.size }

  first = rows.first() else return
  header = List.filled_by(titles.size, column => {
    @show(if first[column] is :number(_) { :number(titles[column]) } else { :text(titles[column]) })
  })

  var shown_rows: List<List<ShownCell>> = [header], widths = header.map(title => title.width)
  for row in take rows {
    var shown = List<ShownCell>()
    shown.reserve(titles.size)
    for cell in take row { shown.push(@show(cell)) }
    for column, cell in shown { widths[column] = max(widths[column], cell.width) }
    shown_rows.push(shown)
  }

  @paragraph(heading)
  for row in shown_rows { @row(row, widths) }
}

fn Page.row(edit self, cells: [ShownCell], widths: [Int]) {
  var line = ""
  for column, cell in cells {
    padding = " ".repeat(widths[column] - cell.width)
    line.add(if cell.aligns_right { "  {padding}{cell.text}" } else { "  {cell.text}{padding}" })
  }

  @line(line.trim_end())
}
