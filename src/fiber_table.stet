// How fibers and their colors are shown in every report's tables.
import ./network { Network }
import ./page { Cell, Page }
import ./wiring { End, Fiber, Piece }

pub const end_titles: List<Str> = ["Part", "No.", "Tube", "Fiber"]

// These cells give the part's name and the end's number, and if it's a fiber's, the colors that it
// has in its own cable.
pub spec fn shows_end(net: Network, end: End, name: Str, cells: [Cell]) -> Bool {
  match end {
    :fiber(Piece { fiber, .. }, _) => net.cables.get(Int(fiber.cable)) is some(cable)
      and cells is [:text(shown), :number(number), :color(tube), :color(color)]
      and shown == name
      and number == "{fiber.number}"
      and cable.code.shows(fiber.number, tube, color)
    :input(_) => shows_port(name, "in", cells)
    :output(_, number) => shows_port(name, "{number}", cells)
  }
}

spec fn shows_port(name: Str, port_name: Str, cells: [Cell]) -> Bool {
  cells is [:text(shown), :number(number), :text("-"), :text("-")]
    and shown == name
    and number == port_name
}

// Each end takes its colors from its own cable, whatever it's joined to.
pub fn end_cells(net: Network, end: End, name: Str) -> List<Cell> {
  claim shows_end(net, end, name, result)

  match end {
    :fiber(Piece { fiber, .. }, _) => {
      colors = net.cables[fiber.cable].code.cell_colors(fiber.number)
      [:text(name), :number("{fiber.number}"), :color(take colors.tube), :color(take colors.fiber)]
    }
    :input(_) => [:text(name), :number("in"), :text("-"), :text("-")]
    :output(_, number) => [:text(name), :number("{number}"), :text("-"), :text("-")]
  }
}

// A fiber in a table, with what its cable is called there and what goes in the last column.
pub data Entry { fiber: Fiber, name: Text, note: Text }

type Run { first: Fiber, last: Int, name: Text, note: Text }

// Lists fibers compactly, with a row for each run of neighbors in one tube. Fibers only share a row
// if their names and notes are equal.
pub fn add<T: Plain + Equal>(
  edit out: Page,
  net: Network,
  heading: Str,
  note_title: Str,
  items: [T],
  entry_of: fn(T) -> Entry,
) {
  titles = ["Cable", "Fibers", "Tube", "From", "Through", note_title]
  out.table(heading, titles, find_runs(net, items, entry_of).map(run => row(net, run)))
}

spec fn Run.has(self, entry: Entry) -> Bool {
  entry.fiber.cable == @first.cable
    and @first.number <= entry.fiber.number <= @last
    and entry.name == @name
    and entry.note == @note
}

spec fn Run.is_in_one_tube(self, net: Network) -> Bool {
  @first.number == @last
    or @first.number < @last
      and net.cables.get(Int(@first.cable)) is some(cable)
      and @first.number >= 1
      and @last <= cable.code.fiber_count
      and (@first.number - 1) / cable.code.per_tube == (@last - 1) / cable.code.per_tube
}

fn find_runs<T: Plain + Equal>(net: Network, items: [T], entry_of: fn(T) -> Entry) -> List<Run> {
  claim every entry: Entry {
    (any item in items { entry_of(item) == entry }) == any run in result { run.has(entry) }
  }

  claim every run in result { run.is_in_one_tube(net) }

  var runs = List<Run>()
  for item in items {
    invariant every run in runs { run.is_in_one_tube(net) }

    entry = entry_of(item)
    if runs.last() is some(run) and continues(net, run, entry) {
      runs[runs.size - 1].last = entry.fiber.number
    } else {
      Entry { fiber, name, note } = take entry
      runs.push(Run { first: fiber, last: fiber.number, name, note })
    }
  }

  runs
}

fn continues(net: Network, run: Run, next: Entry) -> Bool {
  code = net.cables[run.first.cable].code
  next.fiber == Fiber { cable: run.first.cable, number: u32(run.last + 1) }
    and code.colors(next.fiber.number).tube == code.colors(run.last).tube
    and next.name == run.name
    and next.note == run.note
}

fn row(net: Network, run: Run) -> List<Cell> {
  proved require run.is_in_one_tube(net)

  // The row gives the colors of the run's first and last fibers, in their own cable.
  claim net.cables.get(Int(run.first.cable)) is some(own)
    and result is [:text(name), :number(numbers), :color(tube), :color(from), through, :text(note)]
    and name == run.name
    and note == run.note
    and own.code.shows(run.first.number, tube, from)
    and if run.first.number == run.last {
      numbers == "{run.last}" and through == :text("")
    } else {
      numbers == "{run.first.number}-{run.last}"
        and through is :color(color)
        and own.code.shows(run.last, tube, color)
    }

  cable = net.cables[run.first.cable]
  first = cable.code.cell_colors(run.first.number)
  is_single = run.first.number == run.last
  [
    :text(run.name),
    :number(if is_single { "{run.last}" } else { "{run.first.number}-{run.last}" }),
    :color(take first.tube),
    :color(take first.fiber),
    if is_single { :text("") } else { :color(cable.code.cell_colors(run.last).fiber) },
    :text(run.note),
  ]
}
