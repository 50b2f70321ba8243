// Compares what's printed for random networks with a model that shares no code with the program.
// The model sends light forward from the office, where the program traces backward.
import random
import ./check { Findings }
import ./customers
import ./helpers { lines_under, network_of }
import ./page { Page }
import ./sheets
import ./survey { Survey }

// Some of these begin with the same two letters.
pub const palette: List<Text> = [
  "Blue", "Orange", "Green", "Brown", "Slate", "Black", "grey", "Blond",
]

// At the helpers' 0.4 dB/km, `loss` in thousandths of a dB takes 2.5 m each.
table Line | title: Str | near: Str | far: Str | fibers: Int | loss: Int {
  feeder   | "F"        | "CO"      | "Oak"    | 4           | 800
  main     | "D"        | "Oak"     | "Elm"    | 5           | 40
  other    | "E"        | "Oak"     | "Elm"    | 3           | 2
}

table Split | title: Str | place: Str | loss: Int {
  first     | "S"        | "Oak"      | 3000
  second    | "T"        | "Elm"      | 7000
}

const closures: List<Text> = ["Oak", "Elm", "Ash", "Yew"]

// A place on a cable. `loss` is that of the fiber from the cable's `from` end to there.
data Stop { place: Text, loss: Int }

// A splitter's input is number 0. Light that enters a fiber here heads for the cable's end at
// `toward`.
data Port { place: Text, part: Text, number: Int, toward: Text = "" }

fn Port.line(self) -> Line? { try Line.all.first_where(line => line.title == @part) }

fn Port.word(self) -> Text {
  if @number == 0 { "in" } else { "{@number}" }
}

fn Port.is_source(self) -> Bool { @place == "CO" or (@line() is none and @number > 0) }

fn decibels(thousandths: Int) -> Text {
  "{if thousandths < 0 { "-" } else { "" }}{thousandths.abs() / 1000}.{(thousandths.abs() % 1000).zero_pad(3)}"
}

fn meters(loss: Int) -> Text { "{loss * 5 / 2}{if loss % 2 == 1 { ".5" } else { "" }}" }

pub data World {
  text: Text = "closure Ash\nclosure Yew\n",
  stops: Map<Text, List<Stop>> = Map(),  // Each cable's are in order, from end to end.
  cuts: Set<(Text, Text, Int)> = Set(),  // These are a place, a cable and a number.
  per_tube: Map<Text, Int> = Map(),
  tube_palettes: Map<Text, List<Text>> = Map(),
  fiber_palettes: Map<Text, List<Text>> = Map(),
  is_short: Bool = false,  // Whether the tables are expected to show codes.
  mates: Map<Port, Port> = Map(),
  splices: List<(Port, Port)> = [],
  splice_losses: Map<Port, Int> = Map(),
  customers: List<Port> = [],
  limits: List<Int> = [],
  spares: Set<(Text, Int)> = Set(),
}

// The cable's `from` and `to` ends.
fn World.ends(self, part: Str) -> List<Stop> {
  stops = @stops[part]
  [stops[0], stops[stops.size - 1]]
}

fn World.is_at_opening(self, end: Port) -> Bool {
  end.line() is some(line) and end.place != line.near and end.place != line.far
}

// Whether this is no end at all, because its fiber isn't cut there.
fn World.passes(self, end: Port) -> Bool {
  @is_at_opening(end) and not @cuts.has((end.place, end.part, end.number))
}

// Includes the ends that each fiber would have if it were cut there.
fn World.ports_at(self, place: Str) -> List<Port> {
  var ports = List<Port>()
  for line in Line.all {
    if not @stops[line.title].any(stop => stop.place == place) { continue }
    for end in @ends(line.title) {
      if end.place == place { continue }
      for number in 1..=line.fibers {
        ports.push(Port { place, part: line.title, number, toward: end.place })
      }
    }
  }

  for split in Split.all {
    if split.place != place { continue }
    for number in 0..=3 { ports.push(Port { place, part: split.title, number }) }
  }

  ports
}

pub fn random_world(edit rng: random.Rng) -> World {
  has_openings = each(false, true)
  var world = World {}
  for line in Line.all {
    per_tube = 1 + rng.below(4)
    world.per_tube[line.title] = per_tube
    (from, to) = if rng.below(2) == 0 { (line.near, line.far) } else { (line.far, line.near) }
    world.text.add("cable {line.title} from {from} to {to} length {line.loss * 5 / 2}m ")
    world.text.add("fibers {line.fibers} per-tube {per_tube} ")
    world.text.add("colors {line.title}-fibers tube-colors {line.title}-tubes\n")
    world.stops[line.title] = [Stop { place: from, loss: 0 }, Stop { place: to, loss: line.loss }]
    if has_openings { world.open(line, edit rng) }
    tube_palette = world.add_palette("{line.title}-tubes", edit rng)
    world.tube_palettes[line.title] = tube_palette
    fiber_palette = world.add_palette("{line.title}-fibers", edit rng)
    world.fiber_palettes[line.title] = fiber_palette
    for number in 1..=line.fibers {
      if rng.below(5) > 0 { continue }
      world.spares.add((line.title, number))
      world.text.add("spare {line.title}:{number}\n")
    }
  }

  for split in Split.all {
    world.text.add("splitter {split.title} at {split.place} outputs 3 loss {split.loss / 1000}dB\n")
  }

  for place in closures { world.join_at(place, edit rng) }

  // Each limit is as close to the loss as it can be: just under it, equal, or just over.
  lit = world.light()
  for index, end in copy world.customers {
    limit = (lit.get(end).map(legs => total(legs)) else 4000) - 1 + rng.below(3)
    world.limits.push(limit)
    world.text.add("customer C{index} on {world.name(end, edit rng)} at {end.place} ")
    world.text.add("limit {decibels(limit)}dB\n")
  }

  world
}

fn World.add_palette(edit self, name: Str, edit rng: random.Rng) -> List<Text> {
  var colors = copy palette
  rng.shuffle(edit colors)
  @text.add("colors {name} {colors.join(" ")}\n")
  colors
}

fn World.open(edit self, line: Line, edit rng: random.Rng) {
  for place in closures {
    loss = 1 + rng.below(line.loss - 1)
    is_taken = @stops[line.title].any(stop => stop.place == place or stop.loss == loss)
    if is_taken or rng.below(4) == 0 { continue }
    @stops[line.title].push(Stop { place, loss })
    @text.add("opening {line.title} at {place} distance {meters(loss)}m\n")
  }

  @stops[line.title].sort_by(stop => stop.loss)
}

fn World.join_at(edit self, place: Str, edit rng: random.Rng) {
  // At an opening, most fibers are left alone.
  var ports = List<Port>()
  for end in @ports_at(place) {
    if not @is_at_opening(end) or rng.below(3) == 0 { ports.push(end) }
  }

  rng.shuffle(edit ports)
  while ports.pop() is some(left) {
    choice = rng.below(8)
    if choice < 5 and ports.pop() is some(right) {
      @mates[left] = right
      @mates[right] = left
      @splices.push((left, right))
      loss = 50 * rng.below(5)
      @splice_losses[left] = loss
      @splice_losses[right] = loss
      @text.add("splice {@name(left, edit rng)} to {@name(right, edit rng)} at {place}")
      @text.add(if loss == 100 { "\n" } else { " loss {decibels(loss)}dB\n" })
    } else if choice < 7 and left.number > 0 {
      @customers.push(left)
    }
  }

  for end in @ports_at(place) {
    if @is_at_opening(end) and not @is_free(end) { @cuts.add((end.place, end.part, end.number)) }
  }
}

// Where light that enters `entry` comes out, and what it loses.
fn World.exits(self, entry: Port) -> List<(Port, Int)> {
  if entry.line() is not none {
    var stops = copy @stops[entry.part]
    if stops[0].place == entry.toward { stops.reverse() }
    start = stops.find_where(stop => stop.place == entry.place) else panic("it's on its cable")
    for stop in stops[start + 1..] {
      exit = Port { ..entry, place: stop.place, toward: stops[0].place }
      if not @passes(exit) { return [(exit, (stop.loss - stops[start].loss).abs())] }
    }

    panic("every fiber stops at its cable's end")
  }

  if entry.number > 0 { return [] }
  loss = Split.all.sum(split => if split.title == entry.part { split.loss } else { 0 })
  [1, 2, 3].map(number => (Port { ..entry, number }, loss))
}

fn World.other_end(self, end: Port) -> Port { @exits(end)[0].0 }

type LegKind = fiber | splice | splitter

// Something that light has passed, and the port where it came out.
data Leg { kind: LegKind, exit: Port, loss: Int }

fn total(legs: [Leg]) -> Int { legs.sum(leg => leg.loss) }

// Sends light into `entries`, and returns what it has passed at each port that it comes out of.
fn World.shine(self, entries: [Port]) -> Map<Port, List<Leg>> {
  var lit = Map<Port, List<Leg>>(), waiting = entries.map(entry => (entry, List<Leg>()))
  while waiting.pop() is some((entry, before)) {
    for (exit, loss) in @exits(entry) {
      if lit.has(exit) { continue }
      legs =
        before + [Leg { kind: if exit.line() is none { :splitter } else { :fiber }, exit, loss }]
      lit[exit] = legs
      mate = @mates.get(exit) else continue
      waiting.push((mate, legs + [Leg { kind: :splice, exit: mate, loss: @splice_losses[exit] }]))
    }
  }

  lit
}

fn World.light(self) -> Map<Port, List<Leg>> { @shine(@ports_at("CO")) }

// Follows fibers from `start` until they stop, or come round to it again.
fn World.follow(self, start: Port) -> List<Port> {
  var passed: List<Port> = [start], entry = start
  while entry.line() is not none {
    exit = @other_end(entry)
    passed.push(exit)
    entry = @mates.get(exit) else break
    passed.push(entry)
    if entry == start { break }
  }

  passed
}

fn member(name: Str, places: [Text]) -> Text { "{name} {places.sorted().join(" ")}" }

// The pieces and splitter outputs among `ports`, by name and places, and in order.
fn World.members(self, ports: [Port]) -> List<Text> {
  names = ports.filter(each => each.number > 0).map(each => {
    places: List<Text> = if each.line() is none {
      [each.place]
    } else {
      [each.place, @other_end(each).place]
    }

    member("{each.part}:{each.number}", places)
  })

  Set.of(names).keys().sorted()
}

// The members of each loop, in order.
fn World.loops(self) -> List<List<Text>> {
  var loops = Set<List<Text>>(), feeds = Map<(Text, Text), List<Port>>()
  for start in @ports_at("CO") + closures.flat_map(place => @ports_at(place)) {
    if @passes(start) { continue }
    if start.line() is not none and start.place != "CO" {
      passed = @follow(start)
      if passed.size > 1 and passed[passed.size - 1] == start { loops.add(@members(passed)) }
    } else if start.is_source() {
      passed =
        [start] + @follow(if start.place == "CO" { start } else { @mates.get(start) else continue })
      last = passed[passed.size - 1]
      if last.is_source() { loops.add(@members(passed)) }
      if last.number == 0 { feeds[(start.part, last.part)] = passed }
    }
  }

  if feeds.get(("S", "S")) is some(passed) { loops.add(@members(passed)) }
  if feeds.get(("T", "T")) is some(passed) { loops.add(@members(passed)) }
  if feeds.get(("S", "T")) is some(there) and feeds.get(("T", "S")) is some(back) {
    loops.add(@members(there + back))
  }

  loops.keys().sorted()
}

// The first customer who would get light that was sent into this fiber, from either of its ends.
fn World.first_user(self, end: Port) -> Int? {
  reached = @shine([end, @other_end(end)])
  @customers.find_where(customer => reached.has(customer))
}

// Counts through the tubes, as a technician would.
fn World.colors(self, end: Port) -> (Text, Text)? {
  per_tube = try @per_tube.get(end.part)
  var tube = 0, left = end.number
  while left > per_tube {
    left -= per_tube
    tube += 1
  }

  (@tube_palettes[end.part][tube], @fiber_palettes[end.part][left - 1])
}

// A color is shown by its code unless that would also fit another of `colors`.
fn shortened(color: Text, colors: [Text]) -> Text {
  code = color[..2].upper_ascii()
  has_rival = colors.any(other => other != color and other.upper_ascii().starts_with(code))
  if has_rival { color } else { code }
}

fn World.cells(self, end: Port, name: Str) -> Text {
  (tube, fiber) = @colors(end) else return "{name} {end.word()} - -"
  if not @is_short { return "{name} {end.number} {tube} {fiber}" }
  line = end.line() else panic("only a fiber has colors")
  in_cable = List
    .filled_by(line.fibers, before => before + 1)
    .filter_map(number => @colors(Port { ..end, number }))
  short_tube = shortened(tube, in_cable.map(colors => colors.0))
  short_fiber = shortened(fiber, in_cable.map(colors => colors.1))
  "{name} {end.number} {short_tube} {short_fiber}"
}

fn World.sheet_name(self, end: Port) -> Text {
  if @is_at_opening(end) { "{end.part} toward {end.toward}" } else { end.part }
}

fn World.sheet_cells(self, end: Port) -> Text { @cells(end, @sheet_name(end)) }

// A plan can name a fiber by its number or by its colors.
fn World.name(self, end: Port, edit rng: random.Rng) -> Text {
  is_far = @is_at_opening(end) and end.toward == @ends(end.part)[1].place
  part = "{end.part}{if is_far { ":far" } else { "" }}"
  if rng.below(2) == 0 and @colors(end) is some((tube, fiber)) { return "{part}:{tube}/{fiber}" }
  "{part}:{end.word()}"
}

// Finds out whose service a splice carries by opening it, and seeing who goes dark.
fn World.carries(self, left: Port, right: Port) -> Text {
  var opened = copy self
  opened.mates.retain((end, _) => end != left and end != right)
  lit = @light()
  still_lit = opened.light()
  var gone_dark = List<Text>()
  for index, end in @customers {
    if lit.has(end) and not still_lit.has(end) { gone_dark.push("C{index}") }
  }

  match gone_dark {
    [] => if lit.has(left) or lit.has(right) { "(no customer)" } else { "(dark)" }
    [name] => name
    else => "{gone_dark.size} customers"
  }
}

// Finds out whether a fiber that passes through is in use by cutting it, and seeing who goes dark.
fn World.is_in_use(self, end: Port) -> Bool {
  var severed = copy self
  severed.cuts.add((end.place, end.part, end.number))
  lit = @light()
  still_lit = severed.light()
  @customers.any(customer => lit.has(customer) and not still_lit.has(customer))
}

fn World.is_free(self, end: Port) -> Bool { not @mates.has(end) and not @customers.has(end) }

// The words of each row in the tables whose headings begin with `heading`.
fn rows_under(out: Page, heading: Str) -> List<List<Text>> {
  lines_under(out, heading).map(line => line.words().map(word => "{word}"))
}

// Lists each fiber in a table of runs with its row's note, and checks the colors of each run.
fn World.notes_under(self, out: Page, heading: Str) -> List<((Text, Int), Text)> {
  var fibers = List<((Text, Int), Text)>()
  for row in rows_under(out, heading) {
    name_size = row.find_where(word => word[0].is_digit()) else panic("a row has numbers")
    name = row[..name_size].join(" ")
    rest = row[name_size..]
    bounds = rest[0].split('-').filter_map(number => number.to_int())
    for at, number in bounds {
      expect @cells(Port { place: "", part: row[0], number }, name)
        == "{name} {number} {rest[1]} {rest[2 + at]}"
    }

    note = rest[2 + bounds.size..].join(" ")
    for number in bounds[0]..=bounds[bounds.size - 1] { fibers.push(((name, number), note)) }
  }

  fibers
}

fn World.fibers_under(self, out: Page, heading: Str) -> List<(Text, Int)> {
  @notes_under(out, heading).map(((fiber, _)) => fiber)
}

fn World.expect_equipment(self, sheet: Page, place: Str) {
  var cables = List<Text>()
  for line in Line.all {
    here = @stops[line.title].first_where(stop => stop.place == place) else continue
    for end in @ends(line.title) {
      if end.place == place { continue }
      length = meters((end.loss - here.loss).abs())
      cables.push("{line.title} {end.place} {length} m {line.fibers} {@per_tube[line.title]}")
    }
  }

  expect lines_under(sheet, "Cables") == cables

  splitters = Split.all.filter(split => split.place == place)
  expect lines_under(sheet, "Splitters") == splitters.map(split => {
    free = [1, 2, 3].count(number => @is_free(Port { place, part: split.title, number }))
    "{split.title} 1x3 {split.loss / 1000}.000 {free}"
  })
}

fn World.expect_splices_and_customers(self, sheet: Page, place: Str) {
  splices = @splices.filter(((left, _)) => left.place == place)
  expect lines_under(sheet, "Splices") == splices.map(((left, right)) => {
    "{@sheet_cells(left)} <-> {@sheet_cells(right)} {@carries(left, right)}"
  })

  var customers = List<Text>()
  for index, end in @customers {
    if end.place == place { customers.push("{@sheet_cells(end)} C{index}") }
  }

  expect lines_under(sheet, "Customers connected here") == customers

  expect @notes_under(sheet, "Leave unspliced") == @loose_at(place).map(end => {
    ((@sheet_name(end), end.number), yes_or_no(@spares.has((end.part, end.number))))
  })
}

fn yes_or_no(answer: Bool) -> Text {
  if answer { "yes" } else { "no" }
}

fn World.loose_at(self, place: Str) -> List<Port> {
  @ports_at(place).filter(end => end.line() is not none and not @passes(end) and @is_free(end))
}

fn World.expect_openings(self, sheet: Page, place: Str) {
  passing = @ports_at(place).filter(end => @passes(end) and end.toward == @ends(end.part)[0].place)
  expect @notes_under(sheet, "Pass through, do not cut")
    == passing.map(end => ((end.part, end.number), yes_or_no(@is_in_use(end))))

  // A customer's way back stops at an unspliced end if light sent into it would reach them.
  var warnings = List<Text>()
  cut_ends =
    @ports_at(place).filter(end => @is_at_opening(end) and not @passes(end) and not @mates.has(end))
  for index, customer in @customers {
    for end in cut_ends {
      if @shine([end]).has(customer) { warnings.push("{@sheet_cells(end)} C{index}") }
    }
  }

  expect lines_under(sheet, "Warning: a cut") == warnings
}

test "every table of every sheet matches the model" (seed: u64) {
  is_short = each(false, true)
  var rng = random.new(seed), out = Page(has_short_colors: is_short), sheet_texts = List<Text>()
  world = World { ..random_world(edit rng), is_short }
  found = Survey(network_of(world.text))
  for place in ["Ash", "Yew", "Oak", "Elm"] {
    var sheet = Page(has_short_colors: is_short)
    sheets.add(edit sheet, found, Findings(found), place)
    world.expect_equipment(sheet, place)
    world.expect_splices_and_customers(sheet, place)
    world.expect_openings(sheet, place)
    sheet_texts.push(sheet.text)
  }

  sheets.add(edit out, found, Findings(found), none)
  expect out.text == sheet_texts.join("\n")
}

fn World.budget_line(self, index: Int) -> Text {
  limit = @limits[index]
  lit = @light()
  legs = lit.get(@customers[index]) else return "C{index} - - - - - {decibels(limit)} - NO PATH"
  fiber_loss = total(legs.filter(leg => leg.kind == :fiber))
  counted = [LegKind.splice, :splitter].map(kind => {
    of_kind = legs.filter(leg => leg.kind == kind)
    "({of_kind.size}) {decibels(total(of_kind))}"
  })

  sum = total(legs)
  "C{index} {meters(fiber_loss)} m {decibels(fiber_loss)} {counted.join(" ")} {decibels(sum)} "
    + "{decibels(limit)} {decibels(limit - sum)} {if sum <= limit { "ok" } else { "OVER" }}"
}

fn World.path_lines(self, legs: [Leg]) -> List<Text> {
  List.filled_by(legs.size, index => {
    exit = legs[index].exit
    cells = @cells(exit, exit.part)
    step = match legs[index].kind {
      :fiber => "{cells} {@other_end(exit).place} to {exit.place}, {meters(legs[index].loss)} m"
      :splice => exit.place
      :splitter => "{cells} {exit.place}"
    }

    "{legs[index].kind.name} {step} {decibels(total(legs[..=index]))}"
  })
}

test "every budget and path matches the model, and so do the customers' problems" (seed: u64) {
  var rng = random.new(seed), out = Page()
  world = random_world(edit rng)
  found = Survey(network_of(world.text))
  customers.add_budgets(edit out, found)
  customers.add_paths(edit out, found, none)
  check.add(edit out, found, Findings(found))

  expect lines_under(out, "Losses are in dB")
    == List.filled_by(world.customers.size, index => world.budget_line(index))

  lit = world.light()
  var without_path = List<Text>(), over_limit = List<Text>()
  for index, end in world.customers {
    heading = "C{index}, at {end.place}"
    legs = lit.get(end) else {
      expect out.text.contains("\n{heading}\n  No path: ")
      without_path.push("C{index}")
      continue
    }

    expect lines_under(out, heading) == world.path_lines(legs)
    limit = world.limits[index]
    if total(legs) > limit {
      over_limit.push("C{index} {decibels(total(legs))} {decibels(limit)}")
    }
  }

  expect rows_under(out, "No path to the office").map(row => row[0]) == without_path
  expect lines_under(out, "Over the loss limit") == over_limit
}

// The first end of each piece, with the piece's name, in the order that the check lists them.
fn World.pieces(self, line: Line) -> List<(Port, Text)> {
  stops = @stops[line.title]
  var pieces = List<(Port, Text)>()
  for first, start in stops {
    for stop in stops[first + 1..] {
      for number in 1..=line.fibers {
        end = Port {
          place: start.place,
          part: line.title,
          number,
          toward: stops[stops.size - 1].place,
        }

        if @passes(end) or @other_end(end).place != stop.place { continue }
        is_cut = closures.any(place => @cuts.has((place, end.part, number)))
        pieces.push(
          (end, if is_cut { "{end.part} ({start.place} to {stop.place})" } else { end.part })
        )
      }
    }
  }

  pieces
}

// The pieces of each status, by name and number. A spare in use has its first customer too.
data Statuses {
  in_service: List<(Text, Int)> = [],
  idle: List<(Text, Int)> = [],
  stranded: List<(Text, Int)> = [],
  dead: List<(Text, Int)> = [],
  spare: List<(Text, Int)> = [],
  spare_in_use: List<((Text, Int), Text)> = [],
}

fn World.statuses(self) -> Statuses {
  lit = @light()
  var found = Statuses {}
  for (end, name) in Line.all.flat_map(line => @pieces(line)) {
    piece = (name, end.number)
    user = @first_user(end)
    other = @other_end(end)
    if @spares.has((end.part, end.number)) {
      if user is some(index) {
        found.spare_in_use.push((piece, "C{index}"))
      } else {
        found.spare.push(piece)
      }
    } else if not lit.has(end) and not lit.has(other) {
      is_dead = name != end.part and @is_free(end) and @is_free(other)
      if is_dead { found.dead.push(piece) } else { found.stranded.push(piece) }
    } else if user is none {
      found.idle.push(piece)
    } else {
      found.in_service.push(piece)
    }
  }

  found
}

test "every fiber is listed under the status that the model gives it" (seed: u64) {
  var rng = random.new(seed), out = Page()
  world = random_world(edit rng)
  found = Survey(network_of(world.text))
  check.add(edit out, found, Findings(found))

  Statuses { in_service, idle, stranded, dead, spare, spare_in_use } = world.statuses()
  expect world.fibers_under(out, "Stranded") == stranded
  expect world.fibers_under(out, "Idle") == idle
  expect world.fibers_under(out, "Declared spares") == spare
  expect world.notes_under(out, "Declared spare, but") == spare_in_use
  expect world.fibers_under(out, "Dead") == dead
  expect out.text.lines().has(
    "{in_service.size} in service, {idle.size} idle, {spare.size + spare_in_use.size} spare, "
      + "{stranded.size} stranded{if dead.is_empty() { "" } else { ", {dead.size} dead" }}"
  )
}

test "each of the model's loops is reported once, with all of its fibers" (seed: u64) {
  var rng = random.new(seed), out = Page(), reported = List<List<Text>>()
  world = random_world(edit rng)
  found = Survey(network_of(world.text))
  check.add(edit out, found, Findings(found))

  for paragraph in out.text.split_text("\n\n") {
    if not paragraph.starts_with("Splicing loop ") { continue }
    var members = Set<Text>()
    for line in paragraph.lines()[1..] {
      match line.words().map(word => "{word}") {
        [name, _, "from", from, "to", to] => members.add(member(name, [from, to]))
        ["then", "spliced", "to", name, _, "at", _] => {
          expect members.any(each => each.starts_with("{name} "))
        }
        [.., name, "at", place] => if not name.ends_with(":in") {
          members.add(member(name, [place]))
        }
        else => panic("a loop has no other kind of line")
      }
    }

    reported.push(members.keys().sorted())
  }

  expect reported.sorted() == world.loops()
}

// Counts the problems of each kind, in the words of the check's summary.
pub fn World.problems(self) -> List<Text> {
  lit = @light()
  var without_path = 0, over_limit = 0
  for index, end in @customers {
    match lit.get(end) {
      none => without_path += 1
      some(legs) => if total(legs) > @limits[index] { over_limit += 1 }
    }
  }

  statuses = @statuses()
  counts = [
    without_path.with_noun("customer without a path", "customers without a path"),
    over_limit.with_noun("customer over the limit", "customers over the limit"),
    @loops().size.with_noun("splicing loop", "splicing loops"),
    statuses.spare_in_use.size.with_noun("spare in use", "spares in use"),
    statuses.stranded.size.with_noun("stranded fiber", "stranded fibers"),
  ]
  counts.filter(count => not count.starts_with("0 "))
}
