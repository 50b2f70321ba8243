// Reads a plan's files into a network, or says what's wrong with them.
import ./appearance
import ./clashes
import ./color_code { ColorCode, Sequence }
import ./cuts
import ./parts { Parts }
import ./right_to_left { Name }
import ./names { Names }
import ./network {
  Cable, CableId, Customer, CustomerId, Network, Place, PlaceId, PlaceKind, Splice, Splitter,
  SplitterId,
}
import ./statement { Invalid, Keyword, Location, Mistake, Statement }
import ./units { Attenuation, Count, Length, Loss }
import ./wiring { Assignment, End, Fiber, Wiring }

pub data File { name: Text, text: Text }
pub data Rejected { mistakes: List<Mistake> }

type Reader {
  network: Network = Network {},
  sequences: Names<Frozen<Sequence>> = Names("color sequence"),
  places: Names<PlaceId> = Names("place"),
  parts: Parts = Parts(),
  customers: Names<()> = Names("customer"),  // No line refers to a customer.
  assignments: List<Assignment> = [],
  office: Location? = none,
  defaults: Statement? = none,
}
  claim wiring.are_paired(@assignments)
  claim @network.lists(@assignments)

// A statement only names things from earlier stages, so lines and files can come in any order.
table stage_of(keyword: Keyword) -> Int {
  :colors or :office or :closure or :premises or :defaults => 1
  :cable or :splitter            => 2
  :opening                       => 3
  :splice or :customer or :spare => 4
}

// Reading stops after a stage that has mistakes, since the next would only report their echoes.
pub fn read_network(files: [File]) -> Network {
  claim if succeeds { result.is_wired_as_listed() and result.is_cut_as_wired() }
  claim terminates

  var mistakes = List<Mistake>(), statements = List<Statement>(), reader = Reader {}
  for file in files {
    statements.append(statement.read_file(file.name, file.text, edit mistakes))
  }

  for stage in 1..=4 {
    if not mistakes.is_empty() { break }
    for line in statements {
      if stage_of(line.keyword) != stage { continue }
      reader.add(line) catch invalid {
        mistakes.push(Mistake { location: line.location, message: invalid.message })
      }
    }

    if reader.office is none {
      mistakes.push(Mistake { location: none, message: "the plan has no `office` line" })
    }
  }

  cuts.cut_fibers(edit reader.network, edit reader.assignments)
  wired = Wiring(reader.assignments) catch doubled {
    repeats =
      doubled.clashes.map(clash => clashes.explain(reader.network, reader.assignments, clash))
    fail Rejected { mistakes: mistakes + repeats }
  }

  if not mistakes.is_empty() { fail Rejected { mistakes } }
  reader.network.wiring = wired
  take reader.network
}

fn Reader.add(edit self, line: Statement) {
  match line.keyword {
    :colors => @add_sequence(line)
    :office => @add_office(line)
    :closure => @add_place(line, :closure)
    :premises => @add_place(line, :premises)
    :defaults => @add_defaults(line)
    :cable => @add_cable(line)
    :opening => @add_opening(line)
    :splitter => @add_splitter(line)
    :splice => @add_splices(line)
    :customer => @add_customer(line)
    :spare => @add_spares(line)
  }
}

fn Reader.add_sequence(edit self, line: Statement) {
  colors = line.operands[1..]
  if colors.is_empty() {
    fail Invalid { message: "list the colors after the sequence's name" }
  }

  for color in colors {
    // It has to be told from the numbers and separators in F1:1-4,Blue/Red.
    if appearance.of(color)[0].is_digit() or color.has(',') or color.has('/') or color.has(':') {
      fail Invalid { message: "the color `{color}` can't begin with a digit or have , / or :" }
    }
  }

  sequence = Sequence(colors) catch repeated {
    fail Invalid { message: "the color `{repeated.name}` comes twice in this sequence" }
  }

  @sequences.declare(line, Frozen.of(sequence))
}

fn Reader.add_office(edit self, line: Statement) {
  if @office is some(earlier) {
    fail Invalid { message: "there's already an office, at {earlier}" }
  }

  @office = line.location
  @add_place(line, :office)
}

fn Reader.add_place(edit self, line: Statement, kind: PlaceKind) {
  @network.places.push(Place { name: Name(line.subject()), kind })
  @places.declare(line, PlaceId.at(@network.places, @network.places.size - 1))
}

fn Reader.add_defaults(edit self, line: Statement) {
  if @defaults is some(earlier) {
    fail Invalid { message: "there's already a `defaults` line, at {earlier.location}" }
  }

  // A bad value is reported here, and not on each line that would use it.
  if line.optional("attenuation") is some(word) { _ = attenuation_from(word) }
  if line.optional("splice-loss") is some(word) { _ = loss_from(word) }
  if line.optional("limit") is some(word) { _ = loss_from(word) }
  @defaults = line
}

// Returns the line's own value for a field, or else the plan's. The tool has no values of its own.
fn Reader.setting(self, line: Statement, field: Str, default_field: Str) -> Text {
  line.optional(field) else @defaults?.optional(default_field) else fail Invalid {
    message: "this {line.keyword.name} needs `{field}`, or `{default_field}` in a `defaults` line",
  }
}

fn Reader.add_cable(edit self, line: Statement) {
  from = @places.find(line.required("from"))
  to = @places.find(line.required("to"))
  if from == to {
    fail Invalid { message: "a cable's two ends have to be in different places" }
  }

  length = length_from(line.required("length"))
  attenuation = attenuation_from(@setting(line, "attenuation", "attenuation"))
  code = @color_code(line)
  @network.cables.push(Cable { name: Name(line.subject()), from, to, length, attenuation, code })
  id = CableId.at(@network.cables, @network.cables.size - 1)
  @parts.declare(line, :cable(id))
  @connect_office(id, line.location)
}

// Every fiber that ends in the office is connected there.
fn Reader.connect_office(edit self, id: CableId, location: Location) {
  cable = @network.cables[id]
  for side in wiring.Side.all {
    if @network.places[cable.place(side)].kind != :office { continue }
    for number in 1..=cable.code.fiber_count {
      end = End.fiber(cable.whole(Fiber { cable: id, number: u32(number) }), side)
      @assignments.push(Assignment { end, target: :office, location })
    }
  }
}

fn Reader.color_code(self, line: Statement) -> ColorCode {
  fiber_count = count_from(line.required("fibers"))
  per_tube = count_from(line.required("per-tube"))
  for_fibers = line.required("colors")
  for_tubes = line.optional("tube-colors") else for_fibers
  tube_colors = @sequences.find(for_tubes)
  fiber_colors = @sequences.find(for_fibers)
  ColorCode(fiber_count, per_tube, tube_colors, fiber_colors) catch shortage {
    message = match shortage {
      :for_tubes(needed) => "`{for_tubes}` has too few colors for {needed} tubes"
      :for_fibers(needed) => "`{for_fibers}` has too few colors for {needed} fibers in a tube"
    }

    fail Invalid { message }
  }
}

fn Reader.add_opening(edit self, line: Statement) {
  name = line.subject()
  :cable(id) = @parts.find(name) else fail Invalid { message: "only a cable can be opened" }
  closure = @closure(line)
  place_name = line.required("at")
  cable = @network.cables[id]
  if cable.side_at(closure) is not none {
    fail Invalid {
      message: "cable `{name}` ends at `{place_name}`, so it can't have an opening there",
    }
  }

  distance = length_from(line.required("distance"))
  if not 0 < distance < cable.length {
    length = units.length_text(cable.length)
    fail Invalid { message: "the distance has to be over 0 m and under the cable's {length}" }
  }

  @parts.open(edit @network, id, closure, distance, line)
}

fn Reader.add_splitter(edit self, line: Statement) {
  closure = @closure(line)
  output_count = count_from(line.required("outputs"))
  loss = loss_from(line.required("loss"))
  @network.splitters.push(Splitter { name: Name(line.subject()), closure, output_count, loss })
  @parts.declare(line, :splitter(SplitterId.at(@network.splitters, @network.splitters.size - 1)))
}

// The first end on the left is spliced to the first on the right, and so on.
fn Reader.add_splices(edit self, line: Statement) {
  closure = @closure(line)
  lefts = @parts.ends(@network, line.subject(), closure)
  rights = @parts.ends(@network, line.required("to"), closure)
  if lefts.size != rights.size {
    fail Invalid { message: "can't splice {lefts.size.with_noun("end", "ends")} to {rights.size}" }
  }

  loss = loss_from(@setting(line, "loss", "splice-loss"))
  location = line.location
  for index, left in lefts {
    right = rights[index]
    @network.splices.push(Splice { left, right })
    @assignments.push(Assignment { end: left, target: :splice(right, loss), location })
    @assignments.push(Assignment { end: right, target: :splice(left, loss), location })
  }
}

fn Reader.add_customer(edit self, line: Statement) {
  place = @places.find(line.required("at"))
  if @network.places[place].kind == :office {
    fail Invalid { message: "a customer has to be at premises or a closure, and not the office" }
  }

  [end] = @parts.ends(@network, line.required("on"), place)
    else fail Invalid { message: "a customer is on exactly one fiber or splitter output" }

  if end is :input(_) {
    fail Invalid { message: "a customer can't be on a splitter's input" }
  }

  limit = loss_from(@setting(line, "limit", "limit"))
  @customers.declare(line, ())
  @network.customers.push(Customer { name: Name(line.subject()), end, limit })
  id = CustomerId.at(@network.customers, @network.customers.size - 1)
  @assignments.push(Assignment { end, target: :customer(id), location: line.location })
}

fn Reader.add_spares(edit self, line: Statement) {
  for fiber in @parts.spare_fibers(@network, line.subject()) { @network.spares.add(fiber) }
}

// Returns the closure that the line's `at` names.
fn Reader.closure(self, line: Statement) -> PlaceId {
  name = line.required("at")
  id = @places.find(name)
  if @network.places[id].kind != :closure {
    noun = "{if line.keyword == :opening { "an" } else { "a" }} {line.keyword.name}"
    fail Invalid { message: "{noun} has to be in a closure, and `{name}` isn't one" }
  }

  id
}

fn unexpected(word: Str, form: Str) -> Invalid { Invalid { message: "`{word}` isn't {form}" } }

fn loss_from(word: Str) -> Loss {
  units.read_loss(word) else fail unexpected(word, units.loss_form)
}

fn attenuation_from(word: Str) -> Attenuation {
  units.read_attenuation(word) else fail unexpected(word, units.attenuation_form)
}

fn length_from(word: Str) -> Length {
  units.read_length(word) else fail unexpected(word, units.length_form)
}

fn count_from(word: Str) -> Count {
  units.read_count(word) else fail unexpected(word, units.count_form)
}
