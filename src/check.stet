// The problems in a network, and the report that lists them apart from its spare and idle fibers.
import ./customers
import ./fiber_table { Entry }
import ./loops { Loop }
import ./network { Customer, Network }
import ./page { Cell, Page }
import ./survey { Survey }
import ./trace
import ./units { Decibels }
import ./wiring { End, Piece }

type PiecesByStatus {
  in_service: List<Piece> = [],
  idle: List<Piece> = [],
  stranded: List<Piece> = [],
  dead: List<Piece> = [],
  spare: List<Piece> = [],
  spare_in_use: List<Piece> = [],
}

fn sort_pieces(found: Survey) -> PiecesByStatus {
  claim every piece: Piece {
    result.stranded.has(piece)
      == (found.network.has_piece(piece)
        and not found.network.spares.has(piece.fiber)
        and not found.is_connected(piece)
        and not survey.is_dead_unless_spare(found.network, piece))
  }

  claim every piece: Piece {
    result.spare_in_use.has(piece)
      == (found.network.has_piece(piece)
        and found.network.spares.has(piece.fiber)
        and survey.is_needed(found.network, piece))
  }

  // Pieces that tie stay in the order of their numbers.
  var pieces = found.network.pieces()
  pieces.sort_by(piece => (piece.fiber.cable, piece.from, piece.to))
  var sorted = PiecesByStatus {}
  for done, piece in pieces {
    invariant every other: Piece {
      sorted.stranded.has(other)
        == (pieces[..done].has(other)
          and not found.network.spares.has(other.fiber)
          and not found.is_connected(other)
          and not survey.is_dead_unless_spare(found.network, other))
    }

    invariant every other: Piece {
      sorted.spare_in_use.has(other)
        == (pieces[..done].has(other)
          and found.network.spares.has(other.fiber)
          and survey.is_needed(found.network, other))
    }

    match found.status(piece) {
      :in_service => sorted.in_service.push(piece)
      :idle => sorted.idle.push(piece)
      :stranded => sorted.stranded.push(piece)
      :dead => sorted.dead.push(piece)
      :spare => sorted.spare.push(piece)
      :spare_in_use(_) => sorted.spare_in_use.push(piece)
    }
  }

  sorted
}

pub type Findings {
  pieces: PiecesByStatus,
  loops: List<Loop>,
  without_path: List<Customer>,
  over_limit: List<(Customer, Decibels)>,
}

pub spec fn Findings.is_empty(self) -> Bool {
  @without_path.is_empty()
    and @over_limit.is_empty()
    and @loops.is_empty()
    and @pieces.spare_in_use.is_empty()
    and @pieces.stranded.is_empty()
}

pub fn Findings.new(found: Survey) -> Findings {
  claim every customer: Customer {
    result.without_path.has(customer)
      == (found.network.customers.has(customer)
        and not trace.has_path(found.network.wiring, customer.end))
  }

  claim every customer: Customer {
    (any entry in result.over_limit { entry.0 == customer })
      == (found.network.customers.has(customer)
        and customers.is_over_limit(found.network, customer))
  }

  // A plan is never called sound if a customer has no service, a fiber is stranded or a spare is
  // in use.
  claim if result.is_empty() {
    every customer in found.network.customers {
      trace.has_path(found.network.wiring, customer.end)
        and not customers.is_over_limit(found.network, customer)
    }
  }

  claim if result.is_empty() {
    every piece: Piece {
      if found.network.has_piece(piece) {
        if found.network.spares.has(piece.fiber) {
          not survey.is_needed(found.network, piece)
        } else {
          found.is_connected(piece) or survey.is_dead_unless_spare(found.network, piece)
        }
      }
    }
  }

  claim result.loops.is_empty() == not loops.has_loop(found.network.wiring)
  claim terminates

  var without_path = List<Customer>(), over_limit = List<(Customer, Decibels)>()
  for customer in found.network.customers {
    match customers.budget_of(found, customer) {
      none => without_path.push(customer)
      some(sums) => if not sums.is_within(customer.limit) {
        over_limit.push((customer, sums.total()))
      }
    }
  }

  Findings { pieces: sort_pieces(found), loops: loops.find(found), without_path, over_limit }
}

// Counts the problems of each kind, as in "2 stranded fibers, 1 splicing loop".
pub fn Findings.problems(self) -> Text? {
  claim (result is none) == @is_empty()

  counts: List<(Int, Str, Str)> = [
    (@without_path.size, "customer without a path", "customers without a path"),
    (@over_limit.size, "customer over the limit", "customers over the limit"),
    (@loops.size, "splicing loop", "splicing loops"),
    (@pieces.spare_in_use.size, "spare in use", "spares in use"),
    (@pieces.stranded.size, "stranded fiber", "stranded fibers"),
  ]
  phrases =
    counts.filter(kind => kind.0 > 0).map(((count, one, many)) => count.with_noun(one, many))
  if phrases.is_empty() { none } else { phrases.join(", ") }
}

pub fn add(edit out: Page, found: Survey, findings: Findings) {
  claim terminates

  out.title("Problems")
  out.paragraph(findings.problems() else "None")
  add_customer_problems(edit out, found, findings)
  for index, each in findings.loops {
    out.paragraph("Splicing loop {index + 1}: {each.kind.description}")
    for line in each.lines(found.network) { out.line("  {line}") }
  }

  pieces = findings.pieces
  heading = "Declared spare, but a customer depends on them"
  fiber_table.add(edit out, found.network, heading, "Customer", pieces.spare_in_use, piece => {
    :spare_in_use(id) = found.status(piece) else panic("it was sorted by its status")
    piece_entry(found.network, piece, found.network.customers[id].name.printed())
  })

  add_pieces(edit out, found, "Stranded: not spare, and no path to the office", pieces.stranded)

  out.title("Fibers")
  spare_count = pieces.spare.size + pieces.spare_in_use.size
  var counts = "{pieces.in_service.size} in service, {pieces.idle.size} idle, {spare_count} spare, "
    + "{pieces.stranded.size} stranded"
  if not pieces.dead.is_empty() { counts.add(", {pieces.dead.size} dead") }
  out.paragraph(counts)
  add_pieces(edit out, found, "Idle: a path to the office, but no customer", pieces.idle)
  add_pieces(edit out, found, "Declared spares", pieces.spare)
  add_pieces(edit out, found, "Dead: cut off, with nothing on either end", pieces.dead)
}

fn add_customer_problems(edit out: Page, found: Survey, findings: Findings) {
  breaks = findings.without_path.map(customer => no_path_row(found, customer))
  out.table("No path to the office", ["Customer", "Going back toward the office"], breaks)
  excesses = findings.over_limit.map(((customer, total)) => over_limit_row(customer, total))
  out.table("Over the loss limit", ["Customer", "Total (dB)", "Limit (dB)"], excesses)
}

fn no_path_row(found: Survey, customer: Customer) -> List<Cell> {
  [:text(customer.name.printed()), :text(customers.explain_break(found, customer))]
}

fn over_limit_row(customer: Customer, total: Decibels) -> List<Cell> {
  [:text(customer.name.printed()), :number("{total}"), :number("{customer.limit}")]
}

// The last column says how far each piece's splices lead both ways, which shows where to look.
fn add_pieces(edit out: Page, found: Survey, heading: Str, pieces: [Piece]) {
  fiber_table.add(edit out, found.network, heading, "Runs between", pieces, piece => {
    note = "{far_point(found, :fiber(piece, :to))} and {far_point(found, :fiber(piece, :from))}"
    piece_entry(found.network, piece, note)
  })
}

fn piece_entry(net: Network, piece: Piece, take note: Text) -> Entry {
  claim result.fiber == piece.fiber
  claim if net.cables.get(Int(piece.fiber.cable)) is some(cable) {
    if piece == cable.whole(piece.fiber) {
      result.name == cable.name.printed()
    } else {
      result.name.starts_with(cable.name.printed())
    }
  }

  var name = net.cables[piece.fiber.cable].name.printed()
  if not net.is_whole(piece) {
    name.add(" ({net.place_name(:fiber(piece, :from))} to {net.place_name(:fiber(piece, :to))})")
  }

  Entry { fiber: piece.fiber, name, note }
}

// Names where the way back from `outlet` ends.
fn far_point(found: Survey, outlet: End) -> Text {
  match found.origin(outlet) {
    :office => "the office"
    :ring(_) => "a loop"
    :dead_end(last) => found.network.place_name(trace.inlet(last) else last)
  }
}
