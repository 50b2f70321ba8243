// The splice sheet of each closure, which tells a technician what to join and what to leave.
part sheet_terms

import ./appearance
import ./check { Findings }
import ./cuts { Cut }
import ./fiber_table { Entry, end_cells, end_titles, shows_end }
import ./network { Cable, CableId, Customer, Network, PlaceId, Splice, SplitterId, Stub }
import ./page { Cell, Page }
import ./survey { Survey }
import ./trace { has_path }
import ./units { Length }
import ./ways
import ./wiring { End, Fiber, Piece, Side }

// What's in one place, in the plan's order.
type Contents {
  stubs: List<Stub> = [],
  splitters: List<SplitterId> = [],
  splices: List<Splice> = [],
  customers: List<Customer> = [],
}

fn stubs_by_place(net: Network) -> SideTable<PlaceId, List<Stub>> {
  claim result.items.size == net.places.size
  claim every place, stubs in result.items { are_stubs_at(net, place, stubs) }

  var found = SideTable<PlaceId, List<Stub>>.filled(net.places, [])
  for id: CableId, cable in net.cables {
    invariant every place, stubs in found.items {
      every stub: Stub {
        stubs.has(stub) == (Int(stub.cable) < id and is_stub_at(net, stub, place))
      }
    }

    found[cable.from].push(Stub { cable: id, distance: 0, side: :from })
    found[cable.to].push(Stub { cable: id, distance: cable.length, side: :to })
    spec before = found
    for distance, closure in cable.openings {
      invariant found.items.size == before.items.size
      invariant every place, stubs in found.items {
        every stub: Stub {
          stubs.has(stub)
            == (before.items[place].has(stub)
              or stub.cable == id
                and not _rest.has(stub.distance)
                and cable.openings.get(stub.distance) is some(at)
                and Int(at) == place)
        }
      }

      found[closure].push(Stub { cable: id, distance, side: :to })
      found[closure].push(Stub { cable: id, distance, side: :from })
    }
  }

  found
}

fn contents_by_place(net: Network) -> SideTable<PlaceId, Contents> {
  claim result.items.size == net.places.size
  claim every place, here in result.items {
    here.splices == net.splices.filter(splice => is_at(net, splice.left, place))
      and here.customers == net.customers.filter(customer => is_at(net, customer.end, place))
  }

  claim every place, here in result.items { are_stubs_at(net, place, here.stubs) }

  var contents =
    SideTable<PlaceId, Contents>.filled_by(stubs_by_place(net).items, stubs => Contents { stubs })
  for id: SplitterId, splitter in net.splitters { contents[splitter.closure].splitters.push(id) }
  for splice in net.splices { contents[net.place_of(splice.left)].splices.push(splice) }
  for customer in net.customers {
    contents[net.place_of(customer.end)].customers.push(customer)
  }

  contents
}

// The customers whose light leaves by one end.
type Traffic { first: network.CustomerId, count: Int }

fn find_traffic(found: Survey) -> Map<End, Traffic> {
  claim is_traffic(found.network, result)

  var traffic = Map<End, Traffic>()
  for id: network.CustomerId, customer in found.network.customers {
    invariant names_users(found.network, traffic)
    invariant every end: End {
      count_at(traffic, end)
        == found.network.customers[..Int(id)].count(each => uses(found.network, each, end))
    }

    route = found.route(customer.end) else continue
    spec before = traffic
    for done, end in route {
      invariant names_users(found.network, traffic)
      invariant every other: End {
        count_at(traffic, other)
          == count_at(before, other) + if route[..done].has(other) { 1 } else { 0 }
      }

      traffic.get_or_insert(end, Traffic { first: id, count: 0 }).count += 1
    }
  }

  traffic
}

// Returns the unspliced end of a cut, if that's where this customer's way back stops. Another
// customer may be on it.
fn severed_end(found: Survey, customer: Customer) -> End? {
  claim if result is some(end) {
    not has_path(found.network.wiring, customer.end)
      and found.network.wiring.targets.get(end) is none | some(:customer(_))
  }

  :dead_end(outlet) = found.origin(customer.end) else return none
  entry = try trace.inlet(outlet)
  if found.network.opening_of(entry) is not none { entry } else { none }
}

// Lists the customers whom each closure's cuts leave without a path, as rows in the plan's order.
fn severed_rows_by_place(found: Survey) -> SideTable<PlaceId, List<List<Cell>>> {
  net = found.network
  var rows = SideTable<PlaceId, List<List<Cell>>>.filled(net.places, [])
  for customer in net.customers {
    end = severed_end(found, customer) else continue
    rows[net.place_of(end)].push(sheet_cells(net, end) + [Cell.text(customer.name.printed())])
  }

  rows
}

// Adds the sheet of every closure, or only of the one named `only`.
pub fn add(edit out: Page, found: Survey, findings: Findings, only: Str?) {
  // A sheet has one warning about the plan if anything was found, and none otherwise.
  claim warn_of_problems.calls.size == if findings.is_empty() { 0 } else { Page.title.calls.size }
  claim terminates

  net = found.network
  problems = findings.problems()
  contents = contents_by_place(net)
  traffic = find_traffic(found)
  severed_rows = severed_rows_by_place(found)
  for id: PlaceId, place in net.places {
    if place.kind != :closure or (only is some(name) and name != place.name.written) { continue }
    out.title("Splice sheet: {place.name.printed()}")
    if problems is some(counts) { warn_of_problems(edit out, counts) }
    warn_of_severed_customers(edit out, severed_rows[id])
    add_equipment(edit out, net, contents[id])
    add_splices_and_customers(edit out, found, contents[id], traffic)
    add_loose_ends(edit out, net, contents[id])
    add_passing_fibers(edit out, net, contents[id], traffic)
  }
}

// A technician never sees the exit code, and a problem anywhere can make a fiber here look unused.
fn warn_of_problems(edit out: Page, counts: Str) {
  out.paragraph("Warning: the plan has {counts}. Ask the planner before you cut.")
}

fn warn_of_severed_customers(edit out: Page, rows: [List<Cell>]) {
  if rows.is_empty() { return }
  out.table("Warning: a cut here leaves a customer without a path", end_titles + ["Customer"], rows)
}

fn add_equipment(edit out: Page, net: Network, contents: Contents) {
  cables = contents.stubs.map(stub => cable_row(net, stub))
  out.table("Cables", ["Cable", "Goes to", "Length", "Fibers", "Per tube"], cables)
  splitters = contents.splitters.map(id => splitter_row(net, id))
  out.table("Splitters", ["Splitter", "Split", "Loss (dB)", "Free outputs"], splitters)
}

fn cable_row(net: Network, stub: Stub) -> List<Cell> {
  cable = net.cables[stub.cable]
  far_side = stub.side.other()
  [
    :text(cable.name.printed()),
    :text(net.places[cable.place(far_side)].name.printed()),
    :number(units.length_text((cable.distance(far_side) - stub.distance).abs())),
    :number("{cable.code.fiber_count}"),
    :number("{cable.code.per_tube}"),
  ]
}

fn splitter_row(net: Network, id: SplitterId) -> List<Cell> {
  splitter = net.splitters[id]
  var free = 0
  for number in 1..=splitter.output_count {
    if not net.wiring.targets.has(:output(id, number)) { free += 1 }
  }

  [
    :text(splitter.name.printed()),
    :text("1x{splitter.output_count}"),
    :number("{splitter.loss}"),
    :number("{free}"),
  ]
}

fn add_splices_and_customers(
  edit out: Page,
  found: Survey,
  contents: Contents,
  traffic: Map<End, Traffic>,
) {
  proved require is_traffic(found.network, traffic)
  proved require every splice in contents.splices { found.network.splices.has(splice) }

  // The tables have a row for each splice and customer, and each end has its own cable's colors.
  claim before Page.table(_, heading, _, rows) {
    if heading == "Splices" {
      rows.size == contents.splices.size
        and every i, splice in contents.splices { shows_splice(found.network, splice, rows[i]) }
    } else {
      rows.size == contents.customers.size and every i, customer in contents.customers {
        shows_customer(found.network, customer, rows[i])
      }
    }
  }

  net = found.network
  splices = contents.splices.map(splice => splice_row(found, splice, traffic))
  if splices.is_empty() { out.paragraph("No splices") }
  out.table("Splices", end_titles + [""] + end_titles + ["Carries"], splices)
  customers = contents.customers.map(customer => customer_row(net, customer))
  out.table("Customers connected here", end_titles + ["Customer"], customers)
}

fn splice_row(found: Survey, splice: Splice, traffic: Map<End, Traffic>) -> List<Cell> {
  proved require is_traffic(found.network, traffic), found.network.splices.has(splice)
  claim shows_splice(found.network, splice, result)

  sheet_cells(found.network, splice.left)
    + [Cell.text("<->")]
    + sheet_cells(found.network, splice.right)
    + [Cell.text(carries(found, splice, traffic))]
}

fn customer_row(net: Network, customer: Customer) -> List<Cell> {
  claim shows_customer(net, customer, result)

  sheet_cells(net, customer.end) + [Cell.text(customer.name.printed())]
}

fn sheet_cells(net: Network, end: End) -> List<Cell> {
  claim shows_on_sheet(net, end, result)

  end_cells(net, end, sheet_name(net, end))
}

// The two ends of a cut have the same colors, so a technician needs the direction to tell them
// apart.
fn sheet_name(net: Network, end: End) -> Text {
  claim names_part(net, end, result)

  if end is :fiber(piece, side) and net.opening_of(end) is not none {
    cable = net.cables[piece.fiber.cable]
    return "{cable.name.printed()} toward {net.places[cable.place(side.other())].name.printed()}"
  }

  net.part_name(end).printed()
}

// Says whose service would be cut if the splice were opened.
fn carries(found: Survey, splice: Splice, traffic: Map<End, Traffic>) -> Text {
  proved require is_traffic(found.network, traffic), found.network.splices.has(splice)
  claim says_load(found.network, splice, result)

  // Whatever the customers are named, a splice that one of them relies on never reads as unused.
  claim if result == "(dark)" or result == "(no customer)" {
    every customer in found.network.customers { not relies_on(found.network, customer, splice) }
  }

  proof users_are_on_one_side(found.network, splice)
  if (traffic.get(splice.left) else traffic.get(splice.right)) is some(users) {
    if users.count > 1 { return "{users.count} customers" }
    name = found.network.customers[users.first].name.printed()
    return if looks_like_a_note(name) { "1 customer: {name}" } else { name }
  }

  is_lit = found.origin(splice.left) is :office or found.origin(splice.right) is :office
  if is_lit { "(no customer)" } else { "(dark)" }
}

// Alone in the Carries column, this name could be taken for "(dark)" or for a count.
fn looks_like_a_note(name: Str) -> Bool {
  claim if name == "(dark)" or name == "(no customer)" { result }

  shown = appearance.of(name)
  shown.starts_with("(") or shown.lower_ascii().ends_with(" customers")
}

fn add_loose_ends(edit out: Page, net: Network, contents: Contents) {
  loose = loose_ends(net, contents.stubs)
  fiber_table.add(edit out, net, "Leave unspliced", "Spare", loose, ((piece, side)) => {
    loose_entry(net, piece, side)
  })
}

fn loose_entry(net: Network, piece: Piece, side: Side) -> Entry {
  claim result.fiber == piece.fiber and names_part(net, :fiber(piece, side), result.name)

  name = sheet_name(net, :fiber(piece, side))
  Entry { fiber: piece.fiber, name, note: yes_or_no(net.spares.has(piece.fiber)) }
}

fn loose_ends(net: Network, stubs: [Stub]) -> List<(Piece, Side)> {
  claim every place: Int {
    if are_stubs_at(net, place, stubs) {
      every piece: Piece {
        every side: Side {
          result.has((piece, side)) == is_loose(net, piece, side, place)
        }
      }
    }
  }

  var loose = List<(Piece, Side)>()
  for done, stub in stubs {
    invariant every piece: Piece {
      every side: Side {
        loose.has((piece, side))
          == (net.has_piece(piece)
            and stubs[..done].has(Stub {
              cable: piece.fiber.cable,
              distance: piece.distance(side),
              side,
            })
            and not net.wiring.targets.has(:fiber(piece, side)))
      }
    }

    spec earlier = loose
    pieces = net.pieces_in(stub)
    for seen, piece in pieces {
      invariant every other: Piece {
        every side: Side {
          loose.has((other, side))
            == (earlier.has((other, side))
              or pieces[..seen].has(other)
                and side == stub.side
                and other.distance(side) == stub.distance
                and not net.wiring.targets.has(:fiber(other, side)))
        }
      }

      if piece.distance(stub.side) != stub.distance { continue }
      if not net.wiring.targets.has(:fiber(piece, stub.side)) { loose.push((piece, stub.side)) }
    }
  }

  loose
}

fn add_passing_fibers(
  edit out: Page,
  net: Network,
  contents: Contents,
  traffic: Map<End, Traffic>,
) {
  proved require is_traffic(net, traffic)

  passing = passing_pieces(net, contents.stubs)
  fiber_table.add(edit out, net, "Pass through, do not cut", "In use", passing, piece => {
    passing_entry(net, piece, traffic)
  })
}

fn passing_pieces(net: Network, stubs: [Stub]) -> List<Piece> {
  claim every place: Int {
    if are_stubs_at(net, place, stubs) {
      every piece: Piece { result.has(piece) == passes_through(net, piece, place) }
    }
  }

  var passing = List<Piece>()
  for done, stub in stubs {
    invariant every piece: Piece {
      passing.has(piece)
        == (net.has_piece(piece)
          and any earlier in stubs[..done] { goes_past(net, piece, earlier) })
    }

    // Each opening is taken once, by the first of its two stubs.
    if stub.side == :from or not net.cables[stub.cable].openings.has(stub.distance) { continue }
    passing.append(net.pieces_in(stub).filter(piece => piece.from < stub.distance < piece.to))
  }

  prove every place: Int {
    every piece: Piece {
      if are_stubs_at(net, place, stubs) and net.cables.get(Int(piece.fiber.cable)) is some(cable) {
        every distance, closure in cable.openings {
          if Int(closure) == place {
            stubs.has(Stub { cable: piece.fiber.cable, distance, side: :to })
          }
        }
      }
    }
  }

  passing
}

fn passing_entry(net: Network, piece: Piece, traffic: Map<End, Traffic>) -> Entry {
  claim result.fiber == piece.fiber and result.name == net.cables[piece.fiber.cable].name.printed()
  claim if is_traffic(net, traffic) {
    spec has_user = any customer in net.customers { runs_along(net, customer, piece) }
    result.note == if has_user { "yes" } else { "no" }
  }

  is_in_use = traffic.has(:fiber(piece, :from)) or traffic.has(:fiber(piece, :to))
  Entry {
    fiber: piece.fiber,
    name: net.cables[piece.fiber.cable].name.printed(),
    note: yes_or_no(is_in_use),
  }
}

fn yes_or_no(answer: Bool) -> Str {
  if answer { "yes" } else { "no" }
}
