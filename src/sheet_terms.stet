// What the claims in sheets.stet mean, and their lemmas. Nothing here is built.
part of sheets

spec fn is_at(net: Network, end: End, place: Int) -> Bool {
  match end {
    :fiber(piece, side) => net.cables.get(Int(piece.fiber.cable)) is some(cable)
      and Int(cable.openings.get(piece.distance(side)) else cable.place(side)) == place
    :input(id) | :output(id, _) =>
      net.splitters.get(Int(id)) is some(splitter) and Int(splitter.closure) == place
  }
}

spec fn is_stub_at(net: Network, stub: Stub, place: Int) -> Bool {
  cable = net.cables.get(Int(stub.cable)) else return false
  (stub.distance == cable.distance(stub.side) and Int(cable.place(stub.side)) == place)
    or (cable.openings.get(stub.distance) is some(closure) and Int(closure) == place)
}

spec fn are_stubs_at(net: Network, place: Int, stubs: [Stub]) -> Bool {
  every stub: Stub { stubs.has(stub) == is_stub_at(net, stub, place) }
}

// This customer's light comes from the office, and leaves by `end` on its way.
spec fn uses(net: Network, customer: Customer, end: End) -> Bool {
  has_path(net.wiring, customer.end) and ways.leads_back(net.wiring, customer.end, end)
}

spec fn count_at(traffic: Map<End, Traffic>, end: End) -> Int {
  if traffic.get(end) is some(users) { users.count } else { 0 }
}

spec fn names_users(net: Network, traffic: Map<End, Traffic>) -> Bool {
  every end, users in traffic {
    users.count > 0 and net.customers.get(Int(users.first)) is some(first) and uses(net, first, end)
  }
}

spec fn is_traffic(net: Network, traffic: Map<End, Traffic>) -> Bool {
  names_users(net, traffic) and every end: End {
    count_at(traffic, end) == net.customers.count(customer => uses(net, customer, end))
  }
}

// At an opening, a cable is named with the place that this end's piece leads toward.
spec fn names_part(net: Network, end: End, name: Str) -> Bool {
  match end {
    :fiber(piece, side) => {
      cable = net.cables.get(Int(piece.fiber.cable)) else return false
      if not cable.openings.has(piece.distance(side)) { return name == cable.name.printed() }
      net.places.get(Int(if side == :to { cable.from } else { cable.to })) is some(place)
        and name == "{cable.name.printed()} toward {place.name.printed()}"
    }
    :input(id) | :output(id, _) =>
      net.splitters.get(Int(id)) is some(splitter) and name == splitter.name.printed()
  }
}

spec fn shows_on_sheet(net: Network, end: End, cells: [Cell]) -> Bool {
  cells.first() is some(:text(name))
    and names_part(net, end, name)
    and shows_end(net, end, name, cells)
}

spec fn shows_splice(net: Network, splice: Splice, row: [Cell]) -> Bool {
  row.size == 10
    and shows_on_sheet(net, splice.left, row[..4])
    and shows_on_sheet(net, splice.right, row[5..9])
    and row[9] is :text(note)
    and says_load(net, splice, note)
}

spec fn shows_customer(net: Network, customer: Customer, row: [Cell]) -> Bool {
  row.size == 5
    and shows_on_sheet(net, customer.end, row[..4])
    and row[4] == :text(customer.name.printed())
}

spec fn relies_on(net: Network, customer: Customer, splice: Splice) -> Bool {
  uses(net, customer, splice.left) or uses(net, customer, splice.right)
}

// A splice is only said to be safe to open if no customer relies on it, and dark if no light from
// the office reaches either of its ends.
spec fn says_load(net: Network, splice: Splice, note: Str) -> Bool {
  count = net.customers.count(customer => relies_on(net, customer, splice))
  if count > 1 { return note == "{count} customers" }
  if count == 1 {
    return any customer in net.customers {
      relies_on(net, customer, splice)
        and (note == customer.name.printed() or note == "1 customer: {customer.name.printed()}")
    }
  }

  is_lit = has_path(net.wiring, splice.left) or has_path(net.wiring, splice.right)
  note == if is_lit { "(no customer)" } else { "(dark)" }
}

// All of a splice's customers are on the same side of it, so their number is that at one end.
proof fn users_are_on_one_side(net: Network, splice: Splice) {
  require net.is_wired_as_listed(), net.splices.has(splice)
  claim net.customers.count(customer => relies_on(net, customer, splice))
    == if has_path(net.wiring, splice.left) {
      net.customers.count(customer => uses(net, customer, splice.left))
    } else {
      net.customers.count(customer => uses(net, customer, splice.right))
    }

  claim every customer in net.customers {
    spec far_end = if has_path(net.wiring, splice.left) { splice.right } else { splice.left }
    not uses(net, customer, far_end)
  }

  prove every customer in net.customers {
    (if uses(net, customer, splice.left) { has_path(net.wiring, splice.left) })
      and if uses(net, customer, splice.right) { not has_path(net.wiring, splice.left) }
  } by {
    if uses(net, customer, splice.right) { ways.one_way(net.wiring, customer.end, splice.right) }
  }
}

// This end of a piece is in `place`, and has nothing on it.
spec fn is_loose(net: Network, piece: Piece, side: Side, place: Int) -> Bool {
  net.has_piece(piece)
    and is_stub_at(
      net,
      Stub { cable: piece.fiber.cable, distance: piece.distance(side), side },
      place,
    )
    and not net.wiring.targets.has(:fiber(piece, side))
}

// A technician is never told to leave an end that has a splice or a customer.
pub proof fn nothing_in_use_is_loose(net: Network, piece: Piece, side: Side, place: Int) {
  require net.is_wired_as_listed(), is_loose(net, piece, side, place)
  claim every customer in net.customers { customer.end != :fiber(piece, side) }
  claim every splice in net.splices {
    splice.left != :fiber(piece, side) and splice.right != :fiber(piece, side)
  }
}

// This piece goes on past an opening in `place`.
spec fn passes_through(net: Network, piece: Piece, place: Int) -> Bool {
  net.has_piece(piece)
    and net.cables.get(Int(piece.fiber.cable)) is some(cable)
    and any distance, closure in cable.openings {
      Int(closure) == place and piece.from < distance < piece.to
    }
}

spec fn goes_past(net: Network, piece: Piece, stub: Stub) -> Bool {
  stub.cable == piece.fiber.cable
    and stub.side == :to
    and piece.from < stub.distance < piece.to
    and net.cables.get(Int(stub.cable)) is some(cable)
    and cable.openings.has(stub.distance)
}

spec fn runs_along(net: Network, customer: Customer, piece: Piece) -> Bool {
  uses(net, customer, :fiber(piece, :from)) or uses(net, customer, :fiber(piece, :to))
}

spec fn spans(piece: Piece, fiber: Fiber, distance: Length) -> Bool {
  piece.fiber == fiber and piece.from < distance < piece.to
}

// At an opening, a fiber is listed to pass through exactly when neither of its ends there is used.
pub proof fn cut_or_passing(
  net: Network,
  cable: Cable,
  fiber: Fiber,
  distance: Length,
  place: PlaceId,
) {
  require net.is_cut_as_wired(), net.has_fiber(fiber), identical(net.cables[fiber.cable], cable)
  require cable.openings.get(distance) == place, 0 < distance < cable.length
  claim (any piece: Piece {
    spans(piece, fiber, distance) and passes_through(net, piece, Int(place))
  })
    == not any end, _ in net.wiring.targets {
      end is :fiber(piece, side) and piece.fiber == fiber and piece.distance(side) == distance
    }

  spec there = net.cuts.piece_at(cable.whole(fiber), distance, :to)
  spec cut = Cut { whole: cable.whole(fiber), distance }
  prove if not net.cuts.has(cut.whole, cut.distance) {
    spans(there, fiber, distance) and passes_through(net, there, Int(place))
  }
}

// If a customer's light passes some point of a fiber, the fiber isn't cut there, and the light is
// in the very piece that a sheet would list.
pub proof fn light_is_in_the_listed_piece(
  net: Network,
  customer: Customer,
  lit: Piece,
  distance: Length,
) {
  require net.is_wired_as_listed(), net.is_cut_as_wired(), net.customers.has(customer)
  require runs_along(net, customer, lit), lit.from < distance < lit.to
  claim every end, _ in net.wiring.targets {
    not (end is :fiber(piece, side)
      and piece.fiber == lit.fiber
      and piece.distance(side) == distance)
  }

  claim every listed: Piece {
    if net.has_piece(listed) and spans(listed, lit.fiber, distance) { listed == lit }
  }

  ways.stays_wired(net.wiring, customer.end, :fiber(lit, :from))
  ways.stays_wired(net.wiring, customer.end, :fiber(lit, :to))
}
