// The network that a plan describes.
import ./color_code { ColorCode }
import ./cuts { Cut, Cuts }
import ./right_to_left { Name }
import ./units { Attenuation, Count, Length, Loss }
import ./wiring { Assignment, End, Fiber, Piece, Side, Wiring }

pub type PlaceId = index of Network.places
pub type CableId = index of Network.cables
pub type SplitterId = index of Network.splitters
pub type CustomerId = index of Network.customers

pub type PlaceKind = office | closure | premises
pub data Place { name: Name, kind: PlaceKind }

// Light may run either way in a cable. Its ends are in different places, so a place names an end.
pub data Cable {
  name: Name,
  from: PlaceId,
  to: PlaceId,
  length: Length,
  attenuation: Attenuation,
  code: ColorCode,
  // The closures where it's opened on its way, by their distance from its `from` end.
  openings: Map<Length, PlaceId> = Map(),
} where from != to

// A cable where it comes into a place, from one direction. The pieces that end there do so at this
// distance, by this side. An opening has two stubs, and `:to` is the one toward the `from` place.
pub data Stub { cable: CableId, distance: Length, side: Side }

// The piece ends in this stub, or passes through it.
pub spec fn Stub.holds(self, piece: Piece) -> Bool {
  piece.fiber.cable == @cable
    and (piece.distance(@side) == @distance or piece.from < @distance < piece.to)
}

// `loss` is from the input to any one output.
pub data Splitter { name: Name, closure: PlaceId, output_count: Count, loss: Loss }

// `end` is the fiber end or the splitter output that serves the customer.
pub data Customer { name: Name, end: End, limit: Loss }

pub data Splice { left: End, right: End }

pub data Network {
  places: List<Place> = [],
  cables: List<Cable> = [],
  splitters: List<Splitter> = [],
  customers: List<Customer> = [],
  splices: List<Splice> = [],
  spares: Set<Fiber> = Set(),
  cuts: Cuts = Cuts.empty(),
  wiring: Wiring = Wiring.empty(),
}

// The sheets are written from the lists of splices and customers, and the paths from the wiring.
// This says that they tell the same story.
pub spec fn Network.is_wired_as_listed(self) -> Bool {
  (every splice in @splices { @wiring.joins(splice.left, splice.right) })
    and (every id, customer in @customers {
      @wiring.targets.get(customer.end) is some(:customer(served)) and Int(served) == id
    })
    and every end, target in @wiring.targets {
      if target is :splice(other, _) { @lists_splice(end, other) }
    }
}

// Each splice and customer has its assignment, and no splice is assigned without being listed.
pub spec fn Network.lists(self, assignments: [Assignment]) -> Bool {
  (every splice in @splices {
    any given in assignments {
      given.end == splice.left and given.target is :splice(other, _) and other == splice.right
    }
  })
    and (every id, customer in @customers {
      any given in assignments {
        given.end == customer.end and given.target is :customer(served) and Int(served) == id
      }
    })
    and every given in assignments {
      if given.target is :splice(other, _) { @lists_splice(given.end, other) }
    }
}

// A piece runs from one cut or end of its fiber to the next.
pub spec fn is_piece(cables: [Cable], cuts: Cuts, piece: Piece) -> Bool {
  cables.get(Int(piece.fiber.cable)) is some(cable) and cuts.leaves(cable.whole(piece.fiber), piece)
}

// This is one of the two ends that the cut makes.
pub spec fn is_end_of(cables: [Cable], end: End, cut: Cut) -> Bool {
  end is :fiber(piece, side)
    and cables.get(Int(piece.fiber.cable)) is some(cable)
    and cut.whole == cable.whole(piece.fiber)
    and cut.distance == piece.distance(side)
    and 0 < cut.distance < cable.length
}

// No piece that's wired runs across a cut, and there's no cut that the wiring doesn't use.
pub spec fn Network.is_cut_as_wired(self) -> Bool {
  (every end, _ in @wiring.targets {
    if end is :fiber(piece, _) { is_piece(@cables, @cuts, piece) }
  })
    and every cut: Cut {
      @cuts.has(cut.whole, cut.distance)
        == any end, _ in @wiring.targets { is_end_of(@cables, end, cut) }
    }
}

pub spec fn Network.lists_splice(self, a: End, b: End) -> Bool {
  @splices.has(Splice { left: a, right: b }) or @splices.has(Splice { left: b, right: a })
}

// A technician is never told to join one end to two things.
pub proof fn no_end_is_shared(net: Network, a: Splice, b: Splice) {
  require net.is_wired_as_listed(), net.splices.has(a), net.splices.has(b)
  claim (a.left == b.left) == (a.right == b.right) and (a.left == b.right) == (a.right == b.left)
  claim every customer in net.customers { customer.end != a.left and customer.end != a.right }
}

pub proof fn customers_have_their_own_ends(net: Network) {
  require net.is_wired_as_listed()
  claim every j in 0..net.customers.size {
    every i in 0..j { net.customers[i].end != net.customers[j].end }
  }
}

pub fn Cable.place(self, side: Side) -> PlaceId {
  // An end is on the sheet of the place that the plan named it by.
  claim @side_at(result) == side

  if side == :from { @from } else { @to }
}

pub fn Cable.distance(self, side: Side) -> Length {
  if side == :from { 0 } else { @length }
}

// Returns the one piece that a fiber of this cable is if it isn't cut.
pub fn Cable.whole(self, fiber: Fiber) -> Piece {
  // The claims on pieces and budgets measure from this.
  claim result.fiber == fiber and result.distance(:from) == 0 and result.distance(:to) == @length
  claim result.to - result.from == @length

  Piece { fiber, from: 0, to: @length }
}

pub fn Cable.side_at(self, place: PlaceId) -> Side? {
  if place == @from { :from } else if place == @to { :to } else { none }
}

// Lists the fibers of every cable, in order.
pub fn Network.fibers(self) -> List<Fiber> {
  claim every fiber: Fiber { result.has(fiber) == @has_fiber(fiber) }

  var fibers = List<Fiber>()
  for id: CableId, cable in @cables {
    for before in 0..cable.code.fiber_count {
      invariant every fiber: Fiber {
        fibers.has(fiber)
          == (@has_fiber(fiber)
            and (fiber.cable < id or fiber.cable == id and fiber.number <= before))
      }

      fibers.push(Fiber { cable: id, number: u32(before + 1) })
    }
  }

  fibers
}

pub spec fn Network.has_fiber(self, fiber: Fiber) -> Bool {
  @cables.get(Int(fiber.cable)) is some(cable) and 1 <= fiber.number <= cable.code.fiber_count
}

// Lists the pieces of every fiber, in order.
pub fn Network.pieces(self) -> List<Piece> {
  claim every piece: Piece { result.has(piece) == @has_piece(piece) }

  @fibers().flat_map(fiber => @cuts.divide(@cables[fiber.cable].whole(fiber)))
}

// Lists the piece of each fiber that's in a stub, whether it ends there or passes through.
pub fn Network.pieces_in(self, stub: Stub) -> List<Piece> {
  claim every piece in result { @has_piece(piece) and piece.fiber.cable == stub.cable }
  claim every piece: Piece {
    if @has_piece(piece) and stub.holds(piece) { result.has(piece) }
  }

  cable = @cables[stub.cable]
  pieces = List.filled_by(cable.code.fiber_count, before => {
    whole = cable.whole(Fiber { cable: stub.cable, number: u32(before + 1) })
    @cuts.piece_at(whole, stub.distance, stub.side)
  })

  prove every piece: Piece {
    if @has_piece(piece) and stub.holds(piece) { pieces[Int(piece.fiber.number) - 1] == piece }
  }

  pieces
}

pub spec fn Network.has_piece(self, piece: Piece) -> Bool {
  @has_fiber(piece.fiber) and is_piece(@cables, @cuts, piece)
}

pub fn Network.is_whole(self, piece: Piece) -> Bool {
  piece == @cables[piece.fiber.cable].whole(piece.fiber)
}

// Returns the closure whose opening this end is at, unless it's a splitter's or at a cable's end.
pub fn Network.opening_of(self, end: End) -> PlaceId? {
  :fiber(piece, side) = end else return none
  try @cables[piece.fiber.cable].openings.get(piece.distance(side))
}

pub fn Network.place_of(self, end: End) -> PlaceId {
  match end {
    :fiber(piece, side) => @opening_of(end) else @cables[piece.fiber.cable].place(side)
    :input(splitter) | :output(splitter, _) => @splitters[splitter].closure
  }
}

// Returns the name of the cable or the splitter that has this end.
pub fn Network.part_name(self, end: End) -> read Name {
  claim if end is :fiber(piece, _) { result == @cables[piece.fiber.cable].name }
  claim if end is :input(id) | :output(id, _) { result == @splitters[id].name }

  match end {
    :fiber(piece, _) => @cables[piece.fiber.cable].name
    :input(splitter) | :output(splitter, _) => @splitters[splitter].name
  }
}

// Names the place that an end is in, for a report.
pub fn Network.place_name(self, end: End) -> Text { @places[@place_of(end)].name.printed() }

// Names an end for a report, as in "F1:14 (Orange/Orange)" or "S1:in".
pub fn Network.label(self, end: End) -> Text {
  "{@part_name(end).printed()}:{@label_in_part(end, color => right_to_left.marked(color))}"
}

// Returns what follows the colon in a label: the end's number, and a fiber's colors.
pub fn Network.label_in_part(self, end: End, show_color: fn(Str) -> Text) -> Text {
  match end {
    :fiber(Piece { fiber, .. }, _) => {
      colors = @cables[fiber.cable].code.colors(fiber.number)
      "{fiber.number} ({show_color(colors.tube)}/{show_color(colors.fiber)})"
    }
    :input(_) => "in"
    :output(_, number) => "{number}"
  }
}
