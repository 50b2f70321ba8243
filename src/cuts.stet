// Where fibers are cut, and the pieces that this leaves. A fiber is given as `whole`, the piece
// that it would be with no cuts.
import ./network { Cable, Customer, Network, Splice, Stub }
import ./units { Length }
import ./wiring { Assignment, End, Fiber, Piece, Side }

pub data Cut { whole: Piece, distance: Length }

pub type Cuts { distances: Map<Piece, List<Length>> }
  // Each fiber's cuts are in order, and strictly between its ends.
  claim every whole, distances in @distances { are_inside(whole, distances) }

spec fn are_inside(whole: Piece, distances: [Length]) -> Bool {
  (every distance in distances { whole.from < distance < whole.to })
    and every j in 0..distances.size {
      every i in 0..j { distances[i] < distances[j] }
    }
}

pub spec fn Cuts.has(self, whole: Piece, distance: Length) -> Bool {
  @distances.get(whole) is some(distances) and distances.has(distance)
}

// The piece runs from an end or a cut to the next one.
pub spec fn Cuts.leaves(self, whole: Piece, piece: Piece) -> Bool {
  piece.fiber == whole.fiber
    and (piece.from == whole.from or @has(whole, piece.from))
    and (piece.to == whole.to or @has(whole, piece.to))
    and (piece.from < piece.to or piece == whole)
    and every distance: Length {
      if @has(whole, distance) { not piece.from < distance < piece.to }
    }
}

pub fn Cuts.empty() -> Cuts { Cuts { distances: Map() } }

// `cuts` can be in any order, and can have repeats.
pub fn Cuts.new(cuts: [Cut]) -> Cuts {
  proved require every cut in cuts { cut.whole.from < cut.distance < cut.whole.to }
  claim every cut: Cut { result.has(cut.whole, cut.distance) == cuts.has(cut) }

  var distances = Map<Piece, List<Length>>()
  sorted = cuts.sorted_by(cut => cut.distance)
  for done, cut in sorted {
    invariant every whole, found in distances { are_inside(whole, found) }
    invariant every other: Cut {
      (distances.get(other.whole) is some(found) and found.has(other.distance))
        == sorted[..done].has(other)
    }

    invariant every _, found in distances {
      every distance in found { done > 0 and distance <= sorted[done - 1].distance }
    }

    edit earlier = distances.get_or_insert(cut.whole, [])
    if earlier.last() != cut.distance { earlier.push(cut.distance) }
  }

  Cuts { distances }
}

// Lists a fiber's pieces, in the cable's direction.
pub fn Cuts.divide(self, whole: Piece) -> List<Piece> {
  claim every piece: Piece { result.has(piece) == @leaves(whole, piece) }

  distances = @distances.get(whole) else return [whole]
  List.filled_by(distances.size + 1, passed => piece_after(whole, distances, passed))
}

// Returns the piece whose `side` end is at `distance`, or else the one that passes through there.
pub fn Cuts.piece_at(self, whole: Piece, distance: Length, side: Side) -> Piece {
  claim @leaves(whole, result)
  claim if distance == whole.distance(side) { result.distance(side) == distance }
  claim if whole.from < distance < whole.to {
    if @has(whole, distance) {
      result.distance(side) == distance
    } else {
      result.from < distance < result.to
    }
  }

  claim every piece: Piece {
    if @leaves(whole, piece)
        and (piece.distance(side) == distance or piece.from < distance < piece.to) {
      result == piece
    }
  }

  distances = @distances.get(whole) else return whole
  passed = distances.partition_point(cut => cut < distance or cut == distance and side == :from)
  piece_after(whole, distances, passed)
}

// Returns the piece that comes after the first `passed` of a fiber's cuts.
fn piece_after(whole: Piece, distances: [Length], passed: Int) -> Piece {
  from = if passed == 0 { whole.from } else { distances[passed - 1] }
  to = if passed == distances.size { whole.to } else { distances[passed] }
  Piece { fiber: whole.fiber, from, to }
}

// Any line may cut this fiber somewhere else, so its piece runs on to the end of the cable until
// `cut_fibers` has seen them all.
pub fn end_in(cable: Cable, stub: Stub, number: Int) -> End {
  whole = cable.whole(Fiber { cable: stub.cable, number: u32(number) })
  match stub.side {
    :from => :fiber(Piece { ..whole, from: stub.distance }, :from)
    :to => :fiber(Piece { ..whole, to: stub.distance }, :to)
  }
}

// Cuts a fiber wherever one of its ends is assigned in mid-span, and gives each end its own piece.
pub fn cut_fibers(edit net: Network, edit assignments: List<Assignment>) {
  proved require wiring.are_paired(assignments), net.lists(assignments)
  claim wiring.are_paired(assignments) and net.lists(assignments)
  claim assignments.size == (old assignments).size
  claim every i, given in old assignments { stays_put(net.cables, given.end, assignments[i].end) }

  claim every given in assignments {
    if given.end is :fiber(piece, _) { network.is_piece(net.cables, net.cuts, piece) }
  }

  claim every cut: Cut {
    net.cuts.has(cut.whole, cut.distance)
      == any given in assignments { network.is_end_of(net.cables, given.end, cut) }
  }

  cables = net.cables
  cuts = Cuts(assignments.filter_map(given => cut_for(cables, given.end)))
  assignments = assignments.map(given => {
    end = trimmed(cables, cuts, given.end)
    :splice(other, loss) = given.target else return Assignment { ..given, end }
    Assignment { ..given, end, target: :splice(trimmed(cables, cuts, other), loss) }
  })

  net.splices = net.splices.map(splice => {
    Splice { left: trimmed(cables, cuts, splice.left), right: trimmed(cables, cuts, splice.right) }
  })

  net.customers = net.customers.map(customer => {
    Customer { ..customer, end: trimmed(cables, cuts, customer.end) }
  })

  net.cuts = cuts
}

// An end that's somewhere on its cable is still there, on the same fiber and the same side.
spec fn stays_put(cables: [Cable], before: End, after: End) -> Bool {
  :fiber(was, side) = before else return after == before
  cable = cables.get(Int(was.fiber.cable)) else return false
  distance = was.distance(side)
  after is :fiber(now, same_side)
    and same_side == side
    and now.fiber == was.fiber
    and if 0 < distance < cable.length or distance == cable.distance(side) {
      now.distance(side) == distance
    }
}

// Returns the cut that it takes to use this end.
fn cut_for(cables: [Cable], end: End) -> Cut? {
  claim every cut: Cut { (result == cut) == network.is_end_of(cables, end, cut) }

  :fiber(piece, side) = end else return none
  whole = cables[Int(piece.fiber.cable)].whole(piece.fiber)
  distance = piece.distance(side)
  if whole.from < distance < whole.to { Cut { whole, distance } } else { none }
}

// Returns the same end, with its piece stopping at the next cut.
fn trimmed(cables: [Cable], cuts: Cuts, end: End) -> End {
  :fiber(piece, side) = end else return end
  whole = cables[Int(piece.fiber.cable)].whole(piece.fiber)
  :fiber(cuts.piece_at(whole, piece.distance(side), side), side)
}
