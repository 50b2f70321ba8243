// What each end is joined to. No end is joined to two things.
import ./network { CableId, CustomerId, SplitterId }
import ./statement { Location }
import ./units { Length, Loss }

// `number` is narrow because every end holds one, and tracing mostly waits for memory.
pub data Fiber { cable: CableId, number: u32 }

// An unbroken length of a fiber, between two distances from its cable's `from` end. A fiber that
// isn't cut is one piece.
pub data Piece { fiber: Fiber, from: Length, to: Length }

// The ends of a cable, as its line in the plan names them, and those of a piece in the same order.
pub type Side = from | to

pub fn Side.other(self) -> Side {
  if self == :from { :to } else { :from }
}

pub fn Piece.distance(self, side: Side) -> Length {
  if side == :from { @from } else { @to }
}

// Anything that can be spliced: one end of a piece, or a splitter's input or numbered output.
pub type End = fiber(Piece, Side) | input(SplitterId) | output(SplitterId, Int)

pub type Target = office | splice(End, Loss) | customer(CustomerId)

// A splice makes two assignments, one for each of its ends.
pub data Assignment { end: End, target: Target, location: Location }

// The positions of two assignments of the same end.
pub data Clash { first: Size, second: Size }
pub data DoublyAssigned { clashes: List<Clash> }

// Pairs each repeat with the first assignment of its end.
fn find_clashes(assignments: [Assignment]) -> List<Clash> {
  // No false alarms.
  claim every clash in result {
    clash.first < clash.second < assignments.size
      and assignments[clash.first].end == assignments[clash.second].end
  }

  // No repeat is missed.
  claim every later in 0..assignments.size {
    every earlier in 0..later {
      if assignments[earlier].end == assignments[later].end {
        any clash in result { clash.second == later }
      }
    }
  }

  var firsts = Map<End, Size>(), clashes = List<Clash>()
  for position, assignment in assignments {
    if firsts.get(assignment.end) is some(first) {
      clashes.push(Clash { first, second: position })
    } else {
      firsts[assignment.end] = position
    }
  }

  clashes
}

pub spec fn assigns(assignments: [Assignment], end: End, target: Target) -> Bool {
  any given in assignments { given.end == end and given.target == target }
}

// Each splice is assigned to both of its ends, with the same loss.
pub spec fn are_paired(assignments: [Assignment]) -> Bool {
  every given in assignments {
    if given.target is :splice(other, loss) {
      assigns(assignments, other, :splice(given.end, loss))
    }
  }
}

pub type Wiring { pub readonly targets: Map<End, Target> }
  // A splice is the same from both of its ends.
  claim every end, target in @targets {
    if target is :splice(other, loss) { @targets.get(other) == :splice(end, loss) }
  }

pub spec fn Wiring.joins(self, end: End, mate: End) -> Bool {
  @targets.get(end) is some(:splice(other, _)) and other == mate
}

pub fn Wiring.empty() -> Wiring { Wiring { targets: Map() } }

pub fn Wiring.new(assignments: [Assignment]) -> Wiring {
  proved require are_paired(assignments)
  claim succeeds == every later in 0..assignments.size {
    every earlier in 0..later { assignments[earlier].end != assignments[later].end }
  }

  // No assignment is lost or overwritten, and none is made up.
  claim if succeeds {
    every given in assignments { result.targets.get(given.end) == given.target }
  }

  claim if succeeds { result.targets.size == assignments.size }
  claim if succeeds {
    every end, target in result.targets { assigns(assignments, end, target) }
  }

  clashes = find_clashes(assignments)
  if not clashes.is_empty() { fail DoublyAssigned { clashes } }
  var targets = Map<End, Target>()
  for position, assignment in assignments {
    invariant every earlier in 0..position {
      targets.get(assignments[earlier].end) == assignments[earlier].target
    }

    invariant every later in position..assignments.size { not targets.has(assignments[later].end) }

    targets[assignment.end] = assignment.target
  }

  Wiring { targets }
}
