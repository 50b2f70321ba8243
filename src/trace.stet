// Follows the wiring back toward the office. Light only passes a splitter from its input to its
// outputs, so the light that leaves an end has just one way to have come.
import ./ways { is_on_ring, is_walk, leads_back }
import ./wiring { End, Wiring }

// Returns the end by which light entered a piece of fiber or a splitter, if it's to leave by
// `outlet`.
pub fn inlet(outlet: End) -> End? {
  match outlet {
    :fiber(piece, :from) => :fiber(piece, :to)
    :fiber(piece, :to) => :fiber(piece, :from)
    :output(splitter, _) => :input(splitter)
    :input(_) => none
  }
}

pub type Feed = office | splice_from(End) | nothing

// Takes one step back from `outlet`, through its fiber or splitter and whatever joint comes next.
pub fn feed(joints: Wiring, outlet: End) -> Feed {
  entry = inlet(outlet) else return :nothing
  match joints.targets.get(entry) {
    some(:office) => :office
    some(:splice(other, _)) => :splice_from(other)
    some(:customer(_)) | none => :nothing
  }
}

// Light goes along a piece to its other end, and through a splitter from its input to its outputs.
spec fn light_passes(entry: End, exit: End) -> Bool {
  match entry {
    :fiber(piece, side) => exit is :fiber(same, other_side) and same == piece and other_side != side
    :input(splitter) => exit is :output(same, _) and same == splitter
    :output(_, _) => false
  }
}

// The other claims about paths are worded in steps back. This says that those retrace the light.
pub proof fn feed_retraces_light(joints: Wiring, earlier: End, outlet: End) {
  claim (feed(joints, outlet) is :office) == any entry: End {
    joints.targets.get(entry) is some(:office) and light_passes(entry, outlet)
  }

  claim (feed(joints, outlet) == :splice_from(earlier))
    == any entry: End { joints.joins(earlier, entry) and light_passes(entry, outlet) }
}

spec fn reaches_office(joints: Wiring, outlet: End, splices: Int) -> Bool {
  if splices < 0 { return false }
  match feed(joints, outlet) {
    :office => true
    :splice_from(earlier) => reaches_office(joints, earlier, splices - 1)
    :nothing => false
  }
}

pub spec data Splices { count: Int }

// Some number of splices leads from this end back to the office.
pub spec fn has_path(joints: Wiring, outlet: End) -> Bool {
  any splices: Splices { reaches_office(joints, outlet, splices.count) }
}

// Where the way back from an end leads. A dead end holds the last outlet on the way, and a ring
// holds one of its outlets, which is the same for every end that leads into it that way around.
pub type Origin = office | dead_end(End) | ring(End)

pub spec fn are_right(joints: Wiring, origins: Map<End, Origin>) -> Bool {
  every end, origin in origins {
    is_origin(joints, end, origin) and if origin is :ring(outlet) { origins.get(outlet) == origin }
  }
}

pub spec fn is_origin(joints: Wiring, end: End, origin: Origin) -> Bool {
  (origin is :office) == has_path(joints, end)
    and (if origin is :dead_end(last) { feed(joints, last) is :nothing })
    and if origin is :ring(outlet) {
      is_on_ring(joints, outlet)
    } else {
      not is_on_ring(joints, end)
    }
}

// Finds the origin of each of `outlets`, and of the ends on their ways. No end is visited twice.
pub fn find_origins(joints: Wiring, outlets: [End]) -> Map<End, Origin> {
  claim every outlet in outlets { result.has(outlet) }
  claim are_right(joints, result)
  claim terminates

  var origins = Map<End, Origin>()
  for outlet in outlets {
    // This is why a walk can stop at the first end that an earlier one has settled.
    invariant are_right(joints, origins)

    if origins.has(outlet) { continue }
    (way, origin) = walk_back(joints, origins, outlet)
    spec known = origins
    for end in way {
      invariant every other: End {
        origins.get(other)
          == if way.has(other) and not _rest.has(other) { origin } else { known.get(other) }
      }

      origins[end] = origin
    }
  }

  origins
}

// Returns the ends passed on the way back from `start`, and the origin that they share.
fn walk_back(joints: Wiring, known: Map<End, Origin>, start: End) -> (Set<End>, Origin) {
  proved require are_right(joints, known)
  claim result.0.has(start)
  claim terminates
  claim every end in result.0 { is_origin(joints, end, result.1) }
  claim every end in result.0 { not known.has(end) or known.get(end) == result.1 }
  claim if result.1 is :ring(outlet) { result.0.has(outlet) or known.get(outlet) == result.1 }

  spec stops = could_visit(joints, start)
  var way = Set<End>(), outlet = start
  loop {
    decreases stops.size - way.size
    invariant stops.has(outlet) and every end in way { stops.has(end) }
    invariant outlet == start or way.has(start)
    invariant every end in way { not known.has(end) }
    invariant every end in way {
      if is_on_ring(joints, end) { is_on_ring(joints, outlet) }
    }

    invariant every end in way { has_path(joints, end) == has_path(joints, outlet) }
    invariant every end in way {
      feed(joints, end) is :splice_from(earlier) and (earlier == outlet or way.has(earlier))
    }

    invariant every end in way {
      feed(joints, end) is :splice_from(earlier) and leads_back(joints, earlier, outlet)
    }

    if way.has(outlet) {
      prove every splices: Splices { not reaches_office(joints, outlet, splices.count) } by {
        no_way_out(joints, way.keys(), outlet, splices.count)
      }

      return (way, :ring(outlet))
    }

    way.add(outlet)
    if known.get(outlet) is some(origin) { return (way, origin) }
    proof pigeonhole(way.keys(), end => end, stops)
    proof one_step(joints, outlet)
    proof ways.ring_goes_on(joints, outlet)
    match feed(joints, outlet) {
      :office => return (way, :office)
      :nothing => return (way, :dead_end(outlet))
      :splice_from(earlier) => {
        proof ways.first_step(joints, earlier, earlier)
        prove every end: End {
          if leads_back(joints, end, outlet) { leads_back(joints, end, earlier) }
        } by {
          ways.one_more(joints, end, outlet)
        }

        outlet = earlier
      }
    }
  }
}

proof fn one_step(joints: Wiring, outlet: End) {
  claim has_path(joints, outlet) == match feed(joints, outlet) {
    :office => true
    :splice_from(earlier) => has_path(joints, earlier)
    :nothing => false
  }
}

// The ends that a walk from `start` could ever come to.
spec fn could_visit(joints: Wiring, start: End) -> [End] {
  [start]
    + joints.targets.values().map(target => if target is :splice(end, _) { end } else { start })
}

// Ends that are only fed by each other never reach the office.
proof fn no_way_out(joints: Wiring, ends: [End], outlet: End, splices: Int) {
  require every end in ends {
    feed(joints, end) is :splice_from(earlier) and ends.has(earlier)
  }

  require ends.has(outlet)
  claim not reaches_office(joints, outlet, splices)

  if splices >= 0 and feed(joints, outlet) is :splice_from(earlier) {
    no_way_out(joints, ends, earlier, splices - 1)
  }
}

// A walk from an end that has a path doesn't come back to where it has been.
proof fn no_return(joints: Wiring, ends: [End]) {
  require is_walk(joints, ends), ends.size > 0, has_path(joints, ends[0])
  claim if feed(joints, ends[ends.size - 1]) is :splice_from(earlier) { not ends.has(earlier) }

  if feed(joints, ends[ends.size - 1]) is :splice_from(earlier) and ends.has(earlier) {
    prove every splices: Splices { not reaches_office(joints, ends[0], splices.count) } by {
      no_way_out(joints, ends, ends[0], splices.count)
    }
  }
}

// The first of these outlets is fed by the office, and each of the others by the one before it.
pub spec fn is_route(joints: Wiring, outlets: [End], last: End) -> Bool {
  outlets.size > 0
    and feed(joints, outlets[0]) is :office
    and outlets[outlets.size - 1] == last
    and every i in 1..outlets.size { feed(joints, outlets[i]) == :splice_from(outlets[i - 1]) }
}

// An end has at most one route, so a customer has just one loss.
pub proof fn one_route(joints: Wiring, a: [End], b: [End], last: End) {
  require is_route(joints, a, last), is_route(joints, b, last)
  claim a == b and has_path(joints, last)
  decreases a.size

  if a.size > 1 and b.size > 1 {
    one_route(joints, a[..a.size - 1], b[..b.size - 1], a[a.size - 2])
  }
}

// Lists the outlets that light leaves by on its way from the office to `last`, in that order.
pub fn route(joints: Wiring, last: End) -> List<End> {
  proved require has_path(joints, last)
  claim is_route(joints, result, last)
  claim every end: End { result.has(end) == leads_back(joints, last, end) }
  claim result.all_distinct(end => end)
  claim terminates

  var outlets: List<End> = [last]
  loop {
    decreases joints.targets.size + 1 - outlets.size

    // No end comes twice, which is why this finishes.
    invariant is_walk(joints, outlets) and outlets.size > 0 and outlets[0] == last
    invariant every end in outlets { leads_back(joints, last, end) }

    proof ways.one_more(joints, last, outlets[outlets.size - 1])

    // If the walk stops here, it has every end on the way back.
    proof ways.walk_is_closed(joints, outlets)
    proof ways.walk_is_short(joints, outlets)
    proof no_return(joints, outlets)
    match feed(joints, outlets[outlets.size - 1]) {
      :office => {
        prove every end: End {
          if leads_back(joints, last, end) { outlets.has(end) }
        } by {
          ways.stays_inside(joints, outlets, last, end)
        }

        return outlets.reversed()
      }
      :nothing => panic("a route is only asked for if its origin is the office")
      :splice_from(earlier) => outlets.push(earlier)
    }
  }
}
