// Terms and lemmas for claims about the way back from an end. Nothing here is built.
import ./trace { Splices, feed, has_path }
import ./wiring { End, Wiring }

spec fn comes_from(joints: Wiring, outlet: End, source: End, splices: Int) -> Bool {
  if splices <= 0 { return splices == 0 and outlet == source }
  feed(joints, outlet) is :splice_from(earlier) and comes_from(joints, earlier, source, splices - 1)
}

// `source` is `outlet` itself, or comes somewhere on its way back.
pub spec fn leads_back(joints: Wiring, outlet: End, source: End) -> Bool {
  any splices: Splices { comes_from(joints, outlet, source, splices.count) }
}

// The way back from this end comes round to it again.
pub spec fn is_on_ring(joints: Wiring, end: End) -> Bool {
  feed(joints, end) is :splice_from(earlier) and leads_back(joints, earlier, end)
}

pub proof fn first_step(joints: Wiring, outlet: End, source: End) {
  claim leads_back(joints, outlet, source)
    == (outlet == source
      or feed(joints, outlet) is :splice_from(earlier) and leads_back(joints, earlier, source))
}

proof fn joined(joints: Wiring, a: End, b: End, c: End) {
  require leads_back(joints, a, b), leads_back(joints, b, c)
  claim leads_back(joints, a, c)

  prove every splices: Splices {
    if comes_from(joints, a, b, splices.count) { leads_back(joints, a, c) }
  } by {
    joined_after(joints, a, b, c, splices.count)
  }
}

pub proof fn one_more(joints: Wiring, start: End, outlet: End) {
  require leads_back(joints, start, outlet)
  claim if feed(joints, outlet) is :splice_from(earlier) { leads_back(joints, start, earlier) }

  if feed(joints, outlet) is :splice_from(earlier) {
    first_step(joints, earlier, earlier)
    joined(joints, start, outlet, earlier)
  }
}

proof fn joined_after(joints: Wiring, a: End, b: End, c: End, splices: Int) {
  require comes_from(joints, a, b, splices), leads_back(joints, b, c)
  claim leads_back(joints, a, c)

  if splices > 0 and feed(joints, a) is :splice_from(earlier) {
    joined_after(joints, earlier, b, c, splices - 1)
  }
}

pub proof fn ring_goes_on(joints: Wiring, end: End) {
  claim if is_on_ring(joints, end) {
    feed(joints, end) is :splice_from(earlier) and is_on_ring(joints, earlier)
  }

  if is_on_ring(joints, end)
      and feed(joints, end) is :splice_from(earlier)
      and feed(joints, earlier) is :splice_from(next) {
    one_more(joints, next, end)
  }
}

// Each of these ends is fed by the next, and none comes twice.
pub spec fn is_walk(joints: Wiring, ends: [End]) -> Bool {
  (every i in 1..ends.size { feed(joints, ends[i - 1]) == :splice_from(ends[i]) })
    and every j in 0..ends.size {
      every i in 0..j { ends[i] != ends[j] }
    }
}

// This is why a walk finishes if it never comes to an end twice.
pub proof fn walk_is_short(joints: Wiring, ends: [End]) {
  require is_walk(joints, ends)
  claim ends.size <= joints.targets.size + 1

  if ends.size > 0 {
    prove every i in 1..ends.size { joints.targets.has(ends[i]) }
    pigeonhole(ends[1..], end => end, joints.targets.keys())
  }
}

// No way back from these ends leaves them, unless it stops.
pub spec fn is_closed(joints: Wiring, ends: [End]) -> Bool {
  every end in ends {
    if feed(joints, end) is :splice_from(earlier) { ends.has(earlier) }
  }
}

pub proof fn stays_inside(joints: Wiring, ends: [End], outlet: End, source: End) {
  require is_closed(joints, ends), ends.has(outlet)
  claim if leads_back(joints, outlet, source) { ends.has(source) }

  prove every splices: Splices {
    if comes_from(joints, outlet, source, splices.count) { ends.has(source) }
  } by {
    stays_inside_for(joints, ends, outlet, source, splices.count)
  }
}

proof fn stays_inside_for(joints: Wiring, ends: [End], outlet: End, source: End, splices: Int) {
  require is_closed(joints, ends), ends.has(outlet), comes_from(joints, outlet, source, splices)
  claim ends.has(source)

  if splices > 0 and feed(joints, outlet) is :splice_from(earlier) {
    stays_inside_for(joints, ends, earlier, source, splices - 1)
  }
}

// A walk whose last end is fed by none, or by one of its own, has the whole way back.
pub proof fn walk_is_closed(joints: Wiring, ends: [End]) {
  require is_walk(joints, ends), ends.size > 0
  claim if not (feed(joints, ends[ends.size - 1]) is :splice_from(earlier)
      and not ends.has(earlier)) {
    is_closed(joints, ends)
  }
}

// No light from the office comes toward this end from what it's joined to.
pub spec fn faces_dark(joints: Wiring, end: End) -> Bool {
  match joints.targets.get(end) {
    some(:office) => false
    some(:splice(other, _)) => not has_path(joints, other)
    some(:customer(_)) | none => true
  }
}

// Light only goes one way along a customer's route.
pub proof fn one_way(joints: Wiring, last: End, source: End) {
  require has_path(joints, last), faces_dark(joints, last), leads_back(joints, last, source)
  claim has_path(joints, source) and faces_dark(joints, source)

  prove every splices: Splices {
    if comes_from(joints, last, source, splices.count) {
      has_path(joints, source) and faces_dark(joints, source)
    }
  } by {
    one_way_for(joints, last, source, splices.count)
  }
}

proof fn one_way_for(joints: Wiring, last: End, source: End, splices: Int) {
  require has_path(joints, last),
    faces_dark(joints, last),
    comes_from(joints, last, source, splices)
  claim has_path(joints, source) and faces_dark(joints, source)

  if splices > 0 and feed(joints, last) is :splice_from(earlier) {
    one_way_for(joints, earlier, source, splices - 1)
  }
}

// Every end on the way back from an assigned one is assigned too.
pub proof fn stays_wired(joints: Wiring, outlet: End, source: End) {
  require joints.targets.has(outlet)
  claim if leads_back(joints, outlet, source) { joints.targets.has(source) }

  stays_inside(joints, joints.targets.keys(), outlet, source)
}
