// What the claims in loops.stet mean, and their lemmas. Nothing here is built.
part of loops

spec fn is_source(joints: Wiring, outlet: End) -> Bool {
  outlet is :output(_, _) or trace.feed(joints, outlet) is :office
}

// The way back from this end comes to the office or to a splitter's output, lit or not.
spec fn has_source(joints: Wiring, outlet: End) -> Bool {
  any source: End {
    leads_back(joints, outlet, source) and is_source(joints, source)
  }
}

spec fn enters_output(joints: Wiring, last: End) -> Bool {
  joints.targets.get(last) is some(:splice(:output(_, _), _)) and has_source(joints, last)
}

spec fn enters_office(joints: Wiring, last: End) -> Bool {
  last is :fiber(_, _) and joints.targets.get(last) is some(:office) and has_source(joints, last)
}

pub spec fn has_loop(joints: Wiring) -> Bool {
  any end: End {
    is_on_ring(joints, end) or enters_output(joints, end) or enters_office(joints, end)
  }
}

// Light from a source could come the other way, and enter at this outlet.
spec fn faces_source(joints: Wiring, outlet: End) -> Bool {
  match joints.targets.get(outlet) {
    some(:office) => outlet is :fiber(_, _)
    some(:splice(other, _)) => has_source(joints, other)
    some(:customer(_)) | none => false
  }
}

proof fn source_step(joints: Wiring, outlet: End) {
  claim has_source(joints, outlet)
    == (is_source(joints, outlet)
      or trace.feed(joints, outlet) is :splice_from(earlier) and has_source(joints, earlier))
}
