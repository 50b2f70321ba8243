// Finds splicing loops: rings, and light that's led back to where light comes from.
part loop_terms

import ./network { Network }
import ./survey { Survey }
import ./trace
import ./ways { is_on_ring, is_walk, leads_back }
import ./wiring { End, Wiring }

pub table Kind   | description: Str {
  ring           | "A closed ring, which light can't enter"
  back_to_office | "Light would return to the office"
  into_output    | "Light would enter a splitter by an output"
}

// `outlets` are in the order that light would pass them.
pub data Loop { kind: Kind, outlets: List<End> }

pub fn find(found: Survey) -> List<Loop> {
  claim result.is_empty() == not has_loop(found.network.wiring)
  claim terminates

  net = found.network

  // A loop can be met from either direction, so this has the ends that lead into a reported one.
  var loops = List<Loop>(), reversed = Set<End>()
  for end, origin in found.origins {
    invariant if loops.is_empty() { reversed.is_empty() } else { has_loop(net.wiring) }
    invariant if loops.is_empty() {
      every done, its_origin in found.origins {
        _rest.has(done)
          or (its_origin != :ring(done)
            and not enters_output(net.wiring, done)
            and if enters_office(net.wiring, done) {
              any other: End { enters_output(net.wiring, other) }
            })
      }
    }

    if reversed.has(end) { continue }
    next = if origin == :ring(end) {
      ring_from(net, end)
    } else {
      collision(net, end) else continue
    }

    for outlet in next.outlets {
      if net.wiring.targets.get(outlet) is some(:splice(other, _)) { reversed.add(other) }
      reversed.add(trace.inlet(outlet) else panic("light leaves by it"))
    }

    loops.push(next)
  }

  prove every end: End {
    if is_on_ring(net.wiring, end) { not loops.is_empty() }
  } by {
    if trace.feed(net.wiring, end) is :splice_from(earlier) {
      ways.ring_goes_on(net.wiring, end)
      prove found.origins.get(earlier) is some(:ring(on)) and found.origins.get(on) == :ring(on)
    }
  }

  loops
}

fn ring_from(net: Network, start: End) -> Loop {
  proved require is_on_ring(net.wiring, start)
  claim terminates

  var outlets = List<End>(), outlet = start
  loop {
    decreases net.wiring.targets.size + 1 - outlets.size
    invariant is_walk(net.wiring, outlets) and not outlets.has(start)
    invariant outlet == (outlets.last() else start)
    invariant trace.feed(net.wiring, outlet) is :splice_from(next)
      and leads_back(net.wiring, next, start)

    proof ways.walk_is_short(net.wiring, outlets)
    :splice_from(earlier) = trace.feed(net.wiring, outlet) else panic("a ring has no end")
    proof ways.first_step(net.wiring, earlier, start)
    prove not outlets.has(earlier) by {
      if outlets.has(earlier) { ways.stays_inside(net.wiring, outlets, earlier, start) }
    }

    outlets.push(earlier)
    if earlier == start { return Loop { kind: :ring, outlets: outlets.reversed() } }
    outlet = earlier
  }
}

// Returns a loop if `last` is joined to a source of light, meaning the office or a splitter's
// output, and its fibers also begin at one. It counts even if the splitter is still dark.
fn collision(net: Network, last: End) -> Loop? {
  claim if result is not none {
    enters_output(net.wiring, last) or enters_office(net.wiring, last)
  }

  claim if enters_output(net.wiring, last) { result is not none }
  claim if enters_office(net.wiring, last) and result is none {
    any other: End { enters_output(net.wiring, other) }
  }

  claim terminates

  kind: Kind = match try net.wiring.targets.get(last) {
    :office => :back_to_office
    :splice(:output(_, _), _) => :into_output
    :splice(:fiber(_, _) | :input(_), _) | :customer(_) => return none
  }

  // A chain of fibers that has one end can't close on itself, so this comes to its other end.
  var outlets: List<End> = [last], outlet = last
  while outlet is not :output(_, _) {
    decreases net.wiring.targets.size + 1 - outlets.size
    invariant is_walk(net.wiring, outlets) and outlets.size > 0
    invariant outlets[0] == last and outlets[outlets.size - 1] == outlet
    invariant every i in 0..outlets.size - 1 { outlets[i] is not :output(_, _) }
    invariant has_source(net.wiring, last) == has_source(net.wiring, outlet)
    invariant if enters_office(net.wiring, last) { faces_source(net.wiring, outlet) }

    proof source_step(net.wiring, outlet)
    proof if trace.inlet(outlet) is some(entry) { source_step(net.wiring, entry) }
    proof ways.walk_is_short(net.wiring, outlets)
    match trace.feed(net.wiring, outlet) {
      :office => break
      :nothing => return none
      :splice_from(earlier) => outlet = earlier
    }

    outlets.push(outlet)
  }

  proof source_step(net.wiring, outlet)

  // A run between the office and an output is described from the office's side.
  if kind == :back_to_office and outlet is :output(_, _) { return none }
  Loop { kind, outlets: outlets.reversed() }
}

// Lists what light would pass, in order, with a line for each fiber or splitter.
pub fn Loop.lines(self, net: Network) -> List<Text> {
  var lines = @outlets.map(outlet => leg(net, outlet))
  last = @outlets[@outlets.size - 1]
  if net.wiring.targets.get(last) is some(:splice(next, _)) {
    lines.push("then spliced to {net.label(next)} at {net.place_name(next)}")
  }

  lines
}

fn leg(net: Network, outlet: End) -> Text {
  entry = trace.inlet(outlet) else panic("light leaves by it")
  if outlet is :output(_, _) {
    return "splitter output {net.label(outlet)} at {net.place_name(outlet)}"
  }

  "{net.label(outlet)} from {net.place_name(entry)} to {net.place_name(outlet)}"
}
