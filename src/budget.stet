// A customer's loss budget: the losses along the path, added up and compared with the limit.
import ./network { Network }
import ./trace
import ./units { Attenuation, Decibels, Length, Loss, Meters }
import ./wiring { End }

// Something that light passes. A fiber or a splitter holds its outlet, and a splice the end after
// it.
pub type Step = fiber(End, Length, Attenuation) | splice(End, Loss) | splitter(End, Loss)

// The loss in the fiber or the splitter that light leaves by `outlet`.
spec fn part_billionths(net: Network, outlet: End) -> Int {
  match outlet {
    :fiber(piece, _) => {
      cable = net.cables.get(Int(piece.fiber.cable)) else return 0
      (piece.to.units - piece.from.units) * cable.attenuation.units
    }
    :output(id, _) | :input(id) => {
      splitter = net.splitters.get(Int(id)) else return 0
      splitter.loss.units * 1_000_000
    }
  }
}

// The loss in the splice that light enters after it leaves `outlet`.
spec fn splice_billionths(net: Network, outlet: End) -> Int {
  if net.wiring.targets.get(outlet) is some(:splice(_, loss)) { loss.units * 1_000_000 } else { 0 }
}

// The exact loss of a route: each of its fibers and splitters, and the splices between them.
pub spec fn route_billionths(net: Network, route: [End]) -> Int {
  if route.size == 0 { return 0 }
  route.sum(outlet => part_billionths(net, outlet))
    + route[..route.size - 1].sum(outlet => splice_billionths(net, outlet))
}

// The distance that light travels on a route, in millimeters.
pub spec fn route_millimeters(route: [End]) -> Int {
  route.sum(outlet => if outlet is :fiber(piece, _) {
    piece.to.units - piece.from.units
  } else {
    0
  })
}

// Lists what light passes on a route from the office.
pub fn steps_along(net: Network, route: [End]) -> List<Step> {
  proved require route.size > 0 and trace.is_route(net.wiring, route, route[route.size - 1])

  // There's a step for each fiber or splitter, in order, and one for the splice between each two.
  claim result.size == 2 * route.size - 1
  claim every i, outlet in route { is_step_through(net, outlet, result[2 * i]) }
  claim every i in 1..route.size { is_splice_after(net, route[i - 1], result[2 * i - 1]) }
  claim result.sum(step => exact_billionths(step)) == route_billionths(net, route)
  claim result.sum(step => millimeters(step)) == route_millimeters(route)

  var steps = List<Step>()
  for done, outlet in route {
    invariant steps.size == max(2 * done - 1, 0)
    invariant every i in 0..done { is_step_through(net, route[i], steps[2 * i]) }
    invariant every i in 1..done { is_splice_after(net, route[i - 1], steps[2 * i - 1]) }
    invariant steps.sum(step => exact_billionths(step)) == route_billionths(net, route[..done])
    invariant steps.sum(step => millimeters(step)) == route_millimeters(route[..done])

    entry = trace.inlet(outlet) else panic("a route doesn't leave by a splitter's input")
    if net.wiring.targets.get(entry) is some(:splice(_, loss)) { steps.push(:splice(entry, loss)) }
    steps.push(match outlet {
      :fiber(piece, _) =>
        :fiber(outlet, Length(piece.to - piece.from), net.cables[piece.fiber.cable].attenuation)
      :output(id, _) | :input(id) => :splitter(outlet, net.splitters[id].loss)
    })
  }

  steps
}

spec fn is_step_through(net: Network, outlet: End, step: Step) -> Bool {
  match step {
    :fiber(end, length, attenuation) => end == outlet
      and outlet is :fiber(piece, _)
      and net.cables.get(Int(piece.fiber.cable)) is some(cable)
      and length.units == piece.to.units - piece.from.units
      and attenuation == cable.attenuation
    :splitter(end, loss) => end == outlet
      and outlet is :output(id, _)
      and net.splitters.get(Int(id)) is some(splitter)
      and loss == splitter.loss
    :splice(_, _) => false
  }
}

spec fn is_splice_after(net: Network, outlet: End, step: Step) -> Bool {
  step is :splice(entry, loss) and net.wiring.targets.get(outlet) == :splice(entry, loss)
}

// Millimeters times thousandths of a dB per km are billionths of a dB, so those are exact.
const billionths_per_unit = 1_000_000

spec fn exact_billionths(step: Step) -> Int {
  match step {
    :fiber(_, length, attenuation) => length.units * attenuation.units
    :splice(_, loss) | :splitter(_, loss) => loss.units * 1_000_000
  }
}

spec fn millimeters(step: Step) -> Int {
  if step is :fiber(_, length, _) { length.units } else { 0 }
}

pub data Budget {
  length: Meters = 0,
  fiber_billionths: i128 = 0,
  splice_count: Int = 0,
  splice_loss: Decibels = 0,
  splitter_count: Int = 0,
  splitter_loss: Decibels = 0,
}

pub fn Budget.add(edit self, step: Step) {
  match step {
    :fiber(_, length, attenuation) => {
      @length += length
      @fiber_billionths += length.units * attenuation.units
    }
    :splice(_, loss) => {
      @splice_count += 1
      @splice_loss += loss
    }
    :splitter(_, loss) => {
      @splitter_count += 1
      @splitter_loss += loss
    }
  }
}

pub fn Budget.of(steps: [Step]) -> Budget {
  claim result.billionths() == steps.sum(step => exact_billionths(step))
  claim result.length.units == steps.sum(step => millimeters(step))
  claim result.fiber_billionths >= 0

  var budget = Budget {}
  for step in steps { budget.add(step) }

  budget
}

pub spec fn Budget.billionths(self) -> Int {
  @fiber_billionths + (@splice_loss.units + @splitter_loss.units) * 1_000_000
}

// This is the only rounding. It's upward, and once for the whole path.
pub fn Budget.fiber_loss(self) -> Decibels {
  Decibels.units(Int((@fiber_billionths + billionths_per_unit - 1) / billionths_per_unit))
}

pub fn Budget.total(self) -> Decibels { @fiber_loss() + @splice_loss + @splitter_loss }

pub fn Budget.is_within(self, limit: Loss) -> Bool { @total() <= limit }

// Rounding never passes a customer who is over the limit, nor fails one who isn't.
pub proof fn verdict_is_exact(steps: [Step], limit: Loss) {
  claim Budget.of(steps).is_within(limit)
    == (steps.sum(step => exact_billionths(step)) <= limit.units * 1_000_000)
}

// The total that's shown is never too low, and is less than 0.001 dB too high.
pub proof fn total_is_rounded_up(steps: [Step]) {
  claim 0
    <= Budget.of(steps).total().units * 1_000_000 - steps.sum(step => exact_billionths(step))
    < 1_000_000
}
