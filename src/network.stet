// The network that a plan describes.
import ./color_code { ColorCode }
import ./units { Attenuation, Count, Length, Loss }
import ./wiring { End, Fiber, Side, Wiring }

pub type PlaceId = index of Network.places
pub type CableId = index of Network.cables
pub type SplitterId = index of Network.splitters
pub type CustomerId = index of Network.customers

pub type PlaceKind = office | closure | premises
pub data Place { name: Text, kind: PlaceKind }

// Light may run either way in a cable. Its ends are in different places, so a place names an end.
pub data Cable {
  name: Text,
  from: PlaceId,
  to: PlaceId,
  length: Length,
  attenuation: Attenuation,
  code: ColorCode,
}

// `loss` is from the input to any one output.
pub data Splitter { name: Text, closure: PlaceId, output_count: Count, loss: Loss }

// `end` is the fiber end or the splitter output that serves the customer.
pub data Customer { name: Text, end: End, limit: Loss }

pub data Splice { left: End, right: End }

pub data Network {
  places: List<Place> = [],
  cables: List<Cable> = [],
  splitters: List<Splitter> = [],
  customers: List<Customer> = [],
  splices: List<Splice> = [],
  spares: Set<Fiber> = Set(),
  wiring: Wiring = Wiring.empty(),
}

pub fn Cable.place(self, side: Side) -> PlaceId {
  if side == :from { @from } else { @to }
}

pub fn Cable.side_at(self, place: PlaceId) -> Side? {
  if place == @from { :from } else if place == @to { :to } else { none }
}

// Lists the fibers of every cable, in order.
pub fn Network.fibers(self) -> List<Fiber> {
  claim every fiber: Fiber { result.has(fiber) == @has_fiber(fiber) }

  var fibers = List<Fiber>()
  for id: CableId, cable in @cables {
    for before in 0..cable.code.fiber_count {
      invariant every fiber: Fiber {
        fibers.has(fiber)
          == (@has_fiber(fiber)
            and (fiber.cable < id or fiber.cable == id and fiber.number <= before))
      }

      fibers.push(Fiber { cable: id, number: before + 1 })
    }
  }

  fibers
}

pub spec fn Network.has_fiber(self, fiber: Fiber) -> Bool {
  @cables.get(Int(fiber.cable)) is some(cable) and 1 <= fiber.number <= cable.code.fiber_count
}

pub fn Network.place_of(self, end: End) -> PlaceId {
  match end {
    :fiber(fiber, side) => @cables[fiber.cable].place(side)
    :input(splitter) | :output(splitter, _) => @splitters[splitter].closure
  }
}

pub fn Network.place_name(self, end: End) -> Str { @places[@place_of(end)].name }

// Names an end as a plan does, and adds a fiber's colors, as in "F1:14 (Orange/Orange)".
pub fn Network.label(self, end: End) -> Text {
  match end {
    :fiber(fiber, _) => {
      cable = @cables[fiber.cable]
      colors = cable.code.colors(fiber.number)
      "{cable.name}:{fiber.number} ({colors.tube}/{colors.fiber})"
    }
    :input(splitter) => "{@splitters[splitter].name}:in"
    :output(splitter, number) => "{@splitters[splitter].name}:{number}"
  }
}
