// The cables and splitters that a plan has declared, and the ends that its words select on them.
import ./cuts
import ./names { Names }
import ./network { CableId, Network, PlaceId, SplitterId, Stub }
import ./selection
import ./statement { Invalid, Location, Statement }
import ./units { Length }
import ./wiring { End, Fiber }

// Cables and splitters share their names, since a splice can name either.
pub type Part = cable(CableId) | splitter(SplitterId)

type Opening { distance: Length, location: Location }

pub type Parts {
  names: Names<Part>,
  // A plan names an opening by its closure, but a piece ends at a distance, which is how
  // `Cable.openings` has them. A cable can have too many to search, so `open` fills both.
  openings: Map<(CableId, PlaceId), Opening>,
}

pub fn Parts.new() -> Parts { Parts { names: Names("cable or splitter"), openings: Map() } }

pub fn Parts.declare(edit self, line: Statement, part: Part) { @names.declare(line, part) }

pub fn Parts.find(self, name: Str) -> Part { @names.find(name) }

// Adds the opening that `line` declares, unless the cable has one in that closure or at that
// distance.
pub fn Parts.open(
  edit self,
  edit net: Network,
  id: CableId,
  closure: PlaceId,
  distance: Length,
  line: Statement,
) {
  opened = "cable `{line.subject()}` is already opened"
  if @openings.get((id, closure)) is some(earlier) {
    fail Invalid { message: "{opened} in `{line.required("at")}`, at {earlier.location}" }
  }

  if net.cables[id].openings.get(distance) is some(other) {
    fail Invalid { message: "{opened} at that distance, at {@openings[(id, other)].location}" }
  }

  @openings[(id, closure)] = Opening { distance, location: line.location }
  net.cables[id].openings[distance] = closure
}

// What a word such as D1:far:1-4 says.
type Reference { name: Str, is_far: Bool, items: Str }

// A part can itself be named D1:far, so the word alone doesn't say whether it means a far end.
fn Parts.reference(self, word: Str) -> Reference {
  (name, items) = selection.split(word)
  if name.strip_suffix(selection.far_suffix) is some(shorter)
      and not @names.has(name)
      and @names.has(shorter) {
    return Reference { name: shorter, is_far: true, items }
  }

  Reference { name, is_far: false, items }
}

// Returns the whole fibers that a word in a `spare` line selects.
pub fn Parts.spare_fibers(self, net: Network, word: Str) -> List<Fiber> {
  Reference { name, is_far, items } = @reference(word)
  :cable(cable) = @find(name) else fail Invalid { message: "only fibers can be spare" }
  if is_far {
    fail Invalid { message: "a spare is a whole fiber, so it can't be `far`" }
  }

  selection.fibers(net.cables[cable], items).map(number => Fiber { cable, number: u32(number) })
}

// Returns the ends in `place` that a word such as F1:1-12, D1:far:3 or S1:in selects.
pub fn Parts.ends(self, net: Network, word: Str, place: PlaceId) -> List<End> {
  Reference { name, is_far, items } = @reference(word)
  place_name = net.places[place].name.written
  match @find(name) {
    :cable(id) => {
      cable = net.cables[id]
      stub = @stub(net, id, place, is_far) else fail Invalid {
        message: if is_far {
          "cable `{name}` has no opening at `{place_name}`, so it has no `far` ends there"
        } else {
          "cable `{name}` doesn't end at `{place_name}`"
        },
      }

      selection.fibers(cable, items).map(number => cuts.end_in(cable, stub, number))
    }
    :splitter(id) => {
      splitter = net.splitters[id]
      if is_far {
        fail Invalid { message: "splitter `{name}` has no `far` ends" }
      }

      if splitter.closure != place {
        fail Invalid { message: "splitter `{name}` isn't at `{place_name}`" }
      }

      if items == "in" { return [:input(id)] }
      selection.outputs(splitter, items).map(number => End.output(id, number))
    }
  }
}

fn Parts.stub(self, net: Network, id: CableId, place: PlaceId, is_far: Bool) -> Stub? {
  if @openings.get((id, place)) is some(opening) {
    return Stub { cable: id, distance: opening.distance, side: if is_far { :from } else { :to } }
  }

  if is_far { return none }
  cable = net.cables[id]
  side = try cable.side_at(place)
  Stub { cable: id, distance: cable.distance(side), side }
}
