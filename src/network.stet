// The network that a plan describes.
import ./color_code { ColorCode }
import ./units { Attenuation, Count, Length, Loss }

pub type PlaceId = index of Network.places
pub type CableId = index of Network.cables
pub type SplitterId = index of Network.splitters

pub type PlaceKind = office | closure | premises
pub data Place { name: Text, kind: PlaceKind }

// Light may run either way in a cable. Its ends are in different places, so a place names an end.
pub data Cable {
  name: Text,
  from: PlaceId,
  to: PlaceId,
  length: Length,
  attenuation: Attenuation,
  code: ColorCode,
}

// `loss` is from the input to any one output.
pub data Splitter { name: Text, closure: PlaceId, output_count: Count, loss: Loss }

pub data Network {
  places: List<Place> = [],
  cables: List<Cable> = [],
  splitters: List<Splitter> = [],
}
