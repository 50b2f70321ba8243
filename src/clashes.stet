// Words the error for an end that's assigned twice.
import ./network { Network }
import ./selection
import ./statement { Mistake }
import ./wiring { Assignment, Clash, End }

pub fn explain(net: Network, assignments: [Assignment], clash: Clash) -> Mistake {
  first = assignments[clash.first]
  second = assignments[clash.second]
  place = net.places[net.place_of(first.end)]
  message = """
    {label(net, first.end)} is assigned twice at {place.name.written}:
      {first.location}: {purpose(net, first)}
      {second.location}: {purpose(net, second)}
    """
  Mistake { location: second.location, message }
}

fn purpose(net: Network, assignment: Assignment) -> Text {
  match assignment.target {
    :office => "connected in the office"
    :splice(other, _) => "spliced to {label(net, other)}"
    :customer(id) => "serves customer {net.customers[id].name.written}"
  }
}

// Names an end as a plan does. Both ends of a cut are in one closure, so this says which is meant.
fn label(net: Network, end: End) -> Text {
  is_far = end is :fiber(_, :from) and net.opening_of(end) is not none
  part = "{net.part_name(end).written}{if is_far { selection.far_suffix } else { "" }}"
  "{part}:{net.label_in_part(end, color => Text(color))}"
}
