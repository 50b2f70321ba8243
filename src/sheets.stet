// The splice sheet of each closure, which tells a technician what to join and what to leave.
part sheet_terms

import ./appearance
import ./fiber_table { Entry, end_cells, end_titles, shows_end }
import ./network { CableId, Customer, Network, PlaceId, Splice, SplitterId }
import ./page { Cell, Page }
import ./survey { Survey }
import ./trace { has_path }
import ./units
import ./ways
import ./wiring { End, Fiber, Side }

// What's in one place, in the plan's order.
type Contents {
  cables: List<(CableId, Side)> = [],
  splitters: List<SplitterId> = [],
  splices: List<Splice> = [],
  customers: List<Customer> = [],
}

fn cables_by_place(net: Network) -> SideTable<PlaceId, List<(CableId, Side)>> {
  claim result.items.size == net.places.size
  claim every place, cables in result.items { are_cables_at(net, place, cables) }

  var ends = SideTable<PlaceId, List<(CableId, Side)>>.filled(net.places, [])
  for id: CableId, cable in net.cables {
    invariant every place, cables in ends.items {
      every other: CableId {
        every side: Side {
          cables.has((other, side))
            == (Int(other) < id
              and net.cables.get(Int(other)) is some(each)
              and Int(each.place(side)) == place)
        }
      }
    }

    ends[cable.from].push((id, :from))
    ends[cable.to].push((id, :to))
  }

  ends
}

fn contents_by_place(net: Network) -> SideTable<PlaceId, Contents> {
  claim result.items.size == net.places.size
  claim every place, here in result.items {
    here.splices == net.splices.filter(splice => is_at(net, splice.left, place))
      and here.customers == net.customers.filter(customer => is_at(net, customer.end, place))
  }

  claim every place, here in result.items { are_cables_at(net, place, here.cables) }

  var contents = SideTable<PlaceId, Contents>.filled_by(
    cables_by_place(net).items,
    cables => Contents { cables },
  )
  for id: SplitterId, splitter in net.splitters { contents[splitter.closure].splitters.push(id) }
  for splice in net.splices { contents[net.place_of(splice.left)].splices.push(splice) }
  for customer in net.customers {
    contents[net.place_of(customer.end)].customers.push(customer)
  }

  contents
}

// The customers whose light leaves by one end.
type Traffic { first: network.CustomerId, count: Int }

fn find_traffic(found: Survey) -> Map<End, Traffic> {
  claim is_traffic(found.network, result)

  var traffic = Map<End, Traffic>()
  for id: network.CustomerId, customer in found.network.customers {
    invariant names_users(found.network, traffic)
    invariant every end: End {
      count_at(traffic, end)
        == found.network.customers[..Int(id)].count(each => uses(found.network, each, end))
    }

    route = found.route(customer.end) else continue
    spec before = traffic
    for done, end in route {
      invariant names_users(found.network, traffic)
      invariant every other: End {
        count_at(traffic, other)
          == count_at(before, other) + if route[..done].has(other) { 1 } else { 0 }
      }

      traffic.get_or_insert(end, Traffic { first: id, count: 0 }).count += 1
    }
  }

  traffic
}

// Adds the sheet of every closure, or only of the one named `only`.
pub fn add(edit out: Page, found: Survey, only: Str?) {
  claim terminates

  net = found.network
  contents = contents_by_place(net)
  traffic = find_traffic(found)
  for id: PlaceId, place in net.places {
    if place.kind != :closure or (only is some(name) and name != place.name) { continue }
    out.title("Splice sheet: {place.name}")
    add_equipment(edit out, net, contents[id])
    add_joints(edit out, found, contents[id], traffic)
    add_loose_fibers(edit out, net, contents[id])
  }
}

fn add_equipment(edit out: Page, net: Network, contents: Contents) {
  cables = contents.cables.map(((id, side)) => cable_row(net, id, side))
  out.table("Cables", ["Cable", "Goes to", "Length", "Fibers", "Per tube"], cables)
  splitters = contents.splitters.map(id => splitter_row(net, id))
  out.table("Splitters", ["Splitter", "Split", "Loss (dB)", "Free outputs"], splitters)
}

fn cable_row(net: Network, id: CableId, side: Side) -> List<Cell> {
  cable = net.cables[id]
  far_place = if side == :from { cable.to } else { cable.from }
  [
    :text(cable.name),
    :text(net.places[far_place].name),
    :number(units.length_text(cable.length)),
    :number("{cable.code.fiber_count}"),
    :number("{cable.code.per_tube}"),
  ]
}

fn splitter_row(net: Network, id: SplitterId) -> List<Cell> {
  splitter = net.splitters[id]
  var free = 0
  for number in 1..=splitter.output_count {
    if not net.wiring.targets.has(:output(id, number)) { free += 1 }
  }

  [
    :text(splitter.name),
    :text("1x{splitter.output_count}"),
    :number("{splitter.loss}"),
    :number("{free}"),
  ]
}

fn add_joints(edit out: Page, found: Survey, contents: Contents, traffic: Map<End, Traffic>) {
  proved require is_traffic(found.network, traffic)
  proved require every splice in contents.splices { found.network.splices.has(splice) }

  // The tables have a row for each splice and customer, and each end has its own cable's colors.
  claim before Page.table(_, heading, _, rows) {
    if heading == "Splices" {
      rows.size == contents.splices.size
        and every i, splice in contents.splices { shows_splice(found.network, splice, rows[i]) }
    } else {
      rows.size == contents.customers.size and every i, customer in contents.customers {
        shows_customer(found.network, customer, rows[i])
      }
    }
  }

  net = found.network
  splices = contents.splices.map(splice => splice_row(found, splice, traffic))
  if splices.is_empty() { out.paragraph("No splices") }
  out.table("Splices", end_titles + [""] + end_titles + ["Carries"], splices)
  customers = contents.customers.map(customer => customer_row(net, customer))
  out.table("Customers connected here", end_titles + ["Customer"], customers)
}

fn splice_row(found: Survey, splice: Splice, traffic: Map<End, Traffic>) -> List<Cell> {
  proved require is_traffic(found.network, traffic), found.network.splices.has(splice)
  claim shows_splice(found.network, splice, result)

  end_cells(found.network, splice.left)
    + [Cell.text("<->")]
    + end_cells(found.network, splice.right)
    + [Cell.text(carries(found, splice, traffic))]
}

fn customer_row(net: Network, customer: Customer) -> List<Cell> {
  claim shows_customer(net, customer, result)

  end_cells(net, customer.end) + [Cell.text(customer.name)]
}

// Says whose service would be cut if the splice were opened.
fn carries(found: Survey, splice: Splice, traffic: Map<End, Traffic>) -> Text {
  proved require is_traffic(found.network, traffic), found.network.splices.has(splice)
  claim says_load(found.network, splice, result)

  // Whatever the customers are named, a splice that one of them relies on never reads as unused.
  claim if result == "(dark)" or result == "(no customer)" {
    every customer in found.network.customers { not relies_on(found.network, customer, splice) }
  }

  proof users_are_on_one_side(found.network, splice)
  if (traffic.get(splice.left) else traffic.get(splice.right)) is some(users) {
    if users.count > 1 { return "{users.count} customers" }
    name = found.network.customers[users.first].name
    return if looks_like_a_note(name) { "1 customer: {name}" } else { name }
  }

  is_lit = found.origin(splice.left) is :office or found.origin(splice.right) is :office
  if is_lit { "(no customer)" } else { "(dark)" }
}

// Alone in the Carries column, this name could be taken for "(dark)" or for a count.
fn looks_like_a_note(name: Str) -> Bool {
  claim if name == "(dark)" or name == "(no customer)" { result }

  shown = appearance.of(name)
  shown.starts_with("(") or shown.lower_ascii().ends_with(" customers")
}

fn add_loose_fibers(edit out: Page, net: Network, contents: Contents) {
  loose = loose_fibers(net, contents.cables)
  fiber_table.add(edit out, net, "Leave unspliced", "Spare", loose, fiber => {
    note = if net.spares.has(fiber) { "yes" } else { "no" }
    Entry { fiber, name: net.cables[fiber.cable].name, note }
  })
}

fn loose_fibers(net: Network, cables: [(CableId, Side)]) -> List<Fiber> {
  claim every place: Int {
    if are_cables_at(net, place, cables) {
      every fiber: Fiber { result.has(fiber) == is_loose(net, fiber, place) }
    }
  }

  var loose = List<Fiber>()
  for done, (cable, side) in cables {
    invariant every fiber: Fiber {
      loose.has(fiber)
        == (net.has_fiber(fiber) and any free: Side {
          cables[..done].has((fiber.cable, free))
            and not net.wiring.targets.has(:fiber(net.whole(fiber), free))
        })
    }

    spec earlier = loose
    for before in 0..net.cables[cable].code.fiber_count {
      invariant every other: Fiber {
        loose.has(other)
          == (earlier.has(other)
            or other.cable == cable
              and 1 <= other.number <= before
              and not net.wiring.targets.has(:fiber(net.whole(other), side)))
      }

      fiber = Fiber { cable, number: before + 1 }
      if not net.wiring.targets.has(:fiber(net.whole(fiber), side)) { loose.push(fiber) }
    }
  }

  loose
}
