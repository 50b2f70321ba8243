// The reports on customers: their paths from the office, and their loss budgets.
import ./budget { Budget, Step }
import ./fiber_table { end_cells, end_titles }
import ./network { Customer, Network }
import ./page { Cell, Page }
import ./survey { Survey }
import ./trace
import ./units
import ./wiring { End }

pub spec fn is_over_limit(net: Network, customer: Customer) -> Bool {
  any route: List<End> {
    trace.is_route(net.wiring, route, customer.end)
      and budget.route_billionths(net, route) > customer.limit.units * 1_000_000
  }
}

pub fn budget_of(found: Survey, customer: Customer) -> Budget? {
  claim (result is not none) == trace.has_path(found.network.wiring, customer.end)

  // The verdict is that of the route's exact loss, and the total is that loss rounded up.
  claim every route: List<End> {
    if trace.is_route(found.network.wiring, route, customer.end) {
      spec exact = budget.route_billionths(found.network, route)
      result is some(sums)
        and sums.is_within(customer.limit) == (exact <= customer.limit.units * 1_000_000)
        and 0 <= sums.total().units * 1_000_000 - exact < 1_000_000
        and sums.length.units == budget.route_millimeters(route)
    }
  }

  claim (result is some(sums) and not sums.is_within(customer.limit))
    == is_over_limit(found.network, customer)

  route = found.route(customer.end)
  prove every other: List<End> {
    if trace.is_route(found.network.wiring, other, customer.end) {
      route is some(same) and other == same
    }
  } by {
    trace.one_route(found.network.wiring, other, other, customer.end)
    if route is some(same) {
      trace.one_route(found.network.wiring, other, same, customer.end)
    }
  }

  Budget.of(budget.steps_along(found.network, try route))
}

// Says where the way back to the office stops, for a customer who has no path.
pub fn explain_break(found: Survey, customer: Customer) -> Text {
  net = found.network
  match found.origin(customer.end) {
    :office => panic("only a customer without a path has a break")
    :ring(end) => "it leads into a loop through {net.label(end)} at {net.place_name(end)}"
    :dead_end(outlet) => {
      entry = trace.inlet(outlet)
        else return "it leads into a splitter's input, {net.label(outlet)} at {net.place_name(outlet)}"
      if net.wiring.targets.get(entry) is some(:customer(other)) {
        return "it leads to customer {net.customers[other].name.printed()} at {net.place_name(entry)}"
      }

      "{net.label(entry)} isn't spliced at {net.place_name(entry)}"
    }
  }
}

pub fn add_budgets(edit out: Page, found: Survey) {
  claim terminates

  out.title("Loss budgets")
  rows = found.network.customers.map(customer => budget_row(found, customer))
  if rows.is_empty() { out.paragraph("No customers") }
  titles = [
    "Customer", "Length", "Fiber", "Splices", "Splitters", "Total", "Limit", "Margin", "Result",
  ]
  out.table("Losses are in dB, with counts in parentheses", titles, rows)
}

fn budget_row(found: Survey, customer: Customer) -> List<Cell> {
  claim result.first() == Cell.text(customer.name.printed())
    and result.last() is some(:text(verdict))
    and if not trace.has_path(found.network.wiring, customer.end) {
      verdict == "NO PATH"
    } else if is_over_limit(found.network, customer) {
      verdict == "OVER"
    } else {
      verdict == "ok"
    }

  // The Total column shows the total that's proved above.
  claim if budget_of(found, customer) returns answer {
    if answer is some(sums) { result.get(5) == Cell.number("{sums.total()}") }
  }

  name = Cell.text(customer.name.printed())
  limit = Cell.number("{customer.limit}")
  unknown = Cell.number("-")
  sums = budget_of(found, customer) else return [
    name,
    unknown,
    unknown,
    unknown,
    unknown,
    unknown,
    limit,
    unknown,
    :text("NO PATH"),
  ]
  [
    name,
    :number(units.length_text(sums.length)),
    :number("{sums.fiber_loss()}"),
    :number("({sums.splice_count}) {sums.splice_loss}"),
    :number("({sums.splitter_count}) {sums.splitter_loss}"),
    :number("{sums.total()}"),
    limit,
    :number("{customer.limit - sums.total()}"),
    :text(if sums.is_within(customer.limit) { "ok" } else { "OVER" }),
  ]
}

// Adds the path of every customer, or only of the one named `only`.
pub fn add_paths(edit out: Page, found: Survey, only: Str?) {
  claim terminates

  net = found.network
  out.title("Paths from the office")
  if net.customers.is_empty() { out.paragraph("No customers") }
  var titles: List<Str> = ["Step"]
  titles.extend(end_titles)
  titles.extend(["Where", "Loss so far (dB)"])
  for customer in net.customers {
    if only is some(name) and name != customer.name.written { continue }
    heading = "{customer.name.printed()}, at {net.place_name(customer.end)}"
    route = found.route(customer.end) else {
      out.paragraph("{heading}\n  No path: {explain_break(found, customer)}")
      continue
    }

    var rows = List<List<Cell>>(), so_far = Budget {}
    for step in budget.steps_along(net, route) {
      so_far.add(step)
      rows.push(step_cells(net, step) + [Cell.number("{so_far.total()}")])
    }

    out.table(heading, titles, rows)
  }
}

fn step_cells(net: Network, step: Step) -> List<Cell> {
  match step {
    :fiber(outlet, length, _) => {
      entry = trace.inlet(outlet) else panic("a fiber has two ends")
      span = "{net.place_name(entry)} to {net.place_name(outlet)}, {units.length_text(length)}"
      [Cell.text("fiber")]
        + end_cells(net, outlet, net.part_name(outlet).printed())
        + [Cell.text(span)]
    }
    :splice(entry, _) => [
      :text("splice"),
      :text(""),
      :number(""),
      :text(""),
      :text(""),
      :text(net.place_name(entry)),
    ]
    :splitter(outlet, _) => [Cell.text("splitter")]
      + end_cells(net, outlet, net.part_name(outlet).printed())
      + [Cell.text(net.place_name(outlet))]
  }
}
