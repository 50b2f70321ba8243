// The problems in a network, and the report that lists them apart from its spare and idle fibers.
import ./customers
import ./fiber_table
import ./loops { Loop }
import ./network { Customer }
import ./page { Cell, Page }
import ./survey { Survey }
import ./trace
import ./units { Decibels }
import ./wiring { End, Fiber }

type FibersByStatus {
  in_service: List<Fiber> = [],
  idle: List<Fiber> = [],
  stranded: List<Fiber> = [],
  spare: List<Fiber> = [],
  spare_in_use: List<Fiber> = [],
}

fn sort_fibers(found: Survey) -> FibersByStatus {
  claim every fiber: Fiber {
    result.stranded.has(fiber)
      == (found.network.has_fiber(fiber)
        and not found.network.spares.has(fiber)
        and not found.is_connected(fiber))
  }

  claim every fiber: Fiber {
    result.spare_in_use.has(fiber)
      == (found.network.has_fiber(fiber)
        and found.network.spares.has(fiber)
        and survey.is_needed(found.network, fiber))
  }

  fibers = found.network.fibers()
  var sorted = FibersByStatus {}
  for done, fiber in fibers {
    invariant every other: Fiber {
      sorted.stranded.has(other)
        == (fibers[..done].has(other)
          and not found.network.spares.has(other)
          and not found.is_connected(other))
    }

    invariant every other: Fiber {
      sorted.spare_in_use.has(other)
        == (fibers[..done].has(other)
          and found.network.spares.has(other)
          and survey.is_needed(found.network, other))
    }

    match found.status(fiber) {
      :in_service => sorted.in_service.push(fiber)
      :idle => sorted.idle.push(fiber)
      :stranded => sorted.stranded.push(fiber)
      :spare => sorted.spare.push(fiber)
      :spare_in_use(_) => sorted.spare_in_use.push(fiber)
    }
  }

  sorted
}

pub type Findings {
  fibers: FibersByStatus,
  loops: List<Loop>,
  cut_off: List<Customer>,
  over_limit: List<(Customer, Decibels)>,
}

spec fn Findings.is_empty(self) -> Bool {
  @cut_off.is_empty()
    and @over_limit.is_empty()
    and @loops.is_empty()
    and @fibers.spare_in_use.is_empty()
    and @fibers.stranded.is_empty()
}

pub fn Findings.new(found: Survey) -> Findings {
  claim every customer: Customer {
    result.cut_off.has(customer)
      == (found.network.customers.has(customer)
        and not trace.has_path(found.network.wiring, customer.end))
  }

  claim every customer: Customer {
    (any entry in result.over_limit { entry.0 == customer })
      == (found.network.customers.has(customer)
        and customers.is_over_limit(found.network, customer))
  }

  // A plan is never called sound if a customer has no service, a fiber is stranded or a spare is
  // in use.
  claim if result.is_empty() {
    every customer in found.network.customers {
      trace.has_path(found.network.wiring, customer.end)
        and not customers.is_over_limit(found.network, customer)
    }
  }

  claim if result.is_empty() {
    every fiber: Fiber {
      if found.network.has_fiber(fiber) {
        if found.network.spares.has(fiber) {
          not survey.is_needed(found.network, fiber)
        } else {
          found.is_connected(fiber)
        }
      }
    }
  }

  claim result.loops.is_empty() == not loops.has_loop(found.network.wiring)
  claim terminates

  var cut_off = List<Customer>(), over_limit = List<(Customer, Decibels)>()
  for customer in found.network.customers {
    match customers.budget_of(found, customer) {
      none => cut_off.push(customer)
      some(sums) => if not sums.is_within(customer.limit) {
        over_limit.push((customer, sums.total()))
      }
    }
  }

  Findings { fibers: sort_fibers(found), loops: loops.find(found), cut_off, over_limit }
}

// Counts the problems of each kind, as in "2 stranded fibers, 1 splicing loop".
pub fn Findings.problems(self) -> Text? {
  claim (result is none) == @is_empty()

  counts: List<(Int, Str, Str)> = [
    (@cut_off.size, "customer without a path", "customers without a path"),
    (@over_limit.size, "customer over the limit", "customers over the limit"),
    (@loops.size, "splicing loop", "splicing loops"),
    (@fibers.spare_in_use.size, "spare in use", "spares in use"),
    (@fibers.stranded.size, "stranded fiber", "stranded fibers"),
  ]
  phrases =
    counts.filter(kind => kind.0 > 0).map(((count, one, many)) => count.with_noun(one, many))
  if phrases.is_empty() { none } else { phrases.join(", ") }
}

pub fn add(edit out: Page, found: Survey, findings: Findings) {
  claim terminates

  out.title("Problems")
  out.paragraph(findings.problems() else "None")
  add_customer_problems(edit out, found, findings)
  for index, each in findings.loops {
    out.paragraph("Splicing loop {index + 1}: {each.kind.description}")
    for line in each.lines(found.network) { out.line("  {line}") }
  }

  fibers = findings.fibers
  fiber_table.add(
    edit out,
    found.network,
    "Declared spare, but a customer depends on them",
    fibers.spare_in_use,
    "Customer",
    fiber => {
      :spare_in_use(id) = found.status(fiber) else panic("it was sorted by its status")
      found.network.customers[id].name
    },
  )
  add_fibers(edit out, found, "Stranded: not spare, and no path to the office", fibers.stranded)

  out.title("Fibers")
  spare_count = fibers.spare.size + fibers.spare_in_use.size
  out.paragraph(
    "{fibers.in_service.size} in service, {fibers.idle.size} idle, {spare_count} spare, {fibers.stranded.size} stranded"
  )
  add_fibers(edit out, found, "Idle: a path to the office, but no customer", fibers.idle)
  add_fibers(edit out, found, "Declared spares", fibers.spare)
}

fn add_customer_problems(edit out: Page, found: Survey, findings: Findings) {
  breaks = findings.cut_off.map(customer => cut_off_row(found, customer))
  out.table("No path to the office", ["Customer", "Going back toward the office"], breaks)
  excesses = findings.over_limit.map(((customer, total)) => over_limit_row(customer, total))
  out.table("Over the loss limit", ["Customer", "Total (dB)", "Limit (dB)"], excesses)
}

fn cut_off_row(found: Survey, customer: Customer) -> List<Cell> {
  [:text(customer.name), :text(customers.explain_break(found, customer))]
}

fn over_limit_row(customer: Customer, total: Decibels) -> List<Cell> {
  [:text(customer.name), :number("{total}"), :number("{customer.limit}")]
}

// The last column says how far each fiber's splices lead both ways, which shows where to look.
fn add_fibers(edit out: Page, found: Survey, heading: Str, fibers: [Fiber]) {
  fiber_table.add(edit out, found.network, heading, fibers, "Runs between", fiber => {
    "{far_point(found, :fiber(fiber, :to))} and {far_point(found, :fiber(fiber, :from))}"
  })
}

// Names where the way back from `outlet` ends.
fn far_point(found: Survey, outlet: End) -> Text {
  match found.origin(outlet) {
    :office => "the office"
    :ring(_) => "a loop"
    :dead_end(last) => found.network.place_name(trace.inlet(last) else last)
  }
}
