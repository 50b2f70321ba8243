// What tracing finds out about a whole network: which ends reach the office, and who relies on
// them.
import ./network { CustomerId, Network }
import ./trace { Origin, has_path }
import ./wiring { End, Fiber }

pub type Survey {
  pub readonly network: Network,
  pub readonly origins: Map<End, Origin>,
  // For each fiber on a customer's way back, the first such customer, even if the way is broken.
  needed_by: Map<Fiber, CustomerId>,
}
  claim @network.is_wired_as_listed()
  claim trace.are_right(@network.wiring, @origins)

pub fn Survey.new(take net: Network) -> Survey {
  proved require net.is_wired_as_listed()
  claim terminates

  var ends = net.wiring.targets.keys()
  for fiber in net.fibers() {
    ends.extend([End.fiber(fiber, :from), End.fiber(fiber, :to)])
  }

  origins = trace.find_origins(net.wiring, ends)
  needed_by = find_needs(net)
  Survey { network: net, origins, needed_by }
}

fn find_needs(net: Network) -> Map<Fiber, CustomerId> {
  proved require net.is_wired_as_listed()
  claim terminates

  var needed_by = Map<Fiber, CustomerId>(), seen = Set<End>()
  for id: CustomerId, customer in net.customers {
    invariant every end in seen { net.wiring.targets.has(end) }

    var outlet = customer.end
    while seen.add(outlet) {
      decreases net.wiring.targets.size - seen.size
      invariant net.wiring.targets.has(outlet) and every end in seen { net.wiring.targets.has(end) }

      proof pigeonhole(seen.keys(), end => end, net.wiring.targets.keys())
      if outlet is :fiber(fiber, _) { _ = needed_by.get_or_insert(fiber, id) }
      :splice_from(earlier) = trace.feed(net.wiring, outlet) else break
      outlet = earlier
    }
  }

  needed_by
}

pub fn Survey.origin(self, end: End) -> Origin {
  claim (result is :office) == has_path(@network.wiring, end)

  @origins.get(end) else panic("every fiber's ends, and every assigned end, are traced")
}

// Lists the outlets from the office to `end`.
pub fn Survey.route(self, end: End) -> List<End>? {
  claim (result is not none) == has_path(@network.wiring, end)
  claim if result is some(outlets) { trace.is_route(@network.wiring, outlets, end) }

  if @origin(end) is :office { trace.route(@network.wiring, end) } else { none }
}

pub type Status =
  | in_service
  | idle  // It reaches the office, but no customer.
  | stranded
  | spare
  | spare_in_use(CustomerId)  // A technician would think that it's safe to cut.

pub spec fn Survey.is_connected(self, fiber: Fiber) -> Bool {
  has_path(@network.wiring, :fiber(fiber, :from)) or has_path(@network.wiring, :fiber(fiber, :to))
}

pub fn Survey.status(self, fiber: Fiber) -> Status {
  claim (result is :stranded) == (not @network.spares.has(fiber) and not @is_connected(fiber))
  claim (result is :spare | :spare_in_use(_)) == @network.spares.has(fiber)

  customer = @needed_by.get(fiber)
  if @network.spares.has(fiber) {
    return if customer is some(id) { :spare_in_use(id) } else { :spare }
  }

  is_lit = @origin(:fiber(fiber, :from)) is :office or @origin(:fiber(fiber, :to)) is :office
  if not is_lit { :stranded } else if customer is none { :idle } else { :in_service }
}
