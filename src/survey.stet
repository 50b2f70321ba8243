// What tracing finds out about a whole network: which ends reach the office, and who relies on
// them.
import ./network { Customer, CustomerId, Network }
import ./trace { Origin, has_path }
import ./ways { leads_back }
import ./wiring { End, Piece }

pub type Survey {
  pub readonly network: Network,
  pub readonly origins: Map<End, Origin>,
  // For each piece on a customer's way back, the first such customer, even if the way is broken.
  needed_by: Map<Piece, CustomerId>,
}
  claim @network.is_wired_as_listed() and @network.is_cut_as_wired()
  claim trace.are_right(@network.wiring, @origins)
  claim every end, _ in @network.wiring.targets { @origins.has(end) }
  claim are_needs(@network, @needed_by)

// This piece is on the customer's way back, which may be broken farther on.
pub spec fn needs(net: Network, customer: Customer, piece: Piece) -> Bool {
  leads_back(net.wiring, customer.end, :fiber(piece, :from))
    or leads_back(net.wiring, customer.end, :fiber(piece, :to))
}

pub spec fn is_needed(net: Network, piece: Piece) -> Bool {
  any customer in net.customers { needs(net, customer, piece) }
}

spec fn are_needs(net: Network, needed_by: Map<Piece, CustomerId>) -> Bool {
  (every piece, id in needed_by {
    net.customers.get(Int(id)) is some(customer) and needs(net, customer, piece)
  })
    and every piece: Piece {
      if is_needed(net, piece) { needed_by.has(piece) }
    }
}

pub fn Survey.new(take net: Network) -> Survey {
  proved require net.is_wired_as_listed(), net.is_cut_as_wired()

  // The other claims are about a survey's own network. This says that it's the one that was read.
  claim result.network == old net
  claim terminates

  var ends = net.wiring.targets.keys()
  for piece in net.pieces() {
    ends.extend([End.fiber(piece, :from), End.fiber(piece, :to)])
  }

  origins = trace.find_origins(net.wiring, ends)
  needed_by = find_needs(net)
  Survey { network: net, origins, needed_by }
}

fn find_needs(net: Network) -> Map<Piece, CustomerId> {
  proved require net.is_wired_as_listed()
  claim are_needs(net, result)
  claim terminates

  var needed_by = Map<Piece, CustomerId>(), seen = Set<End>()
  for id: CustomerId, customer in net.customers {
    invariant every end in seen { net.wiring.targets.has(end) }

    // This is why a walk can stop at the first end that has been seen.
    invariant ways.is_closed(net.wiring, seen.keys())
    invariant every done in 0..Int(id) { seen.has(net.customers[done].end) }
    invariant every end in seen {
      if end is :fiber(piece, _) { needed_by.has(piece) }
    }

    invariant every piece, user in needed_by {
      net.customers.get(Int(user)) is some(each) and needs(net, each, piece)
    }

    proof ways.first_step(net.wiring, customer.end, customer.end)
    var outlet = customer.end
    while seen.add(outlet) {
      decreases net.wiring.targets.size - seen.size
      invariant net.wiring.targets.has(outlet) and every end in seen { net.wiring.targets.has(end) }
      invariant leads_back(net.wiring, customer.end, outlet)
      invariant outlet == customer.end or seen.has(customer.end)
      invariant every end in seen {
        if trace.feed(net.wiring, end) is :splice_from(next) { next == outlet or seen.has(next) }
      }

      invariant every done in 0..Int(id) { seen.has(net.customers[done].end) }
      invariant every end in seen {
        if end is :fiber(piece, _) { needed_by.has(piece) }
      }

      invariant every piece, user in needed_by {
        net.customers.get(Int(user)) is some(each) and needs(net, each, piece)
      }

      proof pigeonhole(seen.keys(), end => end, net.wiring.targets.keys())
      if outlet is :fiber(piece, _) { _ = needed_by.get_or_insert(piece, id) }
      :splice_from(earlier) = trace.feed(net.wiring, outlet) else break
      proof ways.one_more(net.wiring, customer.end, outlet)
      outlet = earlier
    }
  }

  prove every customer in net.customers {
    every end: End {
      if leads_back(net.wiring, customer.end, end) { seen.has(end) }
    }
  } by {
    ways.stays_inside(net.wiring, seen.keys(), customer.end, end)
  }

  needed_by
}

pub fn Survey.origin(self, end: End) -> Origin {
  claim (result is :office) == has_path(@network.wiring, end)

  @origins.get(end) else panic("every piece's ends, and every assigned end, are traced")
}

// Lists the outlets from the office to `end`.
pub fn Survey.route(self, end: End) -> List<End>? {
  claim (result is not none) == has_path(@network.wiring, end)
  claim if result is some(outlets) { trace.is_route(@network.wiring, outlets, end) }
  claim if result is some(outlets) {
    outlets.all_distinct(each => each) and every other: End {
      outlets.has(other) == leads_back(@network.wiring, end, other)
    }
  }

  if @origin(end) is :office { trace.route(@network.wiring, end) } else { none }
}

pub type Status =
  | in_service
  | idle  // It reaches the office, but no customer.
  | stranded
  | dead  // It's what a cut normally leaves behind.
  | spare
  | spare_in_use(CustomerId)  // A technician would think that it's safe to cut.

pub spec fn Survey.is_connected(self, piece: Piece) -> Bool {
  has_path(@network.wiring, :fiber(piece, :from)) or has_path(@network.wiring, :fiber(piece, :to))
}

// This piece is less than its whole fiber, and has nothing on either end.
pub spec fn is_dead_unless_spare(net: Network, piece: Piece) -> Bool {
  net.cables.get(Int(piece.fiber.cable)) is some(cable)
    and (piece.from != 0 or piece.to != cable.length)
    and not net.wiring.targets.has(:fiber(piece, :from))
    and not net.wiring.targets.has(:fiber(piece, :to))
}

proof fn dead_piece_is_not_needed(net: Network, piece: Piece) {
  require net.is_wired_as_listed()
  claim if is_dead_unless_spare(net, piece) { not is_needed(net, piece) }

  prove every customer in net.customers {
    if is_dead_unless_spare(net, piece) { not needs(net, customer, piece) }
  } by {
    ways.stays_wired(net.wiring, customer.end, :fiber(piece, :from))

    // A way back that came to either end would make that end an assigned one.
    ways.stays_wired(net.wiring, customer.end, :fiber(piece, :to))
  }
}

pub fn Survey.status(self, piece: Piece) -> Status {
  claim (result is :stranded | :dead)
    == (not @network.spares.has(piece.fiber) and not @is_connected(piece))
  claim (result is :dead)
    == (not @network.spares.has(piece.fiber) and is_dead_unless_spare(@network, piece))
  claim (result is :spare | :spare_in_use(_)) == @network.spares.has(piece.fiber)

  // A piece that a customer depends on is never called idle, dead or just spare.
  claim (result is :in_service | :spare_in_use(_))
    == (is_needed(@network, piece) and result is not :stranded)

  proof dead_piece_is_not_needed(@network, piece)
  customer = @needed_by.get(piece)
  if @network.spares.has(piece.fiber) {
    return if customer is some(id) { :spare_in_use(id) } else { :spare }
  }

  is_lit = @origin(:fiber(piece, :from)) is :office or @origin(:fiber(piece, :to)) is :office
  if is_lit {
    return if customer is none { :idle } else { :in_service }
  }

  targets = @network.wiring.targets
  is_assigned = targets.has(:fiber(piece, :from)) or targets.has(:fiber(piece, :to))
  if is_assigned or @network.is_whole(piece) { :stranded } else { :dead }
}
