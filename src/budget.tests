import ./helpers { network_of }
import ./survey { Survey }

fn budget_over(first_length: Str, second_length: Str) -> Budget {
  found = Survey(network_of("""
    cable F from CO to Oak length {first_length} fibers 1 per-tube 1 colors Std
    cable D from Home to Oak length {second_length} fibers 1 per-tube 1 colors Std attenuation 1dB/km
    splitter S at Oak outputs 2 loss 3.5dB
    splice F:1 to S:in at Oak
    splice D:1 to S:2 at Oak loss 0.05dB
    customer Ann on D:1 at Home
    """))
  route = found.route(found.network.customers[0].end) else panic("Ann has a path")
  Budget.of(steps_along(found.network, route))
}

test "a budget adds distance, splices and splitters, each with its own loss" {
  budget = budget_over("2km", "100m")
  expect budget.length == 2100 and budget.fiber_loss() == 0.9
  expect budget.splice_count == 2 and budget.splice_loss == 0.15
  expect budget.splitter_count == 1 and budget.splitter_loss == 3.5
  expect budget.total() == 4.55
}

test "a loss that equals the limit passes, and a millimeter more doesn't" {
  expect budget_over("2km", "100m").is_within(4.55)
  expect not budget_over("2km", "100.001m").is_within(4.55)
}

test "lengths aren't rounded one by one" { expect budget_over("1m", "0.6m").fiber_loss() == 0.001 }
