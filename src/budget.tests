import ./helpers { network_of }
import ./survey { Survey }

// The budget of the plan's first customer, unless they have no path.
fn first_budget(text: Str) -> Budget? {
  found = Survey(network_of(text))
  Budget.of(steps_along(found.network, try found.route(found.network.customers[0].end)))
}

fn budget_over(first_length: Str, second_length: Str) -> Budget {
  first_budget("""
    cable F from CO to Oak length {first_length} fibers 1 per-tube 1 colors Std
    cable D from Home to Oak length {second_length} fibers 1 per-tube 1 colors Std attenuation 1dB/km
    splitter S at Oak outputs 2 loss 3.5dB
    splice F:1 to S:in at Oak
    splice D:1 to S:2 at Oak loss 0.05dB
    customer Ann on D:1 at Home
    """)
    else panic("Ann has a path")
}

test "a budget adds distance, splices and splitters, each with its own loss" {
  budget = budget_over("2km", "100m")
  expect budget.length == 2100 and budget.fiber_loss() == 0.9
  expect budget.splice_count == 2 and budget.splice_loss == 0.15
  expect budget.splitter_count == 1 and budget.splitter_loss == 3.5
  expect budget.total() == 4.55
}

test "a loss that equals the limit passes, and a millimeter more doesn't" {
  expect budget_over("2km", "100m").is_within(4.55)
  expect not budget_over("2km", "0.100001km").is_within(4.55)
}

test "lengths aren't rounded one by one" { expect budget_over("1m", "0.6m").fiber_loss() == 0.001 }

// Ann's budget at the end of a cable that runs past Oak and Elm.
fn budget_past_openings(lines: Str) -> Budget? {
  first_budget("""
    cable F from CO to Home length 1km fibers 2 per-tube 2 colors Std
    customer Ann on F:1 at Home
    {lines}
    """)
}

const openings = "opening F at Elm distance 0.666667km\nopening F at Oak distance 0.333333km"

test "openings that cut nothing on a path don't change its budget" {
  cuts = each("", "splice F:2 to F:far:2 at Oak\ncustomer Bo on F:2 at Elm")
  expect budget_past_openings("{openings}\n{cuts}") == budget_past_openings("")
}

test "light only crosses a cut by a splice, and each piece counts its own length" {
  expect budget_past_openings("{openings}\ncustomer Bo on F:1 at {each("Oak", "Elm")}") is none
  expect budget_past_openings("{openings}\nsplice F:1 to F:far:1 at Oak") is some(rejoined)
    and rejoined.length == 1000
    and rejoined.total() == 0.5
}

test "light that doubles back along a cable counts that distance again" {
  splices = "splice F:1 to F:2 at Elm\nsplice F:far:2 to F:far:3 at Oak"
  budget = first_budget("""
    cable F from CO to Home length 1km fibers 3 per-tube 3 colors Std
    customer Ann on F:3 at Home
    {openings}
    {splices}
    """)
  expect budget?.length == 1666.668
}
