import ./helpers { network_of }

fn selected(items: Str) -> List<Int> {
  net = network_of("cable F from CO to Oak length 2km fibers 10 per-tube 4 colors Std")
  fibers(net.cables[0], items)
}

test "fibers are selected by number, range, tube or colors, in the order written" {
  expect selected("9,2-4") == [9, 2, 3, 4]
  expect selected("Orange") == [5, 6, 7, 8]
  expect selected("green,Orange/green") == [9, 10, 7]
}

test "a fiber that the cable doesn't have is refused" {
  item = each("", "0", "11", "9-11", "4-2", "1-", "1-2-3", "Brown", "Blue/Slate", "Blue/1", "in")
  expect selected("1,{item}") fails Invalid {
    message: "cable `F` has no `{item}`: its fibers are 1-10, 4 to a tube",
  }
}
