test "the demo prints the figures that the README shows" {
  expect report(2).last_items(3).join("\n") == """
    Visited 80 of 288 plots, starting with those in brackets.
    About 143 orchids, with a standard error of 39.
    The meadow really has 123.
    """
}
