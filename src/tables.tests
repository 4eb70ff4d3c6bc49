const stalls: List<(Waiting, Text)> = [(90_000_000, "R10"), (5_000_000, "R2"), (500_000, "R3")]

fn table_of(ranked: [(Waiting, Text)], top: Int) -> Text {
  ranked_table(
    "Stalls",
    [:left("Robot"), :right("Waiting")],
    ranked,
    top,
    row: ((waiting, robot)) => [robot, amount(waiting)],
    sum_up: entries => tally("robot", entries),
  )
}

test "the title counts every entry, and the last line those that aren't shown" {
  expect table_of(stalls, 2) == """

    Stalls: 3 robots, 1m35.500s of waiting
    Robot  Waiting
    R10      1m30s
    R2          5s
    Not shown: 1 robot, 0.500s of waiting

    """
}

test "a table whose entries all fit ends with the last of them" {
  expect table_of(stalls, each(3, 4)).ends_with("\nR3      0.500s\n")
}

test "a table with no entries is left out" { expect table_of([], 10) == "" }
