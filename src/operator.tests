import ./samples { dutch }

const winter: Clock = :fixed([3_600])

test "--clock says what a history of one line does, but its source is kept" {
  told = combine(Map.of_pairs([("b", winter)]), history.parse("a +01:00", dutch()))
  expect told.keys() == ["b", "a"]
  expect told["a"].history == told["b"].history
  expect told["a"].source is :history_file and told["b"].source is :clock_option
}

test "the first machine that both --clock and the history name is refused" {
  given: Map<Text, Clock> = Map.of_pairs([("c", winter), ("b", winter), ("a", winter)])
  expect combine(given, history.parse("a +01:00\nb +01:00", dutch())) fails NamedTwice {
    machine: "b",
  }
}
