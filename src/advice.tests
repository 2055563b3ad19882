fn forecast(grouping: Grouping, combinations: Size, waste: Percent) -> Forecast {
  Forecast { grouping, combinations, blocks: 1, room: Room { slots: 100, rows: 100 - waste } }
}

fn recommended(forecasts: [Forecast]) -> Grouping? { recommend(forecasts, 25)?.grouping }

test "every mix of grains is offered" {
  definition = Definition.parse(["a:number", "b:date"], ["a:1,5", "b:day,week,year"], 99, 1, 25)
  expect offered_groupings(definition) == [[0, 0], [0, 1], [0, 2], [1, 0], [1, 1], [1, 2]]
}

test "a finer grouping is preferred to one that wastes less, or has more combinations" {
  expect recommended([forecast([2], 9, 0), forecast([1], 8, 25), forecast([0], 20, 26)]) == [1]
}

test "a tie goes to more combinations, and then to the first" {
  expect recommended([forecast([0, 1], 4, 0), forecast([1, 0], 5, 20)]) == [1, 0]
  expect recommended([forecast([0, 1], 5, 20), forecast([1, 0], 5, 0)]) == [0, 1]
}

expect recommended([forecast([0], 1, 26)]) is none
