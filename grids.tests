test "a grid has each count once for each outage" {
  needs = Grid { fewest: 2, most: 3, relies_on: ["a", "b"] }.needs()
  expect needs.map(need => "{need.count}{need.down.join("")}").join(" ")
    == "2 3 2a 3a 2b 3b 2ab 3ab"
}

test "a need is found in any order, whatever else is down" {
  grid = Grid { fewest: 2, most: each(2..5), relies_on: ["a", "b", "c"] }
  for at, need in grid.needs() {
    expect grid.position(need.count, need.down.reversed() + ["other"]) == at
  }
}
