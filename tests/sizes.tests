// Systems that are far wider or deeper than the slow model can check, but have plain answers.

import spares { Chance, Limits, Model, System }
import ./helpers { component, summary }

fn pair(name: Str, chance: Chance) -> System { component(name, chance, weight: 1, max_copies: 2) }

test "three spares find the three weak links among 2,000 components" {
  var members = List<System>()
  for at in 0..2000 {
    members.push(pair("link {at}", if at % 700 == 5 { 0.9 } else { 0.9999 }))
  }

  design = spares.best(System.all_of(members), Limits { cost: 2003 }) else panic("a design fits")
  expect ["link 5", "link 705", "link 1405"].all(name => design.copies(name) == 2)
  expect design.parts().size == 2003
  expect design.breakdown().map(line => "{line.cost} {line.reliability}")
    == List<Text>.filled_by(2000, at => if at % 700 == 5 { "2 0.99" } else { "1 0.9999" })
}

// This group is too wide for a rough search to keep its trail.
test "the cheapest of 1,200 components has a spare for each of the three weak links" {
  chain = System.all_of(List.filled_by(1200, at => {
    pair("link {at}", if at % 400 == 5 { 0.9 } else { 0.9999 })
  }))

  design = spares.cheapest(chain, 0.85) else panic("it's in reach")
  expect summary(design) == "1203 1203 0.860831072527066452"
  expect ["link 5", "link 405", "link 805"].all(name => design.copies(name) == 2)
  expect spares.cheapest(chain, 0.85, Limits { weight: 1202 }) is none
}

test "a spare finds the weak link under 300 levels of groups" {
  var system = pair("deepest", 0.5)
  for level in 1..300 {
    system = System.all_of([system, pair("level {level}", 0.999)])
  }

  design = spares.best(system, Limits { weight: 301 }) else panic("a design fits")
  expect design.copies("deepest") == 2
  expect design.breakdown().map(line => Int(line.cost)) == [300, 1]
}

test "a spare finds the supply that 1,000 components share" {
  supply = System.shared("supply", pair("supply", 0.9))
  var members = List<System>()
  for at in 0..1000 {
    members.push(System.all_of([pair("link {at}", 0.9999), supply]))
  }

  design = spares.best(System.all_of(members), Limits { cost: 1002 }) else panic("a design fits")
  expect design.copies("supply") == 2 and design.parts().size == 1002
  expect design.breakdown().map(line => "{line.cost} {line.reliability}")
    == List<Text>.filled_by(1000, at => if at == 0 { "3 0.989901" } else { "1 0.989901" })
}

test "a spare finds the supply that's shared through 300 levels of groups" {
  supply = System.shared("supply", pair("supply", 0.5))
  var system = pair("deepest", 0.999)
  for level in 1..300 {
    system = System.all_of([system, pair("level {level}", 0.999), supply])
  }

  design = spares.best(system, Limits { weight: 302 }) else panic("a design fits")
  expect design.copies("supply") == 2
  expect design.breakdown().map(line => Int(line.cost)) == [301, 1, 0]
}

// Counting all 256 outages at once would leave millions of designs undominated.
test "eight supplies that each serve their own stages are searched one at a time" {
  var stages = List<System>()
  for round in 0..3 {
    for at in 0..8 {
      supply = System.shared("supply {at}", pair("supply {at}", 0.9))
      main = System.all_of([pair("main {round}.{at}", 0.9), supply])
      stages.push(System.any_of([main, pair("backup {round}.{at}", 0.8)]))
    }
  }

  expect spares.trade_offs(System.all_of(stages)).map(design => Int(design.cost))
    == List.filled_by(57, at => 56 + at)
}

test "a generous number of copies is held down by the limits" {
  pump = component("pump", max_copies: 1000)
  expect spares.best(pump, Limits { cost: 5 }).map(design => "{design.reliability}") == "0.99999"
  expect spares.cheapest(pump, 0.9999)?.cost == 4
}
