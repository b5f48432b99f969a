// Designs broken down by subsystem.

import spares { Chance, Design, Limits, Line, Model, System }

const basic = Model { name: "basic", chance: 0.9, cost: 10, weight: 4 }
const sturdy = Model { name: "sturdy", chance: 0.95, cost: 25, weight: 3 }

fn part(
  name: Str,
  cost: Int,
  weight: Int,
  chance: Chance,
  max_copies: Int = 1,
  needed: Int = 1,
  min_copies: Int? = none,
) -> System {
  model = Model { name: "only", chance, cost, weight }
  System.component(name, [model], max_copies, needed, min_copies)
}

fn pump(max_copies: Int) -> System { System.component("pump", [basic, sturdy], max_copies) }

fn best(system: System, limits: Limits = Limits {}) -> Design {
  spares.best(system, limits) else panic("a design fits")
}

fn totals(design: Design) -> Text { "{design.cost} {design.weight} {design.reliability}" }

fn summary(line: Line) -> Text { "{line.cost} {line.weight} {line.reliability}" }

fn lines(design: Design) -> List<Text> { design.breakdown().map(summary) }

fn cooling_loop() -> System {
  System.all_of([pump(3), part("fan", 5, 1, 0.8, max_copies: 5, needed: 2)])
}

test "the best cooling loop" {
  design = best(cooling_loop(), Limits { cost: 50, weight: 12 })
  expect totals(design) == "40 12 0.963072"

  found = design.breakdown()
  expect found.map(line => "{line}")
    == ["cost 20, weight 8, reliability 0.99", "cost 20, weight 4, reliability 0.9728"]
  expect found.map(line => line.reliability.reaches(0.99)) == [true, false]
  expect found[0].reliability.compare(found[1].reliability) == 1
  expect found[1].reliability.compare(design.reliability) == 1
  expect found[1].reliability.to_fixed(2) == "0.97"
}

test "the cheapest cooling loop" {
  design = spares.cheapest(cooling_loop(), 0.99) else panic("it's in reach")
  expect totals(design) == "55 17 0.99228672"
  expect lines(design) == ["30 12 0.999", "25 5 0.99328"]
}

test "a backup that's left out still has its line" {
  diesel = part("diesel", 99, 40, 0.9, min_copies: 0)
  design = best(System.any_of([diesel, pump(3), part("tank", 10, 4, 0.5)]), Limits { cost: 55 })
  expect totals(design) == "55 15 0.99975"
  expect lines(design) == ["0 0 0", "45 11 0.9995", "10 4 0.5"]
}

test "deeper groups get no lines of their own" {
  vote = System.at_least(2, [
    System.all_of([part("a", 10, 1, 0.9, max_copies: 2), part("b", 11, 2, 0.8, max_copies: 2)]),
    System.any_of([part("c", 12, 3, 0.7), part("d", 13, 4, 0.6)]),
    part("e", 30, 5, 0.95),
  ])

  design = best(vote, Limits { cost: 87 })
  expect totals(design) == "87 17 0.972512" and design.copies("b") == 2
  expect lines(design) == ["32 5 0.864", "25 7 0.88", "30 5 0.95"]
}

test "one component has one line, however many copies it has" {
  found = spares.trade_offs(pump(2))
  expect found.map(totals) == ["10 4 0.9", "20 8 0.99", "25 3 0.95", "35 7 0.995", "50 6 0.9975"]
  for design in found {
    expect lines(design) == [totals(design)]
    expect "{design.breakdown()[0]}" == "{design}".lines()[0]
  }
}

test "a pump set that shares its supply, and its controller" {
  supply = System.shared("supply", part("supply", 30, 5, 0.9, max_copies: 2))
  pump_set = System.any_of([
    System.all_of([part("left", 10, 1, 0.9, max_copies: 2), supply]),
    System.all_of([part("right", 10, 1, 0.8, max_copies: 2), supply]),
  ])

  design = best(System.all_of([part("controller", 15, 2, 0.99), pump_set]), Limits { cost: 95 })
  expect totals(design) == "95 14 0.960498"
  expect lines(design) == ["15 2 0.99", "80 12 0.9702"]
}

fn supply() -> System { System.shared("supply", part("supply", 30, 5, 0.9)) }

// The search puts the two that use the supply in a group of their own, ahead of the others.
test "a supply for several subsystems is charged to the first, and counts in each one's chance" {
  members = [
    part("tank", 7, 3, 0.5),
    System.all_of([part("left", 10, 1, 0.9), supply()]),
    part("bucket", 2, 1, 0.25),
    System.all_of([part("right", 10, 1, 0.8), supply()]),
  ]

  design = best(System.at_least(each(1, 2, 4), members))
  expect design.cost == 59 and design.weight == 11
  expect lines(design) == ["7 3 0.5", "40 6 0.81", "2 1 0.25", "10 1 0.72"]
}

test "the first user pays, even if the rest of it is left out or the supply has its own line" {
  left = System.all_of([part("left", 10, 1, 0.9, min_copies: 0), supply()])
  expect lines(best(System.any_of([left, supply()]))) == ["30 5 0", "0 0 0.9"]
  expect lines(best(System.any_of([supply(), left]))) == ["30 5 0.9", "0 0 0"]
}

test "a thing that's inside two shared things is charged once" {
  a = System.shared("A", System.all_of([part("a", 1, 1, 0.5), supply()]))
  b = System.shared("B", System.any_of([part("b", 2, 2, 0.5), supply()]))
  expect lines(best(System.any_of([a, b, System.all_of([a, b])])))
    == ["31 6 0.45", "2 2 0.95", "0 0 0.45"]
}

test "marking the whole system as shared doesn't change its lines, but a group around it does" {
  limits = Limits { cost: 50, weight: 12 }
  marked = System.shared("outer", System.shared("inner", cooling_loop()))
  expect lines(best(marked, limits)) == ["20 8 0.99", "20 4 0.9728"]
  expect lines(best(System.all_of([each(marked, cooling_loop())]), limits)) == ["40 12 0.963072"]
}

test "too few copies are still paid for, and never work" {
  fan = part("fan", 5, 1, 0.8, max_copies: 5, needed: 3, min_copies: 1)
  expect lines(best(System.any_of([fan, pump(1)]), Limits { cost: 15 })) == ["5 1 0", "10 4 0.9"]
}

test "a line may have the largest cost and weight" {
  most = Int.max_value()
  system = System.all_of([part("gold", most, 0, 0.5), part("lead", 0, most, 0.5)])
  expect lines(best(system)) == ["{most} 0 0.5", "0 {most} 0.5"]
}

test "a breakdown only looks at the copies that were bought" {
  design = spares.cheapest(System.all_of([pump(Int.max_value()), supply()]), 0.899)
    else panic("it's in reach")
  expect lines(design) == ["30 12 0.999", "30 5 0.9"]
}
