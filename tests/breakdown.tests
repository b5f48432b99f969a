// Designs broken down by subsystem.

import spares { Chance, Design, Limits, Line, Model, System }
import ./helpers { component, summary }

const basic = Model { name: "basic", chance: 0.9, cost: 10, weight: 4 }
const sturdy = Model { name: "sturdy", chance: 0.95, cost: 25, weight: 3 }

fn pump(max_copies: Int) -> System { System.component("pump", [basic, sturdy], max_copies) }

fn best(system: System, limits: Limits = Limits {}) -> Design {
  spares.best(system, limits) else panic("a design fits")
}

fn lines(design: Design) -> List<Text> {
  design.breakdown().map(line => "{line.cost} {line.weight} {line.reliability}")
}

fn cooling_loop() -> System {
  System.all_of([pump(3), component("fan", 0.8, 5, 1, max_copies: 5, needed: 2)])
}

test "the best cooling loop" {
  design = best(cooling_loop(), Limits { cost: 50, weight: 12 })
  expect summary(design) == "40 12 0.963072"

  found = design.breakdown()
  expect found.map(line => "{line}")
    == ["cost 20, weight 8, reliability 0.99", "cost 20, weight 4, reliability 0.9728"]
  expect found.map(line => line.reliability.reaches(0.99)) == [true, false]
  expect found[0].reliability.compare(found[1].reliability) == 1
  expect found[1].reliability.compare(design.reliability) == 1
  expect found[1].reliability.to_fixed(2) == "0.97"
}

test "the cheapest cooling loop" {
  design = spares.cheapest(cooling_loop(), 0.99) else panic("it's in reach")
  expect summary(design) == "55 17 0.99228672"
  expect lines(design) == ["30 12 0.999", "25 5 0.99328"]
}

test "a backup that's left out still has its line" {
  diesel = component("diesel", 0.9, 99, 40, min_copies: 0)
  design =
    best(System.any_of([diesel, pump(3), component("tank", 0.5, 10, 4)]), Limits { cost: 55 })
  expect summary(design) == "55 15 0.99975"
  expect lines(design) == ["0 0 0", "45 11 0.9995", "10 4 0.5"]
}

test "deeper groups get no lines of their own" {
  vote = System.at_least(2, [
    System.all_of([
      component("a", 0.9, 10, 1, max_copies: 2),
      component("b", 0.8, 11, 2, max_copies: 2),
    ]),
    System.any_of([component("c", 0.7, 12, 3), component("d", 0.6, 13, 4)]),
    component("e", 0.95, 30, 5),
  ])

  design = best(vote, Limits { cost: 87 })
  expect summary(design) == "87 17 0.972512" and design.copies("b") == 2
  expect lines(design) == ["32 5 0.864", "25 7 0.88", "30 5 0.95"]
}

test "one component has one line, however many copies it has" {
  found = spares.trade_offs(pump(2))
  expect found.map(summary) == ["10 4 0.9", "20 8 0.99", "25 3 0.95", "35 7 0.995", "50 6 0.9975"]
  for design in found {
    expect lines(design) == [summary(design)]
    expect "{design.breakdown()[0]}" == "{design}".lines()[0]
  }
}

test "a pump set that shares its supply, and its controller" {
  supply = System.shared("supply", component("supply", 0.9, 30, 5, max_copies: 2))
  pump_set = System.any_of([
    System.all_of([component("left", 0.9, 10, 1, max_copies: 2), supply]),
    System.all_of([component("right", 0.8, 10, 1, max_copies: 2), supply]),
  ])

  design =
    best(System.all_of([component("controller", 0.99, 15, 2), pump_set]), Limits { cost: 95 })
  expect summary(design) == "95 14 0.960498"
  expect lines(design) == ["15 2 0.99", "80 12 0.9702"]
}

fn supply() -> System { System.shared("supply", component("supply", 0.9, 30, 5)) }

// The search puts the two that use the supply in a group of their own, ahead of the others.
test "a supply for several subsystems is charged to the first, and counts in each one's chance" {
  members = [
    component("tank", 0.5, 7, 3),
    System.all_of([component("left", 0.9, 10, 1), supply()]),
    component("bucket", 0.25, 2, 1),
    System.all_of([component("right", 0.8, 10, 1), supply()]),
  ]

  design = best(System.at_least(each(1, 2, 4), members))
  expect design.cost == 59 and design.weight == 11
  expect lines(design) == ["7 3 0.5", "40 6 0.81", "2 1 0.25", "10 1 0.72"]
}

test "the first user pays, even if the rest of it is left out or the supply has its own line" {
  left = System.all_of([component("left", 0.9, 10, 1, min_copies: 0), supply()])
  expect lines(best(System.any_of([left, supply()]))) == ["30 5 0", "0 0 0.9"]
  expect lines(best(System.any_of([supply(), left]))) == ["30 5 0.9", "0 0 0"]
}

test "a thing that's inside two shared things is charged once" {
  a = System.shared("A", System.all_of([component("a", 0.5, 1, 1), supply()]))
  b = System.shared("B", System.any_of([component("b", 0.5, 2, 2), supply()]))
  expect lines(best(System.any_of([a, b, System.all_of([a, b])])))
    == ["31 6 0.45", "2 2 0.95", "0 0 0.45"]
}

test "marking the whole system as shared doesn't change its lines, but a group around it does" {
  limits = Limits { cost: 50, weight: 12 }
  marked = System.shared("outer", System.shared("inner", cooling_loop()))
  expect lines(best(marked, limits)) == ["20 8 0.99", "20 4 0.9728"]
  expect lines(best(System.all_of([each(marked, cooling_loop())]), limits)) == ["40 12 0.963072"]
}

test "too few copies are still paid for, and never work" {
  fan = component("fan", 0.8, 5, 1, max_copies: 5, needed: 3, min_copies: 1)
  expect lines(best(System.any_of([fan, pump(1)]), Limits { cost: 15 })) == ["5 1 0", "10 4 0.9"]
}

test "a line may have the largest cost and weight" {
  most = Int.max_value()
  system = System.all_of([component("gold", 0.5, most, 0), component("lead", 0.5, 0, most)])
  expect lines(best(system)) == ["{most} 0 0.5", "0 {most} 0.5"]
}

test "a breakdown only looks at the copies that were bought" {
  design = spares.cheapest(System.all_of([pump(Int.max_value()), supply()]), 0.899)
    else panic("it's in reach")
  expect lines(design) == ["30 12 0.999", "30 5 0.9"]
}
