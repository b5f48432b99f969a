import ./tests/helpers { component }

test "the budget only leaps to the limit once it has been enough to try the caps" {
  system = component("fuse", 0.5, max_copies: Int.max_value())
  var allowed = Allowances(), effort = Effort(), budget = 1
  for _ in 0..each(0, 7) {
    capped = caps.cap(system, allowed)
    threat = capped.threat_to(none, 0.999999999999999999, parts.largest_load, edit effort)
      else panic("more copies would help")
    allowed.raise_for(threat, capped.caps, 0)
  }

  while next_budget(budget, 1, system, parts.largest_load, allowed) < Int.max_value() {
    budget = next_budget(budget, 1, system, parts.largest_load, allowed)
  }

  narrow = narrowing.within(system, Load { ..parts.largest_load, cost: budget })
    else panic("one copy fits")
  [cap] = caps.cap(narrow, allowed).caps else panic("the fuse is capped")
  expect budget <= 4 * (1 + cap.spares)
}

test "the budget's rise doubles, then skips to a far dearer part, and then leaps to the limit" {
  system = System.all_of([
    component("fuse", cost: 1, max_copies: 3),
    component("engine", cost: 1000, max_copies: 2),
  ])

  room = Load { cost: 1_000_000, weight: 0 }
  var budgets: List<Amount> = [1001]
  while budgets.last() is some(budget) and budget < room.cost {
    budgets.push(next_budget(budget, 1001, system, room, Allowances()))
  }

  expect budgets == [1001, 1002, 1004, 2004, 1_000_000]
}
