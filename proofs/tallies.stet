// Why a step's sources give the right count for every outage, and not just for those in its grid.

part of tallies

spec fn points_to(which: Earlier, grid: Grid, count: Int, down: Outage) -> Bool {
  match which {
    :all => count <= 0
    :at(position) => 0 < count <= grid.most and position == grid.position_of(count, down)
    :too_few => count > 0 and count > grid.most
  }
}

spec fn is_source(
  source: Source,
  count: Int,
  down: Outage,
  earlier: Grid,
  member: Grid,
  supplies: Frozen<Text>?,
) -> Bool {
  source.member == member.position_of(member.fewest, down)
    and points_to(source.if_works, earlier, count - votes(supplies), if_up(supplies, down))
    and points_to(source.if_fails, earlier, count, if_down(supplies, down))
}

spec fn are_sources(
  sources: [Source],
  grid: Grid,
  earlier: Grid,
  member: Grid,
  supplies: Frozen<Text>?,
) -> Bool {
  sources.size == grid.size() and every count in grid.fewest..grid.most + 1 {
    every down: Outage {
      at = grid.position_of(count, down)
      0 <= at < sources.size and is_source(sources[at], count, down, earlier, member, supplies)
    }
  }
}

proof fn each_need_has_its_source(
  sources: [Source],
  needs: [Need],
  grid: Grid,
  earlier: Grid,
  member: Grid,
  supplies: Frozen<Text>?,
) {
  require grids.lists(needs, grid, grid.relies_on.size), sources.size == needs.size
  require every at, need in needs {
    is_source(sources[at], need.count, outage_of(need.down), earlier, member, supplies)
  }

  require every name in member.relies_on { grid.relies_on.has(name) }
  require every name in earlier.relies_on {
    grid.relies_on.has(name) or (supplies is some(supplied) and supplied.value == name)
  }

  claim are_sources(sources, grid, earlier, member, supplies)

  prove every count in grid.fewest..grid.most + 1 {
    every down: Outage {
      at = grid.position_of(count, down)
      0 <= at < sources.size and is_source(sources[at], count, down, earlier, member, supplies)
    }
  } by {
    listed = outage_of(grids.those_down(grid.relies_on, grid.relies_on.size, down))
    grids.which_are_down(grid.relies_on, grid.relies_on.size, down)
    grids.other_things_are_ignored(member, listed, down)
    grids.other_things_are_ignored(earlier, if_up(supplies, listed), if_up(supplies, down))
    grids.other_things_are_ignored(earlier, if_down(supplies, listed), if_down(supplies, down))
  }
}

spec fn count_at(tally: Tally, at: Int) -> Int {
  if 0 <= at < tally.ways.size { tally.ways[at].value() } else { 0 }
}

spec fn Step.value(self, earlier: Tally, which: Earlier) -> Int {
  match which {
    :all => @earlier.outcomes.value()
    :at(position) => count_at(earlier, position)
    :too_few => 0
  }
}

spec fn Step.total(self, source: Source, earlier: Tally, member: Tally) -> Int {
  works = count_at(member, source.member)
  @value(earlier, source.if_works) * works
    + @value(earlier, source.if_fails) * (@member.outcomes.value() - works)
}

proof fn a_look_up_is_right(step: Step, earlier: Tally, which: Earlier, count: Int, down: Outage) {
  require step.starts_from(earlier), step.grid.fewest - 1 <= count <= step.grid.most
  require points_to(which, step.earlier.grid, count, down)

  claim step.value(earlier, which) == ways_while(earlier.build.value, count, down)

  builds.too_few_members(earlier.build.value, count, down)
}

proof fn the_totals_are_right(
  step: Step,
  earlier: Tally,
  member: Tally,
  build: Build,
  ways: [Nat],
) {
  require step.starts_from(earlier), step.adds(member)
  require step.makes(build, earlier.build.value, member.build.value), ways.size == step.sources.size
  require every at, counted in ways {
    counted.value() == step.total(step.sources[at], earlier, member)
  }

  claim are_ways_of(build, step.grid.value, ways)

  prove every count in step.grid.fewest..step.grid.most + 1 {
    every down: Outage {
      at = step.grid.position_of(count, down)
      0 <= at < ways.size and ways[at].value() == ways_while(build, count, down)
    }
  } by {
    source = step.sources[step.grid.position_of(count, down)]
    left = count - votes(step.supplies)
    a_look_up_is_right(step, earlier, source.if_works, left, if_up(step.supplies, down))

    // The other half of the total is for when the member fails.
    a_look_up_is_right(step, earlier, source.if_fails, count, if_down(step.supplies, down))
  }
}
