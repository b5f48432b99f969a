// Numbers the questions that a design's reliability has to answer, before the rest of the system is
// known: how likely is it that this many of its members work, while these shared things are down?

import ./specs/outages { Outage, outage_of }

// At least `count` members have to work, while the shared things in `down` don't.
internal data Need { count: Int, down: List<Text> }

// Each count from `fewest` to `most`, for each set of the things in `relies_on` that could be down.
internal data Grid { fewest: Int, most: Int, relies_on: List<Text> = [] }

// The first has the fewest members, and nothing down. Each shared thing doubles their number.
internal fn Grid.needs(self) -> List<Need> {
  claim lists(result, self, @relies_on.size)

  var needs = List.filled_by(@most - @fewest + 1, at => Need { count: @fewest + at, down: [] })
  for name in @relies_on {
    needs.append(needs.map(need => Need { ..need, down: need.down + [name] }))
  }

  needs
}

// Returns where a need is in `needs()`. It ignores the things that this grid doesn't rely on.
internal fn Grid.position(self, count: Int, down: [Text]) -> Int {
  claim result == @position_of(count, outage_of(down))

  var at = count - @fewest, size = @most - @fewest + 1
  for done, name in @relies_on {
    invariant size == size_of(@most - @fewest + 1, done)

    if down.has(name) { at += size }
    size *= 2
  }

  at
}

// The rest is for the claims.

internal spec fn Grid.position_of(self, count: Int, down: Outage) -> Int {
  count - @fewest + start_of(@most - @fewest + 1, @relies_on, @relies_on.size, down)
}

internal spec fn Grid.size(self) -> Int { size_of(@most - @fewest + 1, @relies_on.size) }

spec fn size_of(counts: Int, things: Int) -> Int {
  if things <= 0 { counts } else { 2 * size_of(counts, things - 1) }
}

// Where the counts for an outage start, in a grid that only relies on the first few names.
spec fn start_of(counts: Int, names: [Text], things: Int, down: Outage) -> Int {
  claim if down.things.size == 0 { result == 0 }

  if things <= 0 or things > names.size { return 0 }
  start_of(counts, names, things - 1, down)
    + if down.has(names[things - 1]) { size_of(counts, things - 1) } else { 0 }
}

// Whether each need is in its position, for a grid that only relies on its first few names.
internal spec fn lists(needs: [Need], grid: Grid, things: Int) -> Bool {
  counts = grid.most - grid.fewest + 1
  needs.size == size_of(counts, things) and every count in grid.fewest..grid.most + 1 {
    every down: Outage {
      at = count - grid.fewest + start_of(counts, grid.relies_on, things, down)
      0 <= at < needs.size
        and needs[at].count == count
        and needs[at].down == those_down(grid.relies_on, things, down)
    }
  }
}

// The ones that are down, of the first few names.
internal spec fn those_down(names: [Text], things: Int, down: Outage) -> [Text] {
  if things <= 0 or things > names.size { return [] }
  earlier = those_down(names, things - 1, down)
  if down.has(names[things - 1]) { earlier + [names[things - 1]] } else { earlier }
}

internal proof fn which_are_down(names: [Text], things: Int, down: Outage) {
  require 0 <= things <= names.size

  claim every name: Text {
    those_down(names, things, down).has(name) == (down.has(name) and names[..things].has(name))
  }

  if things > 0 { which_are_down(names, things - 1, down) }
}

internal proof fn other_things_are_ignored(grid: Grid, a: Outage, b: Outage) {
  require every name in grid.relies_on { a.has(name) == b.has(name) }

  claim every count: Int { grid.position_of(count, a) == grid.position_of(count, b) }
}
