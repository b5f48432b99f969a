// Numbers the questions that a design's reliability has to answer, before the rest of the system is
// known: how likely is it that this many of its members work, while these shared things are down?

// At least `count` members have to work, while the shared things in `down` don't.
internal data Need { count: Int, down: List<Text> }

// Each count from `fewest` to `most`, for each set of the things in `relies_on` that could be down.
internal data Grid { fewest: Int, most: Int, relies_on: List<Text> = [] }

// The first has the fewest members, and nothing down. Each shared thing doubles their number.
internal fn Grid.needs(self) -> List<Need> {
  var needs = List.filled_by(@most - @fewest + 1, at => Need { count: @fewest + at, down: [] })
  for name in @relies_on {
    needs.append(needs.map(need => Need { ..need, down: need.down + [name] }))
  }

  needs
}

// Returns where a need is in `needs()`. It ignores the things that this grid doesn't rely on.
internal fn Grid.position(self, count: Int, down: [Text]) -> Int {
  var at = count - @fewest, size = @most - @fewest + 1
  for name in @relies_on {
    if down.has(name) { at += size }
    size *= 2
  }

  at
}

// The rest is for the claims.

internal spec fn Grid.position_of(self, count: Int, down: [Text]) -> Int {
  count - @fewest + start_of(@most - @fewest + 1, @relies_on, @relies_on.size, down)
}

internal spec fn Grid.size(self) -> Int { size_of(@most - @fewest + 1, @relies_on.size) }

spec fn size_of(counts: Int, things: Int) -> Int {
  if things <= 0 { counts } else { 2 * size_of(counts, things - 1) }
}

// Where the counts for an outage start, in a grid that only relies on the first few names.
spec fn start_of(counts: Int, names: [Text], things: Int, down: [Text]) -> Int {
  if things <= 0 or things > names.size { return 0 }
  start_of(counts, names, things - 1, down)
    + if down.has(names[things - 1]) { size_of(counts, things - 1) } else { 0 }
}
