// Counts the work that a search does, so that it can give up. Work is counted and not timed, so a
// call goes the same way on every machine. A unit takes about a nanosecond, and only speed depends
// on how close that is.

internal type Effort { internal readonly spent: Int, internal limit: Int }

// The search would have gone over its limit.
internal data Exhausted {}

internal const unlimited = Int.max_value()

internal fn Effort.new(limit: Int = unlimited) -> Effort { Effort { spent: 0, limit } }

internal fn Effort.spend(edit self, work: Int) { @spent += work }

// Fails if it's over the limit, or would be after the work that's `ahead`. What was left of the
// limit then counts as spent.
internal fn Effort.check(edit self, ahead: i128 = 0) fails Exhausted {
  if @limit == unlimited or ahead <= @limit - @spent { return }

  @spent = max(@spent, @limit)
  fail Exhausted {}
}
