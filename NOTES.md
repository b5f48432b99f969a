# Notes

## Open questions about the spec
- **May a design that can't fit be dropped early?** The spec says that a design is discarded only
  when another is as good, and also that no limit is exceeded. We take the first to be about designs
  that could be part of an answer. So a group's design is also dropped if it would break a limit
  even with the cheapest and lightest parts everywhere else.
- **Does "raising a limit never yields a less reliable design" cover the cheapest design?** We say
  that it's about the best design only. With a higher weight limit, the cheapest design for a target
  may be a cheaper, heavier one that's less reliable than before, though it still reaches the target.
- **Are spares always running?** The spec gives each part one independent chance, so we say yes.
  There's no cold standby, no switch that can fail and no common cause of failure.

## Rules that must always hold
1. A design's cost and weight are the exact sums of its parts', and never exceed my limits.
2. The design is one that I allowed, and its reliability is its true chance of working.
3. No design within my limits is more reliable than the one that I'm told is best.
4. Raising a limit never gives me a less reliable design.
5. The cheapest design reaches my target, and no cheaper one within my limits does.
6. A design that fits is discarded only when another is at least as reliable, and costs and weighs
   no more.
7. I'm told that there's no design only when there really is none.

## Other rules
- A limit that's left out is the largest Int, so a design whose total would overflow doesn't fit. A
  group whose least cost or weight would overflow is refused.
- A component needs at least one model, and its models need different names.
- A group needs from one to all of its members, so an empty group is refused.
- Names are compared exactly, so "Pump" and "pump" are two components.
- A component with fewer copies than it needs never works. If `min_copies` allows that, a design with
  a reliability of 0 is still a design, and may be the best one that fits.
- `copies` returns 0 for a name that the design doesn't use, even if the system has no such component.
