# Notes

## Open questions about the spec
- **May a design that can't fit be dropped early?** The spec says that a design is discarded only
  when another is as good, and also that no limit is exceeded. We take the first to be about designs
  that could be part of an answer. So a group's design is also dropped if it would break a limit
  even with the cheapest and lightest parts everywhere else.
- **Does "raising a limit never yields a less reliable design" cover the cheapest design?** We say
  that it's about the best design only. With a higher weight limit, the cheapest design for a target
  may be a cheaper, heavier one that's less reliable than before, though it still reaches the
  target.
- **Are spares always running?** The spec gives each part one independent chance, so we say yes.
  There's no cold standby, no switch that can fail and no common cause of failure.
- **What if nothing holds a component's copies down?** With the largest Int as `max_copies` and no
  limit, the best design has billions of billions of parts. We take that as the caller's mistake, so
  a search panics if it would need room for over a million copies of one component. The three calls
  could fail with a `Problem` instead, but then every caller would have to handle one.
- **Should `best` buy copies that hardly help?** We say yes, since the spec asks for the most
  reliable design. So with any number of $1 fuses and $3,000 to spare, it buys 3,000 and takes 10 s,
  and with $10,000 it would take minutes. It could stop once a component is certain to 18 places,
  but its answer would then only be nearly the best.
- **With no weight limit, may a lighter but less reliable design be dropped?** The spec says that a
  design is only discarded for one that weighs no more, so we keep it. Dropping it would change no
  cost, weight or reliability that `best` or `cheapest` returns, unless weights overflow. It should
  make the slowest benchmark about a hundred times faster, as leaving the weights out does.

## Rules that must always hold
1. A design's cost and weight are the exact sums of its parts', and never exceed my limits.
2. The design is one that I allowed, and its reliability is its true chance of working.
3. No design within my limits is more reliable than the one that I'm told is best.
4. Raising a limit never gives me a less reliable design.
5. The cheapest design reaches my target, and no cheaper one within my limits does.
6. A design that fits is discarded only when another is at least as reliable, and costs and weighs
   no more.
7. I'm told that there's no design only when there really is none.
8. The trade-offs are in order of cost and then weight, and none of them dominates another.
9. A description that makes sense is accepted, and one with a component in two places never is.
10. A reliability is never overstated when it's written.
11. If my limits hold a component's copies down, a larger `max_copies` costs me no time.
12. If my target needs only a few copies, or is out of reach, I'm told so however many copies I
    allowed and whatever the other parts cost.

## Other rules
- A limit that's left out is the largest Int, so a design whose total would overflow doesn't fit. A
  component or a group whose least cost or weight would overflow is refused.
- A component needs at least one model, and its models need different names.
- A component is refused if `needed` or `min_copies` is over a million, or if `max_copies` is and
  one of its models costs and weighs nothing.
- A group needs from one to all of its members, so an empty group is refused.
- Names are compared exactly, so "Pump" and "pump" are two components.
- A component with fewer copies than it needs never works. If `min_copies` allows that, a design
  with a reliability of 0 is still a design, and may be the best one that fits.
- `copies` returns 0 for a name that the design doesn't use, even if the system has no such
  component.
