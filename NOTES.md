# Notes

## Open questions about the spec
None.

## Rules that must always hold
1. A design's cost and weight are the exact sums of its parts', and never exceed my limits. A shared
   thing is paid for and weighed exactly once.
2. The design is one that I allowed, and its reliability is its true chance of working, with each
   shared thing up or down in all of its places together.
3. No design within my limits is more reliable than the one that I'm told is best, with or without
   sharing, and however little a copy adds.
4. Raising a limit never makes the best design less reliable.
5. The cheapest design reaches my target, and no cheaper one within my limits does, with or without
   sharing.
6. A design that fits is discarded only when another costs and weighs no more, and is at least as
   reliable whichever shared things are down. That holds even with no weight limit. The search for a
   target may also pass over an undominated design, but only one that's proved to be no part of a
   better answer. The best design and the trade-offs never do.
7. I'm told that there's no design only when there really is none, however narrowly the target is
   met.
8. The trade-offs are in order of cost and then weight, and none of them dominates another.
9. A description that makes sense is accepted. One with a component in two places never is, unless
   they're places of one shared thing.
10. A reliability is never overstated when it's written.
11. If my limits hold a component's copies down, whether one does it alone or both together, a
    larger `max_copies` causes no panic and no long wait.
12. If my target needs only a few copies, or is out of reach, I'm told so in seconds, however many
    copies I allowed, whatever the other parts cost, and even if some never fail. But a very cheap
    model that almost never works needs a real `max_copies`, or this doesn't cover it. If it's my
    weight limit that puts the target out of reach, rule 18 says how long it may take.
13. Marking something as shared, and using it in one place only, changes no cost, weight or
    reliability.
14. A line's reliability is the true chance that its subsystem works, with the parts of this design.
15. Every subsystem has exactly one line, in the order that I described them.
16. Each part is charged to exactly one line, so the lines add up to the design's cost and weight.
17. Describing a shared thing again gives the same answer as reusing it, in about the same time.
18. If my weight limit puts my target out of reach, I'm told so within seconds, or within a few times
    as long as the best design for the same limits takes.

## Other rules
- Spares are always running, and sharing is the only way for failures to be linked.
- A group's design may be dropped early if it would break a limit even with the cheapest and
  lightest parts everywhere else.
- With a higher weight limit, the cheapest design for a target may be a cheaper, heavier one that's
  less reliable than before. It still reaches the target.
- A limit that's left out is the largest Int, so a design whose total would overflow doesn't fit. A
  component or a group whose least cost or weight would overflow is refused. A shared thing counts
  once toward that.
- A component needs at least one model, and its models need different names.
- A component is refused if `needed` or `min_copies` is over a million, or if `max_copies` is and
  one of its models costs and weighs nothing.
- A group needs from one to all of its members, so an empty group is refused.
- Names are compared exactly, so "Pump" and "pump" are two components, or two shared things.
- A shared thing inside another counts toward the limit of eight, as does one that's only in one
  place. The refusal names the ninth.
- A shared thing may be marked again under another name. That makes two shared things, one inside
  the other, and a group may list both.
- One shared name with its members or models in another order is two descriptions, and is refused.
- The first subsystem that uses a shared thing pays for all of it, even if the rest of that
  subsystem is left out, or the thing is also a later subsystem by itself. So reordering the
  subsystems can move the charge.
- If the whole system is marked as shared, its subsystems are those of what was marked. A shared
  group that's a member of the outermost group is one subsystem.
- A component with fewer copies than it needs never works. If `min_copies` allows that, a design
  with a reliability of 0 is still a design, and may be the best one that fits.
- `copies` returns 0 for a name that the design doesn't use, even if the system has no such
  component. It takes a component's name, and not a shared thing's.
