# Notes

## Open questions about the spec
- Does rule 8 cover a target that's just within reach of a tight weight limit? It promises seconds
  for a target that needs only a few copies, but README.md reports a wait of 40 seconds for one. The
  owner only asked for README.md to say so, so the rule has no exception for it yet.

## Rules that must always hold
1. A design's cost and weight are the exact sums of its parts', and never exceed my limits. A shared
   thing is paid for and weighed exactly once.
2. The design is one that I allowed, and its reliability is its true chance of working, with each
   shared thing up or down in all of its places together. It's never overstated when it's written.
3. No design within my limits is more reliable than the one that I'm told is best, with or without
   sharing, and however little a copy adds. So raising a limit never makes it less reliable.
4. The cheapest design reaches my target, and no cheaper one within my limits does, with or without
   sharing. Whatever I ask for, I'm told that there's no design only when there really is none,
   however narrowly a target is met.
5. A design that fits is discarded only when another costs and weighs no more, and is at least as
   reliable whichever shared things are down. That holds even with no weight limit. A group's design
   doesn't fit if it would break a limit even with the cheapest and lightest parts everywhere else.
   Only the search for a target may also pass over an undominated design, and only one that's proved
   to be no part of a better answer.
6. The trade-offs are in order of cost and then weight, and none of them dominates another.
7. A description that makes sense is accepted. One with a component in two places never is, unless
   they're places of one shared thing.
8. Allowing more copies than can be of use causes no panic and no long wait.
   - That holds if my limits hold a component's copies down, whether one does it alone or both
     together.
   - If my target needs only a few copies, or is out of reach, I'm told so in seconds, whatever the
     other parts cost, and even if some never fail. But a very cheap model that almost never works
     needs a real `max_copies`, or this doesn't cover it.
   - If it's my weight limit that puts the target out of reach, I'm told so within seconds, or
     within a few times as long as the best design for the same limits takes. Where it takes both
     limits together, I accept the longer wait that README.md gives.
9. Marking something as shared, and using it in one place only, changes no cost, weight or
   reliability. Describing a shared thing again gives the same answer as reusing it, in about the
   same time.
10. A breakdown has exactly one line for each subsystem, in the order that I described them. A
    line's reliability is the true chance that its subsystem works, with the parts of this design.
    Each part is charged to exactly one line, so the lines add up to the design's cost and weight.

## Other rules
- Spares are always running.
- With a higher weight limit, the cheapest design for a target may be a cheaper, heavier one that's
  less reliable than before. It still reaches the target.
- A limit that's left out is the largest Int, so a design whose total would overflow doesn't fit.
- Names are compared exactly, so "Pump" and "pump" are two components, or two shared things.
- A shared thing inside another counts toward the limit of eight, as does one that's only in one
  place. The refusal names the ninth.
- A shared thing may be marked again under another name. That makes two shared things, one inside
  the other, and a group may list both.
- One shared name with its members or models in another order is two descriptions, and is refused.
- The first subsystem that uses a shared thing pays for it even if the rest of that subsystem is
  left out, or the thing is also a later subsystem by itself. So reordering the subsystems can move
  the charge.
- If the whole system is marked as shared, its subsystems are those of what was marked. A shared
  group that's a member of the outermost group is one subsystem.
- A component with fewer copies than it needs never works. If `min_copies` allows that, a design
  with a reliability of 0 is still a design, and may be the best one that fits.
- `copies` returns 0 for a name that the design doesn't use, even if the system has no such
  component. It takes a component's name, and not a shared thing's.
