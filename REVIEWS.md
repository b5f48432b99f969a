# Reviews

## 2027-01-09, at b846da8
One bug, in speed. I found no wrong answer.

### What I tried
- About 39,000 random systems of 2 to 8 components, against a separate model in exact fractions that
  tries every design. They had up to seven shared things (nested, and marked again), chances of 0, 1
  and 18 places, free parts, parts left out and many ties. All three calls agreed with it, as did
  the order of the parts, and each line of each breakdown to 120 places and as printed.
- Size: 300,000 subsystems, 3,000 levels, a million required copies of a perfect part, a bank that
  needs 200 of 220 with three models, and eight nested supplies with 12 users each. None took 4 s.
  A bank that needs 100,000 of 100,003 at 0.999999 wasn't done in 30 s (20,000 took 1 s).
- Changing one argument (`max_copies`, a price, a limit, the target), and comparing times.
- Empty and odd names, and `to_fixed` with 0 and 100,000 places, from a project that adds the
  package.

### Bug: `cheapest` takes minutes for a few copies, if one part is dear and more copies are allowed
**Input.** An engine and six small parts in series, with three models for each small part:

```stet
engine = Model { name: "engine", chance: 0.9, cost: 20_000, weight: 5000 }
var members: List<System> = [System.component("engine", [engine], max_copies: 3)]
for i in 0..6 {
  members.push(System.component("part {i}", [
    Model { name: "a", chance: 0.9, cost: 10 + i, weight: 80 - 3 * i },
    Model { name: "b", chance: 0.95, cost: 20 + 2 * i, weight: 55 + i },
    Model { name: "c", chance: 0.98, cost: 35 + i, weight: 30 + 2 * i },
  ], max_copies: 20))
}

found = spares.cheapest(System.all_of(members), 0.98)
```

**The right answer** is two engines and three of model a for each part: cost 40225, weight 11305,
reliability 0.98407483021484406. It should come within seconds, as it does with `max_copies: 4`.
Rule 12 in NOTES.md says that if my target needs only a few copies, I'm told so "however many copies
I allowed and whatever the other parts cost". README.md says that `cheapest` "starts with a few
copies, and only tries more if they might help".

**What it did.** It gave no answer in 9 minutes, when I stopped it. The time depends on the copies
that are allowed and on the engine's price, though each run that finished had the same weight and
reliability for its number of parts:

| `max_copies` of the small parts | Engine's cost | 6 small parts | 8 small parts (`0..8`) |
|-|-|-|-|
| 4 | 20,000 | 0.14 s | 0.5 s |
| 20 | 20,000 | **stopped at 540 s** | **stopped at 280 s** |
| `Int.max_value()` | 20,000 | **62 s** | **335 s** |
| 20, or `Int.max_value()` | 20 | 0.05 s | 0.3 s |

With eight parts the answer is cost 40324, weight 11668, and no component has over three copies.
Limits don't rescue it: with `Int.max_value()` copies, `Limits { cost: 50_000, weight: 12_000 }`
was stopped at 100 s. With every weight 0, each case with the dear engine takes about 1 s or less.
The times are from a `stet build`, most with four runs at once on four cores.

### For the owner to decide
README.md or NOTES.md names each of these, so I don't count them as bugs. But each could hurt.
- **A subsystem that's left out can be charged for a shared thing.** Take any of (backup and
  generator) and (main and generator). Each pump costs 20 and has a chance of 0.95, the backup may
  be left out, and the shared generator costs 500 and has 0.9. The best within 520 has no backup,
  yet its line is "cost 500, weight 0, reliability 0", and the main's is 20. That's the open
  question in NOTES.md, and it matters if each subsystem is charged to its own budget.
- **A shared thing is bought even if nothing uses it.** Take any of main (up to two copies) and
  (backup and generator), with those parts. `best` within 40 is none, though two main pumps cost 40.
  With `min_copies: 0` on the generator too, it finds them, at 0.9975.
- **`best` can panic with an ordinary budget in cents.** Take an engine (2,000,000, up to three
  copies) and a fuse (1, with `Int.max_value()` copies). `best` within 4,000,010 panics, though two
  engines would leave room for just ten fuses. So does `cheapest` with no weight limit, if a
  component with `Int.max_value()` copies has a model that costs nothing.
- **The best design may be one that never works.** Take all of a and b, at 10 each, where b may be
  left out. `best` within 10 returns a design with reliability 0, and not none.
