# Reviews

## 2027-01-09, at b846da8
One bug, in speed. I found no wrong answer.

### What I tried
- About 39,000 random systems of 2 to 8 components, against a separate model in exact fractions that
  tries every design. They had up to seven shared things (nested, and marked again), chances of 0, 1
  and 18 places, free parts, parts left out and many ties. All three calls agreed with it, as did
  the order of the parts, and each line of each breakdown to 120 places and as printed.
- Size: 300,000 subsystems, 3,000 levels, a million required copies of a perfect part, a bank that
  needs 200 of 220 with three models, and eight nested supplies with 12 users each. None took 4 s.
  A bank that needs 100,000 of 100,003 at 0.999999 wasn't done in 30 s (20,000 took 1 s).
- Changing one argument (`max_copies`, a price, a limit, the target), and comparing times.
- Empty and odd names, and `to_fixed` with 0 and 100,000 places, from a project that adds the
  package.

### Bug: `cheapest` takes minutes for a few copies, if one part is dear and more copies are allowed
**Input.** An engine and six small parts in series, with three models for each small part:

```stet
engine = Model { name: "engine", chance: 0.9, cost: 20_000, weight: 5000 }
var members: List<System> = [System.component("engine", [engine], max_copies: 3)]
for i in 0..6 {
  members.push(System.component("part {i}", [
    Model { name: "a", chance: 0.9, cost: 10 + i, weight: 80 - 3 * i },
    Model { name: "b", chance: 0.95, cost: 20 + 2 * i, weight: 55 + i },
    Model { name: "c", chance: 0.98, cost: 35 + i, weight: 30 + 2 * i },
  ], max_copies: 20))
}

found = spares.cheapest(System.all_of(members), 0.98)
```

**The right answer** is two engines and three of model a for each part: cost 40225, weight 11305,
reliability 0.98407483021484406. It should come within seconds, as it does with `max_copies: 4`.
Rule 12 in NOTES.md says that if my target needs only a few copies, I'm told so "however many copies
I allowed and whatever the other parts cost". README.md says that `cheapest` "starts with a few
copies, and only tries more if they might help".

**What it did.** It gave no answer in 9 minutes, when I stopped it. The time depends on the copies
that are allowed and on the engine's price, though each run that finished had the same weight and
reliability for its number of parts:

| `max_copies` of the small parts | Engine's cost | 6 small parts | 8 small parts (`0..8`) |
|-|-|-|-|
| 4 | 20,000 | 0.14 s | 0.5 s |
| 20 | 20,000 | **stopped at 540 s** | **stopped at 280 s** |
| `Int.max_value()` | 20,000 | **62 s** | **335 s** |
| 20, or `Int.max_value()` | 20 | 0.05 s | 0.3 s |

With eight parts the answer is cost 40324, weight 11668, and no component has over three copies.
Limits don't rescue it: with `Int.max_value()` copies, `Limits { cost: 50_000, weight: 12_000 }`
was stopped at 100 s. With every weight 0, each case with the dear engine takes about 1 s or less.
The times are from a `stet build`, most with four runs at once on four cores.

### For the owner to decide
README.md or NOTES.md names each of these, so I don't count them as bugs. But each could hurt.
- **A subsystem that's left out can be charged for a shared thing.** Take any of (backup and
  generator) and (main and generator). Each pump costs 20 and has a chance of 0.95, the backup may
  be left out, and the shared generator costs 500 and has 0.9. The best within 520 has no backup,
  yet its line is "cost 500, weight 0, reliability 0", and the main's is 20. That's the open
  question in NOTES.md, and it matters if each subsystem is charged to its own budget.
- **A shared thing is bought even if nothing uses it.** Take any of main (up to two copies) and
  (backup and generator), with those parts. `best` within 40 is none, though two main pumps cost 40.
  With `min_copies: 0` on the generator too, it finds them, at 0.9975.
- **`best` can panic with an ordinary budget in cents.** Take an engine (2,000,000, up to three
  copies) and a fuse (1, with `Int.max_value()` copies). `best` within 4,000,010 panics, though two
  engines would leave room for just ten fuses. So does `cheapest` with no weight limit, if a
  component with `Int.max_value()` copies has a model that costs nothing.
- **The best design may be one that never works.** Take all of a and b, at 10 each, where b may be
  left out. `best` within 10 returns a design with reliability 0, and not none.

## 2027-01-09, at a397b1d
Three more bugs: two panics, and one in speed. I found no wrong answer. The code hasn't changed
since the review above, so its bug is still open, as are its points for the owner.

### What I tried
I looked where the last review didn't, from a project that adds the package, with `stet build`.
- Two limits that only hold the copies down together, through another component's choice of model.
- `cheapest` with up to 60 models for a component, or as many alternatives or parts in series, with
  and without a part that never fails.
- `cheapest` on 2,500 random systems of 2 to 7 components, about half of them with unlimited
  copies, and prices from 1 to millions. I only watched for panics and time. None panicked, and the
  slowest took 6 s.
- One shared thing that's described twice, and not passed to both places as one value.
- Groups that need one, half, all but one or all of up to 20 weighted components (under 0.2 s), 200
  searches and breakdowns of one system from concurrent tasks, and the text of every `Problem`.
- The demo, and the benchmark, whose times were at worst about twice README.md's. The exception was
  2 of 3 lines, at 2 s for 0.5 s in my one run.

### Bug 1: `best` and `trade_offs` panic, or take minutes, though the limits allow just five copies
**Input.** The weight limit rules out the cheap battery, and the other leaves money for five fuses.

```stet
lead = Model { name: "lead", chance: 0.95, cost: 500_000, weight: 30_000 }
lithium = Model { name: "lithium", chance: 0.95, cost: 2_000_000, weight: 8000 }
fuse = Model { name: "fuse", chance: 0.9, cost: 1 }
system = System.all_of([
  System.component("battery", [lead, lithium], max_copies: 1),
  System.component("fuse", [fuse], max_copies: Int.max_value()),
])

found = spares.best(system, Limits { cost: 2_000_005, weight: 10_000 })
```

**The right answer** is the lithium battery and five fuses: cost 2000005, weight 8000, reliability
0.9499905. It comes at once with `max_copies: 10`. No design within these limits has a sixth fuse,
and rule 11 in NOTES.md says "If my limits hold a component's copies down, a larger `max_copies`
costs me no time". That sets it apart from the engine and fuse above, where a design with millions
of fuses does fit.

**What it did.** It panicked with "the limits leave room for over a million copies of a component,
so lower max_copies", which isn't so. `trade_offs` panicked too. With a cost limit of 1,900,000,
nothing fits, and `best` panicked where it should return none.

With smaller prices it's slow instead. Take lead at 20,000, lithium at 90,000, a fuse at 10 and a
cost limit of 90,050. Each of these runs gave lithium and five fuses:

| The fuse's `max_copies` | Time |
|-|-|
| 10 | under 0.01 s |
| 1,000 | 0.4 s |
| 3,000 | 8 s |
| `Int.max_value()` | **120 s** |
| `Int.max_value()`, without the lead model, which never fits | under 0.01 s |

### Bug 2: `cheapest` panics if one part never fails, and there are many alternatives
**Input.** A frame with a chance of 1, and any of 31 radios. No `max_copies` is over 20.

```stet
frame = Model { name: "frame", chance: 1, cost: 100 }
var radios = List<System>()
for i in 0..31 {
  model = Model { name: "radio", chance: 0.5, cost: 100 + i }
  radios.push(System.component("radio {i}", [model], max_copies: 20, min_copies: 0))
}

system = System.all_of([System.component("frame", [frame], max_copies: 1), System.any_of(radios)])
found = spares.cheapest(system, 0.99999)
```

**The right answer** is the frame and 17 of radio 0, since 16 radios fall short and that one is the
cheapest: cost 1800, weight 0, reliability 0.99999237060546875. `best` within 1800 finds it, and so
does `cheapest` with 30 radios, or with a cost limit of 2000. With a frame of 0.999999999999, it
picks the same parts in 0.3 s.

**What it did.** It panicked with "Overflow at batch_sizes.stet:30. The result doesn't fit its
integer type."

With unlimited copies, six radios are enough for another panic. Use `0..6`, a chance of 0.3,
`Int.max_value()` for both `max_copies`, and a target of 0.999999. The right answer is one frame and
39 of radio 0, at cost 4000, which it gives if the frame has `max_copies: 1`. It panicked with "the
limits leave room for over a million copies of a component". README.md says that `cheapest` "only
needs a limit if a model costs nothing", and none does here. See also rule 12 in NOTES.md.

Both panics also come when the alternatives are models of one component, and with likelier parts.
Take all of a perfect frame (cost 1, unlimited), an engine (0.9, cost 2,000,000, up to 8) and a lamp
(unlimited, with 18 models of 0.9 that cost 100 to 117). A target of 0.9999989 panics over a million
copies, and with 17 models it doesn't.

### Bug 3: describing a nested shared supply twice takes minutes, where reusing it takes 0.01 s
This is the least likely to be met, as it takes deep and wide sharing.

**Input.** Eight nested shared things, each with 20 users, from a helper that's called twice:

```stet
fn part(name: Str) -> System {
  System.component(name, [Model { name: "m", chance: 0.9, cost: 1 }], max_copies: 1)
}

fn supply() -> System {
  var below = System.shared("level 0", part("source"))
  for level in 1..8 {
    feeds = List.filled_by(20, i => System.all_of([part("feed {level} {i}"), below]))
    below = System.shared("level {level}", System.any_of(feeds))
  }

  below
}

system = System.any_of([System.all_of([part("x"), supply()]), System.all_of([part("y"), supply()])])
found = spares.best(system, Limits {})
```

**The right answer** is the only design, at cost 143. It takes 0.007 s if `supply()` is called once
and used in both places. README.md says "The same name with the same description is the same thing",
and gives no cost for describing it again.

**What it did.** It gave that answer after 107 s. A like system took 0.3 s with 8 users at each
level, and 3.5 s with 12.
