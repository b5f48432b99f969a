# spares
You have money for a few backups, and many places to put them. This Stet package chooses which
components to duplicate, and with which models, so that a nested system is most likely to work
within limits on cost and weight. It can also find the cheapest design that reaches a reliability
target. Its answers are optimal, and its arithmetic is exact.

## Getting started
These commands make a new program and add the package to it. Use the path of this folder in the last
one.

```sh
stet new planner tool empty
cd planner
stet add path/to/this/folder you/spares
```
Replace src/main.stet with this program. It describes a cooling loop, and asks for the most reliable
design that costs at most 50 and weighs at most 12. Then it asks what a 99% chance would cost.

```stet
import you/spares { Limits, Model, System }

fn main() {
  basic = Model { name: "basic", chance: 0.9, cost: 10, weight: 4 }
  sturdy = Model { name: "sturdy", chance: 0.95, cost: 25, weight: 3 }
  fan = Model { name: "fan", chance: 0.8, cost: 5, weight: 1 }

  // It needs one working pump and two working fans.
  system = System.all_of([
    System.component("pump", [basic, sturdy], max_copies: 3),
    System.component("fan", [fan], max_copies: 5, needed: 2),
  ])

  if spares.best(system, Limits { cost: 50, weight: 12 }) is some(design) {
    Console.print("{design}")
  }

  if spares.cheapest(system, 0.99) is some(design) { Console.print("99% costs {design.cost}") }
}
```
Run it with `stet run`, and it prints:

```text
cost 40, weight 12, reliability 0.963072
pump: 2 x basic
fan: 4 x fan
99% costs 55
```
The later examples are whole programs too, and you can run each in the same way. For a larger one,
run `stet run demo/main.stet` in this folder. It plans a weather station, with nested groups and
optional backups.

It's proved that each answer is within your limits, that its numbers are true, and that no design is
a better answer. It's only tested that a call finishes, and how soon. The last three sections say
just what is proved and what isn't. To work on the package itself, start from the map in AGENTS.md.

## Describing a system
A `Model` has a name, a chance of working with up to 18 decimal places, a cost and a weight. Costs
and weights are whole numbers from 0 up, in any unit, such as cents and grams. Every copy is taken
to work or fail independently of all the others. A number outside its range panics, so check one
that comes from input with `Amount.of(number)` or `Chance.of(try Fraction.read(text))`.

| Call | It works if |
|-|-|
| `System.component(name, models, max_copies)` | any of its copies does. They may mix models. |
| `System.component(name, models, max_copies, needed: 2)` | at least two of its copies do. |
| `System.all_of(members)` | all of its members do. |
| `System.any_of(members)` | any of its members does. |
| `System.at_least(2, members)` | at least two of its members do. |

A member is a component or another group. A component gets at least `needed` copies, unless you pass
`min_copies`. **For a backup that may be left out, pass `min_copies: 0`.** These calls fail with a
`Problem` if the description makes no sense, as when a group needs more members than it has, or one
component is in two places without being shared.

For as many copies as the budget allows, pass `Int.max_value()` as `max_copies`. Something else then
has to hold the copies down, since a search panics if it needs over a million of one component, and
is already slow with a few thousand.
- `best` and `trade_offs` try every copy that the two limits allow together, because each one adds a
  little reliability. So give a real `max_copies` to a part that your budget could buy thousands of.
- `cheapest` starts with a few copies, and only tries more if they might help. If a model costs
  nothing, it may need a limit on weight. A model that almost never works needs a real `max_copies`
  if the answer's cost would buy thousands of it, since they're tried before it's ruled out.

## Sharing a supply
Backups often lean on the same things, such as a power bus or a network switch. Mark a component or
a whole group with `System.shared(name, description)`, and it may then be a member of any number of
groups, at any depth, and inside other shared things.

```stet
import you/spares { Limits, Model, System }

fn main() {
  pump = Model { name: "pump", chance: 0.95, cost: 20 }
  engine = Model { name: "engine", chance: 0.8, cost: 20 }
  line = Model { name: "line", chance: 0.9, cost: 0 }

  mains = System.shared("mains", System.component("mains", [line], max_copies: 1))
  system = System.any_of([
    System.all_of([System.component("duty", [pump], max_copies: 1), mains]),
    System.all_of([System.component("electric", [pump], max_copies: 1, min_copies: 0), mains]),
    System.component("diesel", [engine], max_copies: 1, min_copies: 0),
  ])

  if spares.best(system, Limits { cost: 40 }) is some(design) { Console.print("{design}") }
}
```
```text
cost 40, weight 0, reliability 0.971
duty: 1 x pump
mains: 1 x line
diesel: 1 x engine
```
The electric pump is the better part, but it stops whenever the mains stop the duty pump, so it
would only give 0.89775.

A shared thing is one real thing, which works in all of its places or fails in all of them. Its
models and copies are chosen once, by its own description, so it's bought even if all that relies on
it is left out. Its parts are paid for, weighed and counted once, and are listed where it first
appears. The same name with the same description is the same thing, whether you reuse one value or
describe it again, and these names are apart from those of components.

| A description is refused if it has | The `Problem` |
|-|-|
| one shared name with two different descriptions | `conflicting_shared(name)` |
| a component in two places, other than through one shared thing | `repeated_component(name)` |
| one shared thing twice among a group's own members | `repeated_shared(name)` |
| more than eight different shared things | `too_many_shared(name)` |

## Asking for a design
| Call | What it returns | Ties go to |
|-|-|-|
| `best(system, limits)` | The most reliable design, or none if nothing fits | the cheapest, then the lightest |
| `cheapest(system, target, limits)` | The cheapest that's at least as reliable as `target`, or none | the most reliable, then the lightest |
| `trade_offs(system, limits)` | Every undominated design, by cost and then weight | any one of them |

One design dominates another if it's at least as reliable, and costs and weighs no more. You can
leave either limit out of `Limits`, and the last two calls don't need `limits` at all.

A `Design` has `cost`, `weight`, `reliability`, `parts()`, `copies(component)` and `breakdown()`.
The reliability is an exact fraction, with `reaches(target)`, `compare(other)`, `to_fixed(places)`
and `to_chance()`. The last two round down, as printing it does.

## Breaking a design down
The subsystems are the members of the system's outermost group. `design.breakdown()` returns a
`Line` for each, in the order that you described them. A line has the `cost` and `weight` of that
subsystem's parts, and its own `reliability`, which is exact as a design's is. This program breaks
down the cooling loop of the first example.

```stet
import you/spares { Limits, Model, System }

fn main() {
  basic = Model { name: "basic", chance: 0.9, cost: 10, weight: 4 }
  sturdy = Model { name: "sturdy", chance: 0.95, cost: 25, weight: 3 }
  fan = Model { name: "fan", chance: 0.8, cost: 5, weight: 1 }
  system = System.all_of([
    System.component("pump", [basic, sturdy], max_copies: 3),
    System.component("fan", [fan], max_copies: 5, needed: 2),
  ])

  if spares.best(system, Limits { cost: 50, weight: 12 }) is some(design) {
    for line in design.breakdown() {
      Console.print(if line.reliability.reaches(0.99) { "{line}" } else { "{line} (weak)" })
    }
  }
}
```
```text
cost 20, weight 8, reliability 0.99
cost 20, weight 4, reliability 0.9728 (weak)
```
Deeper groups get no lines of their own, and a system that's just one component has one line. A
subsystem that the design leaves out still has its line.

**A shared thing that several subsystems use is charged to the first of them,** so the lines' costs
and weights always add up to the design's. It counts in the reliability of every one that uses it.
Those subsystems don't fail independently, so their reliabilities can't simply be combined into the
design's.

## Speed
Time and memory depend on how many undominated designs fit in the limits, which can grow
exponentially. Tight limits, coarse units and a modest `max_copies` all help `best` and
`trade_offs`. If weight doesn't matter to you, leave it out of the models, since they keep lighter
designs even with no weight limit.

`cheapest` first works out how much each group could cost and still reach the target, so a dear part
or a large `max_copies` makes little difference to it. It's slowest when a weight limit rules out
the designs that would be cheapest, and more so the more that adds to the cost.

**A target that's just within reach of a tight weight limit can take far longer than `best`.** For
one system of 39 components, `cheapest` took about 40 seconds, where `best` took 0.2 seconds. If you
only need to know whether the target can be reached, ask `best` with the same limits.

**If a weight limit puts your target out of reach,** `cheapest` says so within seconds, or within a
few times as long as `best` takes for the same limits. It's usually far quicker than `best` if the
weight limit does that alone. If it takes the cost limit too, expect about five times as long as
`best`, and now and then ten or more. So where even the best design is slow to find, this answer may
be slow too. Checking for it slows a long search that has both limits, usually by less than half.

These times are from bench/main.stet, where each component has three models, and costs and weights
seldom tie.

| System | Question | Time |
|-|-|-|
| 20, 50 or 100 components in series | best, with room for 5 spares | 0.01, 0.3 or 2 s |
| 2 of 3 lines, each of 15 components | best, with room for 5 spares | 0.5 s |
| 50 components in series | cheapest for 80% | 0.06 s |
| 50 components in series | cheapest for 99%, which nearly doubles the cost | 0.3 s |
| 50 components in series | cheapest for 99%, with a weight limit that makes the design a sixth lighter | 9 s |
| 50 components in series | cheapest for 99%, with a weight limit that rules it out | 0.3 s |
| 50 components in series | cheapest for 99%, with a weight limit and a cost limit that only rule it out together | 2.5 s |
| A dear engine and 50 components, with any number of copies | cheapest for 98% | 0.3 s |

Time also grows with the cube of the number of copies that are tried. For one component with one
model, `best` takes 0.5 s if the limits allow 1,000 copies, and 10 s if they allow 3,000.

A breakdown is worked out each time that you ask for it, and not during the search. It rates one
design for each subsystem, so a shared thing is gone through again for each that uses it. It takes
0.06 s for 50,000 subsystems of one part, and 1 s for 1,000 that all share a supply of 1,000 parts.

### With sharing
A thing that's in just one place is searched as if unshared. Otherwise, until the search has reached
all of a thing's places, it works out each design's chance both with that thing up and with it down.
So each thing whose places overlap with the others' doubles the work for a design, up to 256 times.
It matters more that a design is then kept unless another is as good in every one of those cases.
Far more may be kept, and time grows with the square of their number. Things that serve separate
parts of the system are dealt with one at a time, unless those parts meet as members of an
`at_least` group.

| System | Question | Time |
|-|-|-|
| Either of 2 lines of 20 components, on one supply | best, with room for 5 spares | 0.4 s, about as without sharing |
| 8 stages, with 2 buses for each pair of stages | best, with room for 5 spares | 0.05 s |
| 4 or 8 stages, all on the same 2 buses | best, with room for 5 spares | 0.02 or 6 s |
| Half of 4 or 8 units, on a ring of as many buses | best, with room for 3 spares | 0.003 or 50 s |

## What's proved
These hold for every system, with or without sharing, and every call that returns.
- A design's cost and weight are the exact sums of the parts that it lists, and are within the
  limits. `copies` counts those parts. Each component is in a design once, so a shared thing is paid
  for and weighed once.
- A design is one that your description allows, and its reliability is its true chance of working.
  That means the total chance of all the ways for its parts to work or fail that leave the system
  working, with each shared thing up or down in all of its places together.
- No design within the limits is more reliable than `best`'s, and raising a limit never makes that
  one less reliable.
- `cheapest`'s design reaches the target, and no cheaper one within the limits does.
- `best` and `cheapest` break ties as "Asking for a design" says, and return none only if there's no
  such design.
- For every design within the limits, `trade_offs` has one that's at least as reliable, and costs
  and weighs no more. Its designs are in order of cost and then weight, and none dominates another.
- A breakdown has exactly one line for each subsystem, in the order that you described them. A
  line's reliability is the true chance that its subsystem works with this design's parts, including
  the shared ones that another line pays for.
- A line's cost and weight are the exact sums of the parts that its subsystem is the first to use,
  and the lines add up to the design's cost and weight.
- A description is accepted if all of these hold, and is refused otherwise:
  - Each group needs from one to all of its members. Each component's `needed` is from 1 to
    `max_copies`, and its `min_copies` is from 0 to `max_copies`.
  - Each component has at least one model, and no two with the same name.
  - It has none of the four faults in "Sharing a supply". So a component is only ever in two places
    through a shared thing.
  - The least that it could cost, and the least that it could weigh, fit in an Int.
  - No `needed` or `min_copies` of a component is over a million. Nor is its `max_copies`, if it has
    a model that costs and weighs nothing.
- `reaches` and `compare` are exact. `to_fixed`, `to_chance` and printing round a reliability down,
  so it's never overstated. Printing keeps 18 places, though it may leave off zeros at the end. A
  printed design begins with its cost, weight and reliability.

## Where the proofs stop
- They take your word that parts fail independently. One real part that you describe under two names
  counts as two, so mark it as shared instead.
- A system that shares things is searched in a rearranged form, with each of them in it once. That
  form is proved to have just your components, and to work in just the outcomes in which your
  description does. The designs that are compared above are those of that form.
- They rely on the claims of Stet's own libraries, such as its big integers and its sort.
- They don't say that a call returns, or how soon. Some things aren't proved but are checked on
  every call, which panics if one is false: that indexes and sums are in range, that no model's
  chance is rounded, that no component has over a million copies to try, that the rearranged form is
  a valid system, and that a breakdown finds a subsystem for each part.

## What's only tested
The tests check each of these, but no proof covers them.
- Calls finish, and `cheapest` gives up on a target that's out of reach. That includes calls with
  the largest Int as `max_copies`, as long as a limit or the target holds the copies down. If
  nothing does, the call panics.
- Calls are quick when only both limits together hold the copies down, when a part is dear or never
  fails, and when a shared thing is described again.
- `cheapest` is quick to say that a weight limit puts a target out of reach, with or without a cost
  limit. It's proved to be right when it says so.
- A refusal gives the right `Problem`, with the right text. A printed design lists its parts, and a
  line of a breakdown is printed as shown above.
- With sharing, parts are listed where their shared thing first appears, and marking something
  that's in only one place changes no answer.
- The claims mean what this page says. On small random systems, with and without sharing, all three
  calls and their designs' breakdowns are compared with a model that tries every design, and every
  way that its parts could fail. Every digit of a design's and a line's reliability is checked on up
  to 12 parts with 18-place chances, and a design's on 60 like parts. `best` also finds two known
  optima of the Fyffe, Hines and Lee benchmark.
