// A system in the form that's searched: nested groups of slots, each of which takes one part.

import big { Nat }
import ./builds { Build }
import ./parts { Fitting, Load }

// A slot, a shared thing's place, or a group of layouts. It stands for all of the designs that it
// allows.
internal type Layout {
  internal readonly shape: Shape,
  // How many of a group's members have to work. For a slot or a place, it's 1.
  internal readonly needed: Int,
  // No design costs less or weighs less than this, though there may be none that does both.
  internal readonly least: Load,
  // Each of its designs' reliabilities is a fraction with this denominator.
  internal readonly outcomes: Nat,
  // The shared thing that it is, for the members before it in its group.
  internal readonly supplies: Frozen<Text>? = none,
  // Whether it's a group of slots for the copies of one component.
  internal readonly is_component: Bool = false,
}
  claim if @shape is :slot(fittings) {
    @needed == 1 and fittings.size > 0 and every fitting in fittings {
      fitting.outcomes == @outcomes.value() and @least.is_within(fitting.load)
    }
  }

  claim if @shape is :place(_) {
    @needed == 1 and @least == parts.no_load and @outcomes.value() == 1
  }

  claim if @shape is :group(members) {
    1 <= @needed <= members.size
      and @least.cost == least_cost(members, members.size)
      and @least.weight == least_weight(members, members.size)
      and @outcomes.value() == joint_outcomes(members, members.size)
  }

// A slot takes one part. A component is a group with a slot for each copy that it may have. A place
// takes none, and works if the shared thing with its name does.
internal type Shape = slot(List<Fitting>) | place(Text) | group(List<Layout>)

internal fn slot(take fittings: List<Fitting>, outcomes: u64) -> Layout {
  proved require fittings.size > 0 and every fitting in fittings { fitting.outcomes == outcomes }

  var least = parts.largest_load
  for fitting in fittings {
    least.cost = min(least.cost, fitting.load.cost)
    least.weight = min(least.weight, fitting.load.weight)
  }

  Layout { shape: :slot(fittings), needed: 1, least, outcomes: Nat.from_u64(outcomes) }
}

internal fn place(name: Text) -> Layout {
  Layout { shape: :place(name), needed: 1, least: parts.no_load, outcomes: Nat.from_u64(1) }
}

internal fn group(
  needed: Int,
  take members: List<Layout>,
  supplies: Frozen<Text>? = none,
  is_component: Bool = false,
) -> Layout {
  proved require 1 <= needed <= members.size

  var least = parts.no_load, outcomes = Nat.from_u64(1)
  for member in members {
    least = least.plus_within(member.least, parts.largest_load)
      else panic("a system whose least load overflows is refused")
    outcomes = outcomes.mul(member.outcomes)
  }

  Layout { shape: :group(members), needed, least, outcomes, supplies, is_component }
}

// A part is let off what it adds to its slot's least cost, if that's no more than `cost`, and what
// it adds to the least weight, if that's no more than `weight`. So a field that's left out waives
// nothing.
internal data Waiver { cost: Int = 0, weight: Int = 0 }

// A part is light if the weight limit has room for what it adds this many times over. Only a few
// heavier ones fit together, so they can decide what fits without leaving many designs undominated.
const light_parts_per_limit = 8

// The waiver for a rough search, which also ignores the weight of the light parts.
internal fn Waiver.rough(cost: Int, room: Load) -> Waiver {
  Waiver { cost, weight: room.weight / light_parts_per_limit }
}

// Returns a layout with far fewer undominated designs, in which each part is also offered without
// what's waived.
internal fn Layout.eased(self, waiver: Waiver) -> Layout {
  claim result.least == @least and result.outcomes.value() == @outcomes.value()
  claim widens(result, self)

  shape: Shape = match @shape {
    :slot(fittings) => {
      twins = fittings.map(it => {
        added = it.load.minus(@least)
        it.with_load(Load {
          cost: if added.cost <= waiver.cost { @least.cost } else { it.load.cost },
          weight: if added.weight <= waiver.weight { @least.weight } else { it.load.weight },
        })
      })

      :slot(fittings + twins.filter(it => not fittings.has(it)))
    }
    :place(name) => :place(name)
    :group(members) => :group(members.map(member => member.eased(waiver)))
  }

  proof if @shape is :group(members) and shape is :group(inside) {
    prove every build: Build {
      if allows_first(members, members.size, build) { allows_first(inside, members.size, build) }
    } by {
      wider_members(inside, members, members.size, build)
    }
  }

  Layout {
    shape,
    needed: @needed,
    least: @least,
    outcomes: @outcomes,
    supplies: @supplies,
    is_component: @is_component,
  }
}

// A slot is far dearer than another if its price would buy that one this many times over. Each such
// gap takes a rough search of its own, so the ordinary spread of prices shouldn't count as one.
const price_gap_ratio = 8

// Returns the prices that divide cheap slots from far dearer ones, highest first. A slot's price is
// the most that it can add to a design's cost.
internal fn Layout.price_gaps(self) -> List<Int> {
  prices = @upgrades().filter_map(it => it.max()).filter(it => it > 0).sorted()
  var gaps = List<Int>()
  for at in reverse 1..max(prices.size, 1) {
    if prices[at - 1] <= prices[at] / price_gap_ratio { gaps.push(prices[at - 1]) }
  }

  gaps
}

// Lists, for each slot, how much more than its least each of its fittings costs.
internal fn Layout.upgrades(self) -> List<List<Int>> {
  match @shape {
    :slot(fittings) => [fittings.map(it => it.load.cost - @least.cost)]
    :place(_) => []
    :group(members) => members.flat_map(member => member.upgrades())
  }
}

// The rest is for the claims.

// Whether the build is one of the layout's designs.
internal spec fn allows(layout: Layout, build: Build) -> Bool {
  match layout.shape {
    :slot(fittings) => build is :fitted(fitting) and fittings.has(fitting.value)
    :place(name) => build is :place(same) and same.value == name
    :group(members) => allows_first(members, members.size, build)
  }
}

// Whether the build has a design for each of the first `count` members, and nothing else.
internal spec fn allows_first(members: [Layout], count: Int, build: Build) -> Bool {
  if count <= 0 or count > members.size { return count == 0 and build is :no_members }
  build is :joined(earlier, member)
    and allows_first(members, count - 1, earlier.value)
    and allows(members[count - 1], member.build.value)
    and member.needed == members[count - 1].needed
    and member.supplies == members[count - 1].supplies
}

internal spec fn least_cost(members: [Layout], count: Int) -> Int {
  claim result >= 0

  if count <= 0 or count > members.size { return 0 }
  least_cost(members, count - 1) + members[count - 1].least.cost
}

internal spec fn least_weight(members: [Layout], count: Int) -> Int {
  claim result >= 0

  if count <= 0 or count > members.size { return 0 }
  least_weight(members, count - 1) + members[count - 1].least.weight
}

internal spec fn joint_outcomes(members: [Layout], count: Int) -> Int {
  if count <= 0 or count > members.size { return 1 }
  joint_outcomes(members, count - 1) * members[count - 1].outcomes.value()
}

// Whether `wide` can take the layout's place, and has all of its designs.
internal spec fn widens(wide: Layout, layout: Layout) -> Bool {
  wide.needed == layout.needed and wide.supplies == layout.supplies and every build: Build {
    if allows(layout, build) { allows(wide, build) }
  }
}

proof fn wider_members(inside: [Layout], members: [Layout], count: Int, build: Build) {
  require inside.size == members.size, every at, member in members { widens(inside[at], member) }

  claim if allows_first(members, count, build) { allows_first(inside, count, build) }

  if 0 < count <= members.size and build is :joined(earlier, _) {
    wider_members(inside, members, count - 1, earlier.value)
  }
}

// A layout's `least` and `outcomes` are true of all its designs.
internal proof fn known_of_design(layout: Layout, build: Build) {
  require allows(layout, build)

  claim builds.cost_of(build) >= layout.least.cost
    and builds.weight_of(build) >= layout.least.weight
  claim builds.outcomes_of(build) == layout.outcomes.value()

  if layout.shape is :group(members) { known_of_first(members, members.size, build) }
}

internal proof fn known_of_first(members: [Layout], count: Int, build: Build) {
  require allows_first(members, count, build)

  claim builds.cost_of(build) >= least_cost(members, count)
  claim builds.weight_of(build) >= least_weight(members, count)
  claim builds.outcomes_of(build) == joint_outcomes(members, count)
  claim builds.size_of(build) == count

  if 0 < count <= members.size and build is :joined(earlier, member) {
    known_of_first(members, count - 1, earlier.value)
    known_of_design(members[count - 1], member.build.value)
  }
}
