// Describes a system: its components, their candidate models, and the groups that they're in.

import big { Nat }
import ./builds { Build }
import ./parts { Amount, Fitting, Load, Model }

// A component, or a group of systems. It stands for all of the designs that it allows.
pub type System {
  internal readonly shape: Shape,
  // How many of a group's members have to work. For a slot, it's 1.
  internal readonly needed: Int,
  // No design costs less or weighs less than this, though there may be none that does both.
  internal readonly least: Load,
  // Each of its designs' reliabilities is a fraction with this denominator.
  internal readonly outcomes: Nat,
}
  claim if @shape is :slot(fittings) {
    @needed == 1 and fittings.size > 0 and every fitting in fittings {
      fitting.outcomes == @outcomes.value() and @least.is_within(fitting.load)
    }
  }

  claim if @shape is :group(members) {
    1 <= @needed <= members.size
      and @least.cost == least_cost(members, members.size)
      and @least.weight == least_weight(members, members.size)
      and @outcomes.value() == joint_outcomes(members, members.size)
  }

// A slot is a place for one part. A component is a group with a slot for each copy that it may
// have.
internal type Shape = slot(List<Fitting>) | group(List<System>)

// Why a description was refused.
pub type Problem =
  | no_models(Text)
  | repeated_model(Text, Text)
  | bad_copies(Text)
  | repeated_component(Text)
  | bad_group(Int, Int)
  | too_large

pub Problem is Shown {
  fn text(self) -> Text {
    match self {
      :no_models(component) => "{component} has no models to choose from"
      :repeated_model(component, model) => "{component} has two models named {model}"
      :bad_copies(component) =>
        "{component} must have 1 <= needed <= max_copies and 0 <= min_copies <= max_copies"
      :repeated_component(component) => "two components are named {component}"
      :bad_group(needed, size) =>
        "a group needs {needed} of its {size} members, but must need from one to all of them"
      :too_large => "the least cost or weight of a group is too large for an Int"
    }
  }
}

// A job that's done by up to `max_copies` parts, in any mix of these models. It works if at least
// `needed` of them do. A design has at least `min_copies`, which is `needed` if it's left out. With
// `min_copies: 0`, a design may leave the component out, and it then never works.
pub fn System.component(
  name: Str,
  models: [Model],
  max_copies: Int,
  needed: Int = 1,
  min_copies: Int? = none,
) -> System fails Problem {
  claim if succeeds {
    result.needed == needed
      and result.shape is :group(slots)
      and slots.size == max_copies
      and every at, place in slots { offers(place, name, models, at >= (min_copies else needed)) }
  }

  required = min_copies else needed
  if not (1 <= needed <= max_copies and 0 <= required <= max_copies) { fail :bad_copies(name) }
  if models.is_empty() { fail :no_models(name) }
  if first_repeat(models.map(model => model.name)) is some(model) {
    fail :repeated_model(name, model)
  }

  outcomes = parts.common_denominator(models)
  fittings = models.map(model => Fitting.of(name, model, outcomes))
  filled = slot(fittings, outcomes)
  spare = slot([Fitting.empty(outcomes)] + fittings, outcomes)
  group(needed, List.filled(required, filled) + List.filled(max_copies - required, spare))
}

// A group that works if all of its members do.
pub fn System.all_of(members: [System]) -> System fails Problem {
  claim if succeeds { is_group(result, members.size, members) }

  System.at_least(members.size, members)
}

// A group that works if any of its members does.
pub fn System.any_of(members: [System]) -> System fails Problem {
  claim if succeeds { is_group(result, 1, members) }

  System.at_least(1, members)
}

// A group that works if at least `needed` of its members do.
pub fn System.at_least(needed: Int, members: [System]) -> System fails Problem {
  claim if succeeds { is_group(result, needed, members) }

  if not (1 <= needed <= members.size) { fail :bad_group(needed, members.size) }

  // A component that's in two places would be paid for twice, and taken to fail independently of
  // itself, which would overstate the worth of a backup that shares it.
  if first_repeat(members.flat_map(member => member.component_names())) is some(name) {
    fail :repeated_component(name)
  }

  group(needed, members)
}

fn slot(take fittings: List<Fitting>, outcomes: u64) -> System {
  proved require fittings.size > 0 and every fitting in fittings { fitting.outcomes == outcomes }

  var least = parts.largest_load
  for fitting in fittings {
    least.cost = min(least.cost, fitting.load.cost)
    least.weight = min(least.weight, fitting.load.weight)
  }

  System { shape: :slot(fittings), needed: 1, least, outcomes: Nat.from_u64(outcomes) }
}

fn group(needed: Int, take members: List<System>) -> System fails Problem {
  proved require 1 <= needed <= members.size

  var least = parts.no_load, outcomes = Nat.from_u64(1)
  for at, member in members {
    invariant outcomes.value() == joint_outcomes(members, at)

    least = least.plus_within(member.least, parts.largest_load) else fail :too_large
    outcomes = outcomes.mul(member.outcomes)
  }

  System { shape: :group(members), needed, least, outcomes }
}

// Returns the most that any of its designs costs.
internal fn System.dearest_cost(self) -> i128 {
  match @shape {
    :slot(fittings) =>
      fittings.map(fitting => fitting.load.cost).max() else panic("a slot has a model")
    :group(members) => members.sum(member => member.dearest_cost())
  }
}

// Returns the same system, but with parts that weigh nothing.
internal fn System.weightless(self) -> System {
  claim result.least.cost == @least.cost and result.least.weight == 0
  claim result.outcomes.value() == @outcomes.value()

  shape: Shape = match @shape {
    :slot(fittings) => :slot(fittings.map(fitting => fitting.weightless()))
    :group(members) => :group(members.map(member => member.weightless()))
  }

  System { shape, needed: @needed, least: Load { ..@least, weight: 0 }, outcomes: @outcomes }
}

// Returns each component's name once.
fn System.component_names(self) -> List<Text> {
  var names = List<Text>()
  @add_slot_names(edit names)
  names.dedup()  // A component's slots are next to each other.
  names
}

fn System.add_slot_names(self, edit names: List<Text>) {
  match @shape {
    :slot(fittings) => names.extend(fittings.filter_map(fitting => fitting.part?.component))
    :group(members) => for member in members { member.add_slot_names(edit names) }
  }
}

fn first_repeat(names: [Text]) -> Text? {
  var seen = Set<Text>()
  for name in names {
    if seen.has(name) { return name }
    seen.add(name)
  }

  none
}

// The rest is for the claims.

spec fn is_group(system: System, needed: Int, members: [System]) -> Bool {
  system.needed == needed and system.shape is :group(inside) and inside == members
}

// Whether it's a slot that takes any one of these models and no other, or nothing if that's
// allowed.
spec fn offers(system: System, component: Str, models: [Model], may_be_empty: Bool) -> Bool {
  first = Int(may_be_empty)
  system.shape is :slot(fittings)
    and fittings.size == first + models.size
    and (if may_be_empty { fittings[0].part is none })
    and every at, model in models {
      fittings[first + at].part is some(part)
        and part.component == component
        and part.model == model
    }
}

// Whether the build is one of the system's designs.
internal spec fn allows(system: System, build: Build) -> Bool {
  match system.shape {
    :slot(fittings) => build is :fitted(fitting) and fittings.has(fitting.value)
    :group(members) => allows_first(members, members.size, build)
  }
}

// Whether the build has a design for each of the first `count` members, and nothing else.
internal spec fn allows_first(members: [System], count: Int, build: Build) -> Bool {
  if count <= 0 or count > members.size { return count == 0 and build is :no_members }
  build is :joined(earlier, member)
    and allows_first(members, count - 1, earlier.value)
    and allows(members[count - 1], member.build.value)
    and member.needed == members[count - 1].needed
}

internal spec fn least_cost(members: [System], count: Int) -> Int {
  claim result >= 0

  if count <= 0 or count > members.size { return 0 }
  least_cost(members, count - 1) + members[count - 1].least.cost
}

internal spec fn least_weight(members: [System], count: Int) -> Int {
  claim result >= 0

  if count <= 0 or count > members.size { return 0 }
  least_weight(members, count - 1) + members[count - 1].least.weight
}

internal spec fn joint_outcomes(members: [System], count: Int) -> Int {
  if count <= 0 or count > members.size { return 1 }
  joint_outcomes(members, count - 1) * members[count - 1].outcomes.value()
}

// A system's `least` and `outcomes` are true of all its designs.
internal proof fn known_of_design(system: System, build: Build) {
  require allows(system, build)

  claim builds.cost_of(build) >= system.least.cost
    and builds.weight_of(build) >= system.least.weight
  claim builds.outcomes_of(build) == system.outcomes.value()

  if system.shape is :group(members) { known_of_first(members, members.size, build) }
}

internal proof fn known_of_first(members: [System], count: Int, build: Build) {
  require allows_first(members, count, build)

  claim builds.cost_of(build) >= least_cost(members, count)
  claim builds.weight_of(build) >= least_weight(members, count)
  claim builds.outcomes_of(build) == joint_outcomes(members, count)
  claim builds.size_of(build) == count

  if 0 < count <= members.size and build is :joined(earlier, member) {
    known_of_first(members, count - 1, earlier.value)
    known_of_design(members[count - 1], member.build.value)
  }
}
