// Describes a system: its components, their candidate models, and the groups that they're in.

import big { Nat }
import ./parts { Amount, Fitting, Load, Model }

// A component, or a group of systems. It stands for all of the designs that it allows.
pub type System {
  internal readonly shape: Shape,
  // How many of a group's members have to work. For a slot, it's 1.
  internal readonly needed: Int,
  // No design costs less or weighs less than this, though there may be none that does both.
  internal readonly least: Load,
  // Each of its designs' reliabilities is a fraction with this denominator.
  internal readonly outcomes: Nat,
}

// A slot is a place for one part. A component is a group with a slot for each copy that it may
// have.
internal type Shape = slot(List<Fitting>) | group(List<System>)

// Why a description was refused.
pub type Problem =
  | no_models(Text)
  | repeated_model(Text, Text)
  | bad_copies(Text)
  | repeated_component(Text)
  | bad_group(Int, Int)
  | too_large

pub Problem is Shown {
  fn text(self) -> Text {
    match self {
      :no_models(component) => "{component} has no models to choose from"
      :repeated_model(component, model) => "{component} has two models named {model}"
      :bad_copies(component) =>
        "{component} must have 1 <= needed <= max_copies and 0 <= min_copies <= max_copies"
      :repeated_component(component) => "two components are named {component}"
      :bad_group(needed, size) =>
        "a group needs {needed} of its {size} members, but must need from one to all of them"
      :too_large => "the least cost or weight of a group is too large for an Int"
    }
  }
}

// A job that's done by up to `max_copies` parts, in any mix of these models. It works if at least
// `needed` of them do. A design has at least `min_copies`, which is `needed` if it's left out. With
// `min_copies: 0`, a design may leave the component out, and it then never works.
pub fn System.component(
  name: Str,
  models: [Model],
  max_copies: Int,
  needed: Int = 1,
  min_copies: Int? = none,
) -> System fails Problem {
  required = min_copies else needed
  if not (1 <= needed <= max_copies and 0 <= required <= max_copies) { fail :bad_copies(name) }
  if models.is_empty() { fail :no_models(name) }
  if first_repeat(models.map(model => model.name)) is some(model) {
    fail :repeated_model(name, model)
  }

  outcomes = parts.common_denominator(models)
  fittings = models.map(model => Fitting.of(name, model, outcomes))
  filled = slot(fittings, outcomes)
  spare = slot([Fitting.empty(outcomes)] + fittings, outcomes)
  group(needed, List.filled(required, filled) + List.filled(max_copies - required, spare))
}

// A group that works if all of its members do.
pub fn System.all_of(members: [System]) -> System fails Problem {
  System.at_least(members.size, members)
}

// A group that works if any of its members does.
pub fn System.any_of(members: [System]) -> System fails Problem { System.at_least(1, members) }

// A group that works if at least `needed` of its members do.
pub fn System.at_least(needed: Int, members: [System]) -> System fails Problem {
  if not (1 <= needed <= members.size) { fail :bad_group(needed, members.size) }

  // A component that's in two places would be paid for twice, and taken to fail independently of
  // itself, which would overstate the worth of a backup that shares it.
  if first_repeat(members.flat_map(member => member.component_names())) is some(name) {
    fail :repeated_component(name)
  }

  group(needed, members)
}

fn slot(take fittings: List<Fitting>, outcomes: u64) -> System {
  var least = parts.largest_load
  for fitting in fittings {
    least.cost = min(least.cost, fitting.load.cost)
    least.weight = min(least.weight, fitting.load.weight)
  }

  System { shape: :slot(fittings), needed: 1, least, outcomes: Nat.from_u64(outcomes) }
}

fn group(needed: Int, take members: List<System>) -> System fails Problem {
  var least = parts.no_load, outcomes = Nat.from_u64(1)
  for member in members {
    least = least.plus_within(member.least, parts.largest_load) else fail :too_large
    outcomes = outcomes.mul(member.outcomes)
  }

  System { shape: :group(members), needed, least, outcomes }
}

// Returns the most that any of its designs costs.
internal fn System.dearest_cost(self) -> i128 {
  match @shape {
    :slot(fittings) =>
      fittings.map(fitting => fitting.load.cost).max() else panic("a slot has a model")
    :group(members) => members.sum(member => member.dearest_cost())
  }
}

// Returns the same system, but with parts that weigh nothing.
internal fn System.weightless(self) -> System {
  shape: Shape = match @shape {
    :slot(fittings) => :slot(fittings.map(fitting => fitting.weightless()))
    :group(members) => :group(members.map(member => member.weightless()))
  }

  System { shape, needed: @needed, least: Load { ..@least, weight: 0 }, outcomes: @outcomes }
}

// Returns each component's name once.
fn System.component_names(self) -> List<Text> {
  var names = List<Text>()
  @add_slot_names(edit names)
  names.dedup()  // A component's slots are next to each other.
  names
}

fn System.add_slot_names(self, edit names: List<Text>) {
  match @shape {
    :slot(fittings) => names.extend(fittings.filter_map(fitting => fitting.part?.component))
    :group(members) => for member in members { member.add_slot_names(edit names) }
  }
}

fn first_repeat(names: [Text]) -> Text? {
  var seen = Set<Text>()
  for name in names {
    if seen.has(name) { return name }
    seen.add(name)
  }

  none
}
