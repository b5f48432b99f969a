// Describes a system: its components, their candidate models, and the groups that they're in.

import ./builds { Build }
import ./parts { Load, Model }
import ./sharing { Shared, adding_first, max_shared, may_be_shared, things_in }
import ./specs/meanings { copies_in, permits }

// A component, a shared thing, or a group of systems. It stands for all of the designs that it
// allows.
pub type System {
  internal readonly kind: Kind,
  // How many of its copies or members have to work.
  internal readonly needed: Int,
  // No design costs less or weighs less than this, though there may be none that does both. It
  // leaves out the shared things, which aren't paid for in their places.
  internal readonly least: Load,
  // The shared thing that it is, for the members before it. Only wiring.stet makes such a member.
  internal readonly supplies: Frozen<Text>? = none,
}
  claim @supplies is none or @kind is :group(_)
  claim if @kind is :component(component) {
    1 <= @needed <= component.max_copies
      and @least.cost == component.min_copies * component.least_each.cost
      and @least.weight == component.min_copies * component.least_each.weight
  }

  claim if @kind is :shared(_) { @needed == 1 and @least == parts.no_load }

  claim if @kind is :group(members) {
    1 <= @needed <= members.size
      and @least.cost == members.sum(member => member.least.cost)
      and @least.weight == members.sum(member => member.least.weight)
  }

  // No component is in two places. A design's reliability is only true if its parts are
  // independent.
  claim if @kind is :group(members) { has_no_repeats(members.flat_map(member => names_in(member))) }

internal type Kind = component(Component) | shared(Shared) | group(List<System>)

internal type Component {
  internal readonly name: Text,
  internal readonly models: List<Model>,
  internal readonly min_copies: Int,
  internal readonly max_copies: Int,
  // The least that a copy costs, and the least that one weighs.
  internal readonly least_each: Load,
} where models.size > 0 and 0 <= min_copies <= max_copies
  claim is_least_of(@least_each, @models)

// The most copies of one component that a search will lay out. Each takes a slot in memory, and
// makes the exact arithmetic longer, so a search is already very slow with a tenth as many.
internal const max_slots = 1_000_000

// Why a description was refused.
pub type Problem =
  | no_models(Text)
  | repeated_model(Text, Text)
  | bad_copies(Text)
  | repeated_component(Text)
  | bad_group(Int, Int)
  | too_large
  | too_many_copies(Text)
  | conflicting_shared(Text)
  | repeated_shared(Text)
  | too_many_shared(Text)

pub Problem is Shown {
  fn text(self) -> Text {
    match self {
      :no_models(component) => "{component} has no models to choose from"
      :repeated_model(component, model) => "{component} has two models named {model}"
      :bad_copies(component) =>
        "{component} must have 1 <= needed <= max_copies and 0 <= min_copies <= max_copies"
      :repeated_component(component) => "two components are named {component}"
      :bad_group(needed, size) =>
        "a group needs {needed} of its {size} members, but must need from one to all of them"
      :too_large => "the least cost or weight of a group is too large for an Int"
      :too_many_copies(component) =>
        "{component} would have over {max_slots.with_commas()} copies, whatever the limits are"
      :conflicting_shared(name) => "the shared {name} has two different descriptions"
      :repeated_shared(name) => "a group lists the shared {name} twice"
      :too_many_shared(name) => "a system may share {max_shared} things, and {name} is one too many"
    }
  }
}

// A job that's done by up to `max_copies` parts, in any mix of these models. It works if at least
// `needed` of them do. A design has at least `min_copies`, which is `needed` if it's left out. With
// `min_copies: 0`, a design may leave the component out, and it then never works. For as many
// copies as the limits allow, pass `Int.max_value()` as `max_copies`.
pub fn System.component(
  name: Str,
  models: [Model],
  max_copies: Int,
  needed: Int = 1,
  min_copies: Int? = none,
) -> System fails Problem {
  claim succeeds == is_sensible_component(models, needed, min_copies else needed, max_copies)
  claim if succeeds {
    result.needed == needed
      and result.kind is :component(component)
      and component.name == name
      and component.models == models
      and component.min_copies == (min_copies else needed)
      and component.max_copies == max_copies
  }

  required = min_copies else needed
  if not (1 <= needed <= max_copies and 0 <= required <= max_copies) { fail :bad_copies(name) }
  if models.is_empty() { fail :no_models(name) }
  if first_repeat(models.map(model => model.name)) is some(model) {
    fail :repeated_model(name, model)
  }

  // No limit holds down the copies of a model that costs and weighs nothing.
  has_free_model = models.any(model => model.cost == 0 and model.weight == 0)
  if (if has_free_model { max_copies } else { max(needed, required) }) > max_slots {
    fail :too_many_copies(name)
  }

  least_each = least_of(models)
  least = Load {
    cost: required.checked_mul(least_each.cost) else fail :too_large,
    weight: required.checked_mul(least_each.weight) else fail :too_large,
  }

  component = Component { name, models, min_copies: required, max_copies, least_each }
  System { kind: :component(component), needed, least }
}

// Marks a component or a group as one real thing, which may then be a member of many groups. It's
// paid for once, and works in all of its places or fails in all of them. The same name with the
// same description is the same thing.
pub fn System.shared(name: Str, description: System) -> System fails Problem {
  spec inside = things_in(description)

  claim succeeds
    == (may_be_shared(inside) and inside.size < 8 and every other in inside { other.name != name })
  claim if succeeds {
    result.kind is :shared(it) and it.name == name and it.description.value == description
  }

  system = place_of(Shared { name, description: Frozen.of(description) })
  sharing.check(system)
  system
}

// One of the places where a shared thing is used.
internal fn place_of(take thing: Shared) -> System {
  System { kind: :shared(thing), needed: 1, least: parts.no_load }
}

// A group that works if all of its members do.
pub fn System.all_of(members: [System]) -> System fails Problem {
  claim succeeds == is_sensible_group(members.size, members)
  claim if succeeds { is_group(result, members.size, members) }

  System.at_least(members.size, members)
}

// A group that works if any of its members does.
pub fn System.any_of(members: [System]) -> System fails Problem {
  claim succeeds == is_sensible_group(1, members)
  claim if succeeds { is_group(result, 1, members) }

  System.at_least(1, members)
}

// A group that works if at least `needed` of its members do.
pub fn System.at_least(needed: Int, members: [System]) -> System fails Problem {
  claim succeeds == is_sensible_group(needed, members)
  claim if succeeds { is_group(result, needed, members) }

  if not (1 <= needed <= members.size) { fail :bad_group(needed, members.size) }

  var things = List<Shared>()
  alike = sharing.gather(members, edit things)
  if first_repeat(members.flat_map(member => member.shared_name())) is some(name) {
    fail :repeated_shared(name)
  }

  // The whole system has each shared thing's components once, beside its own.
  if not things.is_empty() {
    _ = total_of(members + things.map(thing => thing.description.value))
  }

  group(needed, alike)
}

internal fn group(needed: Int, take members: List<System>, supplies: Frozen<Text>? = none) -> System
    fails Problem {
  require 1 <= needed <= members.size

  claim succeeds == are_separate(old members)
  claim if succeeds {
    is_group(result, needed, old members) and result.supplies == supplies
  }

  least = total_of(members)
  System { kind: :group(members), needed, least, supplies }
}

// Returns the least load of separate systems, or fails if they can't be put together.
fn total_of(members: [System]) -> Load fails Problem {
  claim succeeds == are_separate(members)
  claim if succeeds {
    result.cost == members.sum(member => member.least.cost)
      and result.weight == members.sum(member => member.least.weight)
  }

  // A component that's in two places would be paid for twice, and taken to fail independently of
  // itself, which would overstate the worth of a backup that shares it.
  if first_repeat(members.flat_map(member => member.component_names())) is some(name) {
    fail :repeated_component(name)
  }

  var least = parts.no_load
  for member in members {
    least = least.plus_within(member.least, parts.largest_load) else fail :too_large
  }

  least
}

// It's a list of one if the system is a shared thing, and otherwise it's empty.
fn System.shared_name(self) -> List<Text> {
  claim result == shared_name_of(self)

  if @kind is :shared(thing) { [thing.name] } else { [] }
}

// Returns a component's system with no more than this many copies.
internal fn System.with_max_copies(self, max_copies: Int) -> System {
  proved require @kind is :component(all)
    and max(@needed, all.min_copies) <= max_copies <= all.max_copies

  claim result.needed == @needed and result.supplies is none
  claim every build: Build {
    permits(result, build) == (permits(self, build) and copies_in(build) <= max_copies)
  }

  :component(component) = @kind else panic("it's a component")
  System { ..self, kind: :component(Component { ..component, max_copies }) }
}

// Returns a group with other members in place of its own, which they have to resemble.
internal fn System.with_members(self, take members: List<System>) -> System {
  proved require @kind is :group(own) and own.size == members.size and every at, member in members {
    member.least == own[at].least and names_in(member) == names_in(own[at])
  }

  claim is_group(result, @needed, old members) and result.supplies == @supplies
  claim result.least == @least and names_in(result) == names_in(self)

  proof if @kind is :group(own) {
    flat_map_same(members, member => names_in(member), own, member => names_in(member))
  }

  System { kind: :group(members), needed: @needed, least: @least, supplies: @supplies }
}

fn least_of(models: [Model]) -> Load {
  require models.size > 0

  claim is_least_of(result, models)

  Load {
    cost: models.map(model => model.cost).min() else panic("there's a model"),
    weight: models.map(model => model.weight).min() else panic("there's a model"),
  }
}

internal fn System.component_names(self) -> List<Text> {
  claim result == names_in(self)

  var names = List<Text>()
  @add_names(edit names)
  names
}

fn System.add_names(self, edit names: List<Text>) {
  claim names == old names + names_in(self)

  match @kind {
    :component(component) => names.push(component.name)
    :shared(_) => {}
    :group(members) => for member in members { member.add_names(edit names) }
  }
}

fn first_repeat(names: [Text]) -> Text? {
  claim (result is none) == has_no_repeats(names)
  claim if result is some(name) { names.count_of(name) >= 2 }

  var seen = Set<Text>()
  for at, name in names {
    invariant every other: Text { seen.has(other) == names[..at].has(other) }

    if seen.has(name) { return name }

    seen.add(name)
  }

  none
}

// The rest is for the claims.

spec fn is_sensible_component(models: [Model], needed: Int, fewest: Int, most: Int) -> Bool {
  1 <= needed <= most
    and 0 <= fewest <= most
    and models.size > 0
    and models.all_distinct(model => model.name)
    // Its least cost and its least weight fit in an Int.
    and (any model in models { fewest * model.cost <= Int.max_value() })
    and (any model in models { fewest * model.weight <= Int.max_value() })
    // Limits could keep it to a million copies.
    and needed <= 1_000_000
    and fewest <= 1_000_000
    and (most <= 1_000_000 or every model in models { model.cost > 0 or model.weight > 0 })
}

spec fn is_sensible_group(needed: Int, members: [System]) -> Bool {
  things = adding_first([], members, members.size)
  1 <= needed <= members.size
    and are_separate(members)
    and may_be_shared(things)
    and has_no_repeats(members.flat_map(member => shared_name_of(member)))
    and are_separate(members + things.map(thing => thing.description.value))
}

spec fn are_separate(members: [System]) -> Bool {
  has_no_repeats(members.flat_map(member => names_in(member)))
    and members.sum(member => member.least.cost) <= Int.max_value()
    and members.sum(member => member.least.weight) <= Int.max_value()
}

spec fn shared_name_of(system: System) -> [Text] {
  if system.kind is :shared(thing) { [thing.name] } else { [] }
}

// The name of the component in each place, however deep it is, but for those of shared things.
internal spec fn names_in(system: System) -> List<Text> {
  match system.kind {
    :component(component) => [component.name]
    :shared(_) => []
    :group(members) => members.flat_map(member => names_in(member))
  }
}

internal spec fn has_no_repeats(names: [Text]) -> Bool { names.all_distinct(name => name) }

internal spec fn is_group(system: System, needed: Int, members: [System]) -> Bool {
  system.needed == needed and system.kind is :group(inside) and inside == members
}

spec fn is_least_of(least: Load, models: [Model]) -> Bool {
  (every model in models { least.cost <= model.cost and least.weight <= model.weight })
    and (any model in models { model.cost == least.cost })
    and any model in models { model.weight == least.weight }
}
