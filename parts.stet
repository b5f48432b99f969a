// The things that can be bought, and what they cost and weigh.

// A cost or a weight, as a whole number of any unit, such as cents or grams.
pub type Amount = Int where it >= 0

// Any number with up to 18 decimal places. It's how a Chance is made from text or a float, as in
// `Chance.of(try Fraction.read(text))`.
pub type Fraction = Decimal(18)

// A probability, written as in 0.995.
pub type Chance = Fraction where 0 <= it <= 1

// A candidate for a component. Each copy works with this chance, whatever the others do.
pub data Model { name: Text, chance: Chance, cost: Amount, weight: Amount = 0 }

// One copy of a model, fitted to a component.
pub data Part { component: Text, model: Model }

internal data Load { cost: Amount, weight: Amount }

internal fn Load.is_within(self, room: Load) -> Bool {
  @cost <= room.cost and @weight <= room.weight
}

// Returns the sum of two loads, or none if it's more than `room`. This can't overflow.
internal fn Load.plus_within(self, other: Load, room: Load) -> Load? {
  if @cost > room.cost - other.cost or @weight > room.weight - other.weight { return none }
  Load { cost: @cost + other.cost, weight: @weight + other.weight }
}

internal fn Load.minus(self, other: Load) -> Load {
  require other.is_within(self)

  Load { cost: @cost - other.cost, weight: @weight - other.weight }
}

internal const no_load = Load { cost: 0, weight: 0 }
internal const largest_load = Load { cost: Int.max_value(), weight: Int.max_value() }

// A chance of 1, in a Chance's units.
internal const certain = 1_000_000_000_000_000_000

// One way to fill a place for a part, which may be to leave it empty. It works in `ways` out of
// `outcomes` equally likely outcomes.
internal type Fitting {
  internal readonly part: Part?,
  internal readonly load: Load,
  internal readonly ways: u64,
  internal readonly outcomes: u64,
} where 0 < outcomes and ways <= outcomes
  claim if @part is some(part) {
    @load.cost == part.model.cost
      and @load.weight == part.model.weight
      and @ways * certain == part.model.chance.units * @outcomes
  } else {
    @load.cost == 0 and @load.weight == 0 and @ways == 0
  }

internal fn Fitting.empty(outcomes: u64) -> Fitting {
  Fitting { part: none, load: no_load, ways: 0, outcomes }
}

// `outcomes` has to come from `common_denominator`, so that the chance isn't rounded.
internal fn Fitting.of(component: Str, model: Model, outcomes: u64) -> Fitting {
  scaled = i128(model.chance.units) * outcomes
  if scaled % certain != 0 {
    panic("the denominator suits each of the component's models")
  }

  Fitting {
    part: Part { component, model },
    load: Load { cost: model.cost, weight: model.weight },
    ways: u64(scaled / certain),
    outcomes,
  }
}

// Returns the same fitting, but with a part that costs and weighs this much.
internal fn Fitting.with_load(self, load: Load) -> Fitting {
  part = @part else return self
  model = Model { ..part.model, cost: load.cost, weight: load.weight }
  Fitting { ..self, part: Part { ..part, model }, load }
}

// Returns the least number of outcomes of which each model's chance is a whole number. Keeping this
// small keeps the search's exact arithmetic short.
internal fn common_denominator(models: [Model]) -> u64 {
  var divisor = certain
  for model in models { divisor = divisor.gcd(model.chance.units) }
  u64(certain / divisor)
}
