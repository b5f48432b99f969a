// How many spares of each model the search for a target leaves room for. Any sizes give the same
// answer, so they only decide how long it takes.

import ./builds
import ./candidates { Candidate }
import ./parts { Model, Part }

internal type Batch = Int where it >= 1

// With this size, a modest `max_copies` isn't capped at all.
const first_batch = 4

// Each model has its own size, since one that takes dozens of copies shouldn't slow all the rest.
internal type Sizes { raised: Map<(Text, Text), Batch> }

internal fn Sizes.new() -> Sizes { Sizes { raised: Map() } }

internal fn Sizes.batch(self, component: Text, model: Model) -> Batch {
  @raised.get((component, model.name)) else first_batch
}

// Doubles each batch that a perfect part stands in for, in any of these designs.
internal fn Sizes.raise_for(edit self, designs: [Candidate]) {
  var perfect = Set<Part>()
  for design in designs {
    perfect.extend(builds.parts_in(design.tally.build).filter(part => part.model.chance == 1))
  }

  for part in perfect {
    @raised[(part.component, part.model.name)] = 2 * @batch(part.component, part.model)
  }
}
