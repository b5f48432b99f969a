// How many spares of each component the search for a target leaves room for. Any allowances give
// the same answer, so they only decide how long it takes.

import ./builds
import ./candidates { Candidate }
import ./parts { Amount, certain }
import ./systems { Component }

internal type Spares = Int where it >= 1

const first_allowance = 1

// Components of one grade share an allowance. A search only shows that the cheapest of several
// alternatives needs more, so it would otherwise take one for each of them. The other grades are
// left alone, since a part that takes dozens of copies shouldn't slow all the rest.
internal type Allowances { first: Spares, raised: Map<Grade, Spares> }

// About how dear and how reliable a component's cheapest model is, as powers of two.
data Grade { cost: Int, odds: Int }

// A component that may have more copies than the search leaves room for.
internal data Cap { component: Component, spares: Spares, most_copies: Int }

internal fn Allowances.new(first: Spares = first_allowance) -> Allowances {
  Allowances { first, raised: Map() }
}

internal fn Allowances.spares(self, component: Component) -> Spares {
  @raised.get(grade_of(component)) else @first
}

// Raises each cap that the design is over. `spare_weight` is how much more it could weigh.
internal fn Allowances.raise_for(edit self, design: Candidate, caps: [Cap], spare_weight: Amount) {
  copies = builds.parts_in(design.tally.build).group_by(part => part.component)
  exceeded = caps.filter(cap => (copies.get(cap.component.name)?.size else 0) > cap.most_copies)

  // A tie in cost goes to the most reliable, so a design gets all the free copies that fit. But
  // while it's over another cap too, it may turn out to be far from the answer.
  is_settled = exceeded.all(cap => free_copies(cap.component, spare_weight) > 0)
  for cap in exceeded {
    wanted = if is_settled { free_copies(cap.component, spare_weight) } else { 0 }
    spares = min(i128(cap.spares) + max(raise_from(cap.spares), wanted), cap.component.max_copies)
    @raised[grade_of(cap.component)] = max(@spares(cap.component), Spares(spares))
  }
}

// Each of the first few spares multiplies the designs that are kept, so trying too many costs more
// than another search would. Up to here, an allowance only grows by a third, plus one so that it
// always grows.
const few_spares = 8

// How many more spares to try next. An allowance goes 1, 2, 3, 5, 7 and 10. From there it doubles,
// so that a component that needs hundreds of copies only takes a few more searches.
internal fn raise_from(spares: Spares) -> Int {
  if spares < few_spares { 1 + spares / 3 } else { spares }
}

// How many copies that cost nothing, and can work, would fit in this weight.
fn free_copies(component: Component, weight: Amount) -> Int {
  free_models = component.models.filter(model => model.cost == 0 and model.chance > 0)
  lightest = free_models.map(model => model.weight).min() else return 0
  if lightest == 0 { component.max_copies } else { weight / lightest }
}

fn grade_of(component: Component) -> Grade {
  cheapest = component.models.min_by(model => (model.chance == 0, model.cost))
    else panic("a component has a model")
  works = cheapest.chance.units
  Grade { cost: cheapest.cost.bit_width(), odds: works.bit_width() - (certain - works).bit_width() }
}
