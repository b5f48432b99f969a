// Lays a system out for the search, with a slot for each copy that a component may have.

part proofs/placing

import ./builds { Build, cost_of, weight_of }
import ./layouts { Layout, allows, allows_first }
import ./narrowing
import ./parts { Fitting, Load }
import ./specs/gains { gain_while }
import ./specs/meanings { copies_in, has_copies_of, permits, permits_first }
import ./specs/outages { Outage }
import ./systems { Component, System, max_slots }

// Leaves out the copies that couldn't fit in `room`, and returns none if nothing could.
internal fn lay_out_within(system: System, room: Load) -> Layout? {
  claim if result is some(layout) {
    layout.needed == system.needed and every build: Build {
      if allows(layout, build) { permits(system, build) }
    }
  }

  claim every rival: Build {
    if permits(system, rival) and builds.fits(rival, room) {
      result is some(layout)
        and any build: Build { allows(layout, build) and stands_in_for(build, rival) }
    }
  }

  lay_out(try narrowing.within(system, room))
}

internal fn lay_out(system: System) -> Layout {
  claim is_layout_of(result, system)

  inside = match system.kind {
    :component(component) => slots_for(component)
    :shared(thing) => return layouts.place(thing.name)
    :group(members) => members.map(member => lay_out(member))
  }

  is_component = system.kind is :component(_)
  layout = layouts.group(system.needed, inside, system.supplies, is_component)
  proof laid_out(layout, system)
  layout
}

// The first `min_copies` slots have to be filled, and the rest may be left empty.
fn slots_for(component: Component) -> List<Layout> {
  claim are_slots_for(result, component)

  // Going on would run out of memory, which ends the whole program and doesn't say why.
  if component.max_copies > max_slots {
    panic("the limits leave room for over a million copies of a component, so lower max_copies")
  }

  outcomes = parts.common_denominator(component.models)
  fittings = component.models.map(model => Fitting.of(component.name, model, outcomes))
  filled = layouts.slot(fittings, outcomes)
  spare = layouts.slot([Fitting.empty(outcomes)] + fittings, outcomes)
  List.filled(component.min_copies, filled)
    + List.filled(component.max_copies - component.min_copies, spare)
}

// The rest is for the claims.

// Each of the layout's builds is a design for the system, and each design has a build to stand in
// for it.
internal spec fn is_layout_of(layout: Layout, system: System) -> Bool {
  layout.needed == system.needed
    and layout.supplies == system.supplies
    and (every build: Build {
      if allows(layout, build) { permits(system, build) }
    })
    and every rival: Build {
      if permits(system, rival) {
        any build: Build { allows(layout, build) and stands_in_for(build, rival) }
      }
    }
}

// Whether the build costs and weighs just what the rival does, and is no less reliable.
internal spec fn stands_in_for(build: Build, rival: Build) -> Bool {
  cost_of(build) == cost_of(rival)
    and weight_of(build) == weight_of(rival)
    and gains.is_no_weaker(build, rival)
}
