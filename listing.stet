// The order of a design's parts. The search moves shared things and their users about, so this puts
// the components back as they were described.

import ./sharing
import ./systems { System }

// Each component's position in the description. A shared thing's are where it first appears.
internal type Order { positions: Map<Text, Int> }

// Returns none if the system shares nothing, since its parts are then in order already.
internal fn order_of(system: System) -> Frozen<Order>? {
  claim if sharing.shares_nothing(system) { result is none }

  if sharing.things_of(system).is_empty() { return none }

  var order = Order { positions: Map() }, shared = Set<Text>()
  order.add(system, edit shared)
  Frozen.of(order)
}

internal fn Order.position(self, component: Text) -> Int {
  @positions.get(component) else panic("each part is for one of the system's components")
}

fn Order.add(edit self, system: System, edit shared: Set<Text>) {
  match system.kind {
    :component(component) => @positions[component.name] = @positions.size
    :shared(thing) => if not shared.has(thing.name) {
      shared.add(thing.name)
      @add(thing.description.value, edit shared)
    }
    :group(members) => for member in members { @add(member, edit shared) }
  }
}
