// Records which part went in each slot.

import ./parts { Fitting, Part }

// A filled slot, or the members of a group so far. Builds that begin alike share their beginning.
internal type Build = fitted(Frozen<Fitting>) | no_members | joined(Frozen<Build>, Member)

// A group's latest member, which works if `needed` of its own members do.
internal data Member { build: Frozen<Build>, needed: Int }

// Lists the parts in the order of their slots. It doesn't recurse, since a wide group is a deep
// build.
internal fn parts_in(take build: Frozen<Build>) -> List<Part> {
  var found = List<Part>(), pending: List<Frozen<Build>> = [build]
  while pending.pop() is some(next) {
    match next.value {
      :fitted(fitting) => if fitting.part is some(part) { found.push(part) }
      :no_members => {}
      :joined(earlier, member) => {
        pending.push(member.build)
        pending.push(earlier)
      }
    }
  }

  found
}
