// Which shared things are down. It's all for the claims.

pub spec data Outage { things: List<Text> }

pub spec fn outage_of(things: [Text]) -> Outage { Outage { things } }

pub spec fn nothing_down() -> Outage { Outage { things: [] } }

pub spec fn Outage.has(self, thing: Text) -> Bool { @things.has(thing) }

// What's down for a group's earlier members, if a member that `supplies` this works.
pub spec fn if_up(supplies: Frozen<Text>?, down: Outage) -> Outage {
  name = supplies else return down
  Outage { things: down.things.filter(other => other != name.value) }
}

// The same, if it fails.
pub spec fn if_down(supplies: Frozen<Text>?, down: Outage) -> Outage {
  name = supplies else return down
  Outage { things: down.things + [name.value] }
}
