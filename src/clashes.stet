// Why no phone could run a job.
import ./matching { Kind, Condition, satisfies, is_of_kind }
import ./phones { Specs }

// Some of a job's conditions.
pub data Subset { system: Bool, model: Bool, version: Bool, screen: Bool }

fn Subset.has(self, condition: Condition) -> Bool {
  match condition {
    :system => @system
    :model => @model
    :version => @version
    :screen => @screen
  }
}

pub fn Subset.list(self) -> List<Condition> {
  claim result.has(:system) == @system and result.has(:model) == @model
  claim result.has(:version) == @version and result.has(:screen) == @screen

  Condition.all.filter(condition => @has(condition))
}

// Whether any one phone meets all of these conditions.
spec fn can_be_met(subset: Subset, kind: Kind, fleet: [Specs]) -> Bool {
  any specs in fleet {
    (not subset.system or satisfies(specs, kind, :system))
      and (not subset.model or satisfies(specs, kind, :model))
      and (not subset.version or satisfies(specs, kind, :version))
      and (not subset.screen or satisfies(specs, kind, :screen))
  }
}

// No phone meets these conditions together, and dropping any one of them would mend that.
spec fn is_clash(subset: Subset, kind: Kind, fleet: [Specs]) -> Bool {
  not can_be_met(subset, kind, fleet)
    and (not subset.system or can_be_met(Subset { ..subset, system: false }, kind, fleet))
    and (not subset.model or can_be_met(Subset { ..subset, model: false }, kind, fleet))
    and (not subset.version or can_be_met(Subset { ..subset, version: false }, kind, fleet))
    and (not subset.screen or can_be_met(Subset { ..subset, screen: false }, kind, fleet))
}

// Returns every clash among a kind's conditions. In a lab with no phones, the only one is empty.
pub fn find(kind: Kind, fleet: [Specs]) -> List<Subset> {
  claim every subset: Subset { result.has(subset) == is_clash(subset, kind, fleet) }

  // A job that can't run is never left without a reason, and one that can is never given one.
  claim result.is_empty() == any specs in fleet { is_of_kind(specs, kind) }

  if fleet.any(specs => kind.includes(specs)) { return [] }
  all_subsets.filter(subset => clashes(subset, kind, fleet))
}

const all_subsets: List<Subset> = List.filled_by(16, bits => {
  Subset {
    system: (bits & 1) != 0,
    model: (bits & 2) != 0,
    version: (bits & 4) != 0,
    screen: (bits & 8) != 0,
  }
})

fn clashes(subset: Subset, kind: Kind, fleet: [Specs]) -> Bool {
  claim result == is_clash(subset, kind, fleet)

  not is_met(subset, kind, fleet)
    and subset.list().all(dropped => is_met(subset.without(dropped), kind, fleet))
}

fn Subset.without(self, condition: Condition) -> Subset {
  match condition {
    :system => Subset { ..self, system: false }
    :model => Subset { ..self, model: false }
    :version => Subset { ..self, version: false }
    :screen => Subset { ..self, screen: false }
  }
}

fn is_met(subset: Subset, kind: Kind, fleet: [Specs]) -> Bool {
  claim result == can_be_met(subset, kind, fleet)

  fleet.any(specs => Condition.all.all(one => not subset.has(one) or kind.allows(specs, one)))
}
