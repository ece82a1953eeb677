// Finds what has to change in each radio, to get from the plan in service to a new one.
import ./factory { Identity, Level }
import ./plan { Neighbor, Settings }

// The identity and the power are each an old value and a new one, or none if they stay.
pub data Update {
  identity: (Identity, Identity)?,
  power_dbm: (Level, Level)?,
  adds: List<Neighbor>,
  drops: List<Neighbor>,
}

pub type Action = new(Identity) | update(Update) | removed
pub data Change { radio: Text, action: Action }

// The new plan's radios come first, in its order, and then the removed ones by name.
pub fn between(in_service: [Settings], planned: [Settings]) -> List<Change> {
  removed =
    in_service.map(each => each.radio).filter(radio => plan.settings_for(planned, radio) is none)
  planned.filter_map(settings => change_to(settings, in_service))
    + removed.sorted().map(radio => Change { radio, action: :removed })
}

fn change_to(settings: Settings, in_service: [Settings]) -> Change? {
  earlier = plan.settings_for(in_service, settings.radio)
    else return Change { radio: settings.radio, action: :new(settings.identity) }
  Change { radio: settings.radio, action: :update(try update_between(earlier, settings)) }
}

fn update_between(from: Settings, to: Settings) -> Update? {
  update = Update {
    identity: if from.identity == to.identity { none } else { (from.identity, to.identity) },
    power_dbm: if from.power_dbm == to.power_dbm { none } else { (from.power_dbm, to.power_dbm) },
    adds: only_in(to.neighbors, from.neighbors),
    drops: only_in(from.neighbors, to.neighbors),
  }

  if update == Update { identity: none, power_dbm: none, adds: [], drops: [] } {
    none
  } else {
    update
  }
}

// Those on one list that aren't on the other, once each, by name and then by identity.
fn only_in(list: [Neighbor], other: [Neighbor]) -> List<Neighbor> {
  Set.of(list.filter(each => not other.has(each)))
    .keys()
    .sorted_by(each => (each.radio[..], each.identity))
}
