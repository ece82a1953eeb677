// Finds what has to change in each radio, to get from the plan in service to a new one.
import ./factory { Identity, Level }
import ./plan { Neighbor, Settings }

// The identity and the power are each an old value and a new one, or none if they stay.
pub data Update {
  identity: (Identity, Identity)?,
  power_dbm: (Level, Level)?,
  adds: List<Neighbor>,
  drops: List<Neighbor>,
}

pub type Action = new(Identity) | update(Update) | removed
pub data Change { radio: Text, action: Action }

// The new plan's radios come first, in its order, and then the removed ones by name.
pub fn between(in_service: [Settings], planned: [Settings]) -> List<Change> {
  // Making the listed changes to a radio gives its new settings, and one with none has them
  // already.
  claim every settings in planned {
    match plan.settings_for(in_service, settings.radio) {
      none => result.has(Change { radio: settings.radio, action: :new(settings.identity) })
      some(earlier) => are_alike(earlier, settings) or any change in result {
        change.radio == settings.radio
          and change.action is :update(update)
          and turns_into(update, earlier, settings)
      }
    }
  }

  claim every earlier in in_service {
    (any settings in planned { settings.radio == earlier.radio })
      or result.has(Change { radio: earlier.radio, action: :removed })
  }

  // Nothing else is listed.
  claim every change in result { is_called_for(change, in_service, planned) }

  removed =
    in_service.map(each => each.radio).filter(radio => plan.settings_for(planned, radio) is none)
  planned.filter_map(settings => change_to(settings, in_service))
    + removed.sorted().map(radio => Change { radio, action: :removed })
}

// They're the same, apart from a list's order and repeats.
spec fn are_alike(one: Settings, other: Settings) -> Bool {
  one.identity == other.identity
    and one.power_dbm == other.power_dbm
    and every listed: Neighbor { one.neighbors.has(listed) == other.neighbors.has(listed) }
}

// The update starts from `from`, ends at `to`, and has no part that changes nothing.
spec fn turns_into(update: Update, from: Settings, to: Settings) -> Bool {
  opaque
  has_identity = match update.identity {
    some((was, now)) => was == from.identity and now == to.identity and was != now
    none => from.identity == to.identity
  }

  has_power = match update.power_dbm {
    some((was, now)) => was == from.power_dbm and now == to.power_dbm and was != now
    none => from.power_dbm == to.power_dbm
  }

  has_identity and has_power and every listed: Neighbor {
    if from.neighbors.has(listed) {
      not update.adds.has(listed) and to.neighbors.has(listed) == not update.drops.has(listed)
    } else {
      not update.drops.has(listed) and to.neighbors.has(listed) == update.adds.has(listed)
    }
  }
}

spec fn is_called_for(change: Change, in_service: [Settings], planned: [Settings]) -> Bool {
  opaque
  match change.action {
    :new(identity) => plan.settings_for(in_service, change.radio) is none
      and any settings in planned {
        settings.radio == change.radio and settings.identity == identity
      }
    :update(update) => plan.settings_for(in_service, change.radio) is some(earlier)
      and any settings in planned {
        settings.radio == change.radio
          and not are_alike(earlier, settings)
          and turns_into(update, earlier, settings)
      }
    :removed => (any earlier in in_service { earlier.radio == change.radio })
      and every settings in planned { settings.radio != change.radio }
  }
}

fn change_to(settings: Settings, in_service: [Settings]) -> Change? {
  earlier = plan.settings_for(in_service, settings.radio)
    else return Change { radio: settings.radio, action: :new(settings.identity) }
  Change { radio: settings.radio, action: :update(try update_between(earlier, settings)) }
}

fn update_between(from: Settings, to: Settings) -> Update? {
  claim (result is none) == are_alike(from, to)
  claim if result is some(update) { turns_into(update, from, to) }

  update = Update {
    identity: if from.identity == to.identity { none } else { (from.identity, to.identity) },
    power_dbm: if from.power_dbm == to.power_dbm { none } else { (from.power_dbm, to.power_dbm) },
    adds: only_in(to.neighbors, from.neighbors),
    drops: only_in(from.neighbors, to.neighbors),
  }

  if update == Update { identity: none, power_dbm: none, adds: [], drops: [] } {
    none
  } else {
    update
  }
}

// Those on one list that aren't on the other, once each, by name and then by identity.
fn only_in(list: [Neighbor], other: [Neighbor]) -> List<Neighbor> {
  claim every listed: Neighbor {
    result.has(listed) == (list.has(listed) and not other.has(listed))
  }

  Set.of(list.filter(each => not other.has(each)))
    .keys()
    .sorted_by(each => (each.radio[..], each.identity))
}
