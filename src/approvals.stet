// A manager's approval of an upgrade, which the phone is told of when it next claims.
import error
import ./phones { Phone, Upgrade }
import ./safety { Move, Obstacles }
import ./state { State }
import ./stored_safety
import ./versions { Version }

// Approves the upgrade if it's safe. Otherwise it changes nothing, and returns what forbids it.
pub fn approve(
  edit state: State,
  name: Text,
  to: Version,
  manager: Text,
  now: Moment,
) -> Obstacles {
  claim succeeds == ((old state).phones.row(name) is some(phone) and phone.upgrade is none)
  claim if succeeds and (old state).phones.row(name) is some(phone) {
    move = Move { name, phone, to }
    result == (old state).obstacles(move, now)
      and if stored_safety.is_safe(old state, move, now) {
        state.phones.row(name)
          == Phone { ..phone, upgrade: Upgrade { to, approved_by: manager, approved_at: now } }
      } else {
        identical(state, old state)
      }
  }

  // The store's rule judges an approval in the lab that's saved, and not in the one before it.
  claim if succeeds and result.are_none() {
    state.phones.row(name) is some(phone)
      and stored_safety.is_safe(state, Move { name, phone, to }, now)
      and state.phones.differs_only_at((old state).phones, name)
  }

  phone = state.phone(name)
  if phone.upgrade is not none {
    fail error.conflict("This phone already has an upgrade.", code: "upgrade_pending")
  }

  obstacles = state.obstacles(Move { name, phone, to }, now)
  if obstacles.are_none() {
    upgrade = Upgrade { to, approved_by: manager, approved_at: now }
    state.phones.put(name, Phone { ..phone, upgrade })
  }

  obstacles
}

pub fn withdraw(edit state: State, name: Str) {
  claim succeeds == ((old state).phones.row(name)?.upgrade?.is_issued == false)
  claim if succeeds {
    state.phones.row(name) is some(phone) and phone.upgrade is none
  }

  phone = state.phone(name)
  if error.found(phone.upgrade).is_issued {
    fail error.conflict("The phone has been told to upgrade.", code: "upgrade_issued")
  }

  state.phones.put(name, Phone { ..phone, upgrade: none })
}
