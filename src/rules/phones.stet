// The rules about what's on record of a phone, and how many phones and protected kinds there are.
// `State.rules` itself has the one that only a manager changes those.
import server/saved_state { Tx }
import ../access
import ../phones { Phone }
import ../state { State }

pub fn keep(before: State, after: State, edit tx: Tx) {
  State { phones, protected, .. } = after

  only_forward = phones.all_changes(before.phones, (name, _, phone) => {
    earlier = before.phones.get(name) else return true
    later = phone else return true
    earlier.specs.version <= later.specs.version
  })

  kept_only_forward = tx.keeps_rule("a phone never goes back to an older version", only_forward)
  proved require kept_only_forward

  self_reported = phones.all_changes(before.phones, (name, _, _) => {
    later = phones.get(name) else return true
    earlier = before.phones.get(name) else return later == Phone { specs: later.specs }
    Phone { upgrade, bench, strikes, streak, .. } = later  // These have rules of their own.
    later.specs == earlier.specs.at(later.specs.version)
      and (access.is_phone(tx, name)
        or later == Phone { ..earlier, upgrade, bench, strikes, streak })
  })

  kept_self_reported =
    tx.keeps_rule("only a phone reports for itself, and its hardware is fixed", self_reported)
  proved require kept_self_reported

  tx.guard_rule(
    "the lab has at most 200 phones",
    phones.size() <= 200,
    message: "The lab has too many phones.",
  )

  tx.guard_rule(
    "at most 200 kinds are protected",
    protected.size() <= 200,
    message: "Too many kinds are protected.",
  )
}
