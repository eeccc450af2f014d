// The rules about the bench, and the strikes that lead to it.
import server/saved_state { Tx }
import ../access
import ../state { State }

pub fn keep(before: State, after: State, edit tx: Tx) {
  State { phones, .. } = after

  rightly_benched = phones.all_changes(before.phones, (name, _, _) => {
    earlier = before.phones.get(name) else return true
    later = phones.get(name) else return true
    is_fifth_strike = earlier.strikes == 4 and later.strikes == 5 and later.bench is not none
    later.bench == earlier.bench or access.is_manager(tx) or is_fifth_strike
  })

  kept_rightly_benched = tx.keeps_rule(
    "only a manager or a fifth strike benches a phone, and only a manager returns it",
    rightly_benched,
  )
  proved require kept_rightly_benched

  // A benched phone meets no conditions, so `well_matched` in runs.stet keeps it from getting
  // another job.
  idle_on_bench = phones.all_changes(before.phones, (name, was, _) => {
    phone = phones.get(name) else return true
    phone.bench is none
      or ((was?.bench is not none or after.job_held_by(name) is none)
        and (not phone.is_upgrading() or was?.upgrade == phone.upgrade))
  })

  kept_idle_on_bench =
    tx.keeps_rule("a benched phone gives its job back, and isn't told to upgrade", idle_on_bench)
  proved require kept_idle_on_bench

  rightly_struck = phones.all_changes(before.phones, (name, _, _) => {
    earlier = before.phones.get(name) else return true
    later = phones.get(name) else return true
    later.strikes <= earlier.strikes
      or (later.strikes - 1 == earlier.strikes
        and earlier.bench is none
        and has_passed_a_failure_of(name, before, after))
  })

  kept_rightly_struck = tx.keeps_rule(
    "a phone in service gets a strike only as a job that it failed passes",
    rightly_struck,
  )
  proved require kept_rightly_struck

  rightly_cleared = phones.all_changes(before.phones, (name, _, _) => {
    earlier = before.phones.get(name) else return true
    later = phones.get(name) else return true
    (later.strikes >= earlier.strikes and later.streak == earlier.streak)
      or access.is_phone(tx, name)
      or access.is_manager(tx)
  })

  kept_rightly_cleared =
    tx.keeps_rule("only a phone itself or a manager clears its strikes", rightly_cleared)
  proved require kept_rightly_cleared
}

// Whether a job that this phone had failed has passed in this change.
fn has_passed_a_failure_of(phone: Str, before: State, after: State) -> Bool {
  not after.history.all_changes(before.history, (id, _, _) => {
    ended = after.history.get(id) else return true
    ended.outcome is not :passed or ended.job.barred() != phone
  })
}
