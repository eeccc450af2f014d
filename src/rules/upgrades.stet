// The rules about an upgrade, from its approval until it ends. bench.stet has the one that a
// benched phone isn't told to upgrade.
import server/saved_state { Tx }
import ../access
import ../safety { Move }
import ../state { State }

pub fn keep(before: State, after: State, edit tx: Tx) {
  State { phones, .. } = after

  only_approved = phones.all_changes(before.phones, (name, was, _) => {
    upgrade = phones.get(name)?.upgrade else return true
    was?.upgrade?.to == upgrade.to or access.is_manager(tx)
  })

  kept_only_approved = tx.keeps_rule("only a manager approves an upgrade", only_approved)
  proved require kept_only_approved

  approved_safely = phones.all_changes(before.phones, (name, was, _) => {
    phone = phones.get(name) else return true
    to = phone.upgrade?.to else return true
    was?.upgrade?.to == to or after.obstacles(Move { name, phone, to }, tx.now).are_none()
  })

  kept_approved_safely = tx.keeps_rule("an upgrade is only approved if it's safe", approved_safely)
  proved require kept_approved_safely

  // So nothing but a new approval, not even sending the order again, restarts its two hours.
  rightly_dated = phones.all_changes(before.phones, (name, was, _) => {
    upgrade = phones.get(name)?.upgrade else return true
    if was?.upgrade?.to == upgrade.to { return was?.upgrade?.approved_at == upgrade.approved_at }
    upgrade.approved_at == tx.now
  })

  kept_rightly_dated = tx.keeps_rule("an approval keeps the time that it was made", rightly_dated)
  proved require kept_rightly_dated

  approval_stands = phones.all_changes(before.phones, (name, _, _) => {
    earlier = before.phones.get(name) else return true
    later = phones.get(name) else return true
    upgrade = earlier.upgrade else return true
    is_new_failure = later.failed_upgrade == upgrade.to
      and (upgrade.is_issued or earlier.failed_upgrade != upgrade.to)
    later.upgrade?.to == upgrade.to
      or access.is_manager(tx)
      or later.specs.version >= upgrade.to
      or is_new_failure
  })

  kept_approval_stands = tx.keeps_rule(
    "an approval stands until it's withdrawn, installed or newly failed",
    approval_stands,
  )
  proved require kept_approval_stands

  issued_safely = phones.all_changes(before.phones, (name, was, _) => {
    phone = phones.get(name) else return true
    upgrade = phone.upgrade else return true
    not upgrade.is_issued
      or was?.upgrade == phone.upgrade
      or after.obstacles(Move { name, phone, to: upgrade.to }, tx.now).are_none()
  })

  kept_issued_safely = tx.keeps_rule("an upgrade is only issued if it's safe", issued_safely)
  proved require kept_issued_safely

  // Only the phone knows whether it has installed the upgrade, failed to, or missed the order.
  not_withdrawn = phones.all_changes(before.phones, (name, _, _) => {
    earlier = before.phones.get(name) else return true
    later = phones.get(name) else return true
    not earlier.is_upgrading() or later.upgrade == earlier.upgrade or access.is_phone(tx, name)
  })

  kept_not_withdrawn = tx.keeps_rule("an issued upgrade isn't withdrawn", not_withdrawn)
  proved require kept_not_withdrawn
}
