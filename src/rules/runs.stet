// The rules about a job's runs: where one starts, what may cut it short, and when there's a second.
import server/saved_state { Tx }
import ../access
import ../state { State }

pub fn keep(before: State, after: State, edit tx: Tx) {
  State { phones, jobs, history, .. } = after

  well_matched = jobs.all_changes(before.jobs, (id, was, _) => {
    job = jobs.get(id) else return true
    run = job.run else return true
    was?.run == job.run
      or (phones.get(run.phone) is some(phone) and job.conditions.are_met_by(phone, tx.now))
  })

  kept_well_matched =
    tx.keeps_rule("a job starts only on a phone that meets its conditions", well_matched)
  proved require kept_well_matched

  // So neither a new job nor another phone's claim can interrupt a run.
  uninterrupted = jobs.all_changes(before.jobs, (id, _, _) => {
    earlier = before.jobs.get(id) else return true
    later = jobs.get(id) else return true
    if later.timeouts != earlier.timeouts { return true }
    run = earlier.run else return true
    phone = phones.get(run.phone) else return true
    is_updated = before.phones.get(run.phone)?.specs != phone.specs
    later.run == earlier.run
      or phone.bench is not none
      or (access.is_phone(tx, run.phone)
        and (is_updated or later.first_failure != earlier.first_failure))
  })

  kept_uninterrupted = tx.keeps_rule(
    "a run that's cut short is a timeout, unless it failed or its phone has changed",
    uninterrupted,
  )
  proved require kept_uninterrupted

  // With the rule above, a job can't go round the queue without end by what it does to its phones.
  few_timeouts = jobs.all_changes(before.jobs, (id, _, _) => {
    earlier = before.jobs.get(id) else return true
    later = jobs.get(id) else return true
    later.timeouts == earlier.timeouts or earlier.timeouts < later.timeouts < 3
  })

  kept_few_timeouts =
    tx.keeps_rule("an open job's timeouts never go down, or reach three", few_timeouts)
  proved require kept_few_timeouts

  // A job that's left on a phone which has gone, or has another version, is as good as lost.
  none_stuck = phones.all_changes(before.phones, (name, _, _) => {
    earlier = before.phones.get(name) else return true
    (_, job) = after.job_held_by(name) else return true
    phones.get(name) is some(later)
      and (later.specs == earlier.specs or job.run?.version == later.specs.version)
  })

  kept_none_stuck =
    tx.keeps_rule("a phone that's retired or updated gives its job back", none_stuck)
  proved require kept_none_stuck

  failed_once = jobs.all_changes(before.jobs, (id, _, _) => {
    earlier = before.jobs.get(id) else return jobs.get(id)?.first_failure is none
    later = (jobs.get(id) else history.get(id)?.job) else return true
    if later.first_failure == earlier.first_failure { return true }
    earlier.rerun_failure
      and earlier.first_failure is none
      and earlier.run is some(run)
      and later.first_failure?.phone == run.phone
      and access.is_phone(tx, run.phone)
  })

  kept_failed_once = tx.keeps_rule(
    "a first failure is recorded once, by the job's phone, if the job asked for a second run",
    failed_once,
  )
  proved require kept_failed_once

  run_elsewhere = jobs.all_changes(before.jobs, (id, _, _) => {
    job = jobs.get(id) else return true
    failure = job.first_failure else return true
    job.run?.phone != failure.phone
  })

  kept_run_elsewhere =
    tx.keeps_rule("a second run is never on the phone that failed the first", run_elsewhere)
  proved require kept_run_elsewhere
}
