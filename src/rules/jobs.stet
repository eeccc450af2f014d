// The rules about accepting a job, keeping it and ending it. runs.stet has those about its runs.
import server/saved_state { Tx }
import ../access
import ../queue
import ../state { State }

pub fn keep(before: State, after: State, edit tx: Tx) {
  State { jobs, history, .. } = after

  within_quota = jobs.all_changes(before.jobs, (id, _, _) => {
    job = jobs.get(id) else return true
    before.jobs.has(id) or after.canceled_count(job.owner) < queue.max_canceled_jobs()
  })

  kept_within_quota =
    tx.keeps_rule("no job is accepted from someone who has too many canceled", within_quota)
  proved require kept_within_quota

  // A job stays as submitted, so only a new one can add to the count.
  few_urgent = jobs.all_changes(before.jobs, (id, _, _) => {
    job = jobs.get(id) else return true
    before.jobs.has(id) or not job.urgent or after.urgent_count(job.owner) <= 5
  })

  kept_few_urgent = tx.keeps_rule("nobody has more than five open urgent jobs", few_urgent)
  proved require kept_few_urgent

  none_lost = jobs.all_changes(before.jobs, (id, _, _) => {
    submitted = before.jobs.get(id) else return true
    if jobs.get(id) is some(job) { return job.is_same_request(submitted) }
    history.get(id) is some(ended)
      and ended.job.is_same_request(submitted)
      and ended.ended_at == tx.now
  })

  kept_none_lost =
    tx.keeps_rule("a job stays as submitted, and leaves only for the history", none_lost)
  proved require kept_none_lost

  rightly_ended = history.all_changes(before.history, (id, _, _) => {
    ended = history.get(id) else return true
    if before.history.has(id) { return true }
    job = before.jobs.get(id) else return false
    match ended.outcome {
      :passed | :failed => job.run is some(run) and access.is_phone(tx, run.phone)
      :canceled => job.owner == tx.user_id or access.is_manager(tx)
      :timed_out => job.timeouts >= 2
    }
  })

  kept_rightly_ended = tx.keeps_rule(
    "a job is only ended by its phone, its owner, a manager or a third timeout",
    rightly_ended,
  )
  proved require kept_rightly_ended

  remembered = history.all_old_rows(before.history, ended => tx.now - ended.ended_at >= 24h * 30)
  kept_remembered = tx.keeps_rule("an ended job is kept unchanged for 30 days", remembered)
  proved require kept_remembered

  tx.guard_rule(
    "the queue has at most 5,000 jobs, and 2,500 from one person",
    jobs.size() <= 5000 and jobs.count_by(it => it.owner, tx.user_id) <= 2500,
    message: "Too many jobs are waiting.",
  )
}
