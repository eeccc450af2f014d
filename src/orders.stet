// What a phone that asks for work is told to do, given the stored lab.
part promises/orders

import ./dispatch
import ./phones { Member, Phone }
import ./queue { Job, Run, could_run }
import ./safety { Move }
import ./state { State }
import ./stored_safety
import ./versions { Version }

pub type Order = run_job(Text, Job) | upgrade(Version) | wait

pub spec fn is_free(state: State, name: Str) -> Bool {
  every id: Text { not state.holds(name, id) }
}

pub spec fn has_safe_upgrade(state: State, name: Text, now: Moment) -> Bool {
  opaque
  state.phones.row(name) is some(phone)
    and phone.upgrade is some(upgrade)
    and stored_safety.is_safe(state, Move { name, phone, to: upgrade.to }, now)
}

// The order is to start the chosen job, or to wait if there's none.
spec fn starts(order: Order, chosen: Text?, state: State, run: Run) -> Bool {
  id = chosen else return order is :wait
  state.jobs.row(id) is some(waiting) and order == :run_job(id, Job { ..waiting, run })
}

pub fn due(state: State, name: Text, phone: Phone, now: Moment) -> Order {
  proved require state.phones.row(name) == phone

  spec new_run = Run { phone: name, version: phone.specs.version, started_at: now }

  claim if phone.bench is not none { result is :wait }

  // A phone that asks again has lost our reply or restarted, so it gets the same job.
  claim every id: Text {
    if phone.bench is none and state.holds(name, id) {
      result is :run_job(given, job) and given == id and state.jobs.row(id) == job
    }
  }

  // A safe upgrade comes before any new job. Until the phone is fit to install it, it rests, unless
  // dispatch finds it a job that's overdue.
  claim if phone.bench is none and is_free(state, name) and has_safe_upgrade(state, name, now) {
    if phone.reading is some(reading) and reading.battery >= 50 and reading.temperature <= 40 {
      result is :upgrade(to) and phone.upgrade?.to == to
    } else {
      chosen =
        dispatch.choose_while_resting(Member { name, phone }, state.fleet(), state.open_jobs(), now)
      starts(result, chosen, state, new_run)
    }
  }

  // Otherwise it gets what dispatch chooses, so all of that function's promises hold of the stored
  // lab.
  claim if phone.bench is none and is_free(state, name) and not has_safe_upgrade(state, name, now) {
    chosen = dispatch.choose(Member { name, phone }, state.fleet(), state.open_jobs(), now)
    starts(result, chosen, state, new_run)
  }

  if phone.bench is not none { return :wait }
  if state.job_held_by(name) is some((id, job)) { return :run_job(id, job) }

  // The lab may have changed since the approval, so an upgrade is judged again each time it's sent.
  // While it's unsafe the phone goes on with jobs, which may be what holds it up.
  var is_resting = false
  if phone.upgrade?.to is some(to) and state.obstacles(Move { name, phone, to }, now).are_none() {
    if phone.is_fit_to_upgrade() { return :upgrade(to) }
    is_resting = true
  }

  (member, fleet, jobs) = (Member { name, phone }, state.fleet(), state.open_jobs())
  chosen = if is_resting {
    dispatch.choose_while_resting(member, fleet, jobs, now)
  } else {
    dispatch.choose(member, fleet, jobs, now)
  }

  id = chosen else return :wait
  run = Run { phone: name, version: phone.specs.version, started_at: now }
  :run_job(id, Job { ..jobs[id], run })
}
