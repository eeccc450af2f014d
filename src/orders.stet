// What a phone that asks for work is told to do, given the stored lab.
import ./dispatch
import ./phones { Phone }
import ./queue { Job, Run }
import ./safety { Move }
import ./state { State }
import ./versions { Version }

pub type Order = run_job(Text, Job) | upgrade(Version) | wait

pub spec fn is_free(state: State, name: Str) -> Bool {
  every id: Text { not state.holds(name, id) }
}

pub spec fn has_safe_upgrade(state: State, name: Text, now: Moment) -> Bool {
  state.phones.row(name) is some(phone)
    and phone.upgrade is some(upgrade)
    and state.is_safe(Move { name, phone, to: upgrade.to }, now)
}

pub fn due(state: State, name: Text, phone: Phone, now: Moment) -> Order {
  proved require state.phones.row(name) == phone

  // A phone that asks again has lost our reply or restarted, so it gets the same job.
  claim every id: Text {
    if state.holds(name, id) {
      result is :run_job(given, job) and given == id and state.jobs.row(id) == job
    }
  }

  // A safe upgrade comes before any new job, and the phone rests until it's fit to install it.
  claim if is_free(state, name) and has_safe_upgrade(state, name, now) {
    if phone.reading is some(reading) and reading.battery >= 50 and reading.temperature <= 40 {
      result is :upgrade(to) and phone.upgrade?.to == to
    } else {
      result is :wait
    }
  }

  // Otherwise it gets what dispatch chooses, so all of that function's claims hold of the stored
  // lab.
  claim if is_free(state, name) and not has_safe_upgrade(state, name, now) {
    if dispatch.choose(phone, state.fleet(), state.open_jobs(), now) is some(id) {
      run = Run { phone: name, version: phone.specs.version, started_at: now }
      state.jobs.row(id) is some(waiting) and result == :run_job(id, Job { ..waiting, run })
    } else {
      result is :wait
    }
  }

  if state.job_held_by(name) is some((id, job)) { return :run_job(id, job) }

  // The lab may have changed since the approval, so an upgrade is judged again each time it's sent.
  // While it's unsafe the phone goes on with jobs, which may be what holds it up.
  if phone.upgrade?.to is some(to) and state.obstacles(Move { name, phone, to }, now).are_none() {
    return if phone.is_fit_to_upgrade() { :upgrade(to) } else { :wait }
  }

  jobs = state.open_jobs()
  id = dispatch.choose(phone, state.fleet(), jobs, now) else return :wait
  run = Run { phone: name, version: phone.specs.version, started_at: now }
  :run_job(id, Job { ..jobs[id], run })
}
