// What a phone that asks for work is told to do, given the stored lab.
import ./dispatch
import ./phones { Member, Phone }
import ./queue { Job, Run, could_run }
import ./safety { Move }
import ./state { State }
import ./stored_safety
import ./versions { Version }

pub type Order = run_job(Text, Job) | upgrade(Version) | wait

pub spec fn is_free(state: State, name: Str) -> Bool {
  every id: Text { not state.holds(name, id) }
}

pub spec fn has_safe_upgrade(state: State, name: Text, now: Moment) -> Bool {
  opaque
  state.phones.row(name) is some(phone)
    and phone.upgrade is some(upgrade)
    and stored_safety.is_safe(state, Move { name, phone, to: upgrade.to }, now)
}

// The order is to start the chosen job, or to wait if there's none.
spec fn starts(order: Order, chosen: Text?, state: State, run: Run) -> Bool {
  id = chosen else return order is :wait
  state.jobs.row(id) is some(waiting) and order == :run_job(id, Job { ..waiting, run })
}

pub fn due(state: State, name: Text, phone: Phone, now: Moment) -> Order {
  proved require state.phones.row(name) == phone

  spec new_run = Run { phone: name, version: phone.specs.version, started_at: now }

  claim if phone.bench is not none { result is :wait }

  // A phone that asks again has lost our reply or restarted, so it gets the same job.
  claim every id: Text {
    if phone.bench is none and state.holds(name, id) {
      result is :run_job(given, job) and given == id and state.jobs.row(id) == job
    }
  }

  // A safe upgrade comes before any new job. Until the phone is fit to install it, it rests, unless
  // dispatch finds it a job that's overdue.
  claim if phone.bench is none and is_free(state, name) and has_safe_upgrade(state, name, now) {
    if phone.reading is some(reading) and reading.battery >= 50 and reading.temperature <= 40 {
      result is :upgrade(to) and phone.upgrade?.to == to
    } else {
      chosen =
        dispatch.choose_while_resting(Member { name, phone }, state.fleet(), state.open_jobs(), now)
      starts(result, chosen, state, new_run)
    }
  }

  // Otherwise it gets what dispatch chooses, so all of that function's promises hold of the stored
  // lab.
  claim if phone.bench is none and is_free(state, name) and not has_safe_upgrade(state, name, now) {
    chosen = dispatch.choose(Member { name, phone }, state.fleet(), state.open_jobs(), now)
    starts(result, chosen, state, new_run)
  }

  if phone.bench is not none { return :wait }
  if state.job_held_by(name) is some((id, job)) { return :run_job(id, job) }

  // The lab may have changed since the approval, so an upgrade is judged again each time it's sent.
  // While it's unsafe the phone goes on with jobs, which may be what holds it up.
  var is_resting = false
  if phone.upgrade?.to is some(to) and state.obstacles(Move { name, phone, to }, now).are_none() {
    if phone.is_fit_to_upgrade() { return :upgrade(to) }
    is_resting = true
  }

  (member, fleet, jobs) = (Member { name, phone }, state.fleet(), state.open_jobs())
  chosen = if is_resting {
    dispatch.choose_while_resting(member, fleet, jobs, now)
  } else {
    dispatch.choose(member, fleet, jobs, now)
  }

  id = chosen else return :wait
  run = Run { phone: name, version: phone.specs.version, started_at: now }
  :run_job(id, Job { ..jobs[id], run })
}

// ## The harm that must not happen

// Say that a phone with no safe upgrade could run a waiting job. Then some such phone doesn't pass
// over it, and is told to run a job, which is its own if it's busy. So a job is never left to a
// phone that's resting.
pub proof fn some_phone_goes_to_work(state: State, id: Text, job: Job, able: Text, now: Moment) {
  require state.jobs.row(id) == job and job.run is none
  require state.phones.row(able) is some(phone)
    and could_run(able, phone, job, now)
    and not phone.is_upgrading()
  require not has_safe_upgrade(state, able, now)
  require state.fleet() returns _ and state.open_jobs() returns _

  claim any name: Text {
    state.phones.row(name) is some(phone)
      and dispatch.is_on_offer(Member { name, phone }, job, state.fleet(), state.open_jobs(), now)
      and not has_safe_upgrade(state, name, now)
      and if due(state, name, phone, now) returns order { order is :run_job(_, _) }
  }

  (fleet, jobs) = (state.fleet(), state.open_jobs())
  dispatch.some_phone_is_willing(id, fleet, jobs, now)

  // `able` only passes over the job for a phone that has no upgrade.
  prove any name: Text {
    state.phones.row(name) is some(phone)
      and dispatch.is_on_offer(Member { name, phone }, job, fleet, jobs, now)
      and (name == able or phone.upgrade is none)
  }
}

// Once a job has waited 30 minutes, the phones that could run it aren't all kept idle, whatever
// upgrades they have. One is told to run a job or to upgrade.
pub proof fn no_job_waits_on_idle_phones(
  state: State,
  id: Text,
  job: Job,
  able: Text,
  now: Moment,
) {
  require state.jobs.row(id) == job and job.run is none and now - job.submitted_at >= 30m
  require state.phones.row(able) is some(phone)
    and could_run(able, phone, job, now)
    and not phone.is_upgrading()
  require state.fleet() returns _ and state.open_jobs() returns _

  claim any name: Text {
    state.phones.row(name) is some(phone)
      and could_run(name, phone, job, now)
      and if due(state, name, phone, now) returns order { order is not :wait }
  }

  // Either some phone with no upgrade could run the job, or it's overdue and `able` won't rest.
  rows = state.phones.entries()
  if rows.first_where(((name, other)) => other.upgrade is none and could_run(name, other, job, now))
      is some((working, _)) {
    some_phone_goes_to_work(state, id, job, working, now)
  } else if not has_safe_upgrade(state, able, now) {
    some_phone_goes_to_work(state, id, job, able, now)
  } else {
    prove dispatch.is_overdue(job, state.fleet(), now)
  }
}

// Once an urgent job has waited five minutes, no free phone that could run it is left idle or given
// an ordinary job or a new urgent one, unless it has a safe upgrade.
pub proof fn urgent_job_is_not_passed_over(
  state: State,
  name: Text,
  phone: Phone,
  id: Text,
  job: Job,
  now: Moment,
) {
  require state.phones.row(name) == phone
  require is_free(state, name) and not has_safe_upgrade(state, name, now)
  require state.jobs.row(id) == job and job.run is none and could_run(name, phone, job, now)
  require job.urgent and now - job.submitted_at >= 5m

  claim due(state, name, phone, now) is :run_job(_, given)
    and given.urgent
    and not (0s <= now - given.submitted_at < 5m)
}

spec fn has_another_phone(state: State, besides: Text, job: Job, now: Moment) -> Bool {
  any name: Text {
    name != besides
      and state.phones.row(name) is some(other)
      and not other.is_upgrading()
      and could_run(name, other, job, now)
  }
}

// While a job waits that only one phone could run, that phone is neither left idle nor spent on a
// job that another could run, unless it has a safe upgrade or that job is pressing. For an urgent
// job that goes ahead of an ordinary one, other phones that have upgrades don't count.
pub proof fn rare_phone_is_not_wasted(
  state: State,
  name: Text,
  phone: Phone,
  id: Text,
  job: Job,
  now: Moment,
) {
  require state.phones.row(name) == phone and not phone.is_upgrading()
  require is_free(state, name) and not has_safe_upgrade(state, name, now)
  require state.jobs.row(id) == job and job.run is none and could_run(name, phone, job, now)
  require not has_another_phone(state, name, job, now)

  claim due(state, name, phone, now) is :run_job(_, given)
    and (dispatch.overrides(given, job, now)
      or if given.urgent and not job.urgent {
        not has_another_working_phone(state, name, given, now)
      } else {
        not has_another_phone(state, name, given, now)
      })

  counts_as_only_phone(state, name, job, now)
  dispatch.only_phone_is_saved(Member { name, phone }, id, state.fleet(), state.open_jobs(), now)
  only_working_phone_is_not_wasted(state, name, phone, id, job, now)
  if dispatch.choose(Member { name, phone }, state.fleet(), state.open_jobs(), now) is some(chosen)
      and state.jobs.row(chosen) is some(given) {
    counts_as_only_phone(state, name, given, now)
  }
}

spec fn has_another_working_phone(state: State, besides: Text, job: Job, now: Moment) -> Bool {
  any name: Text {
    name != besides
      and state.phones.row(name) is some(other)
      and other.upgrade is none
      and could_run(name, other, job, now)
  }
}

// A job's only working phone isn't spent on one that has another, unless that one is pressing.
// Phones that have upgrades aren't working ones, since they may be resting.
pub proof fn only_working_phone_is_not_wasted(
  state: State,
  name: Text,
  phone: Phone,
  id: Text,
  job: Job,
  now: Moment,
) {
  require state.phones.row(name) == phone and not phone.is_upgrading()
  require is_free(state, name) and not has_safe_upgrade(state, name, now)
  require state.jobs.row(id) == job and job.run is none and could_run(name, phone, job, now)
  require not has_another_working_phone(state, name, job, now)

  claim due(state, name, phone, now) is :run_job(_, given)
    and (dispatch.overrides(given, job, now)
      or not has_another_working_phone(state, name, given, now))

  (member, fleet, jobs) = (Member { name, phone }, state.fleet(), state.open_jobs())
  counts_as_only_working_phone(state, name, phone, job, now)
  dispatch.only_working_phone_is_saved(member, id, fleet, jobs, now)
  if dispatch.choose(member, fleet, jobs, now) is some(chosen)
      and state.jobs.row(chosen) is some(given) {
    counts_as_only_working_phone(state, name, phone, given, now)
  }
}

proof fn counts_as_only_working_phone(
  state: State,
  name: Text,
  phone: Phone,
  job: Job,
  now: Moment,
) {
  require state.phones.row(name) == phone and could_run(name, phone, job, now)

  claim (dispatch.working_choices(Member { name, phone }, job, state.fleet(), now) == 1)
    == not has_another_working_phone(state, name, job, now)

  rows = state.phones.entries()
  able = rows.filter(((key, other)) => other.upgrade is none and could_run(key, other, job, now))
  prove state.fleet()
      .count(other => other.phone.upgrade is none and dispatch.is_able(other, job, now))
    == able.size
  prove every j in 0..able.size {
    every i in 0..j { able[i].0 != able[j].0 }
  }

  prove if able.size >= 2 {
    (able[0].0 != name or able[1].0 != name) and has_another_working_phone(state, name, job, now)
  }
}

// No name is stored twice, so a count of one phone is this one.
proof fn counts_as_only_phone(state: State, name: Text, job: Job, now: Moment) {
  require state.phones.row(name) is some(phone)
    and not phone.is_upgrading()
    and could_run(name, phone, job, now)

  claim (state.fleet().count(member => dispatch.is_able(member, job, now)) == 1)
    == not has_another_phone(state, name, job, now)

  rows = state.phones.entries()
  able = rows.filter(
    ((key, phone)) => phone.upgrade?.is_issued != true and could_run(key, phone, job, now)
  )
  prove every j in 0..able.size {
    every i in 0..j { able[i].0 != able[j].0 }
  }

  prove if able.size >= 2 {
    (able[0].0 != name or able[1].0 != name) and has_another_phone(state, name, job, now)
  }
}
