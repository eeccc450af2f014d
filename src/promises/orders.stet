// What the orders that phones are given promise to those whose jobs wait in the stored lab.
part of orders

// ## Idle phones

// Say that a phone with no safe upgrade could run a waiting job. Then some such phone doesn't pass
// over it, and is told to run a job, which is its own if it's busy. So a job is never left to a
// phone that's resting.
pub proof fn some_phone_goes_to_work(state: State, id: Text, job: Job, able: Text, now: Moment) {
  require state.jobs.row(id) == job and job.run is none
  require state.phones.row(able) is some(phone)
    and could_run(able, phone, job, now)
    and not phone.is_upgrading()
  require not has_safe_upgrade(state, able, now)
  require state.fleet() returns _ and state.open_jobs() returns _

  claim any name: Text {
    state.phones.row(name) is some(phone)
      and dispatch.is_on_offer(Member { name, phone }, job, state.fleet(), state.open_jobs(), now)
      and not has_safe_upgrade(state, name, now)
      and if due(state, name, phone, now) returns order { order is :run_job(_, _) }
  }

  (fleet, jobs) = (state.fleet(), state.open_jobs())
  dispatch.some_phone_is_willing(id, fleet, jobs, now)

  // `able` only passes over the job for a phone that has no upgrade.
  prove any name: Text {
    state.phones.row(name) is some(phone)
      and dispatch.is_on_offer(Member { name, phone }, job, fleet, jobs, now)
      and (name == able or phone.upgrade is none)
  }
}

// Once a job has waited 30 minutes, the phones that could run it aren't all kept idle, whatever
// upgrades they have. One is told to run a job or to upgrade.
pub proof fn no_job_waits_on_idle_phones(
  state: State,
  id: Text,
  job: Job,
  able: Text,
  now: Moment,
) {
  require state.jobs.row(id) == job and job.run is none and now - job.submitted_at >= 30m
  require state.phones.row(able) is some(phone)
    and could_run(able, phone, job, now)
    and not phone.is_upgrading()
  require state.fleet() returns _ and state.open_jobs() returns _

  claim any name: Text {
    state.phones.row(name) is some(phone)
      and could_run(name, phone, job, now)
      and if due(state, name, phone, now) returns order { order is not :wait }
  }

  // Either some phone with no upgrade could run the job, or it's overdue and `able` won't rest.
  rows = state.phones.entries()
  if rows.first_where(((name, other)) => other.upgrade is none and could_run(name, other, job, now))
      is some((working, _)) {
    some_phone_goes_to_work(state, id, job, working, now)
  } else if not has_safe_upgrade(state, able, now) {
    some_phone_goes_to_work(state, id, job, able, now)
  } else {
    prove dispatch.is_overdue(job, state.fleet(), now)
  }
}

// ## Urgent jobs

// Once an urgent job has waited five minutes, no free phone that could run it is left idle or given
// an ordinary job or a new urgent one, unless it has a safe upgrade.
pub proof fn urgent_job_is_not_passed_over(
  state: State,
  name: Text,
  phone: Phone,
  id: Text,
  job: Job,
  now: Moment,
) {
  require state.phones.row(name) == phone
  require is_free(state, name) and not has_safe_upgrade(state, name, now)
  require state.jobs.row(id) == job and job.run is none and could_run(name, phone, job, now)
  require job.urgent and now - job.submitted_at >= 5m

  claim due(state, name, phone, now) is :run_job(_, given)
    and given.urgent
    and not (0s <= now - given.submitted_at < 5m)
}

// ## Rare phones

// Which other phones count: those that haven't been told to upgrade, or just the working ones. A
// phone that has an upgrade isn't a working one, since it may be resting.
spec type Among = fleet | working

spec fn is_among(phone: Phone, among: Among) -> Bool {
  match among {
    :fleet => not phone.is_upgrading()
    :working => phone.upgrade is none
  }
}

spec fn has_another_phone(
  state: State,
  besides: Text,
  job: Job,
  among: Among,
  now: Moment,
) -> Bool {
  any name: Text {
    name != besides
      and state.phones.row(name) is some(other)
      and is_among(other, among)
      and could_run(name, other, job, now)
  }
}

// A job's only working phone isn't spent on one that has another, unless that one is pressing.
pub proof fn only_working_phone_is_not_wasted(
  state: State,
  name: Text,
  phone: Phone,
  id: Text,
  job: Job,
  now: Moment,
) {
  require state.phones.row(name) == phone and not phone.is_upgrading()
  require is_free(state, name) and not has_safe_upgrade(state, name, now)
  require state.jobs.row(id) == job and job.run is none and could_run(name, phone, job, now)
  require not has_another_phone(state, name, job, :working, now)

  claim due(state, name, phone, now) is :run_job(_, given)
    and (dispatch.overrides(given, job, now)
      or not has_another_phone(state, name, given, :working, now))

  (member, fleet, jobs) = (Member { name, phone }, state.fleet(), state.open_jobs())
  counts_as_only_phone(state, name, phone, job, :working, now)
  dispatch.only_working_phone_is_saved(member, id, fleet, jobs, now)
  if dispatch.choose(member, fleet, jobs, now) is some(chosen)
      and state.jobs.row(chosen) is some(given) {
    counts_as_only_phone(state, name, phone, given, :working, now)
  }
}

// While a job waits that only one phone could run, that phone is neither left idle nor spent on a
// job that another could run, unless it has a safe upgrade or that job is pressing. For an urgent
// job that goes ahead of an ordinary one, other phones that have upgrades don't count.
pub proof fn rare_phone_is_not_wasted(
  state: State,
  name: Text,
  phone: Phone,
  id: Text,
  job: Job,
  now: Moment,
) {
  require state.phones.row(name) == phone and not phone.is_upgrading()
  require is_free(state, name) and not has_safe_upgrade(state, name, now)
  require state.jobs.row(id) == job and job.run is none and could_run(name, phone, job, now)
  require not has_another_phone(state, name, job, :fleet, now)

  claim due(state, name, phone, now) is :run_job(_, given)
    and (dispatch.overrides(given, job, now)
      or if given.urgent and not job.urgent {
        not has_another_phone(state, name, given, :working, now)
      } else {
        not has_another_phone(state, name, given, :fleet, now)
      })

  counts_as_only_phone(state, name, phone, job, :fleet, now)
  dispatch.only_phone_is_saved(Member { name, phone }, id, state.fleet(), state.open_jobs(), now)
  only_working_phone_is_not_wasted(state, name, phone, id, job, now)
  if dispatch.choose(Member { name, phone }, state.fleet(), state.open_jobs(), now) is some(chosen)
      and state.jobs.row(chosen) is some(given) {
    counts_as_only_phone(state, name, phone, given, :fleet, now)
  }
}

// A step for the two promises above. Dispatch counts a job's phones, and no name is stored twice,
// so a count of one is this phone alone.
proof fn counts_as_only_phone(
  state: State,
  name: Text,
  phone: Phone,
  job: Job,
  among: Among,
  now: Moment,
) {
  require state.phones.row(name) == phone and not phone.is_upgrading()
  require could_run(name, phone, job, now)

  spec counted = match among {
    :fleet => dispatch.choices(job, state.fleet(), now)
    :working => dispatch.working_choices(Member { name, phone }, job, state.fleet(), now)
  }

  claim (counted == 1) == not has_another_phone(state, name, job, among, now)

  rows = state.phones.entries()
  able = rows.filter(((key, other)) => is_among(other, among) and could_run(key, other, job, now))
  prove counted == min(if is_among(phone, among) { able.size } else { able.size + 1 }, 4) by {
    cases among
  }

  prove every j in 0..able.size {
    every i in 0..j { able[i].0 != able[j].0 }
  }

  prove if able.size >= 2 {
    (able[0].0 != name or able[1].0 != name) and has_another_phone(state, name, job, among, now)
  }
}
