// What happens when a phone gets in touch, or fails to.
import error
import json { Json }
import ./orders { Order }
import ./phones { Celsius, Percent, Phone, Reading, Specs, Upgrade, Versions }
import ./queue { EndedJob, Job, could_run }
import ./safety { Move }
import ./state { State }
import ./stored_safety
import ./versions { Version }

pub data Report is Json {
  version: Version,
  battery: Percent,
  temperature: Celsius,
  offered_versions: Versions = [],
}

// The phone is on record just as it has described itself. Its upgrade is over once it has that
// version or a newer one.
pub spec fn is_as_reported(phone: Phone, was: Phone, report: Report, now: Moment) -> Bool {
  phone.specs == Specs { ..was.specs, version: report.version }
    and phone.reading
      == Reading { at: now, battery: report.battery, temperature: report.temperature }
    and every version: Version {
      phone.offered.has(version)
        == (report.offered_versions.has(version) and version > report.version)
    }
    and phone.upgrade
      == (if was.upgrade is some(next) and next.to > report.version { was.upgrade } else { none })
    and phone.failed_upgrade == was.failed_upgrade
    and phone.bench == was.bench
    and phone.strikes == was.strikes
    and phone.streak == was.streak
}

// The phone's word on its version is final if it's newer, since a phone may update by itself.
pub fn record_report(edit state: State, name: Str, report: Report, now: Moment) {
  claim succeeds
    == ((old state).phones.row(name) is some(was) and was.specs.version <= report.version)
  claim if fails { identical(state, old state) }
  claim if succeeds {
    (old state).phones.row(name) is some(was)
      and state.phones.row(name) is some(phone)
      and is_as_reported(phone, was, report, now)
      and if report.version == was.specs.version {
        identical(state.jobs, (old state).jobs)
      } else {
        state.has_job_back(old state, name)
      }
  }

  claim if succeeds { state.phones.differs_only_at((old state).phones, name) }
  claim state.differs_only_in_work(old state)

  var phone = state.phone(name)
  if report.version < phone.specs.version {
    fail error.conflict("This phone is known to have a newer version.", code: "cannot_go_back")
  }

  // A run that spans two versions says nothing about either.
  if report.version != phone.specs.version { state.take_job_from(name) }

  if phone.planned_version() <= report.version { phone.upgrade = none }
  phone.specs.version = report.version
  phone.offered = report.offered_versions.filter(version => version > report.version)
  phone.reading = Reading { at: now, battery: report.battery, temperature: report.temperature }
  state.phones.put(name, phone)
}

// By asking for work, a phone says that it's neither testing nor installing. So it has missed any
// order to upgrade, and its job times out if it no longer meets the conditions.
spec fn is_as_claimed(state: State, before: State, name: Text, now: Moment) -> Bool {
  before.phones.row(name) is some(was)
    and state.phones.row(name)
      == Phone { ..was, upgrade: was.upgrade.map(next => Upgrade { ..next, is_issued: false }) }
    and state.phones.differs_only_at(before.phones, name)
    and state.differs_only_in_work_or_history(before)
    and every id: Text {
      if before.jobs.row(id) is some(job)
          and job.run?.phone == name
          and not could_run(name, was, job, now) {
        has_timed_out(state, id, job)
      } else {
        state.jobs.row(id) == before.jobs.row(id)
          and state.history.row(id) == before.history.row(id)
      }
    }
}

fn record_claim(edit state: State, name: Str, now: Moment) -> Phone {
  claim succeeds == ((old state).phones.row(name) is not none)
  claim if succeeds {
    is_as_claimed(state, old state, name, now) and state.phones.row(name) == result
  }

  var phone = state.phone(name)
  if edit phone.upgrade is some(upgrade) { upgrade.is_issued = false }
  state.phones.put(name, phone)

  // The bench and a new version have already taken any job back, so the phone is too warm or too
  // low. The job may be the cause, so it isn't tried without end.
  if state.job_held_by(name) is some((id, job)) and not job.can_run_on(name, phone, now) {
    time_out(edit state, id, now)
  }

  phone
}

// Says what a phone should do next, and records that it has been told.
pub fn next_order(edit state: State, name: Str, now: Moment) -> Order {
  // A registered phone is always given the order that's due.
  claim succeeds == ((old state).phones.row(name) is not none)
  claim if succeeds { last orders.due returned order and order == result }
  claim before orders.due(lab, asking, _, at) {
    is_as_claimed(lab, old state, name, now) and asking == name and at == now
  }

  // A phone goes on with its job for as long as it meets the conditions, whatever else is waiting.
  claim every id: Text {
    if (old state).jobs.row(id) is some(job)
        and job.run?.phone == name
        and (old state).phones.row(name) is some(phone)
        and could_run(name, phone, job, now) {
      succeeds and result == :run_job(id, job) and state.jobs.row(id) == job
    }
  }

  // These cover an order that's sent a second time, which the store's rules don't see.
  claim if succeeds and (old state).phones.row(name)?.bench is not none {
    result is :wait and orders.is_free(state, name)
  }

  claim if succeeds and result is :run_job(id, job) {
    state.jobs.row(id) == job
      and every other: Text { state.holds(name, other) == (other == id) }
      and state.phones.row(name) is some(phone)
      and could_run(name, phone, job, now)
  }

  claim if succeeds and result is :upgrade(to) {
    (old state).phones.row(name) is some(phone)
      and phone.upgrade?.to == to
      and phone.reading is some(reading)
      and reading.battery >= 50
      and reading.temperature <= 40
  }

  claim if succeeds and result is :upgrade(to) {
    state.phones.row(name) is some(phone)
      and phone.upgrade is some(upgrade)
      and upgrade.to == to
      and upgrade.is_issued
      and stored_safety.is_safe(state, Move { name, phone, to }, now)
  }

  var phone = record_claim(edit state, name, now)
  order = orders.due(state, name, phone, now)
  match order {
    :run_job(id, job) => state.jobs.put(id, job)
    :upgrade(_) => {
      if edit phone.upgrade is some(upgrade) { upgrade.is_issued = true }
      state.phones.put(name, phone)
    }
    :wait => {}
  }

  order
}

// Drops the phone's upgrade, which then needs a new approval.
pub fn record_failed_upgrade(edit state: State, name: Str, version: Version) {
  claim if (old state).phones.row(name) is some(was)
      and was.upgrade is some(next)
      and next.to == version
      and (next.is_issued or was.failed_upgrade != version) {
    succeeds
      and state.phones.row(name) == Phone { ..was, upgrade: none, failed_upgrade: version }
      and state.phones.differs_only_at((old state).phones, name)
  } else {
    identical(state, old state)
  }

  phone = state.phone(name)
  is_told = phone.is_upgrading() and phone.planned_version() == version

  // A failure that's on record is only being repeated, unless the phone has been told to try again.
  if phone.failed_upgrade == version and not is_told { return }

  if phone.upgrade?.to != version {
    fail error.conflict("This phone has no upgrade to that version.", code: "no_such_upgrade")
  }

  state.phones.put(name, Phone { ..phone, upgrade: none, failed_upgrade: version })
}

// The job is waiting again with one more timeout, or has ended if that's its third.
spec fn has_timed_out(state: State, id: Str, was: Job) -> Bool {
  if was.timeouts < 2 {
    state.jobs.row(id) == Job { ..was, timeouts: was.timeouts + 1, run: none }
  } else {
    state.jobs.row(id) is none and state.history.row(id)?.outcome == :timed_out
  }
}

// Takes back a job whose deadline has passed with no result, or whose phone can't go on with it.
pub fn time_out(edit state: State, id: Str, now: Moment) {
  claim if (old state).jobs.row(id) is some(was) { has_timed_out(state, id, was) }

  var job = state.jobs.get(id) else panic("only an open job times out")
  job.timeouts += 1
  if job.timeouts < queue.max_timeouts {
    state.jobs.put(id, Job { ..job, run: none })
  } else {
    state.end_job(id, EndedJob { job, outcome: :timed_out, ended_at: now })
  }
}
