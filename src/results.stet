// What a phone's result does to its job, and to the phones that have run it.
import error
import json { Json }
import ./bench
import ./matching { is_of_kind }
import ./phones { Phone }
import ./queue { EndedJob, Failure, Job, Outcome, Run, Summary }
import ./state { State }

pub data TestResult is Json { passed: Bool, summary: Summary? = none }

// The job asked for a second run and hasn't had one, and there's another phone to wait for.
spec fn is_owed_a_rerun(job: Job, failed_by: Str, state: State, now: Moment) -> Bool {
  job.rerun_failure and job.first_failure is none and any name: Text {
    name != failed_by
      and state.phones.row(name) is some(other)
      and is_of_kind(other.specs, job.conditions.kind)
      and other.is_online(now)
      and other.bench is none
      and other.upgrade?.is_issued != true
  }
}

fn should_rerun(job: Job, failed_by: Str, state: State, now: Moment) -> Bool {
  claim result == is_owed_a_rerun(job, failed_by, state, now)

  job.rerun_failure and job.first_failure is none and state.fleet().any(other => {
    other.name != failed_by
      and job.conditions.kind.includes(other.phone.specs)
      and other.phone.is_available(now)
  })
}

// This phone has already given this result for the job.
fn is_repeat(state: State, name: Str, id: Str, outcome: Outcome) -> Bool {
  if state.history.get(id) is some(ended) {
    return (ended.job.run?.phone == name and ended.outcome == outcome)
      or (ended.job.barred() == name and outcome is :failed)
  }

  state.jobs.get(id) is some(job) and job.barred() == name and outcome is :failed
}

// Sends the job back to the queue for its second run.
fn reopen(edit state: State, id: Str, job: Job, run: Run, summary: Summary?, now: Moment) {
  var phone = state.phones.get(run.phone) else panic("a phone that holds a job is registered")
  streak: Text = phone.streak else id
  failure = Failure { phone: run.phone, version: run.version, at: now, summary, streak }
  state.jobs.put(id, Job { ..job, run: none, first_failure: failure })
  phone.streak = streak
  state.phones.put(run.phone, phone)
}

// A pass clears its own phone, and counts against any that failed the job first.
fn credit_pass(edit state: State, name: Str, job: Job, now: Moment) {
  phone = state.phones.get(name) else panic("a phone that holds a job is registered")
  state.phones.put(name, phone.cleared())
  if job.first_failure is some(failure) { bench.strike(edit state, failure, now) }
}

pub fn record(edit state: State, name: Str, id: Str, sent: TestResult, now: Moment) {
  // The phone that holds a job can end it or send it back for a second run, and no other can.
  claim if not (old state).holds(name, id) { identical(state, old state) }
  claim if (old state).jobs.row(id) is some(job)
      and job.run is some(run)
      and run.phone == name
      and (old state).history.row(id) is none {
    succeeds
      and if not sent.passed and is_owed_a_rerun(job, name, old state, now) {
        state.phones.row(name)?.streak is some(streak)
          and streak == ((old state).phones.row(name)?.streak else id)
          and state.jobs.row(id) == Job {
            ..job,
            run: none,
            first_failure: Failure {
              phone: name,
              version: run.version,
              at: now,
              summary: sent.summary,
              streak,
            },
          }
          and state.history.row(id) is none
      } else {
        state.jobs.row(id) is none
          and state.history.row(id) is some(ended)
          and ended.job == job
          and ended.outcome == (if sent.passed { Outcome.passed } else { Outcome.failed })
          and ended.summary == sent.summary
      }
  }

  // A first failure can be repeated, whether the job is still open or has ended.
  claim if ((old state).history.row(id)?.job else (old state).jobs.row(id)) is some(job) {
    if not sent.passed and job.first_failure?.phone == name { succeeds }
  }

  // A pass clears the phone's strikes, and strikes no other but the one that failed this job.
  claim if sent.passed and (old state).holds(name, id) {
    every key: Text {
      if (old state).phones.row(key) is some(was) {
        state.phones.row(key) is some(phone)
          and if key == name {
            phone == Phone { ..was, strikes: 0, streak: none }
          } else if (old state).jobs.row(id)?.first_failure is some(failure)
              and failure.phone == key
              and bench.counts_against(failure, was) {
                bench.is_struck(phone, was, now)
              } else {
                phone == was
              }
      }
    }
  }

  // A bad build fails everywhere, so a failure neither strikes nor benches any phone.
  claim if not sent.passed {
    every key: Text {
      state.phones.row(key)?.strikes == (old state).phones.row(key)?.strikes
        and state.phones.row(key)?.bench == (old state).phones.row(key)?.bench
    }
  }

  outcome: Outcome = if sent.passed { :passed } else { :failed }
  if state.jobs.get(id) is some(job) and job.run is some(run) and run.phone == name {
    if not sent.passed and should_rerun(job, name, state, now) {
      return reopen(edit state, id, job, run, sent.summary, now)
    }

    state.end_job(id, EndedJob { job, outcome, ended_at: now, summary: sent.summary })
    if sent.passed { credit_pass(edit state, name, job, now) }
  } else if not is_repeat(state, name, id, outcome) {
    fail error.conflict("This phone doesn't hold that job.", code: "not_your_job")
  }
}
