// What a phone's result does to its job.
import error
import json { Json }
import ./matching { is_of_kind }
import ./queue { EndedJob, Failure, Job, Outcome, Summary }
import ./state { State }

pub data TestResult is Json { passed: Bool, summary: Summary? = none }

// The job asked for a second run and hasn't had one, and there's another phone to wait for.
spec fn is_owed_a_rerun(job: Job, failed_by: Str, state: State, now: Moment) -> Bool {
  job.rerun_failure and job.first_failure is none and any name: Text {
    name != failed_by
      and state.phones.row(name) is some(other)
      and is_of_kind(other.specs, job.conditions.kind)
      and other.is_online(now)
      and other.bench is none
      and other.upgrade?.is_issued != true
  }
}

fn should_rerun(job: Job, failed_by: Str, state: State, now: Moment) -> Bool {
  claim result == is_owed_a_rerun(job, failed_by, state, now)

  job.rerun_failure and job.first_failure is none and state.fleet().any(other => {
    other.name != failed_by
      and job.conditions.kind.includes(other.phone.specs)
      and other.phone.is_available(now)
  })
}

// This phone has already given this result for the job.
fn is_repeat(state: State, name: Str, id: Str, outcome: Outcome) -> Bool {
  if state.history.get(id) is some(ended) {
    return (ended.job.run?.phone == name and ended.outcome == outcome)
      or (ended.job.barred() == name and outcome is :failed)
  }

  state.jobs.get(id) is some(job) and job.barred() == name and outcome is :failed
}

pub fn record(edit state: State, name: Str, id: Str, sent: TestResult, now: Moment) {
  // The phone that holds a job can end it or send it back for a second run, and no other can.
  claim if not (old state).holds(name, id) { identical(state, old state) }
  claim if (old state).jobs.row(id) is some(job)
      and job.run is some(run)
      and run.phone == name
      and (old state).history.row(id) is none {
    succeeds
      and if not sent.passed and is_owed_a_rerun(job, name, old state, now) {
        failure = Failure { phone: name, version: run.version, at: now, summary: sent.summary }
        state.jobs.row(id) == Job { ..job, run: none, first_failure: failure }
          and state.history.row(id) is none
      } else {
        state.jobs.row(id) is none
          and state.history.row(id) is some(ended)
          and ended.job == job
          and ended.outcome == (if sent.passed { Outcome.passed } else { Outcome.failed })
          and ended.summary == sent.summary
      }
  }

  // A first failure can be repeated, whether the job is still open or has ended.
  claim if ((old state).history.row(id)?.job else (old state).jobs.row(id)) is some(job) {
    if not sent.passed and job.first_failure?.phone == name { succeeds }
  }

  outcome: Outcome = if sent.passed { :passed } else { :failed }
  if state.jobs.get(id) is some(job) and job.run is some(run) and run.phone == name {
    if not sent.passed and should_rerun(job, name, state, now) {
      failure = Failure { phone: name, version: run.version, at: now, summary: sent.summary }
      return state.jobs.put(id, Job { ..job, run: none, first_failure: failure })
    }

    return state.end_job(id, EndedJob { job, outcome, ended_at: now, summary: sent.summary })
  }

  if not is_repeat(state, name, id, outcome) {
    fail error.conflict("This phone doesn't hold that job.", code: "not_your_job")
  }
}
