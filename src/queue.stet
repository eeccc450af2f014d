// A job, from when it's submitted until it's forgotten.
import settings
import ./matching { Conditions, Pool, Requirement, is_of_kind, meets }
import ./phones { Phone, Specs }
import ./versions { Version }

// What the phone should run, such as a suite's name or a link. The lab doesn't look inside it.
pub type Test = Text where 1 <= it.size <= 1000

pub type Minutes = Int where 1 <= it <= 1440

// A job that times out this often is given up, since it may be what hangs, heats or drains phones.
pub const max_timeouts = 3

// How many open urgent jobs one person may have, so that not everything becomes urgent.
pub const max_urgent_jobs = 5

// An urgent job of this age is *pressing*, and no rare phone is saved from it.
const pressing_age = 5m

// A job's time on a phone.
pub data Run { phone: Text, version: Version, started_at: Moment }

// A failed run after which the job was left open, to be run on another phone.
pub data Failure {
  phone: Text,
  version: Version,
  at: Moment,
  summary: Summary?,
  streak: Text,  // It can earn a strike only while this is still the phone's `streak`.
}

// A job that hasn't ended. It's waiting unless it has a run.
pub data Job {
  owner: Text,
  test: Test,
  conditions: Conditions,
  submitted_at: Moment,
  time_limit_minutes: Minutes,
  timeouts: Size = 0,
  run: Run? = none,
  rerun_failure: Bool = false,
  first_failure: Failure? = none,
  urgent: Bool = false,
}

// The phone is of the job's kind, and isn't the one that failed it.
pub spec fn fits(name: Str, specs: Specs, job: Job) -> Bool {
  is_of_kind(specs, job.conditions.kind) and job.first_failure?.phone != name
}

pub spec fn could_run(name: Str, phone: Phone, job: Job, now: Moment) -> Bool {
  meets(phone, job.conditions, now) and job.first_failure?.phone != name
}

pub spec fn is_pressing(job: Job, now: Moment) -> Bool {
  job.urgent and not (0s <= now - job.submitted_at < 5m)
}

// The name of the phone that never counts as fitting this job.
pub fn Job.barred(self) -> Str? {
  claim result == @first_failure?.phone

  if @first_failure is some(failure) { failure.phone } else { none }
}

pub fn Job.pool(self) -> Pool {
  claim result.kind == @conditions.kind and result.barred == @first_failure?.phone

  Pool { kind: @conditions.kind, barred: @barred() }
}

pub fn Job.requirement(self) -> Requirement {
  claim result.pool == @pool() and result.conditions() == @conditions

  Conditions { min_battery, max_temperature, .. } = @conditions
  Requirement { pool: @pool(), min_battery, max_temperature }
}

pub fn Job.is_fitted_by(self, name: Str, specs: Specs) -> Bool {
  claim result == fits(name, specs, self)

  @conditions.kind.includes(specs) and @barred() != name
}

pub fn Job.can_run_on(self, name: Str, phone: Phone, now: Moment) -> Bool {
  claim result == could_run(name, phone, self, now)

  @conditions.are_met_by(phone, now) and @barred() != name
}

// A job from the future, as after the clock is set back, isn't kept waiting for the clock.
pub fn Job.is_pressing(self, now: Moment) -> Bool {
  claim result == is_pressing(self, now)

  @urgent and not (0s <= now - @submitted_at < pressing_age)
}

pub fn Job.deadline(self) -> Moment? { @run.map(run => run.started_at + 1m * @time_limit_minutes) }

// Whether the two differ only in what has happened to them, and not in what was submitted.
pub fn Job.is_same_request(self, other: Job) -> Bool {
  self == Job { ..other, timeouts: @timeouts, run: @run, first_failure: @first_failure }
}

pub type Outcome = passed | failed | canceled | timed_out
pub type Summary = Text where it.size <= 2000

// `job.run` is the run that it ended in, if any.
pub data EndedJob { job: Job, outcome: Outcome, ended_at: Moment, summary: Summary? = none }

pub const history_length = 24h * 30

// The history is in memory, and a script can submit and cancel jobs without waiting for a phone. So
// someone who has this many canceled jobs in it may submit no more.
pub data Quota { max_canceled_jobs: Int } where max_canceled_jobs >= 1

pub fn quota_from_settings() -> Quota {
  // `settings` would take an empty value as unset.
  if Env.get("MAX_CANCELED_JOBS") is some(given) and given.is_empty() {
    fail settings.invalid("MAX_CANCELED_JOBS", "must be a positive whole number")
  }

  Quota { max_canceled_jobs: settings.int("MAX_CANCELED_JOBS", min: 1) else 10_000 }
}

pub fn max_canceled_jobs() -> Int { settings.Given<Quota>.get().max_canceled_jobs }
