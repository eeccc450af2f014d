// The routes by which developers submit and follow jobs.
import error
import json { Json }
import server/http { Request, Response }
import server/verbs { Verbs }
import ./access { Person }
import ./clashes
import ./matching { Condition, Conditions, Kind }
import ./phones { Celsius, Percent }
import ./queue { EndedJob, Job, Minutes, Test, fits }
import ./roster { Roster }
import ./state { database }
import ./versions { Version }

pub fn add_routes(edit router: http.Router<Text>) {
  router.read("GET /jobs", list_open)
  router.read("GET /history", list_ended)
  router.read("GET /jobs/:id", show)

  // allow(mass-assignment): every field of a Kind is the sender's to choose.
  router.write("POST /jobs", submit)
  router.write("POST /jobs/:id/cancel", cancel)
}

// How many phones fit a job, and how many of those meet all of its conditions just now.
data PhoneCounts { matching: Int, ready: Int }

data RunView { phone: Text, version: Version, started_at: Moment }
data FailureView { phone: Text, version: Version, at: Moment, summary: Text? }

data JobView is Json {
  id: Text,
  status: Text,
  owner: Text,
  test: Text,
  needs: Kind,
  min_battery: Int,
  max_temperature: Celsius,
  time_limit_minutes: Int,
  rerun_failure: Bool,
  urgent: Bool,
  submitted_at: Moment,
  timeouts: Int,
  run: RunView?,
  first_failure: FailureView?,
  phones: PhoneCounts? = none,
  clashes: List<List<Condition>>? = none,  // left out if some phone could run the job
  ended_at: Moment? = none,
  summary: Text? = none,
}

fn basic_view(id: Str, job: Job, status: Str) -> JobView {
  JobView {
    id,
    status,
    owner: job.owner,
    test: job.test,
    needs: job.conditions.kind,
    min_battery: job.conditions.min_battery,
    max_temperature: job.conditions.max_temperature,
    time_limit_minutes: job.time_limit_minutes,
    rerun_failure: job.rerun_failure,
    urgent: job.urgent,
    submitted_at: job.submitted_at,
    timeouts: job.timeouts,
    run: job.run.map(run => {
      RunView { phone: run.phone, version: run.version, started_at: run.started_at }
    }),
    first_failure: job.first_failure.map(first => {
      FailureView {
        phone: first.phone,
        version: first.version,
        at: first.at,
        summary: first.summary,
      }
    }),
  }
}

fn open_view(id: Str, job: Job, roster: Roster, now: Moment) -> JobView {
  // A waiting job is told of clashes just when no phone fits it, and is told of them all.
  claim (result.clashes is not none)
    == (job.run is none and every (name, specs) in roster.specs { not fits(name, specs, job) })

  claim if result.clashes is some(shown) {
    shown == clashes.find(job.conditions.kind, roster.specs_for(job)).map(clash => clash.list())
  }

  if job.run is not none { return basic_view(id, job, "running") }

  fitting = roster.specs.count(((name, specs)) => job.is_fitted_by(name, specs))
  ready = roster.fleet.count(member => job.can_run_on(member.name, member.phone, now))
  found = if fitting > 0 { [] } else { clashes.find(job.conditions.kind, roster.specs_for(job)) }
  JobView {
    ..basic_view(id, job, "waiting"),
    phones: PhoneCounts { matching: fitting, ready },
    clashes: if found.is_empty() { none } else { found.map(clash => clash.list()) },
  }
}

fn ended_view(id: Str, ended: EndedJob) -> JobView {
  JobView {
    ..basic_view(id, ended.job, ended.outcome.name),
    ended_at: ended.ended_at,
    summary: ended.summary,
  }
}

type PageSize = Int where 1 <= it <= 200
data Wanted is http.Query { from: Text = "", limit: PageSize = 50 }
data JobList is Json { jobs: List<JobView>, next: Text? }

fn list_open(_: Person, request: Request, wanted: Wanted) -> JobList {
  now = Clock.now()
  database.read(request, state => {
    roster = Roster(state)
    oldest_first = state.jobs.all()
    page =
      oldest_first.page(wanted.from, wanted.limit, (id, job) => open_view(id, job, roster, now))
    JobList { jobs: page.items, next: page.next }
  })
}

fn list_ended(_: Person, request: Request, wanted: Wanted) -> JobList {
  database.read(request, state => {
    latest_first = state.history.all_by(it => it.expires.index).reversed()
    page = latest_first.page(wanted.from, wanted.limit, (id, ended) => ended_view(id, ended))
    JobList { jobs: page.items, next: page.next }
  })
}

fn show(_: Person, request: Request, id: Str) -> JobView {
  now = Clock.now()
  database.read(request, state => {
    if state.history.get(id) is some(ended) { return ended_view(id, ended) }
    open_view(id, error.found(state.jobs.get(id)), Roster(state), now)
  })
}

data NewJob is Json {
  test: Test,
  needs: Kind = Kind {},
  min_battery: Percent = matching.lab_min_battery,
  max_temperature: Celsius = matching.lab_max_temperature,
  time_limit_minutes: Minutes = 30,
  rerun_failure: Bool = false,
  urgent: Bool = false,
}

// A job that no phone could run is queued too, since it's the demand that leads to an upgrade.
fn submit(person: Person, request: Request, new: NewJob) -> Response {
  database.write(request, person, (state, tx) => {
    claim last queue.max_canceled_jobs returned limit
      and succeeds
        == ((old state).canceled_count((old tx).user_id) < limit
          and (not new.urgent or (old state).urgent_count((old tx).user_id) < 5))
    claim if fails { identical(state, old state) }
    claim if succeeds {
      result.status == 201 and any id: Text {
        (old state).jobs.row(id) is none
          and state.jobs.row(id) is some(job)
          and job.owner == tx.user_id
          and job.test == new.test
          and job.conditions.kind == new.needs
          and job.conditions.min_battery == new.min_battery
          and job.conditions.max_temperature == new.max_temperature
          and job.rerun_failure == new.rerun_failure
          and job.urgent == new.urgent
          and job.run is none
          and job.first_failure is none
      }
    }

    if state.canceled_count(tx.user_id) >= queue.max_canceled_jobs() {
      fail error.conflict("Too many of your jobs have been canceled.", code: "too_many_canceled")
    }

    if new.urgent and state.urgent_count(tx.user_id) >= queue.max_urgent_jobs {
      fail error.conflict("You have too many open urgent jobs.", code: "too_many_urgent")
    }

    NewJob {
      test,
      needs,
      min_battery,
      max_temperature,
      time_limit_minutes,
      rerun_failure,
      urgent,
    } = new

    conditions = Conditions { kind: needs, min_battery, max_temperature }
    id = tx.new_id()
    job = Job {
      owner: tx.user_id,
      test,
      conditions,
      submitted_at: tx.now,
      time_limit_minutes,
      rerun_failure,
      urgent,
    }

    state.jobs.insert(id, job)
    http.json_of(201, open_view(id, job, Roster(state), tx.now))
  })
}

fn cancel(person: Person, request: Request, id: Str) -> Response {
  database.write(request, person, (state, tx) => {
    if state.history.has(id) {
      fail error.conflict("That job has ended.", code: "job_ended")
    }

    job = error.found(state.jobs.get(id))
    if not access.may_cancel(tx, job) { fail error.forbidden(code: "not_your_job") }
    ended = EndedJob { job, outcome: :canceled, ended_at: tx.now }
    state.end_job(id, ended)
    http.json_of(200, ended_view(id, ended))
  })
}
