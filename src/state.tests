// These tests break each rule on purpose. The routes never do, so nothing else would notice if a
// rule were weakened.
import settings
import ./phones { Upgrade }
import ./queue { Run }
import ./samples { benched, between, failed_on, job, now, phone, specs, upgrading, urgent }
import ./versions { Version }

with settings.Given = settings.give(queue.Quota { max_canceled_jobs: 2 })

// A pixel at version 14, and a waiting job that it could run.
fn small_lab() -> State {
  var state = State {}
  state.phones.put("a", phone("pixel", 14))
  state.jobs.put("j", job())
  state
}

// mia is the only manager.
fn role_of(caller: Str) -> Int {
  if caller == "mia" { access.manager_role } else { access.developer_role }
}

// Returns whether the rules allow this edit. Whoever makes it has a manager's role unless the test
// says otherwise, so that a rule isn't hidden behind one about roles.
fn is_allowed(
  role: Int = access.manager_role,
  by: Str = "dev",
  before: State = small_lab(),
  make_edit: fn(edit State),
) -> Bool {
  var after = copy before, tx = saved_state.fake_tx(by, now(), role)
  make_edit(edit after)
  saved_state.run_rules(before, after, edit tx)
  tx.broken_rule is none
}

fn register(edit state: State, name: Str) {
  state.phones.put(name, Phone { specs: specs("pixel", 14) })
}

fn canceled(take open: Job, ago: Duration = 0s) -> EndedJob {
  EndedJob { job: open, outcome: :canceled, ended_at: now() - ago }
}

fn running_on(name: Str, take waiting: Job) -> Job {
  Job { ..waiting, run: Run { phone: name, version: Version { major: 14 }, started_at: now() } }
}

fn bench_phone(edit state: State) { state.phones.put("a", benched(state.phone("a"))) }

fn issue_upgrade(edit state: State) {
  state.phones.put("a", upgrading(phone("pixel", 14), 15, is_issued: true))
}

// ## Jobs

fn add_jobs(edit state: State, owner: Str, count: Int) {
  for i in 0..count { state.jobs.put("{owner}-{i}", Job { ..job(), owner }) }
}

fn lab_with_history(ago: Duration) -> State {
  var state = small_lab()
  state.history.put("h", canceled(job(), ago))
  state
}

test "no job is accepted from someone who has too many canceled" {
  (owner, outcome, count) = (each("dev", "dot"), each(queue.Outcome.all), each(1, 2, 3))
  var lab = small_lab()
  for i in 0..count {
    lab.history.put("h{i}", EndedJob { ..canceled(Job { ..job(), owner }), outcome })
  }

  is_over = owner == "dev" and outcome == :canceled and count >= 2
  expect is_allowed(before: lab, state => state.jobs.put("k", job())) == not is_over
  expect is_allowed(before: lab, state => state.jobs.put("j", running_on("a", job())))
  expect is_allowed(before: lab, state => state.end_job("j", canceled(job())))
}

test "whenever a job is accepted, its owner's open and canceled jobs are within the two limits" {
  var lab = State {}
  for i in 0..each(0, 1, 3, 2500) { lab.history.put("h{i}", canceled(job())) }
  add_jobs(edit lab, "dev", each(0, 2499, 2500))
  if is_allowed(before: lab, state => state.jobs.put("new", job())) {
    expect lab.jobs.size() + 1 + lab.history.size() <= 2 + 2500
  }
}

test "nobody has more than five open urgent jobs" {
  (owner, count) = (each("dev", "dot"), each(4, 5))
  var lab = small_lab()
  lab.jobs.put("running", running_on("a", urgent(Job { ..job(), owner })))
  for i in 1..count { lab.jobs.put("u{i}", urgent(Job { ..job(), owner })) }
  lab.history.put("ended", canceled(urgent(job())))

  is_full = owner == "dev" and count == 5
  by = each("dev", "mia")
  expect is_allowed(by: by, before: lab, state => state.jobs.put("k", urgent(job()))) == not is_full
  expect is_allowed(by: by, before: lab, state => state.jobs.put("k", job()))
}

test "a job stays as submitted, and leaves only for the history" {
  expect is_allowed(state => state.end_job("j", canceled(job())))
  expect not is_allowed(state => state.jobs.remove("j"))
  expect not is_allowed(state => state.end_job("j", canceled(job(), ago: 1ms)))

  altered = each(
    job(between(14, 14)),
    job(age: 1s),
    Job { ..job(), owner: "dot" },
    Job { ..job(), rerun_failure: true },
    urgent(job()),
  )
  expect not is_allowed(state => state.jobs.put("j", altered))
  expect not is_allowed(state => state.end_job("j", canceled(altered)))
}

test "a job is only ended by its phone, its owner, a manager or a third timeout" {
  (by, outcome, timeouts) =
    (each("mia", "dev", "dot", "phone:a", "phone:b"), each(queue.Outcome.all), each(1, 2))
  running = running_on("a", Job { ..job(), timeouts })
  var busy = small_lab()
  busy.jobs.put("j", running)

  ended = EndedJob { job: running, outcome, ended_at: now() }
  expect is_allowed(role_of(by), by, busy, state => state.end_job("j", ended)) == match outcome {
    :passed | :failed => by == "phone:a"
    :canceled => by == "mia" or by == "dev"
    :timed_out => timeouts == 2
  }

  expect not is_allowed(role_of(by), by, busy, state => state.history.put("never-queued", ended))
}

test "an ended job is kept unchanged for 30 days" {
  expect is_allowed(before: lab_with_history(720h), state => state.history.remove("h"))

  recent = lab_with_history(each(720h - 1ms, 0s, -1000h))
  expect not is_allowed(before: recent, state => state.history.remove("h"))
  expect not is_allowed(before: recent, state => {
    _ = state.history.update("h", ended => ended.outcome = :passed)
  })
}

test "the queue has at most 5,000 jobs, and 2,500 from one person" {
  expect is_allowed(state => add_jobs(edit state, "dev", 2499))
  expect not is_allowed(state => add_jobs(edit state, "dev", 2500))
  expect is_allowed(state => add_jobs(edit state, "others", 4999))
  expect not is_allowed(state => add_jobs(edit state, "others", 5000))
}

// ## Runs

test "a job starts only on a phone that meets its conditions" {
  expect is_allowed(state => state.jobs.put("k", running_on("a", job(between(14, 14)))))
  expect not is_allowed(state => state.jobs.put("k", running_on("a", job(between(15, 15)))))
  expect not is_allowed(state => state.jobs.put("j", running_on("nobody", job())))
}

type Cause = nothing | heat | timeout | benching | retirement | update

test "a run that's cut short is a timeout, unless its phone is benched, retired or updated" {
  (by, cause) = (each("mia", "dev", "phone:a", "phone:b"), each(Cause.all))
  var busy = small_lab()
  busy.jobs.put("j", running_on("a", job()))
  busy.jobs.put("hotfix", urgent(job()))
  allowed = is_allowed(by: by, before: busy, state => {
    state.take_job_from("a")
    match cause {
      :nothing => state.jobs.put("hotfix", running_on("a", urgent(job())))
      :heat => state.phones.put("a", phone("pixel", 14, temperature: 46))
      :update => state.phones.put("a", phone("pixel", 15))
      :timeout => state.jobs.put("j", Job { ..job(), timeouts: 1 })
      :benching => bench_phone(edit state)
      :retirement => state.phones.remove("a")
    }
  })

  expect allowed
    == (cause is :timeout | :benching | :retirement or (cause is :update and by == "phone:a"))
}

test "an open job's timeouts never go down, or reach three" {
  var lab = small_lab()
  lab.jobs.put("j", Job { ..job(), timeouts: 1 })
  timeouts = each(0, 1, 2, 3)
  expect is_allowed(before: lab, state => state.jobs.put("j", Job { ..job(), timeouts }))
    == (timeouts is 1 | 2)
}

test "a phone that's retired or updated gives its job back" {
  var busy = small_lab()
  busy.jobs.put("j", running_on("a", job()))
  (is_retired, gives_back) = (each(true, false), each(true, false))
  allowed = is_allowed(by: "phone:a", before: busy, state => {
    if gives_back { state.take_job_from("a") }
    if is_retired { state.phones.remove("a") } else { state.phones.put("a", phone("pixel", 15)) }
  })

  expect allowed == gives_back
}

test "a first failure is recorded once, by the job's phone, if the job asked for a second run" {
  (by, named, rerun_failure) =
    (each("mia", "phone:a", "phone:b"), each("a", "b"), each(true, false))
  failed = Job { ..failed_on(named, job()), rerun_failure }
  var lab = small_lab()
  lab.jobs.put("j", running_on("a", Job { ..job(), rerun_failure }))
  expect is_allowed(by: by, before: lab, state => state.jobs.put("j", failed))
    == (by == "phone:a" and named == "a" and rerun_failure)
  expect not is_allowed(by: by, state => state.jobs.put("new", failed))

  // A timeout lets anyone end the run, so here no other rule refuses the wrong caller.
  expect is_allowed(by: by, before: lab, state => state.jobs.put("j", Job {
    ..failed,
    timeouts: 1,
  })) == (by == "phone:a" and named == "a" and rerun_failure)
}

test "a first failure is neither replaced nor dropped, even as the job ends" {
  var lab = small_lab()
  lab.jobs.put("j", running_on("a", failed_on("b", job())))
  altered = each(failed_on("a", job()), Job { ..job(), rerun_failure: true })
  expect not is_allowed(by: "phone:a", before: lab, state => state.jobs.put("j", altered))
  expect not is_allowed(before: lab, state => state.end_job("j", canceled(altered)))
  expect is_allowed(before: lab, state => state.end_job("j", canceled(failed_on("b", job()))))
}

test "a second run is never on the phone that failed the first" {
  failed_by = each("a", "b")
  again = failed_on(failed_by, job())
  var lab = small_lab()
  lab.jobs.put("j", again)
  expect is_allowed(before: lab, state => state.jobs.put("j", running_on("a", again)))
    == (failed_by == "b")
}

// ## Phones, keys and protected kinds

test "a phone never goes back to an older version" {
  expect is_allowed(by: "phone:a", state => state.phones.put("a", phone("pixel", 15)))
  expect not is_allowed(by: "phone:a", state => state.phones.put("a", phone("pixel", 13)))
}

test "only a phone reports for itself, and its hardware is fixed" {
  reported = each(
    phone("pixel", 14, battery: 50),
    Phone { ..phone("pixel", 14), specs: specs("pixel", 15) },
    Phone { ..phone("pixel", 14), offered: [] },
  )
  expect is_allowed(by: "phone:a", state => state.phones.put("a", reported))
  expect not is_allowed(by: each("mia", "a", "phone:b"), state => state.phones.put("a", reported))
  expect not is_allowed(by: "phone:a", state => state.phones.put("a", phone("galaxy", 14)))
  expect is_allowed(state => register(edit state, "b"))
  expect not is_allowed(state => state.phones.put("b", reported))
}

test "only a manager registers or retires a phone, or changes a key" {
  role = each(access.manager_role, access.developer_role)
  is_manager = role == access.manager_role
  expect is_allowed(role, state => register(edit state, "b")) == is_manager
  expect is_allowed(role, state => state.phones.remove("a")) == is_manager
  expect is_allowed(role, state => state.keys.put("a", "another hash")) == is_manager
}

test "the lab has at most 200 phones" {
  expect is_allowed(state => for i in 1..200 { register(edit state, "{i}") })
  expect not is_allowed(state => for i in 0..200 { register(edit state, "{i}") })
}

test "only a manager changes what's protected, up to 200 kinds" {
  expect not is_allowed(access.developer_role, state => state.protected.put("any", Kind {}))
  expect is_allowed(state => for i in 0..200 { state.protected.put("{i}", Kind {}) })
  expect not is_allowed(state => for i in 0..201 { state.protected.put("{i}", Kind {}) })
}

// ## Upgrades

// Adds a job or a protected kind that needs the pixel to stay at version 14.
fn add_obstacle(edit state: State) {
  if each(true, false) {
    state.jobs.put("k", job(between(14, 14)))
  } else {
    state.protected.put("old", between(14, 14))
  }
}

test "only a manager approves an upgrade" {
  approved = upgrading(phone("pixel", 14), 15)
  expect is_allowed(state => state.phones.put("a", approved))
  expect not is_allowed(access.developer_role, state => state.phones.put("a", approved))
}

test "an upgrade is only approved if it's safe" {
  var lab = small_lab()
  expect not is_allowed(state => state.phones.put("a", upgrading(phone("pixel", 14), 17)))
  add_obstacle(edit lab)
  expect not is_allowed(
    before: lab,
    state => state.phones.put("a", upgrading(phone("pixel", 14), 15)),
  )
}

test "an approval keeps the time that it was made" {
  age = each(0s, 1h, -1h)
  approved = upgrading(phone("pixel", 14), 15, age)
  expect is_allowed(state => state.phones.put("a", approved)) == (age == 0s)

  var lab = small_lab()
  lab.phones.put("a", approved)
  expect is_allowed(before: lab, state => issue_upgrade(edit state)) == (age == 0s)
  expect is_allowed(before: lab, state => {
    state.phones.put("a", upgrading(phone("pixel", 14), 15, age, is_issued: true))
  })
}

test "an approval stands until it's withdrawn, installed or newly failed" {
  (has_failed_before, is_issued) = (each(true, false), each(true, false))
  failed = Phone { ..phone("pixel", 14), failed_upgrade: Version { major: 15 } }
  unapproved = if has_failed_before { failed } else { phone("pixel", 14) }
  upgrade = Upgrade { to: Version { major: 15 }, approved_by: "mia", is_issued }
  var lab = small_lab()
  lab.phones.put("a", Phone { ..unapproved, upgrade })

  role = access.developer_role
  expect is_allowed(before: lab, state => state.phones.put("a", unapproved)) == not is_issued
  expect not is_allowed(
    role,
    each("dev", "phone:a"),
    lab,
    state => state.phones.put("a", phone("pixel", 14)),
  )
  expect is_allowed(role, "phone:a", lab, state => state.phones.put("a", phone("pixel", 15)))
  expect is_allowed(role, "phone:a", lab, state => state.phones.put("a", failed))
    == (is_issued or not has_failed_before)
}

test "an upgrade is only issued if it's safe" {
  var approved = small_lab()
  approved.phones.put("a", upgrading(phone("pixel", 14), 15))
  expect is_allowed(before: approved, state => issue_upgrade(edit state))
  expect not is_allowed(before: approved, state => {
    add_obstacle(edit state)
    issue_upgrade(edit state)
  })
}

test "an issued upgrade isn't withdrawn" {
  var issued = small_lab()
  issue_upgrade(edit issued)
  without =
    each(phone("pixel", 14), upgrading(phone("pixel", 14), 15), upgrading(phone("pixel", 14), 16))
  expect not is_allowed(by: each("mia", "phone:b"), before: issued, state => {
    state.phones.put("a", without)
  })

  expect is_allowed(by: "phone:a", before: issued, state => state.phones.put("a", without))
  expect is_allowed(before: issued, state => state.phones.remove("a"))
}

// ## The bench

// Phone a has these strikes, and b is running a job that the phone `failed_by` has failed.
fn lab_with_strikes(strikes: Size, failed_by: Str = "a") -> State {
  var state = small_lab()
  state.phones.put("a", Phone { ..phone("pixel", 14), strikes, streak: "j" })
  state.phones.put("b", phone("pixel", 14))
  state.jobs.put("j", running_on("b", failed_on(failed_by, job())))
  state
}

fn end_and_strike(edit state: State, outcome: queue.Outcome = :passed, strikes: Size = 1) {
  state.end_job("j", EndedJob { job: state.open_jobs()["j"], outcome, ended_at: now() })
  _ = state.phones.update("a", struck => struck.strikes += strikes)
}

test "without a strike, only a manager benches a phone or returns it" {
  by = each("mia", "dev", "phone:a", "phone:b")
  expect is_allowed(role_of(by), by, state => bench_phone(edit state)) == (by == "mia")

  var lab = small_lab()
  bench_phone(edit lab)
  expect is_allowed(role_of(by), by, lab, state => state.phones.put("a", phone("pixel", 14)))
    == (by == "mia")
}

test "only the fifth strike benches a phone" {
  strikes = each(0, 3, 4)
  expect is_allowed(access.developer_role, "phone:b", lab_with_strikes(strikes), state => {
    end_and_strike(edit state)
    bench_phone(edit state)
  }) == (strikes == 4)
}

test "a benched phone gives its job back, and is given no other" {
  var lab = small_lab()
  lab.jobs.put("j", running_on("a", job()))
  expect not is_allowed(before: lab, state => bench_phone(edit state))
  expect is_allowed(before: lab, state => {
    state.take_job_from("a")
    bench_phone(edit state)
  })

  lab.take_job_from("a")
  bench_phone(edit lab)
  expect not is_allowed(before: lab, state => state.jobs.put("j", running_on("a", job())))
}

test "a benched phone isn't told to upgrade, but one that has been told can be benched" {
  var approved = small_lab(), issued = small_lab()
  approved.phones.put("a", benched(upgrading(phone("pixel", 14), 15)))
  expect not is_allowed(before: approved, state => {
    issue_upgrade(edit state)
    bench_phone(edit state)
  })

  issue_upgrade(edit issued)
  expect is_allowed(before: issued, state => bench_phone(edit state))
}

test "a phone in service gets a strike only as a job that it failed passes" {
  (failed_by, passed, strikes) = (each("a", "c"), each(true, false), each(1, 2))
  var lab = lab_with_strikes(0, failed_by)
  expect is_allowed(by: "phone:b", before: lab, state => {
    end_and_strike(edit state, if passed { :passed } else { :failed }, strikes)
  }) == (failed_by == "a" and passed and strikes == 1)

  expect not is_allowed(before: lab, state => _ = state.phones.update("a", one => one.strikes = 1))
  bench_phone(edit lab)
  expect not is_allowed(by: "phone:b", before: lab, state => end_and_strike(edit state))
}

test "only a phone itself or a manager clears its strikes" {
  (by, lab) = (each("mia", "dev", "phone:a", "phone:b"), lab_with_strikes(3))
  cleared = each(Phone { ..lab.phone("a"), strikes: 0 }, Phone { ..lab.phone("a"), streak: none })
  expect is_allowed(role_of(by), by, lab, state => state.phones.put("a", cleared))
    == (by == "mia" or by == "phone:a")
}

// ## Reading the history

test "losses look at the last 10,000 jobs to pass or fail" {
  set_time_limit(120s)
  var state = State {}
  state.history.put("oldest", EndedJob {
    ..canceled(job(between(8, 8)), ago: 3h),
    outcome: :passed,
  })

  state.history.put("older", EndedJob { ..canceled(job(between(9, 9)), ago: 2h), outcome: :failed })
  for i in 0..9999 {
    state.history.put("{i}", EndedJob { ..canceled(job(), ago: 1h), outcome: :passed })
  }

  state.history.put("canceled", canceled(job()))
  state.history.put("hung", EndedJob { ..canceled(job()), outcome: :timed_out })
  expect state.recent_kinds() == List.filled(9999, Kind {}) + [between(9, 9)]
}
