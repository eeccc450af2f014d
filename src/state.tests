// These tests break each rule on purpose. The routes never do, so nothing else would notice if a
// rule were weakened.
import ./phones { Upgrade }
import ./queue { Run }
import ./samples { between, job, now, phone, upgrading }
import ./versions { Version }

// Returns whether the rules allow this edit, in a lab with a pixel at version 14 and a waiting job.
fn is_allowed(role: Int = access.manager_role, make_edit: fn(edit State)) -> Bool {
  var before = State {}
  before.phones.put("a", phone("pixel", 14))
  before.jobs.put("j", job())
  var after = copy before, tx = saved_state.fake_tx("dev", now(), role)
  make_edit(edit after)
  saved_state.run_rules(before, after, edit tx)
  tx.broken_rule is none
}

test "a phone never goes back to an older version" {
  expect is_allowed(state => state.phones.put("a", phone("pixel", 15)))
  expect not is_allowed(state => state.phones.put("a", phone("pixel", 13)))
}

test "the lab has at most 200 phones" {
  expect is_allowed(state => for i in 1..200 { state.phones.put("{i}", phone("pixel", 14)) })
  expect not is_allowed(state => for i in 0..200 { state.phones.put("{i}", phone("pixel", 14)) })
}

test "a job leaves the queue only for the history" {
  ended = EndedJob { job: job(), outcome: :canceled, ended_at: now() }
  expect is_allowed(state => state.end_job("j", ended))
  expect not is_allowed(state => state.jobs.remove("j"))
}

fn add_jobs(edit state: State, owner: Str, count: Int) {
  for i in 0..count { state.jobs.put("{owner}-{i}", Job { ..job(), owner }) }
}

test "the queue has at most 5,000 jobs, and 2,500 from one person" {
  expect is_allowed(state => add_jobs(edit state, "dev", 2499))
  expect not is_allowed(state => add_jobs(edit state, "dev", 2500))
  expect is_allowed(state => add_jobs(edit state, "others", 4999))
  expect not is_allowed(state => add_jobs(edit state, "others", 5000))
}

fn running_on(name: Str, take waiting: Job) -> Job {
  Job { ..waiting, run: Run { phone: name, version: Version { major: 14 }, started_at: now() } }
}

test "a job starts only on a phone that meets its conditions" {
  expect is_allowed(state => state.jobs.put("j", running_on("a", job(between(14, 14)))))
  expect not is_allowed(state => state.jobs.put("j", running_on("a", job(between(15, 15)))))
  expect not is_allowed(state => state.jobs.put("j", running_on("nobody", job())))
}

test "only a manager changes what's protected, up to 200 kinds" {
  expect not is_allowed(access.developer_role, state => state.protected.put("any", Kind {}))
  expect is_allowed(state => for i in 0..200 { state.protected.put("{i}", Kind {}) })
  expect not is_allowed(state => for i in 0..201 { state.protected.put("{i}", Kind {}) })
}

test "only a manager approves an upgrade" {
  approved = upgrading(phone("pixel", 14), 15)
  expect is_allowed(state => state.phones.put("a", approved))
  expect not is_allowed(access.developer_role, state => state.phones.put("a", approved))
}

fn issue_upgrade(edit state: State) {
  upgrade = Upgrade { to: Version { major: 15 }, approved_by: "mia", is_issued: true }
  state.phones.put("a", Phone { ..phone("pixel", 14), upgrade })
}

test "an upgrade is only issued if it's safe" {
  expect is_allowed(state => issue_upgrade(edit state))
  expect not is_allowed(state => {
    state.jobs.put("k", job(between(14, 14)))
    issue_upgrade(edit state)
  })

  expect not is_allowed(state => {
    state.protected.put("old", between(14, 14))
    issue_upgrade(edit state)
  })
}
