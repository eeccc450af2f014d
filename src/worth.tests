import ./samples { benched, between, failed_on, job, jobs_for, lab_of, now, phone, upgrading }

// Assesses moving a pixel from 14 to 15, in a lab that also has these phones.
fn assessed(others: List<Phone>, jobs: List<Job>, recent: List<Kind> = []) -> Assessment {
  move = Move { name: "p0", phone: phone("pixel", 14), to: Version { major: 15 } }
  assess(move, lab_of([move.phone] + others, jobs), recent, now())
}

expect assessed([], jobs_for(15, 2)).verdict == :too_little_demand
expect assessed([], jobs_for(15, 3)).verdict == :worthwhile
expect assessed([], jobs_for(15, 3) + [job(between(14, 14))]).verdict == :blocked

test "only a job that has no phone, and none on the way, is a gain" {
  jobs = [job(), job(between(15, 15)), job(between(16, 16))]
  expect assessed([], jobs).gained_jobs == ["j1"]
  expect assessed([phone("galaxy", 15)], jobs).gained_jobs.is_empty()
  expect assessed([upgrading(phone("galaxy", 14), 15)], jobs).gained_jobs.is_empty()
}

test "a benched phone has its version, but isn't on its way to another" {
  jobs = jobs_for(15, 1)
  expect assessed([benched(phone("galaxy", 15))], jobs).gained_jobs.is_empty()
  leaving = upgrading(phone("galaxy", 14), 15, is_issued: each(true, false))
  expect assessed([benched(leaving)], jobs).gained_jobs == ["j0"]
}

test "a phone is on its way for two hours from its approval, even if it has been told" {
  (age, is_waited_for) = each((2h - 1ms, true), (2h, false), (-1s, true), (-24h, false))
  other = upgrading(phone("galaxy", 14), 15, age, is_issued: each(true, false))
  expect assessed([other], jobs_for(15, 1)).gained_jobs.is_empty() == is_waited_for
}

test "an approval that was saved without its time counts as over two hours old" {
  saved = Upgrade { to: Version { major: 15 }, approved_by: "mia", is_issued: each(true, false) }
  other = Phone { ..phone("galaxy", 14), upgrade: saved }
  expect assessed([other], jobs_for(15, 3)).verdict == :worthwhile
}

test "a job gains nothing from the phone that failed it, whatever version that has or will have" {
  jobs = ["p0", "p1"].map(name => failed_on(name, job(between(15, 15))))
  other = each(phone("galaxy", 15), upgrading(phone("galaxy", 14), 15))
  expect assessed([], jobs).gained_jobs == ["j1"]
  expect assessed([other], jobs).gained_jobs == ["j1"]
}

test "an upgrade is costly if the lab would lose as many recent jobs as it gains" {
  recent = [between(14, 14), between(9, 14), between(14, 15), between(9, 9)]
  expect assessed([], jobs_for(15, 3), recent).losses.recent_jobs == 2
  expect assessed([], jobs_for(15, 3), recent).verdict == :worthwhile
  expect assessed([], jobs_for(15, 3), recent + [between(14, 14)]).verdict == :costly
  expect assessed([phone("galaxy", 14)], jobs_for(15, 3), recent).losses.recent_jobs == 0
}

test "it says whether the phone is the last at its version, or the last of its model there" {
  (other, of_version, of_model) = each(
    (phone("pixel", 13), true, true),
    (benched(phone("pixel", 14)), true, true),
    (phone("galaxy", 14), false, true),
    (phone("pixel", 14), false, false),
  )
  lost = assessed([other], []).losses
  expect lost.is_last_of_version == of_version and lost.is_last_of_model == of_model
}
