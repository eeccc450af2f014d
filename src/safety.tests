import ./matching { Conditions }
import ./samples { at_14, benched, between, failed_on, job, lab_of, now, phone, upgrading }

// The obstacles to moving the first phone to this version.
fn against(
  major: versions.Part,
  phones: List<Phone>,
  jobs: List<Job>,
  kinds: List<Kind> = [],
) -> Obstacles {
  move = Move { name: "p0", phone: phones[0], to: Version { major } }
  obstacles(move, lab_of(phones, jobs, kinds), now())
}

test "only a newer version that the phone offers can be installed" {
  expect against(15, [at_14()], []).are_none()
  expect against(each(13, 14, 17), [at_14()], []).is_not_offered
}

test "only a job that would lose its last phone is stranded" {
  jobs = [job(), job(between(14, 14)), job(between(14, 15)), job(between(9, 9))]
  expect against(15, [at_14()], jobs).stranded_jobs == ["j1"]
  expect against(15, [at_14(), phone("galaxy", 14)], jobs).are_none()
}

test "the last phone of a protected kind stays, unless it's still of that kind" {
  kinds = [between(14, 14), Kind { models: ["pixel"] }, between(9, 9)]
  expect against(15, [at_14()], [], kinds).protected_kinds == ["k0"]
  expect against(15, [at_14(), at_14()], [], kinds).are_none()
}

test "a phone that's silent, benched, flat, hot, leaving or yet to arrive isn't relied on" {
  other = each(
    Phone { ..at_14(), reading: none },
    benched(at_14()),
    phone("pixel", 14, battery: 19),
    phone("pixel", 14, temperature: 46),
    upgrading(at_14(), 15),
    upgrading(phone("pixel", 13), 14),
  )
  found = against(15, [at_14(), other], [job(between(14, 14))], [between(14, 14)])
  expect found.stranded_jobs == ["j0"] and found.protected_kinds == ["k0"]
}

test "a phone that doesn't reach a job's own battery level isn't relied on" {
  demanding = Job { ..job(), conditions: Conditions { kind: between(14, 14), min_battery: 90 } }

  expect against(15, [at_14(), phone("pixel", 14, battery: 80)], [demanding]).stranded_jobs
    == ["j0"]
}

test "jumping over a job's version strands it, unless another phone could still get there" {
  jobs = [job(between(15, 15))]
  expect against(16, [at_14()], jobs).stranded_jobs == ["j0"]
  expect against(16, [at_14(), upgrading(at_14(), 16)], jobs).stranded_jobs == ["j0"]
  expect against(16, [at_14(), at_14()], jobs).are_none()
  expect against(15, [at_14()], [job(between(16, 16))]).are_none()
}

test "a job is skipped just when its whole range lies between the two versions" {
  (oldest, ceiling, is_skipped) = each(
    ("14.0.1", "14", true),
    ("15.9", "15.9.1", true),
    ("14.5", "15", true),
    ("15", "16.0.0", false),
    ("13", "13", false),
    ("16.0.1", "17", false),
  )
  kind = Kind { min_version: Version.read(oldest), max_version: versions.Ceiling.read(ceiling) }
  jumper = Phone { ..at_14(), offered: [Version { major: 16 }] }
  expect against(16, [jumper], [job(kind)]).are_none() == not is_skipped
}

test "a job's version isn't skipped on the strength of a benched phone" {
  other = benched(phone("moto", each(14, 15)))
  expect against(16, [at_14(), other], [job(between(15, 15))]).stranded_jobs == ["j0"]
}

test "a phone that no longer offers its approved version counts only once it's told to install it" {
  is_issued = each(true, false)
  upgrade = phones.Upgrade { to: Version { major: 15 }, approved_by: "mia", is_issued }
  other = Phone { ..at_14(), offered: [], upgrade }
  expect against(16, [at_14(), other], [job(between(15, 15))]).are_none() == is_issued
}

test "another phone's offer doesn't count if it last failed, or would leave a protected kind" {
  (jobs, moto) = ([job(between(15, 15))], phone("moto", 14))
  failed = each(15, 16)
  with_failure = Phone { ..moto, failed_upgrade: Version { major: failed } }
  expect against(16, [at_14(), with_failure], jobs).are_none() == (failed == 16)

  // The kind has plenty of phones, and only stops one that's in it now and wouldn't be at 15.
  (kind, is_left) = each((between(14, 14), true), (between(14, 15), false), (between(9, 13), false))
  found = against(16, [at_14(), moto, moto, moto], jobs, [kind])
  expect found.stranded_jobs.is_empty() == not is_left and found.protected_kinds.is_empty()
}

test "a phone that's protected, or has failed, counts if it offers another version that would do" {
  other = Phone { ..phone("moto", 13), failed_upgrade: Version { major: each(14, 15) } }
  first = Phone { ..phone("pixel", 13), offered: other.offered + [Version { major: 16 }] }
  jobs = [job(between(14, 15))]
  expect against(16, [first, other], jobs).are_none()
  expect against(16, [first, other], jobs, [Kind { ..between(9, 14), models: ["moto"] }]).are_none()
    == (other.failed_upgrade == Version { major: 15 })
}

test "a phone that has the version, or has been told to install it, counts whatever is protected" {
  upgrade = phones.Upgrade { to: Version { major: 15 }, approved_by: "mia", is_issued: true }
  told = Phone { ..phone("moto", 14), upgrade, failed_upgrade: upgrade.to }
  other = each(told, Phone { ..phone("moto", 15), failed_upgrade: upgrade.to })
  kinds = [Kind { ..between(14, 14), models: ["moto"] }, between(15, 15)]
  expect against(16, [at_14(), other], [job(between(15, 15))], kinds).are_none()
}

test "the phone that failed a job is neither relied on for it nor kept for it" {
  (wanted, target) = each((14, 15), (15, 16))  // The move leaves the job's version, or skips it.
  one = job(between(wanted, wanted))
  expect against(target, [at_14(), at_14()], [failed_on("p1", one)]).stranded_jobs == ["j0"]
  expect against(target, [at_14(), at_14(), at_14()], [failed_on("p1", one)]).are_none()
  expect against(target, [at_14()], [failed_on("p0", one)]).are_none()
}
