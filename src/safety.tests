import ./samples { between, job, lab_of, now, phone, upgrading }

// The obstacles to moving the first phone to this version.
fn against(
  major: versions.Part,
  phones: List<Phone>,
  jobs: List<Job>,
  kinds: List<Kind> = [],
) -> Obstacles {
  move = Move { name: "p0", phone: phones[0], to: Version { major } }
  obstacles(move, lab_of(phones, jobs, kinds), now())
}

fn at_14() -> Phone { phone("pixel", 14) }

test "only a newer version that the phone offers can be installed" {
  expect against(15, [at_14()], []).are_none()
  expect against(each(13, 14, 17), [at_14()], []).is_not_offered
}

test "only a job that would lose its last phone is stranded" {
  jobs = [job(), job(between(14, 14)), job(between(14, 15)), job(between(9, 9))]
  expect against(15, [at_14()], jobs).stranded_jobs == ["j1"]
  expect against(15, [at_14(), phone("galaxy", 14)], jobs).are_none()
}

test "the last phone of a protected kind stays, unless it's still of that kind" {
  kinds = [between(14, 14), Kind { models: ["pixel"] }, between(9, 9)]
  expect against(15, [at_14()], [], kinds).protected_kinds == ["k0"]
  expect against(15, [at_14(), at_14()], [], kinds).are_none()
}

test "a phone that's silent, flat, hot, leaving or yet to arrive isn't relied on" {
  other = each(
    Phone { ..at_14(), reading: none },
    phone("pixel", 14, battery: 19),
    phone("pixel", 14, temperature: 46),
    upgrading(at_14(), 15),
    upgrading(phone("pixel", 13), 14),
  )
  found = against(15, [at_14(), other], [job(between(14, 14))], [between(14, 14)])
  expect found.stranded_jobs == ["j0"] and found.protected_kinds == ["k0"]
}

test "a phone that doesn't reach a job's own battery level isn't relied on" {
  demanding = Job { ..job(), conditions: Conditions { kind: between(14, 14), min_battery: 90 } }
  expect against(15, [at_14(), phone("pixel", 14, battery: 80)], [demanding]).stranded_jobs
    == ["j0"]
}

test "jumping over a job's version strands it, unless another phone could still get there" {
  jobs = [job(between(15, 15))]
  expect against(16, [at_14()], jobs).stranded_jobs == ["j0"]
  expect against(16, [at_14(), upgrading(at_14(), 16)], jobs).stranded_jobs == ["j0"]
  expect against(16, [at_14(), at_14()], jobs).are_none()
  expect against(15, [at_14()], [job(between(16, 16))]).are_none()
}

test "a phone that no longer offers its approved version counts only once it's told to install it" {
  is_issued = each(true, false)
  upgrade = phones.Upgrade { to: Version { major: 15 }, approved_by: "mia", is_issued }
  other = Phone { ..at_14(), offered: [], upgrade }
  expect against(16, [at_14(), other], [job(between(15, 15))]).are_none() == is_issued
}
