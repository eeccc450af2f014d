import ./drawn_labs {
  Kinds, Phones, Piles, SmallPhone, SmallUpgrade, drawn_lab, is_coming, is_safe_for,
  without_a_phone, would_fit,
}
import ./queue { Job }
import ./samples {
  at_14, benched, between, failed_on, job, jobs_for, lab_of, now, phone, upgrading,
}
import ./versions { Ceiling, Part, Version }

fn summary(assessments: [Assessment]) -> Text {
  assessments.map(one => "{one.phone} to {one.to} is {one.verdict}").join(", ")
}

fn proposed(phones: List<Phone>, jobs: List<Job>, recent: List<Kind> = []) -> Text {
  summary(plan(lab_of(phones, jobs), recent, now()).proposals)
}

expect proposed([], []) == ""
expect proposed([at_14()], jobs_for(15, 2)) == ""
expect proposed([at_14()], jobs_for(17)) == ""
expect proposed([at_14(), at_14()], jobs_for(15, 50)) == "p0 to 15 is worthwhile"
expect proposed([at_14(), upgrading(at_14(), 15)], jobs_for(15)) == ""
expect proposed([at_14()], List.filled(3, job(between(15, 16)))) == "p0 to 15 is worthwhile"
expect proposed([at_14()], jobs_for(15), List.filled(3, between(14, 14))) == "p0 to 15 is costly"

test "the phone that would be missed least is proposed" {
  expect proposed([phone("galaxy", 14), at_14(), at_14()], jobs_for(15)) == "p1 to 15 is worthwhile"
  expect proposed([phone("pixel", 13), at_14()], jobs_for(15), [between(13, 13)])
    == "p1 to 15 is worthwhile"
}

test "a phone that's silent or benched, or has failed to install that version, isn't proposed" {
  unfit = each(Phone { ..at_14(), reading: none }, benched(at_14()), Phone {
    ..at_14(),
    failed_upgrade: Version { major: 15 },
  })

  expect proposed([unfit], jobs_for(15)) == ""
}

test "another phone is proposed for jobs that one has failed, and that one isn't called stalled" {
  jobs = jobs_for(15).map(one => failed_on("p0", one))
  first = each(at_14(), phone("pixel", 15), upgrading(at_14(), 15))
  expect proposed([first], jobs) == ""
  expect proposed([first, at_14()], jobs) == "p1 to 15 is worthwhile"
  expect plan(lab_of([first], jobs), [], now()).stalled is none
}

test "a proposal doesn't serve the pile that its own phone has failed" {
  jobs =
    jobs_for(15, 4).map(one => failed_on("p1", one)) + jobs_for(15).map(one => failed_on("p0", one))
  expect proposed([at_14(), at_14()], jobs) == "p0 to 15 is worthwhile, p1 to 15 is worthwhile"
}

test "a phone is proposed for the version that it would otherwise jump over" {
  expect proposed([at_14()], jobs_for(15) + jobs_for(16, 9)) == "p0 to 15 is worthwhile"
}

test "a skip is listed as blocked even if no phone offers the skipped version" {
  jumper = Phone { ..at_14(), offered: [Version { major: 16 }] }
  jobs = jobs_for(15, 1) + jobs_for(16)
  found = plan(lab_of([jumper], jobs), [], now())
  expect found.proposals.is_empty() and summary(found.blocked) == "p0 to 16 is blocked"

  // The job doesn't want a moto, so that one skips nothing.
  for_pixel = job(Kind { ..between(15, 15), models: ["pixel"] })
  moto = Phone { ..phone("moto", 14), offered: jumper.offered }
  expect proposed([jumper, moto], [for_pixel] + jobs_for(16)) == "p1 to 16 is worthwhile"
}

test "two proposals don't take a protected kind's last two phones" {
  lab = lab_of([at_14(), at_14()], jobs_for(15) + jobs_for(16, 4), [between(14, 14)])
  found = plan(lab, [], now())
  expect summary(found.proposals) == "p0 to 15 is worthwhile"
  expect summary(found.blocked) == "p1 to 16 is blocked"
  expect found.blocked[0].obstacles.protected_kinds == ["k0"]
}

test "a skip is ranked as blocked even if its own phone has failed to install the wanted version" {
  failed = Phone { ..at_14(), failed_upgrade: Version { major: 15 } }
  moto = Phone { ..phone("moto", 13), offered: [Version { major: 16 }] }
  for_pixel = job(Kind { ..between(15, 15), models: ["pixel"] })
  expect proposed([failed, moto], [for_pixel] + jobs_for(16)) == "p1 to 16 is worthwhile"
}

// p0 may skip 15 because p1 offers it. But p1 is protected from 15.5, so once it was approved for
// that, it would count for neither until it had been told to upgrade.
test "an upgrade isn't proposed if approving it would hold an earlier proposal" {
  later = Version { major: 15, minor: 5 }
  moto = Phone { ..phone("moto", 14), offered: [Version { major: 15 }, later] }
  keeper = Phone { ..phone("moto", 14), offered: [] }
  kept = Kind { models: ["moto"], max_version: Ceiling { newest: Version { major: 15 } } }
  for_later = job(Kind { ..between(15, 15), min_version: later, models: ["moto", "nord"] })
  skipped = job(Kind { ..between(15, 15), models: ["pixel", "moto"] })
  jobs = [skipped] + jobs_for(16, 9) + List.filled(3, for_later)

  found = plan(lab_of([at_14(), moto, keeper], jobs, [kept]), [], now())
  expect summary(found.proposals) == "p0 to 16 is worthwhile" and found.blocked.is_empty()

  // Another phone is proposed in its place, though that one is the last of its model.
  spare = Phone { ..phone("nord", 14), offered: [later] }
  with_spare = plan(lab_of([at_14(), moto, keeper, spare], jobs, [kept]), [], now())
  expect summary(with_spare.proposals) == "p0 to 16 is worthwhile, p3 to 15.5 is worthwhile"
}

test "a stalled approval is named, even if there's no other phone to propose" {
  held = Phone { ..upgrading(at_14(), 15), offered: [] }
  expect plan(lab_of([held], jobs_for(15)), [], now()).stalled == ["p0"]
  expect plan(lab_of([held], jobs_for(16)), [], now()).stalled is none
  expect plan(lab_of([held, upgrading(at_14(), 15)], jobs_for(15)), [], now()).stalled is none
}

test "a phone that offers what another pile wants is stalled once it isn't on its way" {
  (age, is_benched) = (each(2h - 1ms, 2h), each(true, false))
  leaving = upgrading(at_14(), 15, age, is_issued: each(true, false))
  found =
    plan(lab_of([if is_benched { benched(leaving) } else { leaving }], jobs_for(16)), [], now())
  expect (found.stalled == ["p0"]) == (is_benched or age == 2h)
}

test "jobs that want different versions of a held phone don't make a pile together" {
  held = upgrading(at_14(), 17)
  expect plan(lab_of([held], jobs_for(15, 2) + jobs_for(16, 2)), [], now()).stalled is none
}

test "a phone that's silent while it installs is still on its way" {
  installing = Phone { ..upgrading(at_14(), 15, is_issued: true), offered: [], reading: none }
  expect plan(lab_of([installing, at_14()], jobs_for(15)), [], now()) == Plan { stalled: none }
}

test "a proposed phone is on its way, so a later proposal doesn't gain the same jobs" {
  jobs = jobs_for(15) + jobs_for(16) + [job(between(15, 16))]
  found = plan(lab_of([at_14(), at_14()], jobs), [], now())
  expect found.proposals.map(one => one.gained_jobs.size) == [4, 3]
}

test "at most five upgrades are proposed, those that gain most first" {
  phones = List.filled_by(6, i => phone("pixel", 10 * (i + 1)))
  jobs = List.filled_by(6, i => jobs_for(10 * (i + 1) + 1, 3 + i)).flat_map(pile => pile)
  found = plan(lab_of(phones, jobs), [], now())
  expect found.proposals.map(one => one.phone) == ["p5", "p4", "p3", "p2", "p1"]
}

test "something is proposed just when a safe upgrade would serve a pile that nothing else will" (
  phones: Phones,
  waiting: Piles,
  protected: Kinds,
) {
  jobs = waiting.flat_map(pile => pile.build())
  lab = drawn_lab(phones, jobs, protected)

  unserved = without_a_phone(lab)
  could_be_served = lab.phones.any((name, one) => {
    one.upgrade is none and one.bench is none and one.offered.any(to => {
      one.failed_upgrade != to
        and is_safe_for(name, to, lab)
        and unserved.any(wanting => would_fit(name, one.specs.at(to), wanting))
    })
  })

  expect plan(lab, [], now()).proposals.is_empty() == not could_be_served
}

test "a phone that isn't on its way is stalled just when it's awaited, or could serve a pile" (
  phones: Phones,
  waiting: Piles,
  protected: Kinds,
) {
  size = each(1, 3)  // so that piles are also made up of several kinds of job, or fall short
  jobs = waiting.flat_map(pile => copy pile.build()[..size])
  lab = drawn_lab(phones, jobs, protected)
  unserved = without_a_phone(lab)
  expected = lab.phones.filter((name, one) => {
    one.upgrade is not none
      and not is_coming(name, lab)
      and (unserved.any(wanting => would_fit(name, one.planned_specs(), wanting))
        or one.offered.any(to => {
          unserved.count(wanting => would_fit(name, one.specs.at(to), wanting)) >= 3
        }))
  })

  expect (plan(lab, [], now()).stalled else []) == expected.keys()
}

// This knows nothing of when a phone is on its way, or is stalled.
test "approvals that are two hours old never empty a plan that would have had something in it" (
  phones: Phones,
  waiting: Piles,
  protected: Kinds,
) {
  (jobs, kinds) = (waiting.flat_map(pile => pile.build()), protected.map(kind => kind.build()))
  unapproved = phones.map(one => SmallPhone { ..one, upgrade: none }.build())
  approved = phones.map(one => {
    upgrade = one.upgrade.map(next => SmallUpgrade { ..next, is_old: true })
    SmallPhone { ..one, upgrade }.build()
  })

  if plan(lab_of(unapproved, jobs, kinds), [], now()) != Plan { stalled: none } {
    expect plan(lab_of(approved, jobs, kinds), [], now()) != Plan { stalled: none }
  }
}
