// Which job a free phone takes. Rare phones are saved in three ways: a phone takes the job that the
// fewest phones could run, for a while it leaves a job to any commoner phone that could run it, and
// while a job needs it to charge or cool, it passes over whatever a spare phone could run. Another
// phone that has an approved upgrade may be resting for it, so no job is left to that one.
//
// An urgent job isn't left to a commoner phone, and goes ahead of ordinary ones. At first it
// doesn't keep a phone from recovering, or take another job's only working phone if it has others
// itself. After five minutes it's *pressing*, and no phone is saved from it.
part promises/dispatch

import ./matching { Pool }
import ./phones { Member, Specs }
import ./queue { Job, could_run, fits, is_pressing }

// Counts of phones stop here, so that jobs with plenty to choose from go in their order of arrival.
const plenty = 4

// How long an ordinary job is left for a commoner phone to take it.
const max_wait_for_commoner = 5m

// How long a job that has no working phone waits before a resting one takes it.
const max_wait_for_rest = 30m

// ## The rules, as the claims use them

pub spec fn is_able(member: Member, job: Job, now: Moment) -> Bool {
  could_run(member.name, member.phone, job, now)
}

// How many phones could run the job now.
pub spec fn choices(job: Job, fleet: [Member], now: Moment) -> Int {
  min(fleet.count(member => is_able(member, job, now)), 4)
}

// The same for a job that this phone could run, counting no other that has an approved upgrade.
pub spec fn working_choices(member: Member, job: Job, fleet: [Member], now: Moment) -> Int {
  working = fleet.count(other => other.phone.upgrade is none and is_able(other, job, now))
  min(if member.phone.upgrade is none { working } else { working + 1 }, 4)
}

spec fn could_take(member: Member, job: Job, now: Moment) -> Bool {
  job.run is none and is_able(member, job, now)
}

// The job is waiting for one of a few phones to charge, cool or come back.
spec fn awaits_recovery(job: Job, fleet: [Member], now: Moment) -> Bool {
  job.run is none
    and every member in fleet { not is_able(member, job, now) }
    and fleet.count(
      member => member.phone.is_available(now) and fits(member.name, member.phone.specs, job)
    ) < 4
}

spec fn is_needed(member: Member, fleet: [Member], jobs: Map<Text, Job>, now: Moment) -> Bool {
  any _, job in jobs {
    fits(member.name, member.phone.specs, job) and awaits_recovery(job, fleet, now)
  }
}

spec fn has_spare(job: Job, fleet: [Member], jobs: Map<Text, Job>, now: Moment) -> Bool {
  any other in fleet {
    is_able(other, job, now)
      and not is_needed(other, fleet, jobs, now)
      and other.phone.upgrade is none
  }
}

spec fn is_spared(
  member: Member,
  job: Job,
  fleet: [Member],
  jobs: Map<Text, Job>,
  now: Moment,
) -> Bool {
  not is_pressing(job, now)
    and is_needed(member, fleet, jobs, now)
    and has_spare(job, fleet, jobs, now)
}

spec fn is_left_to_others(
  member: Member,
  job: Job,
  fleet: [Member],
  jobs: Map<Text, Job>,
  now: Moment,
) -> Bool {
  not job.urgent and 0s <= now - job.submitted_at < 5m and any other in fleet {
    is_able(other, job, now)
      and other.phone.upgrade is none
      and copies(other.phone.specs, fleet, now) > copies(member.phone.specs, fleet, now)
      and not is_spared(other, job, fleet, jobs, now)
  }
}

pub spec fn is_on_offer(
  member: Member,
  job: Job,
  fleet: [Member],
  jobs: Map<Text, Job>,
  now: Moment,
) -> Bool {
  could_take(member, job, now)
    and not is_spared(member, job, fleet, jobs, now)
    and not is_left_to_others(member, job, fleet, jobs, now)
}

// The job has waited 30 minutes, and no phone without an upgrade, busy or free, could run it now.
pub spec fn is_overdue(job: Job, fleet: [Member], now: Moment) -> Bool {
  now - job.submitted_at >= 30m and every other in fleet {
    other.phone.upgrade is not none or not is_able(other, job, now)
  }
}

spec fn tier_of(member: Member, job: Job, fleet: [Member], now: Moment) -> Tier {
  if is_pressing(job, now) { return :pressing }
  if working_choices(member, job, fleet, now) > 1 {
    return if job.urgent { :urgent } else { :ordinary }
  }

  if job.urgent { :urgent_and_relying } else { :ordinary_and_relying }
}

// ## The code

// Returns the id of the job for this phone, which is one of `fleet`. promises/dispatch.stet proves
// what these two claims mean for rare phones and urgent jobs.
pub fn choose(member: Member, fleet: [Member], jobs: Map<Text, Job>, now: Moment) -> Text? {
  claim if result is some(id) {
    jobs.get(id) is some(job) and is_on_offer(member, job, fleet, jobs, now)
  }

  // No job that's on offer ranks ahead of it.
  claim every _, job in jobs {
    if is_on_offer(member, job, fleet, jobs, now) {
      result is some(id) and rank(member, jobs[id], fleet, now) <= rank(member, job, fleet, now)
    }
  }

  awaited = awaited_pools(fleet, jobs, now)
  needed = is_in_any(member, awaited)
  prove needed == is_needed(member, fleet, jobs, now)
  spares = fleet.filter(other => other.phone.upgrade is none and not is_in_any(other, awaited))
  own_copies = copies(member.phone.specs, fleet, now)
  commoner = fleet.filter(
    other => other.phone.upgrade is none and copies(other.phone.specs, fleet, now) > own_copies
  )
  unneeded_commoner = commoner.filter(other => not is_in_any(other, awaited))
  var best: (Text, Rank)? = none
  for id, job in jobs {
    invariant if best is some((best_id, best_rank)) {
      jobs.get(best_id) is some(leader)
        and is_on_offer(member, leader, fleet, jobs, now)
        and best_rank == rank(member, leader, fleet, now)
    }

    invariant every seen_id, seen in jobs {
      if not _rest.has(seen_id) and is_on_offer(member, seen, fleet, jobs, now) {
        best is some((_, best_rank)) and best_rank <= rank(member, seen, fleet, now)
      }
    }

    if job.run is not none or not can_run(member, job, now) { continue }
    is_covered = any_can_run(spares, job, now)
    prove is_covered == has_spare(job, fleet, jobs, now)
    if needed and is_covered and not job.is_pressing(now) { continue }

    // If a job were left to a phone that passes over it, nobody would take it.
    takers = if is_covered { unneeded_commoner[..] } else { commoner[..] }
    is_left = may_wait_for_commoner(job, now) and any_can_run(takers, job, now)
    prove is_left == is_left_to_others(member, job, fleet, jobs, now)
    if is_left { continue }

    place = rank(member, job, fleet, now)
    if best is some((_, best_place)) and best_place <= place { continue }
    best = (id, place)
  }

  best.map(((id, _)) => id)
}

// Like `choose`, for a phone that's resting until it's fit to upgrade. It may never be, so it still
// takes a job that's overdue.
pub fn choose_while_resting(
  member: Member,
  fleet: [Member],
  jobs: Map<Text, Job>,
  now: Moment,
) -> Text? {
  claim if result is some(id) {
    jobs.get(id) is some(job) and could_take(member, job, now) and is_overdue(job, fleet, now)
  }

  claim every _, job in jobs {
    if could_take(member, job, now) and is_overdue(job, fleet, now) {
      result is some(id) and rank(member, jobs[id], fleet, now) <= rank(member, job, fleet, now)
    }
  }

  working = fleet.filter(other => other.phone.upgrade is none)
  overdue = jobs.filter((_, job) => {
    now - job.submitted_at >= max_wait_for_rest
      and can_run(member, job, now)
      and not any_can_run(working, job, now)
  })

  choose(member, fleet, overdue, now)
}

// The pools of phones that are needed, each listed once however many jobs wait for it.
fn awaited_pools(fleet: [Member], jobs: Map<Text, Job>, now: Moment) -> List<Pool> {
  claim every member: Member {
    is_in_any(member, result) == is_needed(member, fleet, jobs, now)
  }

  var pools = Set<Pool>()
  for _, job in jobs {
    pool = job.pool()
    if not pools.has(pool) and is_awaiting_recovery(job, fleet, now) { pools.add(pool) }
  }

  pools.keys()
}

// This is asked of every job whenever a phone wants work, so it stops as soon as it can.
fn is_awaiting_recovery(job: Job, fleet: [Member], now: Moment) -> Bool {
  claim result == awaits_recovery(job, fleet, now)

  if job.run is not none { return false }
  var fitting = 0
  for member in fleet {
    Member { name, phone } = member
    if not job.is_fitted_by(name, phone.specs) or not phone.is_available(now) { continue }
    fitting += 1
    if fitting == plenty or can_run(member, job, now) { return false }
  }

  true
}

// How many phones that are available have exactly these specs.
fn copies(specs: Specs, fleet: [Member], now: Moment) -> Int {
  claim result
    == min(4, fleet.count(member => member.phone.is_available(now) and specs == member.phone.specs))

  min(fleet.count(member => member.phone.specs == specs and member.phone.is_available(now)), plenty)
}

fn is_in_any(member: Member, pools: [Pool]) -> Bool {
  pools.any(pool => pool.includes(member.name, member.phone.specs))
}

fn can_run(member: Member, job: Job, now: Moment) -> Bool {
  job.can_run_on(member.name, member.phone, now)
}

fn any_can_run(members: [Member], job: Job, now: Moment) -> Bool {
  members.any(member => can_run(member, job, now))
}

// A job from the future, as after the clock is set back, isn't kept waiting for the clock.
fn may_wait_for_commoner(job: Job, now: Moment) -> Bool {
  not job.urgent and 0s <= now - job.submitted_at < max_wait_for_commoner
}

// The groups that jobs are taken in, from first to last. A job *relies* on the phone that's
// choosing if it has no other working phone.
type Tier = pressing | urgent_and_relying | ordinary_and_relying | urgent | ordinary

table tier(is_pressing: Bool, is_relying: Bool, is_urgent: Bool) -> Tier {
  true  | _     | _     => :pressing
  false | true  | true  => :urgent_and_relying
  false | true  | false => :ordinary_and_relying
  false | false | true  => :urgent
  false | false | false => :ordinary
}

// A job's place among a phone's choices. The fields are compared in order, and lower goes first.
data Rank {
  tier: Int,            // the position of its `Tier`
  working_phones: Int,  // this phone, and those with no approved upgrade that could run the job now
  able_phones: Int,     // all that could run it now
  submitted_at: Moment,
}

Rank is Ordered

// The job is one that this phone could run.
fn rank(member: Member, job: Job, fleet: [Member], now: Moment) -> Rank {
  claim result.tier == Int(tier_of(member, job, fleet, now))
  claim result.working_phones == working_choices(member, job, fleet, now)
  claim result.able_phones == choices(job, fleet, now) and result.submitted_at == job.submitted_at
  claim if fleet.has(member) and is_able(member, job, now) {
    1 <= result.working_phones <= result.able_phones
  }

  working = fleet.count(other => other.phone.upgrade is none and can_run(other, job, now))
  approved = fleet.count(other => other.phone.upgrade is not none and can_run(other, job, now))
  with_self = if member.phone.upgrade is none { working } else { working + 1 }
  Rank {
    tier: Int(tier(job.is_pressing(now), is_relying: with_self <= 1, is_urgent: job.urgent)),
    working_phones: min(with_self, plenty),
    able_phones: min(working + approved, plenty),
    submitted_at: job.submitted_at,
  }
}
