// What follows from the way that `choose` picks a job. Where a promise takes an `id`, that's a job
// which the phone could take, and `chosen` is the one that it's given.
part of dispatch

// The first job is pressing and the second isn't, so it makes no difference which needs the phone.
pub spec fn overrides(first: Job, second: Job, now: Moment) -> Bool {
  is_pressing(first, now) and not is_pressing(second, now)
}

// Pressing jobs are the most urgent, and ordinary ones the least.
spec fn urgency(job: Job, now: Moment) -> Int {
  if is_pressing(job, now) { 2 } else if job.urgent { 1 } else { 0 }
}

// ## Rare phones

// A job that has no other working phone is never passed over for one that has, unless that one
// overrides it.
pub proof fn only_working_phone_is_saved(
  member: Member,
  id: Text,
  fleet: [Member],
  jobs: Map<Text, Job>,
  now: Moment,
) {
  require fleet.has(member) and jobs.has(id) and could_take(member, jobs[id], now)
  require working_choices(member, jobs[id], fleet, now) == 1

  claim choose(member, fleet, jobs, now) is some(chosen)
    and (working_choices(member, jobs[chosen], fleet, now) == 1
      or overrides(jobs[chosen], jobs[id], now))
}

// A job that has no other phone at all is only passed over for one that has if that's more urgent.
// It has no other working phone either, so the promise above holds of it too.
pub proof fn only_phone_is_saved(
  member: Member,
  id: Text,
  fleet: [Member],
  jobs: Map<Text, Job>,
  now: Moment,
) {
  require fleet.has(member) and jobs.has(id) and could_take(member, jobs[id], now)
  require choices(jobs[id], fleet, now) == 1

  claim working_choices(member, jobs[id], fleet, now) == 1
  claim choose(member, fleet, jobs, now) is some(chosen)
    and (choices(jobs[chosen], fleet, now) == 1
      or urgency(jobs[chosen], now) > urgency(jobs[id], now))
}

// A needed phone is left to recover. It's given no job that a spare phone could run, unless that
// job is pressing.
pub proof fn needed_phone_is_spared(
  member: Member,
  fleet: [Member],
  jobs: Map<Text, Job>,
  now: Moment,
) {
  require is_needed(member, fleet, jobs, now)

  claim if choose(member, fleet, jobs, now) is some(chosen) and not is_pressing(jobs[chosen], now) {
    every other in fleet {
      if is_able(other, jobs[chosen], now) {
        is_needed(other, fleet, jobs, now) or other.phone.upgrade is not none
      }
    }
  }
}

// ## Urgent jobs

// Only a pressing job goes ahead of a pressing one.
pub proof fn pressing_job_goes_first(
  member: Member,
  id: Text,
  fleet: [Member],
  jobs: Map<Text, Job>,
  now: Moment,
) {
  require jobs.has(id) and could_take(member, jobs[id], now) and is_pressing(jobs[id], now)

  claim choose(member, fleet, jobs, now) is some(chosen) and is_pressing(jobs[chosen], now)
}

// An ordinary job goes ahead of an urgent one only if it has no other working phone, and the urgent
// one has.
pub proof fn urgent_job_goes_first(
  member: Member,
  id: Text,
  fleet: [Member],
  jobs: Map<Text, Job>,
  now: Moment,
) {
  require jobs.has(id) and could_take(member, jobs[id], now) and jobs[id].urgent
  require not is_spared(member, jobs[id], fleet, jobs, now)

  claim choose(member, fleet, jobs, now) is some(chosen)
    and (jobs[chosen].urgent
      or working_choices(member, jobs[chosen], fleet, now)
        <= 1
        < working_choices(member, jobs[id], fleet, now))
}

// The order among pressing jobs, among other urgent ones, and among ordinary ones. Lower goes
// first.
spec fn standing(member: Member, job: Job, fleet: [Member], now: Moment) -> (Int, Int, Moment) {
  (working_choices(member, job, fleet, now), choices(job, fleet, now), job.submitted_at)
}

// Urgency changes nothing among jobs that are alike in it, as they all are while none is urgent.
pub proof fn equally_urgent_jobs_go_by_standing(
  member: Member,
  id: Text,
  fleet: [Member],
  jobs: Map<Text, Job>,
  now: Moment,
) {
  require jobs.has(id) and is_on_offer(member, jobs[id], fleet, jobs, now)

  claim if choose(member, fleet, jobs, now) is some(chosen)
      and urgency(jobs[chosen], now) == urgency(jobs[id], now) {
    standing(member, jobs[chosen], fleet, now) <= standing(member, jobs[id], fleet, now)
  }
}

// ## Idle phones

// Only a needed phone is left idle beside a job that's urgent or has waited five minutes, and only
// if a spare phone could run that job.
pub proof fn only_a_spared_phone_stays_idle(
  member: Member,
  id: Text,
  fleet: [Member],
  jobs: Map<Text, Job>,
  now: Moment,
) {
  require jobs.has(id) and could_take(member, jobs[id], now)
  require jobs[id].urgent or now - jobs[id].submitted_at >= 5m

  claim choose(member, fleet, jobs, now) is not none
    or is_spared(member, jobs[id], fleet, jobs, now)
}

// If any phone could take a waiting job, then one that could is willing to. Phones never all pass
// over a job because each is being saved. That one may be busy, but it has no upgrade to rest for
// unless they all do.
pub proof fn some_phone_is_willing(id: Text, fleet: [Member], jobs: Map<Text, Job>, now: Moment) {
  require jobs.has(id)
  require any member in fleet { could_take(member, jobs[id], now) }

  claim any member in fleet {
    is_on_offer(member, jobs[id], fleet, jobs, now) and choose(member, fleet, jobs, now) is not none
  }

  claim if any member in fleet {
    member.phone.upgrade is none and could_take(member, jobs[id], now)
  } {
    any member in fleet {
      member.phone.upgrade is none and is_on_offer(member, jobs[id], fleet, jobs, now)
    }
  }

  // Some phone isn't spared the job, and the commonest of those has nobody to leave it to.
  job = jobs[id]
  willing = fleet.filter(
    member => member.phone.upgrade is none
      and could_take(member, job, now)
      and not is_spared(member, job, fleet, jobs, now)
  )
  if willing.max_by(member => copies(member.phone.specs, fleet, now)) is some(commonest) {
    prove fleet.has(commonest) and is_on_offer(commonest, job, fleet, jobs, now)
  }
}
