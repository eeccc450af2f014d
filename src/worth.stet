// What an upgrade would gain and lose, and whether it's worth making.
part promises/worth

import json { Json }
import ./matching { Conditions, Kind, meets }
import ./phones { Phone, Specs, Upgrade }
import ./queue { Job, fits }
import ./safety { Lab, Move, Obstacles, Prospects, is_the_last }
import ./versions { Ceiling, Version }

// Demand has piled up once this many jobs wait for a version that the lab lacks.
pub const pile = 3

// How long after its approval an upgrade is waited for. Its phone may have died while installing,
// or may never be cool enough to start.
const max_wait_for_upgrade = 2h

// From best to worst.
pub type Verdict = worthwhile | costly | too_little_demand | blocked

pub fn verdict(is_safe: Bool, gained: Int, lost: Int) -> Verdict {
  claim (result == :blocked) == not is_safe
  claim (result == :worthwhile) == (is_safe and gained >= 3 and gained > lost)
  claim (result == :too_little_demand) == (is_safe and gained < 3)

  if not is_safe { return :blocked }
  if gained < pile { return :too_little_demand }
  if gained > lost { :worthwhile } else { :costly }
}

pub data Losses {
  recent_jobs: Int,  // jobs that were run lately, and would have no phone if they came again
  is_last_of_version: Bool,  // No other phone has this system at this version.
  is_last_of_model: Bool,  // No other phone of this model has this version.
}

pub data Assessment is Json {
  phone: Text,
  from: Version,
  to: Version,
  verdict: Verdict,
  gained_jobs: List<Text>,
  losses: Losses,
  obstacles: Obstacles,
}

// `recent` has the kind that each recent job asked for.
pub fn assess(move: Move, lab: Lab, recent: [Kind], now: Moment) -> Assessment {
  // An upgrade that the phone already had would be credited with this one's gains.
  proved require lab.phones.get(move.name) == move.phone and move.phone.upgrade is none

  claim result.phone == move.name
    and result.from == move.phone.specs.version
    and result.to == move.to
  claim result.obstacles == safety.obstacles(move, lab, now)
  claim every id: Text {
    result.gained_jobs.has(id)
      == (lab.jobs.get(id) is some(job)
        and fits(move.name, move.phone.specs.at(move.to), job)
        and has_no_phone(job, lab, now))
  }

  claim every id in result.gained_jobs { result.gained_jobs.count_of(id) == 1 }
  claim result.losses.recent_jobs
    == recent.count(kind => is_the_last(move, kind.requirement(), lab.phones, now))

  claim result.losses == losses(move, result.losses.recent_jobs, lab.phones, now)
  claim result.verdict
    == verdict(result.obstacles.are_none(), result.gained_jobs.size, result.losses.recent_jobs)

  obstacles = safety.obstacles(move, lab, now)
  upgraded = move.phone.specs.at(move.to)
  gained = unmet_jobs(lab, now).filter((_, job) => job.is_fitted_by(move.name, upgraded))
  lost = recent.count(kind => move.takes_last(kind.requirement(), lab.phones, now))
  Assessment {
    phone: move.name,
    from: move.phone.specs.version,
    to: move.to,
    verdict: verdict(obstacles.are_none(), gained.size, lost),
    gained_jobs: gained.keys(),
    losses: losses(move, lost, lab.phones, now),
    obstacles,
  }
}

spec fn is_already(name: Text, phone: Phone, job: Job) -> Bool {
  fits(name, phone.specs, job) and phone.upgrade?.is_issued != true
}

// The phone is in service and was approved within two hours. It has been told to upgrade, or is
// online and will be told once it's charged and cool.
pub spec fn is_on_its_way(name: Text, phone: Phone, lab: Lab, now: Moment) -> Bool {
  phone.bench is none
    and phone.upgrade is some(next)
    and next.approved_at is some(approved_at)
    and -2h < now - approved_at < 2h
    and (next.is_issued
      or (phone.is_online(now) and safety.is_safe(Move { name, phone, to: next.to }, lab, now)))
}

spec fn will_be(name: Text, phone: Phone, job: Job, lab: Lab, now: Moment) -> Bool {
  fits(name, phone.planned_specs(), job) and is_on_its_way(name, phone, lab, now)
}

pub spec fn has_no_phone(job: Job, lab: Lab, now: Moment) -> Bool {
  every name, phone in lab.phones {
    not is_already(name, phone, job) and not will_be(name, phone, job, lab, now)
  }
}

// An approval from the future, as after a fast clock is put right, mustn't be waited for until
// then.
fn is_recent(upgrade: Upgrade, now: Moment) -> Bool {
  upgrade.approved_at is some(approved_at)
    and -max_wait_for_upgrade < now - approved_at < max_wait_for_upgrade
}

// Judging an upgrade is slow in a large lab, so only ask this of one that matters.
pub fn is_coming(name: Text, phone: Phone, lab: Lab, prospects: Prospects, now: Moment) -> Bool {
  proved require lab.has_prospects(prospects)
  claim result == is_on_its_way(name, phone, lab, now)

  upgrade = phone.upgrade else return false
  if phone.bench is not none or not is_recent(upgrade, now) { return false }
  move = Move { name, phone, to: upgrade.to }
  upgrade.is_issued or (phone.is_online(now) and move.is_allowed(lab, prospects, now))
}

// The jobs that no phone could run, now or after the upgrades that are on their way.
pub fn unmet_jobs(lab: Lab, now: Moment) -> Map<Text, Job> {
  claim every id, job in result { lab.jobs.get(id) == job and has_no_phone(job, lab, now) }

  claim every id, job in lab.jobs {
    if has_no_phone(job, lab, now) { result.has(id) }
  }

  var unmet = lab.jobs.filter((_, job) => {
    not lab.phones.any(
      (name, phone) => job.is_fitted_by(name, phone.specs) and not phone.is_upgrading()
    )
  })

  prospects = lab.prospects()
  for name, phone in lab.phones {
    invariant every id, job in unmet {
      lab.jobs.get(id) == job and every seen_name, seen in lab.phones {
        not is_already(seen_name, seen, job)
          and (_rest.has(seen_name) or not will_be(seen_name, seen, job, lab, now))
      }
    }

    invariant every id, job in lab.jobs {
      if has_no_phone(job, lab, now) { unmet.has(id) }
    }

    if phone.upgrade is none { continue }
    planned = phone.planned_specs()
    is_awaited = unmet.any((_, job) => job.is_fitted_by(name, planned))
    if is_awaited and is_coming(name, phone, lab, prospects, now) {
      unmet.retain((_, job) => not job.is_fitted_by(name, planned))
    }
  }

  unmet
}

// The other phone is fit for work, has this system and version, and is to keep them.
spec fn keeps_version(other: Phone, specs: Specs, now: Moment) -> Bool {
  meets(other, Conditions { kind: Kind {} }, now)
    and other.specs.system == specs.system
    and other.specs.version == specs.version
    and not (other.upgrade is some(next) and next.to != specs.version)
}

pub fn losses(move: Move, recent_jobs: Int, phones: Map<Text, Phone>, now: Moment) -> Losses {
  claim result.recent_jobs == recent_jobs
  claim result.is_last_of_version
    == (move.to != move.phone.specs.version and every name, other in phones {
      name == move.name or not keeps_version(other, move.phone.specs, now)
    })

  claim result.is_last_of_model
    == (move.to != move.phone.specs.version and every name, other in phones {
      name == move.name
        or other.specs.model != move.phone.specs.model
        or not keeps_version(other, move.phone.specs, now)
    })

  specs = move.phone.specs
  same_version = Kind {
    system: specs.system,
    min_version: specs.version,
    max_version: Ceiling { newest: specs.version },
  }

  same_model = Kind { ..same_version, models: [specs.model] }
  Losses {
    recent_jobs,
    is_last_of_version: move.takes_last(same_version.requirement(), phones, now),
    is_last_of_model: move.takes_last(same_model.requirement(), phones, now),
  }
}
