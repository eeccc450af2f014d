// What a safe upgrade promises to those who have jobs and protected kinds.
part of safety

// ## Jobs that have a phone

// A safe upgrade of a phone that could run a job now leaves the job a phone: this one at its new
// version, or another that could run it now and will still fit it. That's never one that failed it.
pub proof fn runnable_job_keeps_a_phone(move: Move, lab: Lab, job: Job, id: Text, now: Moment) {
  require obstacles(move, lab, now).are_none() and lab.jobs.get(id) == job
  require could_run(move.name, move.phone, job, now)

  claim fits(move.name, move.phone.specs.at(move.to), job) or any name, other in lab.phones {
    name != move.name
      and could_run(name, other, job, now)
      and fits(name, other.planned_specs(), job)
  }
}

// A safe upgrade relies on no benched phone. It would be just as safe if they were all gone.
pub proof fn needs_no_benched_phone(move: Move, lab: Lab, fewer: Map<Text, Phone>, now: Moment) {
  require obstacles(move, lab, now).are_none()
  require every name, phone in lab.phones { phone.bench is not none or fewer.get(name) == phone }

  claim is_safe(move, Lab { ..lab, phones: fewer }, now)
}

// ## Jobs that wait for a version

// The phone is of this kind, has been told to become one, or says that it could install a version
// that would make it one. An approval alone is worth nothing here.
spec fn can_reach(phone: Phone, kind: Kind) -> Bool {
  is_of_kind(phone.specs, kind)
    or (phone.upgrade is some(next)
      and next.is_issued
      and is_of_kind(phone.specs.at(next.to), kind))
    or any version in phone.offered {
      version > phone.specs.version and is_of_kind(phone.specs.at(version), kind)
    }
}

// The same, but with no offer that the phone last failed to install or is protected from.
spec fn is_free_to_reach(phone: Phone, kind: Kind, protected: Map<Text, Kind>) -> Bool {
  is_of_kind(phone.specs, kind)
    or (phone.upgrade is some(next)
      and next.is_issued
      and is_of_kind(phone.specs.at(next.to), kind))
    or any version in phone.offered {
      version > phone.specs.version
        and phone.failed_upgrade != version
        and is_of_kind(phone.specs.at(version), kind)
        and every _, kept in protected {
          if is_of_kind(phone.specs, kept) { is_of_kind(phone.specs.at(version), kept) }
        }
    }
}

// This is about the versions that a safe upgrade passes, whether or not its phone offers them. If
// the phone would have fitted a job at one, it fits that job afterward, or another phone does or
// could come to. Unlike the next promise, it also says that the other phone is available.
pub proof fn no_wanted_version_is_lost(move: Move, lab: Lab, version: Version, now: Moment) {
  require obstacles(move, lab, now).are_none() and move.phone.specs.version <= version < move.to
  require every _, phone in lab.phones { phone.planned_version() >= phone.specs.version }

  claim every _, job in lab.jobs {
    if fits(move.name, move.phone.specs.at(version), job) {
      fits(move.name, move.phone.specs.at(move.to), job) or any name, other in lab.phones {
        name != move.name
          and job.first_failure?.phone != name
          and other.is_available(now)
          and is_free_to_reach(other, job.conditions.kind, lab.protected)
      }
    }
  }
}

// This is about all the versions that the phone has or offers, so it adds those at and past the
// upgrade's target. If a job could run on one, a safe upgrade doesn't put it out of the lab's
// reach.
pub proof fn jobs_stay_within_reach(move: Move, lab: Lab, now: Moment) {
  require obstacles(move, lab, now).are_none() and move.phone.upgrade?.is_issued != true
  require every _, phone in lab.phones { phone.planned_version() >= phone.specs.version }

  claim every _, job in lab.jobs {
    kind = job.conditions.kind
    if can_reach(move.phone, kind) and job.first_failure?.phone != move.name {
      can_reach(Phone { ..move.phone, specs: move.phone.specs.at(move.to) }, kind)
        or any name, other in lab.phones {
          name != move.name
            and job.first_failure?.phone != name
            and is_free_to_reach(other, kind, lab.protected)
        }
    }
  }
}

// ## Several upgrades

// Some phone is of this kind whichever of the pending upgrades succeed or fail.
spec fn is_assured(kind: Kind, phones: Map<Text, Phone>) -> Bool {
  any _, phone in phones {
    is_of_kind(phone.specs, kind) and is_of_kind(phone.planned_specs(), kind)
  }
}

// The same for a job, which can't count on a phone that has failed it.
spec fn is_job_assured(job: Job, phones: Map<Text, Phone>) -> Bool {
  any name, phone in phones {
    fits(name, phone.specs, job) and fits(name, phone.planned_specs(), job)
  }
}

// Adding a safe upgrade to those that are pending leaves every job and protected kind assured of a
// phone, if it was before. So upgrades that are each safe are safe together.
pub proof fn safe_upgrades_add_up(move: Move, before: Lab, after: Map<Text, Phone>, now: Moment) {
  require before.phones.get(move.name) == move.phone
  require obstacles(move, before, now).are_none()
  require after.get(move.name) is some(moved)
    and moved.specs == move.phone.specs
    and moved.upgrade?.to == move.to
  require every name: Text {
    name == move.name or after.get(name) == before.phones.get(name)
  }

  claim every _, job in before.jobs {
    if is_job_assured(job, before.phones) { is_job_assured(job, after) }
  }

  claim every _, kind in before.protected {
    if is_assured(kind, before.phones) { is_assured(kind, after) }
  }
}
