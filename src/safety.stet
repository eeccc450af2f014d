// Whether an upgrade is safe to make.
import json { Json }
import ./matching { Kind, Pool, Requirement, is_of_kind, meets }
import ./phones { Phone }
import ./queue { Job, could_run, fits }
import ./versions { Version }

// What an upgrade is judged against. `jobs` includes running jobs, which may yet have to wait
// again.
pub data Lab { phones: Map<Text, Phone>, jobs: Map<Text, Job>, protected: Map<Text, Kind> }

// Moving the phone that has this name to the version `to`.
pub data Move { name: Text, phone: Phone, to: Version }

// ## The rules, as the claims use them

// The phone is of this kind, and wouldn't be afterward.
pub spec fn leaves(move: Move, kind: Kind) -> Bool {
  is_of_kind(move.phone.specs, kind) and not is_of_kind(move.phone.specs.at(move.to), kind)
}

// The phone is of this kind in all but version, and jumps over the kind's whole range. What it
// offers makes no difference, since a version may be missing from its offers only for a while.
pub spec fn skips(move: Move, kind: Kind) -> Bool {
  specs = move.phone.specs
  kind.min_version is some(oldest)
    and kind.max_version is some(ceiling)
    and specs.version < oldest
    and ceiling.newest < move.to
    and is_of_kind(specs.at(oldest), kind)
}

// The phone meets the requirement, and is still of its kind if its own upgrade goes through.
pub spec fn stands_in(name: Str, phone: Phone, wanted: Requirement, now: Moment) -> Bool {
  meets(phone, wanted.conditions(), now)
    and wanted.pool.barred != name
    and not (phone.upgrade is some(next)
      and not is_of_kind(phone.specs.at(next.to), wanted.pool.kind))
}

// The phone can be counted on to get this version, if it offers it. How many other phones a
// protected kind has makes no difference.
pub spec fn is_firm(phone: Phone, version: Version, protected: Map<Text, Kind>) -> Bool {
  version > phone.specs.version and phone.failed_upgrade != version and every _, kind in protected {
    not is_of_kind(phone.specs, kind) or is_of_kind(phone.specs.at(version), kind)
  }
}

// The phone is available, and is or could become one of this kind. An upgrade that's only approved
// counts for no more than the offer of its version.
pub spec fn is_a_hope(phone: Phone, kind: Kind, protected: Map<Text, Kind>, now: Moment) -> Bool {
  planned = phone.planned_specs()
  phone.is_available(now)
    and ((is_of_kind(planned, kind)
        and (is_of_kind(phone.specs, kind) or phone.upgrade?.is_issued == true))
      or any version in phone.offered {
        version >= planned.version
          and is_of_kind(phone.specs.at(version), kind)
          and is_firm(phone, version, protected)
      })
}

// A phone that's barred from the pool is neither lost nor relied on, here or in `is_the_last_hope`.
pub spec fn is_the_last(
  move: Move,
  wanted: Requirement,
  phones: Map<Text, Phone>,
  now: Moment,
) -> Bool {
  leaves(move, wanted.pool.kind)
    and wanted.pool.barred != move.name
    and every name, other in phones { name == move.name or not stands_in(name, other, wanted, now) }
}

spec fn is_the_last_hope(move: Move, pool: Pool, lab: Lab, now: Moment) -> Bool {
  skips(move, pool.kind) and pool.barred != move.name and every name, other in lab.phones {
    name == move.name or pool.barred == name or not is_a_hope(other, pool.kind, lab.protected, now)
  }
}

spec fn is_stranded(job: Job, move: Move, lab: Lab, now: Moment) -> Bool {
  is_the_last(move, job.requirement(), lab.phones, now)
    or is_the_last_hope(move, job.pool(), lab, now)
}

pub spec fn is_safe(move: Move, lab: Lab, now: Moment) -> Bool {
  move.to > move.phone.specs.version
    and move.phone.offered.has(move.to)
    and every _, job in lab.jobs { not is_stranded(job, move, lab, now) }
    and every _, kind in lab.protected {
      not is_the_last(move, kind.requirement(), lab.phones, now)
    }
}

// ## The code

pub fn can_stand_in(name: Str, phone: Phone, wanted: Requirement, now: Moment) -> Bool {
  claim result == stands_in(name, phone, wanted, now)

  wanted.pool.kind.includes_version(phone.planned_version()) and wanted.is_met_by(name, phone, now)
}

// A phone, and the versions that it can be counted on to get. Those are worked out beforehand,
// since going through the protected kinds for each job and each phone would be too slow.
pub type Prospect { phone: Phone, pub readonly firm_offers: List<Version> }
pub type Prospects = Map<Text, Prospect>

spec fn Prospect.describes(self, phone: Phone, protected: Map<Text, Kind>) -> Bool {
  @phone == phone and every version: Version {
    @firm_offers.has(version) == (phone.offered.has(version) and is_firm(phone, version, protected))
  }
}

pub spec fn Lab.has_prospects(self, prospects: Prospects) -> Bool {
  every name, phone in @phones {
    prospects.get(name) is some(prospect) and prospect.describes(phone, @protected)
  } and every name, _ in prospects { @phones.has(name) }
}

fn Prospect.new(phone: Phone, protected: Map<Text, Kind>) -> Prospect {
  claim result.describes(phone, protected)

  ceilings = protected.filter_map((_, kind) => if kind.includes(phone.specs) {
    kind.max_version?.newest
  } else {
    none
  })

  firm_offers = phone.offered.filter(version => {
    version > phone.specs.version
      and phone.failed_upgrade != version
      and ceilings.all(newest => version <= newest)
  })

  Prospect { phone, firm_offers }
}

pub fn Lab.prospects(self) -> Prospects {
  claim @has_prospects(result)

  var prospects = Prospects()
  for name, phone in @phones { prospects[name] = Prospect(phone, @protected) }
  prospects
}

// Whether the phone, which has this name, is in the pool or could come to be.
pub fn Prospect.could_join(self, name: Str, pool: Pool, now: Moment) -> Bool {
  claim every protected: Map<Text, Kind> {
    if @describes(@phone, protected) {
      result == (is_a_hope(@phone, pool.kind, protected, now) and pool.barred != name)
    }
  }

  // This may be asked of every phone and job for each approval, so the quickest test goes first.
  (kind, planned) = (pool.kind, @phone.planned_version())
  if kind.max_version is some(ceiling) and planned > ceiling.newest { return false }

  needs_no_offer = kind.includes_version(planned)
    and (kind.includes_version(@phone.specs.version) or @phone.is_upgrading())
  @phone.is_available(now)
    and pool.includes_hardware(name, @phone.specs)
    and (needs_no_offer
      or @firm_offers.any(version => kind.includes_version(version) and version >= planned))
}

// Whether the move takes away the only phone that can be relied on to meet the requirement.
pub fn Move.takes_last(self, wanted: Requirement, phones: Map<Text, Phone>, now: Moment) -> Bool {
  claim result == is_the_last(self, wanted, phones, now)

  not wanted.pool.kind.includes_version(@to)
    and wanted.pool.includes(@name, @phone.specs)
    and not phones.any((name, other) => can_stand_in(name, other, wanted, now) and name != @name)
}

fn Move.skips_last_hope(self, pool: Pool, prospects: Prospects, now: Moment) -> Bool {
  claim every lab: Lab {
    if lab.has_prospects(prospects) { result == is_the_last_hope(self, pool, lab, now) }
  }

  not pool.kind.includes_version(@to)
    and pool.kind.min_version is some(oldest)
    and @phone.specs.version < oldest < @to
    and pool.includes_hardware(@name, @phone.specs)
    and not prospects.any((name, other) => other.could_join(name, pool, now) and name != @name)
}

fn Move.strands(self, job: Job, lab: Lab, prospects: Prospects, now: Moment) -> Bool {
  claim if lab.has_prospects(prospects) { result == is_stranded(job, self, lab, now) }

  wanted = job.requirement()
  @takes_last(wanted, lab.phones, now) or @skips_last_hope(wanted.pool, prospects, now)
}

// Unlike `obstacles`, this stops at the first.
pub fn Move.is_allowed(self, lab: Lab, prospects: Prospects, now: Moment) -> Bool {
  proved require lab.has_prospects(prospects)
  claim result == is_safe(self, lab, now)

  @to > @phone.specs.version
    and @phone.offered.has(@to)
    and not lab.protected.any((_, kind) => @takes_last(kind.requirement(), lab.phones, now))
    and not lab.jobs.any((_, job) => @strands(job, lab, prospects, now))
}

// What forbids an upgrade.
pub data Obstacles is Json {
  is_not_offered: Bool,
  stranded_jobs: List<Text>,
  protected_kinds: List<Text>,
}

pub fn Obstacles.are_none(self) -> Bool {
  not @is_not_offered and @stranded_jobs.is_empty() and @protected_kinds.is_empty()
}

pub fn obstacles(move: Move, lab: Lab, now: Moment) -> Obstacles {
  claim result.is_not_offered
    == not (move.to > move.phone.specs.version and move.phone.offered.has(move.to))

  claim every id: Text {
    result.stranded_jobs.has(id)
      == (lab.jobs.get(id) is some(job) and is_stranded(job, move, lab, now))
  }

  claim every name: Text {
    result.protected_kinds.has(name)
      == (lab.protected.get(name) is some(kind)
        and is_the_last(move, kind.requirement(), lab.phones, now))
  }

  claim result.are_none() == is_safe(move, lab, now)

  prospects = lab.prospects()
  stranded = lab.jobs.filter((_, job) => move.strands(job, lab, prospects, now))
  lost = lab.protected.filter((_, kind) => move.takes_last(kind.requirement(), lab.phones, now))
  Obstacles {
    is_not_offered: move.to <= move.phone.specs.version or not move.phone.offered.has(move.to),
    stranded_jobs: stranded.keys(),
    protected_kinds: lost.keys(),
  }
}

// ## The harm that must not happen

// Some phone is of this kind whichever of the pending upgrades succeed or fail.
spec fn is_assured(kind: Kind, phones: Map<Text, Phone>) -> Bool {
  any _, phone in phones {
    is_of_kind(phone.specs, kind) and is_of_kind(phone.planned_specs(), kind)
  }
}

// The same for a job, which can't count on a phone that has failed it.
spec fn is_job_assured(job: Job, phones: Map<Text, Phone>) -> Bool {
  any name, phone in phones {
    fits(name, phone.specs, job) and fits(name, phone.planned_specs(), job)
  }
}

// Adding a safe upgrade to those that are pending leaves every job and protected kind assured of a
// phone, if it was before. So upgrades that are each safe are safe together.
pub proof fn safe_upgrades_add_up(move: Move, before: Lab, after: Map<Text, Phone>, now: Moment) {
  require before.phones.get(move.name) == move.phone
  require obstacles(move, before, now).are_none()
  require after.get(move.name) is some(moved)
    and moved.specs == move.phone.specs
    and moved.upgrade?.to == move.to
  require every name: Text {
    name == move.name or after.get(name) == before.phones.get(name)
  }

  claim every _, job in before.jobs {
    if is_job_assured(job, before.phones) { is_job_assured(job, after) }
  }

  claim every _, kind in before.protected {
    if is_assured(kind, before.phones) { is_assured(kind, after) }
  }
}

// The phone is of this kind, has been told to become one, or says that it could install a version
// that would make it one. An approval alone is worth nothing here.
spec fn can_reach(phone: Phone, kind: Kind) -> Bool {
  is_of_kind(phone.specs, kind)
    or (phone.upgrade is some(next)
      and next.is_issued
      and is_of_kind(phone.specs.at(next.to), kind))
    or any version in phone.offered {
      version > phone.specs.version and is_of_kind(phone.specs.at(version), kind)
    }
}

// The same, but with no offer that the phone last failed to install or is protected from.
spec fn is_free_to_reach(phone: Phone, kind: Kind, protected: Map<Text, Kind>) -> Bool {
  is_of_kind(phone.specs, kind)
    or (phone.upgrade is some(next)
      and next.is_issued
      and is_of_kind(phone.specs.at(next.to), kind))
    or any version in phone.offered {
      version > phone.specs.version
        and phone.failed_upgrade != version
        and is_of_kind(phone.specs.at(version), kind)
        and every _, kept in protected {
          if is_of_kind(phone.specs, kept) { is_of_kind(phone.specs.at(version), kept) }
        }
    }
}

// A safe upgrade never puts a job out of the lab's reach, even if no phone could run it yet. If it
// leaves the job to another phone, nothing that's on record stands in that one's way.
pub proof fn jobs_stay_within_reach(move: Move, lab: Lab, now: Moment) {
  require obstacles(move, lab, now).are_none() and move.phone.upgrade?.is_issued != true
  require every _, phone in lab.phones { phone.planned_version() >= phone.specs.version }

  claim every _, job in lab.jobs {
    kind = job.conditions.kind
    if can_reach(move.phone, kind) and job.first_failure?.phone != move.name {
      can_reach(Phone { ..move.phone, specs: move.phone.specs.at(move.to) }, kind)
        or any name, other in lab.phones {
          name != move.name
            and job.first_failure?.phone != name
            and is_free_to_reach(other, kind, lab.protected)
        }
    }
  }
}

// Say that a safe upgrade passes a version at which its phone would have fitted a job, offered or
// not. Then the phone fits that job afterward, or another that's online does or could come to.
pub proof fn no_wanted_version_is_lost(move: Move, lab: Lab, version: Version, now: Moment) {
  require obstacles(move, lab, now).are_none() and move.phone.specs.version <= version < move.to
  require every _, phone in lab.phones { phone.planned_version() >= phone.specs.version }

  claim every _, job in lab.jobs {
    if fits(move.name, move.phone.specs.at(version), job) {
      fits(move.name, move.phone.specs.at(move.to), job) or any name, other in lab.phones {
        name != move.name
          and job.first_failure?.phone != name
          and other.is_available(now)
          and is_free_to_reach(other, job.conditions.kind, lab.protected)
      }
    }
  }
}

// A safe upgrade leaves a job that's open for a second run with a phone that could run it now and
// hasn't failed it, if it had one.
pub proof fn second_run_keeps_a_phone(move: Move, lab: Lab, job: Job, id: Text, now: Moment) {
  require obstacles(move, lab, now).are_none() and lab.jobs.get(id) == job
  require could_run(move.name, move.phone, job, now)

  claim fits(move.name, move.phone.specs.at(move.to), job) or any name, other in lab.phones {
    name != move.name
      and could_run(name, other, job, now)
      and fits(name, other.planned_specs(), job)
  }
}

// A safe upgrade relies on no benched phone. It would be just as safe if they were all gone.
pub proof fn needs_no_benched_phone(move: Move, lab: Lab, fewer: Map<Text, Phone>, now: Moment) {
  require obstacles(move, lab, now).are_none()
  require every name, phone in lab.phones { phone.bench is not none or fewer.get(name) == phone }

  claim is_safe(move, Lab { ..lab, phones: fewer }, now)
}

// `moved` is the move's phone once the move has been approved.
pub spec fn is_approved(moved: Phone, move: Move) -> Bool {
  moved == Phone { ..move.phone, upgrade: moved.upgrade } and moved.upgrade?.to == move.to
}

// An upgrade is judged by the other phones, so its own approval makes no difference.
pub proof fn survives_its_approval(move: Move, before: Lab, after: Map<Text, Phone>, now: Moment) {
  require is_safe(move, before, now)
  require every name: Text {
    name == move.name or after.get(name) == before.phones.get(name)
  }

  claim is_safe(move, Lab { ..before, phones: after }, now)
}

// An approved upgrade that's safe isn't made unsafe by approving another safe one, so long as that
// is to a version that its phone can be counted on to get.
pub proof fn stays_safe(
  first: Move,
  second: Move,
  before: Lab,
  after: Map<Text, Phone>,
  now: Moment,
) {
  require before.phones.get(first.name) is some(moved) and is_approved(moved, first)
  require before.phones.get(second.name) == second.phone and second.phone.upgrade is none
  require is_safe(first, before, now) and is_safe(second, before, now)
  require is_firm(second.phone, second.to, before.protected)
  require after.get(second.name) is some(moved) and is_approved(moved, second)
  require every name: Text {
    name == second.name or after.get(name) == before.phones.get(name)
  }

  claim is_safe(first, Lab { ..before, phones: after }, now)
}

// Nor is it made unsafe by issuing other approved upgrades, or by leaving them unapproved.
pub proof fn needs_no_other_upgrade(move: Move, lab: Lab, fewer: Map<Text, Phone>, now: Moment) {
  require is_safe(move, lab, now)
  require every name, phone in lab.phones {
    fewer.get(name) is some(other)
      and other == Phone { ..phone, upgrade: other.upgrade }
      and (other.upgrade == phone.upgrade
        or (phone.upgrade is some(next)
          and not next.is_issued
          and (other.upgrade is none or other.upgrade?.to == next.to)
          and next.to > phone.specs.version
          and phone.offered.has(next.to)))
  }

  claim is_safe(move, Lab { ..lab, phones: fewer }, now)
}
