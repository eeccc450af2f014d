// Whether an upgrade is safe to make.
part promises/safety

import json { Json }
import ./matching { Kind, Pool, Requirement, is_of_kind, meets }
import ./phones { Phone }
import ./queue { Job, could_run, fits }
import ./versions { Version }

// What an upgrade is judged against. `jobs` includes running jobs, which may yet have to wait
// again.
pub data Lab { phones: Map<Text, Phone>, jobs: Map<Text, Job>, protected: Map<Text, Kind> }

// Moving the phone that has this name to the version `to`.
pub data Move { name: Text, phone: Phone, to: Version }

// ## The rules, as the claims use them

// The phone is of this kind, and wouldn't be afterward.
pub spec fn leaves(move: Move, kind: Kind) -> Bool {
  is_of_kind(move.phone.specs, kind) and not is_of_kind(move.phone.specs.at(move.to), kind)
}

// The phone is of this kind in all but version, and jumps over the kind's whole range. What it
// offers makes no difference, since a version may be missing from its offers only for a while.
pub spec fn skips(move: Move, kind: Kind) -> Bool {
  specs = move.phone.specs
  kind.min_version is some(oldest)
    and kind.max_version is some(ceiling)
    and specs.version < oldest
    and ceiling.newest < move.to
    and is_of_kind(specs.at(oldest), kind)
}

// The phone meets the requirement, and is still of its kind if its own upgrade goes through.
pub spec fn stands_in(name: Str, phone: Phone, wanted: Requirement, now: Moment) -> Bool {
  meets(phone, wanted.conditions(), now)
    and wanted.pool.barred != name
    and not (phone.upgrade is some(next)
      and not is_of_kind(phone.specs.at(next.to), wanted.pool.kind))
}

// The phone can be counted on to get this version, if it offers it. How many other phones a
// protected kind has makes no difference.
pub spec fn is_firm(phone: Phone, version: Version, protected: Map<Text, Kind>) -> Bool {
  version > phone.specs.version and phone.failed_upgrade != version and every _, kind in protected {
    not is_of_kind(phone.specs, kind) or is_of_kind(phone.specs.at(version), kind)
  }
}

// The phone is available, and is or could become one of this kind. An upgrade that's only approved
// counts for no more than the offer of its version.
pub spec fn is_a_hope(phone: Phone, kind: Kind, protected: Map<Text, Kind>, now: Moment) -> Bool {
  planned = phone.planned_specs()
  phone.is_available(now)
    and ((is_of_kind(planned, kind)
        and (is_of_kind(phone.specs, kind) or phone.upgrade?.is_issued == true))
      or any version in phone.offered {
        version >= planned.version
          and is_of_kind(phone.specs.at(version), kind)
          and is_firm(phone, version, protected)
      })
}

// A phone that's barred from the pool is neither lost nor relied on, here or in `is_the_last_hope`.
pub spec fn is_the_last(
  move: Move,
  wanted: Requirement,
  phones: Map<Text, Phone>,
  now: Moment,
) -> Bool {
  leaves(move, wanted.pool.kind)
    and wanted.pool.barred != move.name
    and every name, other in phones { name == move.name or not stands_in(name, other, wanted, now) }
}

spec fn is_the_last_hope(move: Move, pool: Pool, lab: Lab, now: Moment) -> Bool {
  skips(move, pool.kind) and pool.barred != move.name and every name, other in lab.phones {
    name == move.name or pool.barred == name or not is_a_hope(other, pool.kind, lab.protected, now)
  }
}

spec fn is_stranded(job: Job, move: Move, lab: Lab, now: Moment) -> Bool {
  is_the_last(move, job.requirement(), lab.phones, now)
    or is_the_last_hope(move, job.pool(), lab, now)
}

pub spec fn is_safe(move: Move, lab: Lab, now: Moment) -> Bool {
  move.to > move.phone.specs.version
    and move.phone.offered.has(move.to)
    and every _, job in lab.jobs { not is_stranded(job, move, lab, now) }
    and every _, kind in lab.protected {
      not is_the_last(move, kind.requirement(), lab.phones, now)
    }
}

// ## The code

pub fn can_stand_in(name: Str, phone: Phone, wanted: Requirement, now: Moment) -> Bool {
  claim result == stands_in(name, phone, wanted, now)

  wanted.pool.kind.includes_version(phone.planned_version()) and wanted.is_met_by(name, phone, now)
}

// A phone, and the versions that it can be counted on to get. Those are worked out beforehand,
// since going through the protected kinds for each job and each phone would be too slow.
pub type Prospect { phone: Phone, pub readonly firm_offers: List<Version> }
pub type Prospects = Map<Text, Prospect>

spec fn Prospect.describes(self, phone: Phone, protected: Map<Text, Kind>) -> Bool {
  @phone == phone and every version: Version {
    @firm_offers.has(version) == (phone.offered.has(version) and is_firm(phone, version, protected))
  }
}

pub spec fn Lab.has_prospects(self, prospects: Prospects) -> Bool {
  every name, phone in @phones {
    prospects.get(name) is some(prospect) and prospect.describes(phone, @protected)
  } and every name, _ in prospects { @phones.has(name) }
}

fn Prospect.new(phone: Phone, protected: Map<Text, Kind>) -> Prospect {
  claim result.describes(phone, protected)

  ceilings = protected.filter_map((_, kind) => if kind.includes(phone.specs) {
    kind.max_version?.newest
  } else {
    none
  })

  firm_offers = phone.offered.filter(version => {
    version > phone.specs.version
      and phone.failed_upgrade != version
      and ceilings.all(newest => version <= newest)
  })

  Prospect { phone, firm_offers }
}

pub fn Lab.prospects(self) -> Prospects {
  claim @has_prospects(result)

  var prospects = Prospects()
  for name, phone in @phones { prospects[name] = Prospect(phone, @protected) }
  prospects
}

// Whether the phone, which has this name, is in the pool or could come to be.
pub inline fn Prospect.could_join(self, name: Str, pool: Pool, now: Moment) -> Bool {
  claim every protected: Map<Text, Kind> {
    if @describes(@phone, protected) {
      result == (is_a_hope(@phone, pool.kind, protected, now) and pool.barred != name)
    }
  }

  // This may be asked of every phone and job for each approval, so the quickest test goes first.
  // Without `inline`, the call would cost more than that test.
  (kind, planned) = (pool.kind, @phone.planned_version())
  if kind.max_version is some(ceiling) and planned > ceiling.newest { return false }

  needs_no_offer = kind.includes_version(planned)
    and (kind.includes_version(@phone.specs.version) or @phone.is_upgrading())
  @phone.is_available(now)
    and pool.includes_hardware(name, @phone.specs)
    and (needs_no_offer
      or @firm_offers.any(version => kind.includes_version(version) and version >= planned))
}

// Whether the move takes away the only phone that can be relied on to meet the requirement.
pub fn Move.takes_last(self, wanted: Requirement, phones: Map<Text, Phone>, now: Moment) -> Bool {
  claim result == is_the_last(self, wanted, phones, now)

  not wanted.pool.kind.includes_version(@to)
    and wanted.pool.includes(@name, @phone.specs)
    and not phones.any((name, other) => can_stand_in(name, other, wanted, now) and name != @name)
}

fn Move.skips_last_hope(self, pool: Pool, prospects: Prospects, now: Moment) -> Bool {
  claim every lab: Lab {
    if lab.has_prospects(prospects) { result == is_the_last_hope(self, pool, lab, now) }
  }

  not pool.kind.includes_version(@to)
    and pool.kind.min_version is some(oldest)
    and @phone.specs.version < oldest < @to
    and pool.includes_hardware(@name, @phone.specs)
    and not prospects.any((name, other) => other.could_join(name, pool, now) and name != @name)
}

fn Move.strands(self, job: Job, lab: Lab, prospects: Prospects, now: Moment) -> Bool {
  claim if lab.has_prospects(prospects) { result == is_stranded(job, self, lab, now) }

  wanted = job.requirement()
  @takes_last(wanted, lab.phones, now) or @skips_last_hope(wanted.pool, prospects, now)
}

// Unlike `obstacles`, this stops at the first.
pub fn Move.is_allowed(self, lab: Lab, prospects: Prospects, now: Moment) -> Bool {
  proved require lab.has_prospects(prospects)
  claim result == is_safe(self, lab, now)

  @to > @phone.specs.version
    and @phone.offered.has(@to)
    and not lab.protected.any((_, kind) => @takes_last(kind.requirement(), lab.phones, now))
    and not lab.jobs.any((_, job) => @strands(job, lab, prospects, now))
}

// What forbids an upgrade.
pub data Obstacles is Json {
  is_not_offered: Bool,
  stranded_jobs: List<Text>,
  protected_kinds: List<Text>,
}

pub fn Obstacles.are_none(self) -> Bool {
  not @is_not_offered and @stranded_jobs.is_empty() and @protected_kinds.is_empty()
}

pub fn obstacles(move: Move, lab: Lab, now: Moment) -> Obstacles {
  claim result.is_not_offered
    == not (move.to > move.phone.specs.version and move.phone.offered.has(move.to))

  claim every id: Text {
    result.stranded_jobs.has(id)
      == (lab.jobs.get(id) is some(job) and is_stranded(job, move, lab, now))
  }

  claim every name: Text {
    result.protected_kinds.has(name)
      == (lab.protected.get(name) is some(kind)
        and is_the_last(move, kind.requirement(), lab.phones, now))
  }

  claim result.are_none() == is_safe(move, lab, now)

  prospects = lab.prospects()
  stranded = lab.jobs.filter((_, job) => move.strands(job, lab, prospects, now))
  lost = lab.protected.filter((_, kind) => move.takes_last(kind.requirement(), lab.phones, now))
  Obstacles {
    is_not_offered: move.to <= move.phone.specs.version or not move.phone.offered.has(move.to),
    stranded_jobs: stranded.keys(),
    protected_kinds: lost.keys(),
  }
}
