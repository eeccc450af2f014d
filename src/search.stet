// The fast search for upgrades that would serve a pile of jobs.
//
// Assessing every move in full would take too long in a large lab. But a move strands whatever
// depends on its phone just when it passes that kind's newest version, so those are found once for
// each phone. That repeats the rules of safety.stet, and search.tests checks that the two agree. A
// slip here can't make a proposal unsafe, since the plan assesses each move that it takes.
//
// Each job is tried on all of the phones before the next is read. A full lab's phones fit in the
// processor's cache, but its jobs may not, so going through those once for each phone is slow.
import ./matching { Kind, Pool, Requirement }
import ./phones { Phone }
import ./safety { Lab, Move, Prospects }
import ./versions { Version }
import ./worth

// Returns every move that would serve a pile of `unmet`, which has a pool for each job that has no
// phone.
pub fn ranked_moves(lab: Lab, unmet: [Pool], recent: [Kind], now: Moment) -> List<(Move, Rank)> {
  claim every (move, _) in result {
    lab.phones.get(move.name) == move.phone and move.phone.upgrade is none
  }

  if unmet.size < worth.pile { return [] }

  var candidates = find_candidates(lab, unmet, now)
  prospects = lab.prospects()
  for _, kind in lab.protected {
    risk = risk_to(kind.requirement(), lab, prospects, now) else continue
    for edit one in candidates {
      if risk.is_lost_if_left_by(one.name, one.phone) { one.forbid_past(risk.newest) }
    }
  }

  for _, job in lab.jobs {
    risk = risk_to(job.requirement(), lab, prospects, now) else continue
    for edit one in candidates {
      if risk.is_lost_if_left_by(one.name, one.phone)
          or risk.is_lost_if_skipped_by(one.name, one.phone) {
        one.forbid_past(risk.newest)
      }
    }
  }

  for kind in recent {
    risk = risk_to(kind.requirement(), lab, prospects, now) else continue
    for edit one in candidates {
      if risk.is_lost_if_left_by(one.name, one.phone) { one.count_loss_past(risk.newest) }
    }
  }

  var options = List<(Move, Rank)>()
  for one in candidates {
    for target in one.targets {
      move = Move { name: one.name, phone: one.phone, to: target.to }
      lost = worth.losses(move, target.lost, lab.phones, now)
      options.push((move, rank(move, one.may_go_to(move.to), target.gained, lost)))
    }
  }

  options
}

// A phone that could be proposed. A move past `limit` is unsafe.
data Candidate { name: Str, phone: read Phone, targets: List<Target>, limit: Version? = none }

// A version that the phone offers. Moving to it would gain waiting jobs, and lose recent ones.
data Target { to: Version, gained: Int = 0, lost: Int = 0 }

// The phones that could serve a pile of `unmet`, each with just the versions at which it would.
fn find_candidates(lab: Lab, unmet: [Pool], now: Moment) -> List<Candidate> {
  claim every one in result {
    lab.phones.get(one.name) == one.phone and one.phone.upgrade is none
  }

  var candidates = List<Candidate>()
  for name, phone in lab.phones {
    if phone.upgrade is not none or not phone.is_available(now) { continue }
    versions = phone.offered.filter(to => phone.failed_upgrade != to)
    candidates.push(Candidate { name, phone, targets: versions.map(to => Target { to }) })
  }

  for pool in unmet {
    for edit one in candidates {
      if pool.includes_hardware(one.name, one.phone.specs) { one.count_gain(pool.kind) }
    }
  }

  for edit one in candidates { one.targets.retain(target => target.gained >= worth.pile) }
  candidates.retain(one => not one.targets.is_empty())
  candidates
}

fn Candidate.count_gain(edit self, kind: Kind) {
  for edit target in @targets {
    if kind.includes_version(target.to) { target.gained += 1 }
  }
}

fn Candidate.count_loss_past(edit self, newest: Version) {
  for edit target in @targets {
    if target.to > newest { target.lost += 1 }
  }
}

fn Candidate.forbid_past(edit self, newest: Version) {
  if @may_go_to(newest) { @limit = newest }
}

fn Candidate.may_go_to(self, version: Version) -> Bool { version <= (@limit else version) }

// The fields are compared in order, and lower is better.
pub data Rank {
  verdict: Int,              // the position of its `Verdict`
  net_loss: Int,             // recent jobs lost, less waiting jobs gained
  is_last_of_version: Bool,  // A phone that isn't the last goes first, here and below.
  is_last_of_model: Bool,
  to: Version,  // The older target leaves the phone more ways to go.
}

Rank is Ordered

fn rank(move: Move, is_allowed: Bool, gained: Int, lost: worth.Losses) -> Rank {
  Rank {
    verdict: Int(worth.verdict(is_allowed, gained, lost.recent_jobs)),
    net_loss: lost.recent_jobs - gained,
    is_last_of_version: lost.is_last_of_version,
    is_last_of_model: lost.is_last_of_model,
    to: move.to,
  }
}

// A pool that one upgrade might leave with no phone. A move takes away only one, so each list of
// names stops at two.
data Risk {
  pool: Pool,
  newest: Version,        // the last version that's in the pool
  stand_ins: List<Text>,  // phones that can be relied on now
  hopes: List<Text>,      // phones that are in the pool, or could come to be
}

// There's no risk if the pool has no newest version, or has two stand-ins.
fn risk_to(wanted: Requirement, lab: Lab, prospects: Prospects, now: Moment) -> Risk? {
  pool = wanted.pool
  newest = try pool.kind.max_version?.newest
  stand_ins = first_two(lab.phones, (name, phone) => safety.can_stand_in(name, phone, wanted, now))
  if stand_ins.size == 2 { return none }
  hopes = first_two(prospects, (name, prospect) => prospect.could_join(name, pool, now))
  Risk { pool, newest, stand_ins, hopes }
}

fn first_two<T>(phones: Map<Text, T>, is_wanted: fn(Str, T) -> Bool) -> List<Text> {
  var names = List<Text>()
  for name, phone in phones {
    if is_wanted(name, phone) { names.push(name) }
    if names.size == 2 { break }
  }

  names
}

// What `Move.takes_last` says of any move past `newest`. The phone needn't be a stand-in itself: a
// pool's only phone mustn't leave it just because it's flat or hot for now.
fn Risk.is_lost_if_left_by(self, name: Str, phone: Phone) -> Bool {
  has_no_other(@stand_ins, name) and @pool.includes(name, phone.specs)
}

// What `Move.skips_last_hope` says of any move past `newest`. The phone needn't be a hope itself.
fn Risk.is_lost_if_skipped_by(self, name: Str, phone: Phone) -> Bool {
  has_no_other(@hopes, name)
    and @pool.kind.min_version is some(oldest)
    and phone.specs.version < oldest
    and @pool.includes(name, phone.specs.at(oldest))
}

// The list is empty, or has just this name.
fn has_no_other(names: [Text], name: Str) -> Bool { names.all(other => other == name) }
