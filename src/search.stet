// The fast search for upgrades that would serve a pile of jobs.
import ./matching { Kind, Pool, Requirement }
import ./phones { Phone }
import ./safety { Lab, Move, Prospects }
import ./versions { Version }
import ./worth

// Returns every move that would serve a pile of jobs.
//
// Assessing every move in full would take too long in a large lab. But a move strands whatever
// depends on its phone just when it passes that kind's newest version, so those are found once for
// each phone.
pub fn ranked_moves(lab: Lab, unmet: [Pool], recent: [Kind], now: Moment) -> List<(Move, Rank)> {
  claim every (move, _) in result {
    lab.phones.get(move.name) == move.phone and move.phone.upgrade is none
  }

  if unmet.size < worth.pile { return [] }

  prospects = lab.prospects()
  jobs = lab.jobs.filter_map((_, job) => need_at_risk(job.requirement(), lab, prospects, now))
  protected =
    lab.protected.filter_map((_, kind) => need_at_risk(kind.requirement(), lab, prospects, now))
  past = recent.filter_map(kind => need_at_risk(kind.requirement(), lab, prospects, now))

  var options = List<(Move, Rank)>()
  for name, phone in lab.phones {
    if phone.upgrade is not none or not phone.is_available(now) { continue }

    within_reach = unmet.filter(pool => pool.includes_hardware(name, phone.specs))
    limits = ceilings(protected, need => need.relies_on(name, phone))
      + ceilings(jobs, need => need.relies_on(name, phone) or need.hopes_for(name, phone))
    missed = ceilings(past, need => need.relies_on(name, phone))
    for to in phone.offered {
      gained = within_reach.count(pool => pool.kind.includes_version(to))
      if gained < worth.pile or phone.failed_upgrade == to { continue }

      move = Move { name, phone, to }
      lost = worth.losses(move, missed.count(newest => to > newest), lab.phones, now)
      options.push((move, rank(move, limits.all(newest => to <= newest), gained, lost)))
    }
  }

  options
}

pub type Rank = (Int, Int, Bool, Bool, Version)

// Lower is better. Between equals, the older target leaves the phone more ways to go.
fn rank(move: Move, is_allowed: Bool, gained: Int, lost: worth.Losses) -> Rank {
  verdict = worth.verdict(is_allowed, gained, lost.recent_jobs)
  (Int(verdict), lost.recent_jobs - gained, lost.is_last_of_version, lost.is_last_of_model, move.to)
}

// A pool that one upgrade might leave with no phone. A move takes away only one, so each list of
// names stops at two.
data Need { pool: Pool, newest: Version, stand_ins: List<Text>, hopes: List<Text> }

fn need_at_risk(wanted: Requirement, lab: Lab, prospects: Prospects, now: Moment) -> Need? {
  pool = wanted.pool
  newest = try pool.kind.max_version?.newest
  stand_ins = first_two(lab.phones, (name, phone) => safety.can_stand_in(name, phone, wanted, now))
  if stand_ins.size == 2 { return none }
  hopes = first_two(prospects, (name, prospect) => prospect.could_join(name, pool, now))
  Need { pool, newest, stand_ins, hopes }
}

fn first_two<T>(phones: Map<Text, T>, is_wanted: fn(Str, T) -> Bool) -> List<Text> {
  var names = List<Text>()
  for name, phone in phones {
    if is_wanted(name, phone) { names.push(name) }
    if names.size == 2 { break }
  }

  names
}

fn Need.relies_on(self, name: Str, phone: Phone) -> Bool {
  @stand_ins.all(other => other == name) and @pool.includes(name, phone.specs)
}

// The phone mustn't skip this kind if no other is a hope, even if it isn't one itself.
fn Need.hopes_for(self, name: Str, phone: Phone) -> Bool {
  @hopes.all(other => other == name)
    and @pool.kind.min_version is some(oldest)
    and phone.specs.version < oldest
    and @pool.includes(name, phone.specs.at(oldest))
}

fn ceilings(needs: [Need], is_wanted: fn(Need) -> Bool) -> List<Version> {
  needs.filter_map(need => if is_wanted(need) { need.newest } else { none })
}
