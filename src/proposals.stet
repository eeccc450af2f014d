// Which upgrades to propose, when jobs pile up for versions that the lab lacks.
import json { Json }
import ./matching { Kind, Pool, Requirement }
import ./phones { Phone, Upgrade }
import ./queue { Job, fits }
import ./safety { Lab, Move, Prospects, is_approved, is_safe }
import ./versions { Version }
import ./worth { Assessment }

// A manager approves these and asks again, so a longer list would only be out of date.
const max_listed = 5

// Each is assessed as if the proposals before it had been approved, so they're safe together.
// `blocked` has the best upgrade for each pile that no safe one would serve.
pub data Plan is Json {
  proposals: List<Assessment> = [],
  blocked: List<Assessment> = [],

  // The phones, if any, whose upgrades aren't on their way, and that waiting jobs need. One may yet
  // upgrade, so a manager has to know of it before spending another phone on the same jobs. Or it
  // could serve a pile at another version, and isn't proposed while it has an upgrade.
  stalled: List<Text>?,
}

// The proposal is for a phone that has no upgrade yet, and is safe beside these phones.
spec fn is_safe_among(
  phones: Map<Text, Phone>,
  proposal: Assessment,
  given: Lab,
  now: Moment,
) -> Bool {
  given.phones.get(proposal.phone) is some(phone)
    and phone.upgrade is none
    and is_safe(Move { name: proposal.phone, phone, to: proposal.to }, Lab { ..given, phones }, now)
}

// These are the given phones once some of the proposals have been approved, or all, or none.
spec fn follows_some(phones: Map<Text, Phone>, proposals: [Assessment], given: Lab) -> Bool {
  every name: Text {
    phones.get(name) == given.phones.get(name)
      or any proposal in proposals { proposal.phone == name and follows(phones, proposal, given) }
  }
}

spec fn follows(phones: Map<Text, Phone>, proposal: Assessment, given: Lab) -> Bool {
  given.phones.get(proposal.phone) is some(phone)
    and phones.get(proposal.phone) is some(moved)
    and is_approved(moved, Move { name: proposal.phone, phone, to: proposal.to })
}

// The phone's upgrade isn't on its way. One of the jobs that have no phone waits for it, or it
// keeps the phone from being proposed for a pile of them.
spec fn is_stalled(name: Text, phone: Phone, unmet: [Job], lab: Lab, now: Moment) -> Bool {
  phone.upgrade is some(next)
    and not worth.is_on_its_way(name, phone, lab, now)
    and (unmet.any(job => fits(name, phone.specs.at(next.to), job))
      or any version in phone.offered {
        unmet.count(job => fits(name, phone.specs.at(version), job)) >= 3
      })
}

pub fn plan(given: Lab, recent: [Kind], now: Moment) -> Plan {
  // Each proposal is safe whichever of the others a manager approves, in any order.
  claim every phones: Map<Text, Phone> {
    if follows_some(phones, result.proposals, given) {
      every proposal in result.proposals { is_safe_among(phones, proposal, given, now) }
    }
  }

  claim every name: Text {
    (result.stalled is some(names) and names.has(name))
      == (given.phones.get(name) is some(phone)
        and is_stalled(name, phone, worth.unmet_jobs(given, now).values(), given, now))
  }

  unmet_jobs = worth.unmet_jobs(given, now)
  stalled = stalled_phones(given, unmet_jobs.values(), now)
  var lab = copy given, unmet = unmet_jobs.map((_, job) => job.pool())
  var found = Plan { stalled: if stalled.is_empty() { none } else { stalled } }
  for _ in 0..max_listed {
    invariant identical(lab, Lab { ..given, phones: lab.phones })
    invariant follows_some(lab.phones, found.proposals, given)
    invariant every proposal in found.proposals { follows(lab.phones, proposal, given) }
    invariant every proposal in found.proposals { not lab.phones[proposal.phone].is_upgrading() }
    invariant every proposal in found.proposals { is_safe_among(lab.phones, proposal, given, now) }

    options = ranked_moves(lab, unmet, recent, now)
    move = best_move(options, found.proposals, lab, given, now) else break
    unmet.retain(pool => not pool.includes(move.name, move.phone.specs.at(move.to)))
    assessment = worth.assess(move, lab, recent, now)
    if assessment.verdict == :blocked {
      found.blocked.push(assessment)
    } else {
      spec before = lab
      lab = with_approved(lab, move, now)
      prove is_safe_among(lab.phones, assessment, given, now) by {
        safety.survives_its_approval(move_of(assessment, given), before, lab.phones, now)
      }

      found.proposals.push(assessment)
    }
  }

  prove every phones: Map<Text, Phone> {
    if follows_some(phones, found.proposals, given) {
      every proposal in found.proposals { is_safe_among(phones, proposal, given, now) }
    }
  } by {
    any_may_be_left_out(phones, found.proposals, lab, given, now)
  }

  found
}

fn with_approved(take lab: Lab, move: Move, now: Moment) -> Lab {
  proved require lab.phones.get(move.name) == move.phone
  claim identical(result, Lab { ..old lab, phones: result.phones })
  claim result.phones.get(move.name) is some(moved)
    and is_approved(moved, move)
    and not moved.is_upgrading()
  claim every name: Text {
    name == move.name or result.phones.get(name) == (old lab).phones.get(name)
  }

  lab.phones[move.name].upgrade = Upgrade { to: move.to, approved_by: "", approved_at: now }
  lab
}

// The best of the options that wouldn't hold an earlier proposal, which `lab` has as approved.
//
// One of those may skip a version because another phone offers it. If that phone were approved for
// a later version that it's protected from, it would count for neither until it was told to
// upgrade.
fn best_move(
  take options: List<(Move, Rank)>,
  earlier: [Assessment],
  lab: Lab,
  given: Lab,
  now: Moment,
) -> Move? {
  proved require identical(lab, Lab { ..given, phones: lab.phones })
  proved require every (move, _) in options {
    lab.phones.get(move.name) == move.phone and move.phone.upgrade is none
  }

  proved require every proposal in earlier {
    follows(lab.phones, proposal, given) and is_safe_among(lab.phones, proposal, given, now)
  }

  claim if result is some(move) {
    lab.phones.get(move.name) == move.phone and move.phone.upgrade is none
  }

  claim if result is some(move) and is_safe(move, lab, now) {
    every proposal in earlier {
      is_safe_among(with_approved(lab, move, now).phones, proposal, given, now)
    }
  }

  prospects = lab.prospects()
  var relied_on = Set<Text>()  // so that a phone isn't judged again for each version
  options.sort_by(((_, place)) => place)
  for (move, _) in options {
    if prospects[move.name].firm_offers.has(move.to) {
      spec after = with_approved(lab, move, now).phones
      prove every proposal in earlier {
        if is_safe(move, lab, now) { is_safe_among(after, proposal, given, now) }
      } by {
        if is_safe(move, lab, now) {
          safety.stays_safe(move_of(proposal, given), move, lab, after, now)
        }
      }

      return move
    }

    if relied_on.has(move.name) { continue }

    // One that's unsafe itself will only be listed as blocked.
    if not move.is_allowed(lab, prospects, now) { return move }
    if are_all_allowed(earlier, with_approved(copy lab, move, now), given, now) { return move }
    relied_on.add(move.name)
  }

  none
}

fn are_all_allowed(proposals: [Assessment], lab: Lab, given: Lab, now: Moment) -> Bool {
  proved require every proposal in proposals { given.phones.has(proposal.phone) }
  claim result == every proposal in proposals { is_safe(move_of(proposal, given), lab, now) }

  prospects = lab.prospects()
  proposals.all(proposal => move_of(proposal, given).is_allowed(lab, prospects, now))
}

fn move_of(proposal: Assessment, given: Lab) -> Move {
  Move { name: proposal.phone, phone: given.phones[proposal.phone], to: proposal.to }
}

proof fn any_may_be_left_out(
  phones: Map<Text, Phone>,
  proposals: [Assessment],
  lab: Lab,
  given: Lab,
  now: Moment,
) {
  require follows_some(phones, proposals, given) and follows_some(lab.phones, proposals, given)
  require every proposal in proposals {
    follows(lab.phones, proposal, given)
      and not lab.phones[proposal.phone].is_upgrading()
      and is_safe_among(lab.phones, proposal, given, now)
  }

  claim every proposal in proposals { is_safe_among(phones, proposal, given, now) } by {
    move = move_of(proposal, given)
    safety.needs_no_other_upgrade(move, Lab { ..given, phones: lab.phones }, phones, now)
  }
}

fn stalled_phones(lab: Lab, unmet: [Job], now: Moment) -> List<Text> {
  proved require every job in unmet { worth.has_no_phone(job, lab, now) }
  claim every name: Text {
    result.has(name)
      == (lab.phones.get(name) is some(phone) and is_stalled(name, phone, unmet, lab, now))
  }

  prospects = lab.prospects()
  var stalled = List<Text>()
  for name, phone in lab.phones {
    if has_stalled(name, phone, unmet, lab, prospects, now) { stalled.push(name) }
  }

  stalled
}

fn has_stalled(
  name: Text,
  phone: Phone,
  unmet: [Job],
  lab: Lab,
  prospects: Prospects,
  now: Moment,
) -> Bool {
  proved require lab.has_prospects(prospects) and lab.phones.get(name) == phone
  proved require every job in unmet { worth.has_no_phone(job, lab, now) }
  claim result == is_stalled(name, phone, unmet, lab, now)

  if phone.upgrade is none { return false }

  // An upgrade that a job with no phone is waiting for can't be on its way.
  planned = phone.planned_specs()
  if unmet.any(job => job.is_fitted_by(name, planned)) { return true }

  could_serve_a_pile = phone.offered.any(version => {
    specs = phone.specs.at(version)
    unmet.count(job => job.is_fitted_by(name, specs)) >= worth.pile
  })

  could_serve_a_pile and not worth.is_coming(name, phone, lab, prospects, now)
}

// Returns every move that would serve a pile of jobs.
//
// Assessing every move in full would take too long in a large lab. But a move strands whatever
// depends on its phone just when it passes that kind's newest version, so those are found once for
// each phone.
fn ranked_moves(lab: Lab, unmet: [Pool], recent: [Kind], now: Moment) -> List<(Move, Rank)> {
  claim every (move, _) in result {
    lab.phones.get(move.name) == move.phone and move.phone.upgrade is none
  }

  if unmet.size < worth.pile { return [] }

  prospects = lab.prospects()
  jobs = lab.jobs.filter_map((_, job) => need_at_risk(job.requirement(), lab, prospects, now))
  protected =
    lab.protected.filter_map((_, kind) => need_at_risk(kind.requirement(), lab, prospects, now))
  past = recent.filter_map(kind => need_at_risk(kind.requirement(), lab, prospects, now))

  var options = List<(Move, Rank)>()
  for name, phone in lab.phones {
    if phone.upgrade is not none or not phone.is_available(now) { continue }

    within_reach = unmet.filter(pool => pool.includes_hardware(name, phone.specs))
    limits = ceilings(protected, need => need.relies_on(name, phone))
      + ceilings(jobs, need => need.relies_on(name, phone) or need.hopes_for(name, phone))
    missed = ceilings(past, need => need.relies_on(name, phone))
    for to in phone.offered {
      gained = within_reach.count(pool => pool.kind.includes_version(to))
      if gained < worth.pile or phone.failed_upgrade == to { continue }

      move = Move { name, phone, to }
      lost = worth.losses(move, missed.count(newest => to > newest), lab.phones, now)
      options.push((move, rank(move, limits.all(newest => to <= newest), gained, lost)))
    }
  }

  options
}

type Rank = (Int, Int, Bool, Bool, Version)

// Lower is better. Between equals, the older target leaves the phone more ways to go.
fn rank(move: Move, is_allowed: Bool, gained: Int, lost: worth.Losses) -> Rank {
  verdict = worth.verdict(is_allowed, gained, lost.recent_jobs)
  (Int(verdict), lost.recent_jobs - gained, lost.is_last_of_version, lost.is_last_of_model, move.to)
}

// A pool that one upgrade might leave with no phone. A move takes away only one, so each list of
// names stops at two.
data Need { pool: Pool, newest: Version, stand_ins: List<Text>, hopes: List<Text> }

fn need_at_risk(wanted: Requirement, lab: Lab, prospects: Prospects, now: Moment) -> Need? {
  pool = wanted.pool
  newest = try pool.kind.max_version?.newest
  stand_ins = first_two(lab.phones, (name, phone) => safety.can_stand_in(name, phone, wanted, now))
  if stand_ins.size == 2 { return none }
  hopes = first_two(prospects, (name, prospect) => prospect.could_join(name, pool, now))
  Need { pool, newest, stand_ins, hopes }
}

fn first_two<T>(phones: Map<Text, T>, is_wanted: fn(Str, T) -> Bool) -> List<Text> {
  var names = List<Text>()
  for name, phone in phones {
    if is_wanted(name, phone) { names.push(name) }
    if names.size == 2 { break }
  }

  names
}

fn Need.relies_on(self, name: Str, phone: Phone) -> Bool {
  @stand_ins.all(other => other == name) and @pool.includes(name, phone.specs)
}

// The phone mustn't skip this kind if no other is a hope, even if it isn't one itself.
fn Need.hopes_for(self, name: Str, phone: Phone) -> Bool {
  @hopes.all(other => other == name)
    and @pool.kind.min_version is some(oldest)
    and phone.specs.version < oldest
    and @pool.includes(name, phone.specs.at(oldest))
}

fn ceilings(needs: [Need], is_wanted: fn(Need) -> Bool) -> List<Version> {
  needs.filter_map(need => if is_wanted(need) { need.newest } else { none })
}
