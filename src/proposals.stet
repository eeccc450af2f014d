// Which upgrades to propose, when jobs pile up for versions that the lab lacks.
import json { Json }
import ./matching { Conditions, Kind }
import ./phones { Phone, Upgrade }
import ./safety { Lab, Move }
import ./versions { Version }
import ./worth { Assessment }

// A manager approves these and asks again, so a longer list would only be out of date.
const max_listed = 5

// Each is assessed as if the proposals before it had been approved, so they're safe together.
// `blocked` has the best upgrade for each pile that no safe one would serve.
pub data Plan is Json { proposals: List<Assessment> = [], blocked: List<Assessment> = [] }

pub fn plan(given: Lab, recent: [Kind], now: Moment) -> Plan {
  var lab = copy given, unmet = unmet_kinds(given), found = Plan {}
  for _ in 0..max_listed {
    (move, _) = ranked_moves(lab, unmet, recent, now).min_by(((_, place)) => place) else break
    unmet.retain(kind => not kind.includes(move.phone.specs.at(move.to)))
    assessment = worth.assess(move, lab, recent, now)
    if assessment.verdict == :blocked {
      found.blocked.push(assessment)
    } else {
      found.proposals.push(assessment)
      lab.phones[move.name].upgrade = Upgrade { to: move.to, approved_by: "" }
    }
  }

  found
}

fn unmet_kinds(lab: Lab) -> List<Kind> {
  lab.jobs.filter_map((_, job) => if worth.is_unmet(job, lab) { job.conditions.kind } else { none })
}

// Returns every move that would serve a pile of jobs.
//
// Assessing every move in full would take too long in a large lab. But a move strands whatever
// depends on its phone just when it passes that kind's newest version, so those are found once for
// each phone.
fn ranked_moves(lab: Lab, unmet: [Kind], recent: [Kind], now: Moment) -> List<(Move, Rank)> {
  if unmet.size < worth.pile { return [] }

  jobs = lab.jobs.filter_map((_, job) => need_at_risk(job.conditions, lab, now))
  protected = lab.protected.filter_map((_, kind) => need_at_risk(Conditions { kind }, lab, now))
  past = recent.filter_map(kind => need_at_risk(Conditions { kind }, lab, now))

  var options = List<(Move, Rank)>()
  for name, phone in lab.phones {
    if phone.upgrade is not none or not phone.is_online(now) { continue }

    within_reach = unmet.filter(kind => kind.includes_hardware(phone.specs))
    limits = ceilings(protected, need => need.relies_on(name, phone))
      + ceilings(jobs, need => need.relies_on(name, phone) or need.hopes_for(name))
    missed = ceilings(past, need => need.relies_on(name, phone))
    for to in phone.offered {
      gained = within_reach.count(kind => kind.includes_version(to))
      if gained < worth.pile or phone.failed_upgrade == to { continue }

      move = Move { name, phone, to }
      lost = worth.losses(move, missed.count(newest => to > newest), lab.phones, now)
      options.push((move, rank(move, limits.all(newest => to <= newest), gained, lost)))
    }
  }

  options
}

type Rank = (Int, Int, Bool, Bool, Version)

// Lower is better. Between equals, the older target leaves the phone more ways to go.
fn rank(move: Move, is_safe: Bool, gained: Int, lost: worth.Losses) -> Rank {
  verdict = worth.verdict(is_safe, gained, lost.recent_jobs)
  (Int(verdict), lost.recent_jobs - gained, lost.is_last_of_version, lost.is_last_of_model, move.to)
}

// A kind that one upgrade might leave with no phone. A move takes away only one, so each list of
// names stops at two.
data Need { kind: Kind, newest: Version, stand_ins: List<Text>, hopes: List<Text> }

fn need_at_risk(wanted: Conditions, lab: Lab, now: Moment) -> Need? {
  kind = wanted.kind
  newest = try kind.max_version?.newest
  stand_ins = first_two(lab, phone => safety.can_stand_in(phone, wanted, now))
  if stand_ins.size == 2 { return none }
  Need {
    kind,
    newest,
    stand_ins,
    hopes: first_two(lab, phone => safety.could_become(phone, kind, now)),
  }
}

fn first_two(lab: Lab, is_wanted: fn(Phone) -> Bool) -> List<Text> {
  var names = List<Text>()
  for name, phone in lab.phones {
    if is_wanted(phone) { names.push(name) }
    if names.size == 2 { break }
  }

  names
}

fn Need.relies_on(self, name: Str, phone: Phone) -> Bool {
  @stand_ins.all(other => other == name) and @kind.includes(phone.specs)
}

fn Need.hopes_for(self, name: Str) -> Bool { @hopes.size == 1 and @hopes[0] == name }

fn ceilings(needs: [Need], is_wanted: fn(Need) -> Bool) -> List<Version> {
  needs.filter_map(need => if is_wanted(need) { need.newest } else { none })
}
