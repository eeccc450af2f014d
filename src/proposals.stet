// Which upgrades to propose, when jobs pile up for versions that the lab lacks.
import json { Json }
import ./matching { Conditions, Kind }
import ./phones { Phone, Upgrade }
import ./safety { Lab, Move, is_approved, is_safe }
import ./versions { Version }
import ./worth { Assessment }

// A manager approves these and asks again, so a longer list would only be out of date.
const max_listed = 5

// Each is assessed as if the proposals before it had been approved, so they're safe together.
// `blocked` has the best upgrade for each pile that no safe one would serve.
pub data Plan is Json {
  proposals: List<Assessment> = [],
  blocked: List<Assessment> = [],

  // The phones, if any, that were approved for waiting jobs but are held or offline. They may yet
  // upgrade, so a manager has to know of them before spending another phone on the same jobs.
  stalled: List<Text>?,
}

// The proposal is for a phone that has no upgrade yet, and is safe beside these phones.
spec fn is_safe_among(
  phones: Map<Text, Phone>,
  proposal: Assessment,
  given: Lab,
  now: Moment,
) -> Bool {
  given.phones.get(proposal.phone) is some(phone)
    and phone.upgrade is none
    and is_safe(Move { name: proposal.phone, phone, to: proposal.to }, Lab { ..given, phones }, now)
}

// These are the given phones once some of the proposals have been approved, or all, or none.
spec fn follows_some(phones: Map<Text, Phone>, proposals: [Assessment], given: Lab) -> Bool {
  every name: Text {
    phones.get(name) == given.phones.get(name)
      or any proposal in proposals { proposal.phone == name and follows(phones, proposal, given) }
  }
}

spec fn follows(phones: Map<Text, Phone>, proposal: Assessment, given: Lab) -> Bool {
  given.phones.get(proposal.phone) is some(phone)
    and phones.get(proposal.phone) is some(moved)
    and is_approved(moved, Move { name: proposal.phone, phone, to: proposal.to })
}

pub fn plan(given: Lab, recent: [Kind], now: Moment) -> Plan {
  // Each proposal is safe whichever of the others a manager approves, in any order.
  claim every phones: Map<Text, Phone> {
    if follows_some(phones, result.proposals, given) {
      every proposal in result.proposals { is_safe_among(phones, proposal, given, now) }
    }
  }

  var lab = copy given, unmet = unmet_kinds(given, now)
  var found = Plan { stalled: stalled_phones(given, unmet) }
  for _ in 0..max_listed {
    invariant identical(lab, Lab { ..given, phones: lab.phones })
    invariant follows_some(lab.phones, found.proposals, given)
    invariant every proposal in found.proposals { follows(lab.phones, proposal, given) }
    invariant every proposal in found.proposals { is_safe_among(lab.phones, proposal, given, now) }

    (move, _) = ranked_moves(lab, unmet, recent, now).min_by(((_, place)) => place) else break
    unmet.retain(kind => not kind.includes(move.phone.specs.at(move.to)))
    assessment = worth.assess(move, lab, recent, now)
    if assessment.verdict == :blocked {
      found.blocked.push(assessment)
    } else {
      spec before = lab
      lab.phones[move.name].upgrade = Upgrade { to: move.to, approved_by: "" }
      prove every earlier in found.proposals { is_safe_among(lab.phones, earlier, given, now) } by {
        first = Move { name: earlier.phone, phone: given.phones[earlier.phone], to: earlier.to }
        safety.stays_safe(first, move, before, lab.phones, now)
      }

      found.proposals.push(assessment)
    }
  }

  prove every phones: Map<Text, Phone> {
    if follows_some(phones, found.proposals, given) {
      every proposal in found.proposals { is_safe_among(phones, proposal, given, now) }
    }
  } by {
    any_may_be_left_out(phones, found.proposals, lab, given, now)
  }

  found
}

proof fn any_may_be_left_out(
  phones: Map<Text, Phone>,
  proposals: [Assessment],
  lab: Lab,
  given: Lab,
  now: Moment,
) {
  require follows_some(phones, proposals, given) and follows_some(lab.phones, proposals, given)
  require every proposal in proposals {
    follows(lab.phones, proposal, given) and is_safe_among(lab.phones, proposal, given, now)
  }

  claim every proposal in proposals { is_safe_among(phones, proposal, given, now) } by {
    move = Move { name: proposal.phone, phone: given.phones[proposal.phone], to: proposal.to }
    safety.needs_no_other_upgrade(move, Lab { ..given, phones: lab.phones }, phones, now)
  }
}

fn unmet_kinds(lab: Lab, now: Moment) -> List<Kind> {
  worth.unmet_jobs(lab, now).map((_, job) => job.conditions.kind)
}

// An upgrade that a job with no phone is waiting for can't be on its way.
fn stalled_phones(lab: Lab, unmet: [Kind]) -> List<Text>? {
  stalled = lab.phones.filter((_, phone) => {
    phone.upgrade is not none and unmet.any(kind => kind.includes(phone.planned_specs()))
  })

  if stalled.is_empty() { none } else { stalled.keys() }
}

// Returns every move that would serve a pile of jobs.
//
// Assessing every move in full would take too long in a large lab. But a move strands whatever
// depends on its phone just when it passes that kind's newest version, so those are found once for
// each phone.
fn ranked_moves(lab: Lab, unmet: [Kind], recent: [Kind], now: Moment) -> List<(Move, Rank)> {
  claim every (move, _) in result {
    lab.phones.get(move.name) == move.phone and move.phone.upgrade is none
  }

  if unmet.size < worth.pile { return [] }

  jobs = lab.jobs.filter_map((_, job) => need_at_risk(job.conditions, lab, now))
  protected = lab.protected.filter_map((_, kind) => need_at_risk(Conditions { kind }, lab, now))
  past = recent.filter_map(kind => need_at_risk(Conditions { kind }, lab, now))

  var options = List<(Move, Rank)>()
  for name, phone in lab.phones {
    if phone.upgrade is not none or not phone.is_online(now) { continue }

    within_reach = unmet.filter(kind => kind.includes_hardware(phone.specs))
    limits = ceilings(protected, need => need.relies_on(name, phone))
      + ceilings(jobs, need => need.relies_on(name, phone) or need.hopes_for(name))
    missed = ceilings(past, need => need.relies_on(name, phone))
    for to in phone.offered {
      gained = within_reach.count(kind => kind.includes_version(to))
      if gained < worth.pile or phone.failed_upgrade == to { continue }

      move = Move { name, phone, to }
      lost = worth.losses(move, missed.count(newest => to > newest), lab.phones, now)
      options.push((move, rank(move, limits.all(newest => to <= newest), gained, lost)))
    }
  }

  options
}

type Rank = (Int, Int, Bool, Bool, Version)

// Lower is better. Between equals, the older target leaves the phone more ways to go.
fn rank(move: Move, is_allowed: Bool, gained: Int, lost: worth.Losses) -> Rank {
  verdict = worth.verdict(is_allowed, gained, lost.recent_jobs)
  (Int(verdict), lost.recent_jobs - gained, lost.is_last_of_version, lost.is_last_of_model, move.to)
}

// A kind that one upgrade might leave with no phone. A move takes away only one, so each list of
// names stops at two.
data Need { kind: Kind, newest: Version, stand_ins: List<Text>, hopes: List<Text> }

fn need_at_risk(wanted: Conditions, lab: Lab, now: Moment) -> Need? {
  kind = wanted.kind
  newest = try kind.max_version?.newest
  stand_ins = first_two(lab, phone => safety.can_stand_in(phone, wanted, now))
  if stand_ins.size == 2 { return none }
  Need {
    kind,
    newest,
    stand_ins,
    hopes: first_two(lab, phone => safety.could_become(phone, kind, now)),
  }
}

fn first_two(lab: Lab, is_wanted: fn(Phone) -> Bool) -> List<Text> {
  var names = List<Text>()
  for name, phone in lab.phones {
    if is_wanted(phone) { names.push(name) }
    if names.size == 2 { break }
  }

  names
}

fn Need.relies_on(self, name: Str, phone: Phone) -> Bool {
  @stand_ins.all(other => other == name) and @kind.includes(phone.specs)
}

fn Need.hopes_for(self, name: Str) -> Bool { @hopes.size == 1 and @hopes[0] == name }

fn ceilings(needs: [Need], is_wanted: fn(Need) -> Bool) -> List<Version> {
  needs.filter_map(need => if is_wanted(need) { need.newest } else { none })
}
