// Which upgrades to propose, when jobs pile up for versions that the lab lacks.
import json { Json }
import ./matching { Conditions, Kind }
import ./phones { Phone, Upgrade }
import ./safety { Lab, Move }
import ./versions { Version }
import ./worth { Assessment }

// A manager approves these and asks again, so a longer list would only be out of date.
const max_listed = 5

// Each is assessed as if the proposals before it had been approved, so they're safe together.
// `blocked` has the best upgrade for each pile that no safe one would serve.
pub data Plan is Json { proposals: List<Assessment> = [], blocked: List<Assessment> = [] }

pub fn plan(given: Lab, recent: [Kind], now: Moment) -> Plan {
  var lab = copy given, found = Plan {}
  var unmet = lab.jobs.filter_map((_, job) => {
    if worth.is_unmet(job, lab) { job.conditions.kind } else { none }
  })

  for _ in 0..max_listed {
    move = best_move(lab, unmet, recent, now) else break
    unmet.retain(kind => not kind.includes(move.phone.specs.at(move.to)))
    assessment = worth.assess(move, lab, recent, now)
    if assessment.verdict == :blocked {
      found.blocked.push(assessment)
    } else {
      found.proposals.push(assessment)
      lab.phones[move.name].upgrade = Upgrade { to: move.to, approved_by: "" }
    }
  }

  found
}

fn best_move(lab: Lab, unmet: [Kind], recent: [Kind], now: Moment) -> Move? {
  options = moves_in_demand(lab, unmet, now)
  if options.is_empty() { return none }

  jobs = at_risk(lab.jobs.map((_, job) => job.conditions), lab, now)
  protected = at_risk(lab.protected.map((_, kind) => Conditions { kind }), lab, now)
  past = at_risk(recent.map(kind => Conditions { kind }), lab, now)
  (best, _) = try options.min_by(((move, gained)) => {
    is_blocked = protected.any(need => move.takes_last(need.wanted, need.phones, now))
      or jobs.any(need => move.strands(need.wanted, need.phones, now))
    lost = past.count(need => move.takes_last(need.wanted, need.phones, now))
    rank(move, not is_blocked, gained, worth.losses(move, lost, lab.phones, now))
  })

  best
}

// Lower is better. Between equals, the older target leaves the phone more ways to go.
fn rank(
  move: Move,
  is_safe: Bool,
  gained: Int,
  lost: worth.Losses,
) -> (Int, Int, Bool, Bool, Version) {
  verdict = worth.verdict(is_safe, gained, lost.recent_jobs)
  (Int(verdict), lost.recent_jobs - gained, lost.is_last_of_version, lost.is_last_of_model, move.to)
}

// Every move that would serve a pile of jobs, with how many it would serve.
fn moves_in_demand(lab: Lab, unmet: [Kind], now: Moment) -> List<(Move, Int)> {
  var found = List<(Move, Int)>()
  for name, phone in lab.phones {
    if phone.upgrade is not none or not phone.is_online(now) { continue }
    within_reach = unmet.filter(kind => kind.includes_hardware(phone.specs))
    for to in phone.offered {
      gained = within_reach.count(kind => kind.includes_version(to))
      if gained >= worth.pile and phone.failed_upgrade != to {
        found.push((Move { name, phone, to }, gained))
      }
    }
  }

  found
}

// Conditions that one upgrade might leave with no phone. A move takes away just one phone, so two
// that could stand in and two that could become the kind give the same answers as the whole lab.
data Need { wanted: Conditions, phones: Map<Text, Phone> }

fn at_risk(all: [Conditions], lab: Lab, now: Moment) -> List<Need> {
  all.filter_map(wanted => {
    var phones = Map<Text, Phone>(), stand_ins = 0, hopes = 0
    for name, phone in lab.phones {
      if safety.can_stand_in(phone, wanted, now) {
        stand_ins += 1
        if stand_ins == 2 { return none }
        phones[name] = phone
      } else if hopes < 2 and safety.could_become(phone, wanted.kind, now) {
        hopes += 1
        phones[name] = phone
      }
    }

    Need { wanted, phones }
  })
}
