// Which upgrades to propose, when jobs pile up for versions that the lab lacks.
// search.stet finds the moves to choose among, and stalled.stet the approvals that have stalled.
part plan_proof

import json { Json }
import ./matching { Kind }
import ./phones { Phone, Upgrade }
import ./safety { Lab, Move, Prospects, is_safe }
import ./search
import ./stalled
import ./worth { Assessment }

// A manager approves these and asks again, so a longer list would only be out of date.
const max_listed = 5

// Each is assessed as if the proposals before it had been approved, so they're safe together.
// `blocked` has the best upgrade for each pile that no safe one would serve.
pub data Plan is Json {
  proposals: List<Assessment> = [],
  blocked: List<Assessment> = [],

  // The phones, if any, whose upgrades aren't on their way, and that waiting jobs need. One may yet
  // upgrade, so a manager has to know of it before spending another phone on the same jobs. Or it
  // could serve a pile at another version, and isn't proposed while it has an upgrade.
  stalled: List<Text>?,
}

// The proposal is for a phone that has no upgrade yet, and is safe beside these phones.
spec fn is_safe_among(
  phones: Map<Text, Phone>,
  proposal: Assessment,
  given: Lab,
  now: Moment,
) -> Bool {
  given.phones.get(proposal.phone) is some(phone)
    and phone.upgrade is none
    and is_safe(Move { name: proposal.phone, phone, to: proposal.to }, Lab { ..given, phones }, now)
}

// These are the given phones once some of the proposals have been approved, or all, or none.
spec fn follows_some(phones: Map<Text, Phone>, proposals: [Assessment], given: Lab) -> Bool {
  every name: Text {
    phones.get(name) == given.phones.get(name)
      or any proposal in proposals { proposal.phone == name and follows(phones, proposal, given) }
  }
}

spec fn follows(phones: Map<Text, Phone>, proposal: Assessment, given: Lab) -> Bool {
  given.phones.get(proposal.phone) is some(phone)
    and phones.get(proposal.phone) is some(moved)
    and is_approved(moved, Move { name: proposal.phone, phone, to: proposal.to })
}

// `moved` is the move's phone once the move has been approved.
spec fn is_approved(moved: Phone, move: Move) -> Bool {
  moved == Phone { ..move.phone, upgrade: moved.upgrade } and moved.upgrade?.to == move.to
}

pub fn plan(given: Lab, recent: [Kind], now: Moment) -> Plan {
  // Each proposal is safe whichever of the others a manager approves, in any order.
  claim every phones: Map<Text, Phone> {
    if follows_some(phones, result.proposals, given) {
      every proposal in result.proposals { is_safe_among(phones, proposal, given, now) }
    }
  }

  claim every name: Text {
    (result.stalled is some(names) and names.has(name))
      == (given.phones.get(name) is some(phone)
        and stalled.is_stalled(name, phone, worth.unmet_jobs(given, now).values(), given, now))
  }

  unmet_jobs = worth.unmet_jobs(given, now)
  stalled_phones = stalled.find(given, unmet_jobs.values(), now)
  var lab = copy given, unmet = unmet_jobs.map((_, job) => job.pool())
  var found = Plan { stalled: if stalled_phones.is_empty() { none } else { stalled_phones } }
  for _ in 0..max_listed {
    invariant is_draft(lab, found.proposals, given, now)

    options = search.ranked_moves(lab, unmet, recent, now)
    move = best_move(options, found.proposals, lab, given, now) else break
    unmet.retain(pool => not pool.includes(move.name, move.phone.specs.at(move.to)))
    assessment = worth.assess(move, lab, recent, now)
    if assessment.verdict == :blocked {
      found.blocked.push(assessment)
    } else {
      spec before = lab
      lab = with_approved(lab, move, now)
      proof survives_its_approval(move_of(assessment, given), before, lab.phones, now)
      found.proposals.push(assessment)
    }
  }

  proof any_may_be_left_out(lab, found.proposals, given, now)
  found
}

// The lab as it would be if a manager approved the move now.
fn with_approved(take lab: Lab, move: Move, now: Moment) -> Lab {
  proved require lab.phones.get(move.name) == move.phone
  claim identical(result, Lab { ..old lab, phones: result.phones })
  claim result.phones.get(move.name) is some(moved)
    and is_approved(moved, move)
    and not moved.is_upgrading()
  claim every name: Text {
    name == move.name or result.phones.get(name) == (old lab).phones.get(name)
  }

  // Nobody has approved it. This lab is never saved or shown, and no rule reads `approved_by`.
  lab.phones[move.name].upgrade = Upgrade { to: move.to, approved_by: "", approved_at: now }
  lab
}

// The best of the options that wouldn't hold an earlier proposal, which `lab` has as approved.
//
// One of those may skip a version because another phone offers it. If that phone were approved for
// a later version that it's protected from, it would count for neither until it was told to
// upgrade. So only a move to a version that isn't a firm offer has to be tried.
fn best_move(
  take options: List<(Move, search.Rank)>,
  earlier: [Assessment],
  lab: Lab,
  given: Lab,
  now: Moment,
) -> Move? {
  proved require is_draft(lab, earlier, given, now)
  proved require every (move, _) in options { is_open(move, lab) }
  claim if result is some(move) {
    is_open(move, lab) and holds_none(earlier, move, lab, given, now)
  }

  prospects = lab.prospects()
  var relied_on = Set<Text>()  // so that a phone isn't judged again for each version
  options.sort_by(((_, place)) => place)
  for (move, _) in options {
    is_firm = prospects[move.name].firm_offers.has(move.to)
    if not is_firm
        and (relied_on.has(move.name) or would_hold(earlier, move, lab, prospects, given, now)) {
      relied_on.add(move.name)
      continue
    }

    proof firm_move_holds_none(earlier, move, lab, given, now)
    return move
  }

  none
}

// Whether approving the move would hold one of the earlier proposals. A move that's unsafe itself
// holds none, since it will only be listed as blocked.
fn would_hold(
  earlier: [Assessment],
  move: Move,
  lab: Lab,
  prospects: Prospects,
  given: Lab,
  now: Moment,
) -> Bool {
  proved require is_draft(lab, earlier, given, now) and is_open(move, lab)
  proved require lab.has_prospects(prospects)
  claim result == not holds_none(earlier, move, lab, given, now)

  move.is_allowed(lab, prospects, now)
    and not are_all_allowed(earlier, with_approved(copy lab, move, now), given, now)
}

fn are_all_allowed(proposals: [Assessment], lab: Lab, given: Lab, now: Moment) -> Bool {
  proved require every proposal in proposals { given.phones.has(proposal.phone) }
  claim result == every proposal in proposals { is_safe(move_of(proposal, given), lab, now) }

  prospects = lab.prospects()
  proposals.all(proposal => move_of(proposal, given).is_allowed(lab, prospects, now))
}

fn move_of(proposal: Assessment, given: Lab) -> Move {
  Move { name: proposal.phone, phone: given.phones[proposal.phone], to: proposal.to }
}
