// The steps that show that a plan's proposals are safe together. Only `plan` needs them.
part of proposals

// `lab` is the given one with just these proposals approved, and each of them is safe in it.
spec fn is_draft(lab: Lab, proposals: [Assessment], given: Lab, now: Moment) -> Bool {
  identical(lab, Lab { ..given, phones: lab.phones })
    and follows_some(lab.phones, proposals, given)
    and every proposal in proposals {
      follows(lab.phones, proposal, given)
        and not lab.phones[proposal.phone].is_upgrading()
        and is_safe_among(lab.phones, proposal, given, now)
    }
}

// The move is of one of the lab's phones that has no upgrade yet.
spec fn is_open(move: Move, lab: Lab) -> Bool {
  lab.phones.get(move.name) == move.phone and move.phone.upgrade is none
}

// If the move is safe, the earlier proposals are still safe once it's approved.
spec fn holds_none(earlier: [Assessment], move: Move, lab: Lab, given: Lab, now: Moment) -> Bool {
  not is_open(move, lab) or not is_safe(move, lab, now) or every proposal in earlier {
    is_safe_among(with_approved(lab, move, now).phones, proposal, given, now)
  }
}

proof fn firm_move_holds_none(
  earlier: [Assessment],
  move: Move,
  lab: Lab,
  given: Lab,
  now: Moment,
) {
  require is_draft(lab, earlier, given, now) and is_open(move, lab)

  claim if safety.is_firm(move.phone, move.to, lab.protected) {
    holds_none(earlier, move, lab, given, now)
  }

  if safety.is_firm(move.phone, move.to, lab.protected) and is_safe(move, lab, now) {
    after = with_approved(lab, move, now).phones
    prove every proposal in earlier { is_safe_among(after, proposal, given, now) } by {
      safety.stays_safe(move_of(proposal, given), move, lab, after, now)
    }
  }
}

// Proposals that are safe once they're all approved are safe whichever of them are.
proof fn any_may_be_left_out(lab: Lab, proposals: [Assessment], given: Lab, now: Moment) {
  require is_draft(lab, proposals, given, now)

  claim every phones: Map<Text, Phone> {
    if follows_some(phones, proposals, given) {
      every proposal in proposals { is_safe_among(phones, proposal, given, now) }
    }
  } by {
    prove every proposal in proposals { is_safe_among(phones, proposal, given, now) } by {
      safety.needs_no_other_upgrade(move_of(proposal, given), lab, phones, now)
    }
  }
}
