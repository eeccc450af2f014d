// The steps that show that a plan's proposals are safe together. Only `plan` needs them.
part of proposals

// `lab` is the given one with just these proposals approved, and each of them is safe in it.
spec fn is_draft(lab: Lab, proposals: [Assessment], given: Lab, now: Moment) -> Bool {
  identical(lab, Lab { ..given, phones: lab.phones })
    and follows_some(lab.phones, proposals, given)
    and every proposal in proposals {
      follows(lab.phones, proposal, given)
        and not lab.phones[proposal.phone].is_upgrading()
        and is_safe_among(lab.phones, proposal, given, now)
    }
}

// The move is of one of the lab's phones that has no upgrade yet.
spec fn is_open(move: Move, lab: Lab) -> Bool {
  lab.phones.get(move.name) == move.phone and move.phone.upgrade is none
}

// If the move is safe, the earlier proposals are still safe once it's approved.
spec fn holds_none(earlier: [Assessment], move: Move, lab: Lab, given: Lab, now: Moment) -> Bool {
  not is_open(move, lab) or not is_safe(move, lab, now) or every proposal in earlier {
    is_safe_among(with_approved(lab, move, now).phones, proposal, given, now)
  }
}

proof fn firm_move_holds_none(
  earlier: [Assessment],
  move: Move,
  lab: Lab,
  given: Lab,
  now: Moment,
) {
  require is_draft(lab, earlier, given, now) and is_open(move, lab)

  claim if safety.is_firm(move.phone, move.to, lab.protected) {
    holds_none(earlier, move, lab, given, now)
  }

  if safety.is_firm(move.phone, move.to, lab.protected) and is_safe(move, lab, now) {
    after = with_approved(lab, move, now).phones
    prove every proposal in earlier { is_safe_among(after, proposal, given, now) } by {
      stays_safe(move_of(proposal, given), move, lab, after, now)
    }
  }
}

// Proposals that are safe once they're all approved are safe whichever of them are.
proof fn any_may_be_left_out(lab: Lab, proposals: [Assessment], given: Lab, now: Moment) {
  require is_draft(lab, proposals, given, now)

  claim every phones: Map<Text, Phone> {
    if follows_some(phones, proposals, given) {
      every proposal in proposals { is_safe_among(phones, proposal, given, now) }
    }
  } by {
    prove every proposal in proposals { is_safe_among(phones, proposal, given, now) } by {
      needs_no_other_upgrade(move_of(proposal, given), lab, phones, now)
    }
  }
}

// ## How one approval bears on another

// An upgrade is judged by the other phones, so its own approval makes no difference.
proof fn survives_its_approval(move: Move, before: Lab, after: Map<Text, Phone>, now: Moment) {
  require is_safe(move, before, now)
  require every name: Text {
    name == move.name or after.get(name) == before.phones.get(name)
  }

  claim is_safe(move, Lab { ..before, phones: after }, now)
}

// An approved upgrade that's safe isn't made unsafe by approving another safe one, so long as that
// is to a version that its phone can be counted on to get.
proof fn stays_safe(first: Move, second: Move, before: Lab, after: Map<Text, Phone>, now: Moment) {
  require before.phones.get(first.name) is some(moved) and is_approved(moved, first)
  require before.phones.get(second.name) == second.phone and second.phone.upgrade is none
  require is_safe(first, before, now) and is_safe(second, before, now)
  require safety.is_firm(second.phone, second.to, before.protected)
  require after.get(second.name) is some(moved) and is_approved(moved, second)
  require every name: Text {
    name == second.name or after.get(name) == before.phones.get(name)
  }

  claim is_safe(first, Lab { ..before, phones: after }, now)
}

// Nor is it made unsafe by issuing other approved upgrades, or by leaving them unapproved.
proof fn needs_no_other_upgrade(move: Move, lab: Lab, fewer: Map<Text, Phone>, now: Moment) {
  require is_safe(move, lab, now)
  require every name, phone in lab.phones {
    fewer.get(name) is some(other)
      and other == Phone { ..phone, upgrade: other.upgrade }
      and (other.upgrade == phone.upgrade
        or (phone.upgrade is some(next)
          and not next.is_issued
          and (other.upgrade is none or other.upgrade?.to == next.to)
          and next.to > phone.specs.version
          and phone.offered.has(next.to)))
  }

  claim is_safe(move, Lab { ..lab, phones: fewer }, now)
}
