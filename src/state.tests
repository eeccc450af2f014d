// These tests break each rule on purpose. The routes never do, so nothing else would notice if a
// rule were weakened.
import ./samples { phone }

// Returns whether the rules allow this edit, in a lab whose one phone is a pixel at version 14.
fn is_allowed(make_edit: fn(edit State)) -> Bool {
  var before = State {}
  before.phones.put("a", phone("pixel", 14))
  var after = copy before, tx = saved_state.fake_tx("mia", Moment.epoch())
  make_edit(edit after)
  saved_state.run_rules(before, after, edit tx)
  tx.broken_rule is none
}

test "a phone never goes back to an older version" {
  expect is_allowed(state => state.phones.put("a", phone("pixel", 15)))
  expect not is_allowed(state => state.phones.put("a", phone("pixel", 13)))
}

test "the lab has at most 200 phones" {
  expect is_allowed(state => for i in 1..200 { state.phones.put("{i}", phone("pixel", 14)) })
  expect not is_allowed(state => for i in 0..200 { state.phones.put("{i}", phone("pixel", 14)) })
}
