import ./samples { benched, now, phone, specs }

fn kind(text: Str) -> Kind { json.decode<Kind>(text) }

fn at_version(text: Str) -> Specs {
  Specs { ..specs("pixel", 1), version: Version.read(text) else panic("that's a version") }
}

expect kind(`{}`).includes(specs("pixel", 14))
expect kind(`{"system":"android","models":["galaxy","pixel"]}`).includes(specs("pixel", 14))
expect not kind(`{"system":"ios"}`).includes(specs("pixel", 14))
expect not kind(`{"models":["pixel-8"]}`).includes(specs("pixel", 14))
expect kind(`{"min_screen":6.2,"max_screen":6.2}`).includes(specs("pixel", 14))
expect not kind(`{"min_screen":6.21}`).includes(specs("pixel", 14))
expect not kind(`{"max_screen":6.19}`).includes(specs("pixel", 14))

test "a range of versions takes in every release under its upper end" {
  range = kind(`{"min_version":"9.1","max_version":"17"}`)
  expect range.includes(at_version(each("9.1", "10", "17", "17.9.3")))
  expect not range.includes(at_version(each("9", "9.0.9", "18")))
  expect kind(`{"max_version":"17.0"}`).includes(at_version("17.0.3"))
  expect not kind(`{"max_version":"17.0"}`).includes(at_version("17.1"))
}

test "a job's limits on battery and heat include their ends" {
  wanted = Conditions { kind: Kind {}, min_battery: 80, max_temperature: 30 }
  expect wanted.are_met_by(phone("pixel", 14, 80, 30), now())
  expect not wanted.are_met_by(phone("pixel", 14, 79, 30), now())
  expect not wanted.are_met_by(phone("pixel", 14, 80, 30.1), now())
}

test "a flat, hot, silent or benched phone meets no conditions" {
  lax = Conditions { kind: Kind {}, min_battery: 0, max_temperature: 100 }
  expect lax.are_met_by(phone("pixel", 14, 20, 45), now())
  expect not lax.are_met_by(phone("pixel", 14, 19, 45), now())
  expect not lax.are_met_by(phone("pixel", 14, 20, 45.1), now())
  expect not lax.are_met_by(phone("pixel", 14), now() + 15m)
  expect not lax.are_met_by(Phone { specs: specs("pixel", 14) }, now())
  expect not lax.are_met_by(benched(phone("pixel", 14)), now())
}

test "a report from far in the future doesn't count" {
  expect Conditions { kind: Kind {} }.are_met_by(phone("pixel", 14), now() - 1s)
  expect not Conditions { kind: Kind {} }.are_met_by(phone("pixel", 14), now() - 15m)
}
