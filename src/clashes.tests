import json
import ./samples { specs }

// A small, old pixel, and a large, new galaxy.
fn fleet() -> List<Specs> {
  [specs("pixel", 13), Specs { ..specs("galaxy", 15), screen: 6.8 }]
}

fn clashes_of(kind: Str, among: [Specs]) -> Text {
  found = find(json.decode<Kind>(kind), among)
  found.map(clash => "({clash.list().map(one => one.name).join(" ")})").join("")
}

expect clashes_of(`{"models":["pixel"],"max_version":"13"}`, fleet()) == ""
expect clashes_of(`{"models":["pixel"],"min_version":"16"}`, fleet()) == "(version)"

expect clashes_of(`{"system":"android","models":["pixel"],"min_version":"15"}`, fleet())
  == "(model version)"

expect clashes_of(`{"models":["pixel"],"min_version":"15","min_screen":6.5}`, fleet())
  == "(model version)(model screen)"

expect clashes_of(`{"system":"ios","max_version":"13","min_screen":6.5}`, fleet())
  == "(system)(version screen)"

expect clashes_of(`{"models":["pixel"]}`, []) == "()"

test "three conditions clash though every two of them can be met" {
  three = fleet() + [Specs { ..specs("pixel", 13), screen: 6.8 }, specs("pixel", 15)]
  expect clashes_of(`{"models":["pixel"],"min_version":"15","min_screen":6.5}`, three)
    == "(model version screen)"
}
