// What-ifs, proposals and stalled phones.
import json
import server/scenarios { kill, move_clock, start }
import ../main { with_server }
import ./steps {
  Handset, add_phone, approve, bench, cancel, developer, empty_plan, is_refusal, manager, only_15,
  plan_now, protect, submit, unbench, upgrade_of,
}

with scenarios

// Phones a and b offer 15, three jobs wait for it, and a has just been approved.
fn approve_one_of_two() -> (Handset, Handset, List<Text>) {
  (a, b) = (add_phone("a").offer(`["15"]`), add_phone("b").offer(`["15"]`))
  ids = List.filled_by(3, _ => submit(`{"min_version":"15"}`))
  expect approve("a").status() == 201
  (a, b, ids)
}

// Phone a keeps claiming while it's too warm to install, and b keeps reporting.
fn stay_too_warm_for_119_minutes(a: Handset, b: Handset) {
  for _ in 0..17 {
    move_clock(7m)
    expect a.ask(temperature: "42") == "wait" and b.report().status() == 200
  }
}

fn expect_b_in_place_of_a(ids: [Text]) {
  shown = plan_now()
  expect shown.contains("stalled") and shown.json_at("stalled") == `["a"]`
  expect shown.int_at("proposals.size") == 1
  expect shown.text_at("proposals.0.phone") == "b" and shown.text_at("proposals.0.to") == "15"
  expect shown.json_at("proposals.0.gained_jobs") == json.encode(ids)
  expect manager().get("/phones/b/what-if?version=15").body == shown.json_at("proposals.0")
  expect shown.text_at("proposals.0.verdict") == "worthwhile"
}

const only_a_stalled = `{"proposals":[],"blocked":[],"stalled":["a"]}`

test "a manager is shown what an upgrade would gain and lose" {
  with_server(() => {
    phone = add_phone("a")
    (ran, canceled) = (submit(`{"max_version":"14"}`), submit(`{"max_version":"14"}`))
    expect phone.ask() == ran and phone.finish(ran, passed: false).status() == 204
    cancel(canceled)
    waiting = submit(`{"min_version":"15"}`)

    shown = manager().get("/phones/a/what-if?version=15")
    expect shown.text_at("verdict") == "too_little_demand"
      and shown.text_at("gained_jobs.0") == waiting
    expect shown.json_at("losses")
      == `{"recent_jobs":1,"is_last_of_version":true,"is_last_of_model":true}`
  })
}

test "an upgrade is assessed the same after it's approved, and after it's issued" {
  with_server(() => {
    phone = add_phone("a")
    for _ in 0..3 { _ = submit(`{"min_version":"15"}`) }
    _ = submit()
    path = "/phones/a/what-if?version={each("15", "16")}"
    before = manager().get(path)
    expect before.text_at("verdict") == "worthwhile" and before.int_at("gained_jobs.size") == 3

    expect approve("a").status() == 201 and manager().get(path).body == before.body
    expect phone.ask() == "upgrade" and manager().get(path).body == before.body
    expect upgrade_of("a").text_at("status") == "issued"
  })
}

test "demand for a missing version leads to a proposal, an upgrade and a run" {
  with_server(() => {
    _ = add_phone("galaxy", model: "galaxy")
    (pixel, _) = (add_phone("pixel-a"), add_phone("pixel-b"))
    (first, _) = (submit(`{"min_version":"15"}`), submit(`{"min_version":"15"}`))
    expect plan_now().body == empty_plan

    _ = submit(`{"min_version":"15"}`)
    expect developer().get("/proposals").status() == 403
    shown = plan_now()
    expect shown.int_at("proposals.size") == 1 and shown.int_at("proposals.0.gained_jobs.size") == 3
    expect shown.text_at("proposals.0.phone") == "pixel-a"
      and shown.text_at("proposals.0.to") == "15"

    expect approve("pixel-a").status() == 201
    expect plan_now().int_at("proposals.size") == 0
    expect pixel.ask() == "upgrade" and pixel.at("15").ask() == first
  })
}

type Stall = protected | no_longer_offered | silent

test "an approval that's going nowhere doesn't hide the demand that it was meant for" {
  with_server(() => {
    (moto, pixel) = (add_phone("moto", "moto"), add_phone("pixel"))
    for _ in 0..3 { _ = submit(`{"min_version":"15"}`) }
    expect approve("moto").status() == 201
    match each(Stall.all) {
      :protected => protect("old-moto", `{"models":["moto"],"max_version":"14"}`)
      :no_longer_offered => _ = moto.offer(`["15.1"]`)
      :silent => move_clock(15m)
    }

    _ = pixel.report()
    shown = plan_now()
    expect shown.int_at("proposals.size") == 1 and shown.text_at("proposals.0.phone") == "pixel"
    expect shown.json_at("stalled") == `["moto"]`
    expect manager().get("/phones/pixel/what-if?version=15").text_at("verdict") == "worthwhile"
  })
}

test "a phone that dies while installing is stalled two hours after its approval, and may finish" {
  with_server(() => {
    (a, b, ids) = approve_one_of_two()
    expect a.ask() == "upgrade"
    move_clock(119m)
    expect b.report().status() == 200 and plan_now().body == empty_plan
    move_clock(1m)
    expect_b_in_place_of_a(ids)
    kill()
    start([])
    expect_b_in_place_of_a(ids)

    expect is_refusal(manager().delete("/phones/a/upgrade"), 409, "upgrade_issued")
    expect a.at("15").ask() == ids[0] and plan_now().body == empty_plan
  })
}

test "a phone that has been told to upgrade is stalled for as long as it's benched" {
  with_server(() => {
    (a, _, ids) = approve_one_of_two()
    expect a.ask() == "upgrade" and bench("a").status() == 200
    expect_b_in_place_of_a(ids)
    unbench("a")
    kill()
    start([])
    expect plan_now().body == empty_plan
  })
}

test "a phone that's too warm to install is stalled after two hours, until it has the version" {
  with_server(() => {
    (a, b, ids) = approve_one_of_two()
    stay_too_warm_for_119_minutes(a, b)
    expect plan_now().body == empty_plan
    move_clock(1m)
    expect_b_in_place_of_a(ids)
    expect upgrade_of("a").text_at("status") == "approved" and a.ask() == "upgrade"
    expect_b_in_place_of_a(ids)
    expect a.at("15").report().status() == 200 and plan_now().body == empty_plan
  })
}

test "an approval that's withdrawn and made again is waited for another two hours" {
  with_server(() => {
    (a, b, ids) = approve_one_of_two()
    for round in 0..2 {
      if round > 0 {
        expect manager().delete("/phones/a/upgrade").status() == 204
        expect approve("a").status() == 201 and plan_now().body == empty_plan
      }

      stay_too_warm_for_119_minutes(a, b)
      expect plan_now().body == empty_plan
      move_clock(1m)
      expect_b_in_place_of_a(ids)
    }
  })
}

test "a phone is stalled once three jobs that hold its upgrade want another version that it offers" {
  with_server(() => {
    _ = add_phone("a")
    expect approve("a", "16").status() == 201
    for _ in 0..2 { _ = submit(only_15) }
    expect plan_now().body == empty_plan
    _ = submit(only_15)
    expect plan_now().body == only_a_stalled

    expect manager().delete("/phones/a/upgrade").status() == 204
    shown = plan_now()
    expect shown.text_at("proposals.0.phone") == "a" and shown.text_at("proposals.0.to") == "15"
    expect not shown.contains("stalled")
  })
}

test "a phone is stalled if a pile wants the version that it offers in place of its approved one" {
  with_server(() => {
    phone = add_phone("a").offer(`["15"]`)
    expect approve("a").status() == 201
    _ = phone.offer(`["15.1"]`)
    for _ in 0..3 { _ = submit(`{"min_version":"15.1"}`) }
    expect plan_now().body == only_a_stalled
  })
}
