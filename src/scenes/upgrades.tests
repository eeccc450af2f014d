// Protected kinds, and approving, holding and issuing upgrades.
import tasks
import server/scenarios { move_clock }
import ../main { with_server }
import ./steps {
  Handset, add_phone, add_resting_phone, approve, cancel, developer, is_refusal, job_of, manager,
  only_15, phone_of, protect, status_of, strands, submit, upgrade_of,
}

with scenarios

test "a manager protects a kind, which is listed with its phones" {
  with_server(() => {
    _ = (add_phone("a"), add_phone("b", version: "15"))
    expect developer().put("/protected-kinds/old", `{}`).status() == 403
    protect("old", `{"max_version":"14"}`)
    expect developer().get("/protected-kinds").json_at("kinds.0.phones") == `["a"]`

    expect developer().delete("/protected-kinds/old").status() == 403
    expect manager().delete("/protected-kinds/old").status() == 204
    expect manager().delete("/protected-kinds/old").status() == 404
  })
}

test "a kind that's protected too late lists its phone until that has the new version" {
  with_server(() => {
    phone = add_phone("a").offer(`["15"]`)
    expect approve("a").status() == 201 and phone.ask() == "upgrade"
    late = manager().put("/protected-kinds/old", `{"max_version":"14"}`)
    expect late.status() == 200 and late.json_at("phones") == `["a"]`
    expect upgrade_of("a").text_at("status") == "issued"

    expect phone.at("15").report().status() == 200
    expect developer().get("/protected-kinds").json_at("kinds.0.phones") == "[]"
  })
}

test "an approval is refused, with the reasons, until the upgrade is safe" {
  with_server(() => {
    _ = add_phone("a")
    id = submit(`{"max_version":"14"}`)
    protect("old", `{"max_version":"14"}`)
    refused = approve("a")
    expect is_refusal(refused, 409, "upgrade_blocked") and upgrade_of("a").status() == 404
    expect refused.text_at("obstacles.stranded_jobs.0") == id
    expect refused.json_at("obstacles.protected_kinds") == `["old"]`

    _ = add_phone("b")
    expect approve("a", each("13", "14", "17")).json_at("obstacles.is_not_offered") == "true"
    expect developer().post("/phones/a/upgrade", `{"version":"15"}`).status() == 403
    expect approve("a").text_at("status") == "approved"
    expect is_refusal(approve("a", "16"), 409, "upgrade_pending")
    expect is_refusal(approve("b"), 409, "upgrade_blocked")

    expect manager().delete("/phones/a/upgrade").status() == 204
    expect approve("b").status() == 201
  })
}

test "a running job blocks an upgrade too, since it may have to be run again" {
  with_server(() => {
    (phone, id) = (add_phone("a"), submit(`{"max_version":"14"}`))
    expect phone.ask() == id and approve("a").status() == 409
    _ = phone.finish(id)
    expect approve("a").status() == 201
  })
}

test "of two approvals at the same time for a kind's last two phones, one is refused" {
  with_server(() => {
    _ = (add_phone("p0"), add_phone("p1"))
    protect("old", `{"max_version":"14"}`)
    statuses = simulate(only: [], () => tasks.map_index(2, i => approve("p{i}").status()))
    expect statuses.sorted() == [201, 409]
  })
}

test "an approved upgrade is issued once the phone is free, charged and cool" {
  with_server(() => {
    (phone, first, second) = (add_phone("a"), submit(), submit())
    expect phone.ask() == first and approve("a").status() == 201
    expect phone.ask() == first and phone.finish(first).status() == 204
    expect phone.ask(49, "40") == "wait" and phone.ask(50, "40.1") == "wait"
    order = phone.client.post("/phone/claim", phone.report_json(50, "40"))
    expect order.body == `{"action":"upgrade","version":"15"}`

    expect phone.report().status() == 200 and upgrade_of("a").text_at("status") == "issued"
    expect is_refusal(manager().delete("/phones/a/upgrade"), 409, "upgrade_issued")
    expect phone.at("15").ask() == second and upgrade_of("a").status() == 404
  })
}

test "a job's only working phone takes it first, however many resting phones fit it" {
  with_server(() => {
    for i in 0..3 {
      _ = (add_phone("moto-{i}", "moto"), add_resting_phone("resting-{i}"))
    }

    working = add_phone("working", "pixel")
    for _ in 0..100 { _ = submit() }
    for_pixel = submit(`{"models":["pixel"]}`)
    expect working.ask() == for_pixel
  })
}

test "a new job isn't left to phones that rest for an upgrade" {
  with_server(() => {
    idle = add_phone("idle", "moto")
    resting = ["a", "b"].map(name => add_resting_phone(name))
    id = submit()
    expect resting.all(phone => phone.ask(battery: 30) == "wait") and idle.ask() == id
  })
}

test "a resting phone takes a job that has waited 30 minutes, unless it's fit to upgrade" {
  with_server(() => {
    phone = add_resting_phone("a")
    id = submit()
    move_clock(29m)
    expect phone.ask(battery: 45) == "wait"
    move_clock(1m)
    if each(true, false) {
      expect phone.ask(battery: 50) == "upgrade"
    } else {
      expect phone.ask(battery: 45) == id and upgrade_of("a").text_at("status") == "approved"
      expect phone.finish(id).status() == 204 and phone.ask(battery: 50) == "upgrade"
    }
  })
}

test "a resting phone goes on resting while a phone with no upgrade, busy or free, meets the job" {
  with_server(() => {
    (phone, other) = (add_resting_phone("a"), add_phone("b"))
    if each(false, true) {
      long = submit(time_limit_minutes: 60)
      expect other.ask() == long
    }

    id = submit()
    move_clock(30m)
    expect other.report().status() == 200 and phone.ask(battery: 45) == "wait"
    expect other.report(battery: 10).status() == 200 and phone.ask(battery: 45) == id
  })
}

test "a job that comes after the approval holds the upgrade until it has run" {
  with_server(() => {
    phone = add_phone("a")
    expect approve("a").status() == 201
    id = submit(`{"max_version":"14"}`)
    expect upgrade_of("a").text_at("status") == "held"
    expect upgrade_of("a").text_at("obstacles.stranded_jobs.0") == id
    expect phone.ask() == id and phone.finish(id).status() == 204
    expect phone.ask() == "upgrade"
  })
}

test "a job that its phone is too warm for holds the upgrade until its third timeout" {
  with_server(() => {
    phone = add_phone("a")
    expect approve("a").status() == 201
    id = submit(`{"max_version":"14"}`, max_temperature: 30)
    for order in ["wait", "wait", "upgrade"] {
      expect phone.ask() == id and phone.ask(temperature: "35") == order
    }

    expect status_of(id) == "timed_out"
  })
}

type Loss = retired | silent | updated_itself

test "an upgrade is held if the phone that it relied on is lost after the approval" {
  with_server(() => {
    (phone, spare) = (add_phone("a"), add_phone("b"))
    protect("old", `{"max_version":"14"}`)
    expect approve("a").status() == 201
    match each(Loss.all) {
      :retired => _ = manager().delete("/phones/b")
      :silent => move_clock(15m)
      :updated_itself => _ = spare.at("15").report()
    }

    expect phone.ask() == "wait"
    expect upgrade_of("a").json_at("obstacles.protected_kinds") == `["old"]`
  })
}

test "a job's version isn't skipped on the strength of an approval that can't be carried out" {
  with_server(() => {
    (phone, other) = (add_phone("a"), add_phone("b"))
    id = submit(`{"min_version":"15","max_version":"15"}`)
    expect approve("b").status() == 201 and approve("a", "16").status() == 201
    _ = other.offer(`["16"]`)
    expect phone.ask() == "wait" and upgrade_of("a").text_at("obstacles.stranded_jobs.0") == id

    _ = other.offer(`["15","16"]`)
    expect phone.ask() == "upgrade"
  })
}

test "an order that the phone missed is sent again only if it's still safe" {
  with_server(() => {
    phone = add_phone("a")
    expect approve("a").status() == 201
    expect phone.ask() == "upgrade" and phone.ask() == "upgrade"
    id = submit(`{"max_version":"14"}`)
    expect job_of(id).json_at("clashes") == `[["version"]]`
    expect phone.ask() == id and upgrade_of("a").text_at("status") == "held"
  })
}

test "a failed upgrade isn't tried again without a new approval" {
  with_server(() => {
    phone = add_phone("a")
    expect approve("a").status() == 201 and phone.ask() == "upgrade"
    expect phone.fail_to_install("16").status() == 409
    for _ in 0..2 { expect phone.fail_to_install("15").status() == 204 }

    expect phone.ask() == "wait" and phone_of("a").text_at("failed_upgrade") == "15"
    expect approve("a").status() == 201 and phone.ask() == "upgrade"
  })
}

test "a failure that's reported twice doesn't drop an approval that came in between" {
  with_server(() => {
    phone = add_phone("a")
    expect approve("a").status() == 201 and phone.ask() == "upgrade"
    expect phone.fail_to_install("15").status() == 204 and approve("a").status() == 201
    expect phone.fail_to_install("15").status() == 204 and phone.ask() == "upgrade"

    // Now it has been told again, so this failure is a new one.
    expect phone.fail_to_install("15").status() == 204 and upgrade_of("a").status() == 404
  })
}

test "an upgrade stays held for a job's version when the phone stops offering that version" {
  with_server(() => {
    phone = add_phone("a")
    expect approve("a", "16").status() == 201
    id = submit(only_15)
    without_15 = Handset { ..phone, offers: `["16"]` }
    expect without_15.ask() == "wait" and upgrade_of("a").text_at("status") == "held"
    expect upgrade_of("a").json_at("obstacles.stranded_jobs") == "[\"{id}\"]"
    cancel(id)
    expect without_15.ask() == "upgrade"
  })
}

test "a version that the phone doesn't offer is only skipped once another phone could get it" {
  with_server(() => {
    _ = add_phone("a", "pixel").offer(`["16"]`)
    id = submit(only_15)
    _ = submit(`{"models":["moto"],"min_version":"15","max_version":"15"}`)
    _ = submit(`{"max_version":"13"}`)
    expect strands(approve("a", "16"), id)
    _ = add_phone("b", "pixel").offer(`["15"]`)
    expect approve("a", "16").status() == 201
  })
}

test "a job's version isn't skipped on the strength of a phone that's protected from it" {
  with_server(() => {
    (pixel, _) = (add_phone("a", "pixel"), add_phone("b", "moto"))
    old_moto = `{"models":["moto"],"max_version":"14"}`
    protect("old-moto", old_moto)
    id = submit(only_15)
    expect strands(approve("a", "16"), id)
    expect manager().get("/phones/a/what-if?version=16").text_at("verdict") == "blocked"

    expect manager().delete("/protected-kinds/old-moto").status() == 204
    expect approve("a", "16").status() == 201
    protect("old-moto", old_moto)
    expect upgrade_of("a").text_at("status") == "held" and pixel.ask() == "wait"
  })
}

test "a job's version isn't skipped on the strength of a phone that has failed to install it" {
  with_server(() => {
    (_, moto) = (add_phone("a", "pixel"), add_phone("b", "moto"))
    expect approve("b").status() == 201 and moto.ask() == "upgrade"
    expect moto.fail_to_install("15").status() == 204
    id = submit(only_15)
    expect strands(approve("a", "16"), id)
    expect approve("b").status() == 201 and strands(approve("a", "16"), id)
    expect moto.ask() == "upgrade" and approve("a", "16").status() == 201
  })
}
