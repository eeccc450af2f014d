// These tests run the real server on a simulated network, disk and clock.
import tasks
import server/access_test { Customer }
import server/request_search
import server/scenarios { TestClient, kill, move_clock, start, wait }
import ./scenes/steps {
  add_new_phones, add_old_phone, add_phone, add_resting_phone, approve, bench, cancel, developer,
  empty_plan, is_refusal, job_of, manager, person, phone_of, plan_now, protect, send_job, status_of,
  strands, strikes_of, submit, timeouts_of, two_pixels, unbench, up_to_9, upgrade_of,
}

with scenarios

pub fn with_server(scene: fn()) {
  settings = [
    "MANAGER_TOKENS=mia:token-of-mia-for-tests",
    "DEVELOPER_TOKENS=dev:token-of-dev-for-tests,dot:token-of-dot-for-tests",
  ]
  scenarios.run(main, settings: settings, scene)
}

// ## The bench

test "a benched phone gives its job back, and waits until a manager returns it" {
  with_server(() => {
    ((a, _), id) = (two_pixels(), submit())
    expect a.ask() == id
    expect bench("a", by: developer()).status() == 403 and bench("a", "").status() == 400
    expect bench("nobody").status() == 404
    benched = bench("a")
    expect benched.status() == 200 and benched.text_at("name") == "a"
    expect benched.text_at("bench.by") == "mia" and benched.text_at("bench.reason") == "cracked"

    expect status_of(id) == "waiting" and timeouts_of(id) == 0
    expect job_of(id).json_at("phones") == `{"matching":2,"ready":1}`
    expect a.finish(id).status() == 409 and a.ask() == "wait"
    kill()
    start([])
    expect a.ask(battery: 77) == "wait" and phone_of("a").json_at("is_online") == "true"
    expect phone_of("a").int_at("reading.battery") == 77

    expect developer().delete("/phones/a/bench").status() == 403
    expect manager().delete("/phones/nobody/bench").status() == 404
    for _ in 0..2 { unbench("a") }
    expect not phone_of("a").contains("bench") and a.ask() == id
  })
}

test "benching a phone again keeps its time, and a reason has up to 200 characters" {
  with_server(() => {
    start(["MANAGER_TOKENS=mia:token-of-mia-for-tests,max:token-of-max-for-tests"])
    _ = add_phone("a")
    since = bench("a").text_at("bench.since")
    wait(1h)
    expect bench("a", "x".repeat(201)).status() == 400
    again = bench("a", "é".repeat(200), by: person("max"))
    expect again.text_at("bench.reason") == "é".repeat(200) and again.text_at("bench.by") == "max"
    expect again.text_at("bench.since") == since
  })
}

test "no upgrade relies on a benched phone, and its own waits for its return" {
  with_server(() => {
    (a, _) = two_pixels()
    protect("old", `{"max_version":"14"}`)
    expect approve("a").status() == 201 and bench("b").status() == 200
    expect upgrade_of("a").text_at("status") == "held" and a.ask() == "wait"

    unbench("b")
    expect bench("a").status() == 200
    expect a.ask() == "wait" and upgrade_of("a").text_at("status") == "approved"
    unbench("a")
    expect a.ask() == "upgrade"
  })
}

test "a phone that's benched after it's told to upgrade may finish, but isn't told again" {
  with_server(() => {
    phone = add_phone("a")
    expect approve("a").status() == 201 and phone.ask() == "upgrade" and bench("a").status() == 200
    expect upgrade_of("a").text_at("status") == "issued"
    expect phone.ask() == "wait" and upgrade_of("a").text_at("status") == "approved"
    expect phone.at("15").ask() == "wait" and upgrade_of("a").status() == 404
  })
}

test "the lab doesn't lack a version that only a benched phone has" {
  with_server(() => {
    (a, _) = two_pixels()
    expect a.at("15").report().status() == 200 and bench("a").status() == 200
    for _ in 0..3 {
      shown = job_of(submit(`{"min_version":"15"}`))
      expect not shown.contains("clashes") and shown.json_at("phones") == `{"matching":1,"ready":0}`
    }

    expect plan_now().body == empty_plan
  })
}

test "a new job isn't left to commoner phones that are benched" {
  with_server(() => {
    (_, moto) = (two_pixels(), add_phone("moto", "moto"))
    expect bench("a").status() == 200 and bench("b").status() == 200
    id = submit()
    expect moto.ask() == id
  })
}

test "a phone that claims just as it's benched is left with no job" {
  with_server(() => {
    (phone, id) = (add_phone("a"), submit())
    statuses = simulate(only: [], () => tasks.map_index(2, i => {
      if i == 0 { return bench("a").status() }
      phone.client.post("/phone/claim", phone.report_json()).status()
    }))

    expect statuses == [200, 200] and status_of(id) == "waiting"
  })
}

// ## Second runs

type Other = benched | silent | told | unfit | flat | approved

test "a job that asks for a second run gets it on another phone, and that one ends it" {
  with_server(() => {
    ((a, b), id) = (two_pixels(), submit(rerun_failure: true))
    a.run(id, passed: false, summary: "disk full")
    open = job_of(id)
    expect open.text_at("status") == "waiting" and open.json_at("rerun_failure") == "true"
    expect open.json_at("phones") == `{"matching":1,"ready":1}`
    expect ["phone", "version", "summary"].map(field => open.text_at("first_failure.{field}"))
      == ["a", "14", "disk full"]
    expect open.text_at("first_failure.at").starts_with("2027-")

    expect a.finish(id, passed: false, summary: "disk full").status() == 204
    expect a.finish(id).status() == 409 and a.ask() == "wait" and job_of(id).body == open.body

    passed = each(true, false)
    b.run(id, passed)
    ended = job_of(id)
    expect ended.text_at("status") == if passed { "passed" } else { "failed" }
    expect ended.text_at("run.phone") == "b"
    expect strikes_of("a") == (if passed { 1 } else { 0 }) and strikes_of("b") == 0
    expect ended.json_at("first_failure") == open.json_at("first_failure")
    expect developer().get("/history").json_at("jobs.0") == ended.body

    expect a.finish(id, passed: false).status() == 204 and a.finish(id).status() == 409
    expect b.finish(id, passed).status() == 204 and job_of(id).body == ended.body
  })
}

test "a job has no second run unless it asks, and never a third" {
  with_server(() => {
    ((a, b), _) = (two_pixels(), add_phone("c", "pixel"))
    (plain, twice) = (submit(), submit(rerun_failure: true))
    a.run(plain, passed: false)
    expect status_of(plain) == "failed" and job_of(plain).json_at("rerun_failure") == "false"
    for phone in [a, b] { phone.run(twice, passed: false) }
    expect status_of(twice) == "failed"
  })
}

test "a failed job stays open only if another phone of its kind is there to wait for" {
  with_server(() => {
    ((a, b), other) = (two_pixels(), each(Other.all))
    match other {
      :benched => _ = bench("b")
      :silent => move_clock(15m)
      :told => expect approve("b").status() == 201 and b.ask() == "upgrade"
      :unfit => _ = b.at("16").report()
      :flat => _ = b.report(battery: 5)
      :approved => expect approve("b").status() == 201
    }

    id = submit(`{"max_version":"15"}`, rerun_failure: true)
    a.run(id, passed: false)
    stays_open = other is :flat | :approved
    expect status_of(id) == if stays_open { "waiting" } else { "failed" }
    expect job_of(id).contains("first_failure") == stays_open
  })
}

test "a failed job keeps its place and its timeouts, and its failure can be repeated once it ends" {
  with_server(() => {
    (a, b) = two_pixels()
    id = submit(time_limit_minutes: 1, rerun_failure: true)
    later = submit(rerun_failure: true)
    expect a.ask() == id
    wait(65s)
    for failed in [id, later] { a.run(failed, passed: false) }
    expect timeouts_of(id) == 1
    for _ in 0..2 {
      expect b.ask() == id
      wait(65s)
    }

    cancel(later)
    expect [id, later].map(ended => status_of(ended)) == ["timed_out", "canceled"]
    for ended in [id, later] { expect a.finish(ended, passed: false).status() == 204 }
  })
}

test "no upgrade takes a second run's last phone, and its clashes are among the other phones" {
  with_server(() => {
    ((a, _), _) = (two_pixels(), add_phone("moto", "moto"))
    id = submit(`{"models":["pixel"],"max_version":"14"}`, rerun_failure: true)
    a.run(id, passed: false)
    expect strands(approve("b"), id)
    expect manager().get("/phones/a/what-if?version=15").json_at("obstacles.stranded_jobs") == "[]"

    expect manager().delete("/phones/b").status() == 204
    expect status_of(id) == "waiting" and job_of(id).json_at("clashes") == `[["model"]]`
    expect job_of(id).json_at("phones") == `{"matching":0,"ready":0}`
  })
}

test "an upgrade that relied on a phone is held once that phone fails the job" {
  with_server(() => {
    ((a, b), id) = (two_pixels(), submit(`{"max_version":"14"}`, rerun_failure: true))
    expect approve("b").status() == 201
    a.run(id, passed: false)
    expect upgrade_of("b").text_at("obstacles.stranded_jobs.0") == id
    b.run(id)
    expect b.ask() == "upgrade"
  })
}

test "a phone doesn't get a job that it failed, at a new version or when it's registered again" {
  with_server(() => {
    ((a, _), id) = (two_pixels(), submit(rerun_failure: true))
    a.run(id, passed: false)
    move_clock(1h)
    expect a.at("15").ask() == "wait" and manager().delete("/phones/a").status() == 204
    expect add_phone("a", "pixel").ask() == "wait"
  })
}

test "the only other phone for a second run is left to cool for it" {
  with_server(() => {
    ((a, b), id) = (two_pixels(), submit(max_temperature: 30, rerun_failure: true))
    a.run(id, passed: false)
    smoke = submit()
    expect b.ask(temperature: "36") == "wait" and a.ask() == smoke and b.ask() == id
  })
}

test "a failure that comes just as the other phone claims its upgrade never strands the job" {
  with_server(() => {
    ((a, b), id) = (two_pixels(), submit(`{"max_version":"14"}`, rerun_failure: true))
    expect a.ask() == id and approve("b").status() == 201
    replies = simulate(only: [], () => tasks.map_index(2, i => {
      if i == 0 { b.ask() } else { "{a.finish(id, passed: false).status()}" }
    }))

    expect replies == ["upgrade", "204"] or replies == [id, "204"]
    expect status_of(id) == if replies[0] == id { "running" } else { "failed" }
  })
}

// ## Strikes

test "a phone is benched when five of its failures pass elsewhere, until a manager returns it" {
  with_server(() => {
    (a, b) = two_pixels()
    ids = a.fail_reruns(7)
    for id in ids[..4] { b.run(id) }
    expect strikes_of("a") == 4 and not phone_of("a").contains("bench")
    held = submit()
    expect a.ask() == held

    kill()
    start([])
    b.run(ids[4])
    shown = phone_of("a")
    expect shown.text_at("bench.reason") == "5 of its failures passed on other phones"
    expect not shown.json_at("bench").contains(`"by"`) and status_of(held) == "waiting"

    b.run(ids[5])
    expect strikes_of("a") == 5
    unbench("a")
    expect strikes_of("a") == 0
    b.run(ids[6])
    expect strikes_of("a") == 0
  })
}

test "strikes bench even the last phone of a protected kind, which still lists it" {
  with_server(() => {
    (a, b) = (add_phone("a", "pixel"), add_phone("b", "moto"))
    pixels = `{"models":["pixel"]}`
    protect("pixels", pixels)
    for _ in 0..5 {
      id = submit(rerun_failure: true)
      a.run(id, passed: false)
      b.run(id)
    }

    expect phone_of("a").contains("bench")
    expect developer().get("/protected-kinds").json_at("kinds.0.phones") == `["a"]`
    shown = job_of(submit(pixels))
    expect not shown.contains("clashes") and shown.json_at("phones") == `{"matching":1,"ready":0}`
  })
}

test "a pass clears a phone's strikes, and its earlier failures earn no more" {
  with_server(() => {
    (a, b) = two_pixels()
    ids = a.fail_reruns(5)
    for id in ids[..2] { b.run(id) }
    expect strikes_of("a") == 2
    a.run(submit())
    expect strikes_of("a") == 0
    for id in ids[2..] { b.run(id) }
    expect strikes_of("a") == 0
  })
}

test "repeating a result, or returning a phone that's in service, changes no strikes" {
  with_server(() => {
    ((a, b), passed) = (two_pixels(), submit())
    a.run(passed)
    ids = a.fail_reruns(2)
    b.run(ids[0])
    expect a.finish(passed).status() == 204 and b.finish(ids[0]).status() == 204
    unbench("a")
    expect strikes_of("a") == 1
    b.run(ids[1])
    expect strikes_of("a") == 2
  })
}

test "a phone that's registered again is struck only for its new failures, whatever the clock does" {
  with_server(() => {
    (a, b) = two_pixels()
    earlier = a.fail_reruns(2)
    expect manager().delete("/phones/a").status() == 204
    b.run(earlier[0])

    move_clock(-5m)  // The store would stand still through a step of a minute or less.
    later = add_phone("a", "pixel").fail_reruns(1)
    b.run(later[0])
    b.run(earlier[1])
    expect strikes_of("a") == 1
  })
}

test "a build that fails everywhere benches no phone" {
  with_server(() => {
    (a, b) = two_pixels()
    for id in a.fail_reruns(6) { b.run(id, passed: false) }
    expect strikes_of("a") == 0 and not developer().get("/phones").contains("bench")
  })
}

test "second runs that pass at the same time give five strikes and no more" {
  with_server(() => {
    a = add_phone("a")
    others = List.filled_by(3, i => add_phone("p{i}"))
    ids = a.fail_reruns(6)
    for id in ids[..3] { others[0].run(id) }
    held = others.map(phone => phone.ask())
    statuses = simulate(only: [], () => tasks.map_index(3, i => others[i].finish(held[i]).status()))
    expect statuses == [204, 204, 204] and strikes_of("a") == 5 and phone_of("a").contains("bench")
  })
}

// ## Urgent jobs

// Whether each job that's listed at this path shows that it's urgent.
fn urgency_in(path: Str) -> List<Text> {
  listed = developer().get(path)
  List.filled_by(listed.int_at("jobs.size"), i => listed.json_at("jobs.{i}.urgent"))
}

type Setback = benched | timed_out | failed

fn submit_batch(model: Str, count: Size) -> List<Text> {
  List.filled_by(count, _ => submit("\{\"models\":[\"{model}\"]}"))
}

fn is_out_of_urgent_jobs(client: TestClient = developer()) -> Bool {
  is_refusal(send_job(urgent: true, by: client), 409, "too_many_urgent")
}

test "every job shows whether it's urgent, and an urgent one keeps its place in the list" {
  with_server(() => {
    ordinary = List.filled_by(3, _ => submit())
    added = send_job(urgent: true, by: person("dot"))
    id = added.text_at("id")
    expect added.json_at("urgent") == "true" and job_of(id).json_at("urgent") == "true"
    expect developer().post("/jobs", `{"test":"t","urgent":"yes"}`).status() == 400
    expect urgency_in("/jobs") == ["false", "false", "false", "true"]
    expect developer().get("/jobs").text_at("jobs.3.id") == id

    cancel(id, by: person("dot"))
    wait(1s)
    cancel(ordinary[0])
    expect urgency_in("/history") == ["false", "true"]
  })
}

test "an urgent job goes ahead of another person's batch" {
  with_server(() => {
    (a, b) = two_pixels()
    batch = List.filled_by(3, _ => submit())
    id = submit(urgent: true, by: person("dot"))
    expect a.ask() == id and b.ask() == batch[0]
  })
}

test "urgent jobs go first after a restart, oldest first" {
  with_server(() => {
    (a, _) = two_pixels()
    (ordinary, older, newer) = (submit(), submit(urgent: true), submit(urgent: true))
    kill()
    start([])
    for id in [older, newer, ordinary] {
      wait(1s)
      a.run(id)
    }

    expect urgency_in("/history") == ["false", "true", "true"]  // It lists the latest first.
  })
}

test "an urgent job interrupts no running job" {
  with_server(() => {
    ((a, _), first, _) = (two_pixels(), submit(), submit())
    order = a.client.post("/phone/claim", a.report_json())
    expect order.text_at("job") == first
    id = submit(urgent: true)
    wait(1m)
    expect a.client.post("/phone/claim", a.report_json()).body == order.body
    expect a.finish(first).status() == 204 and a.ask() == id
  })
}

test "an urgent job isn't left to commoner phones" {
  with_server(() => {
    (_, moto, _) = (two_pixels(), add_phone("moto", "moto"), submit())
    expect moto.ask() == "wait"
    id = submit(urgent: true)
    expect moto.ask() == id
  })
}

test "an urgent job that no phone could run holds nothing up, and is one job in proposals" {
  with_server(() => {
    ((a, _), ordinary) = (two_pixels(), submit())
    id = submit(`{"min_version":"15"}`, urgent: true)
    expect job_of(id).json_at("clashes") == `[["version"]]`
    expect plan_now().body == empty_plan
    expect a.ask() == ordinary

    for _ in 0..2 { _ = submit(`{"min_version":"15"}`) }
    expect plan_now().int_at("proposals.0.gained_jobs.size") == 3
  })
}

test "an urgent job still goes first when it's back in the queue" {
  with_server(() => {
    ((a, b), _) = (two_pixels(), submit())
    id = submit(time_limit_minutes: 1, rerun_failure: true, urgent: true)
    expect a.ask() == id
    match each(Setback.all) {
      :benched => expect bench("a").status() == 200
      :timed_out => wait(65s)
      :failed => expect a.finish(id, passed: false).status() == 204
    }

    expect status_of(id) == "waiting" and job_of(id).json_at("urgent") == "true"
    expect b.ask() == id
  })
}

test "an upgrade, and the rest before it, come ahead of an urgent job" {
  with_server(() => {
    (a, b) = two_pixels()
    expect approve("a").status() == 201
    id = submit(urgent: true)
    expect a.ask(battery: 45) == "wait" and a.ask() == "upgrade" and b.ask() == id
  })
}

test "a resting phone takes an urgent job only once it has waited 30 minutes, and then first" {
  with_server(() => {
    (phone, _, id) = (add_resting_phone("a"), submit(), submit(urgent: true))
    move_clock(29m)
    expect phone.ask(battery: 45) == "wait"
    move_clock(1m)
    expect phone.ask(battery: 45) == id
  })
}

test "a rare phone is saved from a new urgent job that others could run" {
  with_server(() => {
    (old_phone, others) = (add_old_phone(), add_new_phones())
    (cool, id) = (submit(up_to_9, max_temperature: 30), submit(urgent: true))
    expect old_phone.ask(temperature: "36") == "wait" and old_phone.ask() == cool
    expect others[0].ask() == id
  })
}

test "after five minutes, an urgent job goes to a phone that's needed or has a batch of its own" {
  set_time_limit(120s)
  with_server(() => {
    (pixel, moto) = (add_phone("pixel", "pixel"), add_phone("moto", "moto"))
    expect moto.report(battery: 70).status() == 200
    batch = submit_batch("pixel", 300)
    _ = submit(`{"models":["moto"]}`, min_battery: 80)
    id = submit(urgent: true)

    move_clock(4m)
    expect moto.ask(battery: 70) == "wait" and pixel.ask() == batch[0]
    move_clock(1m)
    expect pixel.finish(batch[0]).status() == 204
    if each(true, false) { expect pixel.ask() == id } else { expect moto.ask(battery: 70) == id }
  })
}

test "an urgent job that's five minutes old goes ahead of a new one that has only this phone" {
  set_time_limit(120s)
  with_server(() => {
    (_, moto) = (add_phone("pixel", "pixel"), add_phone("moto", "moto"))
    (_, batch) = (submit_batch("pixel", 150), submit_batch("moto", 150))
    older = submit(urgent: true)
    move_clock(5m)
    newer = submit(`{"models":["moto"]}`, urgent: true)
    for id in [older, newer, batch[0]] { moto.run(id) }
  })
}

test "a person may have five open urgent jobs, waiting or running" {
  with_server(() => {
    (a, _) = two_pixels()
    ids = List.filled_by(5, _ => submit(urgent: true))
    expect a.ask() == ids[0]
    expect is_out_of_urgent_jobs() and developer().get("/jobs").int_at("jobs.size") == 5
    expect send_job().status() == 201
    expect send_job(urgent: true, by: person("dot")).status() == 201

    expect a.finish(ids[0]).status() == 204
    expect send_job(urgent: true).status() == 201 and is_out_of_urgent_jobs()
    cancel(ids[1])
    expect send_job(urgent: true).status() == 201
    kill()
    start([])
    expect is_out_of_urgent_jobs()
  })
}

test "the limit on urgent jobs holds for a manager too, and a repeat still gets its first reply" {
  with_server(() => {
    repeating = manager().with_header("idempotency-key", "k")
    for _ in 0..4 { _ = submit(urgent: true, by: manager()) }
    fifth = submit(urgent: true, by: repeating)
    expect is_out_of_urgent_jobs(manager()) and submit(urgent: true, by: repeating) == fifth
    expect developer().get("/jobs").int_at("jobs.size") == 5
  })
}

test "someone who is at both limits is told of the one on canceled jobs" {
  with_server(() => {
    start(["MAX_CANCELED_JOBS=1"])
    for _ in 0..5 { _ = submit(urgent: true) }
    expect is_out_of_urgent_jobs()
    cancel(submit())
    expect is_refusal(send_job(urgent: true), 409, "too_many_canceled")
  })
}

test "of urgent jobs that are sent at the same time, just one becomes the fifth" {
  with_server(() => {
    for _ in 0..4 { _ = submit(urgent: true) }
    statuses = simulate(only: [], () => tasks.map_index(3, _ => send_job(urgent: true).status()))
    expect statuses.sorted() == [201, 409, 409]
    expect developer().get("/jobs").int_at("jobs.size") == 5
  })
}

// ## Faults, access and generated requests

// Everyone works in one lab, so this only gives the two tests below rows and callers to start from.
fn set_up_lab(name: Str) -> Customer {
  (runner, upgraded) = (add_phone("{name}-a", name), add_phone("{name}-b", name))
  for_model = "\"models\":[\"{name}\"]"
  protect(name, "\{{for_model},\"max_version\":\"14\"}")
  for passed in [true, false] {
    done = submit("\{{for_model}}")
    expect runner.ask() == done and runner.finish(done, passed).status() == 204
  }

  for _ in 0..3 { _ = submit("\{{for_model},\"min_version\":\"16\"}") }
  expect manager().get("/phones/{name}-b/what-if?version=16").status() == 200
  expect approve("{name}-b").status() == 201 and upgraded.ask() == "upgrade"
  expect upgraded.fail_to_install("15").status() == 204
  expect approve("{name}-b").status() == 201

  _ = add_phone("{name}-c", name)
  expect bench("{name}-c").status() == 200

  // A result only saves anything while its job is running, so one is left for the search to end.
  running = submit("\{{for_model}}", rerun_failure: true)
  expect runner.ask() == running
  Customer {
    people: [manager(), developer(), runner.client, upgraded.client],
    refused: [
      (developer(), "POST PUT DELETE /* except /jobs /jobs/:id/cancel"),
      (runner.client, "/* except /phone/* /healthz"),
    ],
  }
}

test "whatever fails, an acknowledged job is kept and a retry doesn't queue it twice" {
  with_server(() => {
    client = developer().with_header("idempotency-key", "k")
    first = simulate(() => send_job(by: client))
    if first.end is :status(201) { expect status_of(first.text_at("id")) == "waiting" }
    expect send_job(by: client).status() == 201
    expect developer().get("/jobs").int_at("jobs.size") == 1
  })
}

test "whatever fails, an upgrade never strands a job that arrives just as it's issued" {
  with_server(() => {
    phone = add_phone("a")
    expect approve("a").status() == 201
    replies = simulate(() => tasks.map_index(2, i => {
      if i == 0 {
        return phone.client.post("/phone/claim", phone.report_json())
      }

      send_job(`{"max_version":"14"}`)
    }))

    // If the phone got its order, that's on record, and the job was told that it came too late.
    if replies[0].end is :status(200) and replies[0].text_at("action") == "upgrade" {
      expect upgrade_of("a").text_at("status") == "issued"
      if replies[1].end is :status(201) { expect replies[1].json_at("clashes") == `[["version"]]` }
    }
  })
}

test "a token that's both a manager's and a developer's is taken as the manager's" {
  with_server(() => {
    start(["DEVELOPER_TOKENS=dev:token-of-mia-for-tests"])
    expect plan_now().status() == 200
    expect send_job(by: manager()).text_at("owner") == "mia"
  })
}

test "strangers are kept out, and developers and phones keep to their own routes" {
  set_time_limit(5m)
  access_test.run(with_server, set_up_lab, [:shared("/*")])
}

test "no sequence of requests breaks a rule" (seed: request_search.Seed) {
  request_search.run(with_server, seed, set_up_lab)
}
