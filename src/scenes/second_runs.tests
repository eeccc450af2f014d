// Running a failed job again on another phone.
import tasks
import server/scenarios { move_clock, wait }
import ../main { with_server }
import ./steps {
  add_phone, approve, bench, cancel, developer, job_of, manager, status_of, strands, strikes_of,
  submit, timeouts_of, two_pixels, upgrade_of,
}

with scenarios

test "a job that asks for a second run gets it on another phone, and that one ends it" {
  with_server(() => {
    ((a, b), id) = (two_pixels(), submit(rerun_failure: true))
    a.run(id, passed: false, summary: "disk full")
    open = job_of(id)
    expect open.text_at("status") == "waiting" and open.json_at("rerun_failure") == "true"
    expect open.json_at("phones") == `{"matching":1,"ready":1}`
    expect ["phone", "version", "summary"].map(field => open.text_at("first_failure.{field}"))
      == ["a", "14", "disk full"]
    expect open.text_at("first_failure.at").starts_with("2027-")

    expect a.finish(id, passed: false, summary: "disk full").status() == 204
    expect a.finish(id).status() == 409 and a.ask() == "wait" and job_of(id).body == open.body

    passed = each(true, false)
    b.run(id, passed)
    ended = job_of(id)
    expect ended.text_at("status") == if passed { "passed" } else { "failed" }
    expect ended.text_at("run.phone") == "b"
    expect strikes_of("a") == (if passed { 1 } else { 0 }) and strikes_of("b") == 0
    expect ended.json_at("first_failure") == open.json_at("first_failure")
    expect developer().get("/history").json_at("jobs.0") == ended.body

    expect a.finish(id, passed: false).status() == 204 and a.finish(id).status() == 409
    expect b.finish(id, passed).status() == 204 and job_of(id).body == ended.body
  })
}

test "a job has no second run unless it asks, and never a third" {
  with_server(() => {
    ((a, b), _) = (two_pixels(), add_phone("c", "pixel"))
    (plain, twice) = (submit(), submit(rerun_failure: true))
    a.run(plain, passed: false)
    expect status_of(plain) == "failed" and job_of(plain).json_at("rerun_failure") == "false"
    for phone in [a, b] { phone.run(twice, passed: false) }
    expect status_of(twice) == "failed"
  })
}

type Other = benched | silent | told | unfit | flat | approved

test "a failed job stays open only if another phone of its kind is there to wait for" {
  with_server(() => {
    ((a, b), other) = (two_pixels(), each(Other.all))
    match other {
      :benched => _ = bench("b")
      :silent => move_clock(15m)
      :told => expect approve("b").status() == 201 and b.ask() == "upgrade"
      :unfit => _ = b.at("16").report()
      :flat => _ = b.report(battery: 5)
      :approved => expect approve("b").status() == 201
    }

    id = submit(`{"max_version":"15"}`, rerun_failure: true)
    a.run(id, passed: false)
    stays_open = other is :flat | :approved
    expect status_of(id) == if stays_open { "waiting" } else { "failed" }
    expect job_of(id).contains("first_failure") == stays_open
  })
}

test "a failed job keeps its place and its timeouts, and its failure can be repeated once it ends" {
  with_server(() => {
    (a, b) = two_pixels()
    id = submit(time_limit_minutes: 1, rerun_failure: true)
    later = submit(rerun_failure: true)
    expect a.ask() == id
    wait(65s)
    for failed in [id, later] { a.run(failed, passed: false) }
    expect timeouts_of(id) == 1
    for _ in 0..2 {
      expect b.ask() == id
      wait(65s)
    }

    cancel(later)
    expect [id, later].map(ended => status_of(ended)) == ["timed_out", "canceled"]
    for ended in [id, later] { expect a.finish(ended, passed: false).status() == 204 }
  })
}

test "no upgrade takes a second run's last phone, and its clashes are among the other phones" {
  with_server(() => {
    ((a, _), _) = (two_pixels(), add_phone("moto", "moto"))
    id = submit(`{"models":["pixel"],"max_version":"14"}`, rerun_failure: true)
    a.run(id, passed: false)
    expect strands(approve("b"), id)
    expect manager().get("/phones/a/what-if?version=15").json_at("obstacles.stranded_jobs") == "[]"

    expect manager().delete("/phones/b").status() == 204
    expect status_of(id) == "waiting" and job_of(id).json_at("clashes") == `[["model"]]`
    expect job_of(id).json_at("phones") == `{"matching":0,"ready":0}`
  })
}

test "an upgrade that relied on a phone is held once that phone fails the job" {
  with_server(() => {
    ((a, b), id) = (two_pixels(), submit(`{"max_version":"14"}`, rerun_failure: true))
    expect approve("b").status() == 201
    a.run(id, passed: false)
    expect upgrade_of("b").text_at("obstacles.stranded_jobs.0") == id
    b.run(id)
    expect b.ask() == "upgrade"
  })
}

test "a phone doesn't get a job that it failed, at a new version or when it's registered again" {
  with_server(() => {
    ((a, _), id) = (two_pixels(), submit(rerun_failure: true))
    a.run(id, passed: false)
    move_clock(1h)
    expect a.at("15").ask() == "wait" and manager().delete("/phones/a").status() == 204
    expect add_phone("a", "pixel").ask() == "wait"
  })
}

test "the only other phone for a second run is left to cool for it" {
  with_server(() => {
    ((a, b), id) = (two_pixels(), submit(max_temperature: 30, rerun_failure: true))
    a.run(id, passed: false)
    smoke = submit()
    expect b.ask(temperature: "36") == "wait" and a.ask() == smoke and b.ask() == id
  })
}

test "a failure that comes just as the other phone claims its upgrade never strands the job" {
  with_server(() => {
    ((a, b), id) = (two_pixels(), submit(`{"max_version":"14"}`, rerun_failure: true))
    expect a.ask() == id and approve("b").status() == 201
    replies = simulate(only: [], () => tasks.map_index(2, i => {
      if i == 0 { b.ask() } else { "{a.finish(id, passed: false).status()}" }
    }))

    expect replies == ["upgrade", "204"] or replies == [id, "204"]
    expect status_of(id) == if replies[0] == id { "running" } else { "failed" }
  })
}
