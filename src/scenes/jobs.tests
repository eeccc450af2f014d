// Submitting, listing and canceling jobs, and their clashes.
import tasks
import server/scenarios { Reply, day, kill, move_clock, start, wait }
import ../main { with_server }
import ./steps {
  add_phone, approve, cancel, developer, is_cut_off, is_refusal, job_of, manager, person, send_job,
  status_of, submit,
}

with scenarios

fn ids_in(page: Reply) -> List<Text> {
  List.filled_by(page.int_at("jobs.size"), i => page.text_at("jobs.{i}.id"))
}

test "jobs are listed in pages, oldest first" {
  with_server(() => {
    ids = [submit(), submit(`{"max_version":"14"}`), submit(`{}`)]
    first = developer().get("/jobs?limit=2")
    expect first.text_at("jobs.0.id") == ids[0] and first.text_at("jobs.1.id") == ids[1]
    expect first.text_at("jobs.1.needs.max_version") == "14"
    second = developer().get("/jobs?from={first.text_at("next")}")
    expect second.int_at("jobs.size") == 1 and second.text_at("jobs.0.id") == ids[2]
  })
}

test "the history is listed in pages, latest first, and an unknown `from` gives the first page" {
  with_server(() => {
    ids = [submit(), submit(), submit()]
    for id in ids {
      wait(1s)
      cancel(id)
    }

    first = developer().get("/history?limit=2")
    expect ids_in(first) == [ids[2], ids[1]]
    second = developer().get("/history?limit=2&from={first.text_at("next")}")
    expect ids_in(second) == [ids[0]] and not second.contains(`"next"`)
    expect ids_in(developer().get("/history?limit=2&from=zzz")) == [ids[2], ids[1]]
    for limit in [0, 201] {
      expect developer().get("/history?limit={limit}").status() == 400
    }
  })
}

test "a backward range or a misspelled condition is refused" {
  with_server(() => {
    versions = send_job(`{"min_version":"15","max_version":"14"}`)
    expect versions.status() == 400 and versions.contains("min_version above its max_version")
    screens = send_job(`{"min_screen":7,"max_screen":6}`)
    expect screens.status() == 400 and screens.contains("min_screen above its max_screen")
    expect send_job(`{"model":"pixel-8"}`).status() == 400
  })
}

test "a job's owner or a manager cancels it, and it's remembered for 30 days" {
  with_server(() => {
    (first, second) = (submit(), submit())
    expect is_refusal(person("dot").post("/jobs/{first}/cancel", ""), 403, "not_your_job")
    expect manager().post("/jobs/{second}/cancel", "").status() == 200
    wait(1s)
    expect developer().post("/jobs/{first}/cancel", "").status() == 200
    expect is_refusal(developer().post("/jobs/{first}/cancel", ""), 409, "job_ended")
    expect developer().get("/jobs").int_at("jobs.size") == 0
    expect developer().get("/history").text_at("jobs.0.id") == first

    move_clock(day * 29)
    wait(5s)
    expect status_of(first) == "canceled"
    move_clock(day)
    wait(5s)
    expect job_of(first).status() == 404
  })
}

test "someone with too many canceled jobs can't submit another until those are forgotten" {
  with_server(() => {
    start(["MAX_CANCELED_JOBS=2"])
    ids = List.filled_by(4, _ => submit())
    cancel(ids[0])
    expect send_job().status() == 201

    cancel(ids[1], by: manager())
    expect is_cut_off(developer())
    kill()
    start([])
    expect is_cut_off(developer()) and developer().get("/jobs").int_at("jobs.size") == 3
    expect send_job(by: person("dot")).status() == 201
    cancel(ids[2])

    move_clock(day * 29)
    wait(5s)
    expect is_cut_off(developer())
    move_clock(day)
    wait(5s)
    expect send_job().status() == 201
  })
}

test "the limit on canceled jobs holds for a manager too, and a repeat still gets its first reply" {
  with_server(() => {
    start(["MAX_CANCELED_JOBS=1"])
    repeating = manager().with_header("idempotency-key", "k")
    id = send_job(by: repeating).text_at("id")
    cancel(id, by: manager())
    expect is_cut_off(manager()) and send_job(by: repeating).text_at("id") == id
    expect developer().get("/jobs").int_at("jobs.size") == 0
  })
}

test "a job that's sent along with the last cancel allowed is either queued or refused whole" {
  with_server(() => {
    start(["MAX_CANCELED_JOBS=1"])
    id = submit()
    replies = simulate(only: [], () => tasks.map_index(3, i => {
      if i > 0 { return send_job() }
      developer().post("/jobs/{id}/cancel", "")
    }))

    refused = replies.count(reply => is_refusal(reply, 409, "too_many_canceled"))
    queued = replies.count(reply => reply.status() == 201)
    expect replies[0].status() == 200 and queued + refused == 2
    expect developer().get("/jobs").int_at("jobs.size") == queued and is_cut_off(developer())
  })
}

test "the server doesn't start unless the limit on canceled jobs is a positive whole number" {
  with_server(() => {
    kill()
    since = scenarios.checkpoint()
    start(["MAX_CANCELED_JOBS={each("0", "-1", "2.5", "many", " ")}"])
    expect since.exit_codes() == [2] and since.was_logged("MAX_CANCELED_JOBS")
  })
}

test "a job that no phone could run is told which conditions clash, until one could" {
  with_server(() => {
    pixel = add_phone("a", "pixel-8", "14")
    _ = add_phone("b", "galaxy", "15")
    needs = `{"system":"android","models":["pixel-8"],"min_version":"15"}`
    job = send_job(needs)
    expect job.status() == 201 and job.json_at("clashes") == `[["model","version"]]`

    _ = pixel.at("15").report(battery: 5)
    shown = job_of(job.text_at("id"))
    expect not shown.contains("clashes") and shown.json_at("phones") == `{"matching":1,"ready":0}`
  })
}

test "an offline phone counts against a clash, and one counts as upgraded once it's told to" {
  with_server(() => {
    phone = add_phone("a")
    id = submit(`{"min_version":"15"}`)
    expect approve("a").status() == 201
    expect developer().get("/jobs").json_at("jobs.0.clashes") == `[["version"]]`

    expect phone.ask() == "upgrade"
    move_clock(each(0s, 1h))
    listed = developer().get("/jobs")
    expect listed.text_at("jobs.0.id") == id and not listed.contains("clashes")
    expect listed.json_at("jobs.0.phones") == `{"matching":1,"ready":0}`
  })
}
