// Urgent jobs, and the limit on them.
import tasks
import server/scenarios { TestClient, kill, move_clock, start, wait }
import ../main { with_server }
import ./steps {
  add_new_phones, add_old_phone, add_phone, add_resting_phone, approve, bench, cancel, developer,
  empty_plan, is_refusal, job_of, manager, person, plan_now, send_job, status_of, submit,
  two_pixels, up_to_9,
}

with scenarios

// Whether each job that's listed at this path shows that it's urgent.
fn urgency_in(path: Str) -> List<Text> {
  listed = developer().get(path)
  List.filled_by(listed.int_at("jobs.size"), i => listed.json_at("jobs.{i}.urgent"))
}

fn submit_batch(model: Str, count: Size) -> List<Text> {
  List.filled_by(count, _ => submit("\{\"models\":[\"{model}\"]}"))
}

fn is_out_of_urgent_jobs(client: TestClient = developer()) -> Bool {
  is_refusal(send_job(urgent: true, by: client), 409, "too_many_urgent")
}

test "every job shows whether it's urgent, and an urgent one keeps its place in the list" {
  with_server(() => {
    ordinary = List.filled_by(3, _ => submit())
    added = send_job(urgent: true, by: person("dot"))
    id = added.text_at("id")
    expect added.json_at("urgent") == "true" and job_of(id).json_at("urgent") == "true"
    expect developer().post("/jobs", `{"test":"t","urgent":"yes"}`).status() == 400
    expect urgency_in("/jobs") == ["false", "false", "false", "true"]
    expect developer().get("/jobs").text_at("jobs.3.id") == id

    cancel(id, by: person("dot"))
    wait(1s)
    cancel(ordinary[0])
    expect urgency_in("/history") == ["false", "true"]
  })
}

test "an urgent job goes ahead of another person's batch" {
  with_server(() => {
    (a, b) = two_pixels()
    batch = List.filled_by(3, _ => submit())
    id = submit(urgent: true, by: person("dot"))
    expect a.ask() == id and b.ask() == batch[0]
  })
}

test "urgent jobs go first after a restart, oldest first" {
  with_server(() => {
    (a, _) = two_pixels()
    (ordinary, older, newer) = (submit(), submit(urgent: true), submit(urgent: true))
    kill()
    start([])
    for id in [older, newer, ordinary] {
      wait(1s)
      a.run(id)
    }

    expect urgency_in("/history") == ["false", "true", "true"]  // It lists the latest first.
  })
}

test "an urgent job interrupts no running job" {
  with_server(() => {
    ((a, _), first, _) = (two_pixels(), submit(), submit())
    order = a.client.post("/phone/claim", a.report_json())
    expect order.text_at("job") == first
    id = submit(urgent: true)
    wait(1m)
    expect a.client.post("/phone/claim", a.report_json()).body == order.body
    expect a.finish(first).status() == 204 and a.ask() == id
  })
}

test "an urgent job isn't left to commoner phones" {
  with_server(() => {
    (_, moto, _) = (two_pixels(), add_phone("moto", "moto"), submit())
    expect moto.ask() == "wait"
    id = submit(urgent: true)
    expect moto.ask() == id
  })
}

test "an urgent job that no phone could run holds nothing up, and is one job in proposals" {
  with_server(() => {
    ((a, _), ordinary) = (two_pixels(), submit())
    id = submit(`{"min_version":"15"}`, urgent: true)
    expect job_of(id).json_at("clashes") == `[["version"]]`
    expect plan_now().body == empty_plan
    expect a.ask() == ordinary

    for _ in 0..2 { _ = submit(`{"min_version":"15"}`) }
    expect plan_now().int_at("proposals.0.gained_jobs.size") == 3
  })
}

type Setback = benched | timed_out | failed

test "an urgent job still goes first when it's back in the queue" {
  with_server(() => {
    ((a, b), _) = (two_pixels(), submit())
    id = submit(time_limit_minutes: 1, rerun_failure: true, urgent: true)
    expect a.ask() == id
    match each(Setback.all) {
      :benched => expect bench("a").status() == 200
      :timed_out => wait(65s)
      :failed => expect a.finish(id, passed: false).status() == 204
    }

    expect status_of(id) == "waiting" and job_of(id).json_at("urgent") == "true"
    expect b.ask() == id
  })
}

test "an upgrade, and the rest before it, come ahead of an urgent job" {
  with_server(() => {
    (a, b) = two_pixels()
    expect approve("a").status() == 201
    id = submit(urgent: true)
    expect a.ask(battery: 45) == "wait" and a.ask() == "upgrade" and b.ask() == id
  })
}

test "a resting phone takes an urgent job only once it has waited 30 minutes, and then first" {
  with_server(() => {
    (phone, _, id) = (add_resting_phone("a"), submit(), submit(urgent: true))
    move_clock(29m)
    expect phone.ask(battery: 45) == "wait"
    move_clock(1m)
    expect phone.ask(battery: 45) == id
  })
}

test "a rare phone is saved from a new urgent job that others could run" {
  with_server(() => {
    (old_phone, others) = (add_old_phone(), add_new_phones())
    (cool, id) = (submit(up_to_9, max_temperature: 30), submit(urgent: true))
    expect old_phone.ask(temperature: "36") == "wait" and old_phone.ask() == cool
    expect others[0].ask() == id
  })
}

test "after five minutes, an urgent job goes to a phone that's needed or has a batch of its own" {
  set_time_limit(120s)
  with_server(() => {
    (pixel, moto) = (add_phone("pixel", "pixel"), add_phone("moto", "moto"))
    expect moto.report(battery: 70).status() == 200
    batch = submit_batch("pixel", 300)
    _ = submit(`{"models":["moto"]}`, min_battery: 80)
    id = submit(urgent: true)

    move_clock(4m)
    expect moto.ask(battery: 70) == "wait" and pixel.ask() == batch[0]
    move_clock(1m)
    expect pixel.finish(batch[0]).status() == 204
    if each(true, false) { expect pixel.ask() == id } else { expect moto.ask(battery: 70) == id }
  })
}

test "an urgent job that's five minutes old goes ahead of a new one that has only this phone" {
  set_time_limit(120s)
  with_server(() => {
    (_, moto) = (add_phone("pixel", "pixel"), add_phone("moto", "moto"))
    (_, batch) = (submit_batch("pixel", 150), submit_batch("moto", 150))
    older = submit(urgent: true)
    move_clock(5m)
    newer = submit(`{"models":["moto"]}`, urgent: true)
    for id in [older, newer, batch[0]] { moto.run(id) }
  })
}

test "a person may have five open urgent jobs, waiting or running" {
  with_server(() => {
    (a, _) = two_pixels()
    ids = List.filled_by(5, _ => submit(urgent: true))
    expect a.ask() == ids[0]
    expect is_out_of_urgent_jobs() and developer().get("/jobs").int_at("jobs.size") == 5
    expect send_job().status() == 201
    expect send_job(urgent: true, by: person("dot")).status() == 201

    expect a.finish(ids[0]).status() == 204
    expect send_job(urgent: true).status() == 201 and is_out_of_urgent_jobs()
    cancel(ids[1])
    expect send_job(urgent: true).status() == 201
    kill()
    start([])
    expect is_out_of_urgent_jobs()
  })
}

test "the limit on urgent jobs holds for a manager too, and a repeat still gets its first reply" {
  with_server(() => {
    repeating = manager().with_header("idempotency-key", "k")
    for _ in 0..4 { _ = submit(urgent: true, by: manager()) }
    fifth = submit(urgent: true, by: repeating)
    expect is_out_of_urgent_jobs(manager()) and submit(urgent: true, by: repeating) == fifth
    expect developer().get("/jobs").int_at("jobs.size") == 5
  })
}

test "someone who is at both limits is told of the one on canceled jobs" {
  with_server(() => {
    start(["MAX_CANCELED_JOBS=1"])
    for _ in 0..5 { _ = submit(urgent: true) }
    expect is_out_of_urgent_jobs()
    cancel(submit())
    expect is_refusal(send_job(urgent: true), 409, "too_many_canceled")
  })
}

test "of urgent jobs that are sent at the same time, just one becomes the fifth" {
  with_server(() => {
    for _ in 0..4 { _ = submit(urgent: true) }
    statuses = simulate(only: [], () => tasks.map_index(3, _ => send_job(urgent: true).status()))
    expect statuses.sorted() == [201, 409, 409]
    expect developer().get("/jobs").int_at("jobs.size") == 5
  })
}
