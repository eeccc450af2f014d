// Taking a phone out of service, and returning it.
import tasks
import server/scenarios { kill, start, wait }
import ../main { with_server }
import ./steps {
  add_phone, approve, bench, developer, empty_plan, job_of, manager, person, phone_of, plan_now,
  protect, status_of, submit, timeouts_of, two_pixels, unbench, upgrade_of,
}

with scenarios

test "a benched phone gives its job back, and waits until a manager returns it" {
  with_server(() => {
    ((a, _), id) = (two_pixels(), submit())
    expect a.ask() == id
    expect bench("a", by: developer()).status() == 403 and bench("a", "").status() == 400
    expect bench("nobody").status() == 404
    benched = bench("a")
    expect benched.status() == 200 and benched.text_at("name") == "a"
    expect benched.text_at("bench.by") == "mia" and benched.text_at("bench.reason") == "cracked"

    expect status_of(id) == "waiting" and timeouts_of(id) == 0
    expect job_of(id).json_at("phones") == `{"matching":2,"ready":1}`
    expect a.finish(id).status() == 409 and a.ask() == "wait"
    kill()
    start([])
    expect a.ask(battery: 77) == "wait" and phone_of("a").json_at("is_online") == "true"
    expect phone_of("a").int_at("reading.battery") == 77

    expect developer().delete("/phones/a/bench").status() == 403
    expect manager().delete("/phones/nobody/bench").status() == 404
    for _ in 0..2 { unbench("a") }
    expect not phone_of("a").contains("bench") and a.ask() == id
  })
}

test "benching a phone again keeps its time, and a reason has up to 200 characters" {
  with_server(() => {
    start(["MANAGER_TOKENS=mia:token-of-mia-for-tests,max:token-of-max-for-tests"])
    _ = add_phone("a")
    since = bench("a").text_at("bench.since")
    wait(1h)
    expect bench("a", "x".repeat(201)).status() == 400
    again = bench("a", "é".repeat(200), by: person("max"))
    expect again.text_at("bench.reason") == "é".repeat(200) and again.text_at("bench.by") == "max"
    expect again.text_at("bench.since") == since
  })
}

test "no upgrade relies on a benched phone, and its own waits for its return" {
  with_server(() => {
    (a, _) = two_pixels()
    protect("old", `{"max_version":"14"}`)
    expect approve("a").status() == 201 and bench("b").status() == 200
    expect upgrade_of("a").text_at("status") == "held" and a.ask() == "wait"

    unbench("b")
    expect bench("a").status() == 200
    expect a.ask() == "wait" and upgrade_of("a").text_at("status") == "approved"
    unbench("a")
    expect a.ask() == "upgrade"
  })
}

test "a phone that's benched after it's told to upgrade may finish, but isn't told again" {
  with_server(() => {
    phone = add_phone("a")
    expect approve("a").status() == 201 and phone.ask() == "upgrade" and bench("a").status() == 200
    expect upgrade_of("a").text_at("status") == "issued"
    expect phone.ask() == "wait" and upgrade_of("a").text_at("status") == "approved"
    expect phone.at("15").ask() == "wait" and upgrade_of("a").status() == 404
  })
}

test "the lab doesn't lack a version that only a benched phone has" {
  with_server(() => {
    (a, _) = two_pixels()
    expect a.at("15").report().status() == 200 and bench("a").status() == 200
    for _ in 0..3 {
      shown = job_of(submit(`{"min_version":"15"}`))
      expect not shown.contains("clashes") and shown.json_at("phones") == `{"matching":1,"ready":0}`
    }

    expect plan_now().body == empty_plan
  })
}

test "a new job isn't left to commoner phones that are benched" {
  with_server(() => {
    (_, moto) = (two_pixels(), add_phone("moto", "moto"))
    expect bench("a").status() == 200 and bench("b").status() == 200
    id = submit()
    expect moto.ask() == id
  })
}

test "a phone that claims just as it's benched is left with no job" {
  with_server(() => {
    (phone, id) = (add_phone("a"), submit())
    statuses = simulate(only: [], () => tasks.map_index(2, i => {
      if i == 0 { return bench("a").status() }
      phone.client.post("/phone/claim", phone.report_json()).status()
    }))

    expect statuses == [200, 200] and status_of(id) == "waiting"
  })
}
