// These tests run the real server on a simulated network, disk and clock. The ones here are about
// faults, access and generated requests, and scenes/ has the rest, by subject.
import tasks
import server/access_test { Customer }
import server/request_search
import server/scenarios { start }
import ./scenes/steps {
  add_phone, approve, bench, developer, manager, plan_now, protect, send_job, status_of, submit,
  upgrade_of,
}

with scenarios

pub fn with_server(scene: fn()) {
  settings = [
    "MANAGER_TOKENS=mia:token-of-mia-for-tests",
    "DEVELOPER_TOKENS=dev:token-of-dev-for-tests,dot:token-of-dot-for-tests",
  ]
  scenarios.run(main, settings: settings, scene)
}

// Everyone works in one lab, so this only gives the last two tests rows and callers to start from.
fn set_up_lab(name: Str) -> Customer {
  (runner, upgraded) = (add_phone("{name}-a", name), add_phone("{name}-b", name))
  for_model = "\"models\":[\"{name}\"]"
  protect(name, "\{{for_model},\"max_version\":\"14\"}")
  for passed in [true, false] {
    done = submit("\{{for_model}}")
    expect runner.ask() == done and runner.finish(done, passed).status() == 204
  }

  for _ in 0..3 { _ = submit("\{{for_model},\"min_version\":\"16\"}") }
  expect manager().get("/phones/{name}-b/what-if?version=16").status() == 200
  expect approve("{name}-b").status() == 201 and upgraded.ask() == "upgrade"
  expect upgraded.fail_to_install("15").status() == 204
  expect approve("{name}-b").status() == 201

  _ = add_phone("{name}-c", name)
  expect bench("{name}-c").status() == 200

  // A result only saves anything while its job is running, so one is left for the search to end.
  running = submit("\{{for_model}}", rerun_failure: true)
  expect runner.ask() == running
  Customer {
    people: [manager(), developer(), runner.client, upgraded.client],
    refused: [
      (developer(), "POST PUT DELETE /* except /jobs /jobs/:id/cancel"),
      (runner.client, "/* except /phone/* /healthz"),
    ],
  }
}

test "whatever fails, an acknowledged job is kept and a retry doesn't queue it twice" {
  with_server(() => {
    client = developer().with_header("idempotency-key", "k")
    first = simulate(() => send_job(by: client))
    if first.end is :status(201) { expect status_of(first.text_at("id")) == "waiting" }
    expect send_job(by: client).status() == 201
    expect developer().get("/jobs").int_at("jobs.size") == 1
  })
}

test "whatever fails, an upgrade never strands a job that arrives just as it's issued" {
  with_server(() => {
    phone = add_phone("a")
    expect approve("a").status() == 201
    replies = simulate(() => tasks.map_index(2, i => {
      if i == 0 {
        return phone.client.post("/phone/claim", phone.report_json())
      }

      send_job(`{"max_version":"14"}`)
    }))

    // If the phone got its order, that's on record, and the job was told that it came too late.
    if replies[0].end is :status(200) and replies[0].text_at("action") == "upgrade" {
      expect upgrade_of("a").text_at("status") == "issued"
      if replies[1].end is :status(201) { expect replies[1].json_at("clashes") == `[["version"]]` }
    }
  })
}

test "a token that's both a manager's and a developer's is taken as the manager's" {
  with_server(() => {
    start(["DEVELOPER_TOKENS=dev:token-of-mia-for-tests"])
    expect plan_now().status() == 200
    expect send_job(by: manager()).text_at("owner") == "mia"
  })
}

test "strangers are kept out, and developers and phones keep to their own routes" {
  set_time_limit(5m)
  access_test.run(with_server, set_up_lab, [:shared("/*")])
}

test "no sequence of requests breaks a rule" (seed: request_search.Seed) {
  request_search.run(with_server, seed, set_up_lab)
}
