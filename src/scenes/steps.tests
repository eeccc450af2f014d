// The steps that the scenes share. One that only a single file needs is at the top of that file.
import json { Json }
import server/scenarios { Reply, TestClient, as_user, wait }

// ## People and replies

pub fn person(name: Str) -> TestClient {
  as_user(name).with_header("authorization", "Bearer token-of-{name}-for-tests")
}

pub fn manager() -> TestClient { person("mia") }

pub fn developer() -> TestClient { person("dev") }

pub fn is_refusal(reply: Reply, status: Int, code: Str) -> Bool {
  reply.status() == status and reply.text_at("error") == code
}

// ## Phones

pub fn phone_json(name: Str, model: Str = "pixel-8", version: Str = "14") -> Text {
  """
    \{"name":"{name}","system":"android","model":"{model}","screen":6.2,"version":"{version}"}
    """
}

pub fn with_key(name: Str, reply: Reply) -> TestClient {
  as_user(name).with_login(reply, token_at: "key")
}

// A phone's own client. It remembers the version to report, and the JSON list of those to offer.
pub data Handset { client: TestClient, version: Text, offers: Text = `["15","16"]` }

// Registers a phone, which then reports that it's charged and cool.
pub fn add_phone(name: Str, model: Str = "pixel-8", version: Str = "14") -> Handset {
  added = manager().post("/phones", phone_json(name, model, version))
  phone = Handset { client: with_key(name, added), version }
  expect phone.report().status() == 200
  phone
}

pub fn two_pixels() -> (Handset, Handset) { (add_phone("a", "pixel"), add_phone("b", "pixel")) }

pub fn add_old_phone() -> Handset { add_phone("old", "moto", "9") }

// No two are of the same model, so none leaves a new job to another for being commoner.
pub fn add_new_phones() -> List<Handset> {
  ["pixel", "galaxy", "xperia", "nord"].map(model => add_phone(model, model))
}

pub fn phone_of(name: Str) -> Reply { developer().get("/phones/{name}") }

pub fn strikes_of(name: Str) -> Int { phone_of(name).int_at("strikes") }

pub fn bench(name: Str, reason: Str = "cracked", by: TestClient = manager()) -> Reply {
  by.put("/phones/{name}/bench", "\{\"reason\":\"{reason}\"}")
}

pub fn unbench(name: Str) {
  expect manager().delete("/phones/{name}/bench").status() == 204
}

// ## A phone's own requests

pub fn Handset.at(self, version: Str) -> Handset { Handset { ..self, version } }

pub fn Handset.report_json(self, battery: Int = 90, temperature: Str = "25") -> Text {
  """
    \{"version":"{@version}","battery":{battery},"temperature":{temperature},
      "offered_versions":{@offers}}
    """
}

pub fn Handset.report(self, battery: Int = 90, temperature: Str = "25") -> Reply {
  @client.post("/phone/report", @report_json(battery, temperature))
}

// Reports that the phone could install just these versions, and returns one that goes on saying so.
pub fn Handset.offer(self, offers: Str) -> Handset {
  phone = Handset { ..self, offers }
  expect phone.report().status() == 200
  phone
}

// Claims work, and returns the job's id, or else the action.
pub fn Handset.ask(self, battery: Int = 90, temperature: Str = "25") -> Text {
  order = @client.post("/phone/claim", @report_json(battery, temperature))
  action = order.text_at("action")
  if action == "run_job" { order.text_at("job") } else { action }
}

pub fn Handset.finish(self, id: Str, passed: Bool = true, summary: Str = "3 tests") -> Reply {
  @client.post("/phone/jobs/{id}/result", "\{\"passed\":{passed},\"summary\":\"{summary}\"}")
}

// Claims work, which has to be this job, and gives its result.
pub fn Handset.run(self, id: Str, passed: Bool = true, summary: Str = "3 tests") {
  expect @ask() == id and @finish(id, passed, summary).status() == 204
}

// Has the phone fail this many new jobs that ask for a second run, and returns their ids.
pub fn Handset.fail_reruns(self, count: Size) -> List<Text> {
  ids = List.filled_by(count, _ => submit(rerun_failure: true))
  for id in ids { @run(id, passed: false) }
  ids
}

pub fn Handset.fail_to_install(self, version: Str) -> Reply {
  @client.post("/phone/upgrade-failure", "\{\"version\":\"{version}\"}")
}

// ## Jobs

pub const up_to_9 = `{"max_version":"9"}`

pub const only_15 = `{"min_version":"15","max_version":"15"}`

// A field that's none is left out, so the server's default applies.
data JobBody is Json {
  test: Text,
  needs: json.RawJson?,
  min_battery: Int?,
  max_temperature: Int?,
  time_limit_minutes: Int?,
  rerun_failure: Bool?,
  urgent: Bool?,
}

// Sends a job, which may be refused. `needs` is JSON.
pub fn send_job(
  needs: Str? = none,
  min_battery: Int? = none,
  max_temperature: Int? = none,
  time_limit_minutes: Int? = none,
  rerun_failure: Bool? = none,
  urgent: Bool? = none,
  by: TestClient = developer(),
  test: Str = "smoke",
) -> Reply {
  body = JobBody {
    test,
    needs: needs.map(text => json.try_decode<json.RawJson>(text) else panic("`needs` is JSON")),
    min_battery,
    max_temperature,
    time_limit_minutes,
    rerun_failure,
    urgent,
  }

  by.post("/jobs", json.encode(body))
}

// Sends a job that has to be accepted, and returns its id. No two are submitted at the same moment.
pub fn submit(
  needs: Str? = none,
  min_battery: Int? = none,
  max_temperature: Int? = none,
  time_limit_minutes: Int? = none,
  rerun_failure: Bool? = none,
  urgent: Bool? = none,
  by: TestClient = developer(),
) -> Text {
  wait(1ms)
  added =
    send_job(needs, min_battery, max_temperature, time_limit_minutes, rerun_failure, urgent, by)
  expect added.status() == 201
  added.text_at("id")
}

pub fn cancel(id: Str, by: TestClient = developer()) {
  expect by.post("/jobs/{id}/cancel", "").status() == 200
}

pub fn is_cut_off(client: TestClient) -> Bool {
  is_refusal(send_job(by: client), 409, "too_many_canceled")
}

pub fn job_of(id: Str) -> Reply { developer().get("/jobs/{id}") }

pub fn status_of(id: Str) -> Text { job_of(id).text_at("status") }

pub fn timeouts_of(id: Str) -> Int { job_of(id).int_at("timeouts") }

// ## Upgrades

pub fn protect(name: Str, kind: Str) {
  expect manager().put("/protected-kinds/{name}", kind).status() == 200
}

pub fn approve(name: Str, version: Str = "15") -> Reply {
  manager().post("/phones/{name}/upgrade", "\{\"version\":\"{version}\"}")
}

// Registers a phone that's approved for 15, and too low to install it.
pub fn add_resting_phone(name: Str, model: Str = "pixel") -> Handset {
  phone = add_phone(name, model)
  expect phone.report(battery: 30).status() == 200 and approve(name).status() == 201
  phone
}

pub fn upgrade_of(name: Str) -> Reply { developer().get("/phones/{name}/upgrade") }

pub fn strands(reply: Reply, id: Str) -> Bool {
  is_refusal(reply, 409, "upgrade_blocked")
    and reply.json_at("obstacles.stranded_jobs") == "[\"{id}\"]"
    and reply.json_at("obstacles.protected_kinds") == "[]"
}

pub fn plan_now() -> Reply { manager().get("/proposals") }

pub const empty_plan = `{"proposals":[],"blocked":[]}`
