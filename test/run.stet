// Fills the built server to its limits, kills it, stalls all of its phones but one, and takes one
// pile of jobs from a proposal to a run. Then the urgent jobs go first, and one phone fails jobs
// until it's benched. Behavior, races and faults are tested in src/scenes/ and src/main.tests.
import exec
import json { Json }
import settings
import tasks
import web

const manager_token: Literal = "the-manager-token-for-this-script"
const developer_token: Literal = "the-developer-token-for-this-script"

data Registered is Json { key: Text }
data Job is Json { id: Text, status: Text, urgent: Bool }
data Proposal is Json { phone: Text, to: Text, gained_jobs: List<Text> }
data Plan is Json { proposals: List<Proposal>, stalled: List<Text> = [] }
data Order is Json { action: Text, job: Text? }
data Bench is Json { reason: Text }
data Phone is Json { strikes: Int, bench: Bench? }

// Starts the server, and waits until it says that it's ready.
fn start() -> exec.Child {
  program = settings.program("PROGRAM") else panic("PROGRAM isn't set")
  options = exec.Start {
    output: :pipe,
    error: :inherit,
    overrides: exec.any_environment(),
    settings: [
      exec.EnvVar { name: "MANAGER_TOKENS", value: "mia:{manager_token}" },
      exec.EnvVar { name: "DEVELOPER_TOKENS", value: "dev:{developer_token}" },
    ],
  }

  :started(server) = exec.start(program, options) else panic("the server didn't start")
  if Exec.stream(server, :output)?.next() is none { panic("the server didn't start") }
  server
}

fn client(token: Str) -> web.Client {
  url = settings.url("URL") else panic("URL isn't set")
  web.Client { site: web.site(url), auth: web.bearer_from_secret(copy token, url) }
}

fn claim_work(key: Str, version: Int) -> Order {
  report = json.object()
    .put("version", "{version}")
    .put("battery", 90)
    .put("temperature", 25)
    .put("offered_versions", List.filled_by(20, i => "{15 + i}"))
  client(key).post_json<Order>("/phone/claim", report.finish())
}

fn add_phone(number: Int) -> Text {
  phone = json.object()
    .put("name", "{number}")
    .put("system", "android")
    .put("model", "model-{number % 10}")
    .put("screen", 6)
    .put("version", "14")
  key = client(manager_token).post_json<Registered>("/phones", phone.finish()).key
  if claim_work(key, 14).action != "wait" { panic("there's no work yet") }
  key
}

// Half of the jobs need version 14, and the other half version 15. Each person's last five are
// urgent.
fn add_job(number: Int) {
  version = "{14 + number % 2}"
  needs = json.object()
    .put("models", List.filled_by(10, i => "model-{i}"))
    .put("min_version", version)
    .put("max_version", version)
  job = json.object()
    .put("test", "t".repeat(1000))
    .put("rerun_failure", true)
    .put("urgent", number % 2500 >= 2495)
    .object("needs", needs)
  token = if number < 2500 { developer_token } else { manager_token }
  _ = client(token).post_json<Job>("/jobs", job.finish())
}

fn run_a_job(key: Str, passed: Bool) -> Text {
  id = claim_work(key, 14).job else panic("a phone got no job")
  result = json.object().put("passed", passed).put("summary", "s".repeat(2000))
  _ = client(key).post("/phone/jobs/{id}/result", :json(result.finish()))
  id
}

// Four of the urgent jobs need version 14.
fn run_urgent_jobs(key: Str) {
  for turn in 0..5 {
    ran = client(manager_token).get_json<Job>("/jobs/{run_a_job(key, passed: true)}")
    if ran.urgent != (turn < 4) { panic("the urgent jobs didn't go first") }
  }
}

fn bench_by_strikes(broken: Int, keys: [Text]) {
  for _ in 0..5 { _ = run_a_job(keys[broken], passed: false) }
  for i in 1..=5 { _ = run_a_job(keys[(broken + i) % keys.size], passed: true) }

  manager = client(manager_token)
  shown = manager.get_json<Phone>("/phones/{broken}")
  if shown.strikes != 5 or shown.bench is none { panic("five strikes didn't bench the phone") }
  if claim_work(keys[broken], 14).action != "wait" { panic("a benched phone was given work") }
}

// Every other phone's upgrade relies on the last, and keeps it from the jobs that need version 15.
fn stall_all_but_one() {
  manager = client(manager_token)
  for i in 0..199 {
    _ = manager.post("/phones/{i}/upgrade", :json(`{"version":"34"}`))
  }

  if not manager.get_json<Plan>("/proposals").stalled.is_empty() { panic("a safe upgrade stalled") }

  _ = manager.request("/phones/199/bench", web.Request {
    method: "PUT",
    body: :json(`{"reason":"r"}`),
  })

  if manager.get_json<Plan>("/proposals").stalled.size != 199 { panic("a pile was hidden") }

  undo = web.Request { method: "DELETE" }
  _ = manager.request("/phones/199/bench", undo)
  for i in 0..199 { _ = manager.request("/phones/{i}/upgrade", undo) }
}

fn main() {
  var server = start()
  keys = List.filled_by(200, number => add_phone(number))
  _ = tasks.map_index(10, batch => for i in 0..500 { add_job(batch * 500 + i) })

  _ = exec.stop(server, :kill, 0s)
  server = start()
  stall_all_but_one()

  manager = client(manager_token)
  [proposal] = manager.get_json<Plan>("/proposals").proposals else panic("one upgrade is enough")
  if proposal.to != "15" or proposal.gained_jobs.size != 2500 { panic("jobs were lost") }

  _ = manager.post("/phones/{proposal.phone}/upgrade", :json(`{"version":"15"}`))
  upgraded = proposal.phone.to_int() else panic("phones are named by number")
  key = keys[upgraded]
  if claim_work(key, 14).action != "upgrade" { panic("the upgrade wasn't issued") }

  id = claim_work(key, 15).job else panic("the upgraded phone got no job")
  if not proposal.gained_jobs.has(id) { panic("the upgraded phone got a job for its old version") }
  _ = client(key).post("/phone/jobs/{id}/result", :json(`{"passed":true}`))
  if manager.get_json<Job>("/jobs/{id}").status != "passed" { panic("the result is lost") }

  run_urgent_jobs(keys[(upgraded + 1) % keys.size])
  bench_by_strikes((upgraded + 1) % keys.size, keys)

  if exec.stop(server, :term, 10s) is not :exited(0) { panic("the server didn't stop cleanly") }
}
