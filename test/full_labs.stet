// Fills the built server with four labs, three of them at its limits, and checks what it proposes.
//
// To time two builds, run this by hand with the other one's path in BASELINE, as README.md shows.
// Both are filled alike and asked by turns, since times drift. No time ever makes this fail.
import exec
import io
import json { Json }
import settings
import tasks
import web

const manager_token: Literal = "the-manager-token-for-this-script"
const dev_token: Literal = "the-first-developer-token-for-this-script"
const dan_token: Literal = "the-second-developer-token-for-this-script"

const timed_rounds = 30

data Registered is Json { key: Text }

data Assessment is Json {
  phone: Text,
  from: Text,
  to: Text,
  verdict: Text,
  gained_jobs: List<Text>,
}

data Plan is Json { proposals: List<Assessment>, blocked: List<Assessment>, stalled: List<Text>? }

// ## A running build

// With no `port`, the program takes this script's PORT.
type Server { program: exec.Command, url: Url, port: Literal? = none }

// Runs the server on an empty lab while `work` does.
fn Server.run<E>(self, work: fn() fails E) {
  var variables: List<exec.EnvVar> = [
    exec.EnvVar { name: "MANAGER_TOKENS", value: "mia:{manager_token}" },
    exec.EnvVar { name: "DEVELOPER_TOKENS", value: "dev:{dev_token},dan:{dan_token}" },
    exec.unset("DATA"),
  ]

  if @port is some(port) {
    variables.push(exec.EnvVar { name: "PORT", value: "{port}" })
  }

  io.with_temp_folder(folder => {
    options = exec.Start {
      output: :pipe,
      folder,
      overrides: exec.any_environment(),
      settings: variables,
    }

    :started(child) = exec.start(@program, options) else panic("the server didn't start")
    if Exec.stream(child, :output)?.next() is none { panic("the server didn't start") }

    work()
    if exec.stop(child, :term, 10s) is not :exited(0) { panic("the server didn't stop cleanly") }
  })
}

fn Server.client(self, token: Str = manager_token) -> web.Client {
  web.Client { site: web.site(@url), auth: web.bearer_from_secret(copy token, @url) }
}

// The phone offers every version from 15 to `newest_offer`.
fn Server.add_phone(self, number: Int, model: Int, version: Int, newest_offer: Int) {
  phone = json.object()
    .put("name", "p{number}")
    .put("system", "android")
    .put("model", "m{model}")
    .put("screen", 6.2)
    .put("version", "{version}")
  key = @client().post_json<Registered>("/phones", phone.finish()).key
  report = json.object()
    .put("version", "{version}")
    .put("battery", 90)
    .put("temperature", 25)
    .put("offered_versions", List.filled_by(newest_offer - 14, i => "{15 + i}"))
  _ = @client(key).post("/phone/report", :json(report.finish()))
}

fn Server.add_job(self, number: Int, models: [Text], version: Int) {
  needs = json.object()
    .put("models", models)
    .put("min_version", "{version}")
    .put("max_version", "{version}")
  job = json.object().put("test", "t").object("needs", needs)
  _ = @client(if number % 2 == 0 { dev_token } else { dan_token })
    .post("/jobs", :json(job.finish()))
}

fn Server.plan(self) -> Text {
  Plan { proposals, blocked, stalled } = @client().get_json<Plan>("/proposals")
  if stalled is not none { panic("a phone has stalled") }
  "proposed: {summary(proposals)}; blocked: {summary(blocked)}"
}

fn summary(assessments: [Assessment]) -> Text {
  assessments
    .map(one => "{one.phone} {one.from}>{one.to} {one.verdict} +{one.gained_jobs.size}")
    .join(", ")
}

// ## The labs

type Lab = many_models | many_protected_kinds | small | all_but_one_approved

fn Lab.fill(self, server: Server) {
  match self {
    :many_models => add_models(server, phones: 200, jobs: 5000, models: 40, newest_offer: 17)
    :many_protected_kinds => {
      add_models(server, phones: 200, jobs: 5000, models: 40, newest_offer: 34)
      for n in 0..200 {
        kind = json.object().put("models", ["m{n % 40}"]).put("max_version", "14")
        request = web.Request { method: "PUT", body: :json(kind.finish()) }
        _ = server.client().request("/protected-kinds/k{n}", request)
      }
    }
    :small => add_models(server, phones: 40, jobs: 500, models: 10, newest_offer: 17)
    :all_but_one_approved => {
      for n in 0..200 {
        server.add_phone(n, model: n % 10, version: 14, newest_offer: 34)
      }

      ten_at_a_time(5000, n => server.add_job(n, models: [], version: 14 + n % 2))
      for n in 0..199 {
        _ = server.client().post("/phones/p{n}/upgrade", :json(`{"version":"34"}`))
      }
    }
  }
}

fn add_models(server: Server, phones: Int, jobs: Int, models: Int, newest_offer: Int) {
  for n in 0..phones { server.add_phone(n, n % models, 10 + n % 5, newest_offer) }
  ten_at_a_time(jobs, n => server.add_job(n, ["m{n % models}"], 10 + n / models % 12))
}

// Jobs that arrive together share a write to the disk. Their exact order changes no plan here.
fn ten_at_a_time<E>(count: Int, add: concurrent fn(Int) fails E) {
  _ = tasks.map_index(10, first => for n in first..count by 10 { add(n) })
}

fn Lab.expected_plan(self) -> Text {
  match self {
    :many_models | :many_protected_kinds => {
      five = [104, 109, 114, 119, 124].map(n => "p{n} 14>15 worthwhile +10")
      "proposed: {five.join(", ")}; blocked: "
    }
    :small => {
      moves = [(14, 15), (19, 15), (24, 16), (29, 16), (34, 17)]
      five = moves.map(((n, to)) => "p{n} 14>{to} worthwhile +4")
      "proposed: {five.join(", ")}; blocked: "
    }
    :all_but_one_approved => "proposed: ; blocked: p199 14>15 blocked +2500"
  }
}

// ## Checking and timing

fn Lab.fill_and_check(self, server: Server) {
  @fill(server)
  shown = server.plan()
  if shown != @expected_plan() { panic("the plan for {@name} is wrong: {shown}") }
}

fn time_proposals(server: Server) -> Duration {
  client = server.client()
  began = Clock.monotonic()
  _ = client.request("/proposals", web.Request {})
  Clock.monotonic() - began
}

fn compare(lab: Lab, baseline: Server, server: Server) {
  var before = time_proposals(baseline), after = time_proposals(server)
  for _ in 1..timed_rounds {
    before = min(before, time_proposals(baseline))
    after = min(after, time_proposals(server))
  }

  Console.print("{lab.name}: at best {before} for BASELINE, and {after} for PROGRAM")
}

fn main() {
  server = Server {
    program: settings.program("PROGRAM") else panic("PROGRAM isn't set"),
    url: settings.url("URL") else panic("URL isn't set"),
  }

  for lab in Lab.all {
    server.run(() => {
      lab.fill_and_check(server)
      program = settings.program("BASELINE") else return
      baseline = Server { program, url: "http://127.0.0.1:8081", port: "8081" }
      baseline.run(() => {
        lab.fill_and_check(baseline)
        compare(lab, baseline, server)
      })
    })
  }
}
