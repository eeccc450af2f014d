// With 128 MB of memory and the default limit, one developer submits and cancels jobs until they're
// cut off, and the lab goes on working for everyone else.
import exec
import json { Json }
import settings
import tasks
import web

const manager_token: Literal = "the-manager-token-for-this-script"
const developer_token: Literal = "the-developer-token-for-this-script"

data Registered is Json { key: Text }
data Job is Json { id: Text }
data Order is Json { job: Text }

fn program() -> exec.Command { settings.program("PROGRAM") else panic("PROGRAM isn't set") }

fn options(take setting: exec.EnvVar) -> exec.Start {
  exec.Start {
    output: :pipe,
    overrides: exec.any_environment(),
    settings: [
      exec.EnvVar { name: "MANAGER_TOKENS", value: "mia:{manager_token}" },
      exec.EnvVar { name: "DEVELOPER_TOKENS", value: "dev:{developer_token}" },
      setting,
    ],
  }
}

fn client(token: Str) -> web.Client {
  url = settings.url("URL") else panic("URL isn't set")
  web.Client { site: web.site(url), auth: web.bearer_from_secret(copy token, url) }
}

fn submit(token: Str) -> Text {
  client(token).post_json<Job>("/jobs", json.object().put("test", "t".repeat(1000)).finish()).id
}

fn submit_and_cancel() {
  _ = client(developer_token).post("/jobs/{submit(developer_token)}/cancel", :json(`{}`))
}

fn main() {
  // A scene can't try this, since it takes an empty value to mean that the variable is unset.
  empty = options(exec.EnvVar { name: "MAX_CANCELED_JOBS", value: "" })
  if exec.run(program(), empty, timeout: 30s).code() != 2 { panic("an empty limit was accepted") }

  small = options(exec.EnvVar { name: "STET_MEMORY", value: "128M" })
  :started(server) = exec.start(program(), small) else panic("the server didn't start")
  if Exec.stream(server, :output)?.next() is none { panic("the server didn't start") }

  _ = tasks.map_index(10, _ => for _ in 0..1000 { submit_and_cancel() })
  one_more = web.Request { method: "POST", body: :json(`{"test":"t"}`) }
  :response(refusal) = client(developer_token).send("/jobs", one_more) else panic("no reply came")
  if refusal.status != 409 { panic("a job wasn't refused after 10,000 cancels") }

  id = submit(manager_token)
  phone = `{"name":"a","system":"android","model":"pixel","screen":6.2,"version":"14"}`
  key = client(manager_token).post_json<Registered>("/phones", phone).key
  report = `{"version":"14","battery":90,"temperature":25}`
  if client(key).post_json<Order>("/phone/claim", report).job != id { panic("the job is lost") }
  _ = client(key).post("/phone/jobs/{id}/result", :json(`{"passed":true}`))

  if exec.stop(server, :term, 10s) is not :exited(0) { panic("the server didn't stop cleanly") }
}
