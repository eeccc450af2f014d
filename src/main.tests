// These tests run the real server on a simulated network, disk and clock.
import server/scenarios { Reply, TestClient, anonymous, as_user, kill, move_clock, start }

with scenarios

fn with_server(scene: fn()) {
  settings = [
    "MANAGER_TOKENS=mia:token-of-mia-for-tests",
    "DEVELOPER_TOKENS=dev:token-of-dev-for-tests,dot:token-of-dot-for-tests",
  ]
  scenarios.run(main, settings: settings, scene)
}

fn person(name: Str) -> TestClient {
  as_user(name).with_header("authorization", "Bearer token-of-{name}-for-tests")
}

fn manager() -> TestClient { person("mia") }
fn developer() -> TestClient { person("dev") }

fn phone_json(name: Str, model: Str = "pixel-8", version: Str = "14") -> Text {
  """
    \{"name":"{name}","system":"android","model":"{model}","screen":6.2,"version":"{version}"}
    """
}

// A phone's own client. It remembers the version to report.
data Handset { client: TestClient, version: Text }

fn with_key(name: Str, reply: Reply) -> TestClient {
  as_user(name).with_login(reply, token_at: "key")
}

// Registers a phone, which then reports that it's charged and cool.
fn add_phone(name: Str, model: Str = "pixel-8", version: Str = "14") -> Handset {
  added = manager().post("/phones", phone_json(name, model, version))
  phone = Handset { client: with_key(name, added), version }
  expect phone.report().status() == 200
  phone
}

fn Handset.report_json(self, battery: Int = 90, temperature: Str = "25") -> Text {
  """
    \{"version":"{@version}","battery":{battery},"temperature":{temperature},
      "offered_versions":["15","16"]}
    """
}

fn Handset.report(self, battery: Int = 90, temperature: Str = "25") -> Reply {
  @client.post("/phone/report", @report_json(battery, temperature))
}

fn Handset.at(self, version: Str) -> Handset { Handset { client: @client, version } }

fn is_refusal(reply: Reply, status: Int, code: Str) -> Bool {
  reply.status() == status and reply.text_at("error") == code
}

// ## Phones

test "only a manager registers a phone, and its name stays taken after a crash" {
  with_server(() => {
    expect anonymous().post("/phones", phone_json("a")).status() == 401
    expect developer().post("/phones", phone_json("a")).status() == 403
    added = manager().post("/phones", phone_json("a", version: "14.1.0"))
    expect added.status() == 201 and added.text_at("version") == "14.1"

    kill()
    start([])
    expect is_refusal(manager().post("/phones", phone_json("a")), 409, "name_taken")
  })
}

test "a phone with a bad name, version or screen is refused" {
  with_server(() => {
    expect manager().post("/phones", phone_json("a", model: "Pixel 8")).text_at("field") == "model"
    expect manager().post("/phones", phone_json("a", version: "new")).text_at("field") == "version"
    expect manager().post("/phones", phone_json("a").replace("6.2", "0")).status() == 400
  })
}

test "a phone's report is shown, and it's offline after 15 silent minutes" {
  with_server(() => {
    expect add_phone("a").report(55, "31.5").status() == 200
    listed = developer().get("/phones")
    expect listed.int_at("phones.0.reading.battery") == 55
    expect listed.json_at("phones.0.reading.temperature") == "31.5"
    expect listed.json_at("phones.0.offered_versions") == `["15","16"]`
    move_clock(14m)
    expect developer().get("/phones/a").json_at("is_online") == "true"
    move_clock(1m)
    expect developer().get("/phones/a").json_at("is_online") == "false"
  })
}

test "a phone may report a newer version, but not an older one" {
  with_server(() => {
    phone = add_phone("a")
    expect phone.at("15").report().status() == 200
    expect is_refusal(phone.at("14.9").report(), 409, "cannot_go_back")
    expect developer().get("/phones/a").text_at("version") == "15"
    expect developer().get("/phones/a").json_at("offered_versions") == `["16"]`
  })
}

test "a key works only for a phone's own routes, until it's replaced or the phone is retired" {
  with_server(() => {
    phone = add_phone("a")
    expect phone.client.get("/phones").status() == 401
    expect manager().post("/phone/report", phone.report_json()).status() == 401

    renewed = Handset { ..phone, client: with_key("a", manager().post("/phones/a/key", "")) }
    expect phone.report().status() == 401 and renewed.report().status() == 200

    expect developer().delete("/phones/a").status() == 403
    expect manager().delete("/phones/a").status() == 204
    expect manager().get("/phones/a").status() == 404
    _ = add_phone("a")
    expect renewed.report().status() == 401
  })
}
