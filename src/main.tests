// These tests run the real server on a simulated network, disk and clock.
import server/scenarios { Reply, TestClient, anonymous, as_user, kill, start }

with scenarios

fn with_server(scene: fn()) {
  settings = [
    "MANAGER_TOKENS=mia:token-of-mia-for-tests",
    "DEVELOPER_TOKENS=dev:token-of-dev-for-tests,dot:token-of-dot-for-tests",
  ]
  scenarios.run(main, settings: settings, scene)
}

fn person(name: Str) -> TestClient {
  as_user(name).with_header("authorization", "Bearer token-of-{name}-for-tests")
}

fn manager() -> TestClient { person("mia") }
fn developer() -> TestClient { person("dev") }

fn phone_json(name: Str, model: Str = "pixel-8", version: Str = "14") -> Text {
  """
    \{"name":"{name}","system":"android","model":"{model}","screen":6.2,"version":"{version}"}
    """
}

fn is_refusal(reply: Reply, status: Int, code: Str) -> Bool {
  reply.status() == status and reply.text_at("error") == code
}

// ## Phones

test "only a manager registers a phone, and its name stays taken after a crash" {
  with_server(() => {
    expect anonymous().post("/phones", phone_json("a")).status() == 401
    expect developer().post("/phones", phone_json("a")).status() == 403
    added = manager().post("/phones", phone_json("a", version: "14.1.0"))
    expect added.status() == 201 and added.text_at("version") == "14.1"

    kill()
    start([])
    expect is_refusal(manager().post("/phones", phone_json("a")), 409, "name_taken")
  })
}

test "a phone with a bad name, version or screen is refused" {
  with_server(() => {
    expect manager().post("/phones", phone_json("a", model: "Pixel 8")).text_at("field") == "model"
    expect manager().post("/phones", phone_json("a", version: "new")).text_at("field") == "version"
    expect manager().post("/phones", phone_json("a").replace("6.2", "0")).status() == 400
  })
}
