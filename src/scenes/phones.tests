// Registering phones, their reports and their keys.
import tasks
import server/scenarios { anonymous, kill, move_clock, start, wait }
import ../main { with_server }
import ./steps {
  Handset, add_phone, approve, developer, is_refusal, manager, phone_json, phone_of, with_key,
}

with scenarios

test "only a manager registers a phone, and its name stays taken after a crash" {
  with_server(() => {
    expect anonymous().post("/phones", phone_json("a")).status() == 401
    expect developer().post("/phones", phone_json("a")).status() == 403
    added = manager().post("/phones", phone_json("a", version: "14.1.0"))
    expect added.status() == 201 and added.text_at("version") == "14.1"

    kill()
    start([])
    expect is_refusal(manager().post("/phones", phone_json("a")), 409, "name_taken")
  })
}

test "a phone with a bad name, version or screen is refused" {
  with_server(() => {
    expect manager().post("/phones", phone_json("a", model: "Pixel 8")).text_at("field") == "model"
    expect manager().post("/phones", phone_json("a", version: "new")).text_at("field") == "version"
    expect manager().post("/phones", phone_json("a").replace("6.2", "0")).status() == 400
  })
}

test "a phone's report is shown, and it's offline after 15 silent minutes" {
  with_server(() => {
    expect add_phone("a").report(55, "31.5").status() == 200
    listed = developer().get("/phones")
    expect listed.int_at("phones.0.reading.battery") == 55
    expect listed.json_at("phones.0.reading.temperature") == "31.5"
    expect listed.json_at("phones.0.offered_versions") == `["15","16"]`
    move_clock(14m)
    expect phone_of("a").json_at("is_online") == "true"
    move_clock(1m)
    expect phone_of("a").json_at("is_online") == "false"
  })
}

test "a phone may report a newer version, but not an older one" {
  with_server(() => {
    phone = add_phone("a")
    expect phone.at("15").report().status() == 200
    expect is_refusal(phone.at("14.9").report(), 409, "cannot_go_back")
    expect phone_of("a").text_at("version") == "15"
    expect phone_of("a").json_at("offered_versions") == `["16"]`
  })
}

test "a key works only for a phone's own routes, until it's replaced or the phone is retired" {
  with_server(() => {
    phone = add_phone("a")
    expect phone.client.get("/phones").status() == 401
    expect manager().post("/phone/report", phone.report_json()).status() == 401

    renewed = Handset { ..phone, client: with_key("a", manager().post("/phones/a/key", "")) }
    expect phone.report().status() == 401 and renewed.report().status() == 200

    expect developer().delete("/phones/a").status() == 403
    expect manager().delete("/phones/a").status() == 204
    expect manager().get("/phones/a").status() == 404
    _ = add_phone("a")
    expect renewed.report().status() == 401
  })
}

test "a phone's key is shown once, and is neither saved nor logged" {
  with_server(() => {
    since = scenarios.checkpoint()
    repeating = manager().with_header("idempotency-key", "k")
    added = repeating.post("/phones", phone_json("shelf-1"))
    key = added.text_at("key")
    phone = Handset { client: with_key("shelf-1", added), version: "14" }
    [stored] = scenarios.stored_rows("keys") else panic("there's one phone")
    hash = stored.value.trim_chars("\"")
    expect hash.size == 64

    later = [
      repeating.post("/phones", phone_json("shelf-1")),
      manager().post("/phones", phone_json("shelf-1")),
      manager().get("/phones"),
      manager().get("/phones/shelf-1"),
      phone.report(),
      phone.at("13").report(),
      phone.client.get("/phones"),
      approve("shelf-1"),  // This logs the name, which shows that the log is being searched.
    ]
    expect later.all(reply => not reply.contains(key) and not reply.contains(hash))

    wait(5s)
    expect since.was_logged("shelf-1") and since.places_reached(key) == []
    expect scenarios.count_writes_containing(hash) > 0
    expect scenarios.count_writes_containing(key) == 0
  })
}

test "a report that's under way when its key is replaced is refused" {
  with_server(() => {
    phone = add_phone("a")
    slow = Handset { ..phone, client: phone.client.with_slow_body(2s) }
    statuses = tasks.map_index(2, i => {
      if i == 0 { return slow.at("15").report().status() }
      wait(1s)
      manager().post("/phones/a/key", "").status()
    })

    expect statuses == [401, 201] and phone_of("a").text_at("version") == "14"
  })
}
