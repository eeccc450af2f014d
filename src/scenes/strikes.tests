// The strikes that a phone gets when its failures pass elsewhere.
import tasks
import server/scenarios { kill, move_clock, start }
import ../main { with_server }
import ./steps {
  add_phone, developer, job_of, manager, phone_of, protect, status_of, strikes_of, submit,
  two_pixels, unbench,
}

with scenarios

test "a phone is benched when five of its failures pass elsewhere, until a manager returns it" {
  with_server(() => {
    (a, b) = two_pixels()
    ids = a.fail_reruns(7)
    for id in ids[..4] { b.run(id) }
    expect strikes_of("a") == 4 and not phone_of("a").contains("bench")
    held = submit()
    expect a.ask() == held

    kill()
    start([])
    b.run(ids[4])
    shown = phone_of("a")
    expect shown.text_at("bench.reason") == "5 of its failures passed on other phones"
    expect not shown.json_at("bench").contains(`"by"`) and status_of(held) == "waiting"

    b.run(ids[5])
    expect strikes_of("a") == 5
    unbench("a")
    expect strikes_of("a") == 0
    b.run(ids[6])
    expect strikes_of("a") == 0
  })
}

test "strikes bench even the last phone of a protected kind, which still lists it" {
  with_server(() => {
    (a, b) = (add_phone("a", "pixel"), add_phone("b", "moto"))
    pixels = `{"models":["pixel"]}`
    protect("pixels", pixels)
    for _ in 0..5 {
      id = submit(rerun_failure: true)
      a.run(id, passed: false)
      b.run(id)
    }

    expect phone_of("a").contains("bench")
    expect developer().get("/protected-kinds").json_at("kinds.0.phones") == `["a"]`
    shown = job_of(submit(pixels))
    expect not shown.contains("clashes") and shown.json_at("phones") == `{"matching":1,"ready":0}`
  })
}

test "a pass clears a phone's strikes, and its earlier failures earn no more" {
  with_server(() => {
    (a, b) = two_pixels()
    ids = a.fail_reruns(5)
    for id in ids[..2] { b.run(id) }
    expect strikes_of("a") == 2
    a.run(submit())
    expect strikes_of("a") == 0
    for id in ids[2..] { b.run(id) }
    expect strikes_of("a") == 0
  })
}

test "repeating a result, or returning a phone that's in service, changes no strikes" {
  with_server(() => {
    ((a, b), passed) = (two_pixels(), submit())
    a.run(passed)
    ids = a.fail_reruns(2)
    b.run(ids[0])
    expect a.finish(passed).status() == 204 and b.finish(ids[0]).status() == 204
    unbench("a")
    expect strikes_of("a") == 1
    b.run(ids[1])
    expect strikes_of("a") == 2
  })
}

test "a phone that's registered again is struck only for its new failures, whatever the clock does" {
  with_server(() => {
    (a, b) = two_pixels()
    earlier = a.fail_reruns(2)
    expect manager().delete("/phones/a").status() == 204
    b.run(earlier[0])

    move_clock(-5m)  // The store would stand still through a step of a minute or less.
    later = add_phone("a", "pixel").fail_reruns(1)
    b.run(later[0])
    b.run(earlier[1])
    expect strikes_of("a") == 1
  })
}

test "a build that fails everywhere benches no phone" {
  with_server(() => {
    (a, b) = two_pixels()
    for id in a.fail_reruns(6) { b.run(id, passed: false) }
    expect strikes_of("a") == 0 and not developer().get("/phones").contains("bench")
  })
}

test "second runs that pass at the same time give five strikes and no more" {
  with_server(() => {
    a = add_phone("a")
    others = List.filled_by(3, i => add_phone("p{i}"))
    ids = a.fail_reruns(6)
    for id in ids[..3] { others[0].run(id) }
    held = others.map(phone => phone.ask())
    statuses = simulate(only: [], () => tasks.map_index(3, i => others[i].finish(held[i]).status()))
    expect statuses == [204, 204, 204] and strikes_of("a") == 5 and phone_of("a").contains("bench")
  })
}
