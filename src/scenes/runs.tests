// Claiming jobs, giving their results, and timeouts.
import json
import tasks
import server/scenarios { kill, power_loss, start, wait }
import ../main { with_server }
import ./steps {
  Handset, add_phone, bench, cancel, developer, is_cut_off, is_refusal, job_of, manager, phone_of,
  send_job, status_of, strikes_of, submit, timeouts_of,
}

with scenarios

test "a phone runs the jobs that it meets, oldest first, and their results are kept" {
  with_server(() => {
    phone = add_phone("a")
    (too_new, first, second) = (submit(`{"min_version":"15"}`), submit(), submit())
    expect phone.ask() == first and status_of(first) == "running"
    expect phone.finish(first).status() == 204
    expect phone.ask() == second
    expect phone.finish(second, passed: false).status() == 204
    expect phone.ask() == "wait"

    power_loss()
    start([])
    expect [too_new, first, second].map(id => status_of(id)) == ["waiting", "passed", "failed"]
    ended = job_of(first)
    expect ended.text_at("summary") == "3 tests" and ended.text_at("run.version") == "14"
  })
}

test "a job's test has up to 1,000 bytes, and a result's summary up to 2,000" {
  with_server(() => {
    phone = add_phone("a")
    for too_long in ["x".repeat(1001), "é".repeat(501)] {
      refused = send_job(test: too_long)
      expect refused.status() == 400 and refused.text_at("field") == "test"
    }

    added = send_job(test: "é".repeat(500))
    id = added.text_at("id")
    expect added.status() == 201 and phone.ask() == id

    wordy = phone.finish(id, summary: "x".repeat(2001))
    expect wordy.status() == 400 and wordy.text_at("field") == "summary"
    expect status_of(id) == "running"
    expect phone.finish(id, summary: "x".repeat(2000)).status() == 204 and status_of(id) == "passed"
  })
}

test "a claim with too exact a temperature, or over 20 offers, is refused and changes nothing" {
  with_server(() => {
    (phone, id) = (add_phone("a"), submit())
    offering_21 = Handset { ..phone, offers: json.encode(List.filled_by(21, i => "{15 + i}")) }
    for report in [phone.report_json(80, "25.55"), offering_21.report_json(80, "25")] {
      expect phone.client.post("/phone/claim", report).status() == 400
    }

    expect phone_of("a").int_at("reading.battery") == 90 and status_of(id) == "waiting"
    offering_20 = Handset { ..phone, offers: json.encode(List.filled_by(20, i => "{15 + i}")) }
    expect offering_20.ask(80, "25.5") == id
  })
}

test "a job waits for a phone to charge and cool, and is taken back from one that hasn't" {
  with_server(() => {
    phone = add_phone("a")
    id = submit(min_battery: 80, max_temperature: 30)
    expect phone.ask(79, "30") == "wait" and phone.ask(80, "30.1") == "wait"
    expect phone.ask(80, "30") == id and phone.ask(80, "30") == id
    expect phone.report(battery: 60).text_at("job") == id
    expect phone.ask(battery: 60) == "wait" and status_of(id) == "waiting"
  })
}

test "only the phone that holds a job can end it, and it can't change its answer" {
  with_server(() => {
    (holder, other, id) = (add_phone("a"), add_phone("b"), submit())
    expect holder.ask() == id
    expect is_refusal(other.finish(id), 409, "not_your_job")
    expect holder.finish(id).status() == 204 and holder.finish(id).status() == 204
    expect holder.finish(id, passed: false).status() == 409 and other.finish(id).status() == 409
  })
}

test "a phone loses its job if that's canceled, or if the phone changes version or is retired" {
  with_server(() => {
    (phone, canceled, id) = (add_phone("a"), submit(), submit())
    expect phone.ask() == canceled
    cancel(canceled)
    expect phone.report().body == "\{}" and phone.finish(canceled).status() == 409

    expect phone.ask() == id
    expect phone.at("14.1").report().body == "\{}" and status_of(id) == "waiting"

    expect phone.at("14.1").ask() == id
    _ = manager().delete("/phones/a")
    expect status_of(id) == "waiting"
  })
}

test "phones that claim at the same time never share a job" {
  with_server(() => {
    phones = ["a", "b", "c"].map(name => add_phone(name))
    ids = [submit(), submit()]
    orders = simulate(only: [], () => tasks.map_index(3, i => phones[i].ask()))
    expect orders.sorted() == [ids[0], ids[1], "wait"].sorted()
  })
}

test "a job that overruns goes back in the queue, and is given up the third time" {
  with_server(() => {
    phone = add_phone("a")
    id = submit(time_limit_minutes: 1)
    for afterward in ["waiting", "waiting", "timed_out"] {
      expect phone.ask() == id
      wait(55s)
      expect phone.ask() == id  // Asking again doesn't move the deadline.
      kill()
      start([])
      wait(10s)
      expect status_of(id) == afterward and phone.finish(id).status() == 409
    }
  })
}

test "a job that a claim gives up for heat or charge has timed out, and the third time ends it" {
  with_server(() => {
    (phone, first, second) = (add_phone("a"), submit(), submit())
    expect phone.ask() == first and phone.report(temperature: "46").text_at("job") == first
    expect timeouts_of(first) == 0
    for _ in 0..2 { expect phone.ask(temperature: "46") == "wait" }
    expect status_of(first) == "waiting" and timeouts_of(first) == 1

    expect phone.ask() == first and phone.ask(battery: 10) == "wait" and timeouts_of(first) == 2
    expect phone.ask() == first and phone.ask(temperature: "46") == "wait"
    expect status_of(first) == "timed_out" and timeouts_of(first) == 3
    expect strikes_of("a") == 0 and phone.finish(first).status() == 409 and phone.ask() == second
  })
}

test "a job's own limits and its deadline count toward the same three timeouts" {
  with_server(() => {
    phone = add_phone("a")
    id = submit(max_temperature: 30, time_limit_minutes: 1)
    other = submit()
    expect phone.ask() == id
    wait(65s)
    expect phone.ask() == id and phone.ask(temperature: "31") == other
    wait(65s)  // The deadline of the run that was given up counts for nothing.
    expect timeouts_of(id) == 2 and phone.finish(other).status() == 204
    expect phone.ask() == id and phone.ask(temperature: "31") == "wait"
    expect status_of(id) == "timed_out"
  })
}

test "a claim that's sent several times at once gives up its job with one timeout" {
  with_server(() => {
    (phone, id) = (add_phone("a"), submit())
    expect phone.ask() == id
    orders = simulate(only: [], () => tasks.map_index(3, _ => phone.ask(temperature: "46")))
    expect orders == ["wait", "wait", "wait"] and timeouts_of(id) == 1
  })
}

type Excuse = benched | retired | updated

test "a hot phone's job has no timeout if the phone is benched, retired or at a new version" {
  with_server(() => {
    (phone, id) = (add_phone("a"), submit())
    expect phone.ask() == id and phone.report(temperature: "46").status() == 200
    match each(Excuse.all) {
      :benched => expect bench("a").status() == 200 and phone.ask(temperature: "46") == "wait"
      :retired => expect manager().delete("/phones/a").status() == 204
      :updated => expect phone.at("15").ask(temperature: "46") == "wait"
    }

    expect status_of(id) == "waiting" and timeouts_of(id) == 0
  })
}

test "jobs that passed, failed or timed out don't count as canceled, and no result is refused" {
  with_server(() => {
    start(["MAX_CANCELED_JOBS=2"])
    phone = add_phone("a")
    for passed in [true, true, false, false] {
      id = submit()
      expect phone.ask() == id and phone.finish(id, passed).status() == 204
    }

    for _ in 0..2 {
      id = submit(time_limit_minutes: 1)
      for _ in 0..3 {
        expect phone.ask() == id
        wait(65s)
      }

      expect status_of(id) == "timed_out"
    }

    ids = [submit(), submit(), submit()]
    for id in ids[1..] { cancel(id) }
    expect is_cut_off(developer())
    expect phone.ask() == ids[0] and phone.finish(ids[0]).status() == 204
  })
}
