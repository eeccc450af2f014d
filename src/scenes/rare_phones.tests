// Saving a rare phone for the jobs that need it, and leaving it to charge or cool for them.
import server/scenarios { wait }
import ../main { with_server }
import ./steps { add_new_phones, add_old_phone, add_phone, approve, cancel, submit, up_to_9 }

with scenarios

// Queues a job that needs the old phone to be cool, and then one that any phone could run.
fn submit_benchmark_and_smoke() -> (Text, Text) { (submit(up_to_9, max_temperature: 30), submit()) }

test "a rare phone is saved for the job that needs it" {
  with_server(() => {
    rare = add_phone("rare", version: "9")
    _ = ["a", "b"].map(name => add_phone(name))
    for_any = submit()
    expect rare.ask() == "wait"

    wait(5m)
    for_rare = submit(`{"max_version":"9"}`)
    expect rare.ask() == for_rare and rare.finish(for_rare).status() == 204
    expect rare.ask() == for_any
  })
}

test "a rare phone is left to cool for the job that needs it, however long others have waited" {
  with_server(() => {
    (old_phone, _) = (add_old_phone(), add_new_phones())
    (benchmark, _) = submit_benchmark_and_smoke()
    expect old_phone.ask(temperature: "30.1") == "wait"
    wait(6m)
    expect old_phone.ask(temperature: "30.1") == "wait"
    expect old_phone.ask(temperature: "30") == benchmark
  })
}

test "a rare phone is left to charge for the job that needs it" {
  with_server(() => {
    (old_phone, others) = (add_old_phone(), add_new_phones())
    (benchmark, smoke) = (submit(up_to_9, min_battery: 80), submit())
    expect old_phone.ask(battery: 79) == "wait"
    expect others[0].ask() == smoke
    expect old_phone.ask(battery: 80) == benchmark
  })
}

test "a needed phone still takes a job that only it could run" {
  with_server(() => {
    (old_phone, _) = (add_old_phone(), add_new_phones())
    _ = submit_benchmark_and_smoke()
    legacy = submit(up_to_9)
    expect old_phone.ask(temperature: "36") == legacy
  })
}

test "a needed phone takes a job that the others are too flat for" {
  with_server(() => {
    (old_phone, others) = (add_old_phone(), add_new_phones())
    (_, smoke) = submit_benchmark_and_smoke()
    for other in others { _ = other.report(battery: 10) }
    expect old_phone.ask(temperature: "36") == smoke
  })
}

test "a needed phone goes back to work when the job that needs it is canceled" {
  with_server(() => {
    (old_phone, _) = (add_old_phone(), add_new_phones())
    (benchmark, smoke) = submit_benchmark_and_smoke()
    expect old_phone.ask(temperature: "36") == "wait"
    cancel(benchmark)
    expect old_phone.ask(temperature: "36") == smoke
  })
}

test "a phone isn't needed for a job that another is ready for, or that four phones fit" {
  with_server(() => {
    (more_at_9, temperature, is_needed) =
      each((1, "25", false), (1, "36", true), (2, "36", true), (3, "36", false))
    (old_phone, _) = (add_old_phone(), add_new_phones())
    for i in 0..more_at_9 {
      _ = add_phone("old-{i}", "model-{i}", "9").report(90, temperature)
    }

    (_, smoke) = submit_benchmark_and_smoke()
    expect old_phone.ask(temperature: "36") == if is_needed { "wait" } else { smoke }
  })
}

test "a needed phone doesn't leave a job to another that's needed" {
  with_server(() => {
    (old_phone, pixel) = (add_old_phone(), add_phone("pixel", "pixel"))
    (_, smoke) = submit_benchmark_and_smoke()
    _ = submit(`{"models":["pixel"]}`, max_temperature: 30)
    _ = pixel.report(temperature: "36")
    expect old_phone.ask(temperature: "36") == smoke
  })
}

test "a needed phone doesn't leave a job to one that has an approved upgrade" {
  with_server(() => {
    (old_phone, pixel) = (add_old_phone(), add_phone("pixel", "pixel"))
    (_, smoke) = submit_benchmark_and_smoke()
    expect old_phone.ask(temperature: "36") == "wait"
    _ = pixel.report(battery: 30)
    expect approve("pixel").status() == 201
    expect old_phone.ask(temperature: "36") == smoke
  })
}
