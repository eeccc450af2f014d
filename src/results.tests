// This draws what happens in a lab, all at one moment, and compares each phone's strikes with a
// plain reading of README.md and NOTES.md that keeps a list of failures in place of a streak.
import ./samples { job, now, phone }

type Place = Int where 0 <= it <= 2
type Count = Int where 1 <= it <= 6

type Event =
  | fail_new(Place, Count)
  | finish_reruns(Place, Count, Bool)
  | pass_new(Place)
  | put_on_bench(Place)
  | return_to_service(Place)
  | replace_phone(Place)

data Record { strikes: Int = 0, is_benched: Bool = false, failures: List<Text> = [] }

// Puts the job on the phone, which gives this result.
fn run_job(edit state: State, name: Str, id: Str, take open: Job, passed: Bool) {
  run = Run { phone: name, version: state.phone(name).specs.version, started_at: now() }
  state.jobs.put(id, Job { ..open, run })
  record(edit state, name, id, TestResult { passed }, now())
}

test "a phone is struck for just the failures since its last pass, return or retirement" (
  events: List<Event>,
) {
  var state = State.empty(), records = List.filled(3, Record {})
  for name in ["0", "1", "2", "spare"] { state.phones.put(name, phone("pixel", 14)) }

  for step, event in events {
    match event {
      :fail_new(at, count) => for i in 0..count {
        if records[at].is_benched { break }
        run_job(edit state, "{at}", "{step}-{i}", Job { ..job(), rerun_failure: true }, false)
        records[at].failures.push("{step}-{i}")
      }
      :finish_reruns(at, count, passed) => {
        if records[at].is_benched { continue }
        open = state.open_jobs().filter((_, one) => one.first_failure?.phone != "{at}")
        for id in open.keys().first_items(count) {
          run_job(edit state, "{at}", id, open[id], passed)
          if not passed { continue }

          records[at] = Record {}
          for edit other in records {
            if other.failures.has(id) and not other.is_benched { other.strikes += 1 }
            if other.strikes == 5 { other.is_benched = true }
          }
        }
      }
      :pass_new(at) => if not records[at].is_benched {
        run_job(edit state, "{at}", "{step}", job(), true)
        records[at] = Record {}
      }
      :put_on_bench(at) => {
        bench.put_on(edit state, "{at}", "cracked", "mia", now())
        records[at].is_benched = true
      }
      :return_to_service(at) => {
        bench.return_to_service(edit state, "{at}")
        if records[at].is_benched { records[at] = Record {} }
      }
      :replace_phone(at) => {
        state.retire("{at}")
        state.phones.put("{at}", phone("pixel", 14))
        records[at] = Record {}
      }
    }

    for at, expected in records {
      found = state.phone("{at}")
      expect found.strikes == expected.strikes and (found.bench is not none) == expected.is_benched
    }
  }
}
