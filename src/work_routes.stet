// The routes that phones call.
import json { Json }
import server/http { Request, Response }
import server/rules
import server/saved_state { Tx }
import server/verbs { Verbs }
import ./access { PhoneCaller }
import ./orders { Order }
import ./results { TestResult }
import ./state { database, State }
import ./versions { Version }
import ./work { Report }

pub fn add_routes(edit router: http.Router<Text>) {
  router.with(access.phones_only, group => {
    group.write("POST /phone/report", report)
    group.write("POST /phone/claim", claim_work)
    group.write("POST /phone/jobs/:id/result", finish_job)
    group.write("POST /phone/upgrade-failure", fail_upgrade)
  })
}

// Each of these routes is safe to repeat, and a stored reply could be an order that's out of date.
fn always_afresh(caller: PhoneCaller) -> rules.Actor<Text> {
  rules.caller(caller).ignore_idempotency_key()
}

// The caller is a registered phone, and doesn't say that it has gone back to an older version.
spec fn is_acceptable(sent: Report, state: State, tx: Tx) -> Bool {
  any name: Text {
    access.is_phone(tx, name)
      and state.phones.row(name) is some(was)
      and was.specs.version <= sent.version
  }
}

// The job that the phone still holds. If it's running any other, it should stop.
data Held is Json { job: Text? }

fn report(caller: PhoneCaller, request: Request, sent: Report) -> Response {
  database.write(request, always_afresh(caller), (state, tx) => {
    claim succeeds == is_acceptable(sent, old state, old tx)
    claim if succeeds {
      last work.record_report(_, phone, recorded, at) returned _
        and access.is_phone(tx, phone)
        and recorded == sent
        and at == tx.now
        and (old state).phones.row(phone) is some(was)
        and state.phones.row(phone) is some(saved)
        and work.is_as_reported(saved, was, sent, tx.now)
    }

    name = access.phone_name(tx)
    work.record_report(edit state, name, sent, tx.now)
    http.json_of(200, Held { job: state.job_held_by(name).map(((id, _)) => id) })
  })
}

data JobOrder { job: Text, test: Text, deadline: Moment? }
data Target is Json { version: Version }

type OrderView = run_job(JobOrder) | upgrade(Target) | wait
OrderView is Json { tag = :member("action") }

fn view(order: Order) -> OrderView {
  claim match order {
    :run_job(id, job) => result is :run_job(shown) and shown.job == id and shown.test == job.test
    :upgrade(to) => result is :upgrade(shown) and shown.version == to
    :wait => result is :wait
  }

  match order {
    :run_job(id, job) => :run_job(JobOrder { job: id, test: job.test, deadline: job.deadline() })
    :upgrade(version) => :upgrade(Target { version })
    :wait => :wait
  }
}

// The report is part of the claim, so that work is matched to the phone as it is now.
fn claim_work(caller: PhoneCaller, request: Request, sent: Report) -> Response {
  database.write(request, always_afresh(caller), (state, tx) => {
    claim succeeds == is_acceptable(sent, old state, old tx)
    claim before work.next_order(_, asking, at) {
      access.is_phone(old tx, asking)
        and at == old tx.now
        and work.record_report(_, asking, sent, at) returned _
    }

    claim if succeeds {
      last work.next_order returned order and identical(result, http.json_of(200, view(order)))
    }

    // What the phone is told is on record.
    claim if succeeds {
      last work.next_order(_, asking, _) returned order and match order {
        :run_job(id, job) => state.jobs.row(id) == job and state.holds(asking, id)
        :upgrade(to) =>
          state.phones.row(asking)?.upgrade is some(next) and next.to == to and next.is_issued
        :wait => true
      }
    }

    name = access.phone_name(tx)
    work.record_report(edit state, name, sent, tx.now)
    http.json_of(200, view(work.next_order(edit state, name, tx.now)))
  })
}

fn finish_job(caller: PhoneCaller, request: Request, id: Str, sent: TestResult) -> Response {
  database.write(request, always_afresh(caller), (state, tx) => {
    results.record(edit state, access.phone_name(tx), id, sent, tx.now)
    http.empty(204)
  })
}

// A success needs no route, since the phone's next report has its new version.
fn fail_upgrade(caller: PhoneCaller, request: Request, sent: Target) -> Response {
  database.write(request, always_afresh(caller), (state, tx) => {
    work.record_failed_upgrade(edit state, access.phone_name(tx), sent.version)
    http.empty(204)
  })
}
