// The routes that phones call.
import server/http { Request, Response }
import server/rules
import server/verbs { Verbs }
import ./access { PhoneCaller }
import ./state { database }
import ./work { Report }

pub fn add_routes(edit router: http.Router<Text>) {
  router.with(access.phones_only, group => { group.write("POST /phone/report", report) })
}

// Each of these routes is safe to repeat, and a stored reply could be an order that's out of date.
fn always_afresh(caller: PhoneCaller) -> rules.Actor<Text> {
  rules.caller(caller).ignore_idempotency_key()
}

fn report(caller: PhoneCaller, request: Request, sent: Report) -> Response {
  name = access.phone_name(caller)
  database.write(request, always_afresh(caller), (state, tx) => {
    work.record_report(edit state, name, sent, tx.now)
    http.json(200, "\{}")
  })
}
