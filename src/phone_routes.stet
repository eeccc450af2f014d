// The routes by which people manage the lab's phones.
import codec
import error
import json { Json }
import server/auth
import server/http { Request, Response }
import server/verbs { Verbs }
import ./access { Manager, Person }
import ./bench
import ./phones { Celsius, Inches, Name, Phone, Reason, Specs }
import ./state { database, State }
import ./versions { Version }

pub fn add_routes(edit router: http.Router<Text>) {
  router.read("GET /phones", list)
  router.read("GET /phones/:name", show)
  router.write("POST /phones", register)
  router.write("POST /phones/:name/key", replace_key)
  router.write("DELETE /phones/:name", retire)
  router.write("PUT /phones/:name/bench", put_on_bench)
  router.write("DELETE /phones/:name/bench", return_to_service)
}

data ReadingView { at: Moment, battery: Int, temperature: Celsius }
data BenchView { reason: Text, by: Text?, since: Moment }

data PhoneView is Json {
  name: Text,
  system: Text,
  model: Text,
  screen: Inches,
  version: Version,
  offered_versions: List<Version>,
  upgrading_to: Version?,
  failed_upgrade: Version?,
  is_online: Bool,
  reading: ReadingView?,
  bench: BenchView?,
  strikes: Int,
}

fn view(name: Str, phone: Phone, now: Moment) -> PhoneView {
  Specs { system, model, screen, version } = phone.specs
  reading = phone.reading.map(last => {
    ReadingView { at: last.at, battery: last.battery, temperature: last.temperature }
  })

  PhoneView {
    name,
    system,
    model,
    screen,
    version,
    offered_versions: phone.offered,
    upgrading_to: phone.upgrade?.to,
    failed_upgrade: phone.failed_upgrade,
    is_online: phone.is_online(now),
    reading,
    bench: phone.bench.map(it => BenchView { reason: it.reason, by: it.by, since: it.since }),
    strikes: phone.strikes,
  }
}

data PhoneList is Json { phones: List<PhoneView> }

fn list(_: Person, request: Request) -> PhoneList {
  now = Clock.now()
  database.read(request, state => {
    PhoneList { phones: state.phones.all().map(row => view(row.key(), row.value(), now)) }
  })
}

fn show(_: Person, request: Request, name: Str) -> PhoneView {
  now = Clock.now()
  database.read(request, state => view(name, state.phone(name), now))
}

// Gives the phone a new key in place of any that it had. This reply is the only time it's shown.
fn issue_key(edit state: State, name: Str, now: Moment) -> Response {
  token = auth.new_token()
  state.set_key(name, codec.hex(token.hash))
  http.json_of(201, view(name, state.phone(name), now)).with_token("key", token)
}

data NewPhone is Json { name: Name, system: Name, model: Name, screen: Inches, version: Version }

fn register(manager: Manager, request: Request, new: NewPhone) -> Response {
  database.write(request, manager, (state, tx) => {
    claim succeeds == ((old state).phones.row(new.name) is none)
    claim if succeeds {
      state.phones.row(new.name)?.specs
        == Specs { system: new.system, model: new.model, screen: new.screen, version: new.version }
    }

    NewPhone { name, system, model, screen, version } = new
    if state.phones.has(name) {
      fail error.conflict("A phone has that name.", code: "name_taken")
    }

    state.phones.insert(name, Phone { specs: Specs { system, model, screen, version } })
    issue_key(edit state, name, tx.now)
  })
}

fn replace_key(manager: Manager, request: Request, name: Str) -> Response {
  database.write(request, manager, (state, tx) => issue_key(edit state, name, tx.now))
}

// A phone that's broken or lost is gone whatever depends on it, so nothing blocks this.
fn retire(manager: Manager, request: Request, name: Str) -> Response {
  database.write(request, manager, (state, _) => {
    _ = state.phone(name)
    state.retire(name)
    http.empty(204)
  })
}

data Benching is Json { reason: Reason }

fn put_on_bench(manager: Manager, request: Request, name: Str, sent: Benching) -> Response {
  database.write(request, manager, (state, tx) => {
    claim succeeds == ((old state).phones.row(name) is not none)
    claim if succeeds {
      result.status == 200
        and state.phones.row(name)?.bench is some(saved)
        and saved.reason == sent.reason
        and saved.by == tx.user_id
    }

    bench.put_on(edit state, name, sent.reason, tx.user_id, tx.now)
    http.json_of(200, view(name, state.phone(name), tx.now))
  })
}

fn return_to_service(manager: Manager, request: Request, name: Str) -> Response {
  database.write(request, manager, (state, _) => {
    bench.return_to_service(edit state, name)
    http.empty(204)
  })
}
