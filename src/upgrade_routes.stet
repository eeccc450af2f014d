// The routes by which a manager decides on upgrades.
import error
import json { Json }
import server/http { Request, Response }
import server/verbs { Verbs }
import ./access { Manager, Person }
import ./approvals
import ./phones { Phone, Upgrade }
import ./proposals { Plan }
import ./safety { Move, Obstacles }
import ./state { database, State }
import ./versions { Version }
import ./worth { Assessment }

pub fn add_routes(edit router: http.Router<Text>) {
  router.read("GET /proposals", propose)
  router.read("GET /phones/:name/what-if", what_if)
  router.read("GET /phones/:name/upgrade", show)
  router.write("POST /phones/:name/upgrade", approve)
  router.write("DELETE /phones/:name/upgrade", withdraw)
}

// Proposals aren't stored, so they're never older than the request.
fn propose(_: Manager, request: Request) -> Plan {
  now = Clock.now()
  database.read(request, state => proposals.plan(state.lab(), state.recent_kinds(), now))
}

data Question is http.Query { version: Version }

fn what_if(_: Manager, request: Request, name: Str, question: Question) -> Assessment {
  now = Clock.now()
  database.read(request, state => {
    // The upgrade in question takes the place of any that the phone has.
    phone = Phone { ..state.phone(name), upgrade: none }
    var lab = state.lab()
    lab.phones[name] = phone
    worth.assess(Move { name, phone, to: question.version }, lab, state.recent_kinds(), now)
  })
}

type Status = approved | held | issued

data UpgradeView is Json {
  phone: Text,
  from: Version,
  to: Version,
  approved_by: Text,
  status: Status,
  obstacles: Obstacles? = none,  // only if it's held
}

fn view(state: State, name: Str, now: Moment) -> UpgradeView {
  phone = state.phone(name)
  Upgrade { to, approved_by, is_issued, .. } = error.found(phone.upgrade)
  shown = UpgradeView { phone: name, from: phone.specs.version, to, approved_by, status: :approved }
  if is_issued { return UpgradeView { ..shown, status: :issued } }

  obstacles = state.obstacles(Move { name, phone, to }, now)
  if obstacles.are_none() { shown } else { UpgradeView { ..shown, status: :held, obstacles } }
}

fn show(_: Person, request: Request, name: Str) -> UpgradeView {
  now = Clock.now()
  database.read(request, state => view(state, name, now))
}

data Approval is Json { version: Version }
data Refusal is Json { error: Text, message: Text, obstacles: Obstacles }

fn approve(manager: Manager, request: Request, name: Str, sent: Approval) -> Response {
  database.write(request, manager, (state, tx) => {
    claim succeeds == ((old state).phones.row(name) is some(phone) and phone.upgrade is none)
    claim if succeeds and result.status == 201 {
      state.phones.row(name)?.upgrade?.to == sent.version
    }

    claim if succeeds {
      last approvals.approve(_, phone, to, _, at) returned obstacles
        and phone == name
        and to == sent.version
        and at == tx.now
        and result.status == if obstacles.are_none() { 201 } else { 409 }
    }

    obstacles = approvals.approve(edit state, name, sent.version, tx.user_id, tx.now)
    if not obstacles.are_none() {
      refusal = Refusal { error: "upgrade_blocked", message: "That upgrade isn't safe.", obstacles }
      return http.json(409, json.encode(refusal))
    }

    http.json_of(201, view(state, name, tx.now))
  })
}

fn withdraw(manager: Manager, request: Request, name: Str) -> Response {
  database.write(request, manager, (state, _) => {
    approvals.withdraw(edit state, name)
    http.empty(204)
  })
}
