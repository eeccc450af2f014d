// The routes for protected kinds, of which an upgrade always has to leave a phone.
import error
import json { Json }
import server/http { Request, Response }
import server/verbs { Verbs }
import ./access { Manager, Person }
import ./matching { Kind }
import ./phones { Name }
import ./state { database, State }

pub fn add_routes(edit router: http.Router<Text>) {
  router.read("GET /protected-kinds", list)

  // allow(mass-assignment): every field of a Kind is the sender's to choose.
  router.write("PUT /protected-kinds/:name", protect)
  router.write("DELETE /protected-kinds/:name", unprotect)
}

data KindView is Json { name: Text, kind: Kind, phones: List<Text> }

fn view(state: State, name: Str, kind: Kind) -> KindView {
  phones = state.phones.all().to_map().filter((_, phone) => kind.includes(phone.specs))
  KindView { name, kind, phones: phones.keys() }
}

data KindList is Json { kinds: List<KindView> }

fn list(_: Person, request: Request) -> KindList {
  database.read(request, state => {
    KindList { kinds: state.protected.all().map(row => view(state, row.key(), row.value())) }
  })
}

fn protect(manager: Manager, request: Request, name: Name, kind: Kind) -> Response {
  database.write(request, manager, (state, _) => {
    claim succeeds and state.protected.row(name) == kind

    state.protected.put(name, kind)
    http.json_of(200, view(state, name, kind))
  })
}

fn unprotect(manager: Manager, request: Request, name: Str) -> Response {
  database.write(request, manager, (state, _) => {
    _ = error.found(state.protected.get(name))
    state.protected.remove(name)
    http.empty(204)
  })
}
