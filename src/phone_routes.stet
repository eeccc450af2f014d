// The routes by which people manage the lab's phones.
import error
import json { Json }
import server/http { Request, Response }
import server/verbs { Verbs }
import ./access { Manager }
import ./phones { Inches, Name, Phone, Specs }
import ./state { database }
import ./versions { Version }

pub fn add_routes(edit router: http.Router<Text>) { router.write("POST /phones", register) }

data PhoneView is Json { name: Text, system: Text, model: Text, screen: Inches, version: Version }

fn view(name: Str, phone: Phone) -> PhoneView {
  Specs { system, model, screen, version } = phone.specs
  PhoneView { name, system, model, screen, version }
}

data NewPhone is Json { name: Name, system: Name, model: Name, screen: Inches, version: Version }

fn register(manager: Manager, request: Request, new: NewPhone) -> Response {
  NewPhone { name, system, model, screen, version } = new
  database.write(request, manager, (state, _) => {
    if state.phones.has(name) {
      fail error.conflict("A phone has that name.", code: "name_taken")
    }

    phone = Phone { specs: Specs { system, model, screen, version } }
    state.phones.insert(name, phone)
    http.json_of(201, view(name, phone))
  })
}
