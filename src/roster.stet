// The phones that a waiting job is compared with.
import ./phones { Member, Specs }
import ./queue { Job }
import ./state { State }

// Only `Roster.new` makes one, so a route can't leave a phone out.
pub type Roster {
  pub readonly specs: List<(Text, Specs)>,  // of every phone, available or not, with its name
  pub readonly fleet: List<Member>,
}

pub fn Roster.new(state: State) -> Roster {
  // A phone that has been told to upgrade is as good as gone from its old version.
  claim every name: Text, specs: Specs {
    result.specs.has((name, specs))
      == (state.phones.row(name) is some(phone)
        and specs
          == if phone.upgrade is some(next) and next.is_issued {
            phone.specs.at(next.to)
          } else {
            phone.specs
          })
  }

  specs = state.phones.all().to_list().map(((name, phone)) => {
    (name, if phone.is_upgrading() { phone.planned_specs() } else { phone.specs })
  })

  Roster { specs, fleet: state.fleet() }
}

// The specs that a job's clashes are worked out among.
pub fn Roster.specs_for(self, job: Job) -> List<Specs> {
  claim every specs: Specs {
    result.has(specs)
      == any (name, listed) in @specs { listed == specs and job.first_failure?.phone != name }
  }

  @specs.filter_map(((name, specs)) => if job.barred() == name { none } else { specs })
}
