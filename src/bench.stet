// Taking a phone out of service, and returning it.
import ./phones { Bench, Phone, Reason }
import ./state { State }

// A phone that's broken is no use whatever depends on it, so nothing blocks this.
pub fn put_on(edit state: State, name: Str, reason: Reason, by: Text?, now: Moment) {
  claim succeeds == ((old state).phones.row(name) is not none)
  claim if (old state).phones.row(name) is some(was) {
    since = was.bench?.since else now
    state.phones.row(name) == Phone { ..was, bench: Bench { reason, by, since } }
      and state.phones.differs_only_at((old state).phones, name)
      and state.has_job_back(old state, name)
  }

  claim state.differs_only_in_work(old state)

  phone = state.phone(name)
  since = phone.bench?.since else now
  state.take_job_from(name)
  state.phones.put(name, Phone { ..phone, bench: Bench { reason, by, since } })
}

pub fn return_to_service(edit state: State, name: Str) {
  claim succeeds == ((old state).phones.row(name) is not none)
  claim if (old state).phones.row(name) is some(was) and was.bench is not none {
    state.phones.row(name) == Phone { ..was, bench: none }
      and state.phones.differs_only_at((old state).phones, name)
      and identical(state.jobs, (old state).jobs)
      and state.differs_only_in_work(old state)
  } else {
    identical(state, old state)
  }

  phone = state.phone(name)
  if phone.bench is not none { state.phones.put(name, Phone { ..phone, bench: none }) }
}
