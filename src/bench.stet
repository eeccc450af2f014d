// Taking a phone out of service, by a manager's word or by its strikes, and returning it.
import ./phones { Bench, Phone, Reason }
import ./queue { Failure }
import ./state { State }

const max_strikes = 5

// A phone that's broken is no use whatever depends on it, so nothing blocks this.
pub fn put_on(edit state: State, name: Str, reason: Reason, by: Text?, now: Moment) {
  claim succeeds == ((old state).phones.row(name) is not none)
  claim if (old state).phones.row(name) is some(was) {
    since = was.bench?.since else now
    state.phones.row(name) == Phone { ..was, bench: Bench { reason, by, since } }
      and state.phones.differs_only_at((old state).phones, name)
      and state.has_job_back(old state, name)
  }

  claim state.differs_only_in_work(old state)

  phone = state.phone(name)
  since = phone.bench?.since else now
  state.take_job_from(name)
  state.phones.put(name, Phone { ..phone, bench: Bench { reason, by, since } })
}

pub fn return_to_service(edit state: State, name: Str) {
  claim succeeds == ((old state).phones.row(name) is not none)
  claim if (old state).phones.row(name) is some(was) and was.bench is not none {
    state.phones.row(name) == Phone { ..was, bench: none, strikes: 0, streak: none }
      and state.phones.differs_only_at((old state).phones, name)
      and identical(state.jobs, (old state).jobs)
      and state.differs_only_in_work(old state)
  } else {
    identical(state, old state)
  }

  phone = state.phone(name)
  if phone.bench is not none {
    state.phones.put(name, Phone { ..phone.cleared(), bench: none })
  }
}

// The phone is in service, and hasn't passed a job, been returned or been retired since it failed.
pub spec fn counts_against(failure: Failure, phone: Phone) -> Bool {
  phone.bench is none and phone.streak == failure.streak
}

// The phone has one more strike, and is benched if that's its fifth.
pub spec fn is_struck(phone: Phone, was: Phone, now: Moment) -> Bool {
  phone == Phone { ..was, strikes: phone.strikes, bench: phone.bench }
    and phone.strikes == was.strikes + 1
    and if phone.strikes == 5 {
      phone.bench
        == Bench { reason: "5 of its failures passed on other phones", by: none, since: now }
    } else {
      phone.bench is none
    }
}

// The job has passed on another phone, so this failure may have been the phone's fault.
pub fn strike(edit state: State, failure: Failure, now: Moment) {
  claim succeeds and state.differs_only_in_work(old state)
  claim if (old state).phones.row(failure.phone) is some(was) and counts_against(failure, was) {
    state.phones.row(failure.phone) is some(phone)
      and is_struck(phone, was, now)
      and state.phones.differs_only_at((old state).phones, failure.phone)
      and if phone.bench is none {
        identical(state.jobs, (old state).jobs)
      } else {
        state.has_job_back(old state, failure.phone)
      }
  } else {
    identical(state, old state)
  }

  var phone = state.phones.get(failure.phone) else return
  if phone.bench is not none or phone.streak != failure.streak { return }

  phone.strikes += 1
  state.phones.put(failure.phone, phone)
  if phone.strikes == max_strikes {
    reason = "{max_strikes} of its failures passed on other phones"
    put_on(edit state, failure.phone, reason, none, now)
  }
}
