// Which phones have an upgrade that's going nowhere, while jobs wait for them.
import ./phones { Phone }
import ./queue { Job, fits }
import ./safety { Lab, Prospects }
import ./worth

// The phone's upgrade isn't on its way. One of the jobs that have no phone waits for it, or it
// keeps the phone from being proposed for a pile of them.
pub spec fn is_stalled(name: Text, phone: Phone, unmet: [Job], lab: Lab, now: Moment) -> Bool {
  phone.upgrade is some(next)
    and not worth.is_on_its_way(name, phone, lab, now)
    and (unmet.any(job => fits(name, phone.specs.at(next.to), job))
      or any version in phone.offered {
        unmet.count(job => fits(name, phone.specs.at(version), job)) >= 3
      })
}

// `unmet` has the jobs that have no phone.
pub fn find(lab: Lab, unmet: [Job], now: Moment) -> List<Text> {
  proved require every job in unmet { worth.has_no_phone(job, lab, now) }
  claim every name: Text {
    result.has(name)
      == (lab.phones.get(name) is some(phone) and is_stalled(name, phone, unmet, lab, now))
  }

  prospects = lab.prospects()
  var names = List<Text>()
  for name, phone in lab.phones {
    if has_stalled(name, phone, unmet, lab, prospects, now) { names.push(name) }
  }

  names
}

fn has_stalled(
  name: Text,
  phone: Phone,
  unmet: [Job],
  lab: Lab,
  prospects: Prospects,
  now: Moment,
) -> Bool {
  proved require lab.has_prospects(prospects) and lab.phones.get(name) == phone
  proved require every job in unmet { worth.has_no_phone(job, lab, now) }
  claim result == is_stalled(name, phone, unmet, lab, now)

  if phone.upgrade is none { return false }

  // An upgrade that a job with no phone is waiting for can't be on its way.
  planned = phone.planned_specs()
  if unmet.any(job => job.is_fitted_by(name, planned)) { return true }

  could_serve_a_pile = phone.offered.any(version => {
    specs = phone.specs.at(version)
    unmet.count(job => job.is_fitted_by(name, specs)) >= worth.pile
  })

  could_serve_a_pile and not worth.is_coming(name, phone, lab, prospects, now)
}
