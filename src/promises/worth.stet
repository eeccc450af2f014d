// What the count of demand promises to those whose jobs have no phone.
part of worth

// A job that no phone could run now counts as demand, unless a phone that's in service was approved
// for it in the last two hours. It makes no difference whether that phone has been told.
pub proof fn no_approval_hides_a_job_for_long(lab: Lab, id: Text, job: Job, now: Moment) {
  require lab.jobs.get(id) == job
  require every name, phone in lab.phones {
    not fits(name, phone.specs, job) or phone.is_upgrading()
  }

  claim unmet_jobs(lab, now).has(id) or any name, phone in lab.phones {
    fits(name, phone.planned_specs(), job)
      and phone.bench is none
      and phone.upgrade?.approved_at is some(approved_at)
      and now - approved_at < 2h
  }
}
