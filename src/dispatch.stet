// Which job a free phone takes.
import ./matching { meets }
import ./phones { Phone }
import ./queue { Job }

// Returns the id of the oldest waiting job that the phone meets.
pub fn choose(phone: Phone, jobs: Map<Text, Job>, now: Moment) -> Text? {
  claim if result is some(id) {
    jobs.get(id) is some(job) and job.run is none and meets(phone, job.conditions, now)
  }

  for id, job in jobs {
    if job.run is none and job.conditions.are_met_by(phone, now) { return id }
  }

  none
}
