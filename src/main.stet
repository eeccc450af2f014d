// A device lab's queue. It matches test jobs to phones, and judges when a system upgrade, which
// can't be undone, is worth making. NOTES.md lists the rules that must always hold.

import cores
import settings
import system
import server/config
import server/http
import server/jobs
import server/saved_state
import ./access
import ./job_routes
import ./kind_routes
import ./phone_routes
import ./queue
import ./upgrade_routes
import ./work
import ./work_routes
import ./state { database }

fn add_routes(edit router: http.Router<Text>) {
  phone_routes.add_routes(edit router)
  job_routes.add_routes(edit router)
  kind_routes.add_routes(edit router)
  upgrade_routes.add_routes(edit router)
  work_routes.add_routes(edit router)
  router.health("/healthz", () => true)
  router.background(() => {
    jobs.when_due(
      database,
      state => state.jobs.times(it => it.deadline),
      (state, tx, id) => work.time_out(edit state, id, tx.now),
    )
  })

  router.background(() => {
    jobs.when_due(
      database,
      state => state.history.times(it => it.expires),
      (state, tx, id) => state.forget_if_expired(id, tx.now),
    )
  })
}

fn main() {
  system.private_file_modes()  // so that this machine's other users can't read what it saves
  host = settings.host("HOST") else "127.0.0.1"
  port = settings.port("PORT") else 8080
  people = access.people_from_settings()
  quota = queue.quota_from_settings()
  http_config = http.Config {
    max_body: 65_536,
    staff_role: access.manager_role,
    logged_params: ["id", "name"],
  }

  // Check the settings first, since opening the data may upgrade it, and that can't be undone.
  http_config.validate(host)
  with saved_state.Store = database.open(), settings.Given = settings.give(quota) {
    cores.each(config.core_count(port), _ => {
      http.serve(
        host,
        port,
        http_config,
        request => access.sign_in(people, request),
        http.coded_errors,
        add_routes,
        store: database.upkeep(),
      )
    })
  }
}
