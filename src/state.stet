// The stored data, and the rules that every change has to follow.
import error
import server/saved_state { Tx }
import server/store
import ./access
import ./matching { Conditions, Kind }
import ./phones { Member, Phone, Specs }
import ./queue { EndedJob, Job }
import ./safety { Lab, Move, Obstacles, is_a_hope, leaves, skips, stands_in }

pub data KeyIndexes { hash: store.Index<Text> }

pub KeyIndexes is store.Indexes<Text, Text> {
  fn add_keys(edit self, _phone: Text, hash: Text) { @hash.add_unique(hash) }
}

pub data JobIndexes {
  owner: store.Index<Text>,
  owner_if_urgent: store.Index<Text>,
  phone: store.Index<Text>,
  deadline: store.Due,
}

pub JobIndexes is store.Indexes<Text, Job> {
  fn add_keys(edit self, _id: Text, job: Job) {
    @owner.add(job.owner)
    if job.urgent { @owner_if_urgent.add(job.owner) }
    @deadline.add(job.deadline())
    if job.run is some(run) { @phone.add_unique(run.phone) }  // A phone holds one job at a time.
  }
}

pub data HistoryIndexes { expires: store.Due, owner_if_canceled: store.Index<Text> }

pub HistoryIndexes is store.Indexes<Text, EndedJob> {
  fn add_keys(edit self, _id: Text, ended: EndedJob) {
    @expires.add(ended.ended_at + queue.history_length)
    if ended.outcome is :canceled { @owner_if_canceled.add(ended.job.owner) }
  }
}

pub type State {
  pub phones: store.Table<Text, Phone> = store.Table(),  // by name

  // The hash of each phone's key, by the phone's name. It's private, so that no reply can show one.
  keys: store.Table<Text, Text, store.InMemory, KeyIndexes> = store.Table(),

  // A job is here while it's open, and then moves to `history` under the same id.
  pub jobs: store.Table<Text, Job, store.InMemory, JobIndexes> = store.Table(),
  pub history: store.Table<Text, EndedJob, store.InMemory, HistoryIndexes> = store.Table(),

  pub protected: store.Table<Text, Kind> = store.Table(),  // by name
}

pub State is store.Tables

pub fn State.empty() -> State { State {} }

pub const database = saved_state.Database<State>.new()

pub fn State.phone(self, name: Str) -> Phone { error.found(@phones.get(name)) }

pub fn State.phone_with_key(self, hash: Str) -> Text? {
  (name, _) = try @keys.find(it => it.hash, hash)
  name
}

pub fn State.set_key(edit self, phone: Str, take hash: Text) { @keys.put(phone, hash) }

pub fn State.retire(edit self, phone: Str) {
  @take_job_from(phone)
  @phones.remove(phone)
  @keys.remove(phone)
}

// Nothing has changed but phones and open jobs.
pub spec fn State.differs_only_in_work(self, before: State) -> Bool {
  identical(self, State { ..before, phones: @phones, jobs: @jobs })
}

pub spec fn State.differs_only_in_work_or_history(self, before: State) -> Bool {
  identical(self, State { ..before, phones: @phones, jobs: @jobs, history: @history })
}

pub spec fn State.holds(self, phone: Str, id: Str) -> Bool { @jobs.row(id)?.run?.phone == phone }

pub fn State.job_held_by(self, phone: Str) -> (Text, Job)? {
  claim if result is some((id, job)) { @holds(phone, id) and @jobs.row(id) == job }
  claim every id: Text {
    if @holds(phone, id) { result is some((found, _)) and found == id }
  }

  @jobs.find(it => it.phone, phone)
}

// Puts the phone's job, if it has one, back in its old place in the queue.
pub fn State.take_job_from(edit self, phone: Str) {
  claim @has_job_back(old self, phone)
  claim identical(self, State { ..old self, jobs: @jobs })

  (id, job) = @job_held_by(phone) else return
  @jobs.put(id, Job { ..job, run: none })
}

// The jobs are those of `before`, except that any which the phone held is waiting again.
pub spec fn State.has_job_back(self, before: State, phone: Str) -> Bool {
  every id: Text {
    if before.jobs.row(id) is some(job) and job.run?.phone == phone {
      @jobs.row(id) == Job { ..job, run: none }
    } else {
      @jobs.row(id) == before.jobs.row(id)
    }
  }
}

pub fn State.end_job(edit self, id: Str, take ended: EndedJob) {
  @jobs.remove(id)
  @history.insert(id, ended)
}

// How many of this person's jobs are in the history as canceled, whoever canceled them.
pub fn State.canceled_count(self, owner: Str) -> Int {
  spec counted = @history.rows_with(it => it.owner_if_canceled, owner)
  claim result == min(counted.size(), 1 << 50)
  claim every id: Text {
    counted.has(id)
      == (@history.row(id) is some(ended)
        and ended.outcome is :canceled
        and ended.job.owner == owner)
  }

  @history.count_by(it => it.owner_if_canceled, owner)
}

// How many of this person's open jobs, waiting or running, are urgent.
pub fn State.urgent_count(self, owner: Str) -> Int {
  spec counted = @jobs.rows_with(it => it.owner_if_urgent, owner)
  claim result == min(counted.size(), 1 << 50)
  claim every id: Text {
    counted.has(id) == (@jobs.row(id) is some(job) and job.urgent and job.owner == owner)
  }

  @jobs.count_by(it => it.owner_if_urgent, owner)
}

// The clock may have been set back since the job came due, so this looks at the time again.
pub fn State.forget_if_expired(edit self, id: Str, now: Moment) {
  ended = @history.get(id) else return
  if now - ended.ended_at >= queue.history_length { @history.remove(id) }
}

// The move leaves another phone for every stored job and protected kind that it affects.
pub spec fn State.is_safe(self, move: Move, now: Moment) -> Bool {
  move.to > move.phone.specs.version
    and move.phone.offered.has(move.to)
    and every id: Text {
      if @jobs.row(id) is some(job) and job.barred() != move.name {
        (not leaves(move, job.conditions.kind)
            or @has_stand_in(move.name, job.barred(), job.conditions, now))
          and (not skips(move, job.conditions.kind)
            or @has_hope(move.name, job.barred(), job.conditions.kind, now))
      }
    }
    and every name: Text {
      if @protected.row(name) is some(kind) and leaves(move, kind) {
        @has_stand_in(move.name, none, Conditions { kind }, now)
      }
    }
}

spec fn State.has_stand_in(
  self,
  besides: Str,
  barred: Str?,
  wanted: Conditions,
  now: Moment,
) -> Bool {
  any name: Text {
    name != besides
      and barred != name
      and @phones.row(name) is some(other)
      and stands_in(other, wanted, now)
  }
}

spec fn State.has_hope(self, besides: Str, barred: Str?, kind: Kind, now: Moment) -> Bool {
  any name: Text {
    name != besides
      and barred != name
      and @phones.row(name) is some(other)
      and is_a_hope(other, kind, @protected.all().to_map(), now)
  }
}

// The phones that dispatch counts, which are all but those that have been told to upgrade.
pub fn State.fleet(self) -> List<Member> {
  claim result == @phones.entries()
    .map(((name, phone)) => Member { name, phone })
    .filter(member => member.phone.upgrade?.is_issued != true)

  claim every member in result {
    member.phone.upgrade?.is_issued != true and @phones.row(member.name) == member.phone
  }

  claim every name: Text {
    if @phones.row(name) is some(phone) and phone.upgrade?.is_issued != true {
      result.has(Member { name, phone })
    }
  }

  members = @phones.all().to_list().map(((name, phone)) => Member { name, phone })
  members.filter(member => not member.phone.is_upgrading())
}

// The phones that a waiting job is compared with. Only `State.roster` makes one, so a route can't
// leave a phone out.
pub type Roster {
  pub readonly specs: List<(Text, Specs)>,  // of every phone, available or not, with its name
  pub readonly fleet: List<Member>,
}

pub fn State.roster(self) -> Roster {
  // A phone that has been told to upgrade is as good as gone from its old version.
  claim every name: Text, specs: Specs {
    result.specs.has((name, specs))
      == (@phones.row(name) is some(phone)
        and specs
          == if phone.upgrade is some(next) and next.is_issued {
            phone.specs.at(next.to)
          } else {
            phone.specs
          })
  }

  specs = @phones.all().to_list().map(((name, phone)) => {
    (name, if phone.is_upgrading() { phone.planned_specs() } else { phone.specs })
  })

  Roster { specs, fleet: @fleet() }
}

// The specs that a job's clashes are worked out among.
pub fn Roster.specs_for(self, job: Job) -> List<Specs> {
  claim every specs: Specs {
    result.has(specs)
      == any (name, listed) in @specs { listed == specs and job.first_failure?.phone != name }
  }

  @specs.filter_map(((name, specs)) => if job.barred() == name { none } else { specs })
}

pub fn State.open_jobs(self) -> Map<Text, Job> {
  claim every id: Text { result.get(id) == @jobs.row(id) }

  @jobs.all().to_map()
}

pub fn State.lab(self) -> Lab {
  claim every key: Text { result.phones.get(key) == @phones.row(key) }
  claim every key: Text { result.jobs.get(key) == @jobs.row(key) }
  claim every key: Text { result.protected.get(key) == @protected.row(key) }

  Lab { phones: @phones.all().to_map(), jobs: @open_jobs(), protected: @protected.all().to_map() }
}

spec fn State.has_run(self, kind: Kind) -> Bool {
  any id: Text {
    @history.row(id) is some(ended)
      and ended.outcome is :passed | :failed
      and ended.job.conditions.kind == kind
  }
}

// The kinds that the last 10,000 jobs to get a result asked for, as far back as the history goes.
pub fn State.recent_kinds(self) -> List<Kind> {
  claim every kind in result { @has_run(kind) }
  claim result.size == 10_000 or every kind: Kind {
    if @has_run(kind) { result.has(kind) }
  }

  var kinds = List<Kind>()
  for row in @history.all_by(it => it.expires.index).reversed() {
    invariant every id: Text {
      if @history.row(id) is some(seen) and seen.outcome is :passed | :failed {
        _rest.rows_left().has(id) or kinds.has(seen.job.conditions.kind)
      }
    }

    ended = row.value()
    if ended.outcome is :passed | :failed { kinds.push(ended.job.conditions.kind) }
    if kinds.size == 10_000 { break }
  }

  kinds
}

pub fn State.obstacles(self, move: Move, now: Moment) -> Obstacles {
  claim result.are_none() == @is_safe(move, now)

  safety.obstacles(move, @lab(), now)
}

// Whether a job that this phone had failed has passed, in the change that began at `before`.
fn State.passed_a_failure_of(self, phone: Str, before: State) -> Bool {
  not @history.all_changes(before.history, (id, _, _) => {
    ended = @history.get(id) else return true
    ended.outcome is not :passed or ended.job.barred() != phone
  })
}

pub State is saved_state.Stored {
  // A phone's key may be replaced while its request is under way.
  fn check_caller(self, user: saved_state.AppUser, _now: Moment) {
    hash = user.key_hash else return
    if @phone_with_key(hash) is none { fail error.new(401, code: "key_revoked") }
  }

  fn rules(before: State, after: State, edit tx: Tx) {
    // A new table won't compile until it's listed here.
    State { phones, keys, jobs, history, protected } = after

    only_forward = phones.all_changes(before.phones, (name, _, phone) => {
      earlier = before.phones.get(name) else return true
      later = phone else return true
      earlier.specs.version <= later.specs.version
    })

    kept_only_forward = tx.keeps_rule("a phone never goes back to an older version", only_forward)
    proved require kept_only_forward

    self_reported = phones.all_changes(before.phones, (name, _, _) => {
      later = phones.get(name) else return true
      earlier = before.phones.get(name) else return later == Phone { specs: later.specs }
      Phone { upgrade, bench, strikes, streak, .. } = later  // These have rules of their own.
      later.specs == earlier.specs.at(later.specs.version)
        and (access.is_phone(tx, name)
          or later == Phone { ..earlier, upgrade, bench, strikes, streak })
    })

    kept_self_reported =
      tx.keeps_rule("only a phone reports for itself, and its hardware is fixed", self_reported)
    proved require kept_self_reported

    // Only the phone knows whether it has installed the upgrade, failed to, or missed the order.
    not_withdrawn = phones.all_changes(before.phones, (name, _, _) => {
      earlier = before.phones.get(name) else return true
      later = phones.get(name) else return true
      not earlier.is_upgrading() or later.upgrade == earlier.upgrade or access.is_phone(tx, name)
    })

    kept_not_withdrawn = tx.keeps_rule("an issued upgrade isn't withdrawn", not_withdrawn)
    proved require kept_not_withdrawn

    approval_stands = phones.all_changes(before.phones, (name, _, _) => {
      earlier = before.phones.get(name) else return true
      later = phones.get(name) else return true
      upgrade = earlier.upgrade else return true
      is_new_failure = later.failed_upgrade == upgrade.to
        and (upgrade.is_issued or earlier.failed_upgrade != upgrade.to)
      later.upgrade?.to == upgrade.to
        or access.is_manager(tx)
        or later.specs.version >= upgrade.to
        or is_new_failure
    })

    kept_approval_stands = tx.keeps_rule(
      "an approval stands until it's withdrawn, installed or newly failed",
      approval_stands,
    )
    proved require kept_approval_stands

    only_approved = phones.all_changes(before.phones, (name, was, _) => {
      upgrade = phones.get(name)?.upgrade else return true
      was?.upgrade?.to == upgrade.to or access.is_manager(tx)
    })

    kept_only_approved = tx.keeps_rule("only a manager approves an upgrade", only_approved)
    proved require kept_only_approved

    // So nothing but a new approval, not even sending the order again, restarts its two hours.
    rightly_dated = phones.all_changes(before.phones, (name, was, _) => {
      upgrade = phones.get(name)?.upgrade else return true
      if was?.upgrade?.to == upgrade.to { return was?.upgrade?.approved_at == upgrade.approved_at }
      upgrade.approved_at == tx.now
    })

    kept_rightly_dated = tx.keeps_rule("an approval keeps the time that it was made", rightly_dated)
    proved require kept_rightly_dated

    approved_safely = phones.all_changes(before.phones, (name, was, _) => {
      phone = phones.get(name) else return true
      to = phone.upgrade?.to else return true
      was?.upgrade?.to == to or after.obstacles(Move { name, phone, to }, tx.now).are_none()
    })

    kept_approved_safely =
      tx.keeps_rule("an upgrade is only approved if it's safe", approved_safely)
    proved require kept_approved_safely

    issued_safely = phones.all_changes(before.phones, (name, was, _) => {
      phone = phones.get(name) else return true
      upgrade = phone.upgrade else return true
      not upgrade.is_issued
        or was?.upgrade == phone.upgrade
        or after.obstacles(Move { name, phone, to: upgrade.to }, tx.now).are_none()
    })

    kept_issued_safely = tx.keeps_rule("an upgrade is only issued if it's safe", issued_safely)
    proved require kept_issued_safely

    rightly_benched = phones.all_changes(before.phones, (name, _, _) => {
      earlier = before.phones.get(name) else return true
      later = phones.get(name) else return true
      is_fifth_strike = earlier.strikes == 4 and later.strikes == 5 and later.bench is not none
      later.bench == earlier.bench or access.is_manager(tx) or is_fifth_strike
    })

    kept_rightly_benched = tx.keeps_rule(
      "only a manager or a fifth strike benches a phone, and only a manager returns it",
      rightly_benched,
    )
    proved require kept_rightly_benched

    rightly_struck = phones.all_changes(before.phones, (name, _, _) => {
      earlier = before.phones.get(name) else return true
      later = phones.get(name) else return true
      later.strikes <= earlier.strikes
        or (later.strikes - 1 == earlier.strikes
          and earlier.bench is none
          and after.passed_a_failure_of(name, before))
    })

    kept_rightly_struck = tx.keeps_rule(
      "a phone in service gets a strike only as a job that it failed passes",
      rightly_struck,
    )
    proved require kept_rightly_struck

    rightly_cleared = phones.all_changes(before.phones, (name, _, _) => {
      earlier = before.phones.get(name) else return true
      later = phones.get(name) else return true
      (later.strikes >= earlier.strikes and later.streak == earlier.streak)
        or access.is_phone(tx, name)
        or access.is_manager(tx)
    })

    kept_rightly_cleared =
      tx.keeps_rule("only a phone itself or a manager clears its strikes", rightly_cleared)
    proved require kept_rightly_cleared

    // A benched phone meets no conditions, so `well_matched` keeps it from getting another job.
    idle_on_bench = phones.all_changes(before.phones, (name, was, _) => {
      phone = phones.get(name) else return true
      phone.bench is none
        or ((was?.bench is not none or after.job_held_by(name) is none)
          and (not phone.is_upgrading() or was?.upgrade == phone.upgrade))
    })

    kept_idle_on_bench =
      tx.keeps_rule("a benched phone gives its job back, and isn't told to upgrade", idle_on_bench)
    proved require kept_idle_on_bench

    well_matched = jobs.all_changes(before.jobs, (id, was, _) => {
      job = jobs.get(id) else return true
      run = job.run else return true
      was?.run == job.run
        or (phones.get(run.phone) is some(phone) and job.conditions.are_met_by(phone, tx.now))
    })

    kept_well_matched =
      tx.keeps_rule("a job starts only on a phone that meets its conditions", well_matched)
    proved require kept_well_matched

    run_elsewhere = jobs.all_changes(before.jobs, (id, _, _) => {
      job = jobs.get(id) else return true
      failure = job.first_failure else return true
      job.run?.phone != failure.phone
    })

    kept_run_elsewhere =
      tx.keeps_rule("a second run is never on the phone that failed the first", run_elsewhere)
    proved require kept_run_elsewhere

    failed_once = jobs.all_changes(before.jobs, (id, _, _) => {
      earlier = before.jobs.get(id) else return jobs.get(id)?.first_failure is none
      later = (jobs.get(id) else history.get(id)?.job) else return true
      if later.first_failure == earlier.first_failure { return true }
      earlier.rerun_failure
        and earlier.first_failure is none
        and earlier.run is some(run)
        and later.first_failure?.phone == run.phone
        and access.is_phone(tx, run.phone)
    })

    kept_failed_once = tx.keeps_rule(
      "a first failure is recorded once, by the job's phone, if the job asked for a second run",
      failed_once,
    )
    proved require kept_failed_once

    only_managed = access.is_manager(tx)
      or (protected.all_changes(before.protected, (_, _, _) => false)
        and keys.all_changes(before.keys, (_, _, _) => false)
        and phones.all_changes(
          before.phones,
          (name, _, _) => phones.has(name) == before.phones.has(name),
        ))

    kept_only_managed = tx.keeps_rule(
      "only a manager changes the lab's phones, keys or protected kinds",
      only_managed,
    )
    proved require kept_only_managed

    // A job that's left on a phone which has gone, or has another version, is as good as lost.
    none_stuck = phones.all_changes(before.phones, (name, _, _) => {
      earlier = before.phones.get(name) else return true
      (_, job) = after.job_held_by(name) else return true
      phones.get(name) is some(later)
        and (later.specs == earlier.specs or job.run?.version == later.specs.version)
    })

    kept_none_stuck =
      tx.keeps_rule("a phone that's retired or updated gives its job back", none_stuck)
    proved require kept_none_stuck

    // So neither a new job nor another phone's claim can interrupt a run, and a job can't go round
    // the queue without end by what it does to its phones.
    uninterrupted = jobs.all_changes(before.jobs, (id, _, _) => {
      earlier = before.jobs.get(id) else return true
      later = jobs.get(id) else return true
      if later.timeouts != earlier.timeouts { return earlier.timeouts < later.timeouts < 3 }
      run = earlier.run else return true
      phone = phones.get(run.phone) else return true
      is_updated = before.phones.get(run.phone)?.specs != phone.specs
      later.run == earlier.run
        or phone.bench is not none
        or (access.is_phone(tx, run.phone)
          and (is_updated or later.first_failure != earlier.first_failure))
    })

    kept_uninterrupted = tx.keeps_rule(
      "a run that's cut short is one of three timeouts, unless it failed or its phone has changed",
      uninterrupted,
    )
    proved require kept_uninterrupted

    none_lost = jobs.all_changes(before.jobs, (id, _, _) => {
      submitted = before.jobs.get(id) else return true
      if jobs.get(id) is some(job) { return job.is_same_request(submitted) }
      history.get(id) is some(ended)
        and ended.job.is_same_request(submitted)
        and ended.ended_at == tx.now
    })

    kept_none_lost =
      tx.keeps_rule("a job stays as submitted, and leaves only for the history", none_lost)
    proved require kept_none_lost

    rightly_ended = history.all_changes(before.history, (id, _, _) => {
      ended = history.get(id) else return true
      if before.history.has(id) { return true }
      job = before.jobs.get(id) else return false
      match ended.outcome {
        :passed | :failed => job.run is some(run) and access.is_phone(tx, run.phone)
        :canceled => job.owner == tx.user_id or access.is_manager(tx)
        :timed_out => job.timeouts >= 2
      }
    })

    kept_rightly_ended = tx.keeps_rule(
      "a job is only ended by its phone, its owner, a manager or a third timeout",
      rightly_ended,
    )
    proved require kept_rightly_ended

    remembered = history.all_old_rows(before.history, ended => tx.now - ended.ended_at >= 24h * 30)
    kept_remembered = tx.keeps_rule("an ended job is kept unchanged for 30 days", remembered)
    proved require kept_remembered

    within_quota = jobs.all_changes(before.jobs, (id, _, _) => {
      job = jobs.get(id) else return true
      before.jobs.has(id) or after.canceled_count(job.owner) < queue.max_canceled_jobs()
    })

    kept_within_quota =
      tx.keeps_rule("no job is accepted from someone who has too many canceled", within_quota)
    proved require kept_within_quota

    // A job stays as submitted, so only a new one can add to the count.
    few_urgent = jobs.all_changes(before.jobs, (id, _, _) => {
      job = jobs.get(id) else return true
      before.jobs.has(id) or not job.urgent or after.urgent_count(job.owner) <= 5
    })

    kept_few_urgent = tx.keeps_rule("nobody has more than five open urgent jobs", few_urgent)
    proved require kept_few_urgent

    tx.guard_rule(
      "the queue has at most 5,000 jobs, and 2,500 from one person",
      jobs.size() <= 5000 and jobs.count_by(it => it.owner, tx.user_id) <= 2500,
      message: "Too many jobs are waiting.",
    )

    tx.guard_rule(
      "the lab has at most 200 phones",
      phones.size() <= 200,
      message: "The lab has too many phones.",
    )

    tx.guard_rule(
      "at most 200 kinds are protected",
      protected.size() <= 200,
      message: "Too many kinds are protected.",
    )
  }
}
