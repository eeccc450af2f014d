// The stored data. Every change to it has to pass `State.rules`, which calls those in rules/.
import error
import server/saved_state { Tx }
import server/store
import ./access
import ./matching { Kind }
import ./phones { Member, Phone }
import ./queue { EndedJob, Job }
import ./rules/bench as bench_rules
import ./rules/jobs as job_rules
import ./rules/phones as phone_rules
import ./rules/runs as run_rules
import ./rules/upgrades as upgrade_rules
import ./safety { Lab, Move, Obstacles }
import ./stored_safety

pub data KeyIndexes { hash: store.Index<Text> }

pub KeyIndexes is store.Indexes<Text, Text> {
  fn add_keys(edit self, _phone: Text, hash: Text) { @hash.add_unique(hash) }
}

pub data JobIndexes {
  owner: store.Index<Text>,
  owner_if_urgent: store.Index<Text>,
  phone: store.Index<Text>,
  deadline: store.Due,
}

pub JobIndexes is store.Indexes<Text, Job> {
  fn add_keys(edit self, _id: Text, job: Job) {
    @owner.add(job.owner)
    if job.urgent { @owner_if_urgent.add(job.owner) }
    @deadline.add(job.deadline())
    if job.run is some(run) { @phone.add_unique(run.phone) }  // A phone holds one job at a time.
  }
}

pub data HistoryIndexes { expires: store.Due, owner_if_canceled: store.Index<Text> }

pub HistoryIndexes is store.Indexes<Text, EndedJob> {
  fn add_keys(edit self, _id: Text, ended: EndedJob) {
    @expires.add(ended.ended_at + queue.history_length)
    if ended.outcome is :canceled { @owner_if_canceled.add(ended.job.owner) }
  }
}

pub type State {
  pub phones: store.Table<Text, Phone> = store.Table(),  // by name

  // The hash of each phone's key, by the phone's name. It's private, so that no reply can show one.
  keys: store.Table<Text, Text, store.InMemory, KeyIndexes> = store.Table(),

  // A job is here while it's open, and then moves to `history` under the same id.
  pub jobs: store.Table<Text, Job, store.InMemory, JobIndexes> = store.Table(),
  pub history: store.Table<Text, EndedJob, store.InMemory, HistoryIndexes> = store.Table(),

  pub protected: store.Table<Text, Kind> = store.Table(),  // by name
}

pub State is store.Tables

pub fn State.empty() -> State { State {} }

pub const database = saved_state.Database<State>.new()

pub fn State.phone(self, name: Str) -> Phone { error.found(@phones.get(name)) }

pub fn State.phone_with_key(self, hash: Str) -> Text? {
  (name, _) = try @keys.find(it => it.hash, hash)
  name
}

pub fn State.set_key(edit self, phone: Str, take hash: Text) { @keys.put(phone, hash) }

pub fn State.retire(edit self, phone: Str) {
  @take_job_from(phone)
  @phones.remove(phone)
  @keys.remove(phone)
}

// Nothing has changed but phones and open jobs.
pub spec fn State.differs_only_in_work(self, before: State) -> Bool {
  identical(self, State { ..before, phones: @phones, jobs: @jobs })
}

pub spec fn State.differs_only_in_work_or_history(self, before: State) -> Bool {
  identical(self, State { ..before, phones: @phones, jobs: @jobs, history: @history })
}

pub spec fn State.holds(self, phone: Str, id: Str) -> Bool { @jobs.row(id)?.run?.phone == phone }

pub fn State.job_held_by(self, phone: Str) -> (Text, Job)? {
  claim if result is some((id, job)) { @holds(phone, id) and @jobs.row(id) == job }
  claim every id: Text {
    if @holds(phone, id) { result is some((found, _)) and found == id }
  }

  @jobs.find(it => it.phone, phone)
}

// Puts the phone's job, if it has one, back in its old place in the queue.
pub fn State.take_job_from(edit self, phone: Str) {
  claim @has_job_back(old self, phone)
  claim identical(self, State { ..old self, jobs: @jobs })

  (id, job) = @job_held_by(phone) else return
  @jobs.put(id, Job { ..job, run: none })
}

// The jobs are those of `before`, except that any which the phone held is waiting again.
pub spec fn State.has_job_back(self, before: State, phone: Str) -> Bool {
  every id: Text {
    if before.jobs.row(id) is some(job) and job.run?.phone == phone {
      @jobs.row(id) == Job { ..job, run: none }
    } else {
      @jobs.row(id) == before.jobs.row(id)
    }
  }
}

pub fn State.end_job(edit self, id: Str, take ended: EndedJob) {
  @jobs.remove(id)
  @history.insert(id, ended)
}

// How many of this person's jobs are in the history as canceled, whoever canceled them.
pub fn State.canceled_count(self, owner: Str) -> Int {
  spec counted = @history.rows_with(it => it.owner_if_canceled, owner)
  claim result == min(counted.size(), 1 << 50)
  claim every id: Text {
    counted.has(id)
      == (@history.row(id) is some(ended)
        and ended.outcome is :canceled
        and ended.job.owner == owner)
  }

  @history.count_by(it => it.owner_if_canceled, owner)
}

// How many of this person's open jobs, waiting or running, are urgent.
pub fn State.urgent_count(self, owner: Str) -> Int {
  spec counted = @jobs.rows_with(it => it.owner_if_urgent, owner)
  claim result == min(counted.size(), 1 << 50)
  claim every id: Text {
    counted.has(id) == (@jobs.row(id) is some(job) and job.urgent and job.owner == owner)
  }

  @jobs.count_by(it => it.owner_if_urgent, owner)
}

// The clock may have been set back since the job came due, so this looks at the time again.
pub fn State.forget_if_expired(edit self, id: Str, now: Moment) {
  ended = @history.get(id) else return
  if now - ended.ended_at >= queue.history_length { @history.remove(id) }
}

// The phones that dispatch counts, which are all but those that have been told to upgrade.
pub fn State.fleet(self) -> List<Member> {
  claim result == @phones.entries()
    .map(((name, phone)) => Member { name, phone })
    .filter(member => member.phone.upgrade?.is_issued != true)

  claim every member in result {
    member.phone.upgrade?.is_issued != true and @phones.row(member.name) == member.phone
  }

  claim every name: Text {
    if @phones.row(name) is some(phone) and phone.upgrade?.is_issued != true {
      result.has(Member { name, phone })
    }
  }

  members = @phones.all().to_list().map(((name, phone)) => Member { name, phone })
  members.filter(member => not member.phone.is_upgrading())
}

pub fn State.open_jobs(self) -> Map<Text, Job> {
  claim every id: Text { result.get(id) == @jobs.row(id) }

  @jobs.all().to_map()
}

pub fn State.lab(self) -> Lab {
  claim every key: Text { result.phones.get(key) == @phones.row(key) }
  claim every key: Text { result.jobs.get(key) == @jobs.row(key) }
  claim every key: Text { result.protected.get(key) == @protected.row(key) }

  Lab { phones: @phones.all().to_map(), jobs: @open_jobs(), protected: @protected.all().to_map() }
}

spec fn State.has_run(self, kind: Kind) -> Bool {
  any id: Text {
    @history.row(id) is some(ended)
      and ended.outcome is :passed | :failed
      and ended.job.conditions.kind == kind
  }
}

// The kinds that the last 10,000 jobs to get a result asked for, as far back as the history goes.
pub fn State.recent_kinds(self) -> List<Kind> {
  claim every kind in result { @has_run(kind) }
  claim result.size == 10_000 or every kind: Kind {
    if @has_run(kind) { result.has(kind) }
  }

  var kinds = List<Kind>()
  for row in @history.all_by(it => it.expires.index).reversed() {
    invariant every id: Text {
      if @history.row(id) is some(seen) and seen.outcome is :passed | :failed {
        _rest.rows_left().has(id) or kinds.has(seen.job.conditions.kind)
      }
    }

    ended = row.value()
    if ended.outcome is :passed | :failed { kinds.push(ended.job.conditions.kind) }
    if kinds.size == 10_000 { break }
  }

  kinds
}

pub fn State.obstacles(self, move: Move, now: Moment) -> Obstacles {
  claim result.are_none() == stored_safety.is_safe(self, move, now)

  safety.obstacles(move, @lab(), now)
}

pub State is saved_state.Stored {
  // A phone's key may be replaced while its request is under way.
  fn check_caller(self, user: saved_state.AppUser, _now: Moment) {
    hash = user.key_hash else return
    if @phone_with_key(hash) is none { fail error.new(401, code: "key_revoked") }
  }

  fn rules(before: State, after: State, edit tx: Tx) {
    // A new table won't compile until it's listed here, so that it isn't left without rules.
    State { phones, keys, jobs: _, history: _, protected } = after

    // This rule is here because `keys` is private. Its `proved require` is also what passes those
    // in rules/ on to every route, so this function needs at least one of its own.
    only_managed = access.is_manager(tx)
      or (protected.all_changes(before.protected, (_, _, _) => false)
        and keys.all_changes(before.keys, (_, _, _) => false)
        and phones.all_changes(
          before.phones,
          (name, _, _) => phones.has(name) == before.phones.has(name),
        ))

    kept_only_managed = tx.keeps_rule(
      "only a manager changes the lab's phones, keys or protected kinds",
      only_managed,
    )
    proved require kept_only_managed

    job_rules.keep(before, after, edit tx)
    run_rules.keep(before, after, edit tx)
    phone_rules.keep(before, after, edit tx)
    upgrade_rules.keep(before, after, edit tx)
    bench_rules.keep(before, after, edit tx)
  }
}
