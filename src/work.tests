// These tests draw whole labs, and compare each order with a plain reading of README.md and
// NOTES.md that's written apart from the claims.
import ./matching { Conditions, Kind }
import ./queue { Run }
import ./samples { benched, between, failed_on, job, now, phone }

// With so few kinds, phones are often identical, and jobs often compete for them.
type Health = fine | warm | low | flat | silent | benched
type Stage = approved | issued
data SmallPhone { is_pixel: Bool, is_old: Bool, health: Health, upgrade: Stage?, is_busy: Bool }

type Wants = any_phone | old_phone | a_pixel
type Limit = easy | cool | charged
type Place = Int where 0 <= it <= 2
data SmallJob { wants: Wants, limit: Limit, failed_by: Place? = none, urgent: Bool = false }

type Phones = List<SmallPhone> where it.size <= 7
type Jobs = List<SmallJob> where it.size <= 4

fn SmallPhone.build(self) -> Phone {
  (model, major) = (if @is_pixel { "pixel" } else { "moto" }, if @is_old { 9 } else { 14 })
  built = match @health {
    :fine => phone(model, major)
    :warm => phone(model, major, temperature: 36)
    :low => phone(model, major, battery: 60)
    :flat => phone(model, major, battery: 10)
    :silent => Phone { ..phone(model, major), reading: none }
    :benched => benched(phone(model, major))
  }

  stage = @upgrade else return built
  upgrade = Upgrade { to: built.offered[0], approved_by: "mia", is_issued: stage is :issued }
  Phone { ..built, upgrade }
}

fn SmallJob.build(self, age: Duration) -> Job {
  kind = match @wants {
    :any_phone => Kind {}
    :old_phone => between(9, 9)
    :a_pixel => Kind { models: ["pixel"] }
  }

  conditions = match @limit {
    :easy => Conditions { kind }
    :cool => Conditions { kind, max_temperature: 30 }
    :charged => Conditions { kind, min_battery: 80 }
  }

  built = Job { ..job(age: age), conditions, urgent: @urgent }
  if @failed_by is some(i) { failed_on("p{i}", built) } else { built }
}

// Few drawn labs have no urgent job, so each is also tried with none.
fn with_and_without_urgency(jobs: Jobs) -> Jobs {
  if each(true, false) { jobs } else { jobs.map(small => SmallJob { ..small, urgent: false }) }
}

// Those of these phones that the job counts, which are all but one that has failed it.
fn left_for(one: Job, phones: Map<Text, Phone>) -> Map<Text, Phone> {
  phones.filter((name, _) => one.first_failure?.phone != name)
}

fn able_for(one: Job, phones: Map<Text, Phone>) -> Map<Text, Phone> {
  left_for(one, phones).filter((_, other) => one.conditions.are_met_by(other, now()))
}

// Every lab has a job that any phone could run. A busy phone is running one that needs it cool.
fn stored(phones: Phones, jobs: Jobs, age: Duration) -> State {
  var state = State.empty()
  state.jobs.put("smoke", job(age: age))
  for i, small in jobs { state.jobs.put("j{i}", small.build(age + 1s * i)) }
  for i, small in phones {
    built = small.build()
    state.phones.put("p{i}", built)
    if small.is_busy {
      run = Run { phone: "p{i}", version: built.specs.version, started_at: now() }
      held = SmallJob { wants: if small.is_old { :old_phone } else { :any_phone }, limit: :cool }
      state.jobs.put("held-{i}", Job { ..held.build(age), run })
    }
  }

  state
}

fn is_pressing(one: Job) -> Bool { one.urgent and now() - one.submitted_at >= 5m }

// The waiting jobs that the phone may be given. This is NOTES.md's rule, as plainly as it can be
// put.
fn open_to(name: Str, state: State) -> List<Text> {
  claimer = state.phone(name)
  waiting = state.jobs.all().to_map().filter((_, one) => one.run is none)

  // By claiming, a phone shows that it missed any order to upgrade.
  by_name = state.phones.all().to_map()
  in_service = by_name.filter((_, one) => one.bench is none)
  counted = in_service.filter((key, one) => key == name or not one.is_upgrading())
  needed = waiting.values().flat_map(one => {
    fitting = left_for(one, counted).filter((_, other) => one.conditions.kind.includes(other.specs))
    is_awaited =
      able_for(one, counted).is_empty() and fitting.count((_, other) => other.is_online(now())) < 4
    if is_awaited { fitting.keys() } else { List<Text>() }
  })

  waiting
    .filter((_, one) => {
      able = able_for(one, counted)
      has_spare = able.any((key, other) => not needed.has(key) and other.upgrade is none)
      is_left = not one.urgent and now() - one.submitted_at < 5m and able.any((key, other) => {
        other.upgrade is none
          and not (needed.has(key) and has_spare)
          and identical_to(other, counted.values()) > identical_to(claimer, counted.values())
      })

      is_passed_over = is_left or (needed.has(name) and has_spare)
      able.has(name) and (is_pressing(one) or not is_passed_over)
    })
    .keys()
}

fn identical_to(one: Phone, counted: [Phone]) -> Int {
  min(4, counted.count(other => other.specs == one.specs and other.is_online(now())))
}

// Of these jobs, the one that NOTES.md says the phone takes.
fn first_choice(name: Str, ids: [Text], state: State) -> Text? {
  jobs = state.open_jobs()
  usual_choice(name, ids.filter(id => is_pressing(jobs[id])), state)
    else usual_choice(name, ids, state)
}

fn usual_choice(name: Str, ids: [Text], state: State) -> Text? {
  (by_name, jobs) = (state.phones.all().to_map(), state.open_jobs())
  needing = ids.filter(id => {
    able_for(jobs[id], by_name).all((key, other) => key == name or other.upgrade is not none)
  })

  urgent = ids.filter(id => jobs[id].urgent and (needing.is_empty() or needing.has(id)))
  narrowest(name, urgent, state) else narrowest(name, ids, state)
}

fn narrowest(name: Str, ids: [Text], state: State) -> Text? {
  (by_name, jobs) = (state.phones.all().to_map(), state.open_jobs())
  ids.min_by(id => {
    others = able_for(jobs[id], by_name).filter((key, _) => key != name)
    working = 1 + others.count((_, one) => one.upgrade is none)
    not_told = 1 + others.count((_, one) => not one.is_upgrading())
    (min(working, 4), min(not_told, 4), jobs[id].submitted_at)
  })
}

fn has_safe_upgrade(name: Str, state: State) -> Bool {
  one = state.phone(name)
  one.upgrade is some(upgrade)
    and state.obstacles(Move { name, phone: one, to: upgrade.to }, now()).are_none()
}

test "a free phone takes its first choice of the jobs that it doesn't leave to others, or waits" (
  phones: Phones,
  drawn: Jobs,
) {
  jobs = with_and_without_urgency(drawn)
  age = each(0s, 5m - 2s, 5m)  // Each drawn job is a second older than the one before it.
  for i, small in phones {
    var state = stored(phones, jobs, age)
    name = "p{i}"
    if small.is_busy or has_safe_upgrade(name, state) { continue }
    expected = first_choice(name, open_to(name, state), state)
    match next_order(edit state, name, now()) {
      :run_job(id, _) => expect expected == id
      :wait => expect expected is none
      :upgrade(_) => panic("it has no safe upgrade")
    }
  }
}

test "of the phones that could run a job, not all are told to wait" (phones: Phones, drawn: Jobs) {
  jobs = with_and_without_urgency(drawn)
  age = each(0s, 5m)
  all_free = phones.map(small => SmallPhone { ..small, is_busy: false })  // so that each can ask
  lab = stored(all_free, jobs, age)
  for _, one in lab.jobs.all().to_map() {
    able = able_for(one, lab.phones.all().to_map())

    staying = able.filter((name, _) => not has_safe_upgrade(name, lab))
    if staying.is_empty() { continue }

    expect staying.keys().any(name => {
      var state = stored(all_free, jobs, age)
      next_order(edit state, name, now()) is :run_job(_, _)
    })
  }
}

test "a resting phone takes just the jobs that have waited 30 minutes and have no working phone" (
  phones: Phones,
  drawn: Jobs,
) {
  jobs = with_and_without_urgency(drawn)
  age = each(30m - 2s, 30m)  // Each drawn job is a second older than the one before it.
  for i, small in phones {
    var state = stored(phones, jobs, age)
    name = "p{i}"
    if small.is_busy or not has_safe_upgrade(name, state) { continue }
    var claimer = state.phone(name)
    if edit claimer.reading is some(reading) { reading.battery = min(reading.battery, 45) }
    state.phones.put(name, claimer)

    overdue = state.open_jobs().filter((_, one) => {
      able = able_for(one, state.phones.all().to_map())
      one.run is none
        and now() - one.submitted_at >= 30m
        and able.has(name)
        and able.all((_, other) => other.upgrade is not none)
    })

    expected = first_choice(name, overdue.keys(), state)
    match next_order(edit state, name, now()) {
      :run_job(id, _) => expect expected == id
      :wait => expect expected is none
      :upgrade(_) => panic("it's too low to upgrade")
    }
  }
}

test "a benched phone is told to wait, and keeps its upgrade" (phones: Phones, jobs: Jobs) {
  for i, _ in phones {
    var state = stored(phones, jobs, 1h)
    name = "p{i}"
    claimer = benched(state.phone(name))
    state.phones.put(name, claimer)
    expect next_order(edit state, name, now()) is :wait and state.job_held_by(name) is none
    expect state.phone(name).upgrade?.to == claimer.upgrade?.to
  }
}
