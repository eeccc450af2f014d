# Phones That Can't Go Back

This is an HTTP service that queues test jobs for a lab of phones. It matches each job to a phone by
model, version, screen, charge and heat, and saves rare phones for the jobs that need them. When
jobs pile up for a system version that the lab lacks, it proposes an upgrade and shows what would be
lost, since an upgrade can't be undone.

It has three kinds of caller:
- A **developer** submits a job, which names a test and the conditions that a phone has to meet, and
  later reads its result.
- A **manager** registers the phones, protects the kinds of phone that the lab must keep, and
  approves upgrades. A manager can also do all that a developer can.
- A **phone** reports its version, charge and heat as it claims work. It's told to run a job, to
  upgrade or to wait, and it sends back each job's result.

## Running it

Build the server, and start it with a token for each person:

    stet build
    MANAGER_TOKENS=mia:change-this-manager-token DEVELOPER_TOKENS=dev:change-this-developer-token tmp/main

This example takes a job from an empty lab to its result. Run it in another shell, with bash. The
replies are shown after `#>`, and `…` stands for ids, times and the fields that don't matter here.

    as() { curl -s -w '\n' -H "Authorization: Bearer $1" "127.0.0.1:8080$2" "${@:3}"; }
    field() { sed "s/.*\"$1\":\"\([^\"]*\)\".*/\1/"; }
    MIA=change-this-manager-token DEV=change-this-developer-token

The manager registers a phone at version 14, and gets its key, which is shown only once. The phone
says that it could install 15, and there's no work for it yet.

    KEY=$(as $MIA /phones --json '{"name":"shelf-1","system":"android","model":"pixel-8","screen":6.2,"version":"14"}' | field key)
    as $KEY /phone/claim --json '{"version":"14","battery":90,"temperature":28.5,"offered_versions":["15"]}'
    #> {"action":"wait"}

The developer submits three jobs that need version 15. No phone could run them, so each is told
which of its conditions is at fault, and waits.

    for i in 1 2 3; do as $DEV /jobs --json '{"test":"checkout","needs":{"models":["pixel-8"],"min_version":"15"}}'; done
    #> {"id":"…","status":"waiting",…,"phones":{"matching":0,"ready":0},"clashes":[["version"]]}

Three jobs are enough for the lab to propose an upgrade. The manager sees that it would take the
last phone at version 14, and approves it.

    as $MIA /proposals
    #> {"proposals":[{"phone":"shelf-1","from":"14","to":"15","verdict":"worthwhile","gained_jobs":[…],"losses":{"recent_jobs":0,"is_last_of_version":true,"is_last_of_model":true},…}],"blocked":[]}
    as $MIA /phones/shelf-1/upgrade --json '{"version":"15"}'
    #> {"phone":"shelf-1","from":"14","to":"15","approved_by":"mia","status":"approved"}

The phone's next claim tells it to upgrade. When it comes back at 15, it gets the first job.

    as $KEY /phone/claim --json '{"version":"14","battery":90,"temperature":28.5,"offered_versions":["15"]}'
    #> {"action":"upgrade","version":"15"}
    as $KEY /phone/claim --json '{"version":"15","battery":70,"temperature":33}'
    #> {"action":"run_job","job":"…","test":"checkout","deadline":"…"}

A phone that claims again gets the job that it holds, which is a handy way to get its id here. The
phone sends its result, and the developer reads it.

    JOB=$(as $KEY /phone/claim --json '{"version":"15","battery":70,"temperature":33}' | field job)
    as $KEY /phone/jobs/$JOB/result --json '{"passed":true,"summary":"12 tests passed"}'
    as $DEV /jobs/$JOB
    #> {"id":"…","status":"passed",…,"run":{"phone":"shelf-1","version":"15",…},…,"summary":"12 tests passed"}

## Settings

`MANAGER_TOKENS` and `DEVELOPER_TOKENS` are each a comma-separated list of `name:token`. The server
listens on `HOST`:`PORT` (127.0.0.1:8080), and keeps its data in the folder `DATA` (data/).

That data all has to fit in memory, where each job of the last 30 days takes up to a few KB. So
while `MAX_CANCELED_JOBS` (10,000) or more of a person's jobs are in the history as canceled, their
`POST /jobs` gets 409 `too_many_canceled`. Any value but a positive whole number stops the server
from starting.

## Routes

| Who | Route | What it does |
|-|-|-|
| Any person | `POST /jobs` | Queues `{test, needs?, min_battery?, max_temperature?, time_limit_minutes?, rerun_failure?, urgent?}` |
| | `GET /jobs`, `/history`, `/jobs/:id` | Shows open jobs, ended jobs or one job |
| | `POST /jobs/:id/cancel` | Cancels their own job, or anyone's for a manager |
| | `GET /phones`, `/phones/:name`, `/protected-kinds` | Shows the lab |
| | `GET /phones/:name/upgrade` | Says if its upgrade is `approved`, `held` (and by what) or `issued` |
| A manager | `POST /phones`, `DELETE /phones/:name` | Registers `{name, system, model, screen, version}`, or retires a phone |
| | `POST /phones/:name/key` | Replaces its key |
| | `PUT`, `DELETE /phones/:name/bench` | Takes a phone out of service with `{reason}`, or returns it |
| | `PUT`, `DELETE /protected-kinds/:name` | Protects the kind in the body, or stops |
| | `GET /proposals` | Lists safe upgrades that are in demand, best first, those that are `blocked`, and any approvals that have `stalled` |
| | `GET /phones/:name/what-if?version=` | Assesses any one upgrade, in place of any that the phone has |
| | `POST`, `DELETE /phones/:name/upgrade` | Approves `{version}`, or withdraws that. An unsafe one gets 409 and its `obstacles` |
| A phone | `POST /phone/claim` | Reports `{version, battery, temperature, offered_versions?}`, and gets an `action`: `run_job`, `upgrade` or `wait` |
| | `POST /phone/report` | Reports the same while it's busy, and gets the `job` that it still holds, if any |
| | `POST /phone/jobs/:id/result` | Gives its job's result, as `{passed, summary?}` |
| | `POST /phone/upgrade-failure` | Says that it couldn't install `{version}` |

`/jobs` and `/history` come in pages. They take a `?limit=` from 1 to 200, which is 50 by default,
and `?from=` with the last page's `next`. An unknown `from` gives the first page. People's writes
take an `Idempotency-Key` header.

A phone claims only when it's neither testing nor installing, and reports or claims at least every
15 minutes. Its requests are safe to repeat.

## How the lab works

NOTES.md lists the rules that must always hold, and has the finer points that aren't given here.

### Jobs

A job's `needs` and a protected kind have any of `system`, `models`, `min_version`, `max_version`,
`min_screen` and `max_screen`. Ranges include their ends, and a `max_version` of "17" takes in
17.4.1. Screens are in inches, battery in percent and heat in °C.

A job's `test` has up to 1,000 bytes, and a result's `summary` up to 2,000. More gets 400, so **a
job whose summary is too long times out** unless its phone sends a shorter one.

A job times out if it passes its time limit, or if its phone claims again while it's too warm or too
low for it. It goes back in the queue twice, and the third time it ends as `timed_out`.

### Rare phones

Among ordinary jobs, a free phone takes the one that the fewest phones could run. For such a job's
first five minutes, a rare phone also leaves it to a commoner one that could run it.

While a job is waiting for a rare phone to charge or cool, that phone leaves other work to phones
that can do it, and is told to `wait` if nothing else remains. The lab can't know whether a phone
will ever reach a job's limits. So **a job with an impossible `min_battery` or `max_temperature`
keeps its phones from ordinary work until it's canceled.**

### Urgent jobs

A free phone takes an `urgent` job ahead of ordinary ones, and doesn't leave it to a commoner phone.
It interrupts no running job, and an upgrade that's due still comes first. A person may have five
open urgent jobs, and another gets 409 `too_many_urgent`.

**For its first five minutes, rare phones are still saved from an urgent job** that other phones
could run, even busy ones: a phone first takes any job that has no other phone to rely on, and is
still left to charge or cool for a job that needs it. From then on the job is *pressing*. Any free
phone that could run it, and has no safe upgrade, takes it ahead of every job that isn't.

### Upgrades

An upgrade is *safe* if the phone's latest report offers that version, and it would neither strand
an open job, waiting or running, nor take the last phone of a protected kind. It's judged when it's
approved, and again each time it's sent. If it has become unsafe, it's `held`, and the phone goes on
with jobs.

A phone whose upgrade is approved and safe rests until it has 50% and is at most 40 °C. No job is
left to it meanwhile, but it takes one that has waited 30 minutes if no phone without an approved
upgrade meets that job's conditions.

A phone's upgrade may skip the versions that a job wants only if another online phone has such a
version, has been told to install one, or offers one. That offer doesn't count if it's the last
version to have failed on that phone, or would take the phone out of a protected kind, however many
phones that kind has. This blocks some skips that would have been harmless. The manager can upgrade
a phone to the wanted version first. It makes no difference whether the skipping phone offers that
version, so **a job for a version that nobody can get blocks upgrades past it until it's canceled.**

### Stalled upgrades

`/proposals` waits for an approved phone for at most **two hours** from its approval, and not while
it's benched, even if it has been told to upgrade. Jobs that waited for it then have no phone, so
it's listed as `stalled`, and another can be proposed. Its approval still stands, so **a stalled
phone may still finish,** and approving another can leave both on the new version.

A phone that has an upgrade isn't proposed for another. So if it isn't on its way, and three jobs
with no phone want some other version that it offers, it's `stalled` too. Unless it has been told
to upgrade, the manager can withdraw its approval, and then see what's proposed.

### The bench

A benched phone gives its job back, and every claim gets `wait` until a manager returns it. It
counts as offline, so no job or upgrade relies on it. Unlike retiring it, that doesn't make the lab
propose an upgrade to replace the version that it has.

### Second runs and strikes

When a job with `rerun_failure` fails, it goes back in the queue for one more run, if another phone
of its kind is online, in service and not told to upgrade. It then shows its `first_failure`, and
the phone that failed it no longer counts as fitting it.

If the second run passes, the phone that failed it gets one of its `strikes`, and the fifth benches
it. Passing a job or returning to service clears them, and the phone's earlier failures then earn no
more. Failures alone never bench a phone, since a bad build fails everywhere. But **a real bug that
only one phone shows can bench it,** so read its jobs' `first_failure` before blaming the phone.

## What's proved, and what's only tested

These main promises are proved:
- A job starts only on a phone that's in service and meets all of its conditions, by that phone's
  recorded report.
- An upgrade is only approved, and only issued, if at that moment it would strand no open job and
  take no protected kind's last phone. Only a manager approves one, and no phone's version goes
  down.
- A waiting job that no phone fits is told exactly which of its conditions clash.
- A job stays as it was submitted until it ends, and is then kept unchanged for 30 days.
- A free phone with no safe upgrade first takes a job that can rely only on it, unless it could run
  a pressing job, which goes first. No running job is interrupted for an urgent one.
- The upgrades that are proposed are safe together, while the lab is otherwise unchanged.

It's only tested that the best upgrades are proposed, or any at all, that callers are signed in
rightly, that timeouts happen on time, and that the lab recovers from a crash. **Nothing bounds how
long a job waits.**

The proofs take the store, the clock and each phone's word on trust. They start once a request has
been read and its caller is known, and stop where a reply is turned into JSON. They say nothing of a
request that panics, that the disk fails or that finds the store full. Wherever they speak of a
job's phones, they leave out the one that has failed it.

The rest of this page gives each proof and where it stops. "The rules" are those above and in
NOTES.md, which also defines *needed* and *spare*.

### Jobs and their runs

These are proved of every route and background task, and also checked on every change:
- A job starts only as the first promise says, and a second run is never on the phone that failed
  the first.
- A job stays as it was submitted, urgent or not, and leaves the queue only for the history, where
  it's kept unchanged for 30 days.
- Only the phone that holds a job gives its result, and only its owner or a manager cancels it.
- A running job goes back to the queue only on a timeout, on its first failure, or when its phone is
  benched, is retired or reports a new version. In those last three cases the phone never keeps it.
- A job's timeouts never go down, and it's never left open with a third.
- A job gets at most one first failure, from the phone that held it, and only if it asked for a
  second run.
- No job is accepted from someone who has `MAX_CANCELED_JOBS` or more canceled jobs in the history,
  and nobody gets a sixth open urgent job.

These are proved of the requests that they're about:
- Within the limits on sizes, canceled jobs and urgent jobs, a valid job is queued with the
  conditions and urgency that were sent.
- A waiting job is shown clashes just when no phone fits its system, model, version and screen.
  They're exactly the smallest sets of those four that no phone meets. Offline and benched phones
  count, and charge and heat never clash, so a job with no clashes may still never run.
- A result and a timeout are each recorded as the rules say. A failed job gets a second run just
  when they say so, and repeating its first failure isn't refused and changes nothing.

It's only tested that a job gets the right time limit and time of submission, that only a deadline
or its own phone's claim times it out, and that the route for results and the timer pass on the
right values.

### Phones, the bench and strikes

These are proved of every route and background task, and also checked on every change:
- Only a manager registers or retires a phone, or changes a key or what's protected.
- Only a phone reports for itself. Its version never goes down, and its hardware never changes.
- Only a manager or a fifth strike benches a phone, and only a manager returns it.
- A phone gets a strike only while it's in service, and as a job that it failed passes.

These are proved of the requests that they're about:
- Within the limits on sizes, a new phone or a protected kind is stored as it was sent. Any
  registered phone can be benched, with the reason that was sent.
- A report is recorded as it was sent, less any offered version that isn't newer. One of an older
  version changes nothing, and no other report or claim is refused.
- A pass clears its own phone's strikes. If it's a second run, the phone that failed the first gets
  a strike, unless it's benched or that failure has been forgiven. The fifth strike benches it. No
  failure strikes or benches a phone.

It's only tested that failures are forgiven just when the phone passes a job, is returned or is
retired.

### What a phone is told to do

It's proved that a claim records its report first. A benched phone is then told to wait, and any
other is answered from all of the stored phones and jobs:
1. It gets the job that it holds again, if it still meets the conditions, whatever urgent jobs are
   waiting. If it doesn't, the job has a timeout, and the phone is free.
2. Or, if its upgrade is safe, it's told to upgrade once it's charged and cool. Until then it gets
   only a job that has waited 30 minutes and that no phone without an upgrade could run now, and
   waits if it could run none of those.
3. Or else it gets the job that the rules choose, and waits only if there's none.

In that third case, these are proved too:
- If it could run a waiting job that's pressing, it's given such a job, whatever else needs it.
- Otherwise, if any waiting jobs can rely only on this phone, it takes one of them, even ahead of a
  new urgent job that has another phone. No other phone with an approved upgrade is relied on. Among
  those jobs, urgent ones go first, and then any that no other phone could run now.
- A needed phone is given no new job that a spare phone could run, unless it's pressing. Apart from
  that, a phone isn't kept idle beside a job that it could run and that's urgent or has waited five
  minutes.
- Apart from those rules, no ordinary job is taken ahead of an urgent one that it could run. Urgency
  changes nothing among jobs that are equally urgent, as they all are while none is.

Two more are proved of the phones together:
- If phones with no safe or issued upgrade could run a waiting job, at least one of them keeps it
  among its choices, so they never leave it to a phone that's resting. But the one that keeps it may
  be busy, or take any number of other jobs first. Even a pressing job waits for running jobs,
  upgrades and other pressing jobs.
- Once a job has waited 30 minutes, the phones that could run it aren't all kept idle, whatever
  upgrades are approved for them. One is told to run a job, perhaps another, or to upgrade.

It's only tested that an exact tie goes to the first job in the queue.

### Upgrades and proposals

These are proved of every route and background task, and also checked on every change:
- An upgrade is only approved and issued as the second promise says. That never relies on a benched
  phone, and no upgrade is issued to one.
- An approval keeps the time that it was made. It stands until a manager withdraws it, or the phone
  is retired, reaches that version or reports a new failure.
- An issued upgrade isn't withdrawn. Only the phone itself, or retiring it, can end one.

These are proved of a safe upgrade:
- If a job or a protected kind would keep a phone whichever pending upgrades succeed or fail, it
  still would once another safe one is approved.
- If it takes a phone past every version at which it would fit a job, offered or not, then another
  online phone has such a version, has been told to install one, or offers one.
- If a phone has or offers a version that a job could run on, then afterward some phone still has or
  offers one, or has been told to install it. If that's another phone's offer, it isn't of a version
  that the phone is protected from or last failed to install. **The phone may still be protected
  later, or fail when it tries.**

These are proved of the requests that they're about:
- For a phone that has no upgrade yet, a safe approval is saved and gets 201, and an unsafe one gets
  409 and changes nothing. A failed upgrade is recorded as the rules say.
- An assessment's obstacles, gained jobs, losses and verdict follow the rules, given the recent
  jobs, which are jobs in the history that passed or failed.
- Each proposal is safe, whichever of the others are approved and in whatever order, while the lab
  is otherwise unchanged.
- A job that no phone fits counts as having none, unless a phone that's in service was approved for
  it in the last two hours. `stalled` names just the phones that the rules say.

It's only tested that the best upgrades are proposed, or any at all, and that a pile always shows up
in `/proposals` in one way or another once the approvals are two hours old. So is that the recent
jobs are the latest 10,000, each counted once, and that the route for a failed upgrade passes on the
right values.

### What else isn't proved

The limits on sizes, and that a phone holds one job at a time, are only checked on every change. So
whenever a job is accepted, its owner's open and canceled jobs total at most `MAX_CANCELED_JOBS`
plus 2,500, but the 2,500 is checked and not proved.

These are only tested:
- Sign-in, and so who counts as a manager or as a phone, and who may read what.
- That a key is shown once, and is neither saved nor logged. Only src/state.stet can read its hash.
- Reading settings, versions and other JSON, the rest of what replies show, and that the routes for
  jobs, what-ifs and proposals show what the proved functions return.
- That timeouts and expiry happen on time, requests that overlap, and recovery from crashes and disk
  faults.

## Timing `/proposals`

test/full_labs.stet checks what's proposed in four labs, three of them full. Given a second build,
it also asks the two by turns, 30 times in each lab, and prints their quickest times. That takes
a minute or two, and needs ports 8080 and 8081.

    stet build -o tmp/old    # before your change
    stet build               # after it
    BASELINE=$PWD/tmp/old PROGRAM=$PWD/tmp/main URL=http://127.0.0.1:8080 stet run test/full_labs.stet
