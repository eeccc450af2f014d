# Phones That Can't Go Back

An HTTP service that queues test jobs for a lab of phones. It matches each job to a phone by model,
version, screen, charge and heat, and saves rare phones for the jobs that need them. When jobs pile
up for a version that the lab lacks, it proposes an upgrade and shows what would be lost, since an
upgrade can't be undone. NOTES.md has the exact rules and thresholds.

## Running it

    stet build
    MANAGER_TOKENS=mia:change-this-manager-token DEVELOPER_TOKENS=dev:change-this-developer-token tmp/main

Each of those settings is a comma-separated list of `name:token`. It listens on `HOST`:`PORT`
(127.0.0.1:8080), and keeps its data in the folder `DATA` (data/). In another shell:

    as() { curl -s -w '\n' -H "Authorization: Bearer $1" "127.0.0.1:8080$2" "${@:3}"; }
    MIA=change-this-manager-token DEV=change-this-developer-token

    # Register a phone. Its key is shown only once.
    KEY=$(as $MIA /phones --json '{"name":"shelf-1","system":"android","model":"pixel-8","screen":6.2,"version":"14"}' |
      sed 's/.*"key":"\([^"]*\)".*/\1/')
    as $KEY /phone/claim --json '{"version":"14","battery":90,"temperature":28.5,"offered_versions":["15"]}'

    # No phone could run these, so each is told "clashes":[["version"]], and waits.
    for i in 1 2 3; do as $DEV /jobs --json '{"test":"checkout","needs":{"models":["pixel-8"],"min_version":"15"}}'; done

    # See the proposal, and approve it. The phone is told to upgrade, and then gets a job.
    as $MIA /proposals
    as $MIA /phones/shelf-1/upgrade --json '{"version":"15"}'
    as $KEY /phone/claim --json '{"version":"14","battery":90,"temperature":28.5,"offered_versions":["15"]}'
    as $KEY /phone/claim --json '{"version":"15","battery":70,"temperature":33}'

## Routes

| Who | Route | What it does |
|-|-|-|
| Any person | `POST /jobs` | Queues `{test, needs?, min_battery?, max_temperature?, time_limit_minutes?}` |
| | `GET /jobs`, `/history`, `/jobs/:id` | Shows open jobs, ended jobs or one job. Lists take `?limit=`, and `?from=` with the last page's `next` |
| | `POST /jobs/:id/cancel` | Cancels their own job, or anyone's for a manager |
| | `GET /phones`, `/phones/:name`, `/protected-kinds` | Shows the lab |
| | `GET /phones/:name/upgrade` | Says if its upgrade is `approved`, `held` (and by what) or `issued` |
| A manager | `POST /phones`, `DELETE /phones/:name` | Registers `{name, system, model, screen, version}`, or retires a phone |
| | `POST /phones/:name/key` | Replaces its key |
| | `PUT`, `DELETE /protected-kinds/:name` | Protects the kind in the body, or stops |
| | `GET /proposals` | Lists safe upgrades that are in demand, best first, and those that are `blocked` |
| | `GET /phones/:name/what-if?version=` | Assesses any one upgrade |
| | `POST`, `DELETE /phones/:name/upgrade` | Approves `{version}`, or withdraws that. An unsafe one gets 409 and its `obstacles` |
| A phone | `POST /phone/claim` | Reports `{version, battery, temperature, offered_versions?}`, and gets an `action`: `run_job`, `upgrade` or `wait` |
| | `POST /phone/report` | Reports the same while it's busy, and gets the `job` that it still holds, if any |
| | `POST /phone/jobs/:id/result` | Ends its job with `{passed, summary?}` |
| | `POST /phone/upgrade-failure` | Says that it couldn't install `{version}` |

A job's `needs` and a protected kind have any of `system`, `models`, `min_version`, `max_version`,
`min_screen` and `max_screen`. Ranges include their ends, and a `max_version` of "17" takes in
17.4.1. Screens are in inches, battery in percent and heat in °C.

While a job is waiting for a rare phone to charge or cool, that phone leaves other work to phones
that can do it, and is told to `wait` if nothing else remains. The lab can't know whether a phone
will ever reach a job's limits. So **a job with an impossible `min_battery` or `max_temperature`
keeps its phones from ordinary work until it's canceled.**

A phone claims only when it's neither testing nor installing, and reports or claims at least every
15 minutes. Its requests are safe to repeat. People's writes take an `Idempotency-Key` header.

## What's proved, and what isn't

Proved, taking the store and each phone's reports on trust:
- A job is only given to a phone that meets all of its conditions, by its recorded report.
- A phone is only told to upgrade if, at that moment, no open job would be stranded and no protected
  kind would lose its last phone.
- A job or a protected kind that's sure of a phone, whichever pending upgrades succeed or fail, is
  still sure of one once another safe upgrade is added.
- A registered phone's version never goes down, and a job leaves the queue only for the history.
- Given the lab's phones, the clashes that are found are exactly the smallest sets of conditions that
  no phone meets, and there's one just when no phone is of the job's kind.
- Given the phones and jobs:
  - A phone passes over no job that has only it for one that has others.
  - A needed phone is given no new job that a spare phone could run. NOTES.md defines both words.
  - Apart from that, a phone isn't kept idle beside a job that it could run and that has waited five
    minutes.
- If a phone with no safe upgrade could run a waiting job, then some phone that could run it doesn't
  pass over it. That phone may be busy. **For the job's first five minutes, it may also be one that
  is resting for an upgrade, so every phone may be told to `wait`.**

Checked on every change: only a manager approves an upgrade or changes what's protected, a phone
holds one job at a time, and the limits on sizes.

Only tested: gathering the phones and jobs for the proofs that take them as given, recording a
report, reading versions and other JSON, what replies show, sign-in, time limits, that a safe
upgrade does get issued, the gains and losses that are shown, the choice of proposals, and recovery
from crashes and disk faults.
