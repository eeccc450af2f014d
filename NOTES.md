# Notes

## Open questions
None.

## Rules that must always hold
1. My job only goes to a phone that meets all of its conditions.
2. No upgrade takes away the last phone that could run my waiting job. Nor does one skip its
   version, unless another online phone has that or could get it.
3. No upgrade takes away the last phone of a kind that I've protected.
4. A phone never goes back to an older version, and is only told to upgrade if a manager approved.
   Once it has been told, nobody can withdraw that, unless it shows that it missed the order.
5. If no phone could run my job, I'm told which of its conditions clash, and only those.
6. My job is never lost or altered, and is kept for 30 days after it ends. No phone is given two
   jobs at once.
7. A rare phone isn't spent on a job that many phones could run while a job that needs it waits.
   Other phones that have an approved upgrade don't count toward the many. This gives way to
   rule 19.
8. A rare phone that's too warm or too low for a job that needs it is left to recover, when other
   phones can do the other work. This gives way to rule 19.
9. Phones never all pass over the same job because each is being saved.
10. Whenever my job is accepted, my open and canceled jobs total at most `MAX_CANCELED_JOBS` plus
    2,500.
11. No skip of my job's version relies on a phone's offer of a version that it's protected from or
    last failed to install.
12. My job is never left to a phone that's resting.
13. A benched phone holds no job and is never told to upgrade, and no upgrade is approved or issued
    by relying on it.
14. My job's second run is never on the phone that failed it, and no upgrade takes away the last
    other phone that could run it.
15. Only a manager or a fifth strike benches a phone, and only a manager returns it.
16. My running job is never interrupted for an urgent one.
17. Nobody has more than five open urgent jobs.
18. While no urgent job is open, every phone is given just what it would be if the lab had no such
    thing as an urgent job.
19. Once my urgent job is five minutes old, no phone that could run it, and has no safe upgrade,
    starts an ordinary job or is told to `wait`.
20. No approval hides a pile of jobs from `/proposals` for more than two hours.

## Other rules
**Phones**
- A phone is offline after 15 minutes without a report. It takes no job below 20% or above 45 °C,
  whatever the job allows.
- A report of a newer version is believed, and puts any job that the phone held back in the queue.
  One of an older version gets 409. To correct a mistyped version, retire the phone and register it
  again.
- Retiring a phone, or one updating by itself, can leave a job or a protected kind with no phone.
  Neither is refused, since each only records a fact.
- A protected kind lists its phones at their recorded versions. So it shows one that has already
  been told to upgrade, though protecting it then is too late.
- A temperature has at most one decimal place, and a screen two. More gets 400.
- Names, systems and models are up to 40 lower-case letters, digits and hyphens.

**The bench**
- Nothing blocks benching a phone. Its job goes back to its place in the queue, with no timeout
  counted. Benching it again replaces `reason` and `by`, but not `since`.
- A benched phone's reports and claims are recorded, and any upgrade stays, but every claim gets
  `wait`. So a claim at its old version still shows that it missed an order to upgrade.
- Every rule here that asks whether a phone is online takes a benched one as offline, so it meets no
  job's conditions. Only its `is_online` goes by its reports alone.
- Returning a phone that isn't benched changes nothing, not even its strikes.

**Jobs**
- Everyone with a token sees every job.
- A job that no phone could run waits until one can, or it's canceled. A range that ends before it
  starts gets 400 instead.
- Clashes are among system, model, version and screen. Offline phones count, and one that has been
  told to upgrade counts at its new version. With no phones at all, `clashes` is `[[]]`.
- Charge and heat change, so they're never called a clash. A waiting job's `phones.ready` shows how
  many phones meet them now.
- A phone is *needed* while some waiting job fits its system, model, version and screen, no phone
  meets all of that job's conditions now, and fewer than four online phones fit it in those four
  ways. Phones that have been told to upgrade aren't counted. Resting ones are, so one that meets a
  job's conditions stops another from being needed for it.
- An urgent job is *pressing* from five minutes after its submission, or while that time is in the
  future, as after the clock is set back.
- A needed phone passes over any job that isn't pressing, and whose conditions are met now by a
  *spare* phone: one, busy or free, that isn't needed and has no approved upgrade.
- For an ordinary job's first five minutes, a phone leaves it to any that could run it and has more
  identical phones online, counting up to four. It may be left to a busy phone, but not to a needed
  one that passes over it, or to one that has an approved upgrade, held or not. That one still
  counts among the identical phones until it's told to upgrade.
- If any of the jobs that remain are pressing, a phone chooses among just those.
- It looks first at any whose *only working phone* it is: no other without an approved upgrade, busy
  or free, could run them now. Among those, or else among them all, urgent jobs go ahead of ordinary
  ones.
- Then it takes the one that the fewest phones could run now, counting itself but no other that has
  an approved upgrade. Ties go by the same count with those included, and then to the oldest. Both
  counts stop at four. If no job remains, the phone is told to `wait`.
- A job with no result in its time limit (30 minutes, or up to a day) goes back to its place in the
  queue. Its third timeout ends it as `timed_out`.
- A phone that claims while it holds a job gets that job again, with the same deadline, unless it no
  longer meets its conditions. If it's too warm or too low, by the job's limits or the lab's, that's
  one of the job's three timeouts, and no strike. The same claim may get other work, or an upgrade
  that the job held until it ended.
- A report gives up no job for charge or heat. A phone that's retired or has a new version gives its
  job back with no timeout, however warm or low it is.

**Second runs and strikes**
- When a job with `rerun_failure` first fails, it goes back to its place in the queue, with its
  timeouts, if another phone fits its system, model, version and screen, and is online, in service
  and not told to upgrade. That phone may be busy, flat or hot. Otherwise the job ends as `failed`.
- While it's open, the phone of that name never counts as fitting it, at any version, even if it's
  retired and registered again. That goes for every rule here, and for the job's `phones` and
  `clashes`. The phone still counts among another's identical phones, which isn't about any one job.
- If the other phones go away, it waits like any job. Its second result ends it.
- Another failure of it from the first phone is a repeat, whatever its summary. It gets 204 and
  changes nothing, however the job has ended since.
- When a second run passes, the phone that failed it gets a strike, unless that phone is benched, or
  has passed a job, been returned to service or been retired since that failure. That goes by the
  order of events, and not by the clock.
- Passing a job or returning to service clears a phone's strikes. Repeating a pass doesn't.
- The fifth strike benches a phone, with no `by`, even the last of a protected kind. Failures alone
  never do.

**Upgrades**
- A phone can only be upgraded to a version in its latest report's `offered_versions`.
- An upgrade is judged when it's approved, and again each time it's sent. If it has become unsafe,
  it's held, and the phone goes on with jobs. Running jobs count as waiting.
- An upgrade *skips* a job if its phone fits the job in all but version, and the job's whole range
  lies between the phone's version and the target, whatever the phone offers. That strands the job
  unless another online phone has a version that it wants, or could get one.
- A phone could get a version that it has been told to install. It could also get one that it offers
  now, unless that's the last version to have failed on it, or would take it out of a protected kind
  that it's in at its recorded version, however many phones that kind has. An approval that hasn't
  been issued doesn't lift either exception.
- Another phone is relied on only if it meets the job's conditions now, charge and heat included,
  and would still be of that kind after any upgrade that's approved for it. So an upgrade that
  relies on a silent, flat or overheated phone waits until that one recovers.
- An upgrade is issued when the phone claims with at least 50% and at most 40 °C, ahead of any new
  job. Until then, a phone whose upgrade is safe is *resting*, so that it can charge and cool.
- A resting phone takes only a job that was submitted at least 30 minutes ago, and whose conditions
  it meets and no phone without an approved upgrade, busy or free, meets now. Among several, it
  chooses as any phone does. Its upgrade stays approved.
- If a phone that has been told to upgrade claims again at its old version, the order is taken as
  missed. If it reports a failure, the upgrade is dropped, and the last version to fail on a phone
  isn't proposed for it. Reporting that failure again changes nothing, unless the phone has been
  told to try again and hasn't claimed since.
- Demand has piled up at three waiting jobs. An upgrade is worthwhile if it gains more jobs than the
  jobs of the last 30 days that the lab could no longer run.
- An upgrade gains the jobs that its phone could then run, and that no phone could run now or is on
  its way to running. A phone is on its way once it's told to upgrade, or while it's online with a
  safe approved upgrade. But it isn't while it's benched, or from two hours after the approval. That
  affects only gains, verdicts and `/proposals`.
- Only a new approval restarts those two hours. One that was saved without its time counts as older,
  and so does one that's two hours or more in the future, as after the clock is set back.
- An assessment's verdict is `blocked`, `too_little_demand`, `costly` or `worthwhile`. Only
  `blocked` stops a manager. Its losses look at the last 10,000 jobs to pass or fail in 30 days.
- `/proposals` lists up to five upgrades of online phones, including `costly` ones. Each is assessed
  as if the proposals before it were approved. A phone that has an upgrade is never proposed.
- Its `stalled` names each phone that has an upgrade and isn't on its way, if a job with no phone
  would fit it after that upgrade, or three would at any one other version that it offers. That may
  be the version that last failed on it. Its approval works as any does.
- Approving a phone for a version that it's protected from, or last failed to install, can hold a
  skip that relied on its offer of an earlier one, until it's told to upgrade. A manager may do
  that, but the two aren't proposed together.

**Limits**
- 200 phones, 200 protected kinds and 5,000 open jobs, of which 2,500 may be one person's. A kind
  names up to 10 models, and a phone offers up to 20 versions.
- A job's `test` has up to 1,000 bytes, and a result's `summary` up to 2,000. More gets 400, so the
  job times out unless its phone sends a shorter one.
- A full store refuses new jobs and results with 507, but still answers claims, and `/healthz` says
  `ok`. Nothing clears the history before its 30 days are up.
- Time that the server is down counts toward every deadline and wait, and as each phone's silence.
- A token that's in both `MANAGER_TOKENS` and `DEVELOPER_TOKENS` is taken as the manager's.
- A canceled job counts against its owner's `MAX_CANCELED_JOBS` until it leaves the history, whoever
  canceled it, and even if the owner is a manager. Cancels and results are never refused for this.
  Jobs that passed, failed or timed out don't count, and nothing limits how many of those are kept.
- An urgent job counts among its owner's five until it ends, even if no phone could run it. Someone
  who also has too many canceled jobs gets `too_many_canceled`.
- A job's wait has no bound. A steady supply of narrower or urgent jobs keeps it waiting.
- The lab doesn't lack a version that only an offline or benched phone has. Its jobs get no clash
  and no proposal until that phone is retired.
- A claim is taken never to arrive after the phone's own retry of it. A late one would be read as a
  missed order, so the upgrade could be withdrawn while it's being installed.
