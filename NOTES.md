# Notes

## Rules that must always hold
1. My job only goes to a phone that meets all of its conditions, and its second run is never on the
   phone that failed it.
2. No upgrade takes away the last phone that could run my waiting job, or the last phone of a kind
   that I've protected. Nor does one skip my job's version, unless another online phone has that or
   could get it. None relies on a benched phone, on the phone that failed my job, or on a phone's
   offer of a version that it's protected from or last failed to install.
3. A phone never goes back to an older version, and is only told to upgrade if a manager approved.
   Once it has been told, nobody can withdraw that, unless it shows that it missed the order.
4. No approval hides a pile of jobs from `/proposals` for more than two hours.
5. If no phone could run my job, I'm told which of its conditions clash, and only those.
6. My job is never lost or altered, and is kept for 30 days after it ends. It's never interrupted
   for an urgent one, and no phone is given two jobs at once.
7. Once my urgent job is five minutes old, no phone that could run it, and has no safe upgrade,
   starts an ordinary job or is told to `wait`. Short of that, a rare phone is saved for a waiting
   job that needs it. It isn't spent on a job that many phones could run, not counting others that
   have an approved upgrade. If it's too warm or too low for the job that needs it, it's left to
   recover, when other phones can do the other work.
8. Phones never all pass over my job because each is being saved, and it's never left to a phone
   that's resting.
9. Only a manager or a fifth strike benches a phone, and only a manager returns it. A benched phone
   holds no job, and is never told to upgrade.
10. Nobody has more than five open urgent jobs. Whenever my job is accepted, my open and canceled
    jobs total at most `MAX_CANCELED_JOBS` plus 2,500.

## Other rules
These add to those in SPEC.md and README.md.

**Phones**
- A phone is offline after 15 minutes without a report. It takes no job below 20% or above 45 °C,
  whatever the job allows.
- A report of a newer version is believed. One of an older version gets 409. To correct a mistyped
  version, retire the phone and register it again.
- Retiring a phone, or one updating by itself, can leave a job or a protected kind with no phone.
  Neither is refused, since each only records a fact.
- A protected kind lists its phones at their recorded versions, benched or not. So it shows one that
  has already been told to upgrade, though protecting it then is too late.
- A temperature has at most one decimal place, and a screen two. More gets 400.
- Names, systems and models are up to 40 lower-case letters, digits and hyphens.

**Jobs**
- Everyone with a token sees every job.
- A job that no phone could run waits until one can, or it's canceled. A range that ends before it
  starts gets 400 instead.
- For clashes, a phone that has been told to upgrade counts at its new version. With no phones at
  all, `clashes` is `[[]]`.
- A waiting job's `phones.ready` shows how many phones meet all of its conditions now, charge and
  heat included.

**Which job a free phone takes**
- A phone is *needed* while some waiting job fits its system, model, version and screen, no phone
  meets all of that job's conditions now, and fewer than four online phones fit it in those four
  ways. Phones that have been told to upgrade aren't counted. Resting ones are, so one that meets a
  job's conditions stops another from being needed for it.
- A needed phone passes over any job that isn't pressing, and whose conditions are met now by a
  *spare* phone: one, busy or free, that isn't needed and has no approved upgrade.
- A *commoner* phone has more identical phones online, counting up to four. A new job may be left to
  a busy one, but not to a needed one that passes over it, or to one that has an approved upgrade,
  held or not. That one still counts among the identical phones until it's told to upgrade.
- If any of the jobs that remain are pressing, a phone chooses among just those. An urgent job is
  also pressing while its time of submission is in the future, as after the clock is set back.
- It looks first at any whose *only working phone* it is: no other without an approved upgrade, busy
  or free, could run them now. Among those, or else among them all, urgent jobs go ahead of ordinary
  ones.
- Then it takes the one that the fewest phones could run now, counting itself but no other that has
  an approved upgrade. Ties go by the same count with those included, and then to the oldest. Both
  counts stop at four.

**Runs**
- A job's time limit is 30 minutes, or up to a day. A job that goes back in the queue, for any
  reason, keeps its place and its timeouts.
- A phone that claims while it holds a job, and gets that job again, has the same deadline.
- A claim gives up its job if the phone is too warm or too low by the job's limits or the lab's.
  That's no strike. The same claim may get other work, or an upgrade that the job held until it
  ended.
- A report gives up no job for charge or heat. A phone that's benched, is retired or has a new
  version gives its job back with no timeout, however warm or low it is.

**The bench**
- Benching a phone again replaces `reason` and `by`, but not `since`. Returning a phone that isn't
  benched changes nothing, not even its strikes.
- A benched phone's reports and claims are recorded, and any upgrade stays. So a claim at its old
  version still shows that it missed an order to upgrade.
- Though every rule takes a benched phone as offline, its `is_online` goes by its reports alone.

**Second runs and strikes**
- The other phone that a failed job stays open for may be busy, flat or hot. With no such phone, the
  job ends as `failed`. If they go away later, it waits like any job. Its second result ends it.
- While it's open, the phone that failed it is known by name, at any version, even if it's retired
  and registered again. It's left out of the job's `phones` and `clashes`, but still counts among
  another's identical phones, which isn't about any one job.
- Another failure of it from the first phone is a repeat, whatever its summary. It gets 204, however
  the job has ended since.
- Retiring a phone forgives its failures, as a pass or a return to service does, but repeating a
  pass doesn't. That goes by the order of events, and not by the clock.
- The fifth strike benches a phone, with no `by`, even the last of a protected kind.

**Upgrades**
- An upgrade *skips* a job if its phone fits the job in all but version, and the job's whole range
  lies between the phone's version and the target.
- A phone is protected from a version that would take it out of a protected kind that it's in at its
  recorded version. An approval that hasn't been issued doesn't make its offer of such a version
  count, or that of the last one to have failed on it.
- Another phone is relied on only if it meets the job's conditions now, charge and heat included,
  and would still be of that kind after any upgrade that's approved for it. So an upgrade that
  relies on a silent, flat or overheated phone waits until that one recovers.
- A resting phone's 30 minutes count from the job's submission, and a busy phone that meets the
  job's conditions keeps it resting. Among several such jobs, it chooses as any phone does. Its
  upgrade stays approved.
- If a phone that has been told to upgrade claims again at its old version, the order is taken as
  missed. If it reports a failure, the upgrade is dropped, and the last version to fail on a phone
  isn't proposed for it. Reporting that failure again changes nothing, unless the phone has been
  told to try again and hasn't claimed since.

**Proposals**
- Demand has piled up at three waiting jobs. An upgrade is worthwhile if it gains more jobs than the
  jobs of the last 30 days that the lab could no longer run.
- An upgrade gains the jobs that its phone could then run, and that no phone could run now or is on
  its way to running. While `/proposals` waits for a phone, it's *on its way* if it has been told to
  upgrade, or is online with a safe approved upgrade. That affects only gains, verdicts and
  `/proposals`.
- Only a new approval restarts its two hours. One that was saved without its time counts as older,
  and so does one that's two hours or more in the future, as after the clock is set back.
- An assessment's verdict is `blocked`, `too_little_demand`, `costly` or `worthwhile`. Only
  `blocked` stops a manager. Its losses look at the last 10,000 jobs to pass or fail in 30 days.
- `/proposals` lists up to five upgrades of online phones, including `costly` ones. Each is assessed
  as if the proposals before it were approved.
- Its `stalled` names each phone that has an upgrade and isn't on its way, if a job with no phone
  would fit it after that upgrade, or three would at any one other version that it offers. That may
  be the version that last failed on it.
- Approving a phone for a version that it's protected from, or last failed to install, can hold a
  skip that relied on its offer of an earlier one, until it's told to upgrade. A manager may do
  that, but the two aren't proposed together.
- The lab doesn't lack a version that only an offline phone has. Its jobs get no proposal until that
  phone is retired.

**Limits**
- The lab holds 200 phones, 200 protected kinds and 5,000 open jobs, of which 2,500 may be one
  person's. A kind names up to 10 models, and a phone offers up to 20 versions.
- A full store refuses new jobs and results with 507, but still answers claims, and `/healthz` says
  `ok`. Nothing clears the history before its 30 days are up.
- Time that the server is down counts toward every deadline and wait, and as each phone's silence.
- A token that's in both `MANAGER_TOKENS` and `DEVELOPER_TOKENS` is taken as the manager's.
- A canceled job counts against its owner's `MAX_CANCELED_JOBS` whoever canceled it, and even if the
  owner is a manager. Cancels and results are never refused for this. Nothing limits how many jobs
  that passed, failed or timed out are kept.
- An urgent job counts among its owner's five until it ends, even if no phone could run it. Someone
  who also has too many canceled jobs gets `too_many_canceled`.
- A claim is taken never to arrive after the phone's own retry of it. A late one would be read as a
  missed order, so the upgrade could be withdrawn while it's being installed.
