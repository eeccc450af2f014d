# Reviews

## 2027-01-09, at f6b2017

Phones below are android, at version 14, and report 90% and 25 °C unless a case says otherwise.

### Bug: an urgent job waits behind a batch of 300, while a phone that could run it stands idle

**Input.** The lab has a pixel, and a moto that reports 70%. Both are free.
1. dev submits 300 jobs with `"needs":{"models":["pixel"]}`.
2. dev submits one with `"needs":{"models":["moto"]},"min_battery":80`.
3. dot submits `{"test":"hotfix","urgent":true}`. It shows `phones.ready` as 2.
4. The phones claim in turn, the moto still at 70%, and each passes any job that it gets.

**Right answer.** One of the first two claims gets the urgent job. The ticket says that a free phone
takes it ahead of ordinary ones, and rule 9 in NOTES.md says that phones never all pass over the
same job because each is being saved. The open question there allows a wait if the other phones are
busy, or if each has a batch of its own. Neither is so here.

**What happened.** The pixel ran all 300 ordinary jobs first, and the moto was told to `wait` 301
times. That's the very wait that the ticket set out to end. It lasts until the batch is done or the
moto has charged. With `"max_temperature":10` in place of `min_battery`, the moto never recovers,
and the counts were the same.

### For the owner to decide

Each of these was seen, and may be deliberate.

1. **Should an urgent job wait for a phone that's busy or has its own batch?** This is NOTES.md's
   open question, and an ordinary lab meets it. With a pixel, a moto and 150 jobs for each model, an
   urgent job with no conditions ran after all 300. With 300 pixel jobs, and the moto on a job with
   a day's limit, the pixel ran all 300 first.
2. **Should one person's impossible limit hold up another's urgent job?** A moto job had
   `"max_temperature":10`, and the pixel was on a job with a day's limit. The idle moto was told to
   `wait` beside an urgent job with no conditions.
3. **May a phone skip a version that a job wants, if it doesn't offer that version?** The only phone
   offered just 16, and three jobs wanted exactly 15. The what-if named no stranded job, the
   approval got 201, and the phone was told to upgrade. Likewise, an upgrade to 16 that was `held`
   for such a job was issued on the first claim that left 15 out. That's harmless if 15 is gone for
   good, but can't be undone if it was only missing for a while. NOTES.md calls such a job stranded
   whatever the phone offers. So did README.md, which now says what the program does.
4. **Should strikes bench the last phone of a protected kind?** Five jobs that failed on the only
   pixel and passed on a moto benched it, as a real bug on pixels would. A new pixel job then waited
   with no clash, and the kind still listed the phone.
5. **Should a second failure to install be taken as a repeat?** A phone failed 15, was approved
   again and was told to upgrade. It claimed at 30%, and only then reported the new failure. That
   got 204, but the approval stood, and at 90% it was told to install 15 a third time.
6. **Should a long summary cost a result?** One over 2,000 bytes gets 400, so the job times out
   unless the phone sends a shorter one. Neither README.md nor NOTES.md gives that limit, or the
   1,000 bytes for `test`.

### What was tried on the built server, with no other fault found

- A separate model of NOTES.md's rules, over 300 random labs of 500 steps each, with kills and
  restarts. It agreed on every claim, approval, clash, strike and proposal.
- Odd JSON, versions, cursors and settings. Most routes as a stranger, a developer and a phone.
  Repeated results, and idempotency keys across a restart.
- 64 urgent jobs from 16 callers at once, of which five were accepted. 16 phones sharing 2,005 jobs,
  each of which ran once and was in the history after a kill.
- On the real clock: an urgent job's three timeouts, one while the server was down, the five
  minutes' wait for a commoner phone, and 15 minutes' silence. The 30 minutes' wait for a resting
  phone and the 30 days of history were only read.
- Data from the build before urgent jobs, which opened unchanged. A journal cut short, and a second
  server on the same folder, each of which stopped the start with a clear message.
- 200 phones, 200 protected kinds, nearly 5,000 open jobs and 10,000 ended ones. A claim took about
  20 ms, and `/proposals` under 2 s. In a lab with 150 held approvals that took 9 s, and a claim was
  still answered meanwhile.

## 2027-01-09, second review, at 6a9fdf9

The code is as it was for the review above, so this one looks elsewhere. Phones are again android
pixels at version 14 that report 90% and 25 °C, and they offer 15 unless a case says otherwise.

### Bug: a held approval hides a pile of jobs from `/proposals`

**Input.** The lab has one phone, a, which offers 15 and 16.
1. mia approves a for 16, and gets 201.
2. Before a next claims, dev submits 30 jobs with `"needs":{"min_version":"15","max_version":"15"}`.
3. a claims, and gets `wait`. Its upgrade is now rightly `held`, since it would skip those jobs.
4. mia asks for `GET /proposals`.

**Right answer.** The reply tells mia of the pile, by proposing 15 for a, or at least by naming a as
stalled. SPEC.md says that when demand piles up for a missing version, the service proposes an
upgrade. README.md says that this route lists safe upgrades that are in demand, and any approvals
that have stalled. The lab's own what-if for a at 15 says `worthwhile`, with 30 jobs gained.

**What happened.** It got `{"proposals":[],"blocked":[]}`, as if no job lacked a phone. The jobs
hold the upgrade and the upgrade hides the jobs, so the phone stands idle. With three such jobs,
nothing had changed after 20 simulated days. `GET /phones/a/upgrade` does show the hold, if mia thinks
to look, and 15 was proposed as soon as she withdrew the approval.

The reply was just as empty when a was approved for 15, then offered 15.1 in its place, and three
jobs wanted at least 15.1. That approval can't be issued unless 15 is offered again.

### For the owner to decide

Each of these was seen, and may be deliberate.

1. **How long is a phone "on its way"?** Three jobs wanted 15, and a was told to upgrade and never
   came back. After 20 days, with b idle and offering 15, `/proposals` was empty, with nothing
   `stalled`. The jobs showed no clash, and b's what-if said `too_little_demand`. Benching a gave the
   same answers. NOTES.md allows this, but it's just what a phone that dies while installing does.
2. **Should a phone that's too warm to upgrade be proposed, and then waited for without end?** With
   a steady at 42 °C and b at 25 °C, a was proposed and approved. It rested for 20 days while the
   three jobs waited. Again nothing was `stalled`, and b wasn't proposed.
3. **Should a job that overheats its phone ever be given up?** The only phone took a job, claimed
   again at 46 °C as it might after a shutdown, cooled, and got the same job. After 50 rounds in 25
   hours the job had no timeouts, and the job behind it had never started.
4. **Should a full store refuse results, but go on handing out jobs?** README.md names this gap.
   With `STET_MEMORY=128M`, it filled at about 25,000 passed jobs with the longest texts. Results
   and new jobs then got 507, while each claim got 200 and the finished job to run again, and
   `/healthz` said `ok`. No route clears the history before its 30 days are up.
5. **Should the server's own downtime count against a job?** When it was down over a job's deadline,
   the phone's result got 409 three seconds after the restart, and a timeout was counted. After 16
   minutes down, a failure that came before the other phone's first report ended a job with
   `rerun_failure` as `failed`, with no second run.
6. **Should one token be allowed in both settings?** With dev given mia's token, the server started,
   and took its holder as mia, a manager. A token that's repeated within one setting stops the start.

### What was tried, with no other fault found

- 2,400 plans in 300 random labs, against the what-if of every phone and version. No plan was empty
  while a phone with no approval had a safe upgrade in demand. All 93 proposals were accepted in a
  random order, and none held another. Eight plans showed the bug above.
- In scenes on a simulated clock, the two rules that the first review only read: the 30 minutes' wait
  for a resting phone, across a power loss, and the 30 days of history, across restarts and a clock
  that was set back. Also a result sent to a full disk, and then again.
- Paging through `/jobs` and `/history` while jobs were canceled. None was missed or listed twice.
- A kill with the store full, after which every acknowledged result was there.
- Idempotency keys on registering, replacing a key, retiring and a refused approval, and one key used
  by two people. Odd protected kinds, control characters and emoji in `test`, and odd token settings.
- 200 phones claiming at once, with 5,000 jobs and nearly 200 approvals. Every claim got 200. The
  slowest round, of 199 upgrades that each skipped the jobs' version, took 27 s in all.
