# Reviews

## 2027-01-09, at f6b2017

Phones below are android, at version 14, and report 90% and 25 °C unless a case says otherwise.

### Bug: an urgent job waits behind a batch of 300, while a phone that could run it stands idle

**Input.** The lab has a pixel, and a moto that reports 70%. Both are free.
1. dev submits 300 jobs with `"needs":{"models":["pixel"]}`.
2. dev submits one with `"needs":{"models":["moto"]},"min_battery":80`.
3. dot submits `{"test":"hotfix","urgent":true}`. It shows `phones.ready` as 2.
4. The phones claim in turn, the moto still at 70%, and each passes any job that it gets.

**Right answer.** One of the first two claims gets the urgent job. The ticket says that a free phone
takes it ahead of ordinary ones, and rule 9 in NOTES.md says that phones never all pass over the
same job because each is being saved. The open question there allows a wait if the other phones are
busy, or if each has a batch of its own. Neither is so here.

**What happened.** The pixel ran all 300 ordinary jobs first, and the moto was told to `wait` 301
times. That's the very wait that the ticket set out to end. It lasts until the batch is done or the
moto has charged. With `"max_temperature":10` in place of `min_battery`, the moto never recovers,
and the counts were the same.

### For the owner to decide

Each of these was seen, and may be deliberate.

1. **Should an urgent job wait for a phone that's busy or has its own batch?** This is NOTES.md's
   open question, and an ordinary lab meets it. With a pixel, a moto and 150 jobs for each model, an
   urgent job with no conditions ran after all 300. With 300 pixel jobs, and the moto on a job with
   a day's limit, the pixel ran all 300 first.
2. **Should one person's impossible limit hold up another's urgent job?** A moto job had
   `"max_temperature":10`, and the pixel was on a job with a day's limit. The idle moto was told to
   `wait` beside an urgent job with no conditions.
3. **May a phone skip a version that a job wants, if it doesn't offer that version?** The only phone
   offered just 16, and three jobs wanted exactly 15. The what-if named no stranded job, the
   approval got 201, and the phone was told to upgrade. Likewise, an upgrade to 16 that was `held`
   for such a job was issued on the first claim that left 15 out. That's harmless if 15 is gone for
   good, but can't be undone if it was only missing for a while. NOTES.md calls such a job stranded
   whatever the phone offers. So did README.md, which now says what the program does.
4. **Should strikes bench the last phone of a protected kind?** Five jobs that failed on the only
   pixel and passed on a moto benched it, as a real bug on pixels would. A new pixel job then waited
   with no clash, and the kind still listed the phone.
5. **Should a second failure to install be taken as a repeat?** A phone failed 15, was approved
   again and was told to upgrade. It claimed at 30%, and only then reported the new failure. That
   got 204, but the approval stood, and at 90% it was told to install 15 a third time.
6. **Should a long summary cost a result?** One over 2,000 bytes gets 400, so the job times out
   unless the phone sends a shorter one. Neither README.md nor NOTES.md gives that limit, or the
   1,000 bytes for `test`.

### What was tried on the built server, with no other fault found

- A separate model of NOTES.md's rules, over 300 random labs of 500 steps each, with kills and
  restarts. It agreed on every claim, approval, clash, strike and proposal.
- Odd JSON, versions, cursors and settings. Most routes as a stranger, a developer and a phone.
  Repeated results, and idempotency keys across a restart.
- 64 urgent jobs from 16 callers at once, of which five were accepted. 16 phones sharing 2,005 jobs,
  each of which ran once and was in the history after a kill.
- On the real clock: an urgent job's three timeouts, one while the server was down, the five
  minutes' wait for a commoner phone, and 15 minutes' silence. The 30 minutes' wait for a resting
  phone and the 30 days of history were only read.
- Data from the build before urgent jobs, which opened unchanged. A journal cut short, and a second
  server on the same folder, each of which stopped the start with a clear message.
- 200 phones, 200 protected kinds, nearly 5,000 open jobs and 10,000 ended ones. A claim took about
  20 ms, and `/proposals` under 2 s. In a lab with 150 held approvals that took 9 s, and a claim was
  still answered meanwhile.
