# Notes

## Open questions
- **Is a job stranded if no phone runs it yet, but an upgrade would skip the version that it
  wants?** Taken as yes, since the skip can't be undone. The manager can upgrade to that version
  first, or cancel the job.
- **Does a phone that's silent, flat or overheated count as "another phone"?** Taken as no. It may be
  broken, so an upgrade that relies on it waits until it recovers.
- **When has demand piled up, and when is an upgrade worth it?** Taken as three waiting jobs, and as
  more jobs gained than the jobs of the last 30 days that the lab could no longer run.

## Rules that must always hold
1. My job only goes to a phone that meets all of its conditions.
2. No upgrade takes away the last phone that could run my waiting job.
3. No upgrade takes away the last phone of a kind that I've protected.
4. A phone never goes back to an older version, and is only told to upgrade if a manager approved.
5. If no phone could run my job, I'm told which of its conditions clash, and only those.
6. My job is never lost, and no phone is given two jobs at once.
7. A rare phone isn't spent on a job that many phones could run while a job that needs it waits.
