// A job, from when it's submitted until it's forgotten.
import ./matching { Conditions }

// What the phone should run, such as a suite's name or a link. The lab doesn't look inside it.
pub type Test = Text where 1 <= it.size <= 1000

// A job that hasn't ended.
pub data Job { owner: Text, test: Test, conditions: Conditions, submitted_at: Moment }

pub type Outcome = canceled

pub data EndedJob { job: Job, outcome: Outcome, ended_at: Moment }

pub const history_length = 24h * 30
