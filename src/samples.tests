// Values that the tests share.
import ./matching { Conditions, Kind }
import ./phones { Bench, Celsius, Name, Percent, Phone, Reading, Specs, Upgrade }
import ./queue { Failure, Job }
import ./safety { Lab }
import ./versions { Ceiling, Part, Version }

pub fn now() -> Moment { Moment.epoch() + 1000h }

pub fn specs(model: Name, major: Part) -> Specs {
  Specs { system: "android", model, screen: 6.2, version: Version { major } }
}

// A phone that has just reported, and offers the next two major versions.
pub fn phone(model: Name, major: Part, battery: Percent = 90, temperature: Celsius = 25) -> Phone {
  Phone {
    specs: specs(model, major),
    offered: [Version { major: major + 1 }, Version { major: major + 2 }],
    reading: Reading { at: now(), battery, temperature },
  }
}

pub fn at_14() -> Phone { phone("pixel", 14) }

pub fn upgrading(
  take from: Phone,
  major: Part,
  age: Duration = 0s,
  is_issued: Bool = false,
) -> Phone {
  upgrade = Upgrade {
    to: Version { major },
    approved_by: "mia",
    is_issued,
    approved_at: now() - age,
  }

  Phone { ..from, upgrade }
}

pub fn benched(take from: Phone) -> Phone {
  Phone { ..from, bench: Bench { reason: "cracked", by: "mia", since: now() } }
}

// Any phone with a version from `oldest` to `newest`.
pub fn between(oldest: Part, newest: Part) -> Kind {
  Kind { min_version: Version { major: oldest }, max_version: Ceiling.read("{newest}") }
}

pub fn job(kind: Kind = Kind {}, age: Duration = 0s) -> Job {
  Job {
    owner: "dev",
    test: "smoke",
    conditions: Conditions { kind },
    submitted_at: now() - age,
    time_limit_minutes: 30,
  }
}

// A pile of jobs that need just this major version.
pub fn jobs_for(major: Part, count: Size = 3) -> List<Job> {
  List.filled(count, job(between(major, major)))
}

pub fn urgent(take open: Job) -> Job { Job { ..open, urgent: true } }

// The job once the phone of this name has failed it.
pub fn failed_on(name: Str, take open: Job) -> Job {
  failure = Failure {
    phone: name,
    version: Version { major: 14 },
    at: now(),
    summary: none,
    streak: "j",
  }

  Job { ..open, rerun_failure: true, first_failure: failure }
}

// Names the phones p0, p1 and so on, the jobs j0, and the protected kinds k0.
pub fn lab_of(phones: List<Phone>, jobs: List<Job>, kinds: List<Kind> = []) -> Lab {
  Lab { phones: named("p", phones), jobs: named("j", jobs), protected: named("k", kinds) }
}

fn named<T: Copy + Owned>(prefix: Str, items: [T]) -> Map<Text, T> {
  var by_name = Map<Text, T>()
  for i, item in items { by_name["{prefix}{i}"] = item }
  by_name
}
