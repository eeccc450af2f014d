// Values that the tests share.
import ./matching { Conditions, Kind }
import ./phones { Celsius, Name, Percent, Phone, Reading, Specs }
import ./queue { Job }
import ./versions { Ceiling, Part, Version }

pub fn now() -> Moment { Moment.epoch() + 1000h }

pub fn specs(model: Name, major: Part) -> Specs {
  Specs { system: "android", model, screen: 6.2, version: Version { major } }
}

// A phone that has just reported.
pub fn phone(model: Name, major: Part, battery: Percent = 90, temperature: Celsius = 25) -> Phone {
  Phone { specs: specs(model, major), reading: Reading { at: now(), battery, temperature } }
}

// Any phone with a version from `oldest` to `newest`.
pub fn between(oldest: Part, newest: Part) -> Kind {
  Kind { min_version: Version { major: oldest }, max_version: Ceiling.read("{newest}") }
}

pub fn job(kind: Kind = Kind {}, age: Duration = 0s) -> Job {
  Job {
    owner: "dev",
    test: "smoke",
    conditions: Conditions { kind },
    submitted_at: now() - age,
    time_limit_minutes: 30,
  }
}
