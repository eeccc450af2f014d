// Which phones meet a job's conditions.
import json { Json }
import ./phones { Celsius, Inches, Name, Percent, Phone, Specs }
import ./versions { Ceiling, Version }

pub type Models = List<Name> where it.size <= 10

// A kind of phone. Whatever is left out may be anything, and each range includes its ends.
pub data Kind is Json {
  system: Name? = none,
  models: Models = [],
  min_version: Version? = none,
  max_version: Ceiling? = none,
  min_screen: Inches? = none,
  max_screen: Inches? = none,
}
  where not (min_version is some(oldest) and max_version is some(top) and oldest > top.newest),
    "has a min_version above its max_version",
    not (min_screen is some(smallest) and max_screen is some(largest) and smallest > largest),
    "has a min_screen above its max_screen"

pub type Condition = system | model | version | screen

// The claims use this. It's written apart from the code, so that a slip in either fails the proof.
pub spec fn satisfies(specs: Specs, kind: Kind, condition: Condition) -> Bool {
  match condition {
    :system => not (kind.system is some(system) and specs.system != system)
    :model => not (kind.models.size > 0 and not kind.models.has(specs.model))
    :version => not (kind.min_version is some(oldest) and specs.version < oldest)
      and not (kind.max_version is some(ceiling) and specs.version > ceiling.newest)
    :screen => not (kind.min_screen is some(smallest) and specs.screen < smallest)
      and not (kind.max_screen is some(largest) and specs.screen > largest)
  }
}

pub spec fn is_of_kind(specs: Specs, kind: Kind) -> Bool {
  satisfies(specs, kind, :system)
    and satisfies(specs, kind, :model)
    and satisfies(specs, kind, :version)
    and satisfies(specs, kind, :screen)
}

// This is inline so that a caller which names the condition gets just that arm.
pub inline fn Kind.allows(self, specs: Specs, condition: Condition) -> Bool {
  claim result == satisfies(specs, self, condition)

  Specs { system, model, screen, .. } = specs
  match condition {
    :system => @system is none or @system == system
    :model => @models.is_empty() or @models.has(model)
    :version => @includes_version(specs.version)
    :screen => (@min_screen else screen) <= screen <= (@max_screen else screen)
  }
}

pub fn Kind.includes(self, specs: Specs) -> Bool {
  claim result == is_of_kind(specs, self)

  @includes_version(specs.version) and @includes_hardware(specs)
}

pub fn Kind.includes_version(self, version: Version) -> Bool {
  (@min_version else version) <= version <= (@max_version?.newest else version)
}

// Whether the phone would be of this kind if it had the right version.
pub fn Kind.includes_hardware(self, specs: Specs) -> Bool {
  @allows(specs, :screen) and @allows(specs, :system) and @allows(specs, :model)
}

// The phones of a kind, less the one, if any, that's barred by name for having failed a job. A pool
// only borrows its kind, since judging an upgrade makes one for every job.
pub data Pool { kind: read Kind, barred: Str? = none }

pub fn Pool.includes(self, name: Str, specs: Specs) -> Bool {
  claim result == (is_of_kind(specs, @kind) and @barred != name)

  @kind.includes(specs) and @barred != name
}

// Whether the phone would be in the pool if it had the right version.
pub fn Pool.includes_hardware(self, name: Str, specs: Specs) -> Bool {
  @kind.includes_hardware(specs) and @barred != name
}

// No phone works with less charge or more heat than this, whatever a job would accept.
pub const lab_min_battery: Percent = 20
pub const lab_max_temperature: Celsius = 45

pub data Conditions {
  kind: Kind,
  min_battery: Percent = lab_min_battery,
  max_temperature: Celsius = lab_max_temperature,
}

pub spec fn meets(phone: Phone, conditions: Conditions, now: Moment) -> Bool {
  is_of_kind(phone.specs, conditions.kind)
    and phone.bench is none
    and phone.reading is some(reading)
    and -15m < now - reading.at < 15m
    and reading.battery >= conditions.min_battery
    and reading.battery >= 20
    and reading.temperature <= conditions.max_temperature
    and reading.temperature <= 45
}

// Whether the phone is of the right kind, available, and charged and cool enough by its last
// report.
pub fn Conditions.are_met_by(self, phone: Phone, now: Moment) -> Bool {
  claim result == meets(phone, self, now)

  @kind.includes(phone.specs) and is_ready(phone, @min_battery, @max_temperature, now)
}

fn is_ready(phone: Phone, min_battery: Percent, max_temperature: Celsius, now: Moment) -> Bool {
  reading = phone.reading else return false
  phone.is_available(now)
    and reading.battery >= max(min_battery, lab_min_battery)
    and reading.temperature <= min(max_temperature, lab_max_temperature)
}

// What a job or a kind asks of any phone that it relies on.
pub data Requirement { pool: Pool, min_battery: Percent, max_temperature: Celsius }

pub spec fn Requirement.conditions(self) -> Conditions {
  Conditions { kind: @pool.kind, min_battery: @min_battery, max_temperature: @max_temperature }
}

// A kind that isn't a job's, such as a protected one, bars no phone and has just the lab's limits.
pub fn Kind.requirement(self) -> Requirement {
  claim result.pool.kind == self and result.pool.barred is none
  claim result.min_battery == 20 and result.max_temperature == 45

  Requirement {
    pool: Pool { kind: self },
    min_battery: lab_min_battery,
    max_temperature: lab_max_temperature,
  }
}

pub fn Requirement.is_met_by(self, name: Str, phone: Phone, now: Moment) -> Bool {
  claim result == (meets(phone, @conditions(), now) and @pool.barred != name)

  @pool.includes(name, phone.specs) and is_ready(phone, @min_battery, @max_temperature, now)
}
